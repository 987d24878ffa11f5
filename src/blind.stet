// The orders that stand on one blind, and which of them controls it.
import server/store
import ./position { Conditions, Position }
import ./priority { Priority }
import ./timing { Timing }

// Each priority has its own slots, so that staff can't crowd out a cleaner or the wind alarm.
const max_orders_per_priority = 100

// `turn` counts up with each order that's placed on the blind.
pub data Order { priority: Priority, position: Position, turn: Int, timing: Timing? = none }

pub fn Order.stands(self, now: Moment) -> Bool {
  claim if @timing is some(:until(end)) { result == (now < end) } else { result }

  not (@timing is some(:until(end)) and end <= now)
}

// Whether the order stands, and isn't outside its daily hours.
pub fn Order.is_awake(self, now: Moment) -> Bool {
  claim result == match @timing {
    none => true
    some(:until(end)) => now < end
    some(:daily(hours)) => hours.has(now)
  }

  if @timing is some(:daily(hours)) { hours.has(now) } else { @stands(now) }
}

// Where the blind is while this order controls it. Only a staff move is limited.
pub fn Order.position_in(self, conditions: Conditions) -> Position {
  if @priority is not :staff { return @position }
  Position { ..@position, height: max(@position.height, conditions.limit()) }
}

pub fn Order.outranks(self, other: Order) -> Bool {
  claim if @priority is :cleaner and other.priority is not :cleaner { result }
  claim if @priority is :wind and other.priority is :staff | :schedule { result }
  claim if @priority is :staff and other.priority is :schedule { result }
  claim if @priority == other.priority { result == (@turn > other.turn) }

  if @priority == other.priority { return @turn > other.turn }
  @priority.rank > other.priority.rank
}

// Each caller has at most one order, which is kept under their name. Nothing is saved as an order
// ends, so `orders` may have some that no longer stand.
pub type Blind { pub readonly orders: Map<Text, Order> = Map(), last_turn: Int = 0 }
  // No two orders tie.
  claim every _, order in @orders { order.turn <= @last_turn }
  // allow(slow-guard): max_orders_per_priority keeps a blind small.
  claim every caller, order in @orders {
    every rival, other in @orders { caller == rival or order.turn != other.turn }
  }

  // Locks agree, so the blind stays where it is when one of two cleaners leaves.
  // allow(slow-guard): max_orders_per_priority keeps a blind small.
  claim every _, order in @orders {
    every _, other in @orders {
      if order.priority is :cleaner and other.priority is :cleaner {
        order.position == other.position
      }
    }
  }

  // A wind order never has a blind down.
  claim every _, order in @orders {
    if order.priority is :wind { order.position.height == 100 }
  }

  // Time has no hold on a lock or an alarm.
  claim every _, order in @orders {
    if order.priority is :wind | :cleaner { order.timing is none }
  }

pub Blind is store.Row

pub fn Blind.new() -> Blind { Blind {} }

// Whether this caller has an order that's awake, and it outranks every other that is.
pub spec fn Blind.is_led_by(self, caller: Text, now: Moment) -> Bool {
  @orders.get(caller) is some(order) and order.is_awake(now) and every rival, other in @orders {
    rival == caller or not other.is_awake(now) or order.outranks(other)
  }
}

pub spec fn Blind.is_automatic(self, now: Moment) -> Bool {
  every _, order in @orders { not order.is_awake(now) }
}

// Whether this caller has an alarm or a lock on the blind.
pub fn Blind.is_held_by(self, caller: Str) -> Bool {
  @orders.get(caller)?.priority is some(:wind | :cleaner)
}

// Returns the caller who controls the blind, with their order, or none under automatic control.
pub fn Blind.controller(self, now: Moment) -> (Text, Order)? {
  claim (result is none) == @is_automatic(now)
  claim if result is some((caller, order)) {
    @orders.get(caller) == order and @is_led_by(caller, now)
  }

  // A timed order never keeps a blind past its end, and a daily one never has it out of hours.
  claim if result is some((_, order)) and order.timing is some(:until(end)) { now < end }
  claim if result is some((_, order)) and order.timing is some(:daily(hours)) { hours.has(now) }

  var highest: (Text, Order)? = none
  for caller, order in @orders {
    invariant if highest is some((leader, best)) {
      @orders.get(leader) == best and best.is_awake(now)
    }

    invariant every rival, other in @orders {
      if not _rest.has(rival) and other.is_awake(now) {
        highest is some((leader, best)) and (rival == leader or best.outranks(other))
      }
    }

    if not order.is_awake(now) { continue }
    if highest is some((_, best)) and best.outranks(order) { continue }
    highest = (caller, order)
  }

  highest
}

// The orders that stand, asleep or awake, with their callers and from the highest down.
pub fn Blind.ranking(self, now: Moment) -> List<MapEntry<Text, Order>> {
  claim result.size == @orders.count((_, order) => order.stands(now))
  claim every entry in result {
    @orders.get(entry.key) == entry.value and entry.value.stands(now)
  }

  claim every i in 1..result.size { result[i - 1].value.outranks(result[i].value) }

  standing = @orders.entry_list().filter(entry => entry.value.stands(now))
  spec unsorted = standing
  rising = standing.sorted_by(entry => (entry.value.priority.rank, entry.value.turn))
  prove @orders.entry_list().all_distinct(entry => entry.value.turn)
  prove unsorted.all_distinct(entry => entry.value.turn)
  proof permutation_distinct(rising, unsorted, entry => entry.value.turn)
  prove every i in 1..rising.size { rising[i].value.outranks(rising[i - 1].value) }
  rising.reversed()
}

pub fn Blind.position(self, conditions: Conditions, now: Moment) -> Position {
  claim if @is_automatic(now) { result == conditions.automatic }
  claim every caller, order in @orders {
    if @is_led_by(caller, now) and order.priority is not :staff { result == order.position }
  }

  // Under a staff move, it's never below its limit, and is no higher than one of the two needs.
  spec limit = min(conditions.lowest, conditions.automatic.height)
  claim every caller, order in @orders {
    if @is_led_by(caller, now) and order.priority is :staff {
      result.height == max(order.position.height, limit) and result.slats == order.position.slats
    }
  }

  // A lock holds the blind, whatever else is standing, at any time and wherever the sun is.
  claim every _, order in @orders {
    if order.priority is :cleaner { result == order.position }
  }

  // The wind finds it up as long as any alarm stands on it, unless it's locked.
  claim every caller, _ in @orders {
    if @is_held_by(caller) { @is_locked() or result.height == 100 }
  }

  (_, order) = @controller(now) else return conditions.automatic
  order.position_in(conditions)
}

// Whether the blind has this position at every time, whatever the sun and its limit are.
pub spec fn Blind.stays_at(self, held: Position) -> Bool {
  every conditions: Conditions {
    every at: Moment { @position(conditions, at) == held }
  }
}

pub spec fn Blind.stays_up(self) -> Bool {
  every conditions: Conditions {
    every at: Moment { @position(conditions, at).height == 100 }
  }
}

pub fn Blind.is_locked(self) -> Bool {
  claim result == any _, order in @orders { order.priority is :cleaner }

  @orders.any((_, order) => order.priority is :cleaner)
}

// Whether this caller's order is as it was, or else was a move that had ended by that time.
pub spec fn Blind.spares(self, earlier: Blind, caller: Text, ended_by: Moment) -> Bool {
  @orders.get(caller) == earlier.orders.get(caller)
    or (not @orders.has(caller)
      and not earlier.is_held_by(caller)
      and earlier.orders.get(caller)?.stands(ended_by) == false)
}

pub fn Blind.is_locked_by(self, caller: Str) -> Bool {
  @orders.get(caller)?.priority is some(:cleaner)
}

// How many other callers have a standing order of this priority.
pub spec fn Blind.rival_count(self, caller: Str, priority: Priority, now: Moment) -> Int {
  @orders.count(
    (name, order) => name != caller and order.priority == priority and order.stands(now)
  )
}

pub fn Blind.has_standing(self, caller: Str, priority: Priority, now: Moment) -> Bool {
  @orders.get(caller) is some(order) and order.priority == priority and order.stands(now)
}

pub fn Blind.has_slot_for(self, caller: Str, priority: Priority, now: Moment) -> Bool {
  claim result
    == (@has_standing(caller, priority, now) or @rival_count(caller, priority, now) < 100)

  @has_standing(caller, priority, now)
    or @orders.count(
      (name, order) => name != caller and order.priority == priority and order.stands(now)
    ) < max_orders_per_priority
}

// Adds the caller's order, in place of any that they had.
pub fn Blind.place(
  edit self,
  caller: Str,
  priority: Priority,
  wanted: Position,
  timing: Timing? = none,
) {
  proved require every _, order in @orders {
    if priority is :cleaner and order.priority is :cleaner { order.position == wanted }
  }

  proved require if priority is :wind { wanted.height == 100 }
  proved require if priority is :wind | :cleaner { timing is none }

  claim @orders.get(caller) is some(order)
    and order.priority == priority
    and order.position == wanted
    and order.timing == timing
  claim every _, earlier in old @orders {
    @orders.get(caller) is some(order) and order.turn > earlier.turn
  }

  claim every other: Text {
    other == caller or @orders.get(other) == (old @orders).get(other)
  }

  @last_turn += 1
  @orders[caller] = Order { priority, position: wanted, turn: @last_turn, timing }
}

// Holds the blind where it is now, until every cleaner who has locked it has withdrawn.
pub fn Blind.lock(edit self, cleaner: Str, conditions: Conditions, now: Moment) {
  claim @stays_at((old self).position(conditions, now))

  @place(cleaner, :cleaner, @position(conditions, now))
}

// When the first of its orders ends or has ended, if any has an end.
pub fn Blind.first_end(self) -> Moment? {
  @orders.filter_map((_, order) => if order.timing is some(:until(end)) { end } else { none }).min()
}

// Removes the orders that had ended by this time.
pub fn Blind.forget_ended(edit self, ended_by: Moment) {
  claim every caller: Text {
    spec earlier = (old @orders).get(caller)
    @orders.get(caller) == if earlier?.stands(ended_by) == true { earlier } else { none }
  }

  @orders.retain((_, order) => order.stands(ended_by))
}

// Removes the caller's order, if they have one.
pub fn Blind.withdraw(edit self, caller: Str) {
  claim not @orders.has(caller)
  claim every other: Text {
    other == caller or @orders.get(other) == (old @orders).get(other)
  }

  // Control goes to the order that only the withdrawn one could have outranked.
  claim every now: Moment {
    every next, order in old @orders {
      spec is_next = next != caller and order.is_awake(now) and every rival, other in old @orders {
        rival == caller or rival == next or not other.is_awake(now) or order.outranks(other)
      }

      is_next == (@controller(now) is some((controller, _)) and controller == next)
    }
  }

  _ = @orders.swap_remove(caller)
}
