// What one caller's action does to one blind.
import ./blind { Blind }
import ./callers { Caller }
import ./position { Conditions }
import ./priority { Priority }
import ./protocol { Action }
import ./timing { Timing }

// What's settled as a write is accepted, and is the same on all of its blinds.
pub data Acceptance {
  now: Moment,       // when it's accepted
  timing: Timing?,   // what its order is given, if it's a move
  ended_by: Moment,  // A move forgets the orders that had ended by then.
}

// Which commands each role has.
pub table has_command(priority: Priority, action: Action) -> Bool {
  :schedule or :staff | :move(_)  => true
  :wind               | :alarm    => true
  :cleaner            | :lock     => true
  _                   | :withdraw => true
  _                   | _         => false
}

// Whether the caller's role has this command. It's kept apart from the table, so as to check it.
spec fn may_ask(caller: Caller, action: Action) -> Bool {
  match action {
    :move(_) => caller.priority is some(:schedule | :staff)
    :alarm => caller.priority is some(:wind)
    :lock => caller.priority is some(:cleaner)
    :withdraw => true
  }
}

// Whether the caller may ask for this, and the blind has a slot for their order.
pub spec fn can_take(blind: Blind, caller: Caller, action: Action, now: Moment) -> Bool {
  if action is :withdraw { return true }
  priority = caller.priority else return false
  is_replacement = blind.has_standing(caller.name, priority, now)
  may_ask(caller, action)
    and (is_replacement or blind.rival_count(caller.name, priority, now) < 100)
}

// Whether the caller's order is now just what they asked for, and is the blind's latest.
pub spec fn is_obeyed(
  caller: Caller,
  action: Action,
  earlier: Blind,
  later: Blind,
  conditions: Conditions?,
  accepted: Acceptance,
) -> Bool {
  order = later.orders.get(caller.name) else return action is :withdraw
  is_in_position = match action {
    :move(wanted) => order.position == wanted
    :alarm => order.position.height == 100 and order.position.slats == 0
    :lock =>
      conditions is some(current) and order.position == earlier.position(current, accepted.now)
    :withdraw => false
  }

  is_in_position
    and order.timing == (if action is :move(_) { accepted.timing } else { none })
    and caller.priority == order.priority
    and every _, other in earlier.orders { order.turn > other.turn }
}

// Only a lock needs the blind's `conditions`, and a lock is for one blind, so they aren't worked
// out for the whole facade.
pub fn act(
  edit blind: Blind,
  caller: Caller,
  action: Action,
  conditions: Conditions?,
  accepted: Acceptance,
) {
  proved require can_take(blind, caller, action, accepted.now)
  proved require action is not :lock or conditions is not none
  claim is_obeyed(caller, action, old blind, blind, conditions, accepted)

  // The wind never finds a blind down after an alarm, unless a cleaner is holding it.
  claim if action is :alarm and not (old blind).is_locked() { blind.stays_up() }

  // A caller changes only their own order, and it has their own priority.
  claim every other: Text {
    other == caller.name or blind.spares(old blind, other, accepted.ended_by)
  }

  claim if blind.orders.get(caller.name) is some(order) { caller.priority == order.priority }

  // While anyone else has it locked, nothing that a caller asks moves the blind, now or later.
  claim every cleaner, order in (old blind).orders {
    if cleaner != caller.name and order.priority is :cleaner {
      (old blind).stays_at(order.position) and blind.stays_at(order.position)
    }
  }

  match action {
    :move(wanted) => {
      // Only a move takes the slot that an ended order leaves, so this keeps the blind small.
      blind.forget_ended(accepted.ended_by)
      priority = caller.priority else panic("a caller who may move a blind has a priority")
      blind.place(caller.name, priority, wanted, accepted.timing)
    }
    :alarm => blind.place(caller.name, :wind, position.open)
    :lock => blind.lock(caller.name, conditions else panic("a lock has conditions"), accepted.now)
    :withdraw => blind.withdraw(caller.name)
  }
}
