// The saved data, and the changes that callers can make to it.
import server/saved_state
import server/store
import ./blind { Blind }
import ./callers { Caller }
import ./numbering
import ./position { Conditions }
import ./priority { Priority }
import ./protocol { Action, Refusal, Write }
import ./memory { Usage }
import ./site { Site }
import ./timing_rules
import ./acting { Acceptance }

// Each `alarm *` is also kept in this row, which a window starts from until it has one of its own.
// No window can have this name.
const new_windows = "*"

// `cost` adds up the memory that the orders need, under "alarms" and "others". `first_end` finds
// the blinds that have an order to forget.
data BlindIndexes { cost: store.Index<Text>, first_end: store.Index<Moment> }

BlindIndexes is store.Indexes<Text, Blind> {
  fn add_keys(edit self, _name: Text, blind: Blind) {
    usage = memory.usage_of(blind)
    if usage.alarms > 0 { @cost.add_amount("alarms", usage.alarms) }
    if usage.others > 0 { @cost.add_amount("others", usage.others) }
    if blind.first_end() is some(end) { @first_end.add(end) }
  }
}

pub type State {
  blinds: store.Table<Text, Blind, store.InMemory, BlindIndexes> = store.Table(),
  last_writes: store.Table<Text, Write> = store.Table(),  // by the caller's name
}

pub State is store.Tables

pub const database = saved_state.Database<State>.new()

pub State is saved_state.Stored {
  // This runs after every change, and nothing is saved if a rule is broken.
  fn rules(before: State, after: State, edit tx: saved_state.Tx) {
    locks_hold = after.blinds.all_changes(before.blinds, (name, was, now) => {
      now is some(later) and not moved_while_locked(was else before.blind(name), later, tx.now)
    })

    kept_locks_hold = tx.keeps_rule("a locked blind doesn't move", locks_hold)
    proved require kept_locks_hold

    // Without this, a change could move a locked blind by dropping its lock.
    orders_are_own = after.blinds.all_changes(before.blinds, (name, was, now) => {
      after.owners_asked_for(before, name, was else before.blind(name), now else Blind(), tx.now)
    })

    kept_orders_are_own = tx.keeps_rule("only its own caller changes an order", orders_are_own)
    proved require kept_orders_are_own

    // The rule above would let a caller whose role has changed replace their own lock or alarm.
    holds_last = after.blinds.all_changes(before.blinds, (name, was, now) => {
      after.keeps_holds(before, name, was else before.blind(name), now else Blind())
    })

    kept_holds_last = tx.keeps_rule("only a withdrawal ends a lock or an alarm *", holds_last)
    proved require kept_holds_last

    numbers_rise = after.last_writes.all_changes(before.last_writes, (_, was, now) => {
      (now?.number else 0) > (was?.number else 0)
    })

    kept_numbers_rise = tx.keeps_rule("a caller's numbers only go up", numbers_rise)
    proved require kept_numbers_rise
  }
}

// Whether each order that differs between two versions of a blind was asked for by its own caller,
// or else was forgotten after its end.
fn State.owners_asked_for(
  self,
  before: State,
  name: Str,
  earlier: Blind,
  later: Blind,
  now: Moment,
) -> Bool {
  earlier.orders.all((owner, order) => {
    later.orders.has(owner)
      or not order.stands(now)
      or @new_action(before, owner, name) is some(:withdraw)
  })
    and later.orders.all((owner, order) => {
      earlier.orders.get(owner) == order
        or @new_action(before, owner, name) is some(:move(_) | :alarm | :lock)
    })
}

// Whether each lock, and each standing `alarm *`, still holds the blind or was withdrawn from it.
fn State.keeps_holds(self, before: State, name: Str, earlier: Blind, later: Blind) -> Bool {
  earlier.orders.all((owner, order) => {
    is_kept = match order.priority {
      :cleaner => later.is_locked_by(owner)
      :wind => later.is_held_by(owner) or not before.has_facade_alarm(owner)
      :schedule | :staff => true
    }

    is_kept or @new_action(before, owner, name) is some(:withdraw)
  })
}

// What the caller has asked of this blind since `before`, if anything.
fn State.new_action(self, before: State, caller: Str, name: Str) -> Action? {
  write = try @last_writes.get(caller)
  if before.last_writes.get(caller) == write { return none }
  if write.target is :blind(target) and target != name { return none }
  write.action
}

fn moved_while_locked(earlier: Blind, later: Blind, now: Moment) -> Bool {
  conditions = Conditions { automatic: position.open, lowest: 0 }  // A lock ignores these.
  earlier.is_locked()
    and later.is_locked()
    and earlier.position(conditions, now) != later.position(conditions, now)
}

// A blind has no row until its first write.
pub fn State.blind(self, name: Str) -> Blind {
  claim match @blinds.row(name) else @blinds.row(new_windows) {
    some(saved) => identical(result, saved)
    none => result.orders.is_empty()
  }

  @blinds.get(name) else @blinds.get(new_windows) else Blind()
}

pub fn State.last_write(self, caller: Caller) -> Write? { @last_writes.get(caller.name) }

// Whether this caller's `alarm *` is standing.
fn State.has_facade_alarm(self, caller: Str) -> Bool {
  @blinds.read(new_windows, blind => blind.orders.has(caller)) == true
}

// The priority of the caller's order on a blind. Unlike `blind`, this doesn't copy the row.
fn State.priority_on(self, name: Str, caller: Str) -> Priority? {
  claim result == @blind(name).orders.get(caller)?.priority

  row = if @blinds.has(name) { name } else { new_windows }
  try @blinds.read(row, blind => blind.orders.get(caller)?.priority)
}

// A caller whose role has changed can't replace their own lock, or their standing `alarm *`.
fn State.must_withdraw_first(self, name: Str, caller: Caller, action: Action) -> Bool {
  match (@priority_on(name, caller.name), action) {
    (some(:cleaner), :move(_) | :alarm) => true
    (some(:wind), :move(_)) => @has_facade_alarm(caller.name)
    else => false
  }
}

pub fn State.locked_count(self, facade: Site) -> Int {
  facade.windows.count((name, _) => @blinds.read(name, blind => blind.is_locked()) == true)
}

pub fn State.usage(self) -> Usage {
  Usage {
    alarms: @blinds.sum_by(it => it.cost, "alarms"),
    others: @blinds.sum_by(it => it.cost, "others"),
  }
}

// A change may forget the orders that had ended by this time. They have to have ended by `now`,
// which polls go by, and also by `tx.now`, which `State.rules` goes by. Either can be the earlier,
// since `tx.now` is cut to a millisecond, and stands still when the clock is set back a little.
pub fn forgettable_by(now: Moment, tx: saved_state.Tx) -> Moment { min(now, tx.now) }

// Forgets the orders that had ended by that time, on up to this many blinds. Returns whether there
// were any.
pub fn State.forget_ended(edit self, ended_by: Moment, max_blinds: Size = Size.largest()) -> Bool {
  spec before = old self
  claim identical(@last_writes, before.last_writes)
  claim every name: Text {
    (@blinds.row(name) is none) == (before.blinds.row(name) is none)
  }

  // Freeing memory costs nobody an order that still stands.
  claim every name: Text, caller: Text { @blind(name).spares(before.blind(name), caller, ended_by) }
  claim every name: Text, caller: Text {
    if before.blind(name).is_held_by(caller) {
      @blind(name).orders.get(caller) == before.blind(name).orders.get(caller)
    }
  }

  names = @blinds.all_by(it => it.first_end).through(ended_by).limit(max_blinds).keys()
  for name in names {
    _ = @blinds.update(name, blind => blind.forget_ended(ended_by))
  }

  not names.is_empty()
}

// The rows that an `alarm *` writes, which are all that any write to this site can.
pub fn State.row_names(self, facade: Site) -> List<Text> {
  var names = Set.of(@blinds.all().keys())
  names.add(new_windows)
  for name, _ in facade.windows { names.add(name) }
  names.keys()
}

// Whether a write is for this blind. Only `move *` is limited to the windows in the site file.
spec fn is_for(write: Write, name: Text, facade: Site) -> Bool {
  match write.target {
    :blind(target) => name == target
    :facade => write.action is :withdraw | :alarm or facade.windows.has(name)
  }
}

// Whether the caller's order would take the place of their lock, or lower a blind that's under
// their `alarm *`.
spec fn State.would_end_hold(self, name: Text, caller: Caller, action: Action) -> Bool {
  blind = @blind(name)
  (action is :move(_) | :alarm and blind.is_locked_by(caller.name))
    or (action is :move(_) and blind.is_held_by(caller.name) and @has_facade_alarm(caller.name))
}

spec fn State.can_take(self, name: Text, caller: Caller, action: Action, now: Moment) -> Bool {
  acting.can_take(@blind(name), caller, action, now) and not @would_end_hold(name, caller, action)
}

spec fn State.is_valid_write(
  self,
  facade: Site,
  caller: Caller,
  write: Write,
  now: Moment,
) -> Bool {
  match write.target {
    :blind(name) => facade.windows.has(name) and @can_take(name, caller, write.action, now)
    :facade => match write.action {
      :withdraw => true
      :alarm => caller.priority is some(:wind) and @can_all_take(facade, caller, :alarm, now)
      else => @can_all_take(facade, caller, write.action, now)
    }
  }
}

spec fn State.can_all_take(
  self,
  facade: Site,
  caller: Caller,
  action: Action,
  now: Moment,
) -> Bool {
  caller.priority is some(:schedule | :wind)
    and every name, _ in facade.windows { @can_take(name, caller, action, now) }
}

spec fn State.leaves_alone(self, before: State, name: Text) -> Bool {
  identical(@blinds.row(name), before.blinds.row(name))
    and identical(@blind(name), before.blind(name))
}

// Whether this blind has kept its row, and every standing order that isn't the caller's.
spec fn State.spares_others(
  self,
  before: State,
  name: Text,
  caller: Caller,
  ended_by: Moment,
) -> Bool {
  (before.blinds.row(name) is none or @blinds.row(name) is not none) and every other: Text {
    other == caller.name or @blind(name).spares(before.blind(name), other, ended_by)
  }
}

// Whether a window that's out of the site file has taken the caller's alarm, or kept their lock.
spec fn State.keeps_alarm(
  self,
  before: State,
  name: Text,
  caller: Caller,
  accepted: Acceptance,
) -> Bool {
  (earlier, later) = (before.blind(name), @blind(name))
  if earlier.is_locked_by(caller.name) {
    later.orders.get(caller.name) == earlier.orders.get(caller.name)
  } else {
    acting.is_obeyed(caller, :alarm, earlier, later, none, accepted)
  }
}

// If this fails, its edits have to be discarded, since some blinds may have taken the order.
pub fn State.apply(
  edit self,
  facade: Site,
  caller: Caller,
  write: Write,
  now: Moment,
  ended_by: Moment,
) fails Refusal {
  proved require ended_by <= now

  spec before = old self
  spec last = before.last_writes.row(caller.name)
  spec asked = timing_rules.asked_by(facade, caller, write)
  spec jump = write.number - (last?.number else 0)

  // A late or repeated write changes nothing, and is confirmed only if it's a copy of the last one.
  claim if jump <= 0 { identical(self, before) and succeeds == (last == write) }
  claim if succeeds { @last_writes.row(caller.name) == write }
  claim @last_writes.differs_only_at(before.last_writes, caller.name)

  // A new write is taken just when it's valid, and then every blind that it's for obeys it.
  claim if jump > 0 {
    spec is_in_reach = numbering.is_in_reach(write.number, last?.number else 0)
    succeeds
      == (is_in_reach
        and before.is_valid_write(facade, caller, write, now)
        and timing_rules.is_valid(caller, asked, now))
  }

  claim every name: Text {
    if succeeds and jump > 0 and is_for(write, name, facade) {
      spec conditions = if write.action is :lock {
        some(facade.conditions(name, now))
      } else {
        none
      }

      spec accepted = Acceptance { now, timing: timing_rules.grant(asked, now), ended_by: ended_by }
      if write.action is :alarm and not facade.windows.has(name) {
        @keeps_alarm(before, name, caller, accepted)
      } else {
        acting.is_obeyed(
          caller,
          write.action,
          before.blind(name),
          @blind(name),
          conditions,
          accepted,
        )
      }
    }
  }

  // It leaves other blinds alone, and other callers' orders that haven't ended.
  claim every name: Text { is_for(write, name, facade) or @leaves_alone(before, name) }

  claim if succeeds {
    every name: Text { @spares_others(before, name, caller, ended_by) }
  }

  // No write moves a blind that someone else has locked, now or as time and the sun move on.
  claim every name: Text {
    every cleaner, order in before.blind(name).orders {
      if succeeds and cleaner != caller.name and order.priority is :cleaner {
        before.blind(name).stays_at(order.position) and @blind(name).stays_at(order.position)
      }
    }
  }

  // After an alarm, the wind finds no blind down unless a cleaner is holding it.
  claim every name: Text {
    if succeeds and jump > 0 and write.action is :alarm and is_for(write, name, facade) {
      @blind(name).is_locked() or @blind(name).stays_up()
    }
  }

  // That goes for any window that a later site file may have, if the alarm is for the whole facade.
  claim every name: Text {
    if succeeds and jump > 0 and write.action is :alarm and write.target is :facade {
      @blind(name).is_held_by(caller.name) and @has_facade_alarm(caller.name)
    }
  }

  if not numbering.is_new(write, @last_write(caller)) { return }
  if write.target is :blind(name) and not facade.windows.has(name) { fail :no_such_blind }
  if write.timing is some(:daily(_)) and caller.priority is not some(:schedule) {
    fail :not_allowed
  }

  timing = timing_rules.grant(timing_rules.asked_by(facade, caller, write), now)
  accepted = Acceptance { now, timing, ended_by: ended_by }
  match (write.target, write.action) {
    (:blind(name), action) => {
      conditions = facade.conditions(name, now)
      if @must_withdraw_first(name, caller, action) { fail :not_allowed }
      @act_on(name, caller, action, conditions, accepted)
    }
    (:facade, :withdraw) => @withdraw_everywhere(caller, accepted)
    (:facade, action) => {
      @order_facade(facade, caller, action, accepted)
      if action is :alarm { @alarm_absent_windows(facade, caller, accepted) }
    }
  }

  // Any other reason comes before this one.
  if write.timing is some(:until(end)) and end <= now { fail :in_the_past }
  @last_writes.put(caller.name, write)
}

// This covers windows that have left the site file, so that one can't return with an old order.
fn State.withdraw_everywhere(edit self, caller: Caller, accepted: Acceptance) fails Refusal {
  claim succeeds and identical(@last_writes, (old self).last_writes)
  claim every name: Text { not @blind(name).orders.has(caller.name) }
  claim every name: Text { @spares_others(old self, name, caller, accepted.ended_by) }

  for name in @blinds.all().keys() {
    if @blind(name).orders.has(caller.name) { @act_on(name, caller, :withdraw, none, accepted) }
  }
}

fn State.order_facade(edit self, facade: Site, caller: Caller, action: Action, accepted: Acceptance)
    fails Refusal {
  proved require action is not :withdraw

  spec before = old self
  claim succeeds == before.can_all_take(facade, caller, action, accepted.now)
  claim identical(@last_writes, before.last_writes)
  claim every name: Text {
    facade.windows.has(name) or identical(@blinds.row(name), before.blinds.row(name))
  }

  claim every name, _ in facade.windows {
    if succeeds {
      acting.is_obeyed(caller, action, before.blind(name), @blind(name), none, accepted)
        and @spares_others(before, name, caller, accepted.ended_by)
    }
  }

  if caller.priority?.may_order_facade != true { fail :not_allowed }
  if facade.windows.any((name, _) => @must_withdraw_first(name, caller, action)) {
    fail :not_allowed
  }

  for name, _ in facade.windows {
    invariant every other: Text {
      if facade.windows.has(other) and not _rest.has(other) {
        acting.can_take(before.blind(other), caller, action, accepted.now)
          and acting.is_obeyed(caller, action, before.blind(other), @blind(other), none, accepted)
          and @spares_others(before, other, caller, accepted.ended_by)
      } else {
        identical(@blinds.row(other), before.blinds.row(other))
      }
    }

    @act_on(name, caller, action, none, accepted)
  }
}

// This covers the windows that have left the site file, and those that it has never had. They take
// the alarm even if they're full, so that a window that isn't there can't keep the others down.
fn State.alarm_absent_windows(edit self, facade: Site, caller: Caller, accepted: Acceptance)
    fails Refusal {
  spec before = old self
  claim succeeds == (caller.priority is some(:wind))
  claim identical(@last_writes, before.last_writes)
  claim every name, _ in facade.windows { identical(@blinds.row(name), before.blinds.row(name)) }
  claim every name: Text {
    if succeeds and not facade.windows.has(name) {
      @keeps_alarm(before, name, caller, accepted)
        and @spares_others(before, name, caller, accepted.ended_by)
    }
  }

  if caller.priority is not some(:wind) { fail :not_allowed }
  @blinds.put(new_windows, @blind(new_windows))
  names = @blinds.all().keys()
  for done, name in names {
    invariant every other: Text {
      if not facade.windows.has(other) and names[..done].has(other) {
        @blinds.row(other) is not none
          and @keeps_alarm(before, other, caller, accepted)
          and @spares_others(before, other, caller, accepted.ended_by)
      } else if other == new_windows {
        identical(@blinds.row(other), some(before.blind(other)))
      } else {
        identical(@blinds.row(other), before.blinds.row(other))
      }
    }

    if facade.windows.has(name) { continue }
    var blind = @blind(name)
    if blind.is_locked_by(caller.name) { continue }
    blind.place(caller.name, :wind, position.open)
    @blinds.put(name, blind)
  }
}

fn State.act_on(
  edit self,
  name: Str,
  caller: Caller,
  action: Action,
  conditions: Conditions?,
  accepted: Acceptance,
) fails Refusal {
  var blind = @blind(name)
  acting.act(edit blind, caller, action, conditions, accepted)
  @blinds.put(name, blind)
}
