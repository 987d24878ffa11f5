// The saved data, and the changes that callers can make to it.
import server/saved_state
import server/store
import ./blind { Blind }
import ./callers { Caller }
import ./numbering
import ./position { Position }
import ./protocol { Action, Refusal, Write }
import ./site { Site }

pub type State {
  blinds: store.Table<Text, Blind> = store.Table(),
  last_writes: store.Table<Text, Write> = store.Table(),  // by the caller's name
}

pub State is store.Tables

pub const database = saved_state.Database<State>.new()

pub State is saved_state.Stored {
  // This runs after every change, and nothing is saved if the rule is broken.
  fn rules(before: State, after: State, edit tx: saved_state.Tx) {
    locks_hold = after.blinds.all_changes(before.blinds, (_, was, now) => {
      match (was, now) {
        (some(earlier), some(later)) => not moved_while_locked(earlier, later)
        (_, none) => false
        (none, _) => true
      }
    })

    kept_locks_hold = tx.keeps_rule("a locked blind doesn't move", locks_hold)
    proved require kept_locks_hold
  }
}

fn moved_while_locked(earlier: Blind, later: Blind) -> Bool {
  earlier.is_locked()
    and later.is_locked()
    and earlier.position(position.open) != later.position(position.open)
}

// A blind has no row until its first order.
pub fn State.blind(self, name: Str) -> Blind { @blinds.get(name) else Blind() }

pub fn State.locked_count(self, facade: Site) -> Int {
  facade.windows.count((name, _) => @blinds.read(name, blind => blind.is_locked()) == true)
}

// If this fails, its edits have to be discarded, since some blinds may have taken the order.
pub fn State.apply(edit self, facade: Site, caller: Caller, write: Write, now: Moment)
    fails Refusal {
  if not numbering.is_new(write, @last_writes.get(caller.name)) { return }
  match (write.target, write.action) {
    (:blind(name), action) => @act_on(name, caller, action, facade.automatic_position(name, now))

    // This covers windows that have left the site file, so that one can't return with an old order.
    (:facade, :withdraw) => for name in @blinds.all().keys() {
      if @blind(name).orders.has(caller.name) { @act_on(name, caller, :withdraw, none) }
    }
    (:facade, action) => {
      if caller.priority?.may_order_facade != true { fail :not_allowed }
      for name, _ in facade.windows { @act_on(name, caller, action, none) }
    }
  }

  @last_writes.put(caller.name, write)
}

fn State.act_on(edit self, name: Str, caller: Caller, action: Action, automatic: Position?)
    fails Refusal {
  var blind = @blind(name)
  act(edit blind, caller, action, automatic)
  @blinds.put(name, blind)
}

// Whether the caller's role has this command.
spec fn may_ask(caller: Caller, action: Action) -> Bool {
  match action {
    :move(_) => caller.priority is some(:schedule | :staff)
    :alarm => caller.priority is some(:wind)
    :lock => caller.priority is some(:cleaner)
    :withdraw => true
  }
}

spec fn finds_room(caller: Caller, action: Action, blind: Blind) -> Bool {
  action is :withdraw
    or (caller.priority is some(priority) and blind.rival_count(caller.name, priority) < 100)
}

// Whether the caller's order is now just what they asked for, and is the blind's latest.
spec fn is_obeyed(
  caller: Caller,
  action: Action,
  earlier: Blind,
  later: Blind,
  automatic: Position?,
) -> Bool {
  order = later.orders.get(caller.name) else return action is :withdraw
  is_in_position = match action {
    :move(wanted) => order.position == wanted
    :alarm => order.position.height == 100 and order.position.slats == 0
    :lock => automatic is some(unordered) and order.position == earlier.position(unordered)
    :withdraw => false
  }

  is_in_position
    and caller.priority == order.priority
    and every _, other in earlier.orders { order.turn > other.turn }
}

// `automatic` is where automatic control would have the blind now. Only a lock needs it, and a lock
// is for one blind, so it isn't worked out for the whole facade.
fn act(edit blind: Blind, caller: Caller, action: Action, automatic: Position?) fails Refusal {
  claim succeeds
    == (may_ask(caller, action)
      and finds_room(caller, action, old blind)
      and (action is not :lock or automatic is not none))
  claim if succeeds { is_obeyed(caller, action, old blind, blind, automatic) }

  // The wind never finds a blind down after an alarm, unless a cleaner is holding it.
  claim if succeeds and action is :alarm and not (old blind).is_locked() {
    every later: Position { blind.position(later).height == 100 }
  }

  // A caller changes only their own order, and it has their own priority.
  claim every other: Text {
    other == caller.name or blind.orders.get(other) == (old blind).orders.get(other)
  }

  claim if succeeds and blind.orders.get(caller.name) is some(order) {
    caller.priority == order.priority
  }

  // While anyone else has it locked, nothing that a caller asks moves the blind, now or later.
  claim every cleaner, order in (old blind).orders {
    if cleaner != caller.name and order.priority is :cleaner {
      every later: Position { blind.position(later) == (old blind).position(later) }
    }
  }

  // This needs no priority, so a caller who has lost theirs can still take their orders back.
  if action is :withdraw { return blind.withdraw(caller.name) }

  priority = caller.priority else fail :not_allowed
  if not blind.has_room_for(caller.name, priority) { fail :full }
  match (action, priority) {
    (:move(wanted), :schedule | :staff) => blind.place(caller.name, priority, wanted)
    (:alarm, :wind) => blind.place(caller.name, priority, position.open)
    (:lock, :cleaner) => blind.lock(caller.name, automatic else fail :not_allowed)
    else => fail :not_allowed
  }
}
