// The saved data, and the changes that callers can make to it.
import server/saved_state
import server/store
import ./blind { Blind }
import ./callers { Caller }
import ./protocol { Action, Refusal }

pub type State { blinds: store.Table<Text, Blind> = store.Table() }

pub State is store.Tables

pub const database = saved_state.Database<State>.new()

pub State is saved_state.Stored {
  fn rules(_before: State, _after: State, edit _tx: saved_state.Tx) {}
}

// A blind has no row until its first order.
pub fn State.blind(self, name: Str) -> Blind { @blinds.get(name) else Blind() }

pub fn State.apply(edit self, caller: Caller, name: Str, action: Action) fails Refusal {
  var blind = @blind(name)
  act(edit blind, caller, action)
  @blinds.put(name, blind)
}

fn act(edit blind: Blind, caller: Caller, action: Action) fails Refusal {
  // A caller changes only their own order, and it has their own priority.
  claim every other: Text {
    other == caller.name or blind.orders.get(other) == (old blind).orders.get(other)
  }

  claim if succeeds and blind.orders.get(caller.name) is some(order) {
    caller.priority == order.priority
  }

  // This needs no priority, so a caller who has lost theirs can still take their orders back.
  if action is :withdraw { return blind.withdraw(caller.name) }

  priority = caller.priority else fail :not_allowed
  if not blind.has_room_for(caller.name, priority) { fail :full }
  match (action, priority) {
    (:move(wanted), :schedule | :staff) => blind.place(caller.name, priority, wanted)
    else => fail :not_allowed
  }
}
