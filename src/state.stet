// The saved tables, and how to read them. The parts in state/ change them.
part state/refusals, state/rules, state/spec, state/usage, state/writes

import server/saved_state
import server/store
import ./acting { Acceptance }
import ./blind { Blind }
import ./callers { Caller }
import ./memory { Share, Usage }
import ./numbering
import ./position { Conditions }
import ./priority { Priority }
import ./protocol { Action, Refusal, Write }
import ./site { Site }
import ./timing_rules

// Each `alarm *` is also kept in this row, which a window starts from until it has one of its own.
// No window can have this name.
const new_windows = "*"

pub type State {
  blinds: store.Table<Text, Blind, store.InMemory, BlindIndexes> = store.Table(),
  last_writes: store.Table<Text, Write> = store.Table(),  // by the caller's name
}

pub State is store.Tables

pub const database = saved_state.Database<State>.new()

// A blind has no row until its first write.
pub fn State.blind(self, name: Str) -> Blind {
  claim match @blinds.row(name) else @blinds.row(new_windows) {
    some(saved) => identical(result, saved)
    none => result.orders.is_empty()
  }

  @blinds.get(name) else @blinds.get(new_windows) else Blind()
}

pub fn State.last_write(self, caller: Caller) -> Write? { @last_writes.get(caller.name) }

// Whether this caller's `alarm *` is standing.
fn State.has_facade_alarm(self, caller: Str) -> Bool {
  @blinds.read(new_windows, blind => blind.orders.has(caller)) == true
}

pub fn State.locked_count(self, facade: Site) -> Int {
  facade.windows.count((name, _) => @blinds.read(name, blind => blind.is_locked()) == true)
}
