// A lock takes a moment to save. Time stands still for its blind meanwhile, or polls would show the
// blind moving on with the sun or a timed order, and then jumping back to where the lock found it.
import ./callers { Caller }
import ./numbering
import ./protocol { Write }
import ./site { Site }

// Says which time each blind goes by.
pub shared port BlindClock = PauseTable { pause, resume, time_for, earliest_time }

// One blind stays as it was `at` that time, until this is dropped.
pub unique type Pause { id: Int, pub readonly at: Moment } cleanup BlindClock.resume(id)

data Entry { id: Int, blind: Text, at: Moment }

// Has an entry for each Pause that hasn't been dropped.
pub type PauseTable { entries: List<Entry> = [], last_id: Int = 0 }

pub fn PauseTable.new() -> PauseTable { PauseTable {} }

// The time whose sun and orders this blind follows.
fn PauseTable.time_for(self, blind: Str, now: Moment) -> Moment {
  @entries.first_where(entry => entry.blind == blind)?.at else now
}

// No lock that's being saved, or is yet to come, goes by an earlier time than this.
fn PauseTable.earliest_time(self, now: Moment) -> Moment {
  min(now, @entries.min_by(entry => entry.at)?.at else now)
}

// Pauses that overlap on a blind all keep the first one's time.
fn PauseTable.pause(edit self, blind: Str, now: Moment) -> Pause {
  at = @time_for(blind, now)
  @last_id += 1
  @entries.push(Entry { id: @last_id, blind, at })
  Pause { id: @last_id, at }
}

fn PauseTable.resume(edit self, id: Int) { @entries.retain(entry => entry.id != id) }

// Only a cleaner's new lock on a real window begins a pause, so nobody can hold a blind by
// repeating a request that's refused. This fails if it's a cleaner's lock with a bad number. `last`
// is the caller's last write that has been saved.
pub fn begin_or_refuse(facade: Site, caller: Caller, write: Write, last: Write?) -> Pause? {
  spec last_number = last?.number else 0
  spec is_new = last_number < write.number and numbering.is_in_reach(write.number, last_number)
  spec is_lock = write.action is :lock and caller.priority is some(:cleaner)
  claim if not is_new { BlindClock.pause never called }
  claim (succeeds and result is not none)
    == (is_lock and is_new and write.target is :blind(name) and facade.windows.has(name))

  :blind(name) = write.target else return none
  if write.action is not :lock or caller.priority is not some(:cleaner) { return none }

  // A bad number is refused here. By its turn it could be good, and the lock would have no pause.
  if not numbering.is_new(write, last) or not facade.windows.has(name) { return none }
  BlindClock.pause(name, Clock.now())
}
