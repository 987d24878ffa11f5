// Takes a write from its arrival to the disk.
import semaphore { Semaphore }
import tasks
import server/rules
import ./callers { Caller }
import ./memory { Budget }
import ./pause { BlindClock }
import ./protocol { Write }
import ./site { Site }
import ./state { database }

// A write holds one of these while it's being saved.
pub shared port SavePermits = Semaphore

// A write that's waiting for its turn, with the times that were fixed as it arrived.
data Pending {
  caller: Caller,
  write: Write,
  paused_at: Moment?,     // the time that it goes by, if it's a lock
  earliest_lock: Moment,  // No lock that's still to be saved goes by an earlier time.
}

// Returns once the write is on disk.
pub fn save(facade: Site, budget: Budget, caller: Caller, write: Write) {
  held = pause.begin_or_refuse(facade, caller, write, database.state().last_write(caller))
  earliest_lock = BlindClock.earliest_time(Clock.now())
  pending = Pending { caller, write, paused_at: held?.at, earliest_lock }
  semaphore.with_permit(SavePermits, () => {
    // A change that runs out of memory is stopped, and its caller still needs an answer.
    tasks.isolated(() => pending.commit(facade, budget))
  })
}

fn Pending.commit(self, facade: Site, budget: Budget) {
  database.change(rules.no_caller(), (draft, tx) => {
    // The clock is read here, since the write may have waited behind others.
    now = @paused_at else Clock.now()

    // An order that has ended is kept for as long as a lock may need its position.
    ended_by = min(@earliest_lock, state.forgettable_by(now, tx))

    memory.exempt_if_urgent(edit tx, @caller)
    before = draft.usage()
    draft.apply(facade, @caller, @write, now, ended_by)
    budget.fit_write(edit draft, @write.action, before, ended_by)
  })
}
