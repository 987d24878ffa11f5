// Which timing a write's order is given.
import ./callers { Caller }
import ./protocol { Refusal, Write }
import ./timing { Timing }

// Whether any end is in the future and within the year 9999, and any daily hours are a schedule's.
pub spec fn is_valid(caller: Caller, write: Write, now: Moment) -> Bool {
  match write.term {
    none => true
    some(:lasting(seconds)) => timing.is_by_9999(now.micros() + seconds * 1_000_000)
    some(:until(end)) => now < end and timing.is_by_9999(end.micros())
    some(:daily(_)) => caller.priority is some(:schedule)
  }
}

pub fn timing_for(write: Write, now: Moment) -> Timing? fails Refusal {
  claim if succeeds {
    match write.term {
      none => result is none
      some(:lasting(seconds)) => ends_at(result, now.micros() + seconds * 1_000_000)
      some(:until(end)) => ends_at(result, end.micros())
      some(:daily(hours)) => result is some(:daily(given)) and given == hours
    }
  }

  end = match try write.term {
    :lasting(seconds) => now + 1s * seconds
    :until(asked) => asked
    :daily(hours) => return :daily(hours)
  }

  :until(timing.round_end(end) else fail :bad_request)
}

spec fn ends_at(given: Timing?, asked_micros: Int) -> Bool {
  given is some(:until(end)) and timing.is_rounded_up(asked_micros, end)
}
