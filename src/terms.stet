// Which timing a write's order is given.
import ./protocol { Refusal, Write }
import ./timing { Timing }

// Whether any end that the write has is in the future, and within the year 9999.
pub spec fn is_valid(write: Write, now: Moment) -> Bool {
  match write.term {
    none => true
    some(:lasting(seconds)) => timing.is_by_9999(now.micros() + seconds * 1_000_000)
    some(:until(end)) => now < end and timing.is_by_9999(end.micros())
  }
}

pub fn timing_for(write: Write, now: Moment) -> Timing? fails Refusal {
  claim if succeeds {
    match write.term {
      none => result is none
      some(:lasting(seconds)) => ends_at(result, now.micros() + seconds * 1_000_000)
      some(:until(end)) => ends_at(result, end.micros())
    }
  }

  end = match try write.term {
    :lasting(seconds) => now + 1s * seconds
    :until(asked) => asked
  }

  :until(timing.round_end(end) else fail :bad_request)
}

spec fn ends_at(given: Timing?, asked_micros: Int) -> Bool {
  given is some(:until(end)) and timing.is_rounded_up(asked_micros, end)
}
