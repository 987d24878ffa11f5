// Which timing a write's order is given.
import ./callers { Caller }
import ./protocol { Refusal, Write }
import ./site { Site }
import ./timing { Term, Timing }

// The term that the write gives, or else the site's for a staff move.
pub fn term_for(facade: Site, caller: Caller, write: Write) -> Term? {
  spec is_staff_move = write.action is :move(_) and caller.priority is some(:staff)
  claim if write.term is none and is_staff_move and facade.staff_seconds is some(seconds) {
    result == :lasting(seconds)
  } else {
    result == write.term
  }

  match (write.term, write.action, caller.priority) {
    (none, :move(_), some(:staff)) => :lasting(try facade.staff_seconds)
    else => write.term
  }
}

// Whether any end is in the future and within the year 9999, and any daily hours are a schedule's.
pub spec fn is_valid(caller: Caller, term: Term?, now: Moment) -> Bool {
  match term {
    none => true
    some(:lasting(seconds)) => timing.is_by_9999(now.micros() + seconds * 1_000_000)
    some(:until(end)) => now < end and timing.is_by_9999(end.micros())
    some(:daily(_)) => caller.priority is some(:schedule)
  }
}

pub fn timing_for(term: Term?, now: Moment) -> Timing? fails Refusal {
  claim if succeeds {
    match term {
      none => result is none
      some(:lasting(seconds)) => ends_at(result, now.micros() + seconds * 1_000_000)
      some(:until(end)) => ends_at(result, end.micros())
      some(:daily(hours)) => result is some(:daily(given)) and given == hours
    }
  }

  end = match try term {
    :lasting(seconds) => now + 1s * seconds
    :until(asked) => asked
    :daily(hours) => return :daily(hours)
  }

  :until(timing.round_end(end) else fail :bad_request)
}

spec fn ends_at(given: Timing?, asked_micros: Int) -> Bool {
  given is some(:until(end)) and timing.is_rounded_up(asked_micros, end)
}
