// Which timing a write's order is given.
import ./callers { Caller }
import ./protocol { Refusal, Write }
import ./site { Site }
import ./timing { AskedTiming, Timing }

// The timing that the write asks for, or else the site's for a staff move.
pub fn asked_by(facade: Site, caller: Caller, write: Write) -> AskedTiming? {
  spec is_staff_move = write.action is :move(_) and caller.priority is some(:staff)
  claim if write.timing is none and is_staff_move and facade.staff_seconds is some(seconds) {
    result == :lasting(seconds)
  } else {
    result == write.timing
  }

  match (write.timing, write.action, caller.priority) {
    (none, :move(_), some(:staff)) => :lasting(try facade.staff_seconds)
    else => write.timing
  }
}

// Whether any end is in the future and within the year 9999, and any daily hours are a schedule's.
pub spec fn is_valid(caller: Caller, asked: AskedTiming?, now: Moment) -> Bool {
  match asked {
    none => true
    some(:lasting(seconds)) => timing.is_by_9999(now.micros() + seconds * 1_000_000)
    some(:until(end)) => now < end and timing.is_by_9999(end.micros())
    some(:daily(_)) => caller.priority is some(:schedule)
  }
}

// Turns what was asked for into the timing of an order that's accepted now.
pub fn grant(asked: AskedTiming?, now: Moment) -> Timing? fails Refusal {
  claim if succeeds {
    match asked {
      none => result is none
      some(:lasting(seconds)) => ends_at(result, now.micros() + seconds * 1_000_000)
      some(:until(end)) => ends_at(result, end.micros())
      some(:daily(hours)) => result is some(:daily(given)) and given == hours
    }
  }

  end = match try asked {
    :lasting(seconds) => now + 1s * seconds
    :until(time) => time
    :daily(hours) => return :daily(hours)
  }

  :until(timing.round_end(end) else fail :bad_request)
}

spec fn ends_at(given: Timing?, asked_micros: Int) -> Bool {
  given is some(:until(end)) and timing.is_rounded_up(asked_micros, end)
}
