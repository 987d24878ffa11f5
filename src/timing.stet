// When a timed order stands.
import time

pub type Seconds = Int where 1 <= it <= 31_536_000

// What a caller asks for. It's kept as it was sent, so that a copy is recognized at any later time.
pub type Term = lasting(Seconds) | until(Moment)

// What an order is given as it's accepted, which never changes afterward.
pub type Timing = | until(end: Moment)

// Rounds up to a whole second, or returns none if that's after the year 9999.
pub fn round_end(asked: Moment) -> Moment? {
  claim (result is not none) == is_by_9999(asked.micros())
  claim if result is some(end) { is_rounded_up(asked.micros(), end) }

  end = asked.round_up(1s)
  if end.ms() > time.max_millis { none } else { end }
}

pub spec fn is_by_9999(asked_micros: Int) -> Bool { asked_micros <= 253_402_300_799_000_000 }

pub spec fn is_rounded_up(asked_micros: Int, end: Moment) -> Bool {
  end.micros() % 1_000_000 == 0 and 0 <= end.micros() - asked_micros < 1_000_000
}

pub fn Timing.words(self) -> Text {
  match self {
    :until(end) => "until={time.Timestamp.of(end)}"
  }
}
