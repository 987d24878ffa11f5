// When a timed order stands, and when it's awake.
import time

pub type Seconds = Int where 1 <= it <= 31_536_000

// Minutes since midnight in UTC.
pub type Minute = Int where 0 <= it < 1_440
pub data Hours { from: Minute, to: Minute } where from != to

// What a caller asks for. It's kept as it was sent, so that a copy is recognized at any later time.
pub type AskedTiming = lasting(Seconds) | until(Moment) | daily(Hours)

// What an order is given as it's accepted, which never changes afterward.
pub type Timing = until(end: Moment) | daily(Hours)

pub fn Hours.has(self, now: Moment) -> Bool {
  // Less time has passed since the clock last showed `from` than it takes to get round to `to`.
  spec since_waking = (now.seconds() - @from * 60).floor_mod(86_400)
  claim result == (since_waking < ((@to - @from) * 60).floor_mod(86_400))

  minute = now.seconds().floor_mod(86_400) / 60
  if @from < @to { @from <= minute < @to } else { @from <= minute or minute < @to }
}

// Rounds up to a whole second, or returns none if that's after the year 9999.
pub fn round_end(asked: Moment) -> Moment? {
  claim (result is not none) == is_by_9999(asked.micros())
  claim if result is some(end) { is_rounded_up(asked.micros(), end) }

  end = asked.round_up(1s)
  if end.ms() > time.max_millis { none } else { end }
}

pub spec fn is_by_9999(asked_micros: Int) -> Bool { asked_micros <= 253_402_300_799_000_000 }

pub spec fn is_rounded_up(asked_micros: Int, end: Moment) -> Bool {
  end.micros() % 1_000_000 == 0 and 0 <= end.micros() - asked_micros < 1_000_000
}

pub fn Timing.words(self) -> Text {
  match self {
    :until(end) => "until={time.Timestamp.of(end)}"
    :daily(hours) => "daily={clock_words(hours.from)}-{clock_words(hours.to)}"
  }
}

fn clock_words(minute: Minute) -> Text { "{(minute / 60).zero_pad(2)}:{(minute % 60).zero_pad(2)}" }
