// The table of sun directions. Its dates and times are in UTC, as the sun has no summer time.
import time

// In degrees clockwise from north.
pub type Bearing = F64 where 0.0 <= it <= 360.0

// In degrees above the horizon.
pub type Elevation = F64 where -90.0 <= it <= 90.0

pub data Direction { azimuth: Bearing, elevation: Elevation }

// Both are padded with zeros, so they sort in the order of time. 2000 was a leap year.
pub type MonthAndDay = Text
  where it.size == 5 and time.Date.parse("2000-{it}") is not none, "must be a date such as 03-21"

pub type HourAndMinute = Text
  where it.size == 5 and time.TimeOfDay.parse("{it}:00") is not none, "must be a time such as 09:30"

pub type Day = Map<HourAndMinute, Direction> where not it.is_empty(), "needs at least one time"
pub type Table = Map<MonthAndDay, Day> where not it.is_empty(), "needs at least one date"

// Each date holds until the next one in the table, and so does each time of that date.
pub fn direction_at(table: Table, now: Moment) -> Direction {
  date = time.date(now)
  clock = time.time_of_day(now)
  day = table[in_force(table.keys(), "{date.month.zero_pad(2)}-{date.day.zero_pad(2)}")]
  day[in_force(day.keys(), "{clock.hour.zero_pad(2)}:{clock.minute.zero_pad(2)}")]
}

// Years and days come round again, so before the first key, the last one is still in force.
fn in_force(keys: [Text], now: Str) -> Text {
  claim keys.has(result)
  claim every key in keys {
    if key <= now { key <= result <= now }
  }

  claim if keys.all(key => key > now) {
    every key in keys { key <= result }
  }

  keys.filter(key => key <= now).max() else keys.max() else panic("a table isn't empty")
}
