// Times on the library's own wall clock, with no time zone.
import time

// The minutes since 0001-01-01T00:00. That was a Monday, so a band that starts at a multiple of its
// width begins on the hour, at midnight or on a Monday, as a reader would expect.
pub type Minute = Size

pub const ms_per_minute = 60_000
pub const minutes_per_hour = 60
pub const minutes_per_day = 24 * minutes_per_hour

const first_day = time.Date { year: 1, month: 1, day: 1 }.day_number()
const days_in_400_years = 146_097

// Reads a time such as 2027-01-07T09:05 or 2027-01-07 09:05:30, and returns the minute that it's
// in.
pub fn parse(text: Str) -> Minute? { minute_of(try parse_ms(text)) }

// Reads the same times, and returns the milliseconds since 0001-01-01T00:00.
pub fn parse_ms(text: Str) -> Size? {
  (day_text, rest) = text.cut(if text.has('T') { 'T' } else { ' ' })
  day = try time.Date.parse(day_text)
  clock = try time.TimeOfDay.parse(try rest)
  days = day.day_number() - first_day
  Size.of(days * minutes_per_day * ms_per_minute + clock.ms_since_midnight())
}

pub fn minute_of(ms: Size) -> Minute { ms / ms_per_minute }

// Writes a minute as 2027-01-07T09:05.
pub fn format(minute: Size) -> Text {
  // A band can end after the year 9999, which a Date can't. The calendar repeats every 400 years.
  days = minute / minutes_per_day
  date = time.Date.from_day_number(first_day + days % days_in_400_years)
  year = date.year + 400 * (days / days_in_400_years)
  hour = minute % minutes_per_day / minutes_per_hour

  day_text = "{year.zero_pad(4)}-{date.month.zero_pad(2)}-{date.day.zero_pad(2)}"
  "{day_text}T{hour.zero_pad(2)}:{(minute % minutes_per_hour).zero_pad(2)}"
}
