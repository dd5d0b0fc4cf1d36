// The library's opening hours, which are the same for every day and branch.
import ./calendar { minutes_per_day, minutes_per_hour }

// The minutes since midnight. A day's end, 24:00, is one too.
type ClockTime = Size where it <= minutes_per_day

// The opening minute is open, and the closing minute isn't.
pub data Hours { opening: ClockTime, closing: ClockTime } where opening < closing

pub Hours is Shown {
  fn text(self) -> Text { "{format_clock(@opening)}-{format_clock(@closing)}" }
}

pub Hours is FromText {
  misfit = "must be HH:MM-HH:MM, as in 09:00-21:00, and close after opening and by 24:00"

  fn read(text: Str) -> Hours? {
    (first, second) = text.cut('-')
    opening = try parse_clock(first)
    closing = try parse_clock(try second)
    if opening < closing { Hours { opening, closing } } else { none }
  }
}

fn parse_clock(text: Str) -> ClockTime? {
  (hour_text, minute_text) = text.cut(':')
  hour = try parse_two_digits(hour_text)
  minute = try parse_two_digits(try minute_text)
  if minute < minutes_per_hour { ClockTime.of(hour * minutes_per_hour + minute) } else { none }
}

fn parse_two_digits(text: Str) -> Int? {
  if text.size == 2 { text.parse_digits(10) } else { none }
}

fn format_clock(clock: ClockTime) -> Text {
  "{(clock / minutes_per_hour).zero_pad(2)}:{(clock % minutes_per_hour).zero_pad(2)}"
}
