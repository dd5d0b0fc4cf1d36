// The library's opening hours, which are the same for every day and branch.
import ./calendar { Minute, minutes_per_day, minutes_per_hour }
import ./session { Band }

// The minutes since midnight. A day's end, 24:00, is one too.
type ClockTime = Size where it <= minutes_per_day

// The opening minute is open, and the closing minute isn't.
pub data Hours { opening: ClockTime, closing: ClockTime } where opening < closing

pub spec fn Hours.is_open(self, minute: Int) -> Bool {
  @opening <= minute.floor_mod(24 * 60) < @closing
}

// Returns whether no minute is open from `first` to `last`, including both.
pub spec fn Hours.is_closed_for(self, first: Int, last: Int) -> Bool {
  every minute in first..=last { not @is_open(minute) }
}

pub Hours is Shown {
  fn text(self) -> Text { "{format_clock(@opening)}-{format_clock(@closing)}" }
}

pub Hours is FromText {
  misfit = "must be HH:MM-HH:MM, as in 09:00-21:00, and close after opening and by 24:00"

  fn read(text: Str) -> Hours? {
    (first, second) = text.cut('-')
    opening = try parse_clock(first)
    closing = try parse_clock(try second)
    if opening < closing { Hours { opening, closing } } else { none }
  }
}

fn parse_clock(text: Str) -> ClockTime? {
  (hour_text, minute_text) = text.cut(':')
  hour = try parse_two_digits(hour_text)
  minute = try parse_two_digits(try minute_text)
  if minute < minutes_per_hour { ClockTime.of(hour * minutes_per_hour + minute) } else { none }
}

fn parse_two_digits(text: Str) -> Int? {
  if text.size == 2 { text.parse_digits(10) } else { none }
}

fn format_clock(clock: ClockTime) -> Text {
  "{(clock / minutes_per_hour).zero_pad(2)}:{(clock % minutes_per_hour).zero_pad(2)}"
}

// Trims a time band to run from its first open minute to its last. `earliest` and `latest` are the
// first and last of the starts in it.
//
// A session can start while the library is closed, and the band still has to include it. So an end
// that would cut one off stays where it is. Moving it up to that session would publish its minute.
pub fn Hours.trim(self, band: Band, earliest: Minute, latest: Minute) -> Band {
  opens = @next_open_minute(band.from)
  Band {
    from: if opens <= earliest { opens } else { band.from },
    before: band.before.map(end => {
      last_open = @previous_open_minute(end - 1)
      if latest <= last_open { last_open + 1 } else { end }
    }),
  }
}

// Returns the minute itself if it's open.
fn Hours.next_open_minute(self, minute: Int) -> Int {
  claim result >= minute and @is_open(result)
  claim every skipped in minute..result { not @is_open(skipped) }

  clock = minute.floor_mod(minutes_per_day)
  midnight = minute - clock
  if clock < @closing {
    midnight + max(clock, @opening)
  } else {
    midnight + minutes_per_day + @opening
  }
}

// Returns the minute itself if it's open. On the calendar's first morning, the result is negative.
fn Hours.previous_open_minute(self, minute: Int) -> Int {
  claim result <= minute and @is_open(result)
  claim every skipped in result + 1..=minute { not @is_open(skipped) }

  clock = minute.floor_mod(minutes_per_day)
  midnight = minute - clock
  if clock >= @opening {
    midnight + min(clock, @closing - 1)
  } else {
    midnight - minutes_per_day + @closing - 1
  }
}
