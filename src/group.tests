import ./calendar
import ./session { Band }
import ./test_support/samples { visit }

fn adults_at_central() -> Description {
  Description {
    ages: Band { from: 18, before: none },
    starts: Band { from: 0, before: 60 },
    place: "Central",
    steps: 0,
  }
}

test "a group takes every session that shares its description, and no other" {
  alike: List<Session> = [visit("a"), visit("b", age: 90), visit("a", start: 59), visit("c")]
  others: List<Session> = [visit("d", age: 17), visit("e", start: 60), visit("f", branch: "Harbor")]
  var sessions = alike[..2] + others + alike[2..]
  expect Group.take_from(edit sessions, adults_at_central(), 2)?.sessions == alike
  expect sessions == others
}

test "one person's many sessions don't make a group" {
  var sessions: List<Session> = [visit("a1"), visit("A1"), visit("a-1"), visit("b")]
  expect Group.take_from(edit sessions, adults_at_central(), 3) is none
  expect sessions.size == 4
}

// Trims a group's band to 09:00-21:00. Times are a day of January 2027 and a time, as in 04T09:00.
fn trimmed(from: Str, before: Str, starts: [Str]) -> Text {
  band = Band { from: in_january(from), before: in_january(before) }
  var sessions = starts.map(start => visit(start, start: in_january(start)))
  group = Group.take_from(edit sessions, Description { ..adults_at_central(), starts: band }, 2)
    else panic("those are different people")
  found = group.trimmed_to(Hours { opening: 9 * 60, closing: 21 * 60 }).description.starts
  end = found.before else panic("a time band has an end")
  "{calendar.format(found.from)} to {calendar.format(end)}".replace("2027-01-", "")
}

fn in_january(text: Str) -> Size { calendar.parse("2027-01-{text}") else panic("that's a time") }

test "a time band is trimmed to its first and last open minutes" {
  expect trimmed("04T00:00", "05T00:00", ["04T09:00", "04T20:59"]) == "04T09:00 to 04T21:00"
  expect trimmed("04T08:00", "04T10:00", ["04T09:10", "04T09:20"]) == "04T09:00 to 04T10:00"
  expect trimmed("04T10:00", "04T11:00", ["04T10:10", "04T10:20"]) == "04T10:00 to 04T11:00"
  expect trimmed("04T21:00", "06T09:00", ["05T10:10", "05T10:20"]) == "05T09:00 to 05T21:00"
  expect trimmed("04T20:59", "06T09:01", ["05T10:10", "05T10:20"]) == "04T20:59 to 06T09:01"
}

test "the nights within a band don't split it, even if a session starts in one" {
  expect trimmed("04T00:00", "11T00:00", ["04T23:00", "10T03:00"]) == "04T09:00 to 10T21:00"
}

test "an end that would cut off a session isn't trimmed" {
  expect trimmed("04T00:00", "05T00:00", ["04T12:00", "04T08:59"]) == "04T00:00 to 04T21:00"
  expect trimmed("04T00:00", "05T00:00", ["04T21:00", "04T12:00"]) == "04T09:00 to 05T00:00"
  expect trimmed("04T00:00", "05T00:00", ["04T21:00", "04T08:59"]) == "04T00:00 to 05T00:00"
}

test "a band with no open minute stays whole" {
  expect trimmed("04T08:00", "04T09:00", ["04T08:10", "04T08:20"]) == "04T08:00 to 04T09:00"
  expect trimmed("04T21:00", "05T09:00", ["04T21:00", "05T08:59"]) == "04T21:00 to 05T09:00"
}
