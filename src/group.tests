import ./samples { visit }
import ./session { Band }

fn adults_at_central() -> Description {
  Description {
    ages: Band { from: 18, before: none },
    starts: Band { from: 0, before: 60 },
    place: "Central",
    steps: 0,
  }
}

test "a group takes every session that shares its description, and no other" {
  alike: List<Session> = [visit("a"), visit("b", age: 90), visit("a", start: 59), visit("c")]
  others: List<Session> = [visit("d", age: 17), visit("e", start: 60), visit("f", branch: "Harbor")]
  var sessions = alike[..2] + others + alike[2..]
  expect Group.take_from(edit sessions, adults_at_central(), 2)?.sessions == alike
  expect sessions == others
}

test "one person's many sessions don't make a group" {
  var sessions: List<Session> = [visit("a1"), visit("A1"), visit("a-1"), visit("b")]
  expect Group.take_from(edit sessions, adults_at_central(), 3) is none
  expect sessions.size == 4
}
