import ./session { Band }
import ./test_support/samples { sample_ladders, visit }

fn window_of(sessions: [Session], min_people: People = 2, capacity: Capacity = 10) -> Window {
  var window = Window.new(sample_ladders(), min_people, capacity)
  for session in sessions { expect window.add(session) is none }
  window
}

test "look-alikes go out on the narrowest rungs" {
  var window = window_of([visit("a"), visit("b", age: 70), visit("c")])
  group = window.settle_oldest() else panic("a and c are alike")
  expect group.sessions == [visit("a"), visit("c")]
  expect group.description.steps == 0
  expect window.held == [visit("b", age: 70)]
}

test "only the ladder that's in the way is climbed" {
  var window = window_of([visit("a"), visit("b", branch: "Harbor")])
  expect window.settle_oldest()?.description == Description {
    ages: Band { from: 18, before: 65 },
    starts: Band { from: 0, before: 30 },
    place: "City",
    steps: 1,
  }
}

test "sessions are company only in a length band that has them both" {
  var window = window_of([visit("a", length: 14), visit("b", length: 30), visit("c", length: 15)])
  group = window.settle_oldest() else panic("a and c lasted under half an hour")
  expect group.description.lengths == Band { from: 0, before: 30 }
  expect group.description.steps == 1
  expect window.held == [visit("b", length: 30)]
}

test "sessions of unknown length are company only for each other" {
  sessions: List<Session> = [visit("a", length: 0), visit("b"), visit("c", branch: "Harbor")]
  var window = window_of(sessions + [visit("d", start: 60), visit("e", start: 60, length: 5)])
  expect window.settle_oldest() is none

  group = window.settle_oldest() else panic("b and c are in one city")
  expect group.sessions == sessions[1..]
  expect group.description.lengths is none and group.description.steps == 1
  expect window.settle_oldest() is none
}

test "a person's own sessions aren't company, but they go out together" {
  var window = window_of([visit("a"), visit("a"), visit("b", start: 45)])
  group = window.settle_oldest() else panic("a and b began in the same hour")
  expect group.description.starts == Band { from: 0, before: 60 }
  expect group.sessions.size == 3
}

test "a session that the top rungs don't hide is withheld" {
  var window = window_of([visit("a", age: 12), visit("b"), visit("c")])
  expect window.settle_oldest() is none
  expect window.settle_oldest() is not none
  expect (window.read, window.released, window.withheld) == (3, 2, 1)
}

test "company has to arrive while the session is in the window" {
  capacity = each(2, 3)
  var window = window_of([visit("a"), visit("b", age: 12)], capacity: capacity)
  expect window.add(visit("c")) is none
  _ = window.settle_oldest()
  expect window.released == if capacity == 3 { 2 } else { 0 }
}

test "an unreadable record is counted as withheld, and takes no room" {
  var window = window_of([visit("a"), visit("b")], capacity: 2)
  window.withhold_unreadable()
  expect window.add(visit("c"))?.sessions == [visit("a"), visit("b")]
  expect (window.read, window.released, window.withheld) == (4, 2, 1)
}
