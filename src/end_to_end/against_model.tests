// Compares all that the command prints with what the plain model works out.
import random
import server/scenarios { CommandResult }
import ../main { run }
import ../test_support/fixtures { SpareRoom, header_differs, length_header, output_header }
import ../test_support/model

with scenarios

type FewPeople = Int where 2 <= it <= 4

fn expect_model(
  library: model.Library,
  visits: [model.Visit],
  people: Int,
  window: Int,
  timing: model.Timing = :ignored,
  schedule: model.Schedule = :not_given,
  layout: model.Layout = model.Layout {},
) {
  expected = library.outcome(visits, people, window, timing, schedule, layout)
  unreadable = expected.problems
  counts = "read {visits.size}, released {expected.rows.size}, withheld {expected.withheld + unreadable.size}"

  options =
    "-k {people} -w {window} --keep number --not-a-card STAFF {timing.option} {schedule.option}"
  header = if timing is :ignored { output_header } else { length_header }
  (exit_code, ending) = match expected.stopped_at {
    some(line) => (u8(2), header_differs(line))
    none => (u8(if unreadable.is_empty() { 0 } else { 1 }), "blur-sessions: {counts}\n")
  }

  expect run(library.input(visits, layout), options, library.ladder_file()) == CommandResult {
    exit_code,
    stdout: "{header.trim()},number\n" + expected.rows.map(row => "{row}\n").join(""),
    stderr: unreadable.map(message => "blur-sessions: {message}\n").join("") + ending,
  }
}

test "the release and the counts match a plain model's" (
  visits: List<model.Visit>,
  people: FewPeople,
  spare_room: SpareRoom,
) {
  expect_model(model.Library {}, visits, people, people + spare_room)
}

test "a run matches the model on any ladders, and over several days" (
  library: model.Library,
  visits: List<model.Visit>,
  people: FewPeople,
  spare_room: SpareRoom,
) {
  expect_model(library, visits, people, people + spare_room)
}

// Drawn cases might miss one of these, or release nothing in it.
test "each width matches the model's around each day's midnight" {
  visits: List<model.Visit> = [
    model.Visit { visitor: :ann, age: :adult, start: :first, branch: :a },
    model.Visit { visitor: :bob, age: :adult, start: :second, branch: :a },
    model.Visit { visitor: :cy, age: :adult, start: :third, branch: :a },
    model.Visit { visitor: :di, age: :adult, start: :third, branch: :a },
  ]
  for day in model.Day.all {
    for width in model.Width.all {
      library = model.Library {
        day,
        width,
        factors: [:seven],
        offsets: [:night_before, :midnight, :seventh_night],
      }

      expect_model(library, visits, 2, 4)
    }
  }
}

test "a run with lengths matches the model" (
  library: model.Library,
  visits: List<model.Visit>,
  people: FewPeople,
  spare_room: SpareRoom,
) {
  for timing in [model.Timing.minutes, model.Timing.end] {
    expect_model(model.Library {}, visits, people, people + spare_room, timing)
    expect_model(library, visits, people, people + spare_room, timing)
  }
}

// Drawn cases are short, and seldom have a tie between the length and another ladder.
test "a long run with lengths matches the model's" {
  var rng = random.new(1), visits = List<model.Visit>()
  for _ in 0..300 {
    visits.push(model.Visit {
      visitor: model.Visitor.all[rng.below(model.Visitor.all.size)],
      age: model.Age.all[rng.below(model.Age.all.size)],
      start: model.Start.all[rng.below(model.Start.all.size)],
      branch: model.Branch.all[rng.below(model.Branch.all.size)],
      stay: model.Stay.all[rng.below(model.Stay.all.size)],
    })
  }

  expect_model(model.Library {}, visits, 2, 10, each(model.Timing.all))
}

test "a run with opening hours matches the model" (
  library: model.Library,
  visits: List<model.Visit>,
  people: FewPeople,
  spare_room: SpareRoom,
  timing: model.Timing,
  schedule: model.Schedule,
) {
  expect_model(library, visits, people, people + spare_room, timing, schedule)
}

// Drawn cases seldom have a group with a start right at an opening or a closing.
test "each width is trimmed as in the model, for starts inside and outside the hours" {
  visits: List<model.Visit> = [
    model.Visit { visitor: :ann, age: :adult, start: :first, branch: :a },
    model.Visit { visitor: :bob, age: :adult, start: :second, branch: :a },
  ]
  schedule = each(model.Schedule.all)
  for width in model.Width.all {
    for offset in model.Offset.all {
      library = model.Library {
        width,
        factors: [:twenty_four],
        offsets: [:almost_ten, offset, offset],
      }

      expect_model(library, visits, 2, 2, schedule: schedule)
    }
  }
}

test "a run matches the model with blank lines and later headers, wherever those are" (
  visits: List<model.Visit>,
  people: FewPeople,
  spare_room: SpareRoom,
  layout: model.Layout,
) {
  expect_model(model.Library {}, visits, people, people + spare_room, layout: layout)
}
