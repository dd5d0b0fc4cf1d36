// Compares all that the command prints with what the plain model works out.
import random
import server/scenarios { CommandResult }
import ../main { run }
import ../test_support/fixtures { SpareRoom, header_differs, length_header, output_header }
import ../test_support/model
import ../test_support/trial_files
import ../test_support/trials {
  Age, Branch, Day, Flaw, LadderPlan, Layout, Offset, Schedule, Start, StartTimes, Stay, Timing,
  Trial, Visit, Visitor, Width,
}

with scenarios

type FewPeople = Int where 2 <= it <= 4

fn expect_model(trial: Trial) {
  expected = model.outcome_of(trial)
  unreadable = expected.problems
  withheld = expected.withheld + unreadable.size
  counts = "read {trial.visits.size}, released {expected.rows.size}, withheld {withheld}"
  header = if trial.timing is :ignored { output_header } else { length_header }
  (exit_code, ending) = match expected.stopped_at {
    some(line) => (u8(2), header_differs(line))
    none => (u8(if unreadable.is_empty() { 0 } else { 1 }), "blur-sessions: {counts}\n")
  }

  ladders = trial_files.ladder_file(trial.ladders)
  expect run(trial_files.input(trial), trial_files.options(trial), ladders) == CommandResult {
    exit_code,
    stdout: "{header.trim()},number\n" + expected.rows.map(row => "{row}\n").join(""),
    stderr: unreadable.map(message => "blur-sessions: {message}\n").join("") + ending,
  }
}

test "the release and the counts match a plain model's" (
  visits: List<Visit>,
  people: FewPeople,
  spare_room: SpareRoom,
) {
  expect_model(Trial { visits, people, window: people + spare_room })
}

test "a run matches the model on any ladders, and over several days" (
  ladders: LadderPlan,
  times: StartTimes,
  flaw: Flaw,
  visits: List<Visit>,
  people: FewPeople,
  spare_room: SpareRoom,
) {
  expect_model(Trial { visits, people, window: people + spare_room, ladders, times, flaw })
}

// Drawn cases might miss one of these, or release nothing in it.
test "each width matches the model's around each day's midnight" {
  visits: List<Visit> = [
    Visit { visitor: :ann, age: :adult, start: :first, branch: :a },
    Visit { visitor: :bob, age: :adult, start: :second, branch: :a },
    Visit { visitor: :cy, age: :adult, start: :third, branch: :a },
    Visit { visitor: :di, age: :adult, start: :third, branch: :a },
  ]
  for day in Day.all {
    for width in Width.all {
      ladders = LadderPlan { width, factors: [:seven] }
      times = StartTimes { day, offsets: [:night_before, :midnight, :seventh_night] }
      expect_model(Trial { visits, people: 2, window: 4, ladders, times })
    }
  }
}

test "a run with lengths matches the model" (
  ladders: LadderPlan,
  times: StartTimes,
  flaw: Flaw,
  visits: List<Visit>,
  people: FewPeople,
  spare_room: SpareRoom,
) {
  for timing in [Timing.minutes, Timing.end] {
    trial = Trial { visits, people, window: people + spare_room, timing }
    expect_model(trial)
    expect_model(Trial { ..trial, ladders, times, flaw })
  }
}

// Drawn cases are short, and seldom have a tie between the length and another ladder.
test "a long run with lengths matches the model's" {
  var rng = random.new(1), visits = List<Visit>()
  for _ in 0..300 {
    visits.push(Visit {
      visitor: Visitor.all[rng.below(Visitor.all.size)],
      age: Age.all[rng.below(Age.all.size)],
      start: Start.all[rng.below(Start.all.size)],
      branch: Branch.all[rng.below(Branch.all.size)],
      stay: Stay.all[rng.below(Stay.all.size)],
    })
  }

  expect_model(Trial { visits, people: 2, window: 10, timing: each(Timing.all) })
}

test "a run with opening hours matches the model" (
  ladders: LadderPlan,
  times: StartTimes,
  flaw: Flaw,
  visits: List<Visit>,
  people: FewPeople,
  spare_room: SpareRoom,
  timing: Timing,
  schedule: Schedule,
) {
  window = people + spare_room
  expect_model(Trial { visits, people, window, ladders, times, flaw, timing, schedule })
}

// Drawn cases seldom have a group with a start right at an opening or a closing.
test "each width is trimmed as in the model, for starts inside and outside the hours" {
  visits: List<Visit> = [
    Visit { visitor: :ann, age: :adult, start: :first, branch: :a },
    Visit { visitor: :bob, age: :adult, start: :second, branch: :a },
  ]
  schedule = each(Schedule.all)
  for width in Width.all {
    for offset in Offset.all {
      ladders = LadderPlan { width, factors: [:twenty_four] }
      times = StartTimes { offsets: [:almost_ten, offset, offset] }
      expect_model(Trial { visits, people: 2, window: 2, ladders, times, schedule })
    }
  }
}

test "a run matches the model with blank lines and later headers, wherever those are" (
  visits: List<Visit>,
  people: FewPeople,
  spare_room: SpareRoom,
  layout: Layout,
) {
  expect_model(Trial { visits, people, window: people + spare_room, layout })
}
