// These tests run the real main on a simulated machine.
import random
import server/scenarios { CommandResult, run_command, start_command, write_file }
import ./model
import ./test_support/fixtures {
  SpareRoom, adults_at_oak, header_differs, input_header, input_with_cards, length_header,
  output_header, placeholder_reason, refusal, report_of, timed_sessions, town,
}

const example_ladders: [u8] = embed "../example/ladders.json"
const example_sessions: [u8] = embed "../example/sessions.csv"

const pair = "1,30,2027-01-04T09:00,Central\n2,31,2027-01-04T09:29:59,Central\n"
const pair_row = "25,34,2027-01-04T09:00,2027-01-04T09:30,Central\n"

// Runs the command on a new machine, with `-l ladders.json` before these options. `input` is its
// standard input, and `file` is in sessions.csv.
pub fn run(
  input: [u8] = [],
  options: Str = "-k 2",
  ladders: [u8] = town(),
  file: [u8] = [],
) -> CommandResult {
  var found = CommandResult {}
  with_files(ladders, file, () => {
    found = run_command("-l ladders.json {options}", input: input)
  })

  found
}

fn with_files(ladders: [u8], sessions: [u8], scene: fn()) {
  files: [(Str, [u8]); 2] = [("ladders.json", ladders), ("sessions.csv", sessions)]
  scenarios.run(main, autostart: false, files: files, scene)
}

fn with_tool(scene: fn()) {
  scenarios.run(main, autostart: false, () => {
    write_file("ladders.json", example_ladders)
    write_file("sessions.csv", example_sessions)
    scene()
  })
}

fn run_with(input: Str, options: Str = "-k 2") -> CommandResult {
  run_command("-l ladders.json {options}", input: input)
}

test "the example is released in two groups" with scenarios {
  with_tool(() => {
    seniors_row = "65,,2027-01-04T10:00,2027-01-04T11:00,Northside\n"
    expect run_command("--ladders ladders.json --people 3 sessions.csv") == CommandResult {
      stdout: output_header + pair_row.repeat(3) + seniors_row.repeat(5),
      stderr: "blur-sessions: read 9, released 8, withheld 1\n",
    }
  })
}

test "a run whose output is lost doesn't report it as released" with scenarios {
  with_tool(() => {
    process = start_command("-l ladders.json -k 3 sessions.csv")
    process.close_output()
    expect process.wait_for_exit(1m) == 2
    expect not process.stderr().contains("released")
  })
}

test "the example is released with its lengths" with scenarios {
  with_tool(() => {
    seniors_row = "65,,2027-01-04T10:00,2027-01-04T11:00,Northside,0,29\n"
    expect run_command("-l ladders.json -k 3 --minutes minutes sessions.csv") == CommandResult {
      stdout: length_header + "{pair_row.trim()},15,29\n".repeat(3) + seniors_row.repeat(4),
      stderr: "blur-sessions: read 9, released 7, withheld 2\n",
    }
  })
}

test "the example's whole day is trimmed to the opening hours" with scenarios {
  with_tool(() => {
    expect run_command("-l ladders.json -k 7 --hours 09:00-21:00 sessions.csv") == CommandResult {
      stdout: output_header + "0,,2027-01-04T09:00,2027-01-04T21:00,Whole city\n".repeat(9),
      stderr: "blur-sessions: read 9, released 9, withheld 0\n",
    }
  })
}

type FewPeople = Int where 2 <= it <= 4

fn expect_model(
  library: model.Library,
  visits: [model.Visit],
  people: Int,
  window: Int,
  timing: model.Timing = :ignored,
  schedule: model.Schedule = :not_given,
  layout: model.Layout = model.Layout {},
) {
  expected = library.outcome(visits, people, window, timing, schedule, layout)
  unreadable = expected.problems
  counts = "read {visits.size}, released {expected.rows.size}, withheld {expected.withheld + unreadable.size}"

  write_file("ladders.json", library.ladder_file())
  options =
    "-k {people} -w {window} --keep number --not-a-card STAFF {timing.option} {schedule.option}"
  header = if timing is :ignored { output_header } else { length_header }
  (exit_code, ending) = match expected.stopped_at {
    some(line) => (u8(2), header_differs(line))
    none => (u8(if unreadable.is_empty() { 0 } else { 1 }), "blur-sessions: {counts}\n")
  }

  expect run_with(library.input(visits, layout), options) == CommandResult {
    exit_code,
    stdout: "{header.trim()},number\n" + expected.rows.map(row => "{row}\n").join(""),
    stderr: unreadable.map(message => "blur-sessions: {message}\n").join("") + ending,
  }
}

test "the release and the counts match a plain model's" (
  visits: List<model.Visit>,
  people: FewPeople,
  spare_room: SpareRoom,
) with scenarios {
  with_tool(() => expect_model(model.Library {}, visits, people, people + spare_room))
}

test "they match the model's on any ladders, and over several days" (
  library: model.Library,
  visits: List<model.Visit>,
  people: FewPeople,
  spare_room: SpareRoom,
) with scenarios {
  with_tool(() => expect_model(library, visits, people, people + spare_room))
}

test "they match the model's with lengths too" (
  library: model.Library,
  visits: List<model.Visit>,
  people: FewPeople,
  spare_room: SpareRoom,
) with scenarios {
  with_tool(
    () => for timing in [model.Timing.minutes, model.Timing.end] {
      expect_model(model.Library {}, visits, people, people + spare_room, timing)
      expect_model(library, visits, people, people + spare_room, timing)
    }
  )
}

test "they match the model's with opening hours too" (
  library: model.Library,
  visits: List<model.Visit>,
  people: FewPeople,
  spare_room: SpareRoom,
  timing: model.Timing,
  schedule: model.Schedule,
) with scenarios {
  with_tool(() => expect_model(library, visits, people, people + spare_room, timing, schedule))
}

test "they match the model's with blank lines and later headers, wherever those are" (
  visits: List<model.Visit>,
  people: FewPeople,
  spare_room: SpareRoom,
  layout: model.Layout,
) with scenarios {
  with_tool(
    () => expect_model(model.Library {}, visits, people, people + spare_room, layout: layout)
  )
}

// Drawn cases seldom have a group with a start right at an opening or a closing.
test "each width is trimmed as in the model, for starts inside and outside the hours"
    with scenarios {
  visits: List<model.Visit> = [
    model.Visit { visitor: :ann, age: :adult, start: :first, branch: :a },
    model.Visit { visitor: :bob, age: :adult, start: :second, branch: :a },
  ]
  schedule = each(model.Schedule.all)
  with_tool(
    () => for width in model.Width.all {
      for offset in model.Offset.all {
        library = model.Library {
          width,
          factors: [:twenty_four],
          offsets: [:almost_ten, offset, offset],
        }

        expect_model(library, visits, 2, 2, schedule: schedule)
      }
    }
  )
}

// Drawn cases are short, and seldom have a tie between the length and another ladder.
test "a long run with lengths matches the model's" with scenarios {
  var rng = random.new(1), visits = List<model.Visit>()
  for _ in 0..300 {
    visits.push(model.Visit {
      visitor: model.Visitor.all[rng.below(model.Visitor.all.size)],
      age: model.Age.all[rng.below(model.Age.all.size)],
      start: model.Start.all[rng.below(model.Start.all.size)],
      branch: model.Branch.all[rng.below(model.Branch.all.size)],
      stay: model.Stay.all[rng.below(model.Stay.all.size)],
    })
  }

  with_tool(() => expect_model(model.Library {}, visits, 2, 10, each(model.Timing.all)))
}

// Drawn cases might miss one of these, or release nothing in it.
test "each width matches the model's around each day's midnight" with scenarios {
  visits: List<model.Visit> = [
    model.Visit { visitor: :ann, age: :adult, start: :first, branch: :a },
    model.Visit { visitor: :bob, age: :adult, start: :second, branch: :a },
    model.Visit { visitor: :cy, age: :adult, start: :third, branch: :a },
    model.Visit { visitor: :di, age: :adult, start: :third, branch: :a },
  ]
  with_tool(
    () => for day in model.Day.all {
      for width in model.Width.all {
        library = model.Library {
          day,
          width,
          factors: [:seven],
          offsets: [:night_before, :midnight, :seventh_night],
        }

        expect_model(library, visits, 2, 4)
      }
    }
  )
}
