// Runs the real main on a simulated machine. README.md's examples are tested here, and each rule
// has its tests in end_to_end/.
import server/scenarios { CommandResult, run_command, start_command }
import ./test_support/fixtures { length_header, output_header, town }

with scenarios

const example_ladders: [u8] = embed "../example/ladders.json"
const example_sessions: [u8] = embed "../example/sessions.csv"

// The description of the example's first group.
const adults = "25,34,2027-01-04T09:00,2027-01-04T09:30,Central"

fn with_files(ladders: [u8], sessions: [u8], scene: fn()) {
  files: [(Str, [u8]); 2] = [("ladders.json", ladders), ("sessions.csv", sessions)]
  scenarios.run(main, autostart: false, files: files, scene)
}

// Runs the command on a new machine, with `-l ladders.json` before these options. `input` is its
// standard input, and `file` is in sessions.csv.
pub fn run(
  input: [u8] = [],
  options: Str = "-k 2",
  ladders: [u8] = town(),
  file: [u8] = [],
) -> CommandResult {
  var found = CommandResult {}
  with_files(ladders, file, () => {
    found = run_command("-l ladders.json {options}", input: input)
  })

  found
}

fn run_example(options: Str) -> CommandResult {
  run(options: "{options} sessions.csv", ladders: example_ladders, file: example_sessions)
}

test "the example is released in two groups" {
  seniors_row = "65,,2027-01-04T10:00,2027-01-04T11:00,Northside\n"
  expect run_example("--people 3") == CommandResult {
    stdout: output_header + "{adults}\n".repeat(3) + seniors_row.repeat(5),
    stderr: "blur-sessions: read 9, released 8, withheld 1\n",
  }
}

test "the example is released with its lengths" {
  seniors_row = "65,,2027-01-04T10:00,2027-01-04T11:00,Northside,0,29\n"
  expect run_example("-k 3 --minutes minutes") == CommandResult {
    stdout: length_header + "{adults},15,29\n".repeat(3) + seniors_row.repeat(4),
    stderr: "blur-sessions: read 9, released 7, withheld 2\n",
  }
}

test "the example's whole day is trimmed to the opening hours" {
  expect run_example("-k 7 --hours 09:00-21:00") == CommandResult {
    stdout: output_header + "0,,2027-01-04T09:00,2027-01-04T21:00,Whole city\n".repeat(9),
    stderr: "blur-sessions: read 9, released 9, withheld 0\n",
  }
}

test "a run whose output is lost doesn't report it as released" {
  with_files(example_ladders, example_sessions, () => {
    process = start_command("-l ladders.json -k 3 sessions.csv")
    process.close_output()
    expect process.wait_for_exit(1m) == 2
    expect not process.stderr().contains("released")
  })
}
