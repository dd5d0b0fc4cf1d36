// Where time bands begin and end, and how --hours trims them.
import server/scenarios { CommandResult }
import ../main { run }
import ../test_support/fixtures {
  input_header, length_header, output_header, placeholder_reason, report_of, town,
}

with scenarios

// Returns the band in which two people's starts are published, or none if they're withheld.
fn shared_band(width: Str, first: Str, second: Str) -> Text? {
  input = "{input_header}1,30,{first},Oak\n2,30,{second},Oak\n"
  found = run(input, ladders: town(starts: "[\"{width}\"]"))
  expect found.exit_code == 0
  row = try found.stdout.lines().get(1)
  row.trim_prefix("18,64,").trim_suffix(",Oak")
}

// These were worked out apart from both the program and the model.
test "a band may be a week wide, cross midnight, or not divide a day" {
  expect shared_band("1w", "2026-12-28T00:00", "2027-01-03T23:59:59")
    == "2026-12-28T00:00,2027-01-04T00:00"
  expect shared_band("1w", "2027-01-03T23:59:59", "2027-01-04T00:00") is none
  expect shared_band("7h", "2027-01-04T21:00", "2027-01-05T03:59")
    == "2027-01-04T21:00,2027-01-05T04:00"
  expect shared_band("7h", "2027-01-05T03:59", "2027-01-05T04:00") is none
  expect shared_band("5d", "2028-02-29T00:00", "2028-03-01T12:00")
    == "2028-02-29T00:00,2028-03-05T00:00"
  expect shared_band("1d", "9999-12-31T00:00", "9999-12-31T23:59")
    == "9999-12-31T00:00,10000-01-01T00:00"
}

test "a whole day is trimmed to the hours, and a band within them stays as it is" {
  input = """
    card,age,start,branch
    101,30,2027-01-04T10:05,Oak
    102,41,2027-01-04T10:50,Oak
    103,70,2027-01-04T11:15,Elm
    104,68,2027-01-04T19:40,Elm
    105,12,2027-01-05T15:00,Oak
    """
  expect run(input, "-k 2 --hours 09:00-21:00") == CommandResult {
    stdout: output_header
      + "18,64,2027-01-04T10:00,2027-01-04T11:00,Oak\n".repeat(2)
      + "65,,2027-01-04T09:00,2027-01-04T21:00,Elm\n".repeat(2),
    stderr: "blur-sessions: read 5, released 4, withheld 1\n",
  }
}

test "the opening minute is open, and so is all of the one before closing" {
  input = """
    card,age,start,branch
    101,30,2027-01-04T09:30,Oak
    102,41,2027-01-04T09:55,Oak
    103,70,2027-01-04T17:00,Elm
    104,68,2027-01-04 17:29:59,Elm
    """
  expect run(input, "-k 2 --hours 09:30-17:30") == CommandResult {
    stdout: output_header
      + "18,64,2027-01-04T09:30,2027-01-04T10:00,Oak\n".repeat(2)
      + "65,,2027-01-04T17:00,2027-01-04T17:30,Elm\n".repeat(2),
    stderr: "blur-sessions: read 4, released 4, withheld 0\n",
  }
}

test "a week runs from Monday's opening to Sunday's closing" {
  input = """
    card,age,start,branch
    101,30,2027-01-05T14:00,Oak
    102,41,2027-01-08T10:10,Oak
    """
  expect run(input, "-k 2 --hours 09:00-21:00", town(starts: `["1d", "1w"]`)) == CommandResult {
    stdout: output_header + "18,64,2027-01-04T09:00,2027-01-10T21:00,Oak\n".repeat(2),
    stderr: "blur-sessions: read 2, released 2, withheld 0\n",
  }
}

test "bands that don't divide a day are trimmed where they begin or end at night" {
  input = """
    card,age,start,branch
    101,30,2027-01-06T09:10,Oak
    102,41,2027-01-06T15:00,Oak
    103,30,2027-01-06T16:20,Oak
    104,41,2027-01-07T11:00,Oak
    105,30,2027-01-07T12:30,Oak
    106,41,2027-01-07T16:45,Oak
    """
  expect run(input, "-k 2 --hours 09:00-17:00", town(starts: `["20h"]`)) == CommandResult {
    stdout: output_header
      + "18,64,2027-01-06T09:00,2027-01-06T16:00,Oak\n".repeat(2)
      + "18,64,2027-01-06T16:00,2027-01-07T12:00,Oak\n".repeat(2)
      + "18,64,2027-01-07T12:00,2027-01-07T17:00,Oak\n".repeat(2),
    stderr: "blur-sessions: read 6, released 6, withheld 0\n",
  }
}

test "a closing at 24:00 is the next day's 00:00, and other cells don't change" {
  input = """
    card,age,start,branch,used,activity
    101,30,2026-12-31T08:20,Oak,20,web
    GUEST,35,2026-12-31T12:00,Oak,22,web
    102,41,2026-12-31T23:30,Oak,25,printing
    """
  options = "-k 2 --hours 08:00-24:00 --minutes used --keep activity"
  expect run(input, options) == CommandResult {
    exit_code: 1,
    stdout: """
      {length_header.trim()},activity
      18,64,2026-12-31T08:00,2027-01-01T00:00,Oak,15,29,printing
      18,64,2026-12-31T08:00,2027-01-01T00:00,Oak,15,29,web

      """,
    stderr: report_of([3], placeholder_reason, "read 3, released 2, withheld 1"),
  }
}

test "a session outside the hours is still released, in a band that includes it" {
  input = """
    card,age,start,branch
    101,30,2027-01-04T08:55,Oak
    102,41,2027-01-04T14:00,Oak
    103,30,2027-01-05T14:00,Oak
    104,41,2027-01-05T21:00,Oak
    105,30,2027-01-06T07:10,Oak
    106,41,2027-01-06T07:20,Oak
    """
  expect run(input, "-k 2 --hours 09:00-21:00") == CommandResult {
    stdout: output_header
      + "18,64,2027-01-04T00:00,2027-01-04T21:00,Oak\n".repeat(2)
      + "18,64,2027-01-05T09:00,2027-01-06T00:00,Oak\n".repeat(2)
      + "18,64,2027-01-06T07:00,2027-01-06T08:00,Oak\n".repeat(2),
    stderr: "blur-sessions: read 6, released 6, withheld 0\n",
  }
}

test "the minute before opening is closed, and a band after closing is published whole" {
  input = """
    card,age,start,branch
    101,30,2027-01-04T08:59,Oak
    102,41,2027-01-04T14:00,Oak
    103,30,2027-01-05T09:00,Oak
    104,41,2027-01-05T21:00,Oak
    105,30,2027-01-06T22:10,Elm
    106,41,2027-01-06T22:20,Elm
    """
  expect run(input, "-k 2 --hours 09:00-21:00") == CommandResult {
    stdout: output_header
      + "18,64,2027-01-04T00:00,2027-01-04T21:00,Oak\n".repeat(2)
      + "18,64,2027-01-05T09:00,2027-01-06T00:00,Oak\n".repeat(2)
      + "18,64,2027-01-06T22:00,2027-01-06T23:00,Elm\n".repeat(2),
    stderr: "blur-sessions: read 6, released 6, withheld 0\n",
  }
}
