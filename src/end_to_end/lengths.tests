// What --minutes and --end publish.
import server/scenarios { CommandResult }
import ../main { run }
import ../test_support/fixtures {
  SpareRoom, adults_at_oak, input_header, length_header, output_header, timed_sessions, town,
}

with scenarios

// The first minute of each of the town's narrowest bands, and the first that's unreadable.
const length_edges = [0, 15, 30, 60, 1441]

// A session whose length is in one of those bands. Each offset picks a length there.
data Retimed { visitor: u8, is_at_oak: Bool, band: u8, offsets: [u16; 2] }

fn retimed_input(sessions: [Retimed], version: Size) -> Text {
  var input = "{input_header.trim()},minutes,number\n"
  for number, session in sessions {
    (first, before) = (length_edges[session.band % 4], length_edges[session.band % 4 + 1])
    minutes = first + session.offsets[version] % (before - first)
    branch = if session.is_at_oak { "Oak" } else { "Elm" }
    input.add("c{session.visitor % 5},30,2027-01-04T09:00,{branch},{minutes},{number}\n")
  }

  input
}

test "a length's band is published after the place, and before the kept columns" {
  expect run(timed_sessions, "-k 2 --minutes used --keep activity") == CommandResult {
    stdout: """
      {length_header.trim()},activity
      {adults_at_oak},0,14,printing
      {adults_at_oak},0,14,web
      {adults_at_oak},60,,games
      {adults_at_oak},60,,jobs

      """,
    stderr: "blur-sessions: read 4, released 4, withheld 0\n",
  }
}

test "the ladder of lengths isn't used unless they're asked for" {
  rows = ["games", "jobs", "printing", "web"].map(activity => "{adults_at_oak},{activity}\n")
  ladders = each(town(), town(lengths: none))
  expect run(timed_sessions, "-k 2 --keep activity", ladders) == CommandResult {
    stdout: "{output_header.trim()},activity\n" + rows.join(""),
    stderr: "blur-sessions: read 4, released 4, withheld 0\n",
  }
}

test "a step up the ladder of lengths counts as any other" {
  input = """
    card,age,start,branch,minutes
    2100417,34,2027-01-04T09:02,Oak,10
    2100982,40,2027-01-04T09:10,Oak,20
    2100355,70,2027-01-04T09:20,Oak,12
    2100120,50,2027-01-04T09:40,Oak,45
    2100209,45,2027-01-04T09:50,Oak,90
    2100764,30,2027-01-04T14:00,Oak,25
    2100648,33,2027-01-04T15:00,Oak,50
    """
  expect run(input, "-k 2 --minutes minutes") == CommandResult {
    stdout: length_header
      + "0,,2027-01-04T09:00,2027-01-04T10:00,Oak,0,14\n".repeat(2)
      + "18,64,2027-01-04T00:00,2027-01-05T00:00,Oak,15,29\n".repeat(2)
      + "{adults_at_oak},30,\n".repeat(2),
    stderr: "blur-sessions: read 7, released 6, withheld 1\n",
  }
}

test "unreadable minutes are withheld, and one person's lengths aren't company" {
  input = """
    card,age,start,branch,minutes
    2100417,34,2027-01-04T09:02,Oak,0
    2100417,34,2027-01-04T09:10,Oak,8
    02100417,34,2027-01-04T09:20,Oak,14
    2100982,41,2027-01-04T09:45,Oak,15
    2100355,30,2027-01-04T09:46,Oak,12.5
    2100120,30,2027-01-04T09:47,Oak,-5
    2100764,30,2027-01-04T09:48,Oak,1441
    2100209,30,2027-01-04T09:49,Oak,1h
    """
  expect run(input, "-k 2 --minutes minutes") == CommandResult {
    exit_code: 1,
    stdout: length_header + "{adults_at_oak},0,29\n".repeat(4),
    stderr: """
      blur-sessions: line 6 is withheld: the length isn't a whole number of minutes
      blur-sessions: line 7 is withheld: the length isn't a whole number of minutes
      blur-sessions: line 8 is withheld: the length is over 1440 minutes
      blur-sessions: line 9 is withheld: the length isn't a whole number of minutes
      blur-sessions: read 8, released 4, withheld 4

      """,
  }
}

test "unknown lengths go out together, with empty cells, and never in a band" {
  input = """
    card,age,start,branch,minutes
    2100982,40,2027-01-04T09:01,Oak,10
    2100417,34,2027-01-04T09:02,Oak,
    2100355,30,2027-01-04T09:10,Oak,1440
    2100120,36,2027-01-04T09:20,Elm,{" "}
    2100764,36,2027-01-05T09:20,Oak,
    2100209,36,2027-01-05T09:25,Oak,20
    """
  expect run(input, "-k 2 --minutes minutes") == CommandResult {
    stdout: length_header
      + "{adults_at_oak},0,\n".repeat(2)
      + "18,64,2027-01-04T09:00,2027-01-04T10:00,City,,\n".repeat(2),
    stderr: "blur-sessions: read 6, released 4, withheld 2\n",
  }
}

test "a length can be the time to an end, even past midnight" {
  input = """
    card,age,start,end,branch
    2100417,34,2027-01-04 09:02:30,2027-01-04 09:32:10,Oak
    2100982,29,2027-01-04T09:10,2027-01-04T09:25,Oak
    2100355,31,2027-01-04 09:40:30,2027-01-04 09:40:10,Oak
    2100120,50,2027-01-04T09:41,2027-01-04T09:41,Oak
    2100764,45,2027-01-04T09:42,2027-01-04 09:56:59,Oak
    2100209,22,2027-01-04T23:30,2027-01-05T00:30,Oak
    2100648,24,2027-01-04T23:45,2027-01-05 23:45:59,Oak
    2100533,26,2027-01-04T23:50,2027-01-05T23:51,Oak
    """
  expect run(input, "-k 2 --end end") == CommandResult {
    exit_code: 1,
    stdout: length_header
      + "{adults_at_oak},15,29\n".repeat(2)
      + "{adults_at_oak},0,14\n".repeat(2)
      + "18,64,2027-01-04T23:00,2027-01-05T00:00,Oak,60,\n".repeat(2),
    stderr: """
      blur-sessions: line 4 is withheld: the end is before the start
      blur-sessions: line 9 is withheld: the length is over 1440 minutes
      blur-sessions: read 8, released 6, withheld 2

      """,
  }
}

test "changing lengths within their narrowest bands changes nothing that's printed" (
  sessions: List<Retimed>,
  spare_room: SpareRoom,
) {
  options = "-k 2 -w {2 + spare_room} --minutes minutes --keep number"
  found = run(retimed_input(sessions, 0), options)
  expect found.exit_code == 0
  expect run(retimed_input(sessions, 1), options) == found
}
