// Where the first header is, and what a later one does. refusals.tests has the wrong first headers.
import server/scenarios { CommandResult }
import ../main { run }
import ../test_support/fixtures {
  adults_at_oak, header_differs, input_header, output_header, pair, pair_rows, placeholder_reason,
  refusal,
}

with scenarios

test "a header alone is an empty release" {
  expect run(input_header) == CommandResult {
    stdout: output_header,
    stderr: "blur-sessions: read 0, released 0, withheld 0\n",
  }
}

test "blank lines before the header are skipped, even after a byte-order mark" {
  blanks = each("\n", "\u{feff}\r\n  \n", "\u{feff}\n\u{feff}\n\u{feff}")
  expect run(blanks + input_header + pair) == CommandResult {
    stdout: output_header + pair_rows,
    stderr: "blur-sessions: read 2, released 2, withheld 0\n",
  }

  expect run(blanks) == refusal("the input has no header")
}

test "blank lines before the header count in line numbers" {
  records = "GUEST,30,2027-01-04T09:00,Oak\nage,card,start,branch\n"
  expect run("\n{input_header}{records}") == CommandResult {
    exit_code: 2,
    stdout: output_header,
    stderr: "blur-sessions: line 3 is withheld: {placeholder_reason}\n{header_differs(4)}",
  }
}

test "the same header again is skipped, and a record with two of its names is read" {
  input = """
    card,age,start,branch,paid,booked
    2100417,30,2027-01-04T09:05,Oak,card,branch
    \u{feff}Card, AGE ,"start",branch,Paid,booked\r
    2100982,41,2027-01-04T09:15,Oak,cash,online\r

    """
  expect run(input, "-k 2 --keep paid --keep booked") == CommandResult {
    stdout: """
      {output_header.trim()},paid,booked
      {adults_at_oak},card,branch
      {adults_at_oak},cash,online

      """,
    stderr: "blur-sessions: read 2, released 2, withheld 0\n",
  }
}

test "a header in another order ends the run, and those who are waiting stay unpublished" {
  input = """
    card,age,start,branch,activity
    2100417,30,2027-01-31T10:05,Oak,web
    2100355,41,2027-01-31T10:20,Oak,games
    2100120,70,2027-01-31T15:05,Elm,web
    2100648,68,2027-01-31T15:10,Elm,web
    activity,age,start,branch,card
    web,30,2027-02-01T10:05,Oak,2100982
    printing,30,2027-02-01T10:15,Oak,2100982
    """
  january = "18,64,2027-01-31T10:00,2027-01-31T11:00,Oak"
  expect run(input, "-k 2 -w 2 --keep activity") == CommandResult {
    exit_code: 2,
    stdout: "{output_header.trim()},activity\n{january},games\n{january},web\n",
    stderr: header_differs(6),
  }
}

test "a header that's joined to an unended last line ends the run" {
  input = """
    card,age,start,branch,use,name
    2100417,30,2027-01-31T10:05,Oak,web,{each("Ann", `"Lee, Ann"`)}card,age,start,branch,name,use
    2100982,30,2027-02-01T10:05,Oak,Bo,web
    2100355,41,2027-02-01T10:15,Oak,Cy,web
    """
  expect run(input, "-k 2 --keep use") == CommandResult {
    exit_code: 2,
    stdout: "{output_header.trim()},use\n",
    stderr: header_differs(2),
  }
}

test "a line whose quotes are wrong can be a header, and the record before it stays unpublished" {
  input = """
    card,age,start,branch,use,name
    2100417,30,2027-01-31T10:05,Oak,web,Bo
    2100355,41,2027-01-31T10:20,Oak,web,"Lee, Ann"card,age,start,branch,name,use
    2100982,30,2027-02-01T10:05,Oak,Cy,web
    2100120,41,2027-02-01T10:15,Oak,Di,web
    """
  expect run(input, "-k 2 --keep use") == CommandResult {
    exit_code: 2,
    stdout: "{output_header.trim()},use\n",
    stderr: header_differs(3),
  }
}
