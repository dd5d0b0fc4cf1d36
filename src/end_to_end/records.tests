// Which records are read, and what's reported of the others.
import server/scenarios { CommandResult }
import ../main { run }
import ../test_support/fixtures { input_header, output_header, pair, pair_rows, report_of, town }

with scenarios

test "a byte-order mark, CR LF, blank lines and an unended last line are read" {
  input = "\u{feff}{input_header}\n{pair.trim()}".replace("\n", "\r\n")
  expect run(input, "-k 2 -") == CommandResult {
    stdout: output_header + pair_rows,
    stderr: "blur-sessions: read 2, released 2, withheld 0\n",
  }
}

test "an unreadable record is withheld, and reported without its cells" {
  swapped = "30,30,2027-01-04T09:00,2100417\n"
  unclosed = "7,30,2027-01-04T09:00,\"Oak\n"
  expect run("{input_header}{swapped}\n{unclosed}{pair}") == CommandResult {
    exit_code: 1,
    stdout: output_header + pair_rows,
    stderr: """
      blur-sessions: line 2 is withheld: the branch isn't on the ladders
      blur-sessions: line 4 is withheld: it isn't a line of UTF-8 CSV
      blur-sessions: read 4, released 2, withheld 2

      """,
  }
}

test "spaces around a place's name on the ladders are ignored" {
  ladders = town(branches: `[["Elm Park ", "North"], ["Hillcrest", " North"]]`)
  input = "{input_header}1,30,2027-01-04T09:00,Elm Park \n2,30,2027-01-04T09:00,Hillcrest\n"
  expect run(input, ladders: ladders) == CommandResult {
    stdout: output_header + "18,64,2027-01-04T09:00,2027-01-04T10:00,North\n".repeat(2),
    stderr: "blur-sessions: read 2, released 2, withheld 0\n",
  }
}

test "an age over 120 is withheld" {
  input = """
    card,age,start,branch
    2100417,120,2027-01-04T09:02,Oak
    2100982,121,2027-01-04T09:11,Oak
    2100355,999,2027-01-04T09:24,Oak
    2100120,1990,2027-01-04T09:30,Oak
    2100764,68,2027-01-04T09:40,Oak
    """
  expect run(input) == CommandResult {
    exit_code: 1,
    stdout: output_header + "65,,2027-01-04T09:00,2027-01-04T10:00,Oak\n".repeat(2),
    stderr: report_of([3, 4, 5], "the age is over 120", "read 5, released 2, withheld 3"),
  }
}

test "a band on the ladders may begin above 120" {
  expect run(input_header + pair, ladders: town(ages: "[[0, 999]]")) == CommandResult {
    stdout: output_header + "0,998,2027-01-04T09:00,2027-01-04T10:00,Oak\n".repeat(2),
    stderr: "blur-sessions: read 2, released 2, withheld 0\n",
  }
}
