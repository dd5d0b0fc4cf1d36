// How far a session is blurred to find company in the window, and when it's withheld.
import server/scenarios { CommandResult }
import ../main { run }
import ../test_support/fixtures { output_header, report_of }

with scenarios

test "the oldest takes the fewest steps that give it company, and in a tie keeps its place" {
  input = """
    card,age,start,branch
    101,30,2027-01-04T09:05,Oak
    102,30,2027-01-04T09:10,Elm
    103,30,2027-01-04T15:00,Oak
    104,70,2027-01-04T09:20,Oak
    105,30,2027-01-05T09:05,Oak
    106,30,2027-01-05T09:10,Elm
    107,30,2027-01-05T15:00,Oak
    """
  expect run(input) == CommandResult {
    stdout: output_header
      + "0,,2027-01-04T09:00,2027-01-04T10:00,Oak\n".repeat(2)
      + "18,64,2027-01-04T00:00,2027-01-05T00:00,City\n".repeat(2)
      + "18,64,2027-01-05T00:00,2027-01-06T00:00,Oak\n".repeat(2),
    stderr: "blur-sessions: read 7, released 6, withheld 1\n",
  }
}

test "records that are out of order miss their company, and an unreadable one takes no room" {
  input = """
    card,age,start,branch
    101,30,2027-01-04T09:05,Oak
    102,30,2027-01-05T09:05,Oak
    103,30,2027-01-04T09:10,Oak
    104,30,2027-01-06T09:05,Oak
    105,30,2027-01-06T09:07,Pine
    106,41,2027-01-06T09:10,Oak
    """
  expect run(input, "-k 2 -w 2") == CommandResult {
    exit_code: 1,
    stdout: output_header + "18,64,2027-01-06T09:00,2027-01-06T10:00,Oak\n".repeat(2),
    stderr: report_of([6], "the branch isn't on the ladders", "read 6, released 2, withheld 4"),
  }
}
