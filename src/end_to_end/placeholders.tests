// A placeholder is nobody, whether it's on the program's list or the library's own.
import server/scenarios { CommandResult }
import ../main { run }
import ../test_support/card_spellings { Typing }
import ../test_support/fixtures {
  adults_at_oak, input_with_cards, output_header, pair_rows, placeholder_reason, report_of,
}

with scenarios

// These are the ones that README.md promises.
const promised_placeholders: List<Text> = [
  "GUEST",
  "VISITOR",
  "N/A",
  "NaN",
  "NULL",
  "NONE",
  "UNKNOWN",
  "0",
  `\N`,
  "NIL",
  "undefined",
  "(blank)",
  "#VALUE!",
  "#REF!",
  "#NAME?",
  "#NUM!",
  "#DIV/0!",
  "#ERROR!",
]

// Runs on a visitor's session and then these cards', and expects each of those to be nobody.
pub fn expect_nobody(cards: [Text], options: Str = "") {
  total = cards.size + 1
  expect run(input_with_cards(["visitor 1"] + cards), "-k 2 {options}") == CommandResult {
    exit_code: 1,
    stdout: output_header,
    stderr: report_of(
      List.filled_by(cards.size, at => at + 3),
      placeholder_reason,
      "read {total}, released 0, withheld {total}",
    ),
  }
}

test "a visitor who also sits down as GUEST isn't their own company" {
  input = """
    card,age,start,branch
    2100417,34,2027-01-04T09:02,Oak
    GUEST,34,2027-01-04T09:40,Oak
    """
  expect run(input) == CommandResult {
    exit_code: 1,
    stdout: output_header,
    stderr: report_of([3], placeholder_reason, "read 2, released 0, withheld 2"),
  }
}

test "a placeholder matches a whole card, however it's spelled" {
  input = """
    card,age,start,branch
    2100417,34,2027-01-04T09:02,Oak
    n/a,30,2027-01-04T09:03,Oak
    Null,30,2027-01-04T09:04,Oak
    000,30,2027-01-04T09:05,Oak
    visitor,30,2027-01-04T09:06,Oak
    NaN,30,2027-01-04T09:07,Oak
    None,30,2027-01-04T09:08,Oak
    0-unknown,30,2027-01-04T09:09,Oak
    GUEST7,41,2027-01-04T09:10,Oak
    """
  expect run(input) == CommandResult {
    exit_code: 1,
    stdout: output_header + "{adults_at_oak}\n".repeat(2),
    stderr: report_of([3, 4, 5, 6, 7, 8, 9], placeholder_reason, "read 9, released 2, withheld 7"),
  }
}

test "what databases and spreadsheets write for a missing card is nobody" {
  input = """
    card,age,start,branch
    21004170,30,2027-01-04T09:02,Oak
    \\N,30,2027-01-04T09:10,Oak
    nil,30,2027-01-04T09:11,Oak
    Undefined,30,2027-01-04T09:12,Oak
    (blank),30,2027-01-04T09:13,Oak
    #VALUE!,30,2027-01-04T09:14,Oak
    #REF!,30,2027-01-04T09:15,Oak
    #NAME?,30,2027-01-04T09:16,Oak
    #NUM!,30,2027-01-04T09:17,Oak
    #DIV/0!,30,2027-01-04T09:18,Oak
    #ERROR!,30,2027-01-04T09:19,Oak
    N1,70,2027-01-05T11:05,Elm
    REF2,68,2027-01-05T11:15,Elm
    """
  expect run(input) == CommandResult {
    exit_code: 1,
    stdout: output_header + "65,,2027-01-05T11:00,2027-01-05T12:00,Elm\n".repeat(2),
    stderr: report_of(
      [3, 4, 5, 6, 7, 8, 9, 10, 11, 12],
      placeholder_reason,
      "read 13, released 2, withheld 11",
    ),
  }
}

test "every placeholder is nobody, however it's typed" (typing: Typing) {
  expect_nobody(promised_placeholders.map(text => typing.of(text)))
}

test "a library can add placeholders of its own" {
  input = """
    card,age,start,branch
    2100417,34,2027-01-04T09:02,Oak
    0999-9999,30,2027-01-04T09:03,Oak
    Staff,30,2027-01-04T09:04,Oak
    99999990,70,2027-01-04T09:05,Oak
    """
  expect run(input, "-k 2 --not-a-card 9999999 --not-a-card STAFF") == CommandResult {
    exit_code: 1,
    stdout: output_header + "0,,2027-01-04T09:00,2027-01-04T10:00,Oak\n".repeat(2),
    stderr: report_of([3, 4], placeholder_reason, "read 4, released 2, withheld 2"),
  }
}

test "a value with a semicolon or a space is one placeholder, even among damaged lines" {
  input = """
    \u{feff}
    card,age,start,branch,note
    101,30,2027-01-04T09:05,Oak,
    \u{feff}
    103,30,2027-01-04T09:07,Oak,"asked,card,age
    101102,30,2027-01-04T09:08,Oak,
    102,41,2027-01-04T09:10,Oak,
    """
  expect run(input, "-k 2 --not-a-card {each("'101;102'", "'101 102'")}") == CommandResult {
    exit_code: 1,
    stdout: output_header + pair_rows,
    stderr: """
      blur-sessions: line 4 is withheld: it isn't a line of UTF-8 CSV
      blur-sessions: line 5 is withheld: it isn't a line of UTF-8 CSV
      blur-sessions: line 6 is withheld: {placeholder_reason}
      blur-sessions: read 5, released 2, withheld 3

      """,
  }
}
