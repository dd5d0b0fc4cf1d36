// When two cards are one person, and when they're two.
import server/scenarios { CommandResult }
import ../main { run }
import ../test_support/card_spellings { Barcode, Number, Spelling }
import ../test_support/fixtures { input_header, output_header, report_of }

with scenarios

// Returns how many rows are published for two sessions that differ only in their cards.
fn rows_for_cards(first: Str, second: Str) -> Int {
  sessions = [first, second].map(card => "\"{card}\",30,2027-01-04T09:00,Oak\n")
  run(input_header + sessions.join("")).stdout.lines().size - 1
}

test "a card that a spreadsheet rewrote isn't company for its owner" {
  card = each("21004170012345.0", "2.10042E+13")
  input = """
    {input_header}21004170012345,30,2027-01-04T09:00,Oak
    {card},30,2027-01-04T09:10,Oak
    """
  expect run(input) == CommandResult {
    exit_code: 1,
    stdout: output_header,
    stderr: """
      blur-sessions: line 3 is withheld: the card has decimals or an exponent, so export it as text
      blur-sessions: read 2, released 0, withheld 2

      """,
  }
}

test "a card with a dash is the same person, and one like 12E34 isn't taken for a number" {
  file = """
    card,age,start,branch
    2100417,34,2027-01-04T09:02,Oak
    210-0417,34,2027-01-04T09:30,Oak
    2100417.0,34,2027-01-04T09:35,Oak
    2.10042E+13,34,2027-01-04T09:36,Oak
    12E34,41,2027-01-04T09:40,Oak
    2100982,29,2027-01-04T16:00,Oak
    """
  reason = "the card has decimals or an exponent, so export it as text"
  expect run(options: "-k 3 sessions.csv", file: file) == CommandResult {
    exit_code: 1,
    stdout: output_header + "18,64,2027-01-04T00:00,2027-01-05T00:00,Oak\n".repeat(4),
    stderr: report_of([4, 5], reason, "read 6, released 4, withheld 2"),
  }
}

test "a visitor who's alone is never published, however their card's number is written" (
  number: Number,
  first: Spelling,
  second: Spelling,
) {
  expect rows_for_cards(number.written(first), number.written(second)) == 0
}

test "two visitors with different numbers are company, even if only a last zero differs" (
  number: Number,
  other: Number,
) {
  (card, other_card) = (number.digits(), other.digits())
  expect rows_for_cards(card, card + "0") == 2
  expect rows_for_cards(card, other_card) == if card == other_card { 0 } else { 2 }
}

test "a barcode isn't company for its own digits, if it has six of them" {
  input = """
    card,age,start,branch
    21004170,30,2027-01-04T09:02,Oak
    A21004170B,30,2027-01-04T09:12,Oak
    0d-0021004170-c,30,2027-01-04T09:22,Oak
    12345,30,2027-01-05T09:02,Oak
    A012345B,41,2027-01-05T09:12,Oak
    123456,30,2027-01-06T09:02,Oak
    A123456B,30,2027-01-06T09:12,Oak
    654321,30,2027-01-07T09:02,Oak
    A654321E,41,2027-01-07T09:12,Oak
    """
  expect run(input) == CommandResult {
    stdout: output_header
      + "18,64,2027-01-05T09:00,2027-01-05T10:00,Oak\n".repeat(2)
      + "18,64,2027-01-07T09:00,2027-01-07T10:00,Oak\n".repeat(2),
    stderr: "blur-sessions: read 9, released 4, withheld 5\n",
  }
}

test "a barcode is one person with or without its letters, just if it has six digits" (
  number: Number,
  barcode: Barcode,
  other: Barcode,
) {
  digits = number.digits()
  expect rows_for_cards(digits, barcode.of(digits)) == if digits.size >= 6 { 0 } else { 2 }
  expect rows_for_cards(barcode.of("{digits}00000"), other.of("{digits}00000")) == 0
  expect rows_for_cards(barcode.of(digits), barcode.of("{digits}0")) == 2
}
