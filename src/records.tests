import random
import ./columns { LengthSource }
import ./placeholders { placeholder_cards }
import ./test_support/samples { sample_ladders, visit }

fn parsed(line: [u8], header: Str = "card,age,start,branch") -> Session {
  parse(line, Columns.from_header(header), sample_ladders(), placeholder_cards())
}

expect parsed("a1,30,0001-01-01T01:05,Harbor") == visit("a1", 30, 65, "Harbor")

test "columns are found by name, and cells may be quoted or padded" {
  expect parsed(`"Harbor","x, y", 0001-01-01 01:05:59 , 30 ,A-1`, "Branch,note, START ,age,card")
    == visit("a1", 30, 65, "Harbor")
}

// Returns a line of CSV, with every cell in quotes.
fn quoted(cells: [Text]) -> Text {
  cells.map(cell => `"` + cell.replace(`"`, `""`) + `"`).join(",")
}

test "whatever a cell holds, and wherever its column is, it stays in that column" (
  note: Text,
  name: Text,
  seed: u64,
) {
  var columns: List<(Text, Text)> = [
    ("card", "a1"),
    ("age", "30"),
    ("start", "0001-01-01T01:05"),
    ("branch", "Harbor"),
    ("note", note),
    ("name", name),
    ("use", "web"),
  ]
  var rng = random.new(seed)
  rng.shuffle(edit columns)

  header = Columns.from_header(quoted(columns.map(column => column.0)), ["use", "note"])
  expect parse(
    quoted(columns.map(column => column.1)),
    header,
    sample_ladders(),
    placeholder_cards(),
  ) == Session { ..visit("a1", 30, 65, "Harbor"), kept: ["web", note] }
}

test "a record that can't be read says why" {
  expect parsed(`a1,30,2027-01-07T09:05,"Central`) fails BadRecord.not_csv
  expect parsed(
    "a1,30,2027-01-07T09:05,Central\rb2,30,2027-01-07T09:05,Central"
  ) fails BadRecord.not_csv
  expect parsed(concat(["a", [0xff], ",30,2027-01-07T09:05,Central"])) fails BadRecord.not_csv
  expect parsed(each("a1,30", "a1,30,2027-01-07T09:05,Central,")) fails :wrong_cell_count
  expect parsed(",30,2027-01-07T09:05,Central") fails :no_card
  expect parsed("2100417.0,30,2027-01-07T09:05,Central") fails :rewritten_card
  expect parsed("N/A,30,2027-01-07T09:05,Central") fails :placeholder_card
  expect parsed("a1,121,2027-01-07T09:05,Central") fails :impossible_age
  expect parsed("a1,30,09:05,Central") fails :bad_start
  expect parsed("a1,30,2027-01-07T09:05,{each("", "City", "central")}") fails :unknown_branch

  age = each("", "-1", "3.5", "9223372036854775807", "99999999999999999999")
  expect parsed("a1,{age},2027-01-07T09:05,Central") fails :bad_age
}

// Returns the length of a session whose `used` column has this cell.
fn length_from(form: LengthForm, cell: Str, start: Str) -> Length? {
  source = LengthSource { form, name: "Used " }
  columns = Columns.from_header("card,age,start,branch, USED", [], source)
  line = "a1,30,{start},Central,{cell}"
  parse(line, columns, sample_ladders(), placeholder_cards()).traits.length
}

fn length_from_minutes(cell: Str) -> Length? { length_from(:minutes, cell, "2027-01-07T09:05") }

fn length_between(start: Str, end: Str) -> Length? { length_from(:end, end, start) }

test "minutes are a whole number from 0 to 1440, or unknown" {
  expect length_from_minutes("0") == 0
  expect length_from_minutes(each("1440", " 1440 ", `"1440"`, "0000000000000000000001440")) == 1440
  expect length_from_minutes(each("", " ", `""`)) is none
  expect length_from_minutes(each("1441", "99999999999999999999")) fails :too_long
  expect length_from_minutes(each("-1", "+1", "1.0", "1 2", "1h", "N/A")) fails :bad_minutes
}

test "the time to an end counts seconds, and is rounded down" {
  start = " 2027-12-31 09:02:30 "
  expect length_between(start, each("2027-12-31T09:02:30", "2027-12-31T09:03:29")) == 0
  expect length_between(start, each(" 2027-12-31 09:32:10 ", "2027-12-31T09:32")) == 29
  expect length_between(start, "2027-12-31T09:32:30") == 30
  expect length_between(start, each("2028-01-01T09:02:30", "2028-01-01T09:03:29")) == 1440
  expect length_between(start, each("", " ")) is none
  expect length_between("2028-02-28T23:59", "2028-02-29T00:01") == 2
  expect length_between("2027-01-07T09:00:00.9", "2027-01-07T09:30:00.1") == 29
}

test "an end that can't be read says why" {
  start = "2027-12-31 09:02:30.5"
  early =
    each("2027-12-31T09:02:30.4", "2027-12-31T09:02:29", "2027-12-31T09:02", "0001-01-01T00:00")
  expect length_between(start, early) fails :end_before_start
  expect length_between(start, each("2028-01-01T09:03:30.5", "9999-12-31T23:59")) fails :too_long
  expect length_between(start, each("30", "09:32", "2027-12-31T09:32:00Z")) fails :bad_end
  expect length_between("09:02", "") fails :bad_start
}

test "a damaged record is read or refused, and never panics" (position: u16, new_byte: u8?) {
  var line = copy `"a-1",30,2027-01-07T09:05:00,Central`.bytes
  index = Int(position) % line.size
  if new_byte is some(byte) { line[index] = byte } else { line.truncate(index) }
  _ = parsed(line) catch BadRecord(_) { return }
}
