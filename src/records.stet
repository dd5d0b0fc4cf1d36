// Reads sessions from lines of CSV. No failure here holds any of the input, so that a message can't
// show a card number, even one that's in the wrong column.
import csv
import ./calendar
import ./card { Card, is_rewritten_number }
import ./ladders { Ladders }
import ./session { Age, Length, Session, Traits, Years }

pub type BadHeader =
  | absent
  | not_csv
  | missing_column(Text)
  | repeated_column(Text)
  | private_column(Text)
  | not_a_length(Text)
  | differs(line_number: Int)

pub fn BadHeader.message(self) -> Text {
  match self {
    :absent => "the input has no header"
    :not_csv => "the header isn't a line of UTF-8 CSV"
    :missing_column(name) => "the header has no column named {name}"
    :repeated_column(name) => "the header has more than one column named {name}"
    :private_column(name) => "the column {name} can't be kept, since it could identify a visitor"
    :not_a_length(name) => "the column {name} can't give the length, since it has another use"
    :differs(number) =>
      "line {number} is a header that differs from the first, so the run ends there"
  }
}

pub table BadRecord | message: Str {
  not_csv           | "it isn't a line of UTF-8 CSV"
  wrong_cell_count  | "it doesn't have as many cells as the header"
  no_card           | "it has no card number"
  rewritten_card    | "the card has decimals or an exponent, so export it as text"
  placeholder_card  | "the card is a placeholder"
  bad_age           | "the age isn't a whole number of years"
  impossible_age    | "the age is over 120"
  bad_start         | "the start isn't a local time like 2027-01-07T09:05"
  unknown_branch    | "the branch isn't on the ladders"
  bad_minutes       | "the length isn't a whole number of minutes"
  bad_end           | "the end isn't a local time like 2027-01-07T09:05"
  end_before_start  | "the end is before the start"
  too_long          | "the length is over 1440 minutes"
  card_in_kept_cell | "a kept cell holds its card number"
}

// Some booking systems export a session's minutes, and others its end time.
pub type LengthForm = minutes | end

// The column that was named for the lengths.
pub data LengthSource { form: LengthForm, name: Text }

data LengthColumn { form: LengthForm, at: Size }

// Where each column is in a record. `keys` has all of the header's names, as they're matched.
pub type Columns {
  keys: List<Text>,
  card: Size,
  age: Size,
  start: Size,
  branch: Size,
  length: LengthColumn?,
  kept: List<Size>,
}
  claim every at in [@card, @age, @start, @branch] + @kept { at < @keys.size }

  // Neither the card nor anything that has to be blurred is published as it is.
  claim every at in @kept {
    at != @card and at != @age and at != @start and at != @branch
  }

  // The length has a column to itself, which isn't published as it is either.
  claim if @length is some(column) {
    column.at < @keys.size and not ([@card, @age, @start, @branch] + @kept).has(column.at)
  }

// Returns whether this column has the name, and no other does.
spec fn is_only_column(names: [Text], column: Int, wanted: Str) -> Bool {
  0 <= column < names.size
    and every at, name in names { (column_key(name) == column_key(wanted)) == (at == column) }
}

pub fn Columns.from_header(
  line: [u8],
  keep: [Text] = [],
  lengths: LengthSource? = none,
) -> Columns {
  claim if succeeds {
    split_cells(line) is some(names)
      and result.keys == names.map(name => column_key(name))
      and is_only_column(names, result.card, "card")
      and is_only_column(names, result.age, "age")
      and is_only_column(names, result.start, "start")
      and is_only_column(names, result.branch, "branch")
      and (result.length is none) == (lengths is none)
      and (if result.length is some(column) and lengths is some(source) {
        column.form == source.form and is_only_column(names, column.at, source.name)
      })
      and result.kept.size == keep.size
      and every at, name in keep { is_only_column(names, result.kept[at], name) }
  }

  // A file with no header has a record here, so a refusal mustn't repeat any of it.
  claim if fails BadHeader.missing_column(name)
      | :repeated_column(name)
      | :private_column(name)
      | :not_a_length(name) {
    keep.has(name) or lengths?.name == name or name is "card" | "age" | "start" | "branch"
  }

  // Only a later header can differ.
  claim never fails BadHeader.differs(_)

  names = split_cells(line) else fail BadHeader.not_csv
  card = find_column(names, "card")
  age = find_column(names, "age")
  start = find_column(names, "start")
  branch = find_column(names, "branch")

  var length: LengthColumn? = none
  if lengths is some(source) {
    at = find_column(names, source.name)
    if [card, age, start, branch].has(at) { fail BadHeader.not_a_length(source.name) }
    length = LengthColumn { form: source.form, at }
  }

  var kept = List<Size>()
  for name in keep {
    at = find_column(names, name)
    if [card, age, start, branch].has(at) or length?.at == at {
      fail BadHeader.private_column(name)
    }

    kept.push(at)
  }

  Columns { keys: column_keys(names), card, age, start, branch, length, kept }
}

const byte_order_mark = "\u{feff}"

// Returns whether to skip a line that comes before the first header. The reader drops only the
// first byte-order mark, and an empty export that's joined to another leaves a second.
pub fn is_blank_opening(line: [u8]) -> Bool {
  (line.strip_prefix(byte_order_mark) else line).trim().is_empty()
}

const required_keys: List<Text> = ["card", "age", "start", "branch"]

// A header that's run into an unended last line has lost one of its names.
const min_header_names = 3

// Returns whether a line after the first header is the header of another export.
pub fn is_header(line: [u8]) -> Bool {
  // This rules out nearly every record, without the cost of splitting it twice.
  lowercase = line.lower_ascii()
  if required_keys.count(key => lowercase.contains(key)) < min_header_names { return false }

  keys = column_keys(salvage_cells(line))
  required_keys.count(key => keys.has(key)) >= min_header_names
}

// Returns whether the line has just the first header's names, in the same order.
pub fn Columns.are_named_by(self, line: [u8]) -> Bool {
  split_cells(line) is some(names) and column_keys(names) == @keys
}

// Returns whether a record has this length. It's unknown only if there's no cell, or that's empty.
spec fn Columns.gives_length(self, cells: [Text], length: Size?) -> Bool {
  column = @length else return length is none
  cell = cells.get(column.at) else return false
  minutes = length else return cell.trim().is_empty()
  if minutes > 1440 { return false }
  match column.form {
    :minutes => cell.trim().parse_digits(10) is some(number) and number == minutes
    :end => cells.get(@start) is some(start_cell)
      and calendar.parse_ms(start_cell.trim()) is some(start)
      and calendar.parse_ms(cell.trim()) is some(end)
      and start + minutes * 60_000 <= end < start + (minutes + 1) * 60_000
  }
}

pub fn Columns.parse(self, line: [u8], ladders: Ladders, placeholders: Set<Card>) -> Session {
  // Each part of the session comes from its own cell, so no kept cell is the card's.
  claim if succeeds {
    split_cells(line) is some(cells)
      and cells.size == @keys.size
      and Card.parse(cells[@card]) == result.card
      and not is_rewritten_number(cells[@card])
      and not placeholders.has(result.card)
      and parse_age(cells[@age].trim()) == result.traits.age
      and calendar.parse(cells[@start].trim()) == result.traits.start
      and ladders.branches.get(cells[@branch].trim()) == result.traits.places
      and @gives_length(cells, result.traits.length)
      and result.kept == @kept.map(at => cells[at])
      and not result.shows_card()
  }

  // A record is refused only if one of those can't be read, or a kept cell holds its card.
  claim if split_cells(line) is some(cells)
      and cells.size == @keys.size
      and Card.parse(cells[@card]) is some(card)
      and not is_rewritten_number(cells[@card])
      and not placeholders.has(card)
      and parse_age(cells[@age].trim()) is some(years)
      and years <= 120
      and calendar.parse(cells[@start].trim()) is not none
      and ladders.branches.has(cells[@branch].trim())
      and (any length: Size? { @gives_length(cells, length) })
      and not @kept.any(at => card.is_shown_in(cells[at])) {
    succeeds
  }

  cells = split_cells(line) else fail BadRecord.not_csv
  if cells.size != @keys.size { fail BadRecord.wrong_cell_count }

  card = Card.parse(cells[@card]) else fail BadRecord.no_card
  if is_rewritten_number(cells[@card]) { fail BadRecord.rewritten_card }
  if placeholders.has(card) { fail BadRecord.placeholder_card }
  years = parse_age(cells[@age].trim()) else fail BadRecord.bad_age
  age = Age.of(years) else fail BadRecord.impossible_age
  start = calendar.parse(cells[@start].trim()) else fail BadRecord.bad_start
  places = ladders.branches.get(cells[@branch].trim()) else fail BadRecord.unknown_branch
  length = if @length is some(column) {
    parse_length(column.form, cells[column.at].trim(), cells[@start].trim())
  } else {
    none
  }

  kept = @kept.map(at => cells[at])
  if kept.any(cell => card.is_shown_in(cell)) { fail BadRecord.card_in_kept_cell }
  Session { card, traits: Traits { age, start, places, length }, kept }
}

// A record is one line. If a cell could span lines, a stray quote would swallow the records after
// it, card numbers and all.
fn split_cells(line: [u8]) -> List<Text>? {
  var rows = csv.rows(try line.utf8(), ',') catch _ { return none }
  rows.pop()
}

// Returns the cells of any line. One with a stray or unclosed quote is cut at every comma, since a
// damaged header mustn't pass for an unreadable record. Those after it would be misread.
fn salvage_cells(line: [u8]) -> List<Text> {
  text = line.utf8_lossy()
  split_cells(text)
    else text.trim_prefix(byte_order_mark).replace(`"`, "").split(',').map(cell => copy cell)
}

pub fn column_key(name: Str) -> Text { name.trim().lower_ascii() }

fn column_keys(names: [Text]) -> List<Text> { names.map(name => column_key(name)) }

fn find_column(names: [Text], wanted: Str) -> Size {
  claim if succeeds { is_only_column(names, result, wanted) }

  keys = column_keys(names)
  key = column_key(wanted)
  if keys.count(each => each == key) > 1 { fail BadHeader.repeated_column(wanted) }
  keys.find(key) else fail BadHeader.missing_column(wanted)
}

fn parse_age(text: Str) -> Years? { Years.of(try text.parse_digits(10)) }

// Returns none for an empty cell, which a computer that crashed leaves.
fn parse_length(form: LengthForm, text: Str, start: Str) -> Length? {
  if text.is_empty() { return none }
  minutes = match form {
    :minutes => parse_minutes(text)
    :end => minutes_between(start, text)
  }

  some(Length.of(minutes) else fail BadRecord.too_long)
}

fn parse_minutes(text: Str) -> Int {
  if text.parse_digits(10) is some(minutes) { return minutes }

  // Digits alone are refused only if there are too many to hold.
  if text.bytes.all(byte => byte.is_digit()) { fail BadRecord.too_long }
  fail BadRecord.bad_minutes
}

fn minutes_between(start: Str, end: Str) -> Int {
  start_ms = calendar.parse_ms(start) else fail BadRecord.bad_start
  end_ms = calendar.parse_ms(end) else fail BadRecord.bad_end
  if end_ms < start_ms { fail BadRecord.end_before_start }
  (end_ms - start_ms) / calendar.ms_per_minute
}
