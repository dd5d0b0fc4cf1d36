// Reads sessions from lines of CSV. No failure here holds any of the input, so that a message can't
// show a card number, even one that's in the wrong column.
import ./calendar
import ./card { Card }
import ./columns { Columns, LengthForm, split_cells }
import ./ladders { Ladders }
import ./rewritten_cards { is_rewritten_number }
import ./session { Age, Length, Session, Traits, Years }

pub table BadRecord | message: Str {
  not_csv           | "it isn't a line of UTF-8 CSV"
  wrong_cell_count  | "it doesn't have as many cells as the header"
  no_card           | "it has no card number"
  rewritten_card    | "the card has decimals or an exponent, so export it as text"
  placeholder_card  | "the card is a placeholder"
  bad_age           | "the age isn't a whole number of years"
  impossible_age    | "the age is over 120"
  bad_start         | "the start isn't a local time like 2027-01-07T09:05"
  unknown_branch    | "the branch isn't on the ladders"
  bad_minutes       | "the length isn't a whole number of minutes"
  bad_end           | "the end isn't a local time like 2027-01-07T09:05"
  end_before_start  | "the end is before the start"
  too_long          | "the length is over 1440 minutes"
  card_in_kept_cell | "a kept cell holds its card number"
}

// Returns whether a record has this length. It's unknown only if there's no cell, or that's empty.
spec fn gives_length(cells: [Text], columns: Columns, length: Size?) -> Bool {
  column = columns.length else return length is none
  cell = cells.get(column.at) else return false
  minutes = length else return cell.trim().is_empty()
  if minutes > 1440 { return false }
  match column.form {
    :minutes => cell.trim().parse_digits(10) is some(number) and number == minutes
    :end => cells.get(columns.start) is some(start_cell)
      and calendar.parse_ms(start_cell.trim()) is some(start)
      and calendar.parse_ms(cell.trim()) is some(end)
      and start + minutes * 60_000 <= end < start + (minutes + 1) * 60_000
  }
}

pub fn parse(line: [u8], columns: Columns, ladders: Ladders, placeholders: Set<Card>) -> Session {
  // Each part of the session comes from its own cell, so no kept cell is the card's.
  claim if succeeds {
    split_cells(line) is some(cells)
      and cells.size == columns.keys.size
      and Card.parse(cells[columns.card]) == result.card
      and not is_rewritten_number(cells[columns.card])
      and not placeholders.has(result.card)
      and parse_age(cells[columns.age].trim()) == result.traits.age
      and calendar.parse(cells[columns.start].trim()) == result.traits.start
      and ladders.branches.get(cells[columns.branch].trim()) == result.traits.places
      and gives_length(cells, columns, result.traits.length)
      and result.kept == columns.kept.map(at => cells[at])
      and not result.shows_card()
  }

  // A record is refused only if one of those can't be read, or a kept cell holds its card.
  claim if split_cells(line) is some(cells)
      and cells.size == columns.keys.size
      and Card.parse(cells[columns.card]) is some(card)
      and not is_rewritten_number(cells[columns.card])
      and not placeholders.has(card)
      and parse_age(cells[columns.age].trim()) is some(years)
      and years <= 120
      and calendar.parse(cells[columns.start].trim()) is not none
      and ladders.branches.has(cells[columns.branch].trim())
      and (any length: Size? { gives_length(cells, columns, length) })
      and not columns.kept.any(at => card.is_shown_in(cells[at])) {
    succeeds
  }

  cells = split_cells(line) else fail BadRecord.not_csv
  if cells.size != columns.keys.size { fail BadRecord.wrong_cell_count }

  card = Card.parse(cells[columns.card]) else fail BadRecord.no_card
  if is_rewritten_number(cells[columns.card]) { fail BadRecord.rewritten_card }
  if placeholders.has(card) { fail BadRecord.placeholder_card }
  years = parse_age(cells[columns.age].trim()) else fail BadRecord.bad_age
  age = Age.of(years) else fail BadRecord.impossible_age
  start_ms = calendar.parse_ms(cells[columns.start].trim()) else fail BadRecord.bad_start
  places = ladders.branches.get(cells[columns.branch].trim()) else fail BadRecord.unknown_branch
  length = if columns.length is some(column) {
    parse_length(column.form, cells[column.at].trim(), start_ms)
  } else {
    none
  }

  kept = columns.kept.map(at => cells[at])
  if kept.any(cell => card.is_shown_in(cell)) { fail BadRecord.card_in_kept_cell }
  Session {
    card,
    traits: Traits { age, start: calendar.minute_of(start_ms), places, length },
    kept,
  }
}

fn parse_age(text: Str) -> Years? { Years.of(try text.parse_digits(10)) }

// Returns none for an empty cell, which a computer that crashed leaves.
fn parse_length(form: LengthForm, text: Str, start_ms: Size) -> Length? {
  if text.is_empty() { return none }
  minutes = match form {
    :minutes => parse_minutes(text)
    :end => minutes_between(start_ms, text)
  }

  some(Length.of(minutes) else fail BadRecord.too_long)
}

fn parse_minutes(text: Str) -> Int {
  if text.parse_digits(10) is some(minutes) { return minutes }

  // Digits alone are refused only if there are too many to hold.
  if text.bytes.all(byte => byte.is_digit()) { fail BadRecord.too_long }
  fail BadRecord.bad_minutes
}

fn minutes_between(start_ms: Size, end: Str) -> Int {
  end_ms = calendar.parse_ms(end) else fail BadRecord.bad_end
  if end_ms < start_ms { fail BadRecord.end_before_start }
  (end_ms - start_ms) / calendar.ms_per_minute
}
