// Finds the columns in the first header. No failure here holds any of the input, so that a message
// can't show a card number, even if the header is really a record.
import csv

pub type BadHeader =
  | absent
  | not_csv
  | missing_column(Text)
  | repeated_column(Text)
  | private_column(Text)
  | not_a_length(Text)

pub fn BadHeader.message(self) -> Text {
  match self {
    :absent => "the input has no header"
    :not_csv => "the header isn't a line of UTF-8 CSV"
    :missing_column(name) => "the header has no column named {name}"
    :repeated_column(name) => "the header has more than one column named {name}"
    :private_column(name) => "the column {name} can't be kept, since it could identify a visitor"
    :not_a_length(name) => "the column {name} can't give the length, since it has another use"
  }
}

// Some booking systems export a session's minutes, and others its end time.
pub type LengthForm = minutes | end

// The column that was named for the lengths.
pub data LengthSource { form: LengthForm, name: Text }

pub data LengthColumn { form: LengthForm, at: Size }

// Where each column is in a record. `keys` has all of the header's names, as they're matched.
pub type Columns {
  pub readonly keys: List<Text>,
  pub readonly card: Size,
  pub readonly age: Size,
  pub readonly start: Size,
  pub readonly branch: Size,
  pub readonly length: LengthColumn?,
  pub readonly kept: List<Size>,
}
  claim every at in [@card, @age, @start, @branch] + @kept { at < @keys.size }

  // Neither the card nor anything that has to be blurred is published as it is.
  claim every at in @kept {
    at != @card and at != @age and at != @start and at != @branch
  }

  // The length has a column to itself, which isn't published as it is either.
  claim if @length is some(column) {
    column.at < @keys.size and not ([@card, @age, @start, @branch] + @kept).has(column.at)
  }

// Returns whether this column has the name, and no other does.
spec fn is_only_column(names: [Text], column: Int, wanted: Str) -> Bool {
  0 <= column < names.size
    and every at, name in names { (column_key(name) == column_key(wanted)) == (at == column) }
}

pub fn Columns.from_header(
  line: [u8],
  keep: [Text] = [],
  lengths: LengthSource? = none,
) -> Columns {
  claim if succeeds {
    split_cells(line) is some(names)
      and result.keys == names.map(name => column_key(name))
      and is_only_column(names, result.card, "card")
      and is_only_column(names, result.age, "age")
      and is_only_column(names, result.start, "start")
      and is_only_column(names, result.branch, "branch")
      and (result.length is none) == (lengths is none)
      and (if result.length is some(column) and lengths is some(source) {
        column.form == source.form and is_only_column(names, column.at, source.name)
      })
      and result.kept.size == keep.size
      and every at, name in keep { is_only_column(names, result.kept[at], name) }
  }

  // A file with no header has a record here, so a refusal mustn't repeat any of it.
  claim if fails BadHeader.missing_column(name)
      | :repeated_column(name)
      | :private_column(name)
      | :not_a_length(name) {
    keep.has(name) or lengths?.name == name or name is "card" | "age" | "start" | "branch"
  }

  names = split_cells(line) else fail BadHeader.not_csv
  card = find_column(names, "card")
  age = find_column(names, "age")
  start = find_column(names, "start")
  branch = find_column(names, "branch")

  var length: LengthColumn? = none
  if lengths is some(source) {
    at = find_column(names, source.name)
    if [card, age, start, branch].has(at) { fail BadHeader.not_a_length(source.name) }
    length = LengthColumn { form: source.form, at }
  }

  var kept = List<Size>()
  for name in keep {
    at = find_column(names, name)
    if [card, age, start, branch].has(at) or length?.at == at {
      fail BadHeader.private_column(name)
    }

    kept.push(at)
  }

  Columns { keys: column_keys(names), card, age, start, branch, length, kept }
}

// A record is one line. If a cell could span lines, a stray quote would swallow the records after
// it, card numbers and all.
pub fn split_cells(line: [u8]) -> List<Text>? {
  var rows = csv.rows(try line.utf8(), ',') catch _ { return none }
  rows.pop()
}

pub fn column_key(name: Str) -> Text { name.trim().lower_ascii() }

pub fn column_keys(names: [Text]) -> List<Text> { names.map(name => column_key(name)) }

fn find_column(names: [Text], wanted: Str) -> Size {
  claim if succeeds { is_only_column(names, result, wanted) }

  keys = column_keys(names)
  key = column_key(wanted)
  if keys.count(each => each == key) > 1 { fail BadHeader.repeated_column(wanted) }
  keys.find(key) else fail BadHeader.missing_column(wanted)
}
