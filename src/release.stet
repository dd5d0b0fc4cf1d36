// Writes the release as CSV.
part proofs/release

import csv
import ./calendar
import ./columns { column_key }
import ./group { Group }
import ./session { Band, Description, Length, Years }

const description_columns: List<Text> = [
  "age_from", "age_to", "start_from", "start_before", "place",
]

const length_columns: List<Text> = ["minutes_from", "minutes_to"]

pub fn is_length_column(name: Str) -> Bool { length_columns.has(column_key(name)) }

// Returns whether keeping these columns would give the release two with the same name.
pub fn repeats_a_column(keep: [Text]) -> Bool {
  names = (description_columns + keep).map(name => column_key(name))
  Set.of(names).size < names.size
}

// The columns that a release has beyond the age, the start and the place.
pub data Format { has_lengths: Bool, keep: List<Text> }

pub fn Format.header(self) -> Text {
  blurred = if @has_lengths { description_columns + length_columns } else { description_columns }
  as_csv([blurred + @keep])
}

pub fn Format.rows(self, group: Group) -> Text { as_csv(@row_cells(group)) }

// Returns a row for each of the group's sessions. They're sorted, because the order in which they
// arrived would tell more about their start times than the band does.
fn Format.row_cells(self, group: Group) -> List<List<Text>> {
  claim is_permutation(
    result,
    group.sessions.map(session => @blurred_cells(group.description) + session.kept),
  )
  claim result.sorted((a, b) => a < b)

  shared_cells = @blurred_cells(group.description)
  lines = group.sessions.map(session => shared_cells + session.kept)
  proof rows_can_be_sorted(lines)
  lines.sorted()
}

// Whose sessions they are, their true ages, starts, branches and lengths, and the order in which
// they came make no difference to what's published.
pub proof fn rows_tell_nothing_more(format: Format, a: Group, b: Group) {
  require a.description == b.description
  require is_permutation(
    a.sessions.map(session => session.kept),
    b.sessions.map(session => session.kept),
  )

  claim format.rows(a) == format.rows(b)

  same_kept_cells_same_rows(format, a, b)
}

fn Format.blurred_cells(self, description: Description) -> List<Text> {
  claim result
    == description_cells(description)
      + if @has_lengths { length_cells(description.lengths) } else { [] }

  cells = description_cells(description)
  if @has_lengths { cells + length_cells(description.lengths) } else { cells }
}

// Returns whether a reader finds the value from `first` to `last`. An empty `last` is no end.
spec fn is_within_cells(value: Int, first: Str, last: Str) -> Bool {
  first.to_int() is some(from)
    and from <= value
    and (last == "" or (last.to_int() is some(to) and value <= to))
}

fn description_cells(description: Description) -> List<Text> {
  claim result.size == description_columns.size and result[4] == description.place
  claim every age: Years {
    description.ages.includes(age) == is_within_cells(age, result[0], result[1])
  }

  claim result[2] == calendar.format(description.starts.from)
  claim if description.starts.before is some(end) { result[3] == calendar.format(end) }

  (first_age, last_age) = first_and_last(description.ages)
  starts = description.starts
  [
    first_age,
    last_age,
    calendar.format(starts.from),
    starts.before.map(minute => calendar.format(minute)) else "",
    description.place,
  ]
}

fn length_cells(lengths: Band?) -> List<Text> {
  claim result.size == length_columns.size
  claim if lengths is none { result[0] == "" and result[1] == "" }
  claim every length: Length {
    (lengths is some(band) and band.includes(length))
      == is_within_cells(length, result[0], result[1])
  }

  band = lengths else return ["", ""]
  (first, last) = first_and_last(band)
  [first, last]
}

// A band with no end has an empty last number.
fn first_and_last(band: Band) -> (Text, Text) {
  ("{band.from}", band.before.map(end => "{end - 1}") else "")
}

// The public will open this in spreadsheets, so no cell may run as a formula.
fn as_csv(lines: [List<Text>]) -> Text {
  var writer = csv.Writer.for_people(',', line_ending: :lf)
  for cells in lines { writer.write_row(cells) }
  writer.take_text()
}
