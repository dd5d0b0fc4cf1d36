// Writes the release as CSV.
part proofs/release

import csv
import ./calendar
import ./columns { column_key }
import ./group { Group }
import ./session { Band, Description, Length, Years }

const description_columns: List<Text> = [
  "age_from", "age_to", "start_from", "start_before", "place",
]

const length_columns: List<Text> = ["minutes_from", "minutes_to"]

pub fn is_length_column(name: Str) -> Bool { length_columns.has(column_key(name)) }

// Returns whether keeping these columns would give the release two with the same name.
pub fn repeats_a_column(keep: [Text]) -> Bool {
  names = (description_columns + keep).map(name => column_key(name))
  Set.of(names).size < names.size
}

// The columns that a release has beyond the age, the start and the place.
pub data Format { has_lengths: Bool, keep: List<Text> }

pub fn Format.header(self) -> Text {
  blurred = if @has_lengths { description_columns + length_columns } else { description_columns }
  as_csv([blurred + @keep])
}

pub fn Format.rows(self, group: Group) -> Text { as_csv(@row_cells(group)) }

// Returns a row for each of the group's sessions. They're sorted, because the order in which they
// arrived would tell more about their start times than the band does.
fn Format.row_cells(self, group: Group) -> List<List<Text>> {
  claim is_permutation(
    result,
    group.sessions.map(session => @blurred_cells(group.description) + session.kept),
  )
  claim result.sorted((a, b) => a < b)

  shared_cells = @blurred_cells(group.description)
  lines = group.sessions.map(session => shared_cells + session.kept)
  proof rows_can_be_sorted(lines)
  lines.sorted()
}

// Whose sessions they are, their true ages, starts, branches and lengths, and the order in which
// they came make no difference to what's published.
pub proof fn rows_tell_nothing_more(format: Format, a: Group, b: Group) {
  require a.description == b.description
  require is_permutation(
    a.sessions.map(session => session.kept),
    b.sessions.map(session => session.kept),
  )

  claim format.rows(a) == format.rows(b)

  same_kept_cells_same_rows(format, a, b)
}

fn Format.blurred_cells(self, description: Description) -> List<Text> {
  claim result
    == description_cells(description)
      + if @has_lengths { length_cells(description.lengths) } else { [] }

  cells = description_cells(description)
  if @has_lengths { cells + length_cells(description.lengths) } else { cells }
}

fn description_cells(description: Description) -> List<Text> {
  claim result.size == description_columns.size and result[4] == description.place

  // A reader who takes age_from and age_to as the first and last ages finds just those of the band.
  claim every age: Years {
    description.ages.includes(age)
      == (result[0].to_int() is some(first)
        and first <= age
        and (result[1] == "" or (result[1].to_int() is some(last) and age <= last)))
  }

  claim result[2] == calendar.format(description.starts.from)
  claim if description.starts.before is some(end) { result[3] == calendar.format(end) }

  (ages, starts) = (description.ages, description.starts)
  [
    "{ages.from}",
    ages.before.map(age => "{age - 1}") else "",
    calendar.format(starts.from),
    starts.before.map(minute => calendar.format(minute)) else "",
    description.place,
  ]
}

fn length_cells(lengths: Band?) -> List<Text> {
  claim result.size == length_columns.size
  claim if lengths is none { result[0] == "" and result[1] == "" }

  // A reader who takes these as the first and last minutes finds just those of the band.
  claim every length: Length {
    (lengths is some(band) and band.includes(length))
      == (result[0].to_int() is some(first)
        and first <= length
        and (result[1] == "" or (result[1].to_int() is some(last) and length <= last)))
  }

  band = lengths else return ["", ""]
  ["{band.from}", band.before.map(minutes => "{minutes - 1}") else ""]
}

// The public will open this in spreadsheets, so no cell may run as a formula.
fn as_csv(lines: [List<Text>]) -> Text {
  var writer = csv.Writer.for_people(',', line_ending: :lf)
  for cells in lines { writer.write_row(cells) }
  writer.take_text()
}
