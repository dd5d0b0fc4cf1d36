// Writes the release as CSV.
import csv
import ./calendar
import ./group { Group }
import ./records { column_key }
import ./session { Description }

const description_columns: List<Text> = [
  "age_from", "age_to", "start_from", "start_before", "place",
]

// Returns whether keeping these columns would give the release two with the same name.
pub fn repeats_a_column(keep: [Text]) -> Bool {
  names = (description_columns + keep).map(name => column_key(name))
  Set.of(names).size < names.size
}

pub fn header(keep: [Text]) -> Text { as_csv([description_columns + keep]) }

// Returns a row for each of the group's sessions. They're sorted, because the order in which they
// arrived would tell more about their start times than the band does.
pub fn rows(group: Group) -> Text {
  shared_cells = description_cells(group.description)
  as_csv(group.sessions.map(session => shared_cells + session.kept).sorted())
}

fn description_cells(description: Description) -> List<Text> {
  (ages, starts) = (description.ages, description.starts)
  [
    "{ages.from}",
    ages.before.map(age => "{age - 1}") else "",
    calendar.format(starts.from),
    starts.before.map(minute => calendar.format(minute)) else "",
    description.place,
  ]
}

// The public will open this in spreadsheets, so no cell may run as a formula.
fn as_csv(lines: [List<Text>]) -> Text {
  var writer = csv.Writer.for_people(',', line_ending: :lf)
  for cells in lines { writer.write_row(cells) }
  writer.take_text()
}
