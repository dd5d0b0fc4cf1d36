// Writes the release as CSV.
import csv
import ./calendar
import ./group { Group }
import ./session { Description }

pub const columns: List<Text> = ["age_from", "age_to", "start_from", "start_before", "place"]

pub fn header() -> Text { as_csv([columns]) }

// Returns a row for each of the group's sessions.
pub fn rows(group: Group) -> Text {
  as_csv(List.filled(group.sessions.size, description_cells(group.description)))
}

fn description_cells(description: Description) -> List<Text> {
  (ages, starts) = (description.ages, description.starts)
  [
    "{ages.from}",
    ages.before.map(age => "{age - 1}") else "",
    calendar.format(starts.from),
    starts.before.map(minute => calendar.format(minute)) else "",
    description.place,
  ]
}

// The public will open this in spreadsheets, so no cell may run as a formula.
fn as_csv(lines: [List<Text>]) -> Text {
  var writer = csv.Writer.for_people(',', line_ending: :lf)
  for cells in lines { writer.write_row(cells) }
  writer.take_text()
}
