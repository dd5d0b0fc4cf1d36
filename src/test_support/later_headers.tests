// The headers that a later export can have, and the ways in which they're written.

pub const first_names: List<Text> = ["card", "age", "start", "branch", "minutes", "end", "number"]

type Column = Int where 0 <= it < first_names.size

// Each of these leaves at least three of the four required names.
pub type Change = swapped(Column, Column) | renamed(Column) | dropped(Column) | added(Column)

// What's left of the export before, if its last line wasn't ended. It runs into the first name.
pub table Remnant | text: Str {
  record          | "71,18,2027-01-04T09:00,A,,,0"
  quoted_record   | `71,18,2027-01-04T09:00,A,,,"0"`
  stray_quote     | `71,18,2027-01-04T09:00,A,,,5" disk`
}

pub table NameStyle | before: Str | is_upper: Bool | after: Str {
  plain             | ""          | false          | ""
  shouted           | ""          | true           | ""
  padded            | " "         | false          | "\t"
  quoted            | `"`         | false          | `"`
  all_three         | `" `        | true           | ` "`
}

pub type Difference = changed(Change) | run_into(Remnant)

// With no `difference`, it has just the first header's names.
pub data Header { difference: Difference?, style: NameStyle, has_mark: Bool }

fn Header.names(self) -> List<Text> {
  var names = first_names
  some(:changed(change)) = @difference else return names
  match change {
    :swapped(a, b) => names.swap(a, b)
    :renamed(at) => names[at] = "note"
    :dropped(at) => _ = names.remove(at)
    :added(at) => names.insert(at + 1, "note")
  }

  names
}

pub fn Header.differs(self) -> Bool { @difference is some(:run_into(_)) or @names() != first_names }

pub fn Header.line(self) -> Text {
  remnant = if @difference is some(:run_into(left)) { left.text } else { "" }
  mark = if @has_mark { "\u{feff}" } else { "" }
  cells = @names().map(name => {
    "{@style.before}{if @style.is_upper { name.upper_ascii() } else { name }}{@style.after}"
  })

  "{remnant}{mark}{cells.join(",")}\n"
}
