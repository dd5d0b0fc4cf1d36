// The ladders, the inputs and the pieces of output that the tests of the whole command share.
import server/scenarios { CommandResult }

// Returns the ladder file of a town with two branches. Each argument is one ladder's JSON.
pub fn town(
  ages: Str = "[[0, 18, 65], [0]]",
  starts: Str = `["1h", "1d"]`,
  branches: Str = `[["Oak", "City"], ["Elm", "City"]]`,
  lengths: Str? = "[[0, 15, 30, 60], [0, 30], [0]]",
) -> Text {
  more = if lengths is some(ladder) { ", \"lengths\": {ladder}" } else { "" }
  "\{\"ages\": {ages}, \"starts\": {starts}, \"branches\": {branches}{more}}"
}

pub const input_header = "card,age,start,branch\n"
pub const output_header = "age_from,age_to,start_from,start_before,place\n"
pub const length_header = "age_from,age_to,start_from,start_before,place,minutes_from,minutes_to\n"

pub const adults_at_oak = "18,64,2027-01-04T09:00,2027-01-04T10:00,Oak"

// Two records that are company on the town's narrowest rungs, and their rows.
pub const pair = "1,30,2027-01-04T09:00,Oak\n2,31,2027-01-04T09:59:59,Oak\n"
pub const pair_rows = "{adults_at_oak}\n{adults_at_oak}\n"

pub const timed_sessions = """
  card,age,start,branch, Used ,activity
  2100417,34,2027-01-04T09:02,Oak,14,web
  2100982,29,2027-01-04T09:11,Oak,60,jobs
  2100355,31,2027-01-04T09:24,Oak, 3 ,printing
  2100120,50,2027-01-04T09:30,Oak,95,games
  """

// Returns an input whose sessions differ only in these cards.
pub fn input_with_cards(cards: [Text]) -> Text {
  input_header + cards.map(card => "{card},30,2027-01-04T09:02,Oak\n").join("")
}

pub const placeholder_reason = "the card is a placeholder"

// Returns what's reported when these lines are unreadable for one reason.
pub fn report_of(lines: [Int], reason: Str, counts: Str) -> Text {
  messages = lines.map(line => "line {line} is withheld: {reason}") + [counts]
  messages.map(message => "blur-sessions: {message}\n").join("")
}

pub fn header_differs(line: Int) -> Text {
  "blur-sessions: line {line} is a header that differs from the first, so the run ends there\n"
}

pub fn refusal(message: Str) -> CommandResult {
  CommandResult { exit_code: 2, stderr: "blur-sessions: {message}\n" }
}

// How many more records a drawn window holds than a group needs people.
pub type SpareRoom = Int where 0 <= it <= 12
