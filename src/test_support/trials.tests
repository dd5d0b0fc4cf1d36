// What's drawn for one run of the command. trial_files.tests writes it as the command's input, and
// model.tests works out the answer.
//
// There are few values, so that visits often share them, and they're at the edges of their bands.
import time
import ./later_headers { Header }

pub data Trial {
  visits: List<Visit>,
  people: Int,
  window: Int,
  ladders: LadderPlan = LadderPlan {},
  times: StartTimes = StartTimes {},
  flaw: Flaw = :no_card,
  timing: Timing = :ignored,
  schedule: Schedule = :not_given,
  layout: Layout = Layout {},
}

// `flawed` stands for any record that can't be read, and a trial's Flaw says why.
pub table Visitor | card: Str   | person: Int {
  ann             | "71"        | 1
  ann_respelled   | "07-1"      | 1
  bob             | "720001"    | 2
  bob_scanned     | "A0720001D" | 2
  cy              | "73"        | 3
  di              | "74"        | 4
  flawed          | ""          | 0
}

// What makes the flawed visitor's records unreadable.
pub table Flaw    | card: Str  | years: Int? | note: Str   | reason: Str {
  no_card         | ""         | none        | ""          | "it has no card number"
  placeholder     | "0 n/a"    | none        | ""          | "the card is a placeholder"
  own_placeholder | "Staff"    | none        | ""          | "the card is a placeholder"
  empty_cell      | `\N`       | none        | ""          | "the card is a placeholder"
  card_in_note    | "0B75123"  | none        | " b-75 123" | "a kept cell holds its card number"
  digits_in_note  | "B751234C" | none        | " 751234"   | "a kept cell holds its card number"
  impossible_age  | "75"       | 121         | ""          | "the age is over 120"
}

pub table Age | years: Int {
  child       | 12
  teen        | 17
  adult       | 18
}

// How long a visit lasts. These fall around the same edges as the ages do.
pub table Stay    | seconds: Int? {
  almost_thirteen | 13 * 60 - 1
  thirteen        | 13 * 60
  eighteen        | 18 * 60
  instant         | 0
  longest         | 1441 * 60 - 1
  crashed         | none
  too_long        | 1441 * 60
  backward        | -1
}

// Which column, if any, the lengths are read from. The input always has both.
pub table Timing | option: Str         | backward_reason: Str {
  ignored        | ""                  | ""
  minutes        | "--minutes minutes" | "the length isn't a whole number of minutes"
  end            | "--end end"         | "the end is before the start"
}

pub type Start = first | second | third
pub type Branch = a | b | c
pub data Visit { visitor: Visitor, age: Age, start: Start, branch: Branch, stay: Stay = :crashed }

pub table Day | date: Str {
  monday      | "2027-01-04"
  thursday    | "2027-01-07"
  new_year    | "2027-01-01"
  after_leap  | "2028-03-01"
  epoch       | "1970-01-01"
  century     | "2100-03-01"
}

pub table Offset | after_midnight: Duration {
  nine           | 9h
  almost_ten     | 10h - 1s
  ten            | 10h
  midnight       | 0s
  night_before   | 0s - 1s
  next_day       | 24h
  seventh_night  | 168h - 1s
  next_week      | 168h
}

// When the visits with each Start begin.
pub data StartTimes { day: Day = :monday, offsets: [Offset; 3] = [:nine, :almost_ten, :ten] }

pub fn StartTimes.moment(self, start: Start) -> Moment {
  midnight_of(@day.date) + @offsets[Int(start)].after_midnight
}

pub fn midnight_of(date: Str) -> Moment {
  time.parse("{date}T00:00:00Z") else panic("that's a date")
}

// The opening hours, if any are given. They begin and end on both sides of the visits' offsets.
pub table Schedule | option: Str           | opens: Duration | closes: Duration {
  not_given        | ""                    | 0s              | 24h
  usual            | "--hours 09:00-21:00" | 9h              | 21h
  one_hour         | "--hours 09:00-10:00" | 9h              | 10h
  one_minute       | "--hours 09:59-10:00" | 10h - 1m        | 10h
  until_midnight   | "--hours 09:01-24:00" | 9h + 1m         | 24h
  from_midnight    | "--hours 00:00-10:01" | 0s              | 10h + 1m
  almost_all_day   | "--hours 00:01-23:59" | 1m              | 24h - 1m
  all_day          | "--hours 00:00-24:00" | 0s              | 24h
}

pub table Width | minutes: Int {
  half_hour     | 30
  one_minute    | 1
  fifty_minutes | 50
  seven_hours   | 420
  day           | 1440
  week          | 10_080
}

pub table Factor | times: Int {
  two            | 2
  five           | 5
  seven          | 7
  twenty_four    | 24
}

pub table Edge | value: Int {
  twelve       | 12
  thirteen     | 13
  eighteen     | 18
  nineteen     | 19
}

// The ladders of branches A, B and C.
pub table Tree | ladders: Str {
  uneven       | "A North City,B North City,C City"
  even         | "A North City,B South City,C South City"
  two_towns    | "A Town,B Town,C Village"
  never_widens | "A,B,C"
}

type Edges = List<Edge> where it.size <= 4
type Factors = List<Factor> where it.size <= 3

// The first age rung has all the edges, and each later one drops one of `merged`. The lengths'
// rungs are made in the same way. Each factor gives a wider start rung.
pub data LadderPlan {
  edges: Edges = [:thirteen, :eighteen],
  merged: Edges = [:thirteen],
  length_edges: Edges = [:eighteen],
  merged_lengths: Edges = [:thirteen, :eighteen],
  width: Width = :half_hour,
  factors: Factors = [:two, :twenty_four],
  tree: Tree = :uneven,
}

pub fn LadderPlan.age_rungs(self) -> List<List<Int>> { edge_rungs(@edges, @merged) }

pub fn LadderPlan.length_rungs(self) -> List<List<Int>> {
  edge_rungs(@length_edges, @merged_lengths)
}

fn edge_rungs(edges: Edges, merged: Edges) -> List<List<Int>> {
  var rung = Set.of([0] + (edges + merged).map(edge => edge.value)).keys().sorted()
  var rungs: List<List<Int>> = [rung]
  for edge in merged {
    rung.retain(value => value != edge.value)
    rungs.push_unique(rung)
  }

  rungs
}

pub fn LadderPlan.widths(self) -> List<Int> {
  var widths: List<Int> = [@width.minutes]
  for at, factor in @factors { widths.push(widths[at] * factor.times) }
  widths
}

pub fn LadderPlan.places(self, branch: Branch) -> List<Text> {
  @tree.ladders.split(',').list()[Int(branch)].words().map(place => copy place)
}

// Where a later export begins. `at` wraps around the gaps before, between and after the visits.
pub data Join { at: u8, header: Header }

pub table Blank | line: Str {
  empty         | "\n"
  windows       | "\r\n"
  spaces        | " \t \n"
}

// What the input has besides its records and its first header. `opening` comes before that header,
// and each of `blanks` is placed as a join is.
pub data Layout {
  has_mark: Bool = false,
  opening: List<Blank> = [],
  blanks: List<(u8, Blank)> = [],
  joins: List<Join> = [],
}

pub type Line = blank(Blank) | header(Header) | record(number: Int, Visit)

// Returns the lines that follow the first header.
pub fn Layout.lines(self, visits: [Visit]) -> List<Line> {
  var lines = List<Line>()
  for number in 0..=visits.size {
    for (at, blank) in @blanks {
      if Int(at) % (visits.size + 1) == number { lines.push(:blank(blank)) }
    }

    for join in @joins {
      if Int(join.at) % (visits.size + 1) == number { lines.push(:header(join.header)) }
    }

    if visits.get(number) is some(visit) { lines.push(:record(number, visit)) }
  }

  lines
}
