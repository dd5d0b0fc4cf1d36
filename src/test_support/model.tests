// A slow, plain version of the whole filter, which calls none of the program's code. Each value has
// its ladder worked out as the text that's published, and visits look alike if that text is equal.
import time
import ./later_headers { Header, first_names }

// There are few values, so that visits often share them, and they're at the edges of their bands.
pub table Visitor | card: Str   | person: Int {
  ann             | "71"        | 1
  ann_respelled   | "07-1"      | 1
  bob             | "720001"    | 2
  bob_scanned     | "A0720001D" | 2
  cy              | "73"        | 3
  di              | "74"        | 4
  guest           | ""          | 0
}

// What's wrong with a guest's records, all of which are unreadable.
pub table Flaw    | card: Str  | years: Int? | note: Str   | reason: Str {
  no_card         | ""         | none        | ""          | "it has no card number"
  placeholder     | "0 n/a"    | none        | ""          | "the card is a placeholder"
  own_placeholder | "Staff"    | none        | ""          | "the card is a placeholder"
  empty_cell      | `\N`       | none        | ""          | "the card is a placeholder"
  card_in_note    | "0B75123"  | none        | " b-75 123" | "a kept cell holds its card number"
  digits_in_note  | "B751234C" | none        | " 751234"   | "a kept cell holds its card number"
  impossible_age  | "75"       | 121         | ""          | "the age is over 120"
}

pub table Age | years: Int {
  child       | 12
  teen        | 17
  adult       | 18
}

// How long a visit lasts. These fall around the same edges as the ages do.
pub table Stay    | seconds: Int? {
  almost_thirteen | 13 * 60 - 1
  thirteen        | 13 * 60
  eighteen        | 18 * 60
  instant         | 0
  longest         | 1441 * 60 - 1
  crashed         | none
  too_long        | 1441 * 60
  backward        | -1
}

// Which column, if any, the lengths are read from. The input always has both.
pub table Timing | option: Str         | backward_reason: Str {
  ignored        | ""                  | ""
  minutes        | "--minutes minutes" | "the length isn't a whole number of minutes"
  end            | "--end end"         | "the end is before the start"
}

pub type Start = first | second | third
pub type Branch = a | b | c
pub data Visit { visitor: Visitor, age: Age, start: Start, branch: Branch, stay: Stay = :crashed }

pub table Day | date: Str {
  monday      | "2027-01-04"
  thursday    | "2027-01-07"
  new_year    | "2027-01-01"
  after_leap  | "2028-03-01"
  epoch       | "1970-01-01"
  century     | "2100-03-01"
}

pub table Offset | after_midnight: Duration {
  nine           | 9h
  almost_ten     | 10h - 1s
  ten            | 10h
  midnight       | 0s
  night_before   | 0s - 1s
  next_day       | 24h
  seventh_night  | 168h - 1s
  next_week      | 168h
}

// The opening hours, if any are given. They begin and end on both sides of the visits' offsets.
pub table Schedule | option: Str           | opens: Duration | closes: Duration {
  not_given        | ""                    | 0s              | 24h
  usual            | "--hours 09:00-21:00" | 9h              | 21h
  one_hour         | "--hours 09:00-10:00" | 9h              | 10h
  one_minute       | "--hours 09:59-10:00" | 10h - 1m        | 10h
  until_midnight   | "--hours 09:01-24:00" | 9h + 1m         | 24h
  from_midnight    | "--hours 00:00-10:01" | 0s              | 10h + 1m
  almost_all_day   | "--hours 00:01-23:59" | 1m              | 24h - 1m
  all_day          | "--hours 00:00-24:00" | 0s              | 24h
}

pub table Width | minutes: Int {
  half_hour     | 30
  one_minute    | 1
  fifty_minutes | 50
  seven_hours   | 420
  day           | 1440
  week          | 10_080
}

pub table Factor | times: Int {
  two            | 2
  five           | 5
  seven          | 7
  twenty_four    | 24
}

pub table Edge | value: Int {
  twelve       | 12
  thirteen     | 13
  eighteen     | 18
  nineteen     | 19
}

// The ladders of branches A, B and C.
pub table Tree | ladders: Str {
  uneven       | "A North City,B North City,C City"
  even         | "A North City,B South City,C South City"
  two_towns    | "A Town,B Town,C Village"
  never_widens | "A,B,C"
}

type Edges = List<Edge> where it.size <= 4
type Factors = List<Factor> where it.size <= 3

// A library's ladders, and the three times at which its visits begin. The first age rung has all
// the edges, and each later one drops one of `merged`. The lengths' rungs are made in the same way.
// Each factor gives a wider start rung.
pub data Library {
  edges: Edges = [:thirteen, :eighteen],
  merged: Edges = [:thirteen],
  length_edges: Edges = [:eighteen],
  merged_lengths: Edges = [:thirteen, :eighteen],
  width: Width = :half_hour,
  factors: Factors = [:two, :twenty_four],
  tree: Tree = :uneven,
  day: Day = :monday,
  offsets: [Offset; 3] = [:nine, :almost_ten, :ten],
  flaw: Flaw = :no_card,
}

// Where a later export begins. `at` wraps around the gaps before, between and after the visits.
pub data Join { at: u8, header: Header }

pub table Blank | line: Str {
  empty         | "\n"
  windows       | "\r\n"
  spaces        | " \t \n"
}

// What the input has besides its records and its first header. `opening` comes before that header,
// and each of `blanks` is placed as a join is.
pub data Layout {
  has_mark: Bool = false,
  opening: List<Blank> = [],
  blanks: List<(u8, Blank)> = [],
  joins: List<Join> = [],
}

type Line = blank(Blank) | header(Header) | record(number: Int, Visit)

// Returns the lines that follow the first header.
fn Layout.lines(self, visits: [Visit]) -> List<Line> {
  var lines = List<Line>()
  for number in 0..=visits.size {
    for (at, blank) in @blanks {
      if Int(at) % (visits.size + 1) == number { lines.push(:blank(blank)) }
    }

    for join in @joins {
      if Int(join.at) % (visits.size + 1) == number { lines.push(:header(join.header)) }
    }

    if visits.get(number) is some(visit) { lines.push(:record(number, visit)) }
  }

  lines
}

// `stopped_at` is the number of the line that ended the run early, if one did.
pub data Outcome {
  rows: List<Text> = [],
  withheld: Int = 0,
  problems: List<Text> = [],
  stopped_at: Int? = none,
}

fn Library.age_rungs(self) -> List<List<Int>> { edge_rungs(@edges, @merged) }

fn Library.length_rungs(self) -> List<List<Int>> { edge_rungs(@length_edges, @merged_lengths) }

fn edge_rungs(edges: Edges, merged: Edges) -> List<List<Int>> {
  var rung = Set.of([0] + (edges + merged).map(edge => edge.value)).keys().sorted()
  var rungs: List<List<Int>> = [rung]
  for edge in merged {
    rung.retain(value => value != edge.value)
    rungs.push_unique(rung)
  }

  rungs
}

fn Library.widths(self) -> List<Int> {
  var widths: List<Int> = [@width.minutes]
  for at, factor in @factors { widths.push(widths[at] * factor.times) }
  widths
}

fn Library.places(self, branch: Branch) -> List<Text> {
  @tree.ladders.split(',').list()[Int(branch)].words().map(place => copy place)
}

fn Library.moment(self, start: Start) -> Moment {
  midnight_of(@day.date) + @offsets[Int(start)].after_midnight
}

fn midnight_of(date: Str) -> Moment { time.parse("{date}T00:00:00Z") else panic("that's a date") }

fn width_text(minutes: Int) -> Text {
  if minutes % 10_080 == 0 { return "{minutes / 10_080}w" }
  if minutes % 1440 == 0 { return "{minutes / 1440}d" }
  if minutes % 60 == 0 { "{minutes / 60}h" } else { "{minutes}m" }
}

fn json_list(texts: [Text]) -> Text { `["` + texts.join(`", "`) + `"]` }

pub fn Library.ladder_file(self) -> Text {
  starts = json_list(@widths().map(width_text))
  branches = Branch.all.map(branch => json_list(@places(branch))).join(", ")
  edges = "\"ages\": {@age_rungs()}, \"lengths\": {@length_rungs()}"
  "\{{edges}, \"starts\": {starts}, \"branches\": [{branches}]}"
}

fn Library.stay_cells(self, visit: Visit) -> Text {
  if visit.visitor is :guest { return "," }
  seconds = visit.stay.seconds else return ","
  end = time.format(@moment(visit.start) + 1s * seconds)
  "{seconds.floor_div(60)},{end[..19]}"
}

// The number on each record shows which of them were released.
fn Library.record(self, number: Int, visit: Visit) -> Text {
  start = time.format(@moment(visit.start))
  branch = visit.branch.name.upper_ascii()
  is_guest = visit.visitor is :guest
  card = if is_guest { @flaw.card } else { visit.visitor.card }
  years = if is_guest { @flaw.years else visit.age.years } else { visit.age.years }
  note = if is_guest { @flaw.note } else { "" }
  "{card},{years},{start[..19]},{branch},{@stay_cells(visit)},{number}{note}\n"
}

// Every record is in the first header's order, so one after a header that differs is readable.
pub fn Library.input(self, visits: [Visit], layout: Layout) -> Text {
  mark = if layout.has_mark { "\u{feff}" } else { "" }
  var text =
    "{mark}{layout.opening.map(blank => copy blank.line).join("")}{first_names.join(",")}\n"
  for line in layout.lines(visits) {
    text.add(match line {
      :blank(blank) => copy blank.line
      :header(header) => header.line()
      :record(number, visit) => @record(number, visit)
    })
  }

  text
}

// Counts down and up from an age or a length, one at a time, to the ends of its band.
fn band_cells(rung: [Int], value: Int) -> Text {
  var first = value, last = value
  while not rung.has(first) { first -= 1 }
  while not rung.has(last + 1) {
    if last >= 150 { return "{first}," }
    last += 1
  }

  "{first},{last}"
}

fn start_cells(minutes: Int, start: Moment) -> Text {
  first_monday = midnight_of("0001-01-01")
  from = first_monday + 1m * minutes * ((start - first_monday).seconds() / (60 * minutes))
  time_cells(from, from + 1m * minutes)
}

fn time_cells(from: Moment, before: Moment) -> Text {
  "{time.format(from)[..16]},{time.format(before)[..16]}"
}

fn Schedule.is_open(self, moment: Moment) -> Bool {
  @opens <= 1s * moment.seconds().floor_mod(24 * 3600) < @closes
}

// Walks in from each end of a description's time band, a minute at a time, until the library is
// open. An end that has then passed one of the starts goes back to where it was.
fn Schedule.trimmed(self, description: Str, starts: [Moment]) -> Text {
  cells = description.split(',').list()
  [from, before] = cells[2..4].map(cell => time.parse("{cell}:00Z") else panic("that's a time"))
    else panic("those are two cells")
  var first = from, end = before
  while first < before and not @is_open(first) { first += 1m }
  while end > from and not @is_open(end - 1m) { end -= 1m }
  if starts.any(start => start < first) { first = from }
  if starts.any(start => start >= end) { end = before }
  description.replace(time_cells(from, before), time_cells(first, end))
}

// A visit's person and start, and each of its descriptions, with the one to prefer first.
data Record { number: Int, person: Int, start: Moment, descriptions: List<Text> }

// Returns what follows the place on each rung.
fn Library.length_cells(self, stay: Stay, timing: Timing) -> List<Text> {
  if timing is :ignored { return [""] }
  seconds = stay.seconds else return [",,"]
  @length_rungs().map(rung => ",{band_cells(rung, seconds / 60)}")
}

fn Library.descriptions(self, visit: Visit, timing: Timing) -> List<Text> {
  ages = @age_rungs().map(rung => band_cells(rung, visit.age.years))
  starts = @widths().map(width => start_cells(width, @moment(visit.start)))
  lengths = @length_cells(visit.stay, timing)
  var ranked = List<((Int, Int, Int, Int), Text)>()
  for i, age in ages {
    for j, start in starts {
      for k, place in @places(visit.branch) {
        for l, length in lengths {
          ranked.push(((i + j + k + l, k, j, l), "{age},{start},{place}{length}"))
        }
      }
    }
  }

  ranked.sorted().map(((_, text)) => text)
}

fn settle(people: Int, schedule: Schedule, edit held: List<Record>, edit outcome: Outcome) {
  for text in copy held[0].descriptions {
    alike = held.filter(record => record.descriptions.has(text))
    if Set.of(alike.map(record => record.person)).size >= people {
      shown = if schedule is :not_given {
        text
      } else {
        schedule.trimmed(text, alike.map(record => record.start))
      }

      outcome.rows += alike.map(record => "{shown},{record.number}").sorted()
      held.retain(record => not alike.has(record))
      return
    }
  }

  held.remove(0)
  outcome.withheld += 1
}

// Returns why a visit's record is unreadable, if it is. A guest's stay is never what's wrong.
fn Library.problem(self, visit: Visit, timing: Timing) -> Text? {
  if visit.visitor is :guest { return @flaw.reason }
  if timing is :ignored { return none }
  if visit.stay is :too_long { return "the length is over 1440 minutes" }
  if visit.stay is :backward { timing.backward_reason } else { none }
}

pub fn Library.outcome(
  self,
  visits: [Visit],
  people: Int,
  window: Int,
  timing: Timing,
  schedule: Schedule,
  layout: Layout,
) -> Outcome {
  var found = Outcome {}, held = List<Record>()
  for at, line in layout.lines(visits) {
    line_number = layout.opening.size + 2 + at
    if line is :header(header) and header.differs() {
      return Outcome { ..found, stopped_at: line_number }
    }

    :record(number, visit) = line else continue
    if @problem(visit, timing) is some(reason) {
      found.problems.push("line {line_number} is withheld: {reason}")
      continue
    }

    if held.size == window { settle(people, schedule, edit held, edit found) }
    descriptions = @descriptions(visit, timing)
    start = @moment(visit.start)
    held.push(Record { number, person: visit.visitor.person, start, descriptions })
  }

  while not held.is_empty() { settle(people, schedule, edit held, edit found) }
  found
}
