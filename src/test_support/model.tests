// A slow, plain version of the whole filter, which calls none of the program's code. Each value has
// its ladder worked out as the text that's published, and visits look alike if that text is equal.
import time
import ./trials { Schedule, Stay, Trial, Visit, midnight_of }

// `stopped_at` is the number of the line that ended the run early, if one did.
pub data Outcome {
  rows: List<Text> = [],
  withheld: Int = 0,
  problems: List<Text> = [],
  stopped_at: Int? = none,
}

// Counts down and up from an age or a length, one at a time, to the ends of its band.
fn band_cells(rung: [Int], value: Int) -> Text {
  var first = value, last = value
  while not rung.has(first) { first -= 1 }
  while not rung.has(last + 1) {
    if last >= 150 { return "{first}," }
    last += 1
  }

  "{first},{last}"
}

fn start_cells(minutes: Int, start: Moment) -> Text {
  first_monday = midnight_of("0001-01-01")
  from = first_monday + 1m * minutes * ((start - first_monday).seconds() / (60 * minutes))
  time_cells(from, from + 1m * minutes)
}

fn time_cells(from: Moment, before: Moment) -> Text {
  "{time.format(from)[..16]},{time.format(before)[..16]}"
}

fn is_open(schedule: Schedule, moment: Moment) -> Bool {
  schedule.opens <= 1s * moment.seconds().floor_mod(24 * 3600) < schedule.closes
}

// Walks in from each end of a description's time band, a minute at a time, until the library is
// open. An end that has then passed one of the starts goes back to where it was.
fn trimmed(schedule: Schedule, description: Str, starts: [Moment]) -> Text {
  cells = description.split(',').list()
  [from, before] = cells[2..4].map(cell => time.parse("{cell}:00Z") else panic("that's a time"))
    else panic("those are two cells")
  var first = from, end = before
  while first < before and not is_open(schedule, first) { first += 1m }
  while end > from and not is_open(schedule, end - 1m) { end -= 1m }
  if starts.any(start => start < first) { first = from }
  if starts.any(start => start >= end) { end = before }
  description.replace(time_cells(from, before), time_cells(first, end))
}

// A visit's person and start, and each of its descriptions, with the one to prefer first.
data Record { number: Int, person: Int, start: Moment, descriptions: List<Text> }

// Returns what follows the place on each rung.
fn length_cells(trial: Trial, stay: Stay) -> List<Text> {
  if trial.timing is :ignored { return [""] }
  seconds = stay.seconds else return [",,"]
  trial.ladders.length_rungs().map(rung => ",{band_cells(rung, seconds / 60)}")
}

fn descriptions_of(trial: Trial, visit: Visit) -> List<Text> {
  ages = trial.ladders.age_rungs().map(rung => band_cells(rung, visit.age.years))
  starts = trial.ladders.widths().map(width => start_cells(width, trial.times.moment(visit.start)))
  lengths = length_cells(trial, visit.stay)
  var ranked = List<((Int, Int, Int, Int), Text)>()
  for i, age in ages {
    for j, start in starts {
      for k, place in trial.ladders.places(visit.branch) {
        for l, length in lengths {
          ranked.push(((i + j + k + l, k, j, l), "{age},{start},{place}{length}"))
        }
      }
    }
  }

  ranked.sorted().map(((_, text)) => text)
}

fn settle(trial: Trial, edit held: List<Record>, edit outcome: Outcome) {
  for text in copy held[0].descriptions {
    alike = held.filter(record => record.descriptions.has(text))
    if Set.of(alike.map(record => record.person)).size >= trial.people {
      shown = if trial.schedule is :not_given {
        text
      } else {
        trimmed(trial.schedule, text, alike.map(record => record.start))
      }

      outcome.rows += alike.map(record => "{shown},{record.number}").sorted()
      held.retain(record => not alike.has(record))
      return
    }
  }

  held.remove(0)
  outcome.withheld += 1
}

// Returns why a visit's record is unreadable, if it is. The flawed visitor's has no stay.
fn problem(trial: Trial, visit: Visit) -> Text? {
  if visit.visitor is :flawed { return trial.flaw.reason }
  if trial.timing is :ignored { return none }
  if visit.stay is :too_long { return "the length is over 1440 minutes" }
  if visit.stay is :backward { trial.timing.backward_reason } else { none }
}

pub fn outcome_of(trial: Trial) -> Outcome {
  var found = Outcome {}, held = List<Record>()
  for at, line in trial.layout.lines(trial.visits) {
    line_number = trial.layout.opening.size + 2 + at
    if line is :header(header) and header.differs() {
      return Outcome { ..found, stopped_at: line_number }
    }

    :record(number, visit) = line else continue
    if problem(trial, visit) is some(reason) {
      found.problems.push("line {line_number} is withheld: {reason}")
      continue
    }

    if held.size == trial.window { settle(trial, edit held, edit found) }
    descriptions = descriptions_of(trial, visit)
    start = trial.times.moment(visit.start)
    held.push(Record { number, person: visit.visitor.person, start, descriptions })
  }

  while not held.is_empty() { settle(trial, edit held, edit found) }
  found
}
