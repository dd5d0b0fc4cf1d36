// A slow, plain version of the whole filter, which calls none of the program's code. Each value has
// its ladder written out as the text that's published, and visits look alike if that text is equal.

pub const ladders = `{"ages": [[0, 13, 18], [0, 18]], "starts": ["30m", "1h", "1d"], `
  + `"branches": [["A", "North", "City"], ["B", "North", "City"], ["C", "City"]]}`

// There are few values, so that visits often share them, and they're at the edges of their bands.
pub table Visitor | card: Str | person: Int {
  ann             | "71"      | 1
  ann_respelled   | "07-1"    | 1
  bob             | "72"      | 2
  cy              | "73"      | 3
  di              | "74"      | 4
  guest           | ""        | 0
}

pub table Age | years: Int | ladder: Str {
  child       | 12         | "0,12|0,17"
  teen        | 17         | "13,17|0,17"
  adult       | 18         | "18,|18,"
}

pub table Start | clock: Str | ladder: Str {
  nine          | "09:00:00" | "09:00 09:30|09:00 10:00"
  almost_ten    | "09:59:59" | "09:30 10:00|09:00 10:00"
  ten           | "10:00:00" | "10:00 10:30|10:00 11:00"
}

pub table Branch | ladder: Str {
  a              | "A|North|City"
  b              | "B|North|City"
  c              | "C|City"
}

pub data Visit { visitor: Visitor, age: Age, start: Start, branch: Branch }

pub data Outcome { rows: List<Text> = [], withheld: Int = 0, unreadable: Int = 0 }

// The number on each record shows which of them were released.
pub fn input(visits: [Visit]) -> Text {
  var text = "card,age,start,branch,number\n"
  for number, visit in visits {
    start = "2027-01-04T{visit.start.clock}"
    branch = visit.branch.name.upper_ascii()
    text.add("{visit.visitor.card},{visit.age.years},{start},{branch},{number}\n")
  }

  text
}

fn start_ladder(start: Start) -> List<Text> {
  within_day =
    start.ladder.split('|').map(band => "2027-01-04T" + band.replace(" ", ",2027-01-04T"))
  within_day + ["2027-01-04T00:00,2027-01-05T00:00"]
}

// Returns every description of a visit, after its rank, where the least is the one to prefer.
fn descriptions(visit: Visit) -> List<((Int, Int, Int), Text)> {
  var all = List<((Int, Int, Int), Text)>()
  for i, age in visit.age.ladder.split('|').list() {
    for j, start in start_ladder(visit.start) {
      for k, place in visit.branch.ladder.split('|').list() {
        all.push(((i + j + k, k, j), "{age},{start},{place}"))
      }
    }
  }

  all
}

fn settle(visits: [Visit], people: Int, edit held: List<Int>, edit outcome: Outcome) {
  for (_, text) in descriptions(visits[held[0]]).sorted() {
    alike = held.filter(number => descriptions(visits[number]).any(other => other.1 == text))
    if Set.of(alike.map(number => visits[number].visitor.person)).size >= people {
      outcome.rows += alike.map(number => "{text},{number}").sorted()
      held.retain(number => not alike.has(number))
      return
    }
  }

  held.remove(0)
  outcome.withheld += 1
}

pub fn outcome(visits: [Visit], people: Int, window: Int) -> Outcome {
  var found = Outcome {}, held = List<Int>()
  for number, visit in visits {
    if visit.visitor is :guest {
      found.unreadable += 1
      continue
    }

    held.push(number)
    if held.size == window { settle(visits, people, edit held, edit found) }
  }

  while not held.is_empty() { settle(visits, people, edit held, edit found) }
  found
}
