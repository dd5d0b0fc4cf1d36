// Sessions and ladders for the tests of other modules.
import ../card { Card }
import ../ladders { Ladders }
import ../session { Age, Length, Session, Traits }

pub fn sample_ladders() -> Ladders {
  var ladders = Ladders {
    ages: [[0, 18, 65], [0, 18]],
    starts: [30, 60],
    branches: Map(),
    lengths: [[0, 15, 30], [0, 30], [0]],
  }

  for branch in ["Central", "Harbor"] { ladders.branches[branch] = Frozen.of([branch, "City"]) }
  ladders
}

pub fn visit(
  card: Str,
  age: Age = 30,
  start: Size = 0,
  branch: Str = "Central",
  length: Length? = none,
) -> Session {
  Session {
    card: Card.parse(card) else panic("that's a card"),
    traits: Traits { age, start, places: Frozen.of([branch, "City"]), length },
  }
}
