// The ladders along which a session's age, start time and branch are widened.
import ./calendar { Minute }
import ./session { Age, Band, Description, Places, Traits }

// The ages at which one rung's bands begin, in rising order.
pub type AgeRung = List<Age>

// The width of one rung's time bands, in minutes.
pub type StartRung = Size where it > 0

// Each ladder has its narrowest rung first. Each branch has a ladder of its own.
pub data Ladders {
  ages: List<AgeRung>,
  starts: List<StartRung>,
  branches: Map<Text, Frozen<Places>>,
}

fn age_band(rung: AgeRung, age: Age) -> Band {
  claim result.includes(age)

  // The band is one of the rung's own, so its edges say nothing about the age inside it.
  claim result.from == 0 or rung.has(result.from)
  claim if result.before is some(end) { rung.has(end) }

  Band {
    from: rung.last_where(first => first <= age) else 0,
    before: rung.first_where(first => first > age),
  }
}

fn start_band(width: StartRung, start: Minute) -> Band {
  claim result.includes(start)

  // The band is one of the rung's own, so its edges say nothing about the start inside it.
  claim result.from % width == 0 and result.before == result.from + width

  from = start - start % width
  Band { from, before: from + width }
}

// Returns each way to describe a session, with the least blurred first. Among those with as many
// steps, a narrower place comes first, and then a narrower time.
pub fn Ladders.descriptions(self, traits: Traits) -> List<Description> {
  claim every description in result { description.includes(traits) }
  claim every i in 0..result.size {
    every j in i..result.size { result[i].steps <= result[j].steps }
  }

  // No combination of rungs is left out.
  claim every place_steps, place in traits.places {
    every start_steps, width in @starts {
      every age_steps, rung in @ages {
        result.has(Description {
          ages: age_band(rung, traits.age),
          starts: start_band(width, traits.start),
          place,
          steps: place_steps + start_steps + age_steps,
        })
      }
    }
  }

  var all = List<Description>()
  for place_steps, place in traits.places {
    for start_steps, width in @starts {
      for age_steps, rung in @ages {
        all.push(Description {
          ages: age_band(rung, traits.age),
          starts: start_band(width, traits.start),
          place,
          steps: place_steps + start_steps + age_steps,
        })
      }
    }
  }

  all.sort_by(description => description.steps)
  all
}
