// The ladders along which a session's age, start time, branch and length are widened.
part proofs/ladders

import ./calendar { Minute }
import ./session { Band, Description, Length, Places, Traits }

// The values, such as ages, at which one rung's bands begin. Every value is in just one of them.
pub type EdgeRung = List<Size>
  where it.first() == 0 and every at in 1..it.size { it[at - 1] < it[at] }

// The width of one rung's time bands, in minutes.
pub type StartRung = Size where it > 0

// Each ladder has its narrowest rung first. Each branch has a ladder of its own. `lengths` is empty
// if no such ladder was given.
pub data Ladders {
  ages: List<EdgeRung>,
  starts: List<StartRung>,
  branches: Map<Text, Frozen<Places>>,
  lengths: List<EdgeRung> = [],
}

// A rung's band runs from one of its edges to the very next.
spec fn is_edge_band(band: Band, rung: EdgeRung) -> Bool {
  any at, first in rung { band.from == first and band.before == rung.get(at + 1) }
}

spec fn is_start_band(band: Band, width: StartRung) -> Bool {
  band.from % width == 0 and band.before == band.from + width
}

fn edge_band(rung: EdgeRung, value: Size) -> Band {
  // It's the rung's one band with this value in it, so it's neither wider nor more telling.
  claim every band: Band {
    (band == result) == (is_edge_band(band, rung) and band.includes(value))
  }

  Band {
    from: rung.last_where(first => first <= value) else panic("a rung begins with 0"),
    before: rung.first_where(first => first > value),
  }
}

fn start_band(width: StartRung, start: Minute) -> Band {
  // It's the rung's one band with this start in it, so it's neither wider nor more telling.
  claim every band: Band {
    (band == result) == (is_start_band(band, width) and band.includes(start))
  }

  from = start - start % width
  Band { from, before: from + width }
}

// Returns whether a length's band is this many steps up its ladder. An unknown length has no band,
// and takes no steps.
spec fn Ladders.is_length_band(self, lengths: Band?, steps: Int) -> Bool {
  band = lengths else return steps == 0
  0 <= steps < @lengths.size and is_edge_band(band, @lengths[steps])
}

// Returns a length's band on each rung. An unknown length can't be widened.
fn Ladders.length_bands(self, length: Length?) -> List<Band?> {
  minutes = length else return [none]
  @lengths.map(rung => some(edge_band(rung, minutes)))
}

// Returns whether the description is true of a session, and is made of one rung from each of its
// ladders. This is what the claims mean by a session's own descriptions.
pub spec fn Ladders.offers(self, traits: Traits, description: Description) -> Bool {
  description.includes(traits) and any place_steps, place in traits.places {
    any start_steps, width in @starts {
      any age_steps, rung in @ages {
        description.place == place
          and is_start_band(description.starts, width)
          and is_edge_band(description.ages, rung)
          and @is_length_band(
            description.lengths,
            description.steps - place_steps - start_steps - age_steps,
          )
      }
    }
  }
}

// Returns each way to describe a session, with the least blurred first. Among those with as many
// steps, a narrower place comes first, then a narrower time, and then a narrower length.
pub fn Ladders.descriptions(self, traits: Traits) -> List<Description> {
  // No combination of rungs is made up, and none is left out.
  claim every description in result { @offers(traits, description) }
  claim every description: Description {
    if @offers(traits, description) { result.has(description) }
  }

  claim every i in 0..result.size {
    every j in i..result.size { result[i].steps <= result[j].steps }
  }

  var all = combinations(
    traits.places,
    @starts.map(width => start_band(width, traits.start)),
    @length_bands(traits.length),
    @ages.map(rung => edge_band(rung, traits.age)),
  )
  all.sort_by(description => description.steps)
  all
}

pub spec fn only_merges(ladder: [EdgeRung]) -> Bool {
  every at in 1..ladder.size {
    every edge in ladder[at] { ladder[at - 1].has(edge) }
  }
}

// A length tells nothing but its narrowest band. With any other length in that band, a session gets
// the same descriptions in the same order, and is company for just the same ones of other sessions.
pub proof fn lengths_tell_only_their_band(ladders: Ladders, traits: Traits, a: Length, b: Length) {
  require not ladders.lengths.is_empty(), only_merges(ladders.lengths)
  require edge_band(ladders.lengths[0], a) == edge_band(ladders.lengths[0], b)

  spec with_a = Traits { ..traits, length: a }
  spec with_b = Traits { ..traits, length: b }

  claim ladders.descriptions(with_a) == ladders.descriptions(with_b)
  claim every other: Traits {
    every description: Description {
      if ladders.offers(other, description) {
        description.includes(with_a) == description.includes(with_b)
      }
    }
  }

  same_band_on_each_rung(ladders.lengths, a, b)
}

// Returns each way to take one from every list. The place changes most slowly.
fn combinations(
  places: [Text],
  starts: [Band],
  lengths: [Band?],
  ages: [Band],
) -> List<Description> {
  claim every description in result { is_combination(description, places, starts, lengths, ages) }
  claim every description: Description {
    if is_combination(description, places, starts, lengths, ages) { result.has(description) }
  }

  var all = List<Description>()
  for place_steps, place in places {
    invariant every description: Description {
      if is_combination(description, places[..place_steps], starts, lengths, ages) {
        all.has(description)
      }
    }

    for start_steps, start in starts {
      for length_steps, length in lengths {
        for age_steps, age in ages {
          steps = place_steps + start_steps + length_steps + age_steps
          all.push(Description { ages: age, starts: start, place, lengths: length, steps })
        }
      }
    }
  }

  all
}

spec fn is_combination(
  description: Description,
  places: [Text],
  starts: [Band],
  lengths: [Band?],
  ages: [Band],
) -> Bool {
  any place_steps, place in places {
    any start_steps, start in starts {
      any length_steps, length in lengths {
        any age_steps, age in ages {
          description.place == place
            and description.starts == start
            and description.lengths == length
            and description.ages == age
            and description.steps == place_steps + start_steps + length_steps + age_steps
        }
      }
    }
  }
}
