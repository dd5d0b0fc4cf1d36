// A computer session, and the blurred descriptions that it can be published under.
import ./calendar { Minute }
import ./card { Card }

// The ladders' bands can begin at any number of years.
pub type Years = Size

// A visitor's age. A higher number, such as 999 or a year of birth, says nothing of the true one.
pub type Age = Years where it <= 120

// A branch's own name, and then the ever wider places that it's in.
pub type Places = List<Text>

// What could single a visitor out.
pub data Traits { age: Age, start: Minute, places: Frozen<Places> }

// `kept` has the cells that are published as they are.
pub data Session { card: Card, traits: Traits, kept: List<Text> = [] }

pub spec fn Session.shows_card(self) -> Bool {
  any cell in @kept { @card.is_shown_in(cell) }
}

// The numbers from `from` up to, but not including, `before`. With no `before`, it has no end.
pub data Band { from: Size, before: Size? }

pub fn Band.includes(self, value: Size) -> Bool {
  @from <= value and (if @before is some(end) { value < end } else { true })
}

// `steps` is how far up the three ladders it is, in all.
pub data Description { ages: Band, starts: Band, place: Text, steps: Size }

pub fn Description.includes(self, traits: Traits) -> Bool {
  // The claims about groups call this too, so its meaning is spelled out here without any helper.
  claim result
    == (@ages.from <= traits.age < (@ages.before else traits.age + 1)
      and @starts.from <= traits.start < (@starts.before else traits.start + 1)
      and any place in traits.places { place == @place })

  @starts.includes(traits.start) and @ages.includes(traits.age) and traits.places.has(@place)
}

test "a band includes its start, but not its end" {
  teens = Band { from: 13, before: 18 }
  expect teens.includes(each(13, 17))
  expect not teens.includes(each(12, 18))
  expect Band { from: 65, before: none }.includes(each(65, 120))
}
