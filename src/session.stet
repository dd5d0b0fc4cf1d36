// A computer session, and the blurred descriptions that it can be published under.
import ./calendar { Minute }
import ./card { Card }

// The ladders' bands can begin at any number of years.
pub type Years = Size

// A visitor's age. A higher number, such as 999 or a year of birth, says nothing of the true one.
pub type Age = Years where it <= 120

// How long a session lasted, in whole minutes.
pub type Length = Size where it <= 1440

// A branch's own name, and then the ever wider places that it's in.
pub type Places = List<Text>

// What could single a visitor out. `length` is none if it's unknown, as all are if none are read.
pub data Traits { age: Age, start: Minute, places: Frozen<Places>, length: Length? = none }

// `kept` has the cells that are published as they are.
pub data Session { card: Card, traits: Traits, kept: List<Text> = [] }

pub spec fn Session.shows_card(self) -> Bool {
  any cell in @kept { @card.is_shown_in(cell) }
}

// The numbers from `from` up to, but not including, `before`. With no `before`, it has no end.
pub data Band { from: Size, before: Size? }

pub fn Band.includes(self, value: Size) -> Bool {
  @from <= value and (if @before is some(end) { value < end } else { true })
}

// `lengths` is none for sessions of unknown length. `steps` is how far up the ladders it is, in
// all.
pub data Description { ages: Band, starts: Band, place: Text, lengths: Band? = none, steps: Size }

pub fn Description.includes(self, traits: Traits) -> Bool {
  // The claims about groups call this too, so its meaning is spelled out here without any helper.
  claim result
    == (@ages.from <= traits.age < (@ages.before else traits.age + 1)
      and @starts.from <= traits.start < (@starts.before else traits.start + 1)
      and (@lengths is none) == (traits.length is none)
      and (if @lengths is some(band) and traits.length is some(length) {
        band.from <= length < (band.before else length + 1)
      })
      and any place in traits.places { place == @place })

  @starts.includes(traits.start)
    and @ages.includes(traits.age)
    and traits.places.has(@place)
    and @includes_length(traits.length)
}

// An unknown length is in no band, not even 0 and up.
fn Description.includes_length(self, length: Length?) -> Bool {
  band = @lengths else return length is none
  length is some(minutes) and band.includes(minutes)
}
