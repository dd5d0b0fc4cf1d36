// Look-alike groups, which are all that can be published.
import ./card { Card }
import ./hours { Hours }
import ./session { Description, Session }

// A group of one would hide nobody.
pub type People = Int where it >= 2

// Counts each card once, however many of the sessions it has.
pub spec fn people_in(sessions: [Session]) -> Int {
  last = sessions.last() else return 0
  earlier = sessions[..sessions.size - 1]
  people_in(earlier) + Int(not earlier.any(session => session.card == last.card))
}

pub spec fn sharing(sessions: [Session], description: Description) -> [Session] {
  sessions.filter(session => description.includes(session.traits))
}

pub type Group {
  pub readonly description: Description,
  pub readonly sessions: List<Session>,
  pub readonly min_people: People,
}
  claim people_in(@sessions) >= @min_people
  claim every session in @sessions { @description.includes(session.traits) }

fn count_people(sessions: [Session], description: Description) -> Int {
  claim result == people_in(sharing(sessions, description))

  var cards = Set<Card>()
  for at, session in sessions {
    invariant cards.size == people_in(sharing(sessions[..at], description))
    invariant every card: Card {
      cards.has(card) == sharing(sessions[..at], description).any(seen => seen.card == card)
    }

    if description.includes(session.traits) { cards.add(session.card) }
  }

  cards.size
}

// Moves the sessions that share the description into a group, if they're of enough people.
pub fn Group.take_from(
  edit sessions: List<Session>,
  description: Description,
  min_people: People,
) -> Group? {
  if count_people(sessions, description) < min_people { return none }
  members = sessions.filter(session => description.includes(session.traits))
  sessions.retain(session => not description.includes(session.traits))
  Group { description, sessions: members, min_people }
}

// Returns the same group, with its time band trimmed to the opening hours.
pub fn Group.trimmed_to(self, hours: Hours) -> Group {
  spec band = @description.starts
  spec trimmed = result.description.starts

  // Only the time band changes. As in any Group, it includes every session's start.
  claim result.sessions == @sessions and result.min_people == @min_people
  claim result.description == Description { ..@description, starts: trimmed }

  // The band never grows, and loses only minutes when the library is closed.
  claim every minute: Size {
    if trimmed.includes(minute) { band.includes(minute) }
  }

  claim every minute: Size {
    if band.includes(minute) and hours.is_open(minute) { trimmed.includes(minute) }
  }

  // Each end moves to an open minute, unless a session starts beyond all of the band's open ones.
  claim if any session in @sessions { hours.is_closed_for(band.from, session.traits.start) } {
    trimmed.from == band.from
  } else {
    hours.is_open(trimmed.from)
  }

  claim if band.before is some(end) {
    if any session in @sessions { hours.is_closed_for(session.traits.start, end - 1) } {
      trimmed.before == end
    } else {
      trimmed.before is some(trimmed_end) and hours.is_open(trimmed_end - 1)
    }
  }

  times = @sessions.map(session => session.traits.start)
  earliest = times.min() else panic("a group has sessions")
  latest = times.max() else panic("a group has sessions")
  starts = hours.trim(@description.starts, earliest, latest)
  Group { ..self, description: Description { ..@description, starts } }
}
