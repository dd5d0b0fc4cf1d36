// The window of sessions that are waiting for company.
import ./group { Group, People, people_in, sharing }
import ./ladders { Ladders }
import ./session { Description, Session }

pub type Capacity = Int where it >= 2

pub type Window {
  pub readonly ladders: Ladders,
  min_people: People,
  capacity: Capacity,
  pub readonly held: List<Session> = [],  // The oldest is first.
  pub readonly read: Size = 0,
  pub readonly released: Size = 0,
  pub readonly withheld: Size = 0,
}
  claim @read == @released + @withheld + @held.size
  claim @held.size <= @capacity
  claim every method {
    identical(@ladders, old @ladders)
      and @min_people == old @min_people
      and @capacity == old @capacity
  }

// Returns whether this is one of the session's own descriptions, and enough people here share it.
spec fn Window.hides(self, session: Session, description: Description) -> Bool {
  @ladders.offers(session.traits, description)
    and people_in(sharing(@held, description)) >= @min_people
}

// The rule for the oldest session: `outcome` is the group that goes out, and `rest` is what stays.
//
// If any description hides it, it goes out under one that has the fewest steps, with everyone who
// shares that one and nobody else. Otherwise it alone is withheld. The rest keep their order.
spec fn Window.settles_as(self, outcome: Group?, rest: [Session]) -> Bool {
  oldest = @held.first() else return false
  if outcome is some(group) {
    @hides(oldest, group.description)
      and group.sessions == sharing(@held, group.description)
      and rest == @held.filter(session => not group.description.includes(session.traits))
      and every choice: Description {
        if @hides(oldest, choice) { group.description.steps <= choice.steps }
      }
  } else {
    rest == @held[1..] and every choice: Description { not @hides(oldest, choice) }
  }
}

pub spec fn groups_formed() -> Int {
  Window.settle_oldest.calls.count(call => call.result is some(some(_)))
}

pub spec fn sessions_in_groups() -> Int {
  Window.settle_oldest.calls.sum(call => if call.result is some(some(group)) {
    group.sessions.size
  } else {
    0
  })
}

pub fn Window.new(take ladders: Ladders, min_people: People, capacity: Capacity) -> Window {
  claim identical(result.ladders, old ladders)
  claim result.min_people == min_people and result.capacity == capacity and result.read == 0

  Window { ladders, min_people, capacity }
}

pub fn Window.is_empty(self) -> Bool {
  claim result == (@read == @released + @withheld)

  @held.is_empty()
}

// Adds a session. If the window is full, the oldest is settled first, which may release a group.
pub fn Window.add(edit self, take session: Session) -> Group? {
  claim @read == old @read + 1
  claim groups_formed() == Int(result is not none)
  claim sessions_in_groups() == @released - old @released
  claim if result is some(group) {
    last Window.settle_oldest returned some(formed) and formed == group
  }

  // No session is settled while there's still room to wait for company.
  claim if (old @held).size < @capacity {
    result is none and @held == old @held + [old session]
  } else {
    @held.last() == old session and (old self).settles_as(result, @held[..@held.size - 1])
  }

  claim if result is some(group) {
    group.min_people == @min_people
      and is_permutation(group.sessions + @held, old @held + [old session])
      and @released == old @released + group.sessions.size
  } else {
    @released == old @released
  }

  group = if @held.size == @capacity { @settle_oldest() } else { none }
  @held.push(session)
  @read += 1
  group
}

// Counts a record that couldn't be read as a session.
pub fn Window.withhold_unreadable(edit self) {
  claim @read == old @read + 1 and @withheld == old @withheld + 1 and @held == old @held

  @read += 1
  @withheld += 1
}

// Releases the oldest session in the least blurred group that it can join, or else withholds it.
pub fn Window.settle_oldest(edit self) -> Group? {
  require not @held.is_empty()
  spec oldest = (old @held)[0]
  claim @read == old @read

  // A session leaves only by going out in the group, or by being the oldest and withheld.
  claim if result is some(group) {
    group.min_people == old @min_people
      and group.sessions.has(oldest)
      and is_permutation(group.sessions + @held, old @held)
      and @released == old @released + group.sessions.size
      and @withheld == old @withheld
  } else {
    @held == (old @held)[1..] and @released == old @released and @withheld == old @withheld + 1
  }

  claim (old self).settles_as(result, @held)

  descriptions = @ladders.descriptions(@held[0].traits)
  for at, description in descriptions {
    invariant identical(self, old self)
    invariant every tried in descriptions[..at] { people_in(sharing(@held, tried)) < @min_people }

    if Group.take_from(edit @held, description, @min_people) is some(group) {
      @released += group.sessions.size
      return group
    }
  }

  @held.remove(0)
  @withheld += 1
  none
}
