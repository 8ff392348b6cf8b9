// Merges the two lines of a race into a range of places for each boat.

part proofs/places

import ./bunches { Bunch, Confirmed, Lines, are_consistent, are_in_order, are_separate, is_sound }
import ./numbers { Boat, Reading }
import ./outcomes { either_is_right, goes_by_bunches }
import ./spans { may_be_at, surely_has }

// If the boat finished, it was in a place from best to worst.
pub data Placing { best: Int, worst: Int, surely_finished: Bool }

pub data Race {
  lines: Lines,
  bunches: List<Bunch>,
  placings: List<Placing?>,  // For each boat. It's none for one that surely has no place.
  disqualified: List<Boat>,
}

// If it could turn out that no boat finished, it could turn out that there was no race.
pub fn Race.is_surely_sailed(self) -> Bool {
  not @disqualified.is_empty() or @bunches.any(bunch => bunch.fewest_finishers() > 0)
}

// The officer has ruled that no boat finished, so there was no race.
pub fn Race.is_struck_out(self) -> Bool {
  @bunches.all(bunch => bunch.ruled_order is some(order) and order.is_empty())
}

// Gives the race as the two sheets alone have it.
pub fn merge(lines: Lines, boat_count: Size) -> Race {
  claim result.lines == lines and result.placings.size == boat_count
  claim (result.bunches.size == 0) == (lines.a.size == 0 and lines.b.size == 0)
  claim if are_consistent(lines, boat_count) { is_unruled(result, boat_count) }
  claim every boat in 0..boat_count {
    if are_consistent(lines, boat_count) { is_possible(result.placings[boat], boat_count) }
  } by {
    if are_consistent(lines, boat_count) { places_are_possible(result.bunches, boat_count, boat) }
  }

  // If either volunteer got the race right, their line falls into an outcome for each bunch. From
  // this, `ruled_race_is_true` proves that every boat's true place is in its range, whether or not
  // the race has rulings.
  claim every seen: [Int] {
    if either_is_right(lines, seen, boat_count) { goes_by_bunches(result, seen, boat_count) }
  } by {
    if either_is_right(lines, seen, boat_count) {
      outcomes.right_line_has_outcomes(lines, result.bunches, seen, boat_count)
    }
  }

  // A boat placed ahead of another on both sheets always stays ahead.
  claim every leader in 0..boat_count {
    every follower in 0..boat_count {
      if puts_ahead(lines.a, leader, follower) and puts_ahead(lines.b, leader, follower) {
        is_before(result.bunches, leader, follower)
          and stays_ahead(result.placings[leader], result.placings[follower])
      }
    }
  } by {
    agreed_order_is_kept(lines, result.bunches, leader, follower)
  }

  Race(lines, bunches.split(lines, boat_count), [], boat_count)
}

pub fn Race.new(
  lines: Lines,
  take bunches: List<Bunch>,
  disqualified: [Boat],
  boat_count: Size,
) -> Race {
  claim result.lines == lines
    and result.bunches == old bunches
    and result.disqualified == disqualified
  claim is_placed(result, boat_count)

  placings = List.filled_by(boat_count, boat => place_in_race(bunches, boat))
  Race { lines, bunches, placings, disqualified }
}

pub fn place_in_race(bunches: [Bunch], boat: Boat) -> Placing? {
  at = try (bunches.find_where(bunch => bunch.confirms(boat))
    else bunches.find_where(bunch => bunch.doubtful.has(boat)))
  inside = place_in_bunch(bunches[at], boat)
  Placing {
    ..inside,
    best: bunches[..at].sum(bunch => bunch.fewest_finishers()) + inside.best,
    worst: bunches[..at].sum(bunch => bunch.most_finishers()) + inside.worst,
  }
}

// Counts places from the front of the bunch. Only what both sheets say holds a boat to part of it.
pub fn place_in_bunch(bunch: Bunch, boat: Boat) -> Placing {
  this = bunch.confirmed.first_where(each => each.boat == boat) else {
    surely_finished = bunch.fewest_extra == bunch.doubtful.size
    return Placing { best: 1, worst: bunch.most_finishers(), surely_finished }
  }

  Placing {
    best: 1 + bunch.confirmed.count(other => is_ahead(other, this)),
    worst: bunch.most_finishers() - bunch.confirmed.count(other => is_ahead(this, other)),
    surely_finished: true,
  }
}

pub fn is_ahead(leader: Confirmed, follower: Confirmed) -> Bool {
  leader.a.last < follower.a.first and leader.b.last < follower.b.first
}

// The confirmed boats that are neither surely ahead of nor surely behind some other.
pub fn unordered_boats(bunch: Bunch) -> List<Boat> {
  unordered = bunch.confirmed.filter(this => bunch.confirmed.any(other => {
    other.boat != this.boat and not is_ahead(this, other) and not is_ahead(other, this)
  }))

  unordered.sorted_by(each => each.a.first).map(each => each.boat)
}

// A bunch's boats, in an order that agrees with both sheets wherever they agree with each other.
pub fn in_order(bunch: Bunch) -> List<Boat> {
  if bunch.ruled_order is some(order) { return order }
  bunch.boats().sorted_by(boat => {
    placing = place_in_bunch(bunch, boat)
    (placing.best, placing.worst)
  })
}

// What follows are the terms that the claims use.

// Both boats are surely on the line, and nothing that could be the follower is before the leader.
pub spec fn puts_ahead(line: [Reading], leader: Int, follower: Int) -> Bool {
  surely_has(line, leader) and surely_has(line, follower) and every early in 0..line.size {
    every late in 0..line.size {
      if may_be_at(line, early, leader) and may_be_at(line, late, follower) { early < late }
    }
  }
}

// Both boats finished, and the leader has the better place both at best and at worst.
pub spec fn stays_ahead(leader: Placing?, follower: Placing?) -> Bool {
  leader is some(front)
    and follower is some(back)
    and front.surely_finished
    and back.surely_finished
    and front.best < back.best
    and front.worst < back.worst
}

// Both boats are confirmed, and the leader is in an earlier bunch, or is ahead in the same one.
pub spec fn is_before(bunches: [Bunch], leader: Boat, follower: Boat) -> Bool {
  early = bunches.find_where(bunch => bunch.confirms(leader)) else return false
  late = bunches.find_where(bunch => bunch.confirms(follower)) else return false
  front = bunches[early].confirmed.first_where(each => each.boat == leader) else return false
  back = bunches[late].confirmed.first_where(each => each.boat == follower) else return false
  early < late or (early == late and is_ahead(front, back))
}

// The range isn't empty, and has only places that a fleet of this size has.
pub spec fn is_possible(placing: Placing?, boat_count: Int) -> Bool {
  if placing is some(found) { 1 <= found.best <= found.worst <= boat_count } else { true }
}

// Each of the bunch's boats finished, and has just one place in it.
pub spec fn is_decided(bunch: Bunch) -> Bool {
  bunch.fewest_extra == bunch.most_extra and every boat: Boat {
    placing = place_in_bunch(bunch, boat)
    if bunch.holds(boat) { placing.surely_finished and placing.best == placing.worst }
  }
}

// No boat is in two bunches, and only a boat that's in one has a range of places.
pub spec fn is_well_formed(race: Race, boat_count: Int) -> Bool {
  race.placings.size == boat_count
    and are_separate(race.bunches)
    and (every bunch in race.bunches { is_sound(bunch, boat_count) })
    and (every bunch in race.bunches { bunch.ruled_order is none or is_decided(bunch) })
    and every boat, placing in race.placings {
      placing is none or any bunch in race.bunches { bunch.holds(boat) }
    }
}

// The ranges of places are those that the bunches give.
pub spec fn is_placed(race: Race, boat_count: Int) -> Bool {
  race.placings.size == boat_count and every boat, placing in race.placings {
    placing == place_in_race(race.bunches, boat)
      and (placing is not none) == any bunch in race.bunches { bunch.holds(boat) }
  }
}

// The race is as the sheets alone have it.
pub spec fn is_unruled(race: Race, boat_count: Int) -> Bool {
  is_well_formed(race, boat_count)
    and is_placed(race, boat_count)
    and race.disqualified.size == 0
    and every bunch in race.bunches { bunch.ruled_order is none }
}
