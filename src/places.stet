// Merges the two lines of a race into a range of places for each boat.

import ./bunches { Bunch, Confirmed, Lines }
import ./numbers { Boat }

// If the boat finished, it was in a place from best to worst.
pub data Placing { best: Int, worst: Int, surely_finished: Bool }

pub data Race {
  lines: Lines,
  bunches: List<Bunch>,
  placings: List<Placing?>,  // For each boat. It's none for one that can't be on either line.
}

pub fn merge(lines: Lines, boat_count: Size) -> Race {
  race = bunches.split(lines, boat_count)
  placings = List.filled_by(boat_count, boat => place_in_race(race, boat))
  Race { lines, bunches: race, placings }
}

fn place_in_race(race: [Bunch], boat: Boat) -> Placing? {
  at = try race.find_where(bunch => bunch.has(boat))
  inside = place_in_bunch(race[at], boat)
  Placing {
    ..inside,
    best: race[..at].sum(bunch => bunch.fewest_finishers()) + inside.best,
    worst: race[..at].sum(bunch => bunch.most_finishers()) + inside.worst,
  }
}

// Counts places from the front of the bunch. Only what both sheets say holds a boat to part of it.
pub fn place_in_bunch(bunch: Bunch, boat: Boat) -> Placing {
  this = bunch.confirmed.first_where(each => each.boat == boat) else {
    surely_finished = bunch.fewest_extra == bunch.doubtful.size
    return Placing { best: 1, worst: bunch.most_finishers(), surely_finished }
  }

  Placing {
    best: 1 + bunch.confirmed.count(other => is_ahead(other, this)),
    worst: bunch.most_finishers() - bunch.confirmed.count(other => is_ahead(this, other)),
    surely_finished: true,
  }
}

fn is_ahead(leader: Confirmed, follower: Confirmed) -> Bool {
  leader.a.last < follower.a.first and leader.b.last < follower.b.first
}

// A bunch's boats, in an order that agrees with both sheets wherever they agree with each other.
pub fn in_order(bunch: Bunch) -> List<Boat> {
  bunch.boats().sorted_by(boat => {
    placing = place_in_bunch(bunch, boat)
    (placing.best, placing.worst)
  })
}

// As in "3", "2-4" or "3/DNF".
pub fn describe(placing: Placing?) -> Text {
  found = placing else return "DNF"
  places = describe_range(found.best, found.worst)
  if found.surely_finished { places } else { "{places}/DNF" }
}

pub fn describe_range(low: Int, high: Int) -> Text {
  if low == high { "{low}" } else { "{low}-{high}" }
}
