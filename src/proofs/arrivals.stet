// Why two boats' arrivals tell which of them scored better in a race.

part of arrivals

// A boat that takes a place scores better than one that doesn't, and no other scores the same.
pub proof fn places_differ(race: Race, seen: [Int], boat_count: Size, boat: Boat, rival: Boat) {
  require could_go_as(race, seen, boat_count), boat < boat_count, rival < boat_count
  claim (true_score(seen, boat, boat_count) <= boat_count) == seen.has(boat)
  claim if seen.has(boat) and boat != rival {
    true_score(seen, boat, boat_count) != true_score(seen, rival, boat_count)
  }
}

// What an arrival says of its boat is true.
pub proof fn arrival_is_true(race: Race, seen: [Int], boat_count: Size, boat: Boat) {
  require could_go_as(race, seen, boat_count), boat < boat_count
  claim match arrival_in(race, boat) {
    some(found) => found.bunch < race.bunches.size
      and (every at, bunch in race.bunches { bunch.holds(boat) == (at == found.bunch) })
      and if found.surely_finished { seen.has(boat) }
    none => not seen.has(boat) and every bunch in race.bunches { not bunch.holds(boat) }
  }

  prove holds_true_place(race.placings[boat], boat, seen, boat_count)
}

// A finisher beats each boat of a later bunch.
pub proof fn earlier_bunch_wins(
  race: Race,
  seen: [Int],
  boat_count: Size,
  leader: Boat,
  follower: Boat,
) {
  require could_go_as(race, seen, boat_count), leader < boat_count, follower < boat_count
  claim if arrival_in(race, leader) is some(front)
      and arrival_in(race, follower) is some(back)
      and front.bunch < back.bunch
      and seen.has(leader) {
    true_score(seen, leader, boat_count) < true_score(seen, follower, boat_count)
  }

  places_differ(race, seen, boat_count, leader, follower)
  front = arrival_in(race, leader) else return
  back = arrival_in(race, follower) else return
  if front.bunch < back.bunch and seen.find(leader) is some(own) and seen.has(follower) {
    bunch = race.bunches[front.bunch]
    prove bunch.holds(leader) and race.bunches[back.bunch].holds(follower)
    prove 1 + crossed(bunch, seen[..own]) <= crossed(bunch, seen) by {
      prove seen == seen[..own] + [seen[own]] + seen[own + 1..]
    }

    more_cross_ahead(race.bunches, seen, front.bunch, back.bunch)
  }
}

proof fn more_cross_ahead(bunches: [Bunch], seen: [Int], early: Int, late: Int) {
  require 0 <= early < late <= bunches.size
  claim bunches[..early].sum(each => crossed(each, seen)) + crossed(bunches[early], seen)
    <= bunches[..late].sum(each => crossed(each, seen))
}

pub proof fn sure_win_is_true(
  race: Race,
  seen: [Int],
  boat_count: Size,
  leader: Boat,
  follower: Boat,
) {
  require could_go_as(race, seen, boat_count), leader < boat_count, follower < boat_count
  claim if surely_beats(arrival_in(race, leader), arrival_in(race, follower)) {
    true_score(seen, leader, boat_count) < true_score(seen, follower, boat_count)
  }

  arrival_is_true(race, seen, boat_count, leader)
  earlier_bunch_wins(race, seen, boat_count, leader, follower)
}

// A boat is in at most one bunch, and is confirmed in it at most once.
pub proof fn arrival_is_found(race: Race, boat_count: Size, at: Int, boat: Boat) {
  require are_sound(race.bunches, boat_count), 0 <= at < race.bunches.size
  claim race.bunches[at].holds(boat)
    == (arrival_in(race, boat) is some(found) and found.bunch == at)
  claim every each in race.bunches[at].confirmed {
    if each.boat == boat {
      arrival_in(race, boat) is some(found) and found.confirmed == each
    }
  }
}

pub proof fn order_is_sure(race: Race, boat_count: Size, leader: Boat, follower: Boat) {
  require are_sound(race.bunches, boat_count), is_before(race.bunches, leader, follower)
  claim surely_beats(arrival_in(race, leader), arrival_in(race, follower))

  early = race.bunches.find_where(bunch => bunch.confirms(leader)) else return
  late = race.bunches.find_where(bunch => bunch.confirms(follower)) else return
  arrival_is_found(race, boat_count, early, leader)
  arrival_is_found(race, boat_count, late, follower)
}

// A boat's arrival agrees with its range of places.
pub proof fn arrival_is_placed(race: Race, boat_count: Size, boat: Boat) {
  require is_well_formed(race, boat_count), is_placed(race, boat_count), boat < boat_count
  claim match race.placings[boat] {
    some(found) => arrival_in(race, boat) is some(arrival)
      and arrival.surely_finished == found.surely_finished
      and (race.is_surely_sailed() or not found.surely_finished)
    none => arrival_in(race, boat) is none
  }

  at = race.bunches.find_where(bunch => bunch.has(boat)) else return
  prove every other, bunch in race.bunches { other == at or not bunch.holds(boat) }
  prove (race.bunches.find_where(bunch => bunch.confirms(boat))
      else race.bunches.find_where(bunch => bunch.doubtful.has(boat)))
    == at
}
