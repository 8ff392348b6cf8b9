// What the claims say of a race once it's ruled on: which orders a ruling may give, what the race
// is then like, and what it means to have less doubt. There's no code here. That's in `rulings`.

part proofs/ruled_races

import ./arrivals { arrival_in, surely_beats }
import ./bunches { Bunch, are_separate, is_sound }
import ./numbers { Boat, are_distinct }
import ./outcomes {
  TrueFinish, are_outcomes, ends_on, finishers, goes_by_bunches, holds_true_place, is_among,
  is_outcome, is_true_of_race, start_of,
}
import ./places {
  Placing, Race, are_sound, is_ahead, is_before, is_decided, is_placed, is_possible, is_unruled,
  is_well_formed, place_in_bunch, stays_ahead,
}

pub spec fn precedes_in<T: Exact>(order: [T], leader: T, follower: T) -> Bool {
  any late in 0..order.size {
    any early in 0..late {
      identical(order[early], leader) and identical(order[late], follower)
    }
  }
}

// The sheets don't rule out that just these of the bunch's boats finished, in this order.
pub spec fn is_allowed(bunch: Bunch, order: [Boat]) -> Bool {
  order.all_distinct(boat => boat)
    and (every boat in order { bunch.holds(boat) })
    and fits_sheets(bunch, order)
}

pub spec fn fits_sheets(bunch: Bunch, order: [Boat]) -> Bool {
  bunch.confirmed.size + bunch.fewest_extra <= order.size <= bunch.confirmed.size + bunch.most_extra
    and (every each in bunch.confirmed { order.has(each.boat) })
    and every front in bunch.confirmed {
      every back in bunch.confirmed {
        if is_ahead(front, back) { precedes_in(order, front.boat, back.boat) }
      }
    }
}

// The bunch is as it was, or has an order that it allowed. No disqualified boat takes a place.
pub spec fn is_ruled_from(after: Bunch, before: Bunch, disqualified: [Boat]) -> Bool {
  match after.ruled_order {
    some(order) =>
      is_allowed(before, order) and after.has_just(order.filter(boat => not disqualified.has(boat)))
    none => after == before and every boat in disqualified { not before.holds(boat) }
  }
}

pub spec fn follows_from(after: Race, before: Race, boat_count: Int) -> Bool {
  is_placed(after, boat_count)
    and shows_disqualified(after)
    and after.bunches.size == before.bunches.size
    and every at, bunch in after.bunches {
      is_ruled_from(bunch, before.bunches[at], after.disqualified)
    }
}

// Of the bunch's boats, just these were seen to cross, in this order.
pub spec fn crossed_as(bunch: Bunch, order: [Boat], seen: [Int]) -> Bool {
  seen.filter(boat => bunch.holds(boat)) == order.map(boat => Int(boat))
}

// Each bunch that's ruled on crossed in the order that it's given.
pub spec fn bears_out(seen: [Int], after: Race, before: Race) -> Bool {
  after.bunches.size == before.bunches.size and every at, bunch in after.bunches {
    if bunch.ruled_order is some(order) and before.bunches[at].is_disputed() {
      crossed_as(before.bunches[at], order, seen)
    }
  }
}

// Each disqualified boat is in the finishing order.
pub spec fn shows_disqualified(race: Race) -> Bool {
  every boat in race.disqualified {
    any bunch in race.bunches { crosses_in(bunch, boat) }
  }
}

// The finishing order shows the boat in this bunch.
pub spec fn crosses_in(bunch: Bunch, boat: Boat) -> Bool {
  if bunch.ruled_order is some(order) { order.has(boat) } else { bunch.holds(boat) }
}

// The leader crosses first, and has the better place unless one of the two is disqualified.
pub spec fn keeps_ahead(race: Race, leader: Boat, follower: Boat) -> Bool {
  leader < race.placings.size
    and follower < race.placings.size
    and (any late, bunch in race.bunches {
      any early in 0..=late {
        crosses_in(race.bunches[early], leader)
          and crosses_in(bunch, follower)
          and if early == late and bunch.ruled_order is some(order) {
            precedes_in(order, leader, follower)
          }
      }
    })
    and (race.disqualified.has(leader)
      or race.disqualified.has(follower)
      or (stays_ahead(race.placings[leader], race.placings[follower])
        and surely_beats(arrival_in(race, leader), arrival_in(race, follower))))
}

// `after` allows for no place, and no failure to finish, that `before` didn't.
pub spec fn is_within(after: Placing?, before: Placing?) -> Bool {
  match after {
    some(now) => before is some(was)
      and was.best <= now.best
      and now.worst <= was.worst
      and (now.surely_finished or not was.surely_finished)
    none => not (before is some(was) and was.surely_finished)
  }
}

pub spec fn is_narrower(after: Race, before: Race) -> Bool {
  after.placings.size == before.placings.size
    and after.disqualified == before.disqualified
    and (after.is_surely_sailed() or not before.is_surely_sailed())
    and keeps_sure_wins(after, before)
    and every boat, placing in after.placings { is_within(placing, before.placings[boat]) }
}

pub spec fn keeps_sure_wins(after: Race, before: Race) -> Bool {
  opaque
  every leader: Boat {
    every follower: Boat {
      if surely_beats(arrival_in(before, leader), arrival_in(before, follower)) {
        surely_beats(arrival_in(after, leader), arrival_in(after, follower))
      }
    }
  }
}
