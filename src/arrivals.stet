// Says which of two boats scored better in a race, for the tie-break. That can be sure even if
// their ranges of places overlap.

part proofs/arrivals

import ./bunches { Bunch, Confirmed }
import ./numbers { Boat }
import ./outcomes { could_go_as, crossed, holds_true_place, true_score }
import ./places { Race, are_sound, is_ahead, is_before, is_placed, is_well_formed, place_in_bunch }

// Where a boat crossed among a race's bunches, if it finished.
pub data Arrival { bunch: Size, confirmed: Confirmed?, surely_finished: Bool }

// It's none for a boat that surely has no place.
pub fn arrival_in(race: Race, boat: Boat) -> Arrival? {
  at = try race.bunches.find_where(bunch => bunch.has(boat))
  Arrival {
    bunch: at,
    confirmed: race.bunches[at].confirmed.first_where(each => each.boat == boat),
    surely_finished: place_in_bunch(race.bunches[at], boat).surely_finished,
  }
}

// The leader scores better than the follower, however the race's disputes are settled.
pub fn surely_beats(leader: Arrival?, follower: Arrival?) -> Bool {
  front = leader else return false
  if not front.surely_finished { return false }
  back = follower else return true
  if front.bunch != back.bunch { return front.bunch < back.bunch }
  front.confirmed is some(one) and back.confirmed is some(other) and is_ahead(one, other)
}
