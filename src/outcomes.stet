// What the claims mean by how a race really went, and by a Race that allows for it. There's no code
// here.

part proofs/outcomes

import ./bunches {
  Bunch, Confirmed, Lines, are_consistent, are_in_order, are_separate, has_room_for, is_sound,
  is_stretch, is_well_counted, lead_up_to,
}
import ./numbers { Boat, Reading, are_distinct, is_right }
import ./places {
  Placing, Race, are_sound, is_ahead, is_possible, is_well_formed, place_in_bunch, place_in_race,
}
import ./spans { Span, is_span }

// Of the boats that were seen to cross, those that aren't racing take no place.
pub spec fn finishers(seen: [Int], boat_count: Int) -> Int {
  seen.count(boat => 0 <= boat < boat_count)
}

// How a race really went: the boats that crossed, in order, and those that were then disqualified.
pub data TrueFinish { seen: List<Int>, disqualified: List<Boat> }

pub spec fn TrueFinish.placed(self) -> [Int] {
  @seen.filter(boat => not is_among(@disqualified, boat))
}

pub spec fn is_among(boats: [Boat], boat: Int) -> Bool {
  any each in boats { each == boat }
}

// A boat scores its place, or one more than the number of entrants if it didn't finish.
pub spec fn true_score(seen: [Int], boat: Int, boat_count: Int) -> Int {
  if seen.find(boat) is some(at) { 1 + finishers(seen[..at], boat_count) } else { boat_count + 1 }
}

// If the boat was seen, its place is in the range. If it wasn't, it isn't said to have finished.
pub spec fn holds_true_place(placing: Placing?, boat: Int, seen: [Int], boat_count: Int) -> Bool {
  if seen.find(boat) is some(at) {
    placing is some(found) and found.best <= 1 + finishers(seen[..at], boat_count) <= found.worst
  } else {
    not (placing is some(found) and found.surely_finished)
  }
}

pub spec fn crossed(bunch: Bunch, seen: [Int]) -> Int { seen.count(boat => bunch.holds(boat)) }

// The boat's place among the boats of its bunch, or none if it didn't finish.
pub spec fn place_inside(bunch: Bunch, seen: [Int], boat: Int) -> Int? {
  1 + crossed(bunch, seen[..try seen.find(boat)])
}

// The bunches crossed one after another, each in a way that it allows for.
pub spec fn keeps_to(bunches: [Bunch], seen: [Int], boat_count: Size) -> Bool {
  opaque
  every at, bunch in bunches {
    bunch.confirmed.size + bunch.fewest_extra
        <= crossed(bunch, seen)
        <= bunch.confirmed.size + bunch.most_extra
      and every boat in 0..boat_count {
        if bunch.holds(boat) {
          placing = place_in_bunch(bunch, boat)
          if place_inside(bunch, seen, boat) is some(place) {
            placing.best <= place <= placing.worst
              and true_score(seen, boat, boat_count)
                == bunches[..at].sum(each => crossed(each, seen)) + place
          } else {
            not placing.surely_finished
          }
        }
      }
  }
}

// In each bunch, a boat that both lines have ahead of another did score better.
pub spec fn keeps_order(bunches: [Bunch], seen: [Int], boat_count: Int) -> Bool {
  opaque
  every bunch in bunches {
    every front in bunch.confirmed {
      every back in bunch.confirmed {
        if is_ahead(front, back) {
          true_score(seen, front.boat, boat_count) < true_score(seen, back.boat, boat_count)
        }
      }
    }
  }
}

// Each boat's true place is in its range, and each bunch crossed in a way that it allows for.
pub spec fn allows(race: Race, seen: [Int], boat_count: Int) -> Bool {
  (every boat, placing in race.placings { holds_true_place(placing, boat, seen, boat_count) })
    and keeps_to(race.bunches, seen, race.placings.size)
    and keeps_order(race.bunches, seen, boat_count)
}

// The race allows for the boats that took a place, and a disqualified boat is enough for it to
// count.
pub spec fn is_true_of_race(race: Race, finish: TrueFinish, boat_count: Int) -> Bool {
  allows(race, finish.placed(), boat_count)
    and (finishers(finish.seen, boat_count) > 0)
      == (race.disqualified.size > 0 or finishers(finish.placed(), boat_count) > 0)
}

pub spec fn either_is_right(lines: Lines, seen: [Int], boat_count: Int) -> Bool {
  are_consistent(lines, boat_count)
    and (is_right(lines.a, seen, boat_count) or is_right(lines.b, seen, boat_count))
}

// `seen` can be cut into one outcome for each bunch.
pub spec fn goes_by_bunches(race: Race, seen: [Int], boat_count: Int) -> Bool {
  opaque
  are_distinct(seen)
    and are_outcomes(
      race.bunches,
      ends_on(race.lines, race.bunches, seen, boat_count),
      seen,
      boat_count,
    )
}

// The race is sound, and allows for these boats having taken a place, in this order.
pub spec fn could_go_as(race: Race, seen: [Int], boat_count: Int) -> Bool {
  is_well_formed(race, boat_count)
    and (every placing in race.placings { is_possible(placing, boat_count) })
    and allows(race, seen, boat_count)
}
