// Breaks a tie on the last race, then the one before, and so on. Two boats score the same in a race
// only if neither takes a place, so it comes down to the last race in which either does.

part proofs/ties

import ./arrivals { Arrival, arrival_in, surely_beats }
import ./numbers { Boat }
import ./outcomes { TrueFinish, could_go_as, true_score }
import ./places { Placing, Race }
import ./series { true_points, true_scores }

pub data Finish {
  race_index: Size,  // A position in the list of races.
  arrival: Arrival?,
}

// The last race in which a boat surely took a place, and the last in which it may have.
pub data LastFinish { sure: Finish?, possible: Finish? }

pub fn last_finish(races: [Race], boat: Boat) -> LastFinish {
  require every race in races { boat < race.placings.size }
  claim is_last_finish(result, races, boat)

  sure = races.find_last_where(race => race.placings[boat] is some(found) and found.surely_finished)
  possible = races.find_last_where(race => race.placings[boat] is not none)
  LastFinish {
    sure: sure.map(at => Finish { race_index: at, arrival: arrival_in(races[at], boat) }),
    possible: possible.map(at => Finish { race_index: at, arrival: arrival_in(races[at], boat) }),
  }
}

// The boat would win a tie-break with its rival, however the disputes are settled.
pub fn LastFinish.beats(self, rival: LastFinish) -> Bool {
  own = @sure else return false
  other = rival.possible else return true
  own.race_index > other.race_index
    or (own.race_index == other.race_index and surely_beats(own.arrival, other.arrival))
}

// A tie-break can't go back past a race in which either boat took a place.
pub fn LastFinish.could_go_back_to(self, race_index: Size) -> Bool {
  if @sure is some(finish) { finish.race_index <= race_index } else { true }
}

// The club's tie-break, on two boats' scores in each race.
pub spec fn wins_tie_break(own: [Int], rival: [Int]) -> Bool {
  last = own.last() else return false
  other = rival.last() else return false
  if last != other { return last < other }
  wins_tie_break(own[..own.size - 1], rival[..rival.size - 1])
}

pub spec fn is_sure(placing: Placing?) -> Bool { placing is some(found) and found.surely_finished }

pub spec fn is_last_finish(last: LastFinish, races: [Race], boat: Boat) -> Bool {
  opaque
  (every at, race in races {
    boat < race.placings.size
      and (if is_sure(race.placings[boat]) { last.sure is some(found) and at <= found.race_index })
      and if race.placings[boat] is not none {
        last.possible is some(found) and at <= found.race_index
      }
  })
    and (if last.sure is some(found) {
      is_finish(found, races, boat) and is_sure(races[found.race_index].placings[boat])
    })
    and if last.possible is some(found) {
      is_finish(found, races, boat) and races[found.race_index].placings[boat] is not none
    }
}

pub spec fn is_finish(finish: Finish, races: [Race], boat: Boat) -> Bool {
  finish.race_index < races.size and finish.arrival == arrival_in(races[finish.race_index], boat)
}
