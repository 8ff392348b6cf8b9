// Breaks a tie on the last race, then the one before, and so on. Two boats score the same in a race
// only if neither takes a place, so it comes down to the last race in which either does.

import ./numbers { Boat }
import ./places { Arrival, Race, surely_beats }

pub data Finish {
  race: Size,  // A position in the list of races.
  arrival: Arrival?,
}

// The last race in which a boat surely took a place, and the last in which it may have.
pub data LastFinish { sure: Finish?, possible: Finish? }

pub fn last_finish(races: [Race], boat: Boat) -> LastFinish {
  sure = races.find_last_where(race => race.placings[boat] is some(found) and found.surely_finished)
  possible = races.find_last_where(race => race.placings[boat] is not none)
  LastFinish {
    sure: sure.map(at => Finish { race: at, arrival: races[at].arrival(boat) }),
    possible: possible.map(at => Finish { race: at, arrival: races[at].arrival(boat) }),
  }
}

// The boat would win a tie-break with its rival, however the disputes are settled.
pub fn LastFinish.beats(self, rival: LastFinish) -> Bool {
  own = @sure else return false
  other = rival.possible else return true
  own.race > other.race or (own.race == other.race and surely_beats(own.arrival, other.arrival))
}

// A tie-break can't go back past a race in which either boat took a place.
pub fn LastFinish.could_go_back_to(self, race: Size) -> Bool {
  if @sure is some(finish) { finish.race <= race } else { true }
}
