// Finds the bunches that are in doubt, and puts them in the order in which to settle them.

import ./bunches { Bunch }
import ./numbers { Boat, every_boat }
import ./places { Race }
import ./series { Range, Series }

// A dispute can move this boat's total by up to this many points.
pub data Stake { boat: Boat, points: Int }

pub data Dispute {
  race: Size,  // A position in the list of races.
  bunch: Bunch,
  places: Range,
  stakes: List<Stake>,  // Only for boats whose prize is in doubt.
  prizes: List<Int>,    // The prizes that those boats could win, highest first.
}

pub fn Dispute.can_wait(self) -> Bool { @stakes.is_empty() }

// The dispute over the highest prize comes first, and then the one with the most points at stake.
pub fn find(races: [Race], scored: Series) -> List<Dispute> {
  contenders = every_boat(scored.ranks.size).filter(boat => is_contender(scored, boat))
  var found = List<Dispute>()
  for at, race in races { found.append(find_in_race(race, at, contenders, scored)) }

  found.sorted_by(dispute => {
    (dispute.can_wait(), dispute.prizes.first_items(1), -dispute.stakes.sum(stake => stake.points))
  })
}

// Any other boat has the same rank whatever happens, or is always beaten by enough boats to take
// all the prizes. So its total has no bearing on them.
fn is_contender(scored: Series, boat: Boat) -> Bool {
  scored.ranks[boat].best <= scored.prizes.size and not scored.ranks[boat].is_exact()
}

fn find_in_race(race: Race, at: Size, contenders: [Boat], scored: Series) -> List<Dispute> {
  // The contenders that this race can move, and that aren't in a bunch that has been passed.
  var behind = contenders
    .filter(boat => race.placings[boat] is not none)
    .map(boat => Stake { boat, points: swing(scored.points[boat], at) })
  var found = List<Dispute>(), fewest_ahead = 0, most_ahead = 0
  for bunch in race.bunches {
    boats = Set.of(bunch.boats())
    inside = behind.filter(stake => boats.has(stake.boat))
    behind.retain(stake => not boats.has(stake.boat))

    if bunch.is_disputed() {
      stakes = stakes_in(bunch, inside, behind)
      found.push(Dispute {
        race: at,
        bunch,
        places: Range { best: fewest_ahead + 1, worst: most_ahead + bunch.most_finishers() },
        stakes,
        prizes: prizes_in_reach(stakes, scored),
      })
    }

    fewest_ahead += bunch.fewest_finishers()
    most_ahead += bunch.most_finishers()
  }

  found
}

// The most that one race can move a boat's total. Points above the worst that it could have in
// another race don't count, since this race would then be dropped.
fn swing(points: [Range], race: Size) -> Int {
  own = points[race]
  others = points[..race] + points[race + 1..]
  ceiling = others.map(range => range.worst).max() else own.worst
  min(own.worst, ceiling) - min(own.best, ceiling)
}

// A bunch moves its own boats, and also those behind it if its number of finishers is in doubt.
fn stakes_in(bunch: Bunch, inside: [Stake], behind: [Stake]) -> List<Stake> {
  own = inside.map(stake => {
    placing = places.place_in_bunch(bunch, stake.boat)
    if placing.surely_finished { at_most(stake, placing.worst - placing.best) } else { stake }
  })

  moved = behind.map(stake => at_most(stake, bunch.most_extra - bunch.fewest_extra))
  (own + moved).filter(stake => stake.points > 0)
}

fn at_most(stake: Stake, points: Int) -> Stake {
  Stake { ..stake, points: min(stake.points, points) }
}

fn prizes_in_reach(stakes: [Stake], scored: Series) -> List<Int> {
  List.filled_by(scored.prizes.size, at => at + 1).filter(place => {
    stakes.any(stake => scored.ranks[stake.boat].best <= place <= scored.ranks[stake.boat].worst)
  })
}
