// Finds the bunches that are in doubt, and puts them in the order in which to settle them.

part proofs/disputes, proofs/tie_breaks

import ./arrivals { Arrival, arrival_in, surely_beats }
import ./bunches { Bunch }
import ./numbers { Boat, every_boat }
import ./outcomes { TrueFinish, crossed, is_true_of_race, keeps_to, place_inside, true_score }
import ./places { Race, is_well_formed, place_in_bunch }
import ./series {
  Points, Range, Series, are_possible, are_ranks, are_scores, true_points, net_total, takes_place,
  true_ranking, true_scores, true_totals,
}
import ./ties { LastFinish, wins_tie_break }

// A dispute can move this boat's total by up to this many points.
pub data Stake { boat: Boat, points: Int }

pub data Dispute {
  race_index: Size,  // A position in the list of races.
  bunch: Bunch,
  places: Range,
  stakes: List<Stake>,     // Only for boats whose prize is in doubt.
  tie_breaks: List<Boat>,  // Such boats whose tie-break with another it could decide.
  prizes: List<Int>,       // The prizes that it could change, highest first.
}

pub fn Dispute.can_wait(self) -> Bool { @stakes.is_empty() and @tie_breaks.is_empty() }

// A boat whose prize is in doubt, in a race that its tie-break could go back to.
data Rival { boat: Boat, arrival: Arrival? }

// The same boats of the bunch finished, in the same order.
pub spec fn went_alike(bunch: Bunch, one: [Int], other: [Int]) -> Bool {
  crossed(bunch, one) == crossed(bunch, other) and every boat: Boat {
    if bunch.holds(boat) {
      place_inside(bunch, one, boat) == place_inside(bunch, other, boat)
    }
  }
}

// The two days agree on each dispute that's said to be able to change this prize.
pub spec fn agree_on(
  disputes: [Dispute],
  place: Int,
  one: [TrueFinish],
  other: [TrueFinish],
) -> Bool {
  every dispute in disputes {
    if not dispute.can_wait() and dispute.prizes.has(place) {
      dispute.race_index < one.size
        and dispute.race_index < other.size
        and went_alike(
          dispute.bunch,
          one[dispute.race_index].placed(),
          other[dispute.race_index].placed(),
        )
    }
  }
}

// The same boat wins the place on both days, or the same boats tie for it.
pub spec fn have_same_winners(
  place: Int,
  one: [TrueFinish],
  other: [TrueFinish],
  boat_count: Int,
) -> Bool {
  every boat in 0..boat_count {
    takes_place(true_ranking(one, boat_count), boat, place)
      == takes_place(true_ranking(other, boat_count), boat, place)
  }
}

// In `truth`, each bunch crossed in some way that it allows for, so the scores are in range.
pub spec fn is_possible_day(truth: [TrueFinish], races: [Race], scored: Series) -> Bool {
  boat_count = scored.ranks.size
  truth.size == races.size
    and series.is_true_series(scored, truth, boat_count)
    and every at, race in races { is_true_of_race(race, truth[at], boat_count) }
}

pub spec fn is_scored(races: [Race], scored: Series) -> Bool {
  are_ranks(scored.ranks, scored.standings)
    and series.has_standings(scored, races)
    and (every race in races {
      is_well_formed(race, scored.ranks.size)
        and every placing in race.placings { places.is_possible(placing, scored.ranks.size) }
    })
    and every boat, points in scored.points {
      are_possible(points)
        and points.size == races.size
        and every at, race in races { series.covers(points[at], race, boat, scored.ranks.size) }
    }
}

// The dispute over the highest prize comes first, and then the one with the most points at stake.
pub fn find(races: [Race], scored: Series) -> List<Dispute> {
  // The disputes that are said to bear on a prize decide it, however the others are settled.
  claim every place in 1..=scored.prizes.size {
    every one: [TrueFinish] {
      every other: [TrueFinish] {
        if is_scored(races, scored)
            and is_possible_day(one, races, scored)
            and is_possible_day(other, races, scored)
            and agree_on(result, place, one, other) {
          have_same_winners(place, one, other, scored.ranks.size)
        }
      }
    }
  } by {
    if is_scored(races, scored)
        and is_possible_day(one, races, scored)
        and is_possible_day(other, races, scored)
        and agree_on(result, place, one, other) {
      listed_disputes_decide(races, scored, result, place, one, other)
    }
  }

  contenders = every_boat(scored.ranks.size).filter(boat => is_contender(scored, boat))
  var found = List<Dispute>()
  for at, race in races {
    invariant every earlier in 0..at { lists_race(found, races[earlier], earlier, scored) }
    invariant every earlier in 0..at { lists_tie_breaks(found, races[earlier], earlier, scored) }

    found.append(
      if race.is_surely_sailed() {
        find_in_race(race, at, contenders, scored)
      } else {
        find_in_unsure_race(race, at, contenders, scored)
      }
    )
  }

  ranked = found.sorted_by(dispute => {
    (dispute.can_wait(), dispute.prizes.first_items(1), -dispute.stakes.sum(stake => stake.points))
  })

  ranked
}

// Any other boat has the same rank whatever happens, or is always beaten by enough boats to take
// all the prizes. So its total has no bearing on them.
fn is_contender(scored: Series, boat: Boat) -> Bool {
  scored.ranks[boat].best <= scored.prizes.size and not scored.ranks[boat].is_exact()
}

fn find_in_race(race: Race, at: Size, contenders: [Boat], scored: Series) -> List<Dispute> {
  claim if are_contenders(contenders, scored) { lists_bunches(result, race, at, scored) }
  claim if are_contenders(contenders, scored) { lists_tie_breaks(result, race, at, scored) }

  // The contenders that this race can move, and that aren't in a bunch that has been passed.
  var behind = contenders
    .filter(boat => race.placings[boat] is not none)
    .map(boat => Stake { boat, points: swing(scored.points[boat], at) })
  rivals = rivals_in(race, at, contenders, scored)
  var found = List<Dispute>(), fewest_ahead = 0, most_ahead = 0
  for passed, bunch in race.bunches {
    invariant if are_contenders(contenders, scored) {
      are_staked(behind, race, at, passed, scored)
        and every earlier in 0..passed { lists_bunch(found, race, at, earlier, scored) }
    }

    invariant if are_contenders(contenders, scored) {
      every earlier in 0..passed {
        lists_tie_break(found, race, at, race.bunches[earlier], scored)
      }
    }

    boats = Set.of(bunch.boats())
    spec staked = behind
    prove every boat: Boat { boats.has(boat) == bunch.holds(boat) }
    inside = behind.filter(stake => boats.has(stake.boat))
    behind.retain(stake => not boats.has(stake.boat))

    if bunch.is_disputed() {
      stakes = stakes_in(bunch, inside, behind)
      prove every stake in staked {
        if stake.points > 0 and can_shift(bunch, stake.boat) {
          any each in stakes { each.boat == stake.boat }
        }
      }

      span = Range { best: fewest_ahead + 1, worst: most_ahead + bunch.most_finishers() }
      found.push(dispute_over(at, bunch, span, stakes, rivals, scored))
    }

    fewest_ahead += bunch.fewest_finishers()
    most_ahead += bunch.most_finishers()
  }

  found
}

// Without this race, each boat would drop another. So it moves even the boats that weren't in it.
fn find_in_unsure_race(race: Race, at: Size, contenders: [Boat], scored: Series) -> List<Dispute> {
  claim if are_contenders(contenders, scored) { lists_whole_race(result, race, at, scored) }
  claim if are_contenders(contenders, scored) { lists_tie_breaks(result, race, at, scored) }

  stakes = contenders.filter(boat => not scored.totals[boat].is_exact()).map(boat => {
    total = scored.totals[boat]
    Stake { boat, points: min(total.worst - total.best, most_counted(scored.points[boat], at)) }
  })

  rivals = rivals_in(race, at, contenders, scored)
  race.bunches.filter(bunch => bunch.is_disputed()).map(bunch => {
    span = Range { best: 1, worst: bunch.most_finishers() }
    dispute_over(at, bunch, span, stakes, rivals, scored)
  })
}

fn dispute_over(
  at: Size,
  bunch: Bunch,
  span: Range,
  stakes: [Stake],
  rivals: [Rival],
  scored: Series,
) -> Dispute {
  claim result.race_index == at and result.bunch == bunch and result.stakes == stakes
  claim every stake in stakes {
    every place in 1..=scored.prizes.size {
      if contends_for(scored, stake.boat, place) { result.prizes.has(place) }
    }
  }

  claim covers_tie_breaks(result, rivals, scored)

  tie_breaks = tie_breaks_in(bunch, rivals, scored)
  prizes = prizes_in_reach(stakes, tie_breaks, scored)
  Dispute { race_index: at, bunch, places: span, stakes, tie_breaks, prizes }
}

// The most that one race can move a boat's total.
fn swing(points: [Points], race_index: Size) -> Int {
  claim if can_move_total(points, race_index) { result > 0 }

  own = points[race_index]
  ceiling = most_counted(points, race_index)
  min(own.worst, ceiling) - min(own.best, ceiling)
}

// Points above the worst that a boat could have in another race don't count, since this race would
// then be dropped.
fn most_counted(points: [Points], race_index: Size) -> Int {
  others = points[..race_index] + points[race_index + 1..]
  others.map(each => each.worst).max() else points[race_index].worst
}

// A bunch moves its own boats, and also those behind it if its number of finishers is in doubt.
fn stakes_in(bunch: Bunch, inside: [Stake], behind: [Stake]) -> List<Stake> {
  claim every stake in inside {
    if stake.points > 0 and is_unsure(bunch, stake.boat) {
      any each in result { each.boat == stake.boat }
    }
  }

  claim every stake in behind {
    if stake.points > 0 and bunch.fewest_extra < bunch.most_extra {
      any each in result { each.boat == stake.boat }
    }
  }

  own = inside.map(stake => {
    placing = place_in_bunch(bunch, stake.boat)
    if placing.surely_finished { at_most(stake, placing.worst - placing.best) } else { stake }
  })

  moved = behind.map(stake => at_most(stake, bunch.most_extra - bunch.fewest_extra))
  (own + moved).filter(stake => stake.points > 0)
}

fn at_most(stake: Stake, points: Int) -> Stake {
  Stake { ..stake, points: min(stake.points, points) }
}

fn rivals_in(race: Race, at: Size, contenders: [Boat], scored: Series) -> List<Rival> {
  claim if are_contenders(contenders, scored) { are_rivals(result, race, at, scored) }

  contenders
    .filter(boat => scored.standings[boat].last.could_go_back_to(at))
    .map(boat => Rival { boat, arrival: arrival_in(race, boat) })
}

// A tie-break counts even a dropped race, and may be needed once other disputes are settled.
fn tie_breaks_in(bunch: Bunch, rivals: [Rival], scored: Series) -> List<Boat> {
  claim every one in rivals {
    every other in rivals {
      if is_at_stake(bunch, one, other, scored) { result.has(one.boat) and result.has(other.boat) }
    }
  }

  inside = rivals.filter(rival => bunch.has(rival.boat))
  decided = rivals.filter(own => {
    others = if bunch.has(own.boat) { rivals } else { inside[..] }
    others.any(other => has_open_tie_break(own, other, scored) and could_reorder(bunch, own, other))
  })

  decided.map(rival => rival.boat)
}

// The two could end up level on points, and neither is sure to win the tie-break then.
fn has_open_tie_break(one: Rival, other: Rival, scored: Series) -> Bool {
  first = scored.standings[one.boat]
  second = scored.standings[other.boat]
  one.boat != other.boat
    and first.total.best <= second.total.worst
    and second.total.best <= first.total.worst
    and not (first.last.beats(second.last) or second.last.beats(first.last))
}

// The bunch has a say in which of the two scores better if it has both, or has one that may not
// have finished.
fn could_reorder(bunch: Bunch, one: Rival, other: Rival) -> Bool {
  if surely_beats(one.arrival, other.arrival) or surely_beats(other.arrival, one.arrival) {
    return false
  }

  (bunch.has(one.boat) and bunch.has(other.boat)) or may_miss(bunch, one) or may_miss(bunch, other)
}

fn may_miss(bunch: Bunch, rival: Rival) -> Bool {
  rival.arrival is some(found) and not found.surely_finished and bunch.has(rival.boat)
}

// It takes two boats that could each win a prize for a tie-break to change it.
fn prizes_in_reach(stakes: [Stake], tie_breaks: [Boat], scored: Series) -> List<Int> {
  claim every stake in stakes {
    every place in 1..=scored.prizes.size {
      if contends_for(scored, stake.boat, place) { result.has(place) }
    }
  }

  claim every one in tie_breaks {
    every other in tie_breaks {
      every place in 1..=scored.prizes.size {
        if one != other
            and contends_for(scored, one, place)
            and contends_for(scored, other, place) {
          result.has(place)
        }
      }
    }
  }

  List.filled_by(scored.prizes.size, at => at + 1).filter(place => {
    stakes.any(stake => scored.ranks[stake.boat].has(place))
      or tie_breaks.count(boat => scored.ranks[boat].has(place)) >= 2
  })
}
