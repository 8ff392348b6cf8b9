// Why the listed disputes decide a prize. Only its contenders' totals matter, only some races can
// move those, and each bunch that can shift a contender in such a race is listed.

part of disputes

spec fn contends_for(scored: Series, boat: Int, place: Int) -> Bool {
  0 <= boat < scored.ranks.size
    and scored.ranks[boat].best <= place <= scored.ranks[boat].worst
    and scored.ranks[boat].best != scored.ranks[boat].worst
}

spec fn are_contenders(boats: [Boat], scored: Series) -> Bool {
  every boat in 0..scored.ranks.size {
    if scored.ranks[boat].best <= scored.prizes.size
        and scored.ranks[boat].best != scored.ranks[boat].worst {
      boats.has(boat)
    }
  }
}

// The score is in doubt, and the race isn't sure to be dropped.
spec fn can_move_total(points: [Points], race: Int) -> Bool {
  0 <= race < points.size
    and points[race].best < points[race].worst
    and (points.size == 1
      or any other in 0..points.size { other != race and points[other].worst > points[race].best })
}

spec fn is_unsure(bunch: Bunch, boat: Boat) -> Bool {
  placing = place_in_bunch(bunch, boat)
  not placing.surely_finished or placing.best < placing.worst
}

// For a boat that's in the bunch or behind it.
spec fn can_shift(bunch: Bunch, boat: Boat) -> Bool {
  if bunch.holds(boat) { is_unsure(bunch, boat) } else { bunch.fewest_extra < bunch.most_extra }
}

// The race can move the boat's total, and the boat isn't in any of the bunches that are passed.
spec fn is_exposed(race: Race, at: Int, passed: Int, scored: Series, boat: Int) -> Bool {
  0 <= boat < race.placings.size
    and boat < scored.points.size
    and race.placings[boat] is not none
    and can_move_total(scored.points[boat], at)
    and every earlier, bunch in race.bunches { earlier >= passed or not bunch.holds(boat) }
}

spec fn are_staked(stakes: [Stake], race: Race, at: Int, passed: Int, scored: Series) -> Bool {
  every boat in 0..scored.ranks.size {
    every place in 1..=scored.prizes.size {
      if contends_for(scored, boat, place) and is_exposed(race, at, passed, scored, boat) {
        any stake in stakes { stake.boat == boat and stake.points > 0 }
      }
    }
  }
}

// If the bunch can shift a contender for a prize, it's listed as able to change that prize.
spec fn lists_bunch(
  disputes: [Dispute],
  race: Race,
  at: Int,
  position: Int,
  scored: Series,
) -> Bool {
  0 <= position < race.bunches.size and every boat in 0..scored.ranks.size {
    every place in 1..=scored.prizes.size {
      bunch = race.bunches[position]
      if contends_for(scored, boat, place)
          and is_exposed(race, at, position, scored, boat)
          and bunch.is_disputed()
          and can_shift(bunch, boat) {
        is_listed(disputes, at, bunch, place)
      }
    }
  }
}

spec fn lists_bunches(disputes: [Dispute], race: Race, at: Int, scored: Series) -> Bool {
  every position in 0..race.bunches.size { lists_bunch(disputes, race, at, position, scored) }
}

// Each disputed bunch is listed as able to change each prize that has a contender in doubt.
spec fn lists_whole_race(disputes: [Dispute], race: Race, at: Int, scored: Series) -> Bool {
  every boat, total in scored.totals {
    every place in 1..=scored.prizes.size {
      every bunch in race.bunches {
        if contends_for(scored, boat, place) and total.best != total.worst and bunch.is_disputed() {
          is_listed(disputes, at, bunch, place)
        }
      }
    }
  }
}

spec fn lists_race(disputes: [Dispute], race: Race, at: Int, scored: Series) -> Bool {
  if race.is_surely_sailed() {
    lists_bunches(disputes, race, at, scored)
  } else {
    lists_whole_race(disputes, race, at, scored)
  }
}

spec fn is_listed(disputes: [Dispute], at: Int, bunch: Bunch, place: Int) -> Bool {
  any dispute in disputes {
    dispute.race == at
      and dispute.bunch == bunch
      and dispute.stakes.size > 0
      and dispute.prizes.has(place)
  }
}

proof fn listed_disputes_decide(
  races: [Race],
  scored: Series,
  disputes: [Dispute],
  place: Int,
  one: [TrueFinish],
  other: [TrueFinish],
) {
  require is_scored(races, scored),
    is_settlement(one, races, scored),
    is_settlement(other, races, scored)
  require every at, race in races { lists_race(disputes, race, at, scored) }
  require 1 <= place <= scored.prizes.size, agree_on(disputes, place, one, other)
  claim have_same_winners(place, one, other, scored.ranks.size)

  boat_count = scored.ranks.size
  first = true_totals(one, boat_count)
  second = true_totals(other, boat_count)
  prove every boat in 0..boat_count {
    if contends_for(scored, boat, place) { first[boat] == second[boat] }
  } by {
    if scored.totals[boat].best != scored.totals[boat].worst {
      prove every at, race in races {
        if can_move_total(scored.points[boat], at) or not race.is_surely_sailed() {
          true_points(one[at], boat, boat_count) == true_points(other[at], boat, boat_count)
        }
      } by {
        if race.is_surely_sailed() {
          places.sure_race_has_finishers(race, one[at], boat_count)
          places.sure_race_has_finishers(race, other[at], boat_count)
          score_is_decided(race, at, scored, boat, one[at].placed(), other[at].placed())
        } else {
          whole_race_is_decided(race, boat, one[at], other[at], boat_count)
        }
      }

      total_is_decided(
        scored.points[boat],
        true_scores(one, boat, boat_count),
        true_scores(other, boat, boat_count),
      )
    }
  }

  prove every boat in 0..boat_count {
    takes_place(first, boat, place) == takes_place(second, boat, place)
  } by {
    if takes_place(first, boat, place) { contenders_decide(scored, place, boat, first, second) }
  }
}

// A boat's score is the finishers of the bunches ahead, plus its place in its own.
proof fn score_is_decided(
  race: Race,
  at: Int,
  scored: Series,
  boat: Boat,
  one: [Int],
  other: [Int],
) {
  require is_well_formed(race, scored.ranks.size), is_exposed(race, at, 0, scored, boat)
  require keeps_to(race.bunches, one, scored.ranks.size),
    keeps_to(race.bunches, other, scored.ranks.size)
  require every position, bunch in race.bunches {
    if is_exposed(race, at, position, scored, boat)
        and bunch.is_disputed()
        and can_shift(bunch, boat) {
      went_alike(bunch, one, other)
    }
  }

  claim true_score(one, boat, scored.ranks.size) == true_score(other, boat, scored.ranks.size)

  own = race.bunches.find_where(bunch => bunch.holds(boat)) else return
  prove every bunch in race.bunches[..own] { crossed(bunch, one) == crossed(bunch, other) }
  prove place_inside(race.bunches[own], one, boat) == place_inside(race.bunches[own], other, boat)
}

// If each bunch went alike, the race was sailed on both days or on neither.
proof fn whole_race_is_decided(
  race: Race,
  boat: Boat,
  first: TrueFinish,
  second: TrueFinish,
  boat_count: Size,
) {
  require is_well_formed(race, boat_count), not race.is_surely_sailed(), boat < boat_count
  require is_true_of_race(race, first, boat_count), is_true_of_race(race, second, boat_count)
  require every bunch in race.bunches {
    if bunch.is_disputed() { went_alike(bunch, first.placed(), second.placed()) }
  }

  claim true_points(first, boat, boat_count) == true_points(second, boat, boat_count)

  one = first.placed()
  other = second.placed()
  prove every bunch in race.bunches { crossed(bunch, one) == crossed(bunch, other) }

  // On each day, the race was sailed just if some bunch had a finisher.
  places.finishers_are_in_bunches(race, one, boat_count)
  places.finishers_are_in_bunches(race, other, boat_count)
  if race.bunches.find_where(bunch => bunch.holds(boat)) is some(own) {
    prove race.bunches[..own].sum(bunch => crossed(bunch, one))
      == race.bunches[..own].sum(bunch => crossed(bunch, other))
    prove place_inside(race.bunches[own], one, boat) == place_inside(race.bunches[own], other, boat)
    prove true_score(one, boat, boat_count) == true_score(other, boat, boat_count)
  }
}

// A score that's in doubt but can't move the total is the one that's dropped.
proof fn total_is_decided(points: [Points], one: [Int], other: [Int]) {
  require are_possible(points), are_scores(one, points), are_scores(other, points)
  require every at in 0..points.size {
    if can_move_total(points, at) or not points[at].surely_sailed { one[at] == other[at] }
  }

  claim net_total(one) == net_total(other)

  if range_list(0, points.size).find_where(at => one[at] != other[at]) is some(dropped) {
    prove other == one.with_item_at(dropped, other[dropped])
  } else {
    prove every at in 0..points.size {
      range_list(0, points.size)[at] == at and one[at] == other[at]
    }
  }
}

// Any boat whose total could be on either side of the winner's is a contender too.
proof fn contenders_decide(scored: Series, place: Int, winner: Int, one: [Int], other: [Int]) {
  require are_ranks(scored.ranks, scored.standings),
    are_within(one, scored.totals),
    are_within(other, scored.totals)
  require every boat, rank in scored.ranks {
    series.holds_rank(rank, boat, one) and series.holds_rank(rank, boat, other)
  }

  require every boat in 0..one.size {
    if contends_for(scored, boat, place) { one[boat] == other[boat] }
  }

  require takes_place(one, winner, place)
  claim takes_place(other, winner, place)

  if contends_for(scored, winner, place) {
    total = one[winner]

    // So each boat is on the same side of the winner on both days.
    prove every boat, range in scored.totals {
      if range.best <= total <= range.worst { one[boat] == other[boat] }
    }

    counts_agree(one, other, total)
  }
}

proof fn counts_agree(one: [Int], other: [Int], total: Int) {
  require one.size == other.size
  require every at in 0..one.size {
    (one[at] < total) == (other[at] < total) and (one[at] <= total) == (other[at] <= total)
  }

  claim one.count(each => each < total) == other.count(each => each < total)
  claim one.count(each => each <= total) == other.count(each => each <= total)

  if one.size > 0 {
    counts_agree(one[..one.size - 1], other[..other.size - 1], total)
  }
}
