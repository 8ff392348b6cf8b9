// Why the listed disputes decide a prize. Only the order of its contenders matters, only some races
// can move their totals, and each bunch that can shift a contender in such a race is listed.

part of disputes

spec fn contends_for(scored: Series, boat: Int, place: Int) -> Bool {
  0 <= boat < scored.ranks.size
    and scored.ranks[boat].best <= place <= scored.ranks[boat].worst
    and scored.ranks[boat].best != scored.ranks[boat].worst
}

spec fn are_contenders(boats: [Boat], scored: Series) -> Bool {
  every boat in 0..scored.ranks.size {
    if scored.ranks[boat].best <= scored.prizes.size
        and scored.ranks[boat].best != scored.ranks[boat].worst {
      boats.has(boat)
    }
  }
}

// The score is in doubt, and the race isn't sure to be dropped.
spec fn can_move_total(points: [Points], race_index: Int) -> Bool {
  0 <= race_index < points.size
    and points[race_index].best < points[race_index].worst
    and (points.size == 1 or any other in 0..points.size {
      other != race_index and points[other].worst > points[race_index].best
    })
}

spec fn is_unsure(bunch: Bunch, boat: Boat) -> Bool {
  placing = place_in_bunch(bunch, boat)
  not placing.surely_finished or placing.best < placing.worst
}

// For a boat that's in the bunch or behind it.
spec fn can_shift(bunch: Bunch, boat: Boat) -> Bool {
  if bunch.holds(boat) { is_unsure(bunch, boat) } else { bunch.fewest_extra < bunch.most_extra }
}

// The race can move the boat's total, and the boat isn't in any of the bunches that are passed.
spec fn is_exposed(race: Race, at: Int, passed: Int, scored: Series, boat: Int) -> Bool {
  0 <= boat < race.placings.size
    and boat < scored.points.size
    and race.placings[boat] is not none
    and can_move_total(scored.points[boat], at)
    and every earlier, bunch in race.bunches { earlier >= passed or not bunch.holds(boat) }
}

spec fn are_staked(stakes: [Stake], race: Race, at: Int, passed: Int, scored: Series) -> Bool {
  every boat in 0..scored.ranks.size {
    every place in 1..=scored.prizes.size {
      if contends_for(scored, boat, place) and is_exposed(race, at, passed, scored, boat) {
        any stake in stakes { stake.boat == boat and stake.points > 0 }
      }
    }
  }
}

// If the bunch can shift a contender for a prize, it's listed as able to change that prize.
spec fn lists_bunch(
  disputes: [Dispute],
  race: Race,
  at: Int,
  position: Int,
  scored: Series,
) -> Bool {
  0 <= position < race.bunches.size and every boat in 0..scored.ranks.size {
    every place in 1..=scored.prizes.size {
      bunch = race.bunches[position]
      if contends_for(scored, boat, place)
          and is_exposed(race, at, position, scored, boat)
          and bunch.is_disputed()
          and can_shift(bunch, boat) {
        is_listed(disputes, at, bunch, place)
      }
    }
  }
}

spec fn lists_bunches(disputes: [Dispute], race: Race, at: Int, scored: Series) -> Bool {
  every position in 0..race.bunches.size { lists_bunch(disputes, race, at, position, scored) }
}

// Each disputed bunch is listed as able to change each prize that has a contender in doubt.
spec fn lists_whole_race(disputes: [Dispute], race: Race, at: Int, scored: Series) -> Bool {
  every boat, total in scored.totals {
    every place in 1..=scored.prizes.size {
      every bunch in race.bunches {
        if contends_for(scored, boat, place) and total.best != total.worst and bunch.is_disputed() {
          is_listed(disputes, at, bunch, place)
        }
      }
    }
  }
}

spec fn lists_race(disputes: [Dispute], race: Race, at: Int, scored: Series) -> Bool {
  if race.is_surely_sailed() {
    lists_bunches(disputes, race, at, scored)
  } else {
    lists_whole_race(disputes, race, at, scored)
  }
}

spec fn is_listed(disputes: [Dispute], at: Int, bunch: Bunch, place: Int) -> Bool {
  any dispute in disputes {
    dispute.race_index == at
      and dispute.bunch == bunch
      and not dispute.can_wait()
      and dispute.prizes.has(place)
  }
}

proof fn listed_disputes_decide(
  races: [Race],
  scored: Series,
  disputes: [Dispute],
  place: Int,
  one: [TrueFinish],
  other: [TrueFinish],
) {
  require is_scored(races, scored),
    is_possible_day(one, races, scored),
    is_possible_day(other, races, scored)
  require every at, race in races { lists_race(disputes, race, at, scored) }
  require every at, race in races { lists_tie_breaks(disputes, race, at, scored) }
  require 1 <= place <= scored.prizes.size, agree_on(disputes, place, one, other)
  claim have_same_winners(place, one, other, scored.ranks.size)

  boat_count = scored.ranks.size
  first = true_ranking(one, boat_count)
  second = true_ranking(other, boat_count)
  totals_are_decided(races, scored, disputes, place, one, other)
  prove every boat in 0..boat_count {
    every rival in 0..boat_count {
      if contends_for(scored, boat, place) and contends_for(scored, rival, place) {
        (first[boat] < first[rival]) == (second[boat] < second[rival])
      }
    }
  } by {
    order_is_decided(races, scored, disputes, place, one, other, boat, rival)
  }

  prove every boat in 0..boat_count {
    takes_place(first, boat, place) == takes_place(second, boat, place)
  } by {
    if takes_place(first, boat, place) { contenders_decide(scored, place, boat, first, second) }
    if takes_place(second, boat, place) { contenders_decide(scored, place, boat, second, first) }
  }
}

proof fn totals_are_decided(
  races: [Race],
  scored: Series,
  disputes: [Dispute],
  place: Int,
  one: [TrueFinish],
  other: [TrueFinish],
) {
  require is_scored(races, scored),
    is_possible_day(one, races, scored),
    is_possible_day(other, races, scored)
  require every at, race in races { lists_race(disputes, race, at, scored) }
  require 1 <= place <= scored.prizes.size, agree_on(disputes, place, one, other)
  claim every boat in 0..scored.ranks.size {
    if contends_for(scored, boat, place) {
      true_totals(one, scored.ranks.size)[boat] == true_totals(other, scored.ranks.size)[boat]
    }
  }

  boat_count = scored.ranks.size
  first = true_totals(one, boat_count)
  second = true_totals(other, boat_count)
  prove every boat in 0..boat_count {
    if contends_for(scored, boat, place) { first[boat] == second[boat] }
  } by {
    if scored.totals[boat].best != scored.totals[boat].worst {
      prove every at, race in races {
        if can_move_total(scored.points[boat], at) or not race.is_surely_sailed() {
          true_points(one[at], boat, boat_count) == true_points(other[at], boat, boat_count)
        }
      } by {
        if race.is_surely_sailed() {
          outcomes.sure_race_has_finishers(race, one[at], boat_count)
          outcomes.sure_race_has_finishers(race, other[at], boat_count)
          score_is_decided(race, at, scored, boat, one[at].placed(), other[at].placed())
        } else {
          whole_race_is_decided(race, boat, one[at], other[at], boat_count)
        }
      }

      total_is_decided(
        scored.points[boat],
        true_scores(one, boat, boat_count),
        true_scores(other, boat, boat_count),
      )
    }
  }
}

// A boat's score is the finishers of the bunches ahead, plus its place in its own.
proof fn score_is_decided(
  race: Race,
  at: Int,
  scored: Series,
  boat: Boat,
  one: [Int],
  other: [Int],
) {
  require is_well_formed(race, scored.ranks.size), is_exposed(race, at, 0, scored, boat)
  require keeps_to(race.bunches, one, scored.ranks.size),
    keeps_to(race.bunches, other, scored.ranks.size)
  require every position, bunch in race.bunches {
    if is_exposed(race, at, position, scored, boat)
        and bunch.is_disputed()
        and can_shift(bunch, boat) {
      went_alike(bunch, one, other)
    }
  }

  claim true_score(one, boat, scored.ranks.size) == true_score(other, boat, scored.ranks.size)

  own = race.bunches.find_where(bunch => bunch.holds(boat)) else return
  prove every bunch in race.bunches[..own] { crossed(bunch, one) == crossed(bunch, other) }
  prove place_inside(race.bunches[own], one, boat) == place_inside(race.bunches[own], other, boat)
}

// If each bunch went alike, the race was sailed on both days or on neither.
proof fn whole_race_is_decided(
  race: Race,
  boat: Boat,
  first: TrueFinish,
  second: TrueFinish,
  boat_count: Size,
) {
  require is_well_formed(race, boat_count), not race.is_surely_sailed(), boat < boat_count
  require is_true_of_race(race, first, boat_count), is_true_of_race(race, second, boat_count)
  require every bunch in race.bunches {
    if bunch.is_disputed() { went_alike(bunch, first.placed(), second.placed()) }
  }

  claim true_points(first, boat, boat_count) == true_points(second, boat, boat_count)

  one = first.placed()
  other = second.placed()
  prove every bunch in race.bunches { crossed(bunch, one) == crossed(bunch, other) }

  // On each day, the race was sailed just if some bunch had a finisher.
  outcomes.finishers_are_in_bunches(race, one, boat_count)
  outcomes.finishers_are_in_bunches(race, other, boat_count)
  if race.bunches.find_where(bunch => bunch.holds(boat)) is some(own) {
    prove race.bunches[..own].sum(bunch => crossed(bunch, one))
      == race.bunches[..own].sum(bunch => crossed(bunch, other))
    prove place_inside(race.bunches[own], one, boat) == place_inside(race.bunches[own], other, boat)
    prove true_score(one, boat, boat_count) == true_score(other, boat, boat_count)
  }
}

// A score that's in doubt but can't move the total is the one that's dropped.
proof fn total_is_decided(points: [Points], one: [Int], other: [Int]) {
  require are_possible(points), are_scores(one, points), are_scores(other, points)
  require every at in 0..points.size {
    if can_move_total(points, at) or not points[at].surely_sailed { one[at] == other[at] }
  }

  claim net_total(one) == net_total(other)

  if range_list(0, points.size).find_where(at => one[at] != other[at]) is some(dropped) {
    prove other == one.with_item_at(dropped, other[dropped])
  } else {
    prove every at in 0..points.size {
      range_list(0, points.size)[at] == at and one[at] == other[at]
    }
  }
}

// Any other boat is above whoever takes the place on both days, or below on both.
proof fn contenders_decide(scored: Series, place: Int, winner: Int, one: [Int], other: [Int]) {
  require one.size == scored.ranks.size, other.size == scored.ranks.size
  require every boat, rank in scored.ranks {
    series.holds_rank(rank, boat, one) and series.holds_rank(rank, boat, other)
  }

  require every boat in 0..one.size {
    every rival in 0..one.size {
      if contends_for(scored, boat, place) and contends_for(scored, rival, place) {
        (one[boat] < one[rival]) == (other[boat] < other[rival])
      }
    }
  }

  require takes_place(one, winner, place)
  claim takes_place(other, winner, place)

  if not contends_for(scored, winner, place) { return }
  prove every boat, rank in scored.ranks { rank.best != place or rank.worst != place } by {
    side_of_holder(one, rank, boat, winner, place)
  }

  place_is_taken(other, place)
  prove every holder in 0..other.size {
    if takes_place(other, holder, place) { other[holder] == other[winner] }
  } by {
    prove contends_for(scored, holder, place)
    won = one[winner]
    held = other[holder]
    prove every boat, rank in scored.ranks {
      (if rank.worst < place { one[boat] < won and other[boat] < held })
        and if rank.best > place { one[boat] > won and other[boat] > held }
    } by {
      side_of_holder(one, rank, boat, winner, place)
      side_of_holder(other, rank, boat, holder, place)
    }

    if held < other[winner] {
      series.counts_no_more(other, each => each <= held, one, each => each < won)
    } else if held > other[winner] {
      series.counts_no_more(one, each => each <= won, other, each => each < held)
    }
  }
}

// A boat's ranks tell which side it's on of the boat that takes a place.
proof fn side_of_holder(ranking: [Int], rank: Range, boat: Int, holder: Int, place: Int) {
  require series.holds_rank(rank, boat, ranking), takes_place(ranking, holder, place)
  claim if rank.worst < place { ranking[boat] < ranking[holder] }
  claim if rank.best > place { ranking[boat] > ranking[holder] }
  claim if rank.best == place == rank.worst { boat == holder }

  if rank.best == place == rank.worst { series.holders_are_level(ranking, boat, holder, place) }
}

// If the worst boats don't take the place, it's taken among the rest.
proof fn place_is_taken(ranking: [Int], place: Int) {
  require 1 <= place <= ranking.size
  claim any boat in 0..ranking.size { takes_place(ranking, boat, place) }
  decreases ranking.size

  worst = series.worst_of(ranking)
  last = ranking.find(worst) else return
  if takes_place(ranking, last, place) { return }
  prove ranking.count(each => each <= worst) == ranking.size
  rest = ranking.filter(each => each < worst)
  prove place <= rest.size < ranking.size
  place_is_taken(rest, place)
  prove every at in 0..rest.size {
    if takes_place(rest, at, place) {
      any boat in 0..ranking.size { takes_place(ranking, boat, place) }
    }
  } by {
    held = rest[at]
    prove held < worst and ranking.has(held)
    prove rest.count(each => each < held) == ranking.count(each => each < held)
    prove rest.count(each => each <= held) == ranking.count(each => each <= held)
    if ranking.find(held) is some(boat) { prove takes_place(ranking, boat, place) }
  }
}
