// The lemmas behind the claims in day.stet.

part of day

proof fn series_is_true(races: [Race], scored: Series, truth: [TrueFinish], boat_count: Size) {
  require truth.size == races.size
  require every at, race in races {
    is_well_formed(race, boat_count)
      and is_true_of_race(race, truth[at], boat_count)
      and every placing in race.placings { is_possible(placing, boat_count) }
  }

  require any finish in truth { finishers(finish.seen, boat_count) > 0 }

  require scored.points.size == boat_count,
    scored.totals.size == boat_count,
    scored.ranks.size == boat_count
  require every boat in 0..boat_count {
    are_possible(scored.points[boat])
      and scored.points[boat].size == races.size
      and every at, race in races {
        series.covers(scored.points[boat][at], race, boat, boat_count)
      }
  }

  require every boat in 0..boat_count {
    every scores: [Int] {
      if are_scores(scores, scored.points[boat]) {
        scored.totals[boat].best <= net_total(scores) <= scored.totals[boat].worst
      }
    }
  }

  require every totals: [Int] {
    if are_within(totals, scored.totals) {
      (every boat, rank in scored.ranks { holds_rank(rank, boat, totals) })
        and every at, prize in scored.prizes { is_true_of(prize, at + 1, totals) }
    }
  }

  claim is_true_series(scored, truth, boat_count)

  prove every at, race in races {
    if race.is_surely_sailed() { finishers(truth[at].seen, boat_count) > 0 }
  } by {
    places.sure_race_has_finishers(race, truth[at], boat_count)
  }

  prove every boat in 0..boat_count {
    are_scores(true_scores(truth, boat, boat_count), scored.points[boat])
  }

  prove every boat in 0..boat_count {
    scored.totals[boat].best
      <= net_total(true_scores(truth, boat, boat_count))
      <= scored.totals[boat].worst
  }
}
