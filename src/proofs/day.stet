// The lemmas behind the claims in day.stet.

part of day

proof fn series_is_true(races: [Race], scored: Series, truth: [List<Int>], boat_count: Size) {
  require truth.size == races.size
  require every at, race in races {
    race.placings.size == boat_count and every boat, placing in race.placings {
      is_possible(placing, boat_count) and holds_true_place(placing, boat, truth[at], boat_count)
    }
  }

  require scored.points.size == boat_count,
    scored.totals.size == boat_count,
    scored.ranks.size == boat_count
  require every boat in 0..boat_count {
    scored.points[boat].size == races.size and every at, race in races {
      series.covers(scored.points[boat][at], race.placings[boat], boat_count)
    }
  }

  require every boat in 0..boat_count {
    every scores: [Int] {
      if are_within(scores, scored.points[boat]) {
        scored.totals[boat].best <= net_total(scores) <= scored.totals[boat].worst
      }
    }
  }

  require every totals: [Int] {
    if are_within(totals, scored.totals) {
      (every boat, rank in scored.ranks { holds_rank(rank, boat, totals) })
        and every at, prize in scored.prizes { is_true_of(prize, at + 1, totals) }
    }
  }

  claim is_true_series(scored, truth, boat_count)

  prove every boat in 0..boat_count {
    are_within(true_scores(truth, boat, boat_count), scored.points[boat])
  }

  prove every boat in 0..boat_count {
    scored.totals[boat].best
      <= net_total(true_scores(truth, boat, boat_count))
      <= scored.totals[boat].worst
  }
}
