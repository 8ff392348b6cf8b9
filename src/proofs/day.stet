// The lemmas behind the claims in day.stet.

part of day

// What's known of a race that was worked out from these two lines, before it's ruled on.
spec fn is_reconciled(race: Race, a: [Written], b: [Written], entrants: [Entrant]) -> Bool {
  opaque
  boat_count = entrants.size
  is_unruled(race, boat_count)
    and (race.bunches.size == 0) == (a.size == 0 and b.size == 0)
    and (every leader in 0..boat_count {
      every follower in 0..boat_count {
        if writes_ahead(a, entrants, leader, follower)
            and writes_ahead(b, entrants, leader, follower) {
          is_before(race.bunches, leader, follower)
        }
      }
    })
    and every seen: [Int] {
      (if could_have_seen(a, entrants, seen) { is_right(race.lines.a, seen, boat_count) })
        and (if could_have_seen(b, entrants, seen) { is_right(race.lines.b, seen, boat_count) })
        and if could_have_seen(a, entrants, seen) or could_have_seen(b, entrants, seen) {
          goes_by_bunches(race, seen, boat_count)
        }
    }
}

proof fn ruled_race_is_fair(
  after: Race,
  before: Race,
  a: [Written],
  b: [Written],
  entrants: [Entrant],
  ruled: Rulings,
  number: Int,
) {
  require entrants.size <= 1 << 48, a.size > 0 or b.size > 0
  require is_reconciled(before, a, b, entrants), is_ruled_by(after, before, ruled, number)
  claim is_fair(after, a, b, entrants, ruled, number)
  claim if after.is_struck_out() { is_ruled_out(a, b, entrants, ruled, number) }

  boat_count = entrants.size
  rulings.struck_out_by_rulings(after, before, ruled, number)
  places.ruled_race_is_well_formed(after, before, boat_count)
  prove every leader in 0..boat_count {
    every follower in 0..boat_count {
      if is_before(before.bunches, leader, follower) { keeps_ahead(after, leader, follower) }
    }
  } by {
    if is_before(before.bunches, leader, follower) {
      places.ruled_race_keeps_order(after, before, boat_count, leader, follower)
    }
  }

  prove every finish: TrueFinish {
    if could_be_true(finish, a, b, entrants, ruled, number) {
      is_true_of_race(after, finish, boat_count)
        and if after.is_struck_out() { finishers(finish.seen, boat_count) == 0 }
    }
  } by {
    if could_be_true(finish, a, b, entrants, ruled, number) {
      prove goes_by_bunches(before, finish.seen, boat_count)
      prove finish.disqualified == after.disqualified
      prove places.follows_from(after, before, boat_count)
      rulings.true_rulings_are_borne_out(after, before, ruled, number, finish)
      places.ruled_race_is_true(after, before, finish, boat_count)
    }
  }
}

proof fn series_is_true(races: [Race], scored: Series, truth: [TrueFinish], boat_count: Size) {
  require truth.size == races.size
  require every at, race in races {
    is_well_formed(race, boat_count)
      and is_true_of_race(race, truth[at], boat_count)
      and every placing in race.placings { is_possible(placing, boat_count) }
  }

  require any finish in truth { finishers(finish.seen, boat_count) > 0 }

  require scored.points.size == boat_count,
    scored.totals.size == boat_count,
    scored.ranks.size == boat_count
  require every boat in 0..boat_count {
    are_possible(scored.points[boat])
      and scored.points[boat].size == races.size
      and every at, race in races {
        series.covers(scored.points[boat][at], race, boat, boat_count)
      }
  }

  require every boat in 0..boat_count {
    every scores: [Int] {
      if are_scores(scores, scored.points[boat]) {
        scored.totals[boat].best <= net_total(scores) <= scored.totals[boat].worst
      }
    }
  }

  require every totals: [Int] {
    if are_within(totals, scored.totals) {
      (every boat, rank in scored.ranks { holds_rank(rank, boat, totals) })
        and every at, prize in scored.prizes { is_true_of(prize, at + 1, totals) }
    }
  }

  claim is_true_series(scored, truth, boat_count)

  prove every at, race in races {
    if race.is_surely_sailed() { finishers(truth[at].seen, boat_count) > 0 }
  } by {
    places.sure_race_has_finishers(race, truth[at], boat_count)
  }

  prove every boat in 0..boat_count {
    are_scores(true_scores(truth, boat, boat_count), scored.points[boat])
  }

  prove every boat in 0..boat_count {
    scored.totals[boat].best
      <= net_total(true_scores(truth, boat, boat_count))
      <= scored.totals[boat].worst
  }
}
