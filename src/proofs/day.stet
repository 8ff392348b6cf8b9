// The lemmas behind the claims in day.stet.

part of day

// What's known of a race that was worked out from these two lines, before it's ruled on.
spec fn is_reconciled(race: Race, a: [Written], b: [Written], entrants: [Entrant]) -> Bool {
  opaque
  boat_count = entrants.size
  is_unruled(race, boat_count)
    and (race.bunches.size == 0) == (a.size == 0 and b.size == 0)
    and (every leader in 0..boat_count {
      every follower in 0..boat_count {
        if writes_ahead(a, entrants, leader, follower)
            and writes_ahead(b, entrants, leader, follower) {
          is_before(race.bunches, leader, follower)
        }
      }
    })
    and every seen: [Int] {
      (if could_have_seen(a, entrants, seen) { is_right(race.lines.a, seen, boat_count) })
        and (if could_have_seen(b, entrants, seen) { is_right(race.lines.b, seen, boat_count) })
        and if could_have_seen(a, entrants, seen) or could_have_seen(b, entrants, seen) {
          goes_by_bunches(race, seen, boat_count)
        }
    }
}

spec fn are_reconciled(
  races: [Race],
  race_numbers: [Int],
  a: Sheet,
  b: Sheet,
  entrants: [Entrant],
) -> Bool {
  races.size == race_numbers.size and every at, number in race_numbers {
    is_reconciled(races[at], line_on(a, number), line_on(b, number), entrants)
  }
}

proof fn kept_races_are_fair(
  race_numbers: [Int],
  races: [Race],
  on_sheets: [Int],
  unruled: [Race],
  a: Sheet,
  b: Sheet,
  entrants: [Entrant],
  ruled: Rulings,
) {
  require entrants.size <= 1 << 48,
    are_sailed(on_sheets, a, b),
    are_reconciled(unruled, on_sheets, a, b, entrants)
  require are_kept(race_numbers, races, on_sheets, unruled, ruled, on_sheets.size)
  claim every at, number in race_numbers { is_fair(races[at], a, b, entrants, ruled, number) }
  claim are_scored(race_numbers, a, b, entrants, ruled)

  prove every at, number in on_sheets {
    every race: Race {
      if is_ruled_by(race, unruled[at], ruled, number) {
        is_fair(race, a, b, entrants, ruled, number)
          and if race.is_struck_out() { is_ruled_out(a, b, entrants, ruled, number) }
      }
    }
  } by {
    if is_ruled_by(race, unruled[at], ruled, number) {
      // The race has a boat on a sheet, so it takes a ruling to strike it out.
      prove line_on(a, number).size > 0 or line_on(b, number).size > 0

      ruled_race_is_fair(race, unruled[at], a, b, entrants, ruled, number)
    }
  }
}

proof fn ruled_race_is_fair(
  after: Race,
  before: Race,
  a: Sheet,
  b: Sheet,
  entrants: [Entrant],
  ruled: Rulings,
  number: Int,
) {
  require entrants.size <= 1 << 48, line_on(a, number).size > 0 or line_on(b, number).size > 0
  require is_reconciled(before, line_on(a, number), line_on(b, number), entrants),
    is_ruled_by(after, before, ruled, number)
  claim is_fair(after, a, b, entrants, ruled, number)
  claim if after.is_struck_out() { is_ruled_out(a, b, entrants, ruled, number) }

  boat_count = entrants.size
  if after.is_struck_out() { prove after.bunches[0].ruled_order is not none }
  ruled_races.ruled_race_is_well_formed(after, before, boat_count)
  prove every leader in 0..boat_count {
    every follower in 0..boat_count {
      if is_before(before.bunches, leader, follower) { keeps_ahead(after, leader, follower) }
    }
  } by {
    if is_before(before.bunches, leader, follower) {
      ruled_races.ruled_race_keeps_order(after, before, boat_count, leader, follower)
    }
  }

  prove every finish: TrueFinish {
    if could_be_true(finish, a, b, entrants, ruled, number) {
      is_true_of_race(after, finish, boat_count)
        and if after.is_struck_out() { finishers(finish.seen, boat_count) == 0 }
    }
  } by {
    if could_be_true(finish, a, b, entrants, ruled, number) {
      rulings.true_rulings_are_borne_out(after, before, ruled, number, finish)
      ruled_races.ruled_race_is_true(after, before, finish, boat_count)
    }
  }
}

proof fn series_is_true(races: [Race], scored: Series, truth: [TrueFinish], boat_count: Size) {
  require truth.size == races.size
  require every at, race in races {
    is_well_formed(race, boat_count)
      and is_true_of_race(race, truth[at], boat_count)
      and every placing in race.placings { is_possible(placing, boat_count) }
  }

  require any finish in truth { finishers(finish.seen, boat_count) > 0 }

  require scored.points.size == boat_count,
    scored.totals.size == boat_count,
    scored.ranks.size == boat_count
  require every boat in 0..boat_count {
    are_possible(scored.points[boat])
      and scored.points[boat].size == races.size
      and every at, race in races {
        series.covers(scored.points[boat][at], race, boat, boat_count)
      }
  }

  require every boat in 0..boat_count {
    every scores: [Int] {
      if are_scores(scores, scored.points[boat]) {
        scored.totals[boat].best <= net_total(scores) <= scored.totals[boat].worst
      }
    }
  }

  require series.has_standings(scored, races)
  require every ranking: [Int] {
    if series.could_rank(ranking, scored.standings) {
      (every boat, rank in scored.ranks { holds_rank(rank, boat, ranking) })
        and every at, prize in scored.prizes { is_true_of(prize, at + 1, ranking) }
    }
  }

  claim is_true_series(scored, truth, boat_count)

  prove every at, race in races {
    if race.is_surely_sailed() { finishers(truth[at].seen, boat_count) > 0 }
  } by {
    outcomes.sure_race_has_finishers(race, truth[at], boat_count)
  }

  prove every boat in 0..boat_count {
    are_scores(true_scores(truth, boat, boat_count), scored.points[boat])
  }

  prove every boat in 0..boat_count {
    scored.totals[boat].best
      <= net_total(true_scores(truth, boat, boat_count))
      <= scored.totals[boat].worst
  }

  series.true_ranking_is_possible(races, scored, truth, boat_count)
}

spec fn has_possible_races(day: Day, boat_count: Size) -> Bool {
  day.races.size == day.race_numbers.size
    and is_rising(day.race_numbers)
    and ties.are_placed(day.races, boat_count)
    and every race in day.races {
      race.placings.size == boat_count
        and every placing in race.placings { is_possible(placing, boat_count) }
    }
}

spec fn has_fair_races(day: Day) -> Bool {
  day.races.size == day.race_numbers.size and every at, number in day.race_numbers {
    is_fair(day.races[at], day.a.sheet, day.b.sheet, day.entrants, day.rulings, number)
  }
}

proof fn fair_races_are_possible(day: Day, boat_count: Size) {
  require has_fair_races(day), day.entrants.size == boat_count
  require every at in 1..day.race_numbers.size { day.race_numbers[at - 1] < day.race_numbers[at] }
  claim has_possible_races(day, boat_count)
}

proof fn better_race_ranks_higher(day: Day, at: Int, leader: Boat, follower: Boat) {
  require has_fair_races(day), has_possible_races(day, day.entrants.size)
  require series.has_standings(day.series, day.races),
    series.are_ranks(day.series.ranks, day.series.standings)
  require day.series.totals.size == day.entrants.size,
    leader < day.entrants.size,
    follower < day.entrants.size
  require plainly_did_better(day, at, leader, follower)
  claim if day.series.totals[leader].is_exact()
      and day.series.totals[leader] == day.series.totals[follower] {
    day.series.ranks[leader].best < day.series.ranks[follower].best
      and day.series.ranks[leader].worst < day.series.ranks[follower].worst
  }

  race = day.races[at]
  own = day.series.standings[leader]
  other = day.series.standings[follower]
  prove race.placings[follower] is none or keeps_ahead(race, leader, follower)

  // So this race decides their tie-break.
  ties.beats_just_if_wins(day.races, day.entrants.size, leader, own.last, follower, other.last, at)
  if own.total.is_exact() and own.total == other.total {
    series.above_ranks_higher(day.series.standings, leader, follower)
  }
}

proof fn narrower_races_have_less_doubt(
  after: Day,
  before: Day,
  boat_count: Size,
  prize_count: Size,
) {
  require has_possible_races(after, boat_count),
    has_possible_races(before, boat_count),
    after.races.size > 0
  require after.series == series.score(after.races, boat_count, prize_count)
  require before.series == series.score(before.races, boat_count, prize_count)
  require every at, number in after.race_numbers {
    before.race_numbers.find(number) is some(was)
      and is_narrower(after.races[at], before.races[was])
  }

  require every at, number in before.race_numbers {
    after.race_numbers.has(number) or not before.races[at].is_surely_sailed()
  }

  claim has_less_doubt(after, before)

  prove every boat, total in after.series.totals {
    before.series.totals[boat].best <= total.best <= total.worst <= before.series.totals[boat].worst
  } by {
    now = after.series.points[boat]
    was = before.series.points[boat]
    prove are_possible(now) and are_possible(was)
    series.total_was_possible(now, after.race_numbers, was, before.race_numbers, total.best)
    series.total_was_possible(now, after.race_numbers, was, before.race_numbers, total.worst)
  }

  prove every boat, own in after.series.standings { series.is_possible_standing(own) } by {
    ties.last_finish_is_in_order(own.last, after.races, boat)
  }

  prove every boat, own in before.series.standings {
    every rival, other in before.series.standings {
      if series.is_surely_above(own, other) {
        series.is_surely_above(after.series.standings[boat], after.series.standings[rival])
      }
    }
  } by {
    tie_break_stays_won(after, before, boat_count, boat, rival)
  }

  prove every at, prize in before.series.prizes {
    if prize is :settled(_) { after.series.prizes[at] == prize }
  } by {
    series.settled_prize_stays(after.series, before.series, at)
  }
}

// The race that decided it was surely sailed, so it's kept, and the rival gains no later place.
proof fn tie_break_stays_won(after: Day, before: Day, boat_count: Size, boat: Boat, rival: Boat) {
  require has_possible_races(after, boat_count), has_possible_races(before, boat_count)
  require series.has_standings(after.series, after.races),
    series.has_standings(before.series, before.races)
  require after.series.totals.size == boat_count, before.series.totals.size == boat_count
  require boat < boat_count, rival < boat_count
  require every at, number in after.race_numbers {
    before.race_numbers.find(number) is some(was)
      and is_narrower(after.races[at], before.races[was])
  }

  require every at, number in before.race_numbers {
    after.race_numbers.has(number) or not before.races[at].is_surely_sailed()
  }

  claim if before.series.standings[boat].last.beats(before.series.standings[rival].last) {
    after.series.standings[boat].last.beats(after.series.standings[rival].last)
  }

  own = before.series.standings[boat].last
  other = before.series.standings[rival].last
  finish = own.sure else return
  if not own.beats(other) { return }
  ties.beats_just_if_wins(before.races, boat_count, boat, own, rival, other, finish.race_index)
  now = after.race_numbers.find(before.race_numbers[finish.race_index]) else return
  prove every later, race in after.races { later <= now or race.placings[rival] is none }

  // So the same race still decides it.
  prove ties.wins_at(after.races, now, boat, rival)
}

// A race that's in both days is narrower in `after`. One that `after` lacks was in doubt, and one
// that `before` lacks doesn't come back.
proof fn kept_races_narrow(
  after: Day,
  before: Day,
  on_sheets: [Int],
  unruled: [Race],
  a: Sheet,
  b: Sheet,
  entrants: [Entrant],
) {
  require is_rising(on_sheets),
    settles_more(after.rulings, before.rulings),
    entrants.size <= 1 << 48
  require are_reconciled(unruled, on_sheets, a, b, entrants)
  require are_kept(
    after.race_numbers, after.races, on_sheets, unruled, after.rulings, on_sheets.size,
  )
  require are_kept(
    before.race_numbers, before.races, on_sheets, unruled, before.rulings, on_sheets.size,
  )
  claim every at, number in after.race_numbers {
    before.race_numbers.find(number) is some(was)
      and is_narrower(after.races[at], before.races[was])
  }

  claim every at, number in before.race_numbers {
    after.race_numbers.has(number) or not before.races[at].is_surely_sailed()
  }

  prove every at, number in on_sheets {
    match (after.race_numbers.find(number), before.race_numbers.find(number)) {
      (some(now), some(was)) => is_narrower(after.races[now], before.races[was])
      (some(_), none) => false
      (none, some(was)) => not before.races[was].is_surely_sailed()
      (none, none) => true
    }
  } by {
    prove is_reconciled(unruled[at], line_on(a, number), line_on(b, number), entrants)
    if after.race_numbers.find(number) is some(now) {
      if before.race_numbers.find(number) is some(was) {
        rulings.more_rulings_narrow(
          after.races[now],
          before.races[was],
          unruled[at],
          after.rulings,
          before.rulings,
          number,
        )
      } else {
        prove every struck: Race {
          if is_ruled_by(struck, unruled[at], before.rulings, number) { not struck.is_struck_out() }
        } by {
          rulings.more_rulings_narrow(
            after.races[now],
            struck,
            unruled[at],
            after.rulings,
            before.rulings,
            number,
          )
        }
      }
    } else if before.race_numbers.find(number) is some(was) {
      prove every struck: Race {
        if is_ruled_by(struck, unruled[at], after.rulings, number) and struck.is_struck_out() {
          not before.races[was].is_surely_sailed()
        }
      } by {
        rulings.more_rulings_narrow(
          struck,
          before.races[was],
          unruled[at],
          after.rulings,
          before.rulings,
          number,
        )
      }
    }
  }
}
