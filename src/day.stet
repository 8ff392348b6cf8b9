// A day's racing, worked out from the entry list, the two sheets and the officer's rulings.

part proofs/day

import ./bunches { Lines }
import ./disputes { Dispute, agree_on, have_same_winners, is_scored, is_possible_day }
import ./input { Entrant, Rulings, Sheet, Written, line_on }
import ./numbers { Boat, could_have_seen, could_mean, is_right, surely_writes }
import ./outcomes { TrueFinish, finishers, goes_by_bunches, is_true_of_race }
import ./places { Race, is_before, is_possible, is_unruled, is_well_formed, puts_ahead }
import ./ruled_races { is_narrower, keeps_ahead }
import ./rulings {
  are_accepted, are_as_typed, are_true, disqualified_in, is_ruled_by, settles_more,
}
import ./series {
  Series, are_possible, are_scores, holds_rank, is_rising, is_true_of, is_true_series, net_total,
  true_scores,
}
import ./ties
import ./unlisted { has_race, is_on_both }

pub data Volunteer { name: Text, sheet: Sheet }

pub data Day {
  entrants: List<Entrant>,
  a: Volunteer,
  b: Volunteer,
  rulings: Rulings,
  race_numbers: List<Int>,  // For each of the races.
  races: List<Race>,
  series: Series,
  disputes: List<Dispute>,  // In the order in which to settle them.

  // Each number that both sheets have, but that fits no entrant, with its races' numbers.
  unlisted: Map<Text, List<Int>>,
}

// The line has both boats, and all the numbers that fit the leader come before all that fit the
// follower.
pub spec fn writes_ahead(line: [Written], entrants: [Entrant], leader: Int, follower: Int) -> Bool {
  surely_writes(line, entrants, leader)
    and surely_writes(line, entrants, follower)
    and every early in 0..line.size {
      every late in 0..line.size {
        if could_mean(line[early], entrants[leader].sail)
            and could_mean(line[late], entrants[follower].sail) {
          early < late
        }
      }
    }
}

// What's true of a race that was worked out from the two sheets, as they were written, and then
// ruled on.
pub spec fn is_fair(
  race: Race,
  sheet_a: Sheet,
  sheet_b: Sheet,
  entrants: [Entrant],
  ruled: Rulings,
  number: Int,
) -> Bool {
  opaque
  a = line_on(sheet_a, number)
  b = line_on(sheet_b, number)
  boat_count = entrants.size
  is_well_formed(race, boat_count)
    and places.is_placed(race, boat_count)
    and (every placing in race.placings { is_possible(placing, boat_count) })
    and race.disqualified == disqualified_in(ruled, number)
    // A boat placed ahead of another on both sheets always stays ahead.
    and (every leader in 0..boat_count {
      every follower in 0..boat_count {
        if writes_ahead(a, entrants, leader, follower)
            and writes_ahead(b, entrants, leader, follower) {
          keeps_ahead(race, leader, follower)
        }
      }
    })
    and (every seen: [Int] {
      // Nothing is guessed: whatever a volunteer saw, it's a way to read their line.
      (if could_have_seen(a, entrants, seen) { is_right(race.lines.a, seen, boat_count) })
        and (if could_have_seen(b, entrants, seen) { is_right(race.lines.b, seen, boat_count) })
    })
    // If either volunteer got the race right and the rulings are true, every boat's true place is
    // in its range.
    and every finish: TrueFinish {
      if could_be_true(finish, sheet_a, sheet_b, entrants, ruled, number) {
        is_true_of_race(race, finish, boat_count)
      }
    }
}

// One volunteer or the other got the race right, and its rulings are true.
pub spec fn could_be_true(
  finish: TrueFinish,
  a: Sheet,
  b: Sheet,
  entrants: [Entrant],
  ruled: Rulings,
  number: Int,
) -> Bool {
  (could_have_seen(line_on(a, number), entrants, finish.seen)
      or could_have_seen(line_on(b, number), entrants, finish.seen))
    and are_true(ruled, number, finish)
}

// There's a ruling on the race, and if its rulings are true then no entrant finished.
pub spec fn is_ruled_out(
  a: Sheet,
  b: Sheet,
  entrants: [Entrant],
  ruled: Rulings,
  number: Int,
) -> Bool {
  opaque
  (any each in ruled.settlements { each.race_number == number }) and every finish: TrueFinish {
    if could_be_true(finish, a, b, entrants, ruled, number) {
      finishers(finish.seen, entrants.size) == 0
    }
  }
}

// `truth` has how each race went, one volunteer or the other got each right, and the rulings are
// true. A day on which no entrant finished has no prizes.
pub spec fn could_have_happened(day: Day, truth: [TrueFinish]) -> Bool {
  (any finish in truth { finishers(finish.seen, day.entrants.size) > 0 })
    and truth.size == day.race_numbers.size
    and every at, number in day.race_numbers {
      could_be_true(truth[at], day.a.sheet, day.b.sheet, day.entrants, day.rulings, number)
    }
}

// Fails with a Refusal if the sheets rule out one of the rulings.
pub fn Day.new(
  entrants: [Entrant],
  a: Volunteer,
  b: Volunteer,
  prize_count: Size,
  typed: Rulings = Rulings {},
) -> Day {
  claim if typed.is_empty() {
    succeeds and are_sailed(result.race_numbers, a.sheet, b.sheet)
  }

  claim if succeeds {
    result.entrants == entrants
      and identical(result.a, a)
      and identical(result.b, b)
      and are_as_typed(result.rulings.settlements, typed.settlements)
      and result.rulings.disqualifications == typed.disqualifications
  }

  claim if succeeds {
    are_scored(result.race_numbers, a.sheet, b.sheet, entrants, result.rulings)
  }

  claim if succeeds {
    result.races.size == result.race_numbers.size and every at, number in result.race_numbers {
      is_fair(result.races[at], a.sheet, b.sheet, entrants, result.rulings, number)
    }
  }

  // A race that's on a sheet is left out just if its rulings leave it no finishers.
  claim if succeeds {
    written = sailed_races(a, b)
    are_kept(
      result.race_numbers,
      result.races,
      written,
      reconcile_races(written, a, b, entrants),
      result.rulings,
      written.size,
    )
  }

  // Whatever the sheets say, the claims of read_line, merge, apply and score are about this day.
  claim if succeeds {
    every at, number in result.race_numbers {
      race = result.races[at]
      race.lines.a == numbers.read_line(line_on(a.sheet, number), entrants)
        and race.lines.b == numbers.read_line(line_on(b.sheet, number), entrants)
        and is_ruled_by(race, places.merge(race.lines, entrants.size), result.rulings, number)
        and if typed.is_empty() { race == places.merge(race.lines, entrants.size) }
    }
  }

  claim if succeeds {
    result.series == series.score(result.races, entrants.size, prize_count)
  }

  // If one volunteer or the other got each race right and the rulings are true, the series and its
  // prizes are true.
  claim if succeeds { result.series.prizes.size == min(prize_count, entrants.size) }
  claim if succeeds {
    every truth: [TrueFinish] {
      if could_have_happened(result, truth) { is_true_series(result.series, truth, entrants.size) }
    }
  }

  // The disputes that are said to bear on a prize decide it, so one that can wait can't change it.
  claim if succeeds {
    every place in 1..=result.series.prizes.size {
      every one: [TrueFinish] {
        every other: [TrueFinish] {
          if could_have_happened(result, one)
              and could_have_happened(result, other)
              and agree_on(result.disputes, place, one, other) {
            have_same_winners(place, one, other, entrants.size)
          }
        }
      }
    }
  }

  // Just the unknown numbers that both sheets have are found, whatever the rulings say.
  claim if succeeds {
    every number: Text {
      every race_number: Int {
        has_race(result.unlisted, number, race_number) == is_on_both(
          line_on(a.sheet, race_number),
          line_on(b.sheet, race_number),
          entrants,
          number,
        )
      }
    }
  }

  on_sheets = sailed_races(a, b)
  reconciled = reconcile_races(on_sheets, a, b, entrants)
  accepted = rulings.accept(typed, on_sheets, reconciled)
  spec unruled = reconciled
  (race_numbers, races) = apply_rulings(on_sheets, reconciled, accepted)
  proof kept_races_are_fair(
    race_numbers, races, on_sheets, unruled, a.sheet, b.sheet, entrants, accepted,
  )

  scored = series.score(races, entrants.size, prize_count)
  found = disputes.find(races, scored)
  day = Day {
    entrants,
    a,
    b,
    rulings: accepted,
    race_numbers,
    races,
    series: scored,
    disputes: found,
    unlisted: unlisted.find(a.sheet, b.sheet, entrants),
  }

  prove is_scored(day.races, day.series)
  prove every truth: [TrueFinish] {
    if could_have_happened(day, truth) { is_possible_day(truth, day.races, day.series) }
  } by {
    prove every at, race in day.races { is_true_of_race(race, truth[at], entrants.size) }
    series_is_true(day.races, day.series, truth, entrants.size)
  }

  day
}

// No race comes back, no place or total leaves its range, and a settled prize stays with its boat.
pub spec fn has_less_doubt(after: Day, before: Day) -> Bool {
  after.races.size == after.race_numbers.size
    and before.races.size == before.race_numbers.size
    and after.series.totals.size == before.series.totals.size
    and after.series.prizes.size == before.series.prizes.size
    and (every at, number in after.race_numbers {
      before.race_numbers.find(number) is some(was)
        and is_narrower(after.races[at], before.races[was])
    })
    and (every boat, total in after.series.totals {
      before.series.totals[boat].best <= total.best
        and total.worst <= before.series.totals[boat].worst
    })
    and every at, prize in before.series.prizes {
      if prize is :settled(_) { after.series.prizes[at] == prize }
    }
}

// This holds whether or not the rulings are true. A day that's left with no races has no report.
pub proof fn settling_only_removes_doubt(
  entrants: [Entrant],
  a: Volunteer,
  b: Volunteer,
  prize_count: Size,
  more: Rulings,
  fewer: Rulings,
) {
  claim if Day(entrants, a, b, prize_count, more) returns after
      and Day(entrants, a, b, prize_count, fewer) returns before
      and settles_more(after.rulings, before.rulings)
      and after.races.size > 0 {
    has_less_doubt(after, before)
  }

  if Day(entrants, a, b, prize_count, more) returns after
      and Day(entrants, a, b, prize_count, fewer) returns before
      and settles_more(after.rulings, before.rulings)
      and after.races.size > 0 {
    on_sheets = sailed_races(a, b)
    unruled = reconcile_races(on_sheets, a, b, entrants)
    kept_races_narrow(after, before, on_sheets, unruled, a.sheet, b.sheet, entrants)
    fair_races_are_possible(after, entrants.size)
    fair_races_are_possible(before, entrants.size)
    narrower_races_have_less_doubt(after, before, entrants.size, prize_count)
  }
}

// In the race at this position, the leader surely took a place, and the follower took none or is
// behind it on both sheets. The follower took no place in any later race.
pub spec fn plainly_did_better(day: Day, at: Int, leader: Boat, follower: Boat) -> Bool {
  number = day.race_numbers.get(at) else return false
  race = day.races.get(at) else return false
  (every each in day.races {
    leader < each.placings.size and follower < each.placings.size
  })
    and ties.is_sure(race.placings[leader])
    and (race.placings[follower] is none
      or (writes_ahead(line_on(day.a.sheet, number), day.entrants, leader, follower)
        and writes_ahead(line_on(day.b.sheet, number), day.entrants, leader, follower)
        and not race.disqualified.has(leader)
        and not race.disqualified.has(follower)))
    and every later, each in day.races { later <= at or each.placings[follower] is none }
}

// Of two boats on the same single total, the one that plainly did better last ranks higher.
pub proof fn last_race_breaks_tie(
  entrants: [Entrant],
  a: Volunteer,
  b: Volunteer,
  prize_count: Size,
  typed: Rulings,
  at: Int,
  leader: Boat,
  follower: Boat,
) {
  require leader < entrants.size, follower < entrants.size
  claim if Day(entrants, a, b, prize_count, typed) returns day
      and plainly_did_better(day, at, leader, follower)
      and day.series.totals[leader].is_exact()
      and day.series.totals[leader] == day.series.totals[follower] {
    day.series.ranks[leader].best < day.series.ranks[follower].best
      and day.series.ranks[leader].worst < day.series.ranks[follower].worst
  }

  if Day(entrants, a, b, prize_count, typed) returns day
      and plainly_did_better(day, at, leader, follower) {
    fair_races_are_possible(day, entrants.size)
    better_race_ranks_higher(day, at, leader, follower)
  }
}

// Each race that has a boat on either sheet is there once, in the order of their numbers.
pub spec fn are_sailed(race_numbers: [Int], a: Sheet, b: Sheet) -> Bool {
  (every at in 1..race_numbers.size { race_numbers[at - 1] < race_numbers[at] })
    and every number: Int {
      race_numbers.has(number) == (line_on(a, number).size > 0 or line_on(b, number).size > 0)
    }
}

// The same, but for the races that are ruled to have had no finishers.
pub spec fn are_scored(
  race_numbers: [Int],
  a: Sheet,
  b: Sheet,
  entrants: [Entrant],
  ruled: Rulings,
) -> Bool {
  (every at in 1..race_numbers.size { race_numbers[at - 1] < race_numbers[at] })
    and every number: Int {
      if line_on(a, number).size > 0 or line_on(b, number).size > 0 {
        race_numbers.has(number) or is_ruled_out(a, b, entrants, ruled, number)
      } else {
        not race_numbers.has(number)
      }
    }
}

// Of the first `done` races on the sheets, each is kept as it's ruled, unless that strikes it out.
pub spec fn are_kept(
  race_numbers: [Int],
  races: [Race],
  on_sheets: [Int],
  unruled: [Race],
  ruled: Rulings,
  done: Int,
) -> Bool {
  opaque
  races.size == race_numbers.size
    and 0 <= done <= on_sheets.size
    and unruled.size == on_sheets.size
    and is_rising(race_numbers)
    and (every at, number in race_numbers {
      not races[at].is_struck_out() and any from in 0..done {
        on_sheets[from] == number
          and is_ruled_by(races[at], unruled[from], ruled, number)
          and if ruled.is_empty() { races[at] == unruled[from] }
      }
    })
    and every at in 0..done {
      race_numbers.has(on_sheets[at]) or any race: Race {
        is_ruled_by(race, unruled[at], ruled, on_sheets[at]) and race.is_struck_out()
      }
    }
}

// Sheets are often numbered in advance, so a race with no boats on either hasn't been sailed.
fn sailed_races(a: Volunteer, b: Volunteer) -> List<Int> {
  claim are_sailed(result, a.sheet, b.sheet)

  Set.of(a.sheet.races.keys() + b.sheet.races.keys())
    .keys()
    .filter(number => not (a.sheet.line(number).is_empty() and b.sheet.line(number).is_empty()))
    .sorted()
}

fn reconcile_races(
  race_numbers: [Int],
  a: Volunteer,
  b: Volunteer,
  entrants: [Entrant],
) -> List<Race> {
  claim are_reconciled(result, race_numbers, a.sheet, b.sheet, entrants)

  race_numbers.map(number => reconcile(a.sheet.line(number), b.sheet.line(number), entrants))
}

fn reconcile(a: [Written], b: [Written], entrants: [Entrant]) -> Race {
  claim is_reconciled(result, a, b, entrants)

  lines = Lines { a: numbers.read_line(a, entrants), b: numbers.read_line(b, entrants) }
  prove every leader in 0..entrants.size {
    every follower in 0..entrants.size {
      if writes_ahead(a, entrants, leader, follower)
          and writes_ahead(b, entrants, leader, follower) {
        puts_ahead(lines.a, leader, follower) and puts_ahead(lines.b, leader, follower)
      }
    }
  }

  places.merge(lines, entrants.size)
}

// Gives the races that still stand after the rulings, with their numbers.
fn apply_rulings(
  on_sheets: [Int],
  take reconciled: List<Race>,
  accepted: Rulings,
) -> (List<Int>, List<Race>) {
  proved require reconciled.size == on_sheets.size, is_rising(on_sheets)
  proved require every at, race in reconciled {
    is_unruled(race, race.placings.size) and are_accepted(accepted, on_sheets[at], race)
  }

  claim are_kept(result.0, result.1, on_sheets, old reconciled, accepted, on_sheets.size)

  var race_numbers = List<Int>(), races = List<Race>()
  for done, unruled in take reconciled {
    invariant are_kept(race_numbers, races, on_sheets, old reconciled, accepted, done)

    race = rulings.apply(unruled, on_sheets[done], accepted)
    if race.is_struck_out() { continue }
    race_numbers.push(on_sheets[done])
    races.push(race)
  }

  (race_numbers, races)
}
