// Why a boat that's sure to win a tie-break does win it, however the day went.

part of ties

// Each race went in a way that it allows for.
pub spec fn went_as(races: [Race], truth: [TrueFinish], boat_count: Int) -> Bool {
  truth.size == races.size
    and every at, race in races { could_go_as(race, truth[at].placed(), boat_count) }
}

// The tie-break puts any two different lists of scores in order.
pub proof fn tie_break_is_total(one: [Int], other: [Int]) {
  require one.size == other.size
  claim Int(wins_tie_break(one, other)) + Int(wins_tie_break(other, one)) + Int(one == other) == 1

  if one.size > 0 {
    tie_break_is_total(one[..one.size - 1], other[..other.size - 1])
  }
}

pub proof fn tie_break_is_transitive(first: [Int], second: [Int], third: [Int]) {
  claim if wins_tie_break(first, second) and wins_tie_break(second, third) {
    wins_tie_break(first, third)
  }

  if first.size > 0 and second.size > 0 and third.size > 0 {
    tie_break_is_transitive(
      first[..first.size - 1],
      second[..second.size - 1],
      third[..third.size - 1],
    )
  }
}

proof fn better_race_wins(own: [Int], rival: [Int], race_index: Int) {
  require own.size == rival.size, 0 <= race_index < own.size, own[race_index] < rival[race_index]
  require every later in race_index..own.size { own[later] <= rival[later] }
  claim wins_tie_break(own, rival)

  if race_index < own.size - 1 {
    better_race_wins(own[..own.size - 1], rival[..rival.size - 1], race_index)
  }
}

// In a race that wasn't sailed, two boats are level whether they score 0 or as a DNF does.
pub proof fn points_follow_scores(finish: TrueFinish, boat_count: Size, boat: Boat, rival: Boat) {
  require boat < boat_count, rival < boat_count
  claim true_points(finish, boat, boat_count) - true_points(finish, rival, boat_count)
    == true_score(finish.placed(), boat, boat_count)
      - true_score(finish.placed(), rival, boat_count)
}

// A boat that has no placing took no place, and one that surely finished did.
pub proof fn placing_is_true(race: Race, seen: [Int], boat_count: Size, boat: Boat) {
  require could_go_as(race, seen, boat_count), boat < boat_count
  claim true_score(seen, boat, boat_count) <= boat_count + 1
  claim if race.placings[boat] is none { true_score(seen, boat, boat_count) == boat_count + 1 }
  claim if is_sure(race.placings[boat]) { true_score(seen, boat, boat_count) <= boat_count }
}

pub proof fn sure_tie_break_is_true(
  races: [Race],
  truth: [TrueFinish],
  boat_count: Size,
  boat: Boat,
  own: LastFinish,
  rival: Boat,
  other: LastFinish,
) {
  require went_as(races, truth, boat_count), boat < boat_count, rival < boat_count
  require is_last_finish(own, races, boat), is_last_finish(other, races, rival)
  claim if own.beats(other) {
    wins_tie_break(true_scores(truth, boat, boat_count), true_scores(truth, rival, boat_count))
  }

  claim if own.possible is none and other.possible is none {
    true_scores(truth, boat, boat_count) == true_scores(truth, rival, boat_count)
  }

  ours = true_scores(truth, boat, boat_count)
  theirs = true_scores(truth, rival, boat_count)
  prove every at, race in races {
    if race.placings[rival] is none {
      ours[at] <= theirs[at]
        and (if is_sure(race.placings[boat]) { ours[at] < theirs[at] })
        and if race.placings[boat] is none { ours[at] == theirs[at] }
    }
  } by {
    points_follow_scores(truth[at], boat_count, boat, rival)
  }

  if own.beats(other) and own.sure is some(finish) {
    at = finish.race_index
    points_follow_scores(truth[at], boat_count, boat, rival)
    arrivals.sure_win_is_true(races[at], truth[at].placed(), boat_count, boat, rival)
    better_race_wins(ours, theirs, at)
  }
}

// A race that a boat surely finished is one that it may have.
pub spec fn is_in_order(last: LastFinish) -> Bool {
  if last.sure is some(sure) {
    last.possible is some(possible) and (sure.race_index < possible.race_index or sure == possible)
  }
}

pub proof fn last_finish_is_in_order(last: LastFinish, races: [Race], boat: Boat) {
  require is_last_finish(last, races, boat)
  claim is_in_order(last)
}

pub proof fn beating_is_an_order(first: LastFinish, second: LastFinish, third: LastFinish) {
  require is_in_order(second)
  claim not second.beats(second)
  claim if first.beats(second) and second.beats(third) { first.beats(third) }
}

pub spec fn are_placed(races: [Race], boat_count: Int) -> Bool {
  every race in races {
    places.is_well_formed(race, boat_count) and places.is_placed(race, boat_count)
  }
}

// The boat surely beats its rival in this race, and the rival took no place in a later one.
pub spec fn wins_at(races: [Race], at: Int, boat: Boat, rival: Boat) -> Bool {
  0 <= at < races.size
    and surely_beats(arrival_in(races[at], boat), arrival_in(races[at], rival))
    and every later, race in races {
      later <= at or (rival < race.placings.size and race.placings[rival] is none)
    }
}

// One boat's last finish beats another's just if there's such a race.
pub proof fn beats_just_if_wins(
  races: [Race],
  boat_count: Size,
  boat: Boat,
  own: LastFinish,
  rival: Boat,
  other: LastFinish,
  at: Int,
) {
  require are_placed(races, boat_count), boat < boat_count, rival < boat_count
  require is_last_finish(own, races, boat), is_last_finish(other, races, rival)
  claim if wins_at(races, at, boat, rival) { own.beats(other) }
  claim if own.beats(other) and own.sure is some(finish) and finish.race_index == at {
    wins_at(races, at, boat, rival) and races[at].is_surely_sailed()
  }

  if 0 <= at < races.size { arrivals.arrival_is_placed(races[at], boat_count, boat) }
}
