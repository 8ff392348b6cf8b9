// Scores the series, where low points win, and says which prizes are settled.

part proofs/series

import ./numbers { Boat, every_boat }
import ./outcomes { TrueFinish, finishers, true_score }
import ./places { Race, is_possible }
import ./ties { LastFinish, is_in_order, is_last_finish, wins_tie_break }

// Of points or of ranks. Lower is better.
pub data Range { best: Int, worst: Int }

pub fn Range.is_exact(self) -> Bool { @best == @worst }

pub fn Range.has(self, value: Int) -> Bool { @best <= value <= @worst }

// If the race was sailed, the boat scored from best to worst. If it wasn't, it scored 0.
pub data Points { best: Int, worst: Int, surely_sailed: Bool }

// All that a boat's rank depends on.
pub data Standing { total: Range, last: LastFinish }

// While either total is still a range, the tie-break doesn't apply.
pub fn Standing.wins_tie_with(self, rival: Standing) -> Bool {
  @total.is_exact() and @total == rival.total and @last.beats(rival.last)
}

// The boat ranks higher than its rival, however the disputes are settled.
pub fn Standing.is_above(self, rival: Standing) -> Bool {
  claim result == is_surely_above(self, rival)

  @total.worst < rival.total.best or @wins_tie_with(rival)
}

// Only boats that took no place all day can have the same score in every race.
fn Standing.is_unplaced(self) -> Bool { @total.is_exact() and @last.possible is none }

pub type Prize =
  | settled(Boat)
  | tied(List<Boat>)  // They have the same score in every race.
  | open(List<Boat>)

pub spec fn Prize.names(self, boat: Int) -> Bool {
  match self {
    :settled(winner) => winner == boat
    :tied(boats) | :open(boats) => any each in boats { each == boat }
  }
}

pub data Series {
  points: List<List<Points>>,  // For each boat, in each race.
  totals: List<Range>,
  standings: List<Standing>,
  ranks: List<Range>,
  prizes: List<Prize>,  // First prize comes first.
}

// The tie-break has put the boat ahead of another on the same total, or behind it.
pub fn Series.breaks_tie_for(self, boat: Boat) -> Bool {
  own = @standings[boat]
  @standings.any(rival => {
    rival.total == own.total and (own.wins_tie_with(rival) or rival.wins_tie_with(own))
  })
}

pub fn Series.breaks_a_tie(self) -> Bool {
  every_boat(@standings.size).any(boat => @breaks_tie_for(boat))
}

pub fn score(races: [Race], boat_count: Size, prize_count: Size) -> Series {
  require every race in races { race.placings.size == boat_count }
  claim result.points.size == boat_count and result.totals.size == boat_count
  claim result.prizes.size == min(prize_count, boat_count)

  // A boat's points in each race allow for every place that it may have had, and for not finishing.
  claim every boat in 0..boat_count {
    result.points[boat].size == races.size
      and every at, race in races { covers(result.points[boat][at], race, boat, boat_count) }
  }

  // No range is empty, so the claims below are about something.
  claim every boat in 0..boat_count {
    if every race in races { is_possible(race.placings[boat], boat_count) } {
      are_possible(result.points[boat]) and result.totals[boat].best <= result.totals[boat].worst
    }
  }

  // However a boat's races turn out, its total is in its range.
  claim every boat in 0..boat_count {
    every scores: [Int] {
      if are_possible(result.points[boat]) and are_scores(scores, result.points[boat]) {
        result.totals[boat].best <= net_total(scores) <= result.totals[boat].worst
      }
    }
  }

  // Each end of that range is a total that the boat's points allow.
  claim every boat in 0..boat_count {
    if races.size > 0 and are_possible(result.points[boat]) {
      can_total(result.points[boat], result.totals[boat].best)
        and can_total(result.points[boat], result.totals[boat].worst)
    }
  }

  claim has_standings(result, races)

  // However the boats end up ranked, each place that a boat wins or ties for is among its ranks.
  claim every boat in 0..boat_count {
    every ranking: [Int] {
      if could_rank(ranking, result.standings) { holds_rank(result.ranks[boat], boat, ranking) }
    }
  }

  // However the boats end up ranked, what's said of each prize is true.
  claim every at, prize in result.prizes {
    every ranking: [Int] {
      if could_rank(ranking, result.standings) { is_true_of(prize, at + 1, ranking) }
    }
  } by {
    if could_rank(ranking, result.standings) {
      award_is_true(result.standings, result.ranks, ranking, prize, at + 1)
    }
  }

  // A boat with fewer points never ranks behind a boat with more.
  claim follow_totals(result.ranks, result.totals) by { ranks_follow_totals(result, races) }

  // A prize is open only while the total of a boat that it names is in doubt, or its tie-break is.
  claim every at, prize in result.prizes {
    if prize is :open(boats) {
      any boat in boats { is_in_doubt(result.standings, boat) }
    }
  } by {
    open_prize_is_in_doubt(result.standings, result.ranks, prize, at + 1)
  }

  // A prize is settled exactly when some boat can have no other rank.
  claim are_ranks(result.ranks, result.standings)
  claim every at, prize in result.prizes {
    (prize is :settled(_)) == any rank in result.ranks { rank.best == at + 1 == rank.worst }
  }

  claim every at, prize in result.prizes {
    if prize is :settled(boat) {
      boat < boat_count and result.ranks[boat].best == at + 1 == result.ranks[boat].worst
    }
  }

  points =
    List.filled_by(boat_count, boat => { races.map(race => points_for(race, boat, boat_count)) })

  totals = points.map(each => total_range(each))
  standings = List.filled_by(boat_count, boat => {
    Standing { total: totals[boat], last: ties.last_finish(races, boat) }
  })

  ranks = standings.map(standing => rank_range(standings, standing))
  prizes = List.filled_by(min(prize_count, boat_count), at => award(at + 1, standings, ranks))
  Series { points, totals, standings, ranks, prizes }
}

// A boat scores its place, or one more than the number of entrants if it didn't finish.
fn points_for(race: Race, boat: Boat, boat_count: Size) -> Points {
  no_finish = boat_count + 1
  surely_sailed = race.is_surely_sailed()
  found = race.placings[boat]
    else return Points { best: no_finish, worst: no_finish, surely_sailed }
  worst = if surely_sailed and found.surely_finished { found.worst } else { no_finish }
  Points { best: found.best, worst, surely_sailed }
}

fn total_range(points: [Points]) -> Range {
  claim if are_possible(points) { result.best <= result.worst }
  claim if points.size > 0 and are_possible(points) {
    can_total(points, result.best) and can_total(points, result.worst)
  }

  claim every scores: [Int] {
    if are_possible(points) and are_scores(scores, points) {
      result.best <= net_total(scores) <= result.worst
    }
  } by {
    if are_possible(points) and are_scores(scores, points) {
      total_is_at_most_worst(points, scores)
    }
  }

  Range { best: best_total(points), worst: total_after_drop(points.map(each => each.worst)) }
}

// One more race can only add to a total that already has a race dropped, so a boat does best if the
// doubtful races weren't sailed. Until then, it does best by counting just its best race.
fn best_total(points: [Points]) -> Int {
  claim points.size > 0 or result == 0
  claim if points.size > 0 and are_possible(points) { can_total(points, result) } by {
    if are_possible(points)
        and points.count(each => each.surely_sailed) < 2
        and points.find_where(each => each.best == result) is some(at) {
      best_race_can_be_total(points, at)
    }
  }

  claim every scores: [Int] {
    if are_possible(points) and are_scores(scores, points) { result <= net_total(scores) }
  } by {
    if are_possible(points) and are_scores(scores, points) {
      if points.count(each => each.surely_sailed) >= 2 {
        lower_scores_total_less(
          points.map(each => if each.surely_sailed { each.best } else { 0 }),
          scores,
        )
      } else {
        some_score_counts(scores)
      }
    }
  }

  if has_drop(points.count(each => each.surely_sailed)) {
    total_after_drop(points.map(each => if each.surely_sailed { each.best } else { 0 }))
  } else {
    points.map(each => each.best).min() else 0
  }
}

pub fn has_drop(race_count: Size) -> Bool { race_count >= 2 }

// Finds the race that's a boat's worst however the disputes are settled, if there's one.
pub fn surely_dropped(points: [Points]) -> Size? {
  // However the races turn out, the boat's total is the sum of the others.
  claim every scores: [Int] {
    if result is some(dropped) and are_possible(points) and are_scores(scores, points) {
      dropped < scores.size
        and scores[dropped] > 0
        and net_total(scores) == scores.sum() - scores[dropped]
    }
  }

  // It's none only if there may be just one race, or if each could be unsailed or better than some
  // other.
  claim if result is none
      and points.count(each => each.surely_sailed) >= 2
      and are_possible(points) {
    every at, own in points {
      not own.surely_sailed
        or any other in 0..points.size { other != at and points[other].worst > own.best }
    }
  }

  if not has_drop(points.count(each => each.surely_sailed)) { return none }
  worst = try points.find_max_by(each => (each.surely_sailed, each.worst, each.best))
  for at, other in points {
    if at != worst and other.worst > points[worst].best { return none }
  }

  worst
}

fn total_after_drop(scores: [Int]) -> Int {
  claim result == net_total(scores)

  if has_drop(scores.count(score => score > 0)) and scores.max() is some(worst) {
    scores.sum() - worst
  } else {
    scores.sum()
  }
}

// A boat that could tie with another could have either of their ranks.
fn rank_range(standings: [Standing], own: Standing) -> Range {
  Range {
    best: 1 + standings.count(other => other.is_above(own)),
    worst: standings.count(other => not own.is_above(other)),
  }
}

fn award(place: Int, standings: [Standing], ranks: [Range]) -> Prize {
  claim is_award(result, place, standings, ranks)

  if ranks.find(Range { best: place, worst: place }) is some(boat) { return :settled(boat) }

  rivals = every_boat(ranks.size).filter(boat => ranks[boat].best <= place <= ranks[boat].worst)
  if rivals.all(boat => standings[boat].is_unplaced()) { :tied(rivals) } else { :open(rivals) }
}

pub spec fn is_rising(numbers: [Int]) -> Bool {
  every late in 0..numbers.size {
    every early in 0..late { numbers[early] < numbers[late] }
  }
}

pub spec fn are_within(values: [Int], ranges: [Range]) -> Bool {
  values.size == ranges.size
    and every at in 0..values.size { ranges[at].best <= values[at] <= ranges[at].worst }
}

// The boat could have had these scores, on a day that had a race.
pub spec fn are_scores(scores: [Int], points: [Points]) -> Bool {
  scores.size == points.size and (any score in scores { score > 0 }) and every at, each in points {
    each.best <= scores[at] <= each.worst or (scores[at] == 0 and not each.surely_sailed)
  }
}

pub spec fn can_total(points: [Points], total: Int) -> Bool {
  opaque
  any scores: [Int] { are_scores(scores, points) and net_total(scores) == total }
}

// No range is empty, and a race that may not have been sailed could be the boat's worst.
pub spec fn are_possible(points: [Points]) -> Bool {
  every own in points {
    1 <= own.best <= own.worst
      and (own.surely_sailed or every other in points { other.worst <= own.worst })
  }
}

pub spec fn covers(points: Points, race: Race, boat: Int, boat_count: Int) -> Bool {
  0 <= boat < race.placings.size
    and points.surely_sailed == race.is_surely_sailed()
    and match race.placings[boat] {
      some(found) if points.surely_sailed and found.surely_finished =>
        points.best == found.best and points.worst == found.worst
      some(found) => points.best == found.best and points.worst == boat_count + 1
      none => points.best == boat_count + 1 == points.worst
    }
}

pub spec fn has_standings(scored: Series, races: [Race]) -> Bool {
  scored.standings.size == scored.totals.size and every boat, standing in scored.standings {
    standing.total == scored.totals[boat] and is_last_finish(standing.last, races, boat)
  }
}

// The boat has fewer points, or has the same single total and is sure to win the tie-break.
pub spec fn is_surely_above(own: Standing, rival: Standing) -> Bool {
  own.total.worst < rival.total.best
    or (own.total.best == own.total.worst == rival.total.best == rival.total.worst
      and own.last.beats(rival.last))
}

// A boat is behind those that surely beat it, and may be behind any that could match it.
pub spec fn are_ranks(ranks: [Range], standings: [Standing]) -> Bool {
  ranks.size == standings.size and every boat, own in standings {
    ranks[boat].best == 1 + standings.count(other => is_surely_above(other, own))
      and ranks[boat].worst == standings.count(other => not is_surely_above(own, other))
  }
}

pub spec fn follow_totals(ranks: [Range], totals: [Range]) -> Bool {
  opaque
  ranks.size == totals.size
    and (every boat, total in totals { narrows_rank(ranks[boat], total, totals) })
    and every leader, fewer in totals {
      every follower, more in totals {
        if fewer.best <= fewer.worst < more.best <= more.worst {
          ranks[leader].best < ranks[follower].best and ranks[leader].worst < ranks[follower].worst
        }
      }
    }
}

// The tie-break only narrows the rank that the totals give, and only if the boat's total is known.
pub spec fn narrows_rank(rank: Range, total: Range, totals: [Range]) -> Bool {
  best = 1 + totals.count(other => other.worst < total.best)
  worst = totals.count(other => other.best <= total.worst)
  if total.best == total.worst {
    best <= rank.best and rank.worst <= worst
  } else {
    best == rank.best and rank.worst == worst
  }
}

// Its total is a range, or it may have taken a place and isn't parted from a boat on that total.
pub spec fn is_in_doubt(standings: [Standing], boat: Int) -> Bool {
  own = standings.get(boat) else return false
  own.total.best != own.total.worst
    or (own.last.possible is not none and any rival, other in standings {
      rival != boat
        and other.total == own.total
        and not (own.last.beats(other.last) or other.last.beats(own.last))
    })
}

// A ranking has a number for each boat. Lower is better, and boats with the same number are tied.
pub spec fn could_rank(ranking: [Int], standings: [Standing]) -> Bool {
  ranking.size == standings.size and every boat, own in standings {
    every rival, other in standings {
      (if is_surely_above(own, other) { ranking[boat] < ranking[rival] })
        and if own.last.possible is none and other.last.possible is none {
          ranking[boat] == ranking[rival]
        }
    }
  }
}

// The sum of the scores, less the worst if several races were sailed.
pub spec fn net_total(scores: [Int]) -> Int {
  if scores.count(score => score > 0) < 2 { scores.sum() } else { scores.sum() - worst_of(scores) }
}

pub spec fn worst_of(scores: [Int]) -> Int {
  claim scores.size == 0 or (scores.has(result) and every score in scores { score <= result })

  last = scores.last() else return 0
  if scores.size == 1 { last } else { max(worst_of(scores[..scores.size - 1]), last) }
}

pub spec fn holds_rank(rank: Range, boat: Int, ranking: [Int]) -> Bool {
  0 <= boat < ranking.size
    and rank.best <= 1 + ranking.count(other => other < ranking[boat])
    and ranking.count(other => other <= ranking[boat]) <= rank.worst
}

// A prize names every boat that wins it or ties for it. If it's settled, that boat wins with no
// tie. If it's tied, the boats that it names do tie for it.
pub spec fn is_true_of(prize: Prize, place: Int, ranking: [Int]) -> Bool {
  (every boat in 0..ranking.size {
    if takes_place(ranking, boat, place) { prize.names(boat) }
  })
    and match prize {
      :settled(boat) => wins_outright(ranking, boat, place)
      :tied(boats) => every boat in boats { ties_for(ranking, boat, place) }
      :open(_) => true
    }
}

// The boat has this place, alone or with others that it ties with.
pub spec fn takes_place(ranking: [Int], boat: Int, place: Int) -> Bool {
  0 <= boat < ranking.size
    and ranking.count(other => other < ranking[boat]) < place
    and place <= ranking.count(other => other <= ranking[boat])
}

pub spec fn ties_for(ranking: [Int], boat: Int, place: Int) -> Bool {
  takes_place(ranking, boat, place) and ranking.count(other => other == ranking[boat]) > 1
}

pub spec fn wins_outright(ranking: [Int], boat: Int, place: Int) -> Bool {
  0 <= boat < ranking.size
    and ranking.count(other => other < ranking[boat]) == place - 1
    and ranking.count(other => other == ranking[boat]) == 1
}

// A race that no entrant finished wasn't sailed, and scores 0. A disqualified boat did finish, but
// takes no place.
pub spec fn true_points(finish: TrueFinish, boat: Int, boat_count: Int) -> Int {
  if finishers(finish.seen, boat_count) == 0 { return 0 }
  true_score(finish.placed(), boat, boat_count)
}

pub spec fn true_scores(truth: [TrueFinish], boat: Int, boat_count: Int) -> [Int] {
  truth.map(finish => true_points(finish, boat, boat_count))
}

pub spec fn true_totals(truth: [TrueFinish], boat_count: Int) -> [Int] {
  range_list(0, boat_count).map(boat => net_total(true_scores(truth, boat, boat_count)))
}

// Of two boats with these scores, the first has fewer points, or as many and wins the tie-break.
pub spec fn ranks_higher(own: [Int], rival: [Int]) -> Bool {
  net_total(own) < net_total(rival)
    or (net_total(own) == net_total(rival) and wins_tie_break(own, rival))
}

pub spec fn true_ranking(truth: [TrueFinish], boat_count: Int) -> [Int] {
  range_list(0, boat_count).map(boat => boats_above(truth, boat, boat_count))
}

pub spec fn boats_above(truth: [TrueFinish], boat: Int, boat_count: Int) -> Int {
  range_list(0, boat_count).count(rival => {
    ranks_higher(true_scores(truth, rival, boat_count), true_scores(truth, boat, boat_count))
  })
}

// Each boat's true scores, total and rank are in their ranges, and each prize is as it's said to
// be.
pub spec fn is_true_series(scored: Series, truth: [TrueFinish], boat_count: Int) -> Bool {
  ranking = true_ranking(truth, boat_count)
  scored.points.size == boat_count == scored.ranks.size
    and (every boat, points in scored.points {
      are_scores(true_scores(truth, boat, boat_count), points)
    })
    and are_within(true_totals(truth, boat_count), scored.totals)
    and (every boat, rank in scored.ranks { holds_rank(rank, boat, ranking) })
    and every at, prize in scored.prizes { is_true_of(prize, at + 1, ranking) }
}
