// The lemmas behind the claims in series.stet.

part of series

proof fn lower_scores_total_less(low: [Int], high: [Int]) {
  require low.size == high.size, every at in 0..low.size { 0 <= low[at] <= high[at] }
  require low.count(score => score > 0) >= 2
  claim net_total(low) <= net_total(high)
}

proof fn some_score_counts(scores: [Int]) {
  require every score in scores { score >= 0 }
  require any score in scores { score > 0 }
  claim any score in scores { 0 < score <= net_total(scores) }
}

// If only one race was sailed, any other could have been the one that's dropped.
proof fn total_is_at_most_worst(points: [Points], scores: [Int]) {
  require are_possible(points), are_scores(scores, points)
  claim net_total(scores) <= net_total(points.map(each => each.worst))

  worsts = points.map(each => each.worst)
  if scores.count(score => score > 0) >= 2 {
    lower_scores_total_less(scores, worsts)
  } else if scores.size >= 2 {
    unsailed = scores.find(0) else return
    prove worst_of(worsts) == worsts[unsailed]
  }
}

// Wherever `f` holds in the first list, `g` holds in the second.
pub proof fn counts_no_more<A: Exact, B: Exact>(
  xs: [A],
  f: fn(A) -> Bool,
  ys: [B],
  g: fn(B) -> Bool,
) {
  require xs.size == ys.size, every at in 0..xs.size { not f(xs[at]) or g(ys[at]) }
  claim xs.count(f) <= ys.count(g)
  claim every at in 0..xs.size {
    if g(ys[at]) and not f(xs[at]) { xs.count(f) < ys.count(g) }
  }

  if xs.size > 0 { counts_no_more(xs[..xs.size - 1], f, ys[..ys.size - 1], g) }
}

proof fn rank_is_in_range(standings: [Standing], ranking: [Int], boat: Int) {
  require could_rank(ranking, standings), 0 <= boat < standings.size
  claim standings.count(other => is_surely_above(other, standings[boat]))
    <= ranking.count(other => other < ranking[boat])
  claim ranking.count(other => other <= ranking[boat])
    <= standings.count(other => not is_surely_above(standings[boat], other))
}

// Its total is a range that isn't empty, and its last finishes are in order.
pub spec fn is_possible_standing(standing: Standing) -> Bool {
  standing.total.best <= standing.total.worst and is_in_order(standing.last)
}

// Whoever is above the leader is above the follower too, and so is the leader itself.
pub proof fn above_ranks_higher(standings: [Standing], leader: Int, follower: Int) {
  require 0 <= leader < standings.size, 0 <= follower < standings.size
  require is_possible_standing(standings[leader]), is_possible_standing(standings[follower])
  require is_surely_above(standings[leader], standings[follower])
  claim standings.count(other => is_surely_above(other, standings[leader]))
    < standings.count(other => is_surely_above(other, standings[follower]))
  claim standings.count(other => not is_surely_above(standings[leader], other))
    < standings.count(other => not is_surely_above(standings[follower], other))

  front = standings[leader]
  back = standings[follower]
  prove every other in standings {
    (if is_surely_above(other, front) { is_surely_above(other, back) })
      and (if is_surely_above(back, other) { is_surely_above(front, other) })
      and not is_surely_above(front, front)
      and not is_surely_above(back, back)
  } by {
    // Between boats on the same total, that's because the tie-break is an order.
    ties.beating_is_an_order(other.last, front.last, back.last)

    // The same goes for whoever is below the follower.
    ties.beating_is_an_order(front.last, back.last, other.last)
  }
}

proof fn ranks_follow_totals(scored: Series, races: [Race]) {
  require has_standings(scored, races), are_ranks(scored.ranks, scored.standings)
  claim follow_totals(scored.ranks, scored.totals)

  prove every leader, fewer in scored.totals {
    every follower, more in scored.totals {
      if fewer.best <= fewer.worst < more.best <= more.worst {
        scored.ranks[leader].best < scored.ranks[follower].best
          and scored.ranks[leader].worst < scored.ranks[follower].worst
      }
    }
  }
}

spec fn is_award(prize: Prize, place: Int, standings: [Standing], ranks: [Range]) -> Bool {
  is_unsettled = every rank in ranks { rank.best != place or rank.worst != place }
  match prize {
    :settled(boat) => boat < ranks.size and ranks[boat].best == place == ranks[boat].worst
    :tied(boats) => is_unsettled
      and are_in_reach_of(boats, place, ranks)
      and every boat in boats { boat < standings.size and standings[boat].is_unplaced() }
    :open(boats) => is_unsettled
      and are_in_reach_of(boats, place, ranks)
      and any boat in boats { boat < standings.size and not standings[boat].is_unplaced() }
  }
}

spec fn are_in_reach_of(boats: [Boat], place: Int, ranks: [Range]) -> Bool {
  (every boat in boats {
    boat < ranks.size and ranks[boat].best <= place <= ranks[boat].worst
  })
    and every boat in 0..ranks.size {
      if ranks[boat].best <= place <= ranks[boat].worst { boats.has(boat) }
    }
}

proof fn award_is_true(
  standings: [Standing],
  ranks: [Range],
  ranking: [Int],
  prize: Prize,
  place: Int,
) {
  require could_rank(ranking, standings),
    are_ranks(ranks, standings),
    is_award(prize, place, standings, ranks)
  claim is_true_of(prize, place, ranking)

  prove every boat, rank in ranks { holds_rank(rank, boat, ranking) } by {
    rank_is_in_range(standings, ranking, boat)
  }

  match prize {
    :settled(winner) => {
      prove wins_outright(ranking, winner, place)
      prove every boat in 0..ranking.size {
        if takes_place(ranking, boat, place) { boat == winner }
      } by {
        holders_are_level(ranking, boat, winner, place)
      }
    }
    :tied(boats) => prove every boat in boats { ties_for(ranking, boat, place) } by {
      unplaced_rivals_tie(standings, ranks, ranking, boat, place)
    }
    :open(_) => {}
  }
}

// A boat that isn't parted from this one could have any of its ranks, if the boat's total is a
// range or this one took no place.
proof fn ranks_are_wider(standings: [Standing], own: Standing, rival: Standing) {
  require own.total.best == own.total.worst
  require not is_surely_above(own, rival), not is_surely_above(rival, own)
  require rival.total.best != rival.total.worst or own.last.possible is none
  claim standings.count(other => is_surely_above(other, rival))
    <= standings.count(other => is_surely_above(other, own))
  claim standings.count(other => not is_surely_above(own, other))
    <= standings.count(other => not is_surely_above(rival, other))
}

// Any boat that could be level with a rival is a rival too, so it took no place either.
proof fn unplaced_rivals_tie(
  standings: [Standing],
  ranks: [Range],
  ranking: [Int],
  boat: Int,
  place: Int,
) {
  require could_rank(ranking, standings), are_ranks(ranks, standings), 0 <= boat < ranking.size
  require ranks[boat].best <= place <= ranks[boat].worst, ranks[boat].best < ranks[boat].worst
  require every other in 0..ranks.size {
    if ranks[other].best <= place <= ranks[other].worst { standings[other].is_unplaced() }
  }

  claim ties_for(ranking, boat, place)

  own = standings[boat]
  prove every rival, other in standings {
    is_surely_above(own, other) or is_surely_above(other, own) or ranking[rival] == ranking[boat]
  } by {
    // A boat that isn't parted from this one could have this place too.
    if not is_surely_above(own, other) and not is_surely_above(other, own) {
      ranks_are_wider(standings, own, other)
    }
  }

  rank = ranking[boat]
  counts_no_more(ranking, other => other < rank, standings, other => is_surely_above(other, own))
}

// A boat has one rank only if each other boat is above it or below it, and has it then.
proof fn unparted_boats_count(standings: [Standing], boat: Int) {
  require 0 <= boat < standings.size
  claim if every rival, other in standings {
    rival == boat
      or is_surely_above(standings[boat], other)
      or is_surely_above(other, standings[boat])
  } {
    standings.count(other => not is_surely_above(standings[boat], other))
      <= 1 + standings.count(other => is_surely_above(other, standings[boat]))
  }
}

proof fn open_prize_is_in_doubt(standings: [Standing], ranks: [Range], prize: Prize, place: Int) {
  require are_ranks(ranks, standings), is_award(prize, place, standings, ranks)
  claim if prize is :open(boats) {
    any boat in boats { is_in_doubt(standings, boat) }
  }

  :open(boats) = prize else return
  boat = boats.first_where(each => each < standings.size and not standings[each].is_unplaced())
    else return
  own = standings[boat]
  if is_in_doubt(standings, boat) { return }

  // So the boat that it isn't parted from has a range of totals, and is named too.
  unparted_boats_count(standings, boat)
  prove every rival, other in standings {
    if rival != boat and not is_surely_above(own, other) and not is_surely_above(other, own) {
      boats.has(rival) and is_in_doubt(standings, rival)
    }
  } by {
    ranks_are_wider(standings, own, other)
  }
}

// Boats that share a place are tied.
pub proof fn holders_are_level(ranking: [Int], one: Int, other: Int, place: Int) {
  require takes_place(ranking, one, place), takes_place(ranking, other, place)
  claim ranking[one] == ranking[other]
}

// The true ranking puts two boats in order just as their totals and the tie-break do.
pub proof fn true_ranking_is_in_order(
  truth: [TrueFinish],
  boat_count: Size,
  boat: Boat,
  rival: Boat,
) {
  require boat < boat_count, rival < boat_count
  claim (true_ranking(truth, boat_count)[boat] < true_ranking(truth, boat_count)[rival])
    == ranks_higher(true_scores(truth, boat, boat_count), true_scores(truth, rival, boat_count))

  own = true_scores(truth, boat, boat_count)
  other = true_scores(truth, rival, boat_count)
  ties.tie_break_is_total(own, other)
  if ranks_higher(own, other) {
    higher_has_fewer_above(truth, boat_count, boat, rival)
  } else if ranks_higher(other, own) {
    higher_has_fewer_above(truth, boat_count, rival, boat)
  }
}

proof fn higher_has_fewer_above(
  truth: [TrueFinish],
  boat_count: Size,
  leader: Boat,
  follower: Boat,
) {
  require leader < boat_count, follower < boat_count
  require ranks_higher(
    true_scores(truth, leader, boat_count),
    true_scores(truth, follower, boat_count),
  )
  claim boats_above(truth, leader, boat_count) < boats_above(truth, follower, boat_count)

  front = true_scores(truth, leader, boat_count)
  back = true_scores(truth, follower, boat_count)
  ties.tie_break_is_total(front, front)
  prove every boat in 0..boat_count {
    if ranks_higher(true_scores(truth, boat, boat_count), front) {
      ranks_higher(true_scores(truth, boat, boat_count), back)
    }
  } by {
    ties.tie_break_is_transitive(true_scores(truth, boat, boat_count), front, back)
  }

  boats = range_list(0, boat_count)
  prove boats[leader] == leader
}

pub proof fn true_ranking_is_possible(
  races: [Race],
  scored: Series,
  truth: [TrueFinish],
  boat_count: Size,
) {
  require has_standings(scored, races), ties.went_as(races, truth, boat_count)
  require are_within(true_totals(truth, boat_count), scored.totals)
  claim could_rank(true_ranking(truth, boat_count), scored.standings)

  ranking = true_ranking(truth, boat_count)
  prove every boat, own in scored.standings {
    every rival, other in scored.standings {
      (if is_surely_above(own, other) { ranking[boat] < ranking[rival] })
        and if own.last.possible is none and other.last.possible is none {
          ranking[boat] == ranking[rival]
        }
    }
  } by {
    ties.sure_tie_break_is_true(races, truth, boat_count, boat, own.last, rival, other.last)
    true_ranking_is_in_order(truth, boat_count, boat, rival)
  }
}

// With no more than one other race sailed, a boat's best race is all that counts.
proof fn best_race_can_be_total(points: [Points], best: Int) {
  require are_possible(points),
    points.count(each => each.surely_sailed) < 2,
    0 <= best < points.size,
    points.size <= 1 << 48
  require every each in points { points[best].best <= each.best }
  claim can_total(points, points[best].best)

  sure = points.find_where(each => each.surely_sailed) else best
  prove every at, each in points { at == sure or not each.surely_sailed }
  zeros = points.map(_ => 0)
  prove zeros.sum() == 0 and zeros.count(score => score > 0) == 0
  scores = zeros.with_item_at(sure, points[sure].best).with_item_at(best, points[best].best)
  prove worst_of(scores) == points[sure].best
}

// Each race that's kept has less doubt or the same, and each that isn't may not have been sailed.
pub spec fn is_thinned(after: [Points], kept: [Int], before: [Points], numbers: [Int]) -> Bool {
  after.size == kept.size and before.size == numbers.size and every at, was in before {
    if kept.find(numbers[at]) is some(now) {
      was.best <= after[now].best
        and after[now].worst <= was.worst
        and (after[now].surely_sailed or not was.surely_sailed)
    } else {
      not was.surely_sailed
    }
  }
}

// The same scores, with 0 for each race that isn't kept.
spec fn spread(scores: [Int], kept: [Int], numbers: [Int]) -> [Int] {
  numbers.map(number => if kept.find(number) is some(at) { scores.get(at) else 0 } else { 0 })
}

pub proof fn total_was_possible(
  after: [Points],
  kept: [Int],
  before: [Points],
  numbers: [Int],
  total: Int,
) {
  require is_rising(kept), is_rising(numbers), every number in kept { numbers.has(number) }
  require is_thinned(after, kept, before, numbers),
    are_possible(after),
    can_total(after, total),
    numbers.size <= 1 << 48
  claim can_total(before, total)

  prove every scores: [Int] {
    if are_scores(scores, after) { can_total(before, net_total(scores)) }
  } by {
    if are_scores(scores, after) {
      wider = spread(scores, kept, numbers)
      spread_adds_up(scores, kept, numbers)
      prove every at, score in scores { wider.has(score) } by {
        if numbers.find(kept[at]) is some(from) { prove wider[from] == score }
      }

      prove are_scores(wider, before)
      prove worst_of(wider) == worst_of(scores)
    }
  }
}

proof fn spread_adds_up(scores: [Int], kept: [Int], numbers: [Int]) {
  require is_rising(kept), is_rising(numbers), every number in kept { numbers.has(number) }
  require scores.size == kept.size
  claim spread(scores, kept, numbers).sum() == scores.sum()
  claim spread(scores, kept, numbers).count(score => score > 0) == scores.count(score => score > 0)
  decreases numbers.size

  last = numbers.last() else {
    prove kept.size == 0 by {
      if kept.size > 0 { prove numbers.has(kept[0]) }
    }

    return
  }

  earlier = numbers[..numbers.size - 1]
  if kept.find(last) is some(at) {
    prove at == kept.size - 1 by { prove numbers.has(kept[kept.size - 1]) }
    spread_adds_up(scores[..at], kept[..at], earlier)
    prove spread(scores, kept, numbers) == spread(scores[..at], kept[..at], earlier) + [scores[at]]
  } else {
    spread_adds_up(scores, kept, earlier)
  }
}

// What `score` claims of the prizes.
pub spec fn are_awarded(scored: Series) -> Bool {
  are_ranks(scored.ranks, scored.standings) and every at, prize in scored.prizes {
    (prize is :settled(_)) == (any rank in scored.ranks { rank.best == at + 1 == rank.worst })
      and if prize is :settled(boat) {
        boat < scored.ranks.size and scored.ranks[boat].best == at + 1 == scored.ranks[boat].worst
      }
  }
}

pub proof fn settled_prize_stays(after: Series, before: Series, at: Int) {
  require are_awarded(after),
    are_awarded(before),
    0 <= at < before.prizes.size,
    after.prizes.size == before.prizes.size
  require after.standings.size == before.standings.size,
    every own in after.standings { is_possible_standing(own) }
  require every boat, own in before.standings {
    every rival, other in before.standings {
      if is_surely_above(own, other) {
        is_surely_above(after.standings[boat], after.standings[rival])
      }
    }
  }

  claim if before.prizes[at] is :settled(_) { after.prizes[at] == before.prizes[at] }

  :settled(winner) = before.prizes[at] else return
  was = before.standings[winner]
  now = after.standings[winner]
  counts_no_more(
    before.standings,
    other => is_surely_above(other, was),
    after.standings,
    other => is_surely_above(other, now),
  )
  counts_no_more(
    after.standings,
    other => not is_surely_above(now, other),
    before.standings,
    other => not is_surely_above(was, other),
  )
  rank_has_room(after.standings, winner, winner)

  // The winner's ranks can only have narrowed, and still have room for it.
  prove after.ranks[winner].best == at + 1 == after.ranks[winner].worst

  // Any other boat is above the winner or below it, so it has another rank.
  :settled(boat) = after.prizes[at] else return
  if is_surely_above(now, after.standings[boat]) {
    above_ranks_higher(after.standings, winner, boat)
  }

  if is_surely_above(after.standings[boat], now) {
    above_ranks_higher(after.standings, boat, winner)
  }
}

// A boat's ranks have room for itself, and for a rival that it isn't parted from.
proof fn rank_has_room(standings: [Standing], boat: Int, rival: Int) {
  require 0 <= boat < standings.size, 0 <= rival < standings.size
  require every own in standings { is_possible_standing(own) }
  claim standings.count(other => is_surely_above(other, standings[boat]))
      + 1
      + Int(
        rival != boat
          and not is_surely_above(standings[boat], standings[rival])
          and not is_surely_above(standings[rival], standings[boat])
      )
    <= standings.count(other => not is_surely_above(standings[boat], other))
}
