// The lemmas behind the claims in series.stet.

part of series

proof fn lower_scores_total_less(low: [Int], high: [Int]) {
  require low.size == high.size, every at in 0..low.size { 0 <= low[at] <= high[at] }
  require low.count(score => score > 0) >= 2
  claim net_total(low) <= net_total(high)
}

proof fn some_score_counts(scores: [Int]) {
  require every score in scores { score >= 0 }
  require any score in scores { score > 0 }
  claim any score in scores { 0 < score <= net_total(scores) }
}

// If only one race was sailed, any other could have been the one that's dropped.
proof fn total_is_at_most_worst(points: [Points], scores: [Int]) {
  require are_possible(points), are_scores(scores, points)
  claim net_total(scores) <= net_total(points.map(each => each.worst))

  worsts = points.map(each => each.worst)
  if scores.count(score => score > 0) >= 2 {
    lower_scores_total_less(scores, worsts)
  } else if scores.size >= 2 {
    unsailed = scores.find(0) else return
    prove worst_of(worsts) == worsts[unsailed]
  }
}

proof fn rank_is_in_range(ranges: [Range], totals: [Int], own: Range, total: Int) {
  require are_within(totals, ranges), own.best <= total <= own.worst
  claim ranges.count(other => other.worst < own.best) <= totals.count(other => other < total)
  claim totals.count(other => other < total) + totals.count(other => other == total)
    <= ranges.count(other => other.best <= own.worst)

  if totals.size > 0 {
    rank_is_in_range(ranges[..totals.size - 1], totals[..totals.size - 1], own, total)
  }
}

spec fn is_award(prize: Prize, place: Int, totals: [Range], ranks: [Range]) -> Bool {
  is_unsettled = every rank in ranks { rank.best != place or rank.worst != place }
  match prize {
    :settled(boat) => boat < ranks.size and ranks[boat].best == place == ranks[boat].worst
    :tied(boats) => is_unsettled and are_rivals(boats, place, ranks) and every boat in boats {
      boat < totals.size and totals[boat].best == totals[boat].worst
    }
    :open(boats) => is_unsettled and are_rivals(boats, place, ranks) and any boat in boats {
      boat < totals.size and totals[boat].best != totals[boat].worst
    }
  }
}

spec fn are_rivals(boats: [Boat], place: Int, ranks: [Range]) -> Bool {
  (every boat in boats {
    boat < ranks.size and ranks[boat].best <= place <= ranks[boat].worst
  })
    and every boat in 0..ranks.size {
      if ranks[boat].best <= place <= ranks[boat].worst { boats.has(boat) }
    }
}

proof fn award_is_true(ranges: [Range], ranks: [Range], totals: [Int], prize: Prize, place: Int) {
  require are_within(totals, ranges),
    are_ranks(ranks, ranges),
    is_award(prize, place, ranges, ranks)
  claim is_true_of(prize, place, totals)

  match prize {
    :settled(winner) => {
      rank_is_in_range(ranges, totals, ranges[winner], totals[winner])
    }
    :tied(boats) => prove every boat in boats { ties_for(totals, boat, place) } by {
      exact_rivals_tie(ranges, ranks, totals, boat, place)
    }
    :open(_) => {}
  }
}

// Any boat that could be level with a rival is a rival too, so its total is known to be the same.
proof fn exact_rivals_tie(ranges: [Range], ranks: [Range], totals: [Int], boat: Int, place: Int) {
  require are_within(totals, ranges), are_ranks(ranks, ranges), 0 <= boat < totals.size
  require ranks[boat].best <= place <= ranks[boat].worst, ranks[boat].best < ranks[boat].worst
  require every other in 0..ranks.size {
    if ranks[other].best <= place <= ranks[other].worst {
      ranges[other].best == ranges[other].worst
    }
  }

  claim ties_for(totals, boat, place)

  total = totals[boat]
  prove every other in 0..ranges.size {
    if ranges[other].best <= total <= ranges[other].worst {
      ranges[other].best == ranges[other].worst
    }
  }
}

// Boats that share a place are on the same total.
pub proof fn holders_are_level(totals: [Int], one: Int, other: Int, place: Int) {
  require takes_place(totals, one, place), takes_place(totals, other, place)
  claim totals[one] == totals[other]
}

// With no more than one other race sailed, a boat's best race is all that counts.
proof fn best_race_can_be_total(points: [Points], best: Int) {
  require are_possible(points),
    points.count(each => each.surely_sailed) < 2,
    0 <= best < points.size,
    points.size <= 1 << 48
  require every each in points { points[best].best <= each.best }
  claim can_total(points, points[best].best)

  sure = points.find_where(each => each.surely_sailed) else best
  prove every at, each in points { at == sure or not each.surely_sailed }
  zeros = points.map(_ => 0)
  prove zeros.sum() == 0 and zeros.count(score => score > 0) == 0
  scores = zeros.with_item_at(sure, points[sure].best).with_item_at(best, points[best].best)
  prove worst_of(scores) == points[sure].best
}

// Each race that's kept has less doubt or the same, and each that isn't may not have been sailed.
pub spec fn is_thinned(after: [Points], kept: [Int], before: [Points], numbers: [Int]) -> Bool {
  after.size == kept.size and before.size == numbers.size and every at, was in before {
    if kept.find(numbers[at]) is some(now) {
      was.best <= after[now].best
        and after[now].worst <= was.worst
        and (after[now].surely_sailed or not was.surely_sailed)
    } else {
      not was.surely_sailed
    }
  }
}

// The same scores, with 0 for each race that isn't kept.
spec fn spread(scores: [Int], kept: [Int], numbers: [Int]) -> [Int] {
  numbers.map(number => if kept.find(number) is some(at) { scores.get(at) else 0 } else { 0 })
}

pub proof fn total_was_possible(
  after: [Points],
  kept: [Int],
  before: [Points],
  numbers: [Int],
  total: Int,
) {
  require is_rising(kept), is_rising(numbers), every number in kept { numbers.has(number) }
  require is_thinned(after, kept, before, numbers),
    are_possible(after),
    can_total(after, total),
    numbers.size <= 1 << 48
  claim can_total(before, total)

  prove every scores: [Int] {
    if are_scores(scores, after) { can_total(before, net_total(scores)) }
  } by {
    if are_scores(scores, after) {
      wider = spread(scores, kept, numbers)
      spread_adds_up(scores, kept, numbers)
      prove every at, score in scores { wider.has(score) } by {
        if numbers.find(kept[at]) is some(from) { prove wider[from] == score }
      }

      prove are_scores(wider, before)
      prove worst_of(wider) == worst_of(scores)
    }
  }
}

proof fn spread_adds_up(scores: [Int], kept: [Int], numbers: [Int]) {
  require is_rising(kept), is_rising(numbers), every number in kept { numbers.has(number) }
  require scores.size == kept.size
  claim spread(scores, kept, numbers).sum() == scores.sum()
  claim spread(scores, kept, numbers).count(score => score > 0) == scores.count(score => score > 0)
  decreases numbers.size

  last = numbers.last() else {
    prove kept.size == 0 by {
      if kept.size > 0 { prove numbers.has(kept[0]) }
    }

    return
  }

  earlier = numbers[..numbers.size - 1]
  if kept.find(last) is some(at) {
    prove at == kept.size - 1 by { prove numbers.has(kept[kept.size - 1]) }
    spread_adds_up(scores[..at], kept[..at], earlier)
    prove spread(scores, kept, numbers) == spread(scores[..at], kept[..at], earlier) + [scores[at]]
  } else {
    spread_adds_up(scores, kept, earlier)
  }
}

// What `score` claims of the prizes.
pub spec fn are_awarded(scored: Series) -> Bool {
  are_ranks(scored.ranks, scored.totals) and every at, prize in scored.prizes {
    (prize is :settled(_)) == (any rank in scored.ranks { rank.best == at + 1 == rank.worst })
      and every totals: [Int] {
        if are_within(totals, scored.totals) { is_true_of(prize, at + 1, totals) }
      }
  }
}

pub proof fn settled_prize_stays(after: Series, before: Series, at: Int) {
  require are_awarded(after),
    are_awarded(before),
    0 <= at < before.prizes.size,
    after.prizes.size == before.prizes.size
  require after.totals.size == before.totals.size,
    after.totals.size <= 1 << 48,
    every boat, total in after.totals {
      before.totals[boat].best <= total.best <= total.worst <= before.totals[boat].worst
    }

  claim if before.prizes[at] is :settled(_) { after.prizes[at] == before.prizes[at] }

  :settled(winner) = before.prizes[at] else return
  boat = before.ranks.find_where(rank => rank.best == at + 1 == rank.worst) else return
  totals = after.totals.map(total => total.best)
  prove are_within(totals, after.totals) and are_within(totals, before.totals)
  ranks_narrow(after.totals, before.totals, after.totals[boat], before.totals[boat])
  rank_is_in_range(after.totals, totals, after.totals[boat], totals[boat])
  prove totals.count(total => total == totals[boat]) > 0
  prove after.ranks[boat].best == at + 1 == after.ranks[boat].worst
  :settled(other) = after.prizes[at] else return
  prove wins_outright(totals, winner, at + 1) and is_true_of(after.prizes[at], at + 1, totals)
  prove takes_place(totals, winner, at + 1)
}

proof fn ranks_narrow(after: [Range], before: [Range], now: Range, was: Range) {
  require was.best <= now.best, now.worst <= was.worst, after.size == before.size
  require every at, range in after {
    before[at].best <= range.best and range.worst <= before[at].worst
  }

  claim before.count(other => other.worst < was.best)
    <= after.count(other => other.worst < now.best)
  claim after.count(other => other.best <= now.worst)
    <= before.count(other => other.best <= was.worst)

  if after.size > 0 {
    ranks_narrow(after[..after.size - 1], before[..after.size - 1], now, was)
  }
}
