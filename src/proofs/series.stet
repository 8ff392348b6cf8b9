// The lemmas behind the claims in series.stet.

part of series

proof fn lower_scores_total_less(low: [Int], high: [Int]) {
  require low.size == high.size, every at in 0..low.size { 0 <= low[at] <= high[at] }
  require low.count(score => score > 0) >= 2
  claim net_total(low) <= net_total(high)
}

proof fn some_score_counts(scores: [Int]) {
  require every score in scores { score >= 0 }
  require any score in scores { score > 0 }
  claim any score in scores { 0 < score <= net_total(scores) }
}

// If only one race was sailed, any other could have been the one that's dropped.
proof fn total_is_at_most_worst(points: [Points], scores: [Int]) {
  require are_possible(points), are_scores(scores, points)
  claim net_total(scores) <= net_total(points.map(each => each.worst))

  worsts = points.map(each => each.worst)
  if scores.count(score => score > 0) >= 2 {
    lower_scores_total_less(scores, worsts)
  } else if scores.size >= 2 {
    unsailed = scores.find(0) else return
    prove worst_of(worsts) == worsts[unsailed]
  }
}

proof fn rank_is_in_range(ranges: [Range], totals: [Int], own: Range, total: Int) {
  require are_within(totals, ranges), own.best <= total <= own.worst
  claim ranges.count(other => other.worst < own.best) <= totals.count(other => other < total)
  claim totals.count(other => other < total) + totals.count(other => other == total)
    <= ranges.count(other => other.best <= own.worst)

  if totals.size > 0 {
    rank_is_in_range(ranges[..totals.size - 1], totals[..totals.size - 1], own, total)
  }
}

spec fn is_award(prize: Prize, place: Int, totals: [Range], ranks: [Range]) -> Bool {
  is_unsettled = every rank in ranks { rank.best != place or rank.worst != place }
  match prize {
    :settled(boat) => boat < ranks.size and ranks[boat].best == place == ranks[boat].worst
    :tied(boats) => is_unsettled and are_rivals(boats, place, ranks) and every boat in boats {
      boat < totals.size and totals[boat].best == totals[boat].worst
    }
    :open(boats) => is_unsettled and are_rivals(boats, place, ranks) and any boat in boats {
      boat < totals.size and totals[boat].best != totals[boat].worst
    }
  }
}

spec fn are_rivals(boats: [Boat], place: Int, ranks: [Range]) -> Bool {
  (every boat in boats {
    boat < ranks.size and ranks[boat].best <= place <= ranks[boat].worst
  })
    and every boat in 0..ranks.size {
      if ranks[boat].best <= place <= ranks[boat].worst { boats.has(boat) }
    }
}

proof fn award_is_true(ranges: [Range], ranks: [Range], totals: [Int], prize: Prize, place: Int) {
  require are_within(totals, ranges),
    are_ranks(ranks, ranges),
    is_award(prize, place, ranges, ranks)
  claim is_true_of(prize, place, totals)

  match prize {
    :settled(winner) => {
      rank_is_in_range(ranges, totals, ranges[winner], totals[winner])
    }
    :tied(boats) => prove every boat in boats { ties_for(totals, boat, place) } by {
      exact_rivals_tie(ranges, ranks, totals, boat, place)
    }
    :open(_) => {}
  }
}

// Any boat that could be level with a rival is a rival too, so its total is known to be the same.
proof fn exact_rivals_tie(ranges: [Range], ranks: [Range], totals: [Int], boat: Int, place: Int) {
  require are_within(totals, ranges), are_ranks(ranks, ranges), 0 <= boat < totals.size
  require ranks[boat].best <= place <= ranks[boat].worst, ranks[boat].best < ranks[boat].worst
  require every other in 0..ranks.size {
    if ranks[other].best <= place <= ranks[other].worst {
      ranges[other].best == ranges[other].worst
    }
  }

  claim ties_for(totals, boat, place)

  total = totals[boat]
  prove every other in 0..ranges.size {
    if ranges[other].best <= total <= ranges[other].worst {
      ranges[other].best == ranges[other].worst
    }
  }
}

// Boats that share a place are on the same total.
pub proof fn holders_are_level(totals: [Int], one: Int, other: Int, place: Int) {
  require takes_place(totals, one, place), takes_place(totals, other, place)
  claim totals[one] == totals[other]
}

proof fn scores_can_total(points: [Points], scores: [Int]) {
  require are_scores(scores, points), scores.size <= 1 << 48
  claim can_total(points, net_total(scores))
}

// With no more than one other race sailed, a boat's best race is all that counts.
proof fn best_race_can_be_total(points: [Points], best: Int) {
  require are_possible(points),
    points.count(each => each.surely_sailed) < 2,
    0 <= best < points.size,
    points.size <= 1 << 48
  require every each in points { points[best].best <= each.best }
  claim can_total(points, points[best].best)

  sure = points.find_where(each => each.surely_sailed) else best
  prove every at, each in points { at == sure or not each.surely_sailed }
  zeros = points.map(_ => 0)
  prove zeros.sum() == 0 and zeros.count(score => score > 0) == 0
  scores = zeros.with_item_at(sure, points[sure].best).with_item_at(best, points[best].best)
  prove worst_of(scores) == points[sure].best
  prove net_total(scores) == points[best].best
  scores_can_total(points, scores)
}
