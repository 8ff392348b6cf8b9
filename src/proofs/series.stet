// The lemmas behind the claims in series.stet.

part of series

proof fn lower_scores_total_less(low: [Int], high: [Int]) {
  require low.size == high.size, every at in 0..low.size { low[at] <= high[at] }
  claim net_total(low) <= net_total(high)
}

pub proof fn rank_is_in_range(ranges: [Range], totals: [Int], own: Range, total: Int) {
  require are_within(totals, ranges), own.best <= total <= own.worst
  claim ranges.count(other => other.worst < own.best) <= totals.count(other => other < total)
  claim totals.count(other => other < total) + totals.count(other => other == total)
    <= ranges.count(other => other.best <= own.worst)

  if totals.size > 0 {
    rank_is_in_range(ranges[..totals.size - 1], totals[..totals.size - 1], own, total)
  }
}

spec fn is_award(prize: Prize, place: Int, totals: [Range], ranks: [Range]) -> Bool {
  is_unsettled = every rank in ranks { rank.best != place or rank.worst != place }
  match prize {
    :settled(boat) => boat < ranks.size and ranks[boat].best == place == ranks[boat].worst
    :tied(boats) => is_unsettled and are_rivals(boats, place, ranks) and every boat in boats {
      boat < totals.size and totals[boat].best == totals[boat].worst
    }
    :open(boats) => is_unsettled and are_rivals(boats, place, ranks) and any boat in boats {
      boat < totals.size and totals[boat].best != totals[boat].worst
    }
  }
}

spec fn are_rivals(boats: [Boat], place: Int, ranks: [Range]) -> Bool {
  (every boat in boats {
    boat < ranks.size and ranks[boat].best <= place <= ranks[boat].worst
  })
    and every boat in 0..ranks.size {
      if ranks[boat].best <= place <= ranks[boat].worst { boats.has(boat) }
    }
}

proof fn award_is_true(ranges: [Range], ranks: [Range], totals: [Int], prize: Prize, place: Int) {
  require are_within(totals, ranges),
    are_ranks(ranks, ranges),
    is_award(prize, place, ranges, ranks)
  claim is_true_of(prize, place, totals)

  prove every boat in 0..totals.size {
    if takes_place(totals, boat, place) { ranks[boat].best <= place <= ranks[boat].worst }
  } by {
    rank_is_in_range(ranges, totals, ranges[boat], totals[boat])
    counts_split(totals, totals[boat])
  }

  match prize {
    :settled(winner) => {
      rank_is_in_range(ranges, totals, ranges[winner], totals[winner])
      counts_split(totals, totals[winner])
      prove wins_outright(totals, winner, place)
      prove every boat in 0..totals.size {
        if takes_place(totals, boat, place) { boat == winner }
      } by {
        holders_are_level(totals, boat, winner, place)
        two_are_counted(totals, boat, winner)
      }
    }
    :tied(boats) => prove every boat in boats { ties_for(totals, boat, place) } by {
      exact_rivals_tie(ranges, ranks, totals, boat, place)
    }
    :open(_) => {}
  }
}

// Any boat that could be level with a rival is a rival too, so its total is known to be the same.
proof fn exact_rivals_tie(ranges: [Range], ranks: [Range], totals: [Int], boat: Int, place: Int) {
  require are_within(totals, ranges), are_ranks(ranks, ranges), 0 <= boat < totals.size
  require ranks[boat].best <= place <= ranks[boat].worst, ranks[boat].best < ranks[boat].worst
  require every other in 0..ranks.size {
    if ranks[other].best <= place <= ranks[other].worst {
      ranges[other].best == ranges[other].worst
    }
  }

  claim ties_for(totals, boat, place)

  total = totals[boat]
  prove every other in 0..ranges.size {
    if ranges[other].best <= total <= ranges[other].worst {
      ranges[other].best == ranges[other].worst
    }
  } by {
    wider_total_has_wider_rank(ranges, ranges[boat], ranges[other])
  }

  rank_is_exact(ranges, totals, total)
  counts_split(totals, total)
}

proof fn wider_total_has_wider_rank(ranges: [Range], narrow: Range, wide: Range) {
  require wide.best <= narrow.best, narrow.worst <= wide.worst
  claim ranges.count(other => other.worst < wide.best)
    <= ranges.count(other => other.worst < narrow.best)
  claim ranges.count(other => other.best <= narrow.worst)
    <= ranges.count(other => other.best <= wide.worst)
}

proof fn rank_is_exact(ranges: [Range], totals: [Int], total: Int) {
  require are_within(totals, ranges)
  require every range in ranges {
    if range.best <= total <= range.worst { range.best == range.worst }
  }

  claim ranges.count(other => other.worst < total) == totals.count(other => other < total)
  claim ranges.count(other => other.best <= total) == totals.count(other => other <= total)

  if totals.size > 0 {
    rank_is_exact(ranges[..totals.size - 1], totals[..totals.size - 1], total)
  }
}

pub proof fn counts_split(totals: [Int], total: Int) {
  claim totals.count(other => other <= total)
    == totals.count(other => other < total) + totals.count(other => other == total)
}

// Boats that share a place are on the same total.
pub proof fn holders_are_level(totals: [Int], one: Int, other: Int, place: Int) {
  require takes_place(totals, one, place), takes_place(totals, other, place)
  claim totals[one] == totals[other]

  lower_total_is_ahead(totals, totals[one], totals[other])
  lower_total_is_ahead(totals, totals[other], totals[one])
}

proof fn lower_total_is_ahead(totals: [Int], low: Int, high: Int) {
  claim if low < high {
    totals.count(total => total <= low) <= totals.count(total => total < high)
  }
}

proof fn two_are_counted(totals: [Int], one: Int, other: Int) {
  require 0 <= one < totals.size, 0 <= other < totals.size, totals[one] == totals[other]
  claim one == other or totals.count(total => total == totals[other]) > 1
}
