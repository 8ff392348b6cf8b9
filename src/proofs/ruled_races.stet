// Why a race keeps its promises once it's ruled on. Each ruled bunch takes one of the outcomes that
// it allowed for, so the lemmas about outcomes apply to it again.

part of ruled_races

pub proof fn ruled_race_is_well_formed(after: Race, before: Race, boat_count: Size) {
  require is_unruled(before, boat_count), follows_from(after, before, boat_count)
  claim is_well_formed(after, boat_count)
  claim every placing in after.placings { is_possible(placing, boat_count) }

  ruled_bunches_are_sound(after, before, boat_count)
  prove every boat in 0..boat_count { is_possible(after.placings[boat], boat_count) } by {
    places.places_are_possible(after.bunches, boat_count, boat)
  }
}

proof fn ruled_bunches_are_sound(after: Race, before: Race, boat_count: Size) {
  require is_unruled(before, boat_count), follows_from(after, before, boat_count)
  claim are_sound(after.bunches, boat_count)
  claim every bunch in after.bunches { bunch.ruled_order is none or is_decided(bunch) }

  prove every at, bunch in after.bunches {
    is_sound(bunch, boat_count)
      and (bunch.ruled_order is none or is_decided(bunch))
      and every boat: Boat {
        if bunch.holds(boat) { before.bunches[at].holds(boat) }
      }
  } by {
    ruled_bunch_is_sound(bunch, before.bunches[at], after.disqualified, boat_count)
  }
}

proof fn ruled_bunch_is_sound(after: Bunch, before: Bunch, disqualified: [Boat], boat_count: Size) {
  require is_sound(before, boat_count), before.ruled_order is none
  require is_ruled_from(after, before, disqualified)
  claim is_sound(after, boat_count)
  claim after.ruled_order is none or is_decided(after)
  claim every boat: Boat {
    after.holds(boat) == (crosses_in(after, boat) and not disqualified.has(boat))
  }

  claim every boat: Boat {
    if crosses_in(after, boat) { before.holds(boat) }
  }

  order = after.ruled_order else return
  placed = order.filter(boat => not disqualified.has(boat))

  // Each boat's place is its position in the order.
  prove every at, boat in placed {
    placing = place_in_bunch(after, boat)
    placing.surely_finished and placing.best == at + 1 and placing.worst == at + 1
  } by {
    ruled_place_is_exact(after, placed, at)
  }
}

proof fn ruled_place_is_exact(bunch: Bunch, placed: [Boat], at: Int) {
  require bunch.has_just(placed), placed.all_distinct(boat => boat), 0 <= at < placed.size
  claim place_in_bunch(bunch, placed[at]).surely_finished
  claim place_in_bunch(bunch, placed[at]).best == at + 1
  claim place_in_bunch(bunch, placed[at]).worst == at + 1

  this = bunch.confirmed[at]
  prove bunch.confirmed[at..].count(other => is_ahead(other, this)) == 0
}

pub proof fn ruled_race_keeps_order(
  after: Race,
  before: Race,
  boat_count: Size,
  leader: Boat,
  follower: Boat,
) {
  require is_unruled(before, boat_count), follows_from(after, before, boat_count)
  require is_before(before.bunches, leader, follower), leader < boat_count, follower < boat_count
  claim keeps_ahead(after, leader, follower)

  early = before.bunches.find_where(bunch => bunch.confirms(leader)) else return
  late = before.bunches.find_where(bunch => bunch.confirms(follower)) else return
  ruled_bunches_are_sound(after, before, boat_count)
  ruled_bunch_is_sound(after.bunches[early], before.bunches[early], after.disqualified, boat_count)
  ruled_bunch_is_sound(after.bunches[late], before.bunches[late], after.disqualified, boat_count)
  prove crosses_in(after.bunches[early], leader) and crosses_in(after.bunches[late], follower)
  prove if early == late and after.bunches[early].ruled_order is some(order) {
    precedes_in(order, leader, follower)
  }

  if not after.disqualified.has(leader) and not after.disqualified.has(follower) {
    prove after.bunches[early].confirms(leader) and after.bunches[late].confirms(follower)
    prove after.bunches.find_where(bunch => bunch.confirms(follower)) == late
    if early == late and after.bunches[early].ruled_order is some(order) {
      filter_keeps_order(order, boat => not after.disqualified.has(boat), leader, follower)
    }

    places.order_is_scored(after.bunches, leader, follower)
    arrivals.order_is_sure(after, boat_count, leader, follower)
  }
}

proof fn filter_keeps_order<T: Exact>(xs: [T], f: fn(T) -> Bool, one: T, other: T) {
  require f(one), f(other)
  claim precedes_in(xs.filter(f), one, other) == precedes_in(xs, one, other)
}

// Every boat's true place is in its range. Each race of a day goes through this, even with no
// rulings, when `after` is `before`.
pub proof fn ruled_race_is_true(after: Race, before: Race, finish: TrueFinish, boat_count: Size) {
  require is_unruled(before, boat_count), follows_from(after, before, boat_count)
  require goes_by_bunches(before, finish.seen, boat_count), bears_out(finish.seen, after, before)
  require finish.disqualified == after.disqualified
  claim is_true_of_race(after, finish, boat_count)
  claim if after.is_struck_out() { finishers(finish.seen, boat_count) == 0 }

  seen = finish.seen
  ends = ends_on(before.lines, before.bunches, seen, boat_count)
  ruled_bunches_are_sound(after, before, boat_count)
  prove every at, bunch in after.bunches {
    if bunch.ruled_order is some(order) {
      seen[start_of(ends, at)..ends[at]].filter(boat => 0 <= boat < boat_count)
        == order.map(boat => Int(boat))
    }
  } by {
    if bunch.ruled_order is some(order) {
      part_is_as_ruled(before.bunches, ends, seen, boat_count, at, order)
    }
  }

  // So each disqualified boat is an entrant that crossed.
  prove every boat in after.disqualified { boat < boat_count and seen.has(boat) } by {
    if after.bunches.find_where(bunch => crosses_in(bunch, boat)) is some(at)
        and after.bunches[at].ruled_order is some(order) {
      prove order.map(each => Int(each)).has(boat)
    }
  }

  placed_ends = ends_without(seen, ends, after.disqualified)
  ruled_outcomes(after.bunches, before.bunches, ends, finish, boat_count)
  prove are_distinct(finish.placed())
  outcomes.outcomes_are_kept(after.bunches, placed_ends, finish.placed(), boat_count)
  outcomes.outcomes_keep_order(after.bunches, placed_ends, finish.placed(), boat_count)
  prove every boat, placing in after.placings {
    holds_true_place(placing, boat, finish.placed(), boat_count)
  } by {
    outcomes.outcomes_add_up(after.bunches, placed_ends, finish.placed(), boat_count, boat)
  }

  if after.disqualified.first() is some(boat) {
    prove not after.is_struck_out()
  } else {
    filter_all(seen, boat => not is_among(finish.disqualified, boat))
    outcomes.finishers_are_in_bunches(after, seen, boat_count)
  }
}

// The entrants in a ruled bunch's part of the line are just its order.
proof fn part_is_as_ruled(
  bunches: [Bunch],
  ends: [Size],
  seen: [Int],
  boat_count: Size,
  at: Int,
  order: [Boat],
) {
  require are_sound(bunches, boat_count),
    are_outcomes(bunches, ends, seen, boat_count),
    0 <= at < bunches.size
  require bunches[at].ruled_order is none, is_allowed(bunches[at], order)
  require not bunches[at].is_disputed() or crossed_as(bunches[at], order, seen)
  claim seen[start_of(ends, at)..ends[at]].filter(boat => 0 <= boat < boat_count)
    == order.map(boat => Int(boat))

  bunch = bunches[at]
  start = start_of(ends, at)
  part = seen[start..ends[at]]
  outcomes.part_has_its_boats(bunches, ends, seen, boat_count, at)
  if bunch.is_disputed() {
    filter_none(seen[..start], boat => bunch.holds(boat))
    filter_none(seen[ends[at]..], boat => bunch.holds(boat))
  } else {
    outcomes.finishers_inside(bunch, part, boat_count)
  }
}

// Where the bunches end once the disqualified boats are taken off the line.
spec fn ends_without(seen: [Int], ends: [Size], disqualified: [Boat]) -> [Size] {
  ends.map(end => Size(seen.first_items(end).count(boat => not is_among(disqualified, boat))))
}

proof fn ruled_outcomes(
  after: [Bunch],
  before: [Bunch],
  ends: [Size],
  finish: TrueFinish,
  boat_count: Size,
) {
  require are_outcomes(before, ends, finish.seen, boat_count), after.size == before.size
  require every boat in finish.disqualified { boat < boat_count }
  require every at, bunch in after {
    is_ruled_from(bunch, before[at], finish.disqualified)
      and before[at].ruled_order is none
      and if bunch.ruled_order is some(order) {
        finish.seen[start_of(ends, at)..ends[at]].filter(boat => 0 <= boat < boat_count)
          == order.map(boat => Int(boat))
      }
  }

  claim are_outcomes(
    after,
    ends_without(finish.seen, ends, finish.disqualified),
    finish.placed(),
    boat_count,
  )

  seen = finish.seen
  placed_ends = ends_without(seen, ends, finish.disqualified)
  prove every at in 0..=after.size {
    start_of(placed_ends, at)
      == seen[..start_of(ends, at)].count(boat => not is_among(finish.disqualified, boat))
  }

  prove every at, bunch in after {
    start_of(placed_ends, at) <= placed_ends[at] <= finish.placed().size
      and is_outcome(bunch, finish.placed()[start_of(placed_ends, at)..placed_ends[at]], boat_count)
  } by {
    slice_is_filtered(
      seen,
      boat => not is_among(finish.disqualified, boat),
      start_of(ends, at),
      ends[at],
    )
    ruled_part_is_outcome(
      bunch,
      before[at],
      seen[start_of(ends, at)..ends[at]],
      finish.disqualified,
      boat_count,
    )
  }
}

proof fn slice_is_filtered(xs: [Int], f: fn(Int) -> Bool, from: Int, to: Int) {
  require 0 <= from <= to <= xs.size
  claim xs[..from].count(f) <= xs[..to].count(f) <= xs.filter(f).size
  claim xs.filter(f)[xs[..from].count(f)..xs[..to].count(f)] == xs[from..to].filter(f)
}

proof fn ruled_part_is_outcome(
  after: Bunch,
  before: Bunch,
  part: [Int],
  disqualified: [Boat],
  boat_count: Size,
) {
  require is_outcome(before, part, boat_count), is_ruled_from(after, before, disqualified)
  require every boat in disqualified { boat < boat_count }
  require if after.ruled_order is some(order) {
    part.filter(boat => 0 <= boat < boat_count) == order.map(boat => Int(boat))
  }

  claim is_outcome(after, part.filter(boat => not is_among(disqualified, boat)), boat_count)

  if after.ruled_order is some(order) {
    kept = part.filter(boat => not is_among(disqualified, boat))
    placed = order.filter(boat => not disqualified.has(boat))
    filters_commute(part, boat => 0 <= boat < boat_count, boat => not is_among(disqualified, boat))
    placed_as_ints(order, disqualified)
    order_is_outcome(after, placed, kept, boat_count)
  }
}

proof fn filters_commute(xs: [Int], f: fn(Int) -> Bool, g: fn(Int) -> Bool) {
  claim xs.filter(f).filter(g) == xs.filter(g).filter(f)
}

proof fn placed_as_ints(order: [Boat], disqualified: [Boat]) {
  claim order.map(boat => Int(boat)).filter(boat => not is_among(disqualified, boat))
    == order.filter(boat => not disqualified.has(boat)).map(boat => Int(boat))
}

proof fn order_is_outcome(bunch: Bunch, placed: [Boat], part: [Int], boat_count: Size) {
  require bunch.has_just(placed), part.all_distinct(boat => boat)
  require part.filter(boat => 0 <= boat < boat_count) == placed.map(boat => Int(boat))
  claim is_outcome(bunch, part, boat_count)

  entrants = part.filter(boat => 0 <= boat < boat_count)
  prove every at, each in bunch.confirmed { entrants[at] == each.boat and part.has(each.boat) }

  // The strays among them don't change the entrants' order.
  prove every late in 0..entrants.size {
    every early in 0..late { precedes_in(part, entrants[early], entrants[late]) }
  }
}

// Each dispute that `before` has an order for has the same one in `after`.
pub proof fn more_orders_narrow(after: Race, before: Race, unruled: Race, boat_count: Size) {
  require is_unruled(unruled, boat_count), after.disqualified == before.disqualified
  require follows_from(after, unruled, boat_count), follows_from(before, unruled, boat_count)
  require every at, bunch in before.bunches {
    bunch.ruled_order is none or bunch.ruled_order == after.bunches[at].ruled_order
  }

  claim is_narrower(after, before)

  ruled_bunches_are_sound(before, unruled, boat_count)
  prove every at, bunch in after.bunches { is_narrower_bunch(bunch, before.bunches[at]) } by {
    if before.bunches[at].ruled_order is none and bunch.ruled_order is some(order) {
      filter_all(order, boat => not after.disqualified.has(boat))
      order_narrows(bunch, before.bunches[at], order, boat_count)
    }
  }

  prove every boat, placing in after.placings { is_within(placing, before.placings[boat]) } by {
    placing_narrows(after, before, boat_count, boat)
  }

  prove every at, bunch in after.bunches { keeps_pairs(bunch, before.bunches[at]) } by {
    ruled_pairs_are_kept(bunch, before.bunches[at], unruled.bunches[at], after.disqualified)
  }

  ruled_bunches_are_sound(after, unruled, boat_count)
  sure_wins_are_kept(after, before, boat_count)
}

spec fn is_narrower_bunch(after: Bunch, before: Bunch) -> Bool {
  before.confirmed.size + before.fewest_extra <= after.confirmed.size + after.fewest_extra
    and after.confirmed.size + after.most_extra <= before.confirmed.size + before.most_extra
    and every boat: Boat {
      if after.holds(boat) {
        before.holds(boat) and is_within(place_in_bunch(after, boat), place_in_bunch(before, boat))
      } else {
        not (before.holds(boat) and place_in_bunch(before, boat).surely_finished)
      }
    }
}

proof fn order_narrows(after: Bunch, before: Bunch, order: [Boat], boat_count: Size) {
  require is_sound(before, boat_count), is_allowed(before, order), after.has_just(order)
  claim is_narrower_bunch(after, before)

  part = order.map(boat => Int(boat))
  allowed_order_is_outcome(before, order, boat_count)
  prove every at, boat in order {
    is_within(place_in_bunch(after, boat), place_in_bunch(before, boat))
  } by {
    ruled_place_is_exact(after, order, at)
    outcomes.finisher_is_in_range(before, part, at, boat_count, boat)
  }

  prove every boat: Boat {
    if before.holds(boat) and not order.has(boat) {
      not place_in_bunch(before, boat).surely_finished
    }
  } by {
    if before.holds(boat) and not order.has(boat) {
      outcomes.absentee_is_unsure(before, part, boat_count, boat)
    }
  }
}

proof fn allowed_order_is_outcome(bunch: Bunch, order: [Boat], boat_count: Size) {
  require is_sound(bunch, boat_count), is_allowed(bunch, order)
  claim is_outcome(bunch, order.map(boat => Int(boat)), boat_count)

  part = order.map(boat => Int(boat))
  outcomes.finishers_split(bunch, part, boat_count)
}

proof fn placing_narrows(after: Race, before: Race, boat_count: Size, boat: Boat) {
  require is_placed(after, boat_count), is_placed(before, boat_count), boat < boat_count
  require are_separate(after.bunches),
    are_separate(before.bunches),
    after.bunches.size == before.bunches.size
  require every at, bunch in after.bunches { is_narrower_bunch(bunch, before.bunches[at]) }
  claim is_within(after.placings[boat], before.placings[boat])

  at = before.bunches.find_where(bunch => bunch.holds(boat)) else return
  prove every other, bunch in before.bunches { other == at or not bunch.holds(boat) }
  prove every other, bunch in after.bunches { other == at or not bunch.holds(boat) }
  prove (before.bunches.find_where(bunch => bunch.confirms(boat))
      else before.bunches.find_where(bunch => bunch.doubtful.has(boat)))
    == at
  if after.bunches[at].holds(boat) {
    prove (after.bunches.find_where(bunch => bunch.confirms(boat))
        else after.bunches.find_where(bunch => bunch.doubtful.has(boat)))
      == at
    finishers_ahead_narrow(after.bunches, before.bunches, at)
  }
}

proof fn finishers_ahead_narrow(after: [Bunch], before: [Bunch], at: Int) {
  require 0 <= at <= after.size, after.size == before.size
  require every each, bunch in after { is_narrower_bunch(bunch, before[each]) }
  claim before[..at].sum(bunch => bunch.fewest_finishers())
    <= after[..at].sum(bunch => bunch.fewest_finishers())
  claim after[..at].sum(bunch => bunch.most_finishers())
    <= before[..at].sum(bunch => bunch.most_finishers())

  if at > 0 { finishers_ahead_narrow(after, before, at - 1) }
}

pub proof fn struck_race_is_unsure(after: Race, before: Race, boat_count: Size) {
  require follows_from(after, before, boat_count)
  claim if after.is_struck_out() {
    after.disqualified.size == 0 and not after.is_surely_sailed()
  }
}

// Two boats that were in order in a bunch still are.
spec fn keeps_pairs(after: Bunch, before: Bunch) -> Bool {
  opaque
  every front in before.confirmed {
    every back in before.confirmed {
      if is_ahead(front, back) {
        any one in after.confirmed {
          any other in after.confirmed {
            one.boat == front.boat and other.boat == back.boat and is_ahead(one, other)
          }
        }
      }
    }
  }
}

proof fn ruled_pairs_are_kept(after: Bunch, before: Bunch, unruled: Bunch, disqualified: [Boat]) {
  require is_ruled_from(after, unruled, disqualified), is_ruled_from(before, unruled, disqualified)
  require before.ruled_order is none or before.ruled_order == after.ruled_order
  claim keeps_pairs(after, before)
}

proof fn sure_wins_are_kept(after: Race, before: Race, boat_count: Size) {
  require are_sound(after.bunches, boat_count), are_sound(before.bunches, boat_count)
  require after.bunches.size == before.bunches.size
  require every at, bunch in after.bunches {
    is_narrower_bunch(bunch, before.bunches[at]) and keeps_pairs(bunch, before.bunches[at])
  }

  claim keeps_sure_wins(after, before)

  prove every leader: Boat {
    every follower: Boat {
      if surely_beats(arrival_in(before, leader), arrival_in(before, follower)) {
        surely_beats(arrival_in(after, leader), arrival_in(after, follower))
      }
    }
  } by {
    if arrival_in(before, leader) is some(front) {
      arrivals.arrival_is_found(after, boat_count, front.bunch, leader)
      prove arrival_in(after, leader) is some(now)
        and now.bunch == front.bunch
        and now.surely_finished
      if arrival_in(after, follower) is some(back) {
        arrivals.arrival_is_found(before, boat_count, back.bunch, follower)
        arrivals.arrival_is_found(after, boat_count, back.bunch, follower)
        prove arrival_in(before, follower) is some(was) and was.bunch == back.bunch
        prove keeps_pairs(after.bunches[front.bunch], before.bunches[front.bunch])
      }
    }
  }
}
