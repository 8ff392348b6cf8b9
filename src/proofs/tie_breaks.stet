// Why the listed disputes decide a tie-break between two of a prize's contenders. Each bunch that
// has a say in their order, in a race that the tie-break could go back to, is listed.

part of disputes

spec fn rival_in(race: Race, boat: Boat) -> Rival {
  Rival { boat, arrival: arrival_in(race, boat) }
}

// The boat contends for the place, and its tie-break could go back to this race.
spec fn is_rival(scored: Series, boat: Boat, place: Int, at: Size) -> Bool {
  contends_for(scored, boat, place)
    and boat < scored.standings.size
    and scored.standings[boat].last.could_go_back_to(at)
}

spec fn are_rivals(rivals: [Rival], race: Race, at: Size, scored: Series) -> Bool {
  every boat: Boat {
    every place in 1..=scored.prizes.size {
      if is_rival(scored, boat, place, at) { rivals.has(rival_in(race, boat)) }
    }
  }
}

spec fn is_at_stake(bunch: Bunch, one: Rival, other: Rival, scored: Series) -> Bool {
  one.boat < scored.standings.size
    and other.boat < scored.standings.size
    and has_open_tie_break(one, other, scored)
    and could_reorder(bunch, one, other)
}

spec fn covers_tie_breaks(dispute: Dispute, rivals: [Rival], scored: Series) -> Bool {
  every one in rivals {
    every other in rivals {
      every place in 1..=scored.prizes.size {
        if is_at_stake(dispute.bunch, one, other, scored)
            and contends_for(scored, one.boat, place)
            and contends_for(scored, other.boat, place) {
          not dispute.can_wait() and dispute.prizes.has(place)
        }
      }
    }
  }
}

// The bunch could decide a tie-break between two contenders for the place.
spec fn could_break_tie(race: Race, at: Size, bunch: Bunch, scored: Series, place: Int) -> Bool {
  opaque
  bunch.is_disputed() and any one: Boat {
    any other: Boat {
      is_rival(scored, one, place, at)
        and is_rival(scored, other, place, at)
        and is_at_stake(bunch, rival_in(race, one), rival_in(race, other), scored)
    }
  }
}

spec fn lists_tie_break(
  disputes: [Dispute],
  race: Race,
  at: Size,
  bunch: Bunch,
  scored: Series,
) -> Bool {
  every place in 1..=scored.prizes.size {
    if could_break_tie(race, at, bunch, scored, place) { is_listed(disputes, at, bunch, place) }
  }
}

spec fn lists_tie_breaks(disputes: [Dispute], race: Race, at: Size, scored: Series) -> Bool {
  every bunch in race.bunches { lists_tie_break(disputes, race, at, bunch, scored) }
}

// Two contenders have the same totals on both days, and any tie-break between them goes alike.
proof fn order_is_decided(
  races: [Race],
  scored: Series,
  disputes: [Dispute],
  place: Int,
  one: [TrueFinish],
  other: [TrueFinish],
  boat: Boat,
  rival: Boat,
) {
  require is_scored(races, scored),
    is_possible_day(one, races, scored),
    is_possible_day(other, races, scored)
  require every at, race in races { lists_tie_breaks(disputes, race, at, scored) }
  require 1 <= place <= scored.prizes.size, agree_on(disputes, place, one, other)
  require contends_for(scored, boat, place), contends_for(scored, rival, place)
  require true_totals(one, scored.ranks.size)[boat] == true_totals(other, scored.ranks.size)[boat]
  require true_totals(one, scored.ranks.size)[rival] == true_totals(other, scored.ranks.size)[rival]
  claim (true_ranking(one, scored.ranks.size)[boat] < true_ranking(one, scored.ranks.size)[rival])
    == (true_ranking(other, scored.ranks.size)[boat]
      < true_ranking(other, scored.ranks.size)[rival])

  boat_count = scored.ranks.size
  series.true_ranking_is_in_order(one, boat_count, boat, rival)
  series.true_ranking_is_in_order(other, boat_count, boat, rival)
  if true_totals(one, boat_count)[boat] != true_totals(one, boat_count)[rival] { return }

  own = scored.standings[boat].last
  theirs = scored.standings[rival].last
  prove every at, race in races {
    every bunch in race.bunches {
      if boat != rival
          and not (own.beats(theirs) or theirs.beats(own))
          and own.could_go_back_to(at)
          and theirs.could_go_back_to(at)
          and bunch.is_disputed()
          and could_reorder(bunch, rival_in(race, boat), rival_in(race, rival)) {
        went_alike(bunch, one[at].placed(), other[at].placed())
      }
    }
  } by {
    prove could_break_tie(race, at, bunch, scored, place)
    prove is_listed(disputes, at, bunch, place)
  }

  tie_break_is_decided(races, one, other, boat_count, boat, own, rival, theirs)
}

proof fn tie_break_is_decided(
  races: [Race],
  one: [TrueFinish],
  other: [TrueFinish],
  boat_count: Size,
  boat: Boat,
  own: LastFinish,
  rival: Boat,
  theirs: LastFinish,
) {
  require ties.went_as(races, one, boat_count), ties.went_as(races, other, boat_count)
  require boat < boat_count, rival < boat_count, races.size <= 1 << 48
  require ties.is_last_finish(own, races, boat), ties.is_last_finish(theirs, races, rival)
  require every at, race in races {
    every bunch in race.bunches {
      if boat != rival
          and not (own.beats(theirs) or theirs.beats(own))
          and own.could_go_back_to(at)
          and theirs.could_go_back_to(at)
          and bunch.is_disputed()
          and could_reorder(bunch, rival_in(race, boat), rival_in(race, rival)) {
        went_alike(bunch, one[at].placed(), other[at].placed())
      }
    }
  }

  claim wins_tie_break(true_scores(one, boat, boat_count), true_scores(one, rival, boat_count))
    == wins_tie_break(true_scores(other, boat, boat_count), true_scores(other, rival, boat_count))

  own_first = true_scores(one, boat, boat_count)
  rival_first = true_scores(one, rival, boat_count)
  own_second = true_scores(other, boat, boat_count)
  rival_second = true_scores(other, rival, boat_count)
  ties.tie_break_is_total(own_first, rival_first)
  ties.tie_break_is_total(own_second, rival_second)
  if boat == rival { return }
  if own.beats(theirs) {
    ties.sure_tie_break_is_true(races, one, boat_count, boat, own, rival, theirs)
    ties.sure_tie_break_is_true(races, other, boat_count, boat, own, rival, theirs)
    return
  }

  if theirs.beats(own) {
    ties.sure_tie_break_is_true(races, one, boat_count, rival, theirs, boat, own)
    ties.sure_tie_break_is_true(races, other, boat_count, rival, theirs, boat, own)
    return
  }

  // The tie-break stops at the last race that either boat surely finished.
  from = max(own.sure?.race_index else 0, theirs.sure?.race_index else 0)
  prove every at in from..races.size {
    compare_alike(own_first[at], rival_first[at], own_second[at], rival_second[at])
  } by {
    ties.points_follow_scores(one[at], boat_count, boat, rival)
    ties.points_follow_scores(other[at], boat_count, boat, rival)
    race_order_is_decided(races[at], one[at].placed(), other[at].placed(), boat_count, boat, rival)
  }

  if from > 0 {
    ties.points_follow_scores(one[from], boat_count, boat, rival)

    // One of the two took a place there, which the other can't share.
    ties.placing_is_true(races[from], one[from].placed(), boat_count, boat)
    arrivals.places_differ(races[from], one[from].placed(), boat_count, boat, rival)

    // So the tie-break goes no further back.
    prove own_first[from] != rival_first[from]
  }

  later_races_decide(own_first, rival_first, own_second, rival_second, from)
}

// The first two scores are in the same order as the second two.
spec fn compare_alike(own: Int, rival: Int, own_again: Int, rival_again: Int) -> Bool {
  (own < rival) == (own_again < rival_again) and (own > rival) == (own_again > rival_again)
}

proof fn later_races_decide(
  own: [Int],
  rival: [Int],
  own_again: [Int],
  rival_again: [Int],
  from: Int,
) {
  require own.size == rival.size, own_again.size == own.size, rival_again.size == own.size
  require from == 0 or (0 < from < own.size and own[from] != rival[from])
  require every at in from..own.size {
    compare_alike(own[at], rival[at], own_again[at], rival_again[at])
  }

  claim wins_tie_break(own, rival) == wins_tie_break(own_again, rival_again)

  last = own.size - 1
  if last >= 0 and own[last] == rival[last] {
    later_races_decide(own[..last], rival[..last], own_again[..last], rival_again[..last], from)
  }
}

// Two boats of one bunch are in that bunch's order. Otherwise it's enough to know which finished.
proof fn race_order_is_decided(
  race: Race,
  one: [Int],
  other: [Int],
  boat_count: Size,
  boat: Boat,
  rival: Boat,
) {
  require outcomes.could_go_as(race, one, boat_count), outcomes.could_go_as(race, other, boat_count)
  require boat < boat_count, rival < boat_count, boat != rival
  require every bunch in race.bunches {
    if bunch.is_disputed() and could_reorder(bunch, rival_in(race, boat), rival_in(race, rival)) {
      went_alike(bunch, one, other)
    }
  }

  claim compare_alike(
    true_score(one, boat, boat_count),
    true_score(one, rival, boat_count),
    true_score(other, boat, boat_count),
    true_score(other, rival, boat_count),
  )

  if surely_beats(arrival_in(race, boat), arrival_in(race, rival)) {
    arrivals.sure_win_is_true(race, one, boat_count, boat, rival)
    arrivals.sure_win_is_true(race, other, boat_count, boat, rival)
    return
  }

  if surely_beats(arrival_in(race, rival), arrival_in(race, boat)) {
    arrivals.sure_win_is_true(race, one, boat_count, rival, boat)
    arrivals.sure_win_is_true(race, other, boat_count, rival, boat)
    return
  }

  arrivals.arrival_is_true(race, one, boat_count, rival)
  arrivals.arrival_is_true(race, other, boat_count, boat)
  arrivals.places_differ(race, one, boat_count, boat, rival)
  arrivals.places_differ(race, one, boat_count, rival, boat)
  arrivals.places_differ(race, other, boat_count, boat, rival)
  arrivals.places_differ(race, other, boat_count, rival, boat)
  if arrival_in(race, boat) is some(own)
      and arrival_in(race, rival) is some(theirs)
      and own.bunch == theirs.bunch {
    bunch = race.bunches[own.bunch]
    prove could_reorder(bunch, rival_in(race, boat), rival_in(race, rival))
    place_is_decided(race, one, other, boat_count, own.bunch, boat)
    place_is_decided(race, one, other, boat_count, own.bunch, rival)
    return
  }

  prove one.has(boat) == other.has(boat)

  prove one.has(rival) == other.has(rival)

  arrivals.earlier_bunch_wins(race, one, boat_count, boat, rival)
  arrivals.earlier_bunch_wins(race, one, boat_count, rival, boat)
  arrivals.earlier_bunch_wins(race, other, boat_count, boat, rival)
  arrivals.earlier_bunch_wins(race, other, boat_count, rival, boat)
}

// If a boat's bunch went alike, only the finishers of the bunches ahead can move it.
proof fn place_is_decided(
  race: Race,
  one: [Int],
  other: [Int],
  boat_count: Size,
  at: Int,
  boat: Boat,
) {
  require outcomes.could_go_as(race, one, boat_count), outcomes.could_go_as(race, other, boat_count)
  require 0 <= at < race.bunches.size, race.bunches[at].holds(boat), boat < boat_count
  require not race.bunches[at].is_disputed() or went_alike(race.bunches[at], one, other)
  claim one.has(boat) == other.has(boat)
  claim if one.has(boat) {
    true_score(one, boat, boat_count) - race.bunches[..at].sum(each => crossed(each, one))
      == true_score(other, boat, boat_count) - race.bunches[..at].sum(each => crossed(each, other))
  }

  prove place_inside(race.bunches[at], one, boat) == place_inside(race.bunches[at], other, boat)
}
