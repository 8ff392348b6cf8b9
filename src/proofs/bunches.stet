// The lemmas behind the claims in bunches.stet.

part of bunches

spec fn is_reach(line: [Reading], reach: [Size]) -> Bool {
  every at in 0..line.size {
    every boat: Boat {
      if line[at].could_be(boat) { boat < reach.size and at < reach[boat] }
    }
  }
}

spec fn are_confirmed(lines: Lines, confirmed: [Confirmed], boat_count: Int) -> Bool {
  confirmed.all_distinct(each => each.boat)
    and (every each in confirmed { each.boat < boat_count and is_true_to(lines, each) })
    and every boat in 0..boat_count {
      if surely_has(lines.a, boat) and surely_has(lines.b, boat) {
        any each in confirmed { each.boat == boat }
      }
    }
}

spec fn Survey.is_of(self, confirmed: [Confirmed]) -> Bool {
  are_confirmed(@lines, confirmed, @reach_a.size) and every boat: Boat {
    @confirmed.has(boat) == any each in confirmed { each.boat == boat }
  }
}

spec fn follow_in_turn(bunches: [Bunch]) -> Bool {
  every late, bunch in bunches {
    every early in 0..late {
      bunches[early].end.a <= bunch.start.a and bunches[early].end.b <= bunch.start.b
    }
  }
}

proof fn stretches_are_separate(lines: Lines, bunches: [Bunch]) {
  require follow_in_turn(bunches), every bunch in bunches { is_stretch(lines, bunch) }
  claim are_separate(bunches)
}

// Each boat was picked for a different number that could be it.
spec fn are_picked(boats: [Boat], readings: [Reading]) -> Bool {
  boats.all_distinct(boat => boat)
    and (every boat in boats { could_be_in(readings, 0, readings.size, boat) })
    and boats.size <= readings.count(reading => reading is not :unmatched(_))
    and boats.count(boat => not is_on(readings, boat))
      <= readings.count(reading => reading is not :boat(_))
}

// With no boat written twice, there's a named boat for each number that isn't open.
proof fn named_are_counted(part: [Reading], named: [Boat]) {
  require every boat: Boat {
    if is_on(part, boat) { named.has(boat) }
  }

  claim has_repeat(part) or part.count(reading => reading is :boat(_)) <= named.size

  if not has_repeat(part) {
    pigeonhole(
      part.filter(reading => reading is :boat(_)),
      reading => if reading is :boat(boat) { boat } else { 0 },
      named,
    )
  }
}

spec fn are_all_in(part: [Reading], boats: [Boat]) -> Bool {
  every boat: Boat {
    if could_be_in(part, 0, part.size, boat) { boats.has(boat) }
  }
}

// The bunch has the boats that bunch_between gives it.
spec fn Survey.made(self, confirmed: [Confirmed], bunch: Bunch) -> Bool {
  @is_of(confirmed)
    and bunch.start.a <= bunch.end.a <= @lines.a.size
    and bunch.start.b <= bunch.end.b <= @lines.b.size
    and is_clean(@lines, bunch.start)
    and is_clean(@lines, bunch.end)
    and bunch.confirmed == confirmed.filter(each => bunch.start.a <= each.a.first < bunch.end.a)
    and every boat: Boat {
      bunch.doubtful.has(boat)
        == (is_between(@lines, bunch.start, bunch.end, boat) and not @confirmed.has(boat))
    }
}

proof fn made_bunch_is_stretch(survey: Survey, confirmed: [Confirmed], bunch: Bunch) {
  require survey.made(confirmed, bunch)
  claim is_stretch(survey.lines, bunch)
}

proof fn made_bunch_has_entrants(survey: Survey, confirmed: [Confirmed], bunch: Bunch) {
  require survey.made(confirmed, bunch)
  claim bunch.confirmed.all_distinct(each => each.boat)
  claim every each in bunch.confirmed {
    each.boat < survey.reach_a.size and not bunch.doubtful.has(each.boat)
  }

  claim if are_consistent(survey.lines, survey.reach_a.size) {
    every boat in bunch.doubtful { boat < survey.reach_a.size }
  }
}

proof fn part_is_held(lines: Lines, bunch: Bunch) {
  require is_stretch(lines, bunch)
  claim are_all_in(
    lines.a[bunch.start.a..bunch.end.a],
    bunch.confirmed.map(each => each.boat) + bunch.doubtful,
  )
}
