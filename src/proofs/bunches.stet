// The lemmas behind the claims in bunches.stet.

part of bunches

spec fn is_reach(line: [Reading], reach: [Size]) -> Bool {
  every at in 0..line.size {
    every boat: Boat {
      if line[at].could_be(boat) { boat < reach.size and at < reach[boat] }
    }
  }
}

spec fn are_confirmed(lines: Lines, confirmed: [Confirmed], boat_count: Int) -> Bool {
  confirmed.all_distinct(each => each.boat)
    and (every each in confirmed { each.boat < boat_count and is_true_to(lines, each) })
    and every boat in 0..boat_count {
      if is_on(lines.a, boat) and is_on(lines.b, boat) {
        any each in confirmed { each.boat == boat }
      }
    }
}

spec fn Survey.is_of(self, confirmed: [Confirmed]) -> Bool {
  are_confirmed(@lines, confirmed, @reach_a.size) and every boat: Boat {
    @confirmed.has(boat) == any each in confirmed { each.boat == boat }
  }
}

spec fn follow_in_turn(bunches: [Bunch]) -> Bool {
  every late, bunch in bunches {
    every early in 0..late {
      bunches[early].end.a <= bunch.start.a and bunches[early].end.b <= bunch.start.b
    }
  }
}

proof fn stretches_are_separate(lines: Lines, bunches: [Bunch]) {
  require follow_in_turn(bunches), every bunch in bunches { is_stretch(lines, bunch) }
  claim are_separate(bunches)
}

// Each boat was picked for a different number that could be it.
spec fn are_picked(boats: [Boat], readings: [Reading]) -> Bool {
  boats.all_distinct(boat => boat)
    and (every boat in boats { mentions(readings, 0, readings.size, boat) })
    and boats.size <= readings.count(reading => reading is not :unmatched(_))
    and boats.count(boat => not is_on(readings, boat))
      <= readings.count(reading => reading is not :boat(_))
}

proof fn seen_are_few(seen: [Boat], readings: [Reading], doubtful: [Boat], named: [Boat]) {
  require are_picked(seen, readings)
  require every boat: Boat {
    if mentions(readings, 0, readings.size, boat) { doubtful.has(boat) }
  }

  require every boat: Boat {
    if is_on(readings, boat) { named.has(boat) }
  }

  claim seen.size <= doubtful.size
  claim seen.size <= named.size + readings.count(reading => reading is not :boat(_))

  pigeonhole(seen, boat => boat, doubtful)
  pigeonhole(seen.filter(boat => is_on(readings, boat)), boat => boat, named)
}

// A number in from..to that isn't a confirmed boat's could be this boat.
spec fn Survey.doubts(self, line: [Reading], from: Int, to: Int, boat: Int) -> Bool {
  any at in 0..line.size {
    from <= at < to and not @is_confirmed(line[at]) and line[at].could_be(boat)
  }
}

// The bunch has the boats that bunch_between gives it.
spec fn Survey.made(self, confirmed: [Confirmed], bunch: Bunch) -> Bool {
  @is_of(confirmed)
    and bunch.start.a <= bunch.end.a <= @lines.a.size
    and bunch.start.b <= bunch.end.b <= @lines.b.size
    and is_clean(@lines, bunch.start)
    and is_clean(@lines, bunch.end)
    and bunch.confirmed == confirmed.filter(each => bunch.start.a <= each.a.first < bunch.end.a)
    and every boat: Boat {
      bunch.doubtful.has(boat)
        == (@doubts(@lines.a, bunch.start.a, bunch.end.a, boat)
          or @doubts(@lines.b, bunch.start.b, bunch.end.b, boat))
    }
}

proof fn made_bunch_is_stretch(survey: Survey, confirmed: [Confirmed], bunch: Bunch) {
  require survey.made(confirmed, bunch)
  claim is_stretch(survey.lines, bunch)
}

proof fn doubtful_are_unconfirmed(survey: Survey, confirmed: [Confirmed], bunch: Bunch) {
  require survey.made(confirmed, bunch)
  claim if are_consistent(survey.lines, survey.reach_a.size) {
    every boat in bunch.doubtful {
      boat < survey.reach_a.size and not survey.confirmed.has(boat)
    }
  }
}

// What's true of a line's doubtful numbers is true with the confirmed ones put back.
proof fn room_is_kept(survey: Survey, bunch: Bunch, part: [Reading], doubtful: [Reading]) {
  require doubtful == part.filter(reading => not survey.is_confirmed(reading))
  require every each in bunch.confirmed { survey.confirmed.has(each.boat) }
  require every boat in bunch.doubtful { not survey.confirmed.has(boat) }
  require bunch.fewest_extra <= doubtful.count(reading => reading is not :unmatched(_))
  require is_enough(bunch.most_extra, bunch.doubtful, doubtful)
  claim has_room_for(bunch, part)

  prove doubtful.count(reading => reading is not :unmatched(_))
    <= part.count(reading => is_extra(bunch, reading))
  prove doubtful.count(reading => reading is not :boat(_))
    == part.count(reading => reading is not :boat(_))
  prove every boat in bunch.doubtful { is_on(part, boat) == is_on(doubtful, boat) }

  count_same(bunch.doubtful, boat => is_on(part, boat), boat => is_on(doubtful, boat))
}
