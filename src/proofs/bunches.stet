// The lemmas behind the claims in bunches.stet.

part of bunches

spec fn is_reach(line: [Reading], reach: [Size]) -> Bool {
  every at in 0..line.size {
    every boat: Boat {
      if line[at].could_be(boat) { boat < reach.size and at < reach[boat] }
    }
  }
}

spec fn are_confirmed(lines: Lines, confirmed: [Confirmed], boat_count: Int) -> Bool {
  (every each in confirmed { is_true_to(lines, each) }) and every boat in 0..boat_count {
    if is_on(lines.a, boat) and is_on(lines.b, boat) {
      any each in confirmed { each.boat == boat }
    }
  }
}

spec fn Survey.is_of(self, confirmed: [Confirmed]) -> Bool {
  (every each in confirmed { is_true_to(@lines, each) }) and every boat: Boat {
    @confirmed.has(boat) == any each in confirmed { each.boat == boat }
  }
}

spec fn follow_in_turn(bunches: [Bunch]) -> Bool {
  every late, bunch in bunches {
    every early in 0..late {
      bunches[early].end.a <= bunch.start.a and bunches[early].end.b <= bunch.start.b
    }
  }
}

proof fn stretches_are_separate(lines: Lines, bunches: [Bunch]) {
  require follow_in_turn(bunches), every bunch in bunches { is_stretch(lines, bunch) }
  claim are_separate(bunches)
}
