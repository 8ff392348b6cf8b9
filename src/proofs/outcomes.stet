// Why a boat's true place is in its range, if either line is right. The bunches cut that line into
// parts, each part is an outcome that its bunch allows for, and the places follow by adding up.

part of outcomes

// These boats, in this order, are one way that the bunch could have crossed.
pub spec fn is_outcome(bunch: Bunch, part: [Int], boat_count: Int) -> Bool {
  opaque
  part.all_distinct(boat => boat)
    and (every boat in part {
      if 0 <= boat < boat_count { bunch.holds(boat) }
    })
    and (every each in bunch.confirmed { part.has(each.boat) })
    and bunch.fewest_extra <= part.count(boat => is_doubtful(bunch, boat)) <= bunch.most_extra
    and every front in bunch.confirmed {
      every back in bunch.confirmed {
        every early in 0..part.size {
          every late in 0..part.size {
            if is_ahead(front, back) and part[early] == front.boat and part[late] == back.boat {
              early < late
            }
          }
        }
      }
    }
}

spec fn is_doubtful(bunch: Bunch, boat: Int) -> Bool {
  any each in bunch.doubtful { each == boat }
}

// Cutting `seen` at these ends gives an outcome for each bunch.
pub spec fn are_outcomes(bunches: [Bunch], ends: [Size], seen: [Int], boat_count: Int) -> Bool {
  ends.size == bunches.size
    and start_of(ends, bunches.size) == seen.size
    and every at, bunch in bunches {
      start_of(ends, at) <= ends[at] <= seen.size
        and is_outcome(bunch, seen[start_of(ends, at)..ends[at]], boat_count)
    }
}

pub spec fn start_of(ends: [Size], at: Int) -> Int {
  if 0 < at <= ends.size { ends[at - 1] } else { 0 }
}

// Where each bunch ends on the line that's right.
pub spec fn ends_on(lines: Lines, bunches: [Bunch], seen: [Int], boat_count: Int) -> [Size] {
  if is_right(lines.a, seen, boat_count) {
    bunches.map(bunch => bunch.end.a)
  } else {
    bunches.map(bunch => bunch.end.b)
  }
}

pub proof fn right_line_has_outcomes(
  lines: Lines,
  bunches: [Bunch],
  seen: [Int],
  boat_count: Size,
) {
  require either_is_right(lines, seen, boat_count)
  require are_in_order(lines, bunches), are_separate(bunches)
  require lead_up_to(bunches, bunches.Cut { a: lines.a.size, b: lines.b.size })
  require every bunch in bunches {
    is_stretch(lines, bunch) and is_well_counted(lines, bunch, boat_count)
  }

  claim are_outcomes(bunches, ends_on(lines, bunches, seen, boat_count), seen, boat_count)

  if is_right(lines.a, seen, boat_count) {
    prove every bunch in bunches {
      is_outcome(bunch, seen[bunch.start.a..bunch.end.a], boat_count)
    } by {
      part_is_outcome(bunch, lines.a, bunch.start.a, bunch.end.a, each => each.a, seen, boat_count)
    }
  } else {
    prove every bunch in bunches {
      is_outcome(bunch, seen[bunch.start.b..bunch.end.b], boat_count)
    } by {
      part_is_outcome(bunch, lines.b, bunch.start.b, bunch.end.b, each => each.b, seen, boat_count)
    }
  }
}

// `span` gives where a confirmed boat is on this line.
proof fn part_is_outcome(
  bunch: Bunch,
  line: [Reading],
  from: Int,
  to: Int,
  span: fn(Confirmed) -> Span,
  seen: [Int],
  boat_count: Size,
) {
  require is_right(line, seen, boat_count), 0 <= from <= to <= line.size
  require is_sound(bunch, boat_count), has_room_for(bunch, line[from..to])
  require every at in 0..line.size {
    every boat: Boat {
      if line[at].could_be(boat) { bunch.holds(boat) == (from <= at < to) }
    }
  }

  require every each in bunch.confirmed { is_span(line, each.boat, span(each)) }
  require every front in bunch.confirmed {
    every back in bunch.confirmed {
      if is_ahead(front, back) { span(front).last < span(back).first }
    }
  }

  claim is_outcome(bunch, seen[from..to], boat_count)

  part = seen[from..to]
  readings = line[from..to]
  prove every each in bunch.confirmed {
    from <= span(each).first and span(each).last < to and any at in 0..seen.size {
      span(each).first <= at <= span(each).last and seen[at] == each.boat
    }
  }

  // So the part has all of the bunch's confirmed boats.
  prove every each in bunch.confirmed { part.has(each.boat) }

  // It has no entrant from another bunch.
  prove every boat in part {
    if 0 <= boat < boat_count { bunch.holds(boat) }
  }

  finishers_split(bunch, part, boat_count)
  extras_have_room(bunch, readings, part, boat_count)
}

// On a line that's right, each number that fits is a finisher, and no boat is written twice.
proof fn extras_have_room(bunch: Bunch, readings: [Reading], part: [Int], boat_count: Size) {
  require is_right(readings, part, boat_count),
    is_sound(bunch, boat_count),
    has_room_for(bunch, readings)
  require finishers(part, boat_count)
    == bunch.confirmed.size + part.count(boat => is_doubtful(bunch, boat))
  claim bunch.fewest_extra <= part.count(boat => is_doubtful(bunch, boat)) <= bunch.most_extra

  count_into(
    part,
    boat => is_doubtful(bunch, boat),
    boat => boat,
    bunch.doubtful.map(boat => Int(boat)),
    _ => true,
  )
}

pub proof fn outcomes_add_up(
  bunches: [Bunch],
  ends: [Size],
  seen: [Int],
  boat_count: Size,
  boat: Boat,
) {
  require are_sound(bunches, boat_count), are_outcomes(bunches, ends, seen, boat_count)
  require are_distinct(seen), boat < boat_count
  claim holds_true_place(place_in_race(bunches, boat), boat, seen, boat_count)

  if seen.find(boat) is some(position) {
    at = ends.find_where(end => end > position) else return
    part = seen[start_of(ends, at)..ends[at]]
    finisher_is_in_range(bunches[at], part, position - start_of(ends, at), boat_count, boat)
    prove every other, bunch in bunches { other == at or not bunch.holds(boat) }
    finishers_ahead(bunches, ends, seen, boat_count, at)
    prove seen[..position] == seen[..start_of(ends, at)] + part[..position - start_of(ends, at)]
  } else {
    at = (bunches.find_where(bunch => bunch.confirms(boat))
        else bunches.find_where(bunch => bunch.doubtful.has(boat)))
      else return
    absentee_is_unsure(bunches[at], seen[start_of(ends, at)..ends[at]], boat_count, boat)
  }
}

pub proof fn outcomes_are_kept(bunches: [Bunch], ends: [Size], seen: [Int], boat_count: Size) {
  require are_sound(bunches, boat_count),
    are_outcomes(bunches, ends, seen, boat_count),
    are_distinct(seen)
  claim keeps_to(bunches, seen, boat_count)

  prove every at, bunch in bunches {
    bunch.confirmed.size + bunch.fewest_extra
      <= crossed(bunch, seen)
      <= bunch.confirmed.size + bunch.most_extra
  } by {
    part_has_its_boats(bunches, ends, seen, boat_count, at)
    finishers_inside(bunch, seen[start_of(ends, at)..ends[at]], boat_count)
  }

  prove every at, bunch in bunches {
    every boat in 0..boat_count {
      if bunch.holds(boat) {
        placing = place_in_bunch(bunch, boat)
        if place_inside(bunch, seen, boat) is some(place) {
          placing.best <= place <= placing.worst
            and true_score(seen, boat, boat_count)
              == bunches[..at].sum(each => crossed(each, seen)) + place
        } else {
          not placing.surely_finished
        }
      }
    }
  } by {
    part_has_its_boats(bunches, ends, seen, boat_count, at)
    start = start_of(ends, at)
    part = seen[start..ends[at]]
    if seen.find(boat) is some(position) {
      count_same(
        part[..position - start],
        other => bunch.holds(other),
        other => 0 <= other < boat_count,
      )
      prove crossed(bunch, seen[..start]) == 0
      finisher_is_in_range(bunch, part, position - start, boat_count, boat)
      crossed_ahead(bunches, ends, seen, boat_count, at)
    } else {
      absentee_is_unsure(bunch, part, boat_count, boat)
    }
  }
}

// A bunch's boats are just the entrants in its own part.
pub proof fn part_has_its_boats(
  bunches: [Bunch],
  ends: [Size],
  seen: [Int],
  boat_count: Size,
  at: Int,
) {
  require are_sound(bunches, boat_count),
    are_outcomes(bunches, ends, seen, boat_count),
    0 <= at < bunches.size
  claim every position, boat in seen {
    bunches[at].holds(boat)
      == (0 <= boat < boat_count and start_of(ends, at) <= position < ends[at])
  }

  claim crossed(bunches[at], seen) == finishers(seen[start_of(ends, at)..ends[at]], boat_count)

  start = start_of(ends, at)
  prove every position, boat in seen {
    bunches[at].holds(boat) == (0 <= boat < boat_count and start <= position < ends[at])
  } by {
    if start <= position < ends[at] {
      // The boat is in this bunch's part, or else in another's.
      prove seen[start..ends[at]][position - start] == boat
    } else if ends.find_where(end => end > position) is some(other) {
      prove seen[start_of(ends, other)..ends[other]][position - start_of(ends, other)] == boat
    }
  }

  prove seen == seen[..start] + seen[start..ends[at]] + seen[ends[at]..]
  prove crossed(bunches[at], seen[..start]) == 0 and crossed(bunches[at], seen[ends[at]..]) == 0
}

proof fn crossed_ahead(bunches: [Bunch], ends: [Size], seen: [Int], boat_count: Size, at: Int) {
  require are_sound(bunches, boat_count),
    are_outcomes(bunches, ends, seen, boat_count),
    0 <= at <= bunches.size
  claim bunches[..at].sum(bunch => crossed(bunch, seen))
    == finishers(seen[..start_of(ends, at)], boat_count)

  if at > 0 {
    crossed_ahead(bunches, ends, seen, boat_count, at - 1)
    part_has_its_boats(bunches, ends, seen, boat_count, at - 1)
  }
}

proof fn finishers_ahead(bunches: [Bunch], ends: [Size], seen: [Int], boat_count: Size, at: Int) {
  require are_outcomes(bunches, ends, seen, boat_count), 0 <= at <= bunches.size
  require every bunch in bunches { is_sound(bunch, boat_count) }
  claim bunches[..at].sum(bunch => bunch.fewest_finishers())
    <= finishers(seen[..start_of(ends, at)], boat_count)
  claim finishers(seen[..start_of(ends, at)], boat_count)
    <= bunches[..at].sum(bunch => bunch.most_finishers())

  if at > 0 {
    finishers_ahead(bunches, ends, seen, boat_count, at - 1)
    finishers_inside(bunches[at - 1], seen[start_of(ends, at - 1)..start_of(ends, at)], boat_count)
  }
}

pub proof fn finishers_inside(bunch: Bunch, part: [Int], boat_count: Size) {
  require is_sound(bunch, boat_count), is_outcome(bunch, part, boat_count)
  claim bunch.confirmed.size + bunch.fewest_extra
    <= finishers(part, boat_count)
    <= bunch.confirmed.size + bunch.most_extra

  finishers_split(bunch, part, boat_count)
}

// A bunch's finishers are all of its confirmed boats, and some of its doubtful ones.
pub proof fn finishers_split(bunch: Bunch, part: [Int], boat_count: Size) {
  require is_sound(bunch, boat_count), part.all_distinct(boat => boat)
  require every boat in part {
    if 0 <= boat < boat_count { bunch.holds(boat) }
  }

  require every each in bunch.confirmed { part.has(each.boat) }
  claim finishers(part, boat_count)
    == bunch.confirmed.size + part.count(boat => is_doubtful(bunch, boat))

  confirmed = bunch.confirmed.map(each => Int(each.boat))
  count_into(part, boat => confirmed.has(boat), boat => boat, confirmed, _ => true)
  count_into(confirmed, _ => true, boat => boat, part, boat => confirmed.has(boat))

  prove finishers(part, boat_count)
    == part.count(boat => confirmed.has(boat)) + part.count(boat => is_doubtful(bunch, boat))
}

pub proof fn finisher_is_in_range(
  bunch: Bunch,
  part: [Int],
  at: Int,
  boat_count: Size,
  boat: Boat,
) {
  require is_sound(bunch, boat_count), is_outcome(bunch, part, boat_count)
  require 0 <= at < part.size, part[at] == boat, boat < boat_count
  claim bunch.holds(boat)
  claim place_in_bunch(bunch, boat).best
    <= 1 + finishers(part[..at], boat_count)
    <= place_in_bunch(bunch, boat).worst

  finishers_inside(bunch, part, boat_count)
  this = bunch.confirmed.first_where(each => each.boat == boat) else return
  count_into(
    bunch.confirmed,
    other => is_ahead(other, this),
    other => other.boat,
    part[..at],
    other => 0 <= other < boat_count,
  )
  count_into(
    bunch.confirmed,
    other => is_ahead(this, other),
    other => other.boat,
    part[at + 1..],
    other => 0 <= other < boat_count,
  )
}

pub proof fn absentee_is_unsure(bunch: Bunch, part: [Int], boat_count: Size, boat: Boat) {
  require is_sound(bunch, boat_count), is_outcome(bunch, part, boat_count)
  require bunch.holds(boat), not part.has(boat)
  claim not place_in_bunch(bunch, boat).surely_finished

  pigeonhole(
    part.filter(other => is_doubtful(bunch, other)),
    other => other,
    bunch.doubtful.map(other => Int(other)),
  )
}

// Each item that's counted has a key of its own, which is counted too.
proof fn count_into<T: Exact>(
  xs: [T],
  f: fn(T) -> Bool,
  key: fn(T) -> Int,
  keys: [Int],
  g: fn(Int) -> Bool,
) {
  require xs.all_distinct(key),
    every x in xs {
      if f(x) { keys.has(key(x)) and g(key(x)) }
    }

  claim xs.count(f) <= keys.count(g)

  pigeonhole(xs.filter(f), key, keys.filter(g))
}

pub proof fn sure_race_has_finishers(race: Race, finish: TrueFinish, boat_count: Size) {
  require is_well_formed(race, boat_count), is_true_of_race(race, finish, boat_count)
  claim if race.is_surely_sailed() { finishers(finish.seen, boat_count) > 0 }
}

pub proof fn finishers_are_in_bunches(race: Race, seen: [Int], boat_count: Size) {
  require is_well_formed(race, boat_count), allows(race, seen, boat_count)
  claim (finishers(seen, boat_count) > 0) == any bunch in race.bunches { crossed(bunch, seen) > 0 }

  // A finisher has a range of places, and only a boat that's in a bunch has one.
  if seen.first_where(each => 0 <= each < boat_count) is some(boat) {
    prove race.placings[boat] is not none
    bunch = race.bunches.first_where(each => each.holds(boat)) else return
    prove crossed(bunch, seen) > 0
  }
}

pub proof fn outcomes_keep_order(bunches: [Bunch], ends: [Size], seen: [Int], boat_count: Size) {
  require are_sound(bunches, boat_count),
    are_outcomes(bunches, ends, seen, boat_count),
    are_distinct(seen)
  claim keeps_order(bunches, seen, boat_count)

  prove every at, bunch in bunches {
    every front in bunch.confirmed {
      every back in bunch.confirmed {
        if is_ahead(front, back) {
          true_score(seen, front.boat, boat_count) < true_score(seen, back.boat, boat_count)
        }
      }
    }
  } by {
    start = start_of(ends, at)
    part = seen[start..ends[at]]
    prove is_outcome(bunch, part, boat_count)
  }
}
