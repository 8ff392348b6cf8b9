// Splits a race into bunches, at the points where the two sheets agree on who has crossed so far.
// No boat is in two bunches, so the order of each can be settled by itself.

import ./numbers { Boat, Reading }

// One race, as sheet a and sheet b have it.
pub data Lines { a: List<Reading>, b: List<Reading> }

// A position on each of the two lines.
pub data Cut { a: Size, b: Size }

// Where a boat is on a line. The two differ only if it was written down more than once.
pub data Span { first: Size, last: Size } where first <= last

// A boat that's on both lines, and so certainly finished.
pub data Confirmed { boat: Boat, a: Span, b: Span }

pub data Bunch {
  start: Cut,
  end: Cut,
  confirmed: List<Confirmed>,
  doubtful: List<Boat>,  // These are on only one line, or are choices for an open number.
  fewest_extra: Size,    // At least this many of the doubtful boats finished,
  most_extra: Size,      // and at most this many.
}

pub fn Bunch.fewest_finishers(self) -> Int { @confirmed.size + @fewest_extra }

pub fn Bunch.most_finishers(self) -> Int { @confirmed.size + @most_extra }

pub fn Bunch.boats(self) -> List<Boat> { @confirmed.map(each => each.boat) + @doubtful }

pub fn Bunch.is_disputed(self) -> Bool {
  @confirmed.size + @doubtful.size > 1 or @fewest_extra < @most_extra
}

pub fn Bunch.confirms(self, boat: Boat) -> Bool { @confirmed.any(each => each.boat == boat) }

pub spec fn is_at(line: [Reading], at: Int, boat: Int) -> Bool {
  0 <= at < line.size and line[at] is :boat(found) and found == boat
}

pub spec fn is_on(line: [Reading], boat: Int) -> Bool {
  any at in 0..line.size { is_at(line, at, boat) }
}

spec fn is_span(line: [Reading], boat: Int, span: Span) -> Bool {
  is_at(line, span.first, boat) and is_at(line, span.last, boat)
}

pub spec fn is_true_to(lines: Lines, confirmed: Confirmed) -> Bool {
  is_span(lines.a, confirmed.boat, confirmed.a) and is_span(lines.b, confirmed.boat, confirmed.b)
}

// The bunches follow one another along line a, and each has its confirmed boats where the lines do.
pub spec fn are_in_order(lines: Lines, bunches: [Bunch]) -> Bool {
  every at, bunch in bunches {
    (every earlier in 0..at { bunches[earlier].end.a <= bunch.start.a })
      and every each in bunch.confirmed {
        is_true_to(lines, each) and bunch.start.a <= each.a.first < bunch.end.a
      }
  }
}

pub fn split(lines: Lines, boat_count: Size) -> List<Bunch> {
  claim are_in_order(lines, result)
  claim every boat in 0..boat_count {
    if is_on(lines.a, boat) and is_on(lines.b, boat) {
      any bunch in result { bunch.confirms(boat) }
    }
  }

  confirmed = confirmed_boats(lines, boat_count)
  survey = Survey.new(lines, confirmed, boat_count)
  var bunches = List<Bunch>(), start = Cut { a: 0, b: 0 }
  while start.a < lines.a.size or start.b < lines.b.size {
    invariant are_in_order(lines, bunches)
    invariant every bunch in bunches { bunch.end.a <= start.a }
    invariant every each in confirmed {
      if each.a.first < start.a {
        any bunch in bunches { bunch.confirms(each.boat) }
      }
    }

    end = survey.end_of_bunch(start)
    bunches.push(bunch_between(start, end, confirmed, survey))
    start = end
  }

  bunches
}

fn confirmed_boats(lines: Lines, boat_count: Size) -> List<Confirmed> {
  claim every each in result { is_true_to(lines, each) }
  claim every boat in 0..boat_count {
    if is_on(lines.a, boat) and is_on(lines.b, boat) {
      any each in result { each.boat == boat }
    }
  }

  var confirmed = List<Confirmed>()
  for boat in 0..boat_count {
    a = span_of(lines.a, boat) else continue
    b = span_of(lines.b, boat) else continue
    confirmed.push(Confirmed { boat, a, b })
  }

  confirmed
}

fn span_of(line: [Reading], boat: Boat) -> Span? {
  claim if result is some(span) { is_span(line, boat, span) } else { not is_on(line, boat) }

  first = try line.find_where(reading => reading is :boat(found) and found == boat)
  last = try line.find_last_where(reading => reading is :boat(found) and found == boat)
  Span { first, last }
}

fn bunch_between(start: Cut, end: Cut, confirmed: [Confirmed], survey: Survey) -> Bunch {
  require start.a <= end.a
  claim result.start == start and result.end == end
  claim result.confirmed == confirmed.filter(each => start.a <= each.a.first < end.a)

  a = survey.doubtful_readings(survey.lines.a[start.a..end.a])
  b = survey.doubtful_readings(survey.lines.b[start.b..end.b])
  both = a + b
  doubtful = Set.of(both.flat_map(reading => reading.boats())).keys()
  named = Set.of(both.filter_map(reading => if reading is :boat(boat) { boat } else { none }))
  open_numbers = both.count(reading => reading is not :boat(_))

  Bunch {
    start,
    end,
    confirmed: confirmed.filter(each => start.a <= each.a.first < end.a),
    doubtful,
    // If both volunteers saw an extra boat here then there was one, whichever it was.
    fewest_extra: min(entrants_seen(a), entrants_seen(b)),
    // Two open numbers may be two boats even if they look alike, since each sheet has omissions.
    most_extra: min(doubtful.size, named.size + open_numbers),
  }
}

// How many different entrants these numbers stand for. Those with the fewest choices pick first, so
// that they aren't left without one. A number that fits nobody may be a stray, and doesn't count.
fn entrants_seen(readings: [Reading]) -> Size {
  choices = readings.filter(reading => reading is not :unmatched(_)).map(reading => reading.boats())
  var seen = Set<Boat>()
  for boats in choices.sorted_by(boats => boats.size) {
    if boats.first_where(boat => not seen.has(boat)) is some(boat) { _ = seen.add(boat) }
  }

  seen.size
}

type Survey {
  lines: read Lines,
  confirmed: Set<Boat>,
  markers: Set<Boat>,  // The confirmed boats that show where a doubtful one crossed.
  reach: List<Cut>,    // For each boat, the position after the last number that could be it.
}

fn Survey.new(lines: Lines, confirmed: [Confirmed], boat_count: Size) -> Survey {
  var reach = List.filled(boat_count, Cut { a: 0, b: 0 })
  for at, reading in lines.a {
    for boat in reading.boats() { reach[boat].a = at + 1 }
  }

  for at, reading in lines.b {
    for boat in reading.boats() { reach[boat].b = at + 1 }
  }

  boats = Set.of(confirmed.map(each => each.boat))
  markers = confirmed.filter(each => {
    not (spans_doubt(lines.a, each.a, boats) or spans_doubt(lines.b, each.b, boats))
  })

  Survey { lines, confirmed: boats, markers: Set.of(markers.map(each => each.boat)), reach }
}

// A boat that's written both before and after a doubtful one could be on either side of it.
fn spans_doubt(line: [Reading], span: Span, confirmed: Set<Boat>) -> Bool {
  line[span.first..span.last].any(reading => reading.boats().any(boat => not confirmed.has(boat)))
}

// Finds the next cut that no boat could be on both sides of, and that has markers on one side.
// Without those, nothing would order a boat that only a has against one that only b has.
fn Survey.end_of_bunch(self, start: Cut) -> Cut {
  var scanned = start, end = @skip_to_markers(start)
  if end == start { end = Cut { a: start.a + 1, b: start.b + 1 } }

  while scanned != end {
    added = @lines.a[scanned.a..end.a] + @lines.b[scanned.b..end.b]
    scanned = end
    for boat in added.flat_map(reading => reading.boats()) {
      end = Cut { a: max(end.a, @reach[boat].a), b: max(end.b, @reach[boat].b) }
    }

    if end == scanned and not @follows_markers(end) { end = @skip_to_markers(end) }
  }

  end
}

fn Survey.skip_to_markers(self, start: Cut) -> Cut {
  var end = start
  while end.a < @lines.a.size and not @is_marker(@lines.a[end.a]) { end.a += 1 }
  while end.b < @lines.b.size and not @is_marker(@lines.b[end.b]) { end.b += 1 }
  end
}

fn Survey.follows_markers(self, cut: Cut) -> Bool {
  cut.a > 0 and cut.b > 0 and @is_marker(@lines.a[cut.a - 1]) and @is_marker(@lines.b[cut.b - 1])
}

fn Survey.is_marker(self, reading: Reading) -> Bool {
  reading is :boat(boat) and @markers.has(boat)
}

fn Survey.is_confirmed(self, reading: Reading) -> Bool {
  reading is :boat(boat) and @confirmed.has(boat)
}

fn Survey.doubtful_readings(self, readings: [Reading]) -> List<Reading> {
  readings.filter(reading => not @is_confirmed(reading))
}
