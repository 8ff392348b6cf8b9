// Splits a race into bunches, at the points where the two sheets agree on who has crossed so far.
// No boat is in two bunches, so the order of each can be settled by itself.

part proofs/bunches

import ./numbers { Boat, Reading, is_consistent }
import ./spans { Span, is_at, is_on, is_span, surely_has }

// One race, as sheet a and sheet b have it.
pub data Lines { a: List<Reading>, b: List<Reading> }

// A position on each of the two lines.
pub data Cut { a: Size, b: Size }

// A boat that's surely on both lines, and so certainly finished.
pub data Confirmed { boat: Boat, a: Span, b: Span }

pub data Bunch {
  start: Cut,
  end: Cut,
  confirmed: List<Confirmed>,
  doubtful: List<Boat>,             // These could be on a line, but aren't surely on both.
  fewest_extra: Size,               // At least this many of the doubtful boats finished,
  most_extra: Size,                 // and at most this many.
  ruled_order: List<Boat>? = none,  // The boats that crossed, once the officer has ruled on them.
}

pub fn Bunch.fewest_finishers(self) -> Int { @confirmed.size + @fewest_extra }

pub fn Bunch.most_finishers(self) -> Int { @confirmed.size + @most_extra }

pub fn Bunch.boats(self) -> List<Boat> { @confirmed.map(each => each.boat) + @doubtful }

pub fn Bunch.is_disputed(self) -> Bool {
  @ruled_order is none and (@confirmed.size + @doubtful.size > 1 or @fewest_extra < @most_extra)
}

// These boats are its finishers, and both its lines have them in this order.
pub spec fn Bunch.has_just(self, boats: [Boat]) -> Bool {
  @confirmed.size == boats.size
    and @doubtful.size == 0
    and @fewest_extra == 0
    and @most_extra == 0
    and every at, each in @confirmed {
      each.boat == boats[at] and each.a.first == at and each.a.last == at and each.b == each.a
    }
}

// The officer's order stands in for both lines, so each of its boats has one place. A disqualified
// boat crossed, but takes no place.
pub fn Bunch.ruled(self, order: [Boat], disqualified: [Boat]) -> Bunch {
  claim result.ruled_order is some(crossed) and crossed == order
  claim result.has_just(order.filter(boat => not disqualified.has(boat)))

  placed = order.filter(boat => not disqualified.has(boat))
  confirmed = List.filled_by(placed.size, at => {
    span = Span { first: at, last: at }
    Confirmed { boat: placed[at], a: span, b: span }
  })

  Bunch { ..self, confirmed, doubtful: [], fewest_extra: 0, most_extra: 0, ruled_order: order }
}

pub fn Bunch.confirms(self, boat: Boat) -> Bool { @confirmed.any(each => each.boat == boat) }

pub fn Bunch.has(self, boat: Boat) -> Bool { @confirms(boat) or @doubtful.has(boat) }

pub spec fn is_true_to(lines: Lines, confirmed: Confirmed) -> Bool {
  is_span(lines.a, confirmed.boat, confirmed.a) and is_span(lines.b, confirmed.boat, confirmed.b)
}

// The bunches follow one another along line a, and each has its confirmed boats where the lines do.
pub spec fn are_in_order(lines: Lines, bunches: [Bunch]) -> Bool {
  every at, bunch in bunches {
    (every earlier in 0..at { bunches[earlier].end.a <= bunch.start.a })
      and every each in bunch.confirmed {
        is_true_to(lines, each) and bunch.start.a <= each.a.first < bunch.end.a
      }
  }
}

pub spec fn Bunch.holds(self, boat: Int) -> Bool {
  (any each in @confirmed { each.boat == boat }) or any each in @doubtful { each == boat }
}

// Some number on the line could be the boat, at a position in from..to.
pub spec fn could_be_in(line: [Reading], from: Int, to: Int, boat: Int) -> Bool {
  any at in 0..line.size { from <= at < to and line[at].could_be(boat) }
}

pub spec fn is_between(lines: Lines, start: Cut, end: Cut, boat: Int) -> Bool {
  could_be_in(lines.a, start.a, end.a, boat) or could_be_in(lines.b, start.b, end.b, boat)
}

// No boat could be on both sides of the cut.
pub spec fn is_clean(lines: Lines, cut: Cut) -> Bool { stays_before(lines, cut, cut) }

// No boat that could be before the first cut could be after the second.
pub spec fn stays_before(lines: Lines, early: Cut, late: Cut) -> Bool {
  every boat: Boat {
    if could_be_in(lines.a, 0, early.a, boat) or could_be_in(lines.b, 0, early.b, boat) {
      not could_be_in(lines.a, late.a, lines.a.size, boat)
        and not could_be_in(lines.b, late.b, lines.b.size, boat)
    }
  }
}

// The bunch lies between two clean cuts, and holds just the boats that could be there.
pub spec fn is_stretch(lines: Lines, bunch: Bunch) -> Bool {
  bunch.start.a <= bunch.end.a <= lines.a.size
    and bunch.start.b <= bunch.end.b <= lines.b.size
    and is_clean(lines, bunch.start)
    and is_clean(lines, bunch.end)
    and every boat: Boat {
      bunch.holds(boat) == is_between(lines, bunch.start, bunch.end, boat)
    }
}

// The bunches run from the front of the lines to `end`, with no gap between them.
pub spec fn lead_up_to(bunches: [Bunch], end: Cut) -> Bool {
  if bunches.size == 0 { return end.a == 0 and end.b == 0 }
  bunches[0].start.a == 0
    and bunches[0].start.b == 0
    and bunches[bunches.size - 1].end == end
    and every at in 1..bunches.size { bunches[at - 1].end == bunches[at].start }
}

pub spec fn are_separate(bunches: [Bunch]) -> Bool {
  every late, bunch in bunches {
    every early in 0..late {
      every boat: Boat { not (bunch.holds(boat) and bunches[early].holds(boat)) }
    }
  }
}

pub spec fn are_consistent(lines: Lines, boat_count: Int) -> Bool {
  is_consistent(lines.a, boat_count) and is_consistent(lines.b, boat_count)
}

// Its boats are different entrants, and it allows for some number of them to have finished.
pub spec fn is_sound(bunch: Bunch, boat_count: Int) -> Bool {
  bunch.confirmed.all_distinct(each => each.boat)
    and bunch.doubtful.all_distinct(boat => boat)
    and (every each in bunch.confirmed {
      each.boat < boat_count and not bunch.doubtful.has(each.boat)
    })
    and (every boat in bunch.doubtful { boat < boat_count })
    and bunch.fewest_extra <= bunch.most_extra <= bunch.doubtful.size
    and (bunch.doubtful.size == 0 or bunch.confirmed.size + bunch.most_extra > 0)
}

// The bunch allows for as few and as many finishers as this part of a line could stand for.
pub spec fn has_room_for(bunch: Bunch, part: [Reading]) -> Bool {
  confirmed = bunch.confirmed.size
  (bunch.fewest_extra == 0 or confirmed + bunch.fewest_extra <= matched_count(part))
    and (bunch.most_extra == bunch.doubtful.size
      or has_repeat(part)
      or confirmed + bunch.most_extra >= part.size)
}

pub spec fn matched_count(part: [Reading]) -> Int {
  part.count(reading => reading is not :unmatched(_))
}

pub spec fn has_repeat(part: [Reading]) -> Bool {
  any late in 0..part.size {
    any early in 0..late { part[late] is :boat(boat) and is_at(part, early, boat) }
  }
}

pub spec fn is_well_counted(lines: Lines, bunch: Bunch, boat_count: Int) -> Bool {
  is_sound(bunch, boat_count)
    and bunch.start.a <= bunch.end.a <= lines.a.size
    and bunch.start.b <= bunch.end.b <= lines.b.size
    and has_room_for(bunch, lines.a[bunch.start.a..bunch.end.a])
    and has_room_for(bunch, lines.b[bunch.start.b..bunch.end.b])
}

pub fn split(lines: Lines, boat_count: Size) -> List<Bunch> {
  claim are_in_order(lines, result)
  claim lead_up_to(result, Cut { a: lines.a.size, b: lines.b.size })
  claim every bunch in result { is_stretch(lines, bunch) and bunch.ruled_order is none }
  claim if are_consistent(lines, boat_count) {
    every bunch in result { is_well_counted(lines, bunch, boat_count) }
  }

  // No boat is in two bunches.
  claim are_separate(result) by { stretches_are_separate(lines, result) }

  claim every boat in 0..boat_count {
    if surely_has(lines.a, boat) and surely_has(lines.b, boat) {
      any bunch in result { bunch.confirms(boat) }
    }
  }

  confirmed = confirmed_boats(lines, boat_count)
  survey = Survey.new(lines, confirmed, boat_count)
  var bunches = List<Bunch>(), start = Cut { a: 0, b: 0 }
  while start.a < lines.a.size or start.b < lines.b.size {
    invariant lead_up_to(bunches, start)

    invariant every each in confirmed {
      if each.a.first < start.a {
        any bunch in bunches { bunch.confirms(each.boat) }
      }
    }

    end = survey.end_of_bunch(start)
    bunches.push(bunch_between(start, end, confirmed, survey))
    start = end
  }

  bunches
}

fn confirmed_boats(lines: Lines, boat_count: Size) -> List<Confirmed> {
  claim are_confirmed(lines, result, boat_count)

  on_a = spans.find(lines.a, boat_count)
  on_b = spans.find(lines.b, boat_count)
  var confirmed = List<Confirmed>()
  for boat in 0..boat_count {
    a = on_a[boat] else continue
    b = on_b[boat] else continue
    confirmed.push(Confirmed { boat, a, b })
  }

  confirmed
}

fn bunch_between(start: Cut, end: Cut, confirmed: [Confirmed], survey: Survey) -> Bunch {
  require start.a <= end.a
  proved require survey.is_of(confirmed), is_clean(survey.lines, start), is_clean(survey.lines, end)
  claim result.start == start and result.end == end and result.ruled_order is none
  claim is_stretch(survey.lines, result)
  claim if are_consistent(survey.lines, survey.reach_a.size) {
    is_well_counted(survey.lines, result, survey.reach_a.size)
  }

  claim result.confirmed == confirmed.filter(each => start.a <= each.a.first < end.a)

  a = survey.lines.a[start.a..end.a]
  b = survey.lines.b[start.b..end.b]
  inside = confirmed.filter(each => start.a <= each.a.first < end.a)
  doubtful = Set.of(boats_in(a) + boats_in(b)).keys().filter(boat => not survey.confirmed.has(boat))
  by_a = count_extras(a, inside.size)
  by_b = count_extras(b, inside.size)
  bunch = Bunch {
    start,
    end,
    confirmed: inside,
    doubtful,
    // If both volunteers saw an extra boat here then there was one, whichever it was.
    fewest_extra: min(by_a.fewest, by_b.fewest),
    // Two open numbers may be two boats even if they look alike, since each sheet has omissions.
    most_extra: min(doubtful.size, by_a.most + by_b.most),
  }

  proof made_bunch_is_stretch(survey, confirmed, bunch)
  proof made_bunch_has_entrants(survey, confirmed, bunch)
  prove bunch.doubtful.all_distinct(boat => boat)
  prove bunch.fewest_extra <= bunch.doubtful.size by {
    part_is_held(survey.lines, bunch)
    prove are_all_in(a, bunch.confirmed.map(each => each.boat) + bunch.doubtful)
  }

  prove bunch.doubtful.size == 0 or a.size > 0 or b.size > 0
  prove has_room_for(bunch, a) and has_room_for(bunch, b)
  bunch
}

data Extras { fewest: Size, most: Size }

// How many boats one line has in a bunch, besides the confirmed ones.
fn count_extras(part: [Reading], confirmed_count: Size) -> Extras {
  claim result.fewest <= result.most
  claim every boats: [Boat] {
    if are_all_in(part, boats) {
      result.fewest == 0 or confirmed_count + result.fewest <= boats.size
    }
  }

  claim result.fewest == 0 or confirmed_count + result.fewest <= matched_count(part)
  claim has_repeat(part) or confirmed_count + result.most >= part.size
  claim part.size == 0 or confirmed_count + result.most > 0

  named = Set.of(named_boats(part)).keys()
  seen = entrants_seen(part)
  proof pigeonhole(seen.filter(boat => is_on(part, boat)), boat => boat, named)
  proof named_are_counted(part, named)
  prove every boats: [Boat] {
    if are_all_in(part, boats) { seen.size <= boats.size }
  } by {
    if are_all_in(part, boats) { pigeonhole(seen, boat => boat, boats) }
  }

  Extras {
    fewest: max(seen.size - confirmed_count, 0),
    most: max(named.size + unnamed_count(part) - confirmed_count, 0),
  }
}

// The numbers that are open, or that fit nobody.
fn unnamed_count(readings: [Reading]) -> Size { readings.count(reading => reading is not :boat(_)) }

fn named_boats(readings: [Reading]) -> List<Boat> {
  claim every boat: Boat { result.has(boat) == is_on(readings, boat) }

  readings.filter_map(reading => if reading is :boat(boat) { boat } else { none })
}

// Picks a different entrant for as many of these numbers as it can. Those with the fewest choices
// pick first, so that they aren't left without one. A number that fits nobody may be a stray, and
// doesn't count.
fn entrants_seen(readings: [Reading]) -> List<Boat> {
  claim are_picked(result, readings)

  matched = readings.filter(reading => reading is not :unmatched(_))
  in_turn = matched.sorted_by(reading => reading.boats().size)
  var seen = Set<Boat>()
  for at, reading in in_turn {
    invariant seen.size <= at
    invariant every boat in seen.keys() { could_be_in(readings, 0, readings.size, boat) }
    invariant seen.keys().count(boat => not is_on(readings, boat))
      <= in_turn[..at].count(each => each is not :boat(_))

    prove readings.has(reading)
    if reading.boats().first_where(boat => not seen.has(boat)) is some(boat) { _ = seen.add(boat) }
  }

  seen.keys()
}

type Survey {
  lines: read Lines,
  confirmed: Set<Boat>,
  markers: Set<Boat>,  // The confirmed boats that show where a doubtful one crossed.
  reach_a: List<Size>,
  reach_b: List<Size>,
}
  claim is_reach(@lines.a, @reach_a) and is_reach(@lines.b, @reach_b)

fn Survey.new(lines: Lines, confirmed: [Confirmed], boat_count: Size) -> Survey {
  claim result.lines == lines and result.reach_a.size == boat_count
  claim every boat: Boat {
    result.confirmed.has(boat) == any each in confirmed { each.boat == boat }
  }

  boats = Set.of(confirmed.map(each => each.boat))
  markers = confirmed.filter(each => {
    not (spans_doubt(lines.a, each.a, boats) or spans_doubt(lines.b, each.b, boats))
  })

  Survey {
    lines,
    confirmed: boats,
    markers: Set.of(markers.map(each => each.boat)),
    reach_a: reach_on(lines.a, boat_count),
    reach_b: reach_on(lines.b, boat_count),
  }
}

// For each boat, the position after the last number that could be it.
fn reach_on(line: [Reading], boat_count: Size) -> List<Size> {
  claim is_reach(line, result) and result.size == boat_count

  var reach: List<Size> = List.filled(boat_count, 0)
  for at, reading in line {
    boats = reading.boats()
    for done, boat in boats {
      invariant every each in boats[..done] { each < reach.size and reach[each] == at + 1 }

      reach[boat] = at + 1
    }
  }

  reach
}

// A boat that's written both before and after a doubtful one could be on either side of it.
fn spans_doubt(line: [Reading], span: Span, confirmed: Set<Boat>) -> Bool {
  line[span.first..span.last].any(reading => reading.boats().any(boat => not confirmed.has(boat)))
}

// Finds the next cut that no boat could be on both sides of, and that has markers on one side.
// Without those, nothing would order a boat that only a has against one that only b has.
fn Survey.end_of_bunch(self, start: Cut) -> Cut {
  claim start.a <= result.a and start.b <= result.b
  claim if is_clean(@lines, start) { is_clean(@lines, result) }

  var scanned = start, end = @skip_to_markers(start)
  if end == start { end = Cut { a: start.a + 1, b: start.b + 1 } }

  while scanned != end {
    invariant if is_clean(@lines, start) { stays_before(@lines, scanned, end) }

    added = boats_in(@lines.a[scanned.a..end.a]) + boats_in(@lines.b[scanned.b..end.b])

    scanned = end
    for done, boat in added {
      invariant scanned.a <= end.a and scanned.b <= end.b
      invariant every each in added[..done] {
        each < @reach_a.size
          and each < @reach_b.size
          and @reach_a[each] <= end.a
          and @reach_b[each] <= end.b
      }

      end = Cut { a: max(end.a, @reach_a[boat]), b: max(end.b, @reach_b[boat]) }
    }

    if end == scanned and not @follows_markers(end) { end = @skip_to_markers(end) }
  }

  end
}

fn boats_in(readings: [Reading]) -> List<Boat> {
  claim every boat: Boat {
    result.has(boat) == could_be_in(readings, 0, readings.size, boat)
  }

  readings.flat_map(reading => reading.boats())
}

fn Survey.skip_to_markers(self, start: Cut) -> Cut {
  var end = start
  while end.a < @lines.a.size and not @is_marker(@lines.a[end.a]) { end.a += 1 }
  while end.b < @lines.b.size and not @is_marker(@lines.b[end.b]) { end.b += 1 }
  end
}

fn Survey.follows_markers(self, cut: Cut) -> Bool {
  cut.a > 0 and cut.b > 0 and @is_marker(@lines.a[cut.a - 1]) and @is_marker(@lines.b[cut.b - 1])
}

fn Survey.is_marker(self, reading: Reading) -> Bool {
  reading is :boat(boat) and @markers.has(boat)
}
