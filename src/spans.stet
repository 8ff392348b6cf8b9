// Finds the boats that a line surely has, and where on it each of them is.

part proofs/spans

import ./groups { is_inside }
import ./numbers { Boat, Reading, are_distinct }

// The first and last places on a line where a boat could be. The two differ if it was written down
// more than once, or is one of several open numbers.
pub data Span { first: Size, last: Size } where first <= last

pub spec fn is_at(line: [Reading], at: Int, boat: Int) -> Bool {
  0 <= at < line.size and line[at] is :boat(found) and found == boat
}

pub spec fn is_on(line: [Reading], boat: Int) -> Bool {
  any at in 0..line.size { is_at(line, at, boat) }
}

// The number at this position is surely an entrant's, and could be this one's.
pub spec fn may_be_at(line: [Reading], at: Int, boat: Int) -> Bool {
  0 <= at < line.size and line[at] is not :unmatched(_) and line[at].could_be(boat)
}

// A number is read as the boat, or the boat is in a full group.
pub spec fn surely_has(line: [Reading], boat: Int) -> Bool {
  is_on(line, boat) or any reading in line {
    reading is :one_of(boats) and reading.could_be(boat) and among_count(line, boats) >= boats.size
  }
}

// Each number that's surely an entrant's is taken for one of its choices, and no two for the same.
pub spec fn is_choice(line: [Reading], seen: [Int]) -> Bool {
  seen.size == line.size
    and are_distinct(seen)
    and every at, reading in line { reading is :unmatched(_) or reading.could_be(seen[at]) }
}

// However the line is read, the boat is in the span.
pub spec fn is_pinned(line: [Reading], boat: Int, span: Span) -> Bool {
  opaque
  every seen: [Int] {
    if is_choice(line, seen) {
      any at in 0..seen.size { span.first <= at <= span.last and seen[at] == boat }
    }
  }
}

pub spec fn is_span(line: [Reading], boat: Int, span: Span) -> Bool {
  may_be_at(line, span.first, boat)
    and may_be_at(line, span.last, boat)
    and is_pinned(line, boat, span)
}

// Gives each boat's span, or none if the line may not have it.
pub fn find(line: [Reading], boat_count: Size) -> List<Span?> {
  claim result.size == boat_count
  claim every boat, found in result {
    if found is some(span) { is_span(line, boat, span) } else { not surely_has(line, boat) }
  }

  // The smallest groups come first, since they say the most about where their boats are.
  full = groups.full(choices_on(line)).sorted_by(group => group.size)
  prove are_full_groups(full, line) by { counts_agree(line) }
  List.filled_by(boat_count, boat => find_boat(line, full, boat))
}

// The line in the form that the module `groups` takes.
fn choices_on(line: [Reading]) -> List<List<Boat>> {
  line.map(reading => if reading is :unmatched(_) { [] } else { reading.boats() })
}

fn find_boat(line: [Reading], full: [List<Boat>], boat: Boat) -> Span? {
  proved require are_full_groups(full, line)
  claim if result is some(span) { is_span(line, boat, span) } else { not surely_has(line, boat) }

  span_in(line, full.first_where(group => group.has(boat)) else [boat], boat)
}

// The first and last of the group's numbers that could be the boat.
fn span_in(line: [Reading], group: [Boat], boat: Boat) -> Span? {
  proved require group.has(boat), group.size == 1 or among_count(line, group) >= group.size
  claim if result is some(span) {
    is_span(line, boat, span)
  } else {
    every reading in line { not (must_be_in(reading, group) and reading.could_be(boat)) }
  } by {
    if result is some(span) { full_group_pins(line, group, boat, span) }
  }

  first = try line.find_where(reading => could_be_member(reading, group, boat))
  last = try line.find_last_where(reading => could_be_member(reading, group, boat))
  Span { first, last }
}

// The number is one of the group's, and could be this boat of it.
fn could_be_member(reading: Reading, group: [Boat], boat: Boat) -> Bool {
  match reading {
    :boat(found) => found == boat
    :one_of(boats) => is_inside(boats, group) and boats.has(boat)
    :unmatched(_) => false
  }
}
