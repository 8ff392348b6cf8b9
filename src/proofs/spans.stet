// Why each boat of a full group is at one of the group's numbers.

part of spans

spec fn must_be_in(reading: Reading, group: [Boat]) -> Bool {
  match reading {
    :boat(boat) => group.has(boat)
    :one_of(boats) => every boat in boats { group.has(boat) }
    :unmatched(_) => false
  }
}

pub spec fn among_count(line: [Reading], group: [Boat]) -> Int {
  line.count(reading => must_be_in(reading, group))
}

spec fn are_full_groups(groups: [List<Boat>], line: [Reading]) -> Bool {
  (every group in groups {
    among_count(line, group) >= group.size
      and any reading in line { reading is :one_of(boats) and boats == group }
  })
    and every reading in line {
      if reading is :one_of(boats) and among_count(line, boats) >= boats.size { groups.has(boats) }
    }
}

proof fn full_group_pins(line: [Reading], group: [Boat], boat: Boat, span: Span) {
  require group.has(boat), group.size == 1 or among_count(line, group) >= group.size
  require span.first < line.size, must_be_in(line[span.first], group)
  require every at, reading in line {
    if must_be_in(reading, group) and reading.could_be(boat) { span.first <= at <= span.last }
  }

  claim is_pinned(line, boat, span)

  prove every seen: [Int] {
    if is_choice(line, seen) {
      any at in 0..seen.size { must_be_in(line[at], group) and seen[at] == boat }
    }
  } by {
    if is_choice(line, seen) { every_boat_is_taken(line, group, boat, seen) }
  }
}

// The group's numbers are different boats of the group, and there are too many to leave one out.
proof fn every_boat_is_taken(line: [Reading], group: [Boat], boat: Boat, seen: [Int]) {
  require group.has(boat), among_count(line, group) >= group.size, is_choice(line, seen)
  claim any at in 0..seen.size { must_be_in(line[at], group) and seen[at] == boat }

  places = range_list(0, line.size).filter(at => must_be_in(line[at], group))
  prove places.size == among_count(line, group)
  pigeonhole(places, at => seen.get(at) else 0, group.map(each => Int(each)))
}
