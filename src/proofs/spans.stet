// Why each boat of a full group is at one of the group's numbers.

part of spans

// The claims count on readings, apart from `groups.is_inside` and the rest of the code they check.
spec fn must_be_in(reading: Reading, group: [Boat]) -> Bool {
  match reading {
    :boat(boat) => group.has(boat)
    :one_of(boats) => every boat in boats { group.has(boat) }
    :unmatched(_) => false
  }
}

pub spec fn among_count(line: [Reading], group: [Boat]) -> Int {
  line.count(reading => must_be_in(reading, group))
}

spec fn are_full_groups(full: [List<Boat>], line: [Reading]) -> Bool {
  (every group in full {
    among_count(line, group) >= group.size
      and any reading in line { reading is :one_of(boats) and boats == group }
  })
    and every reading in line {
      if reading is :one_of(boats) and among_count(line, boats) >= boats.size { full.has(boats) }
    }
}

proof fn counts_agree(line: [Reading]) {
  claim every group: [Boat] {
    groups.count_inside(choices_on(line), group) == among_count(line, group)
  }
}

proof fn full_group_pins(line: [Reading], group: [Boat], boat: Boat, span: Span) {
  require group.has(boat), group.size == 1 or among_count(line, group) >= group.size
  require span.first < line.size, must_be_in(line[span.first], group)
  require every at, reading in line {
    if must_be_in(reading, group) and reading.could_be(boat) { span.first <= at <= span.last }
  }

  claim is_pinned(line, boat, span)

  prove every seen: [Int] {
    if is_choice(line, seen) {
      any at in 0..seen.size { must_be_in(line[at], group) and seen[at] == boat }
    }
  } by {
    counts_agree(line)
    if is_choice(line, seen) { groups.full_group_is_seen(choices_on(line), group, seen) }
  }
}
