// Why each boat of a full group is at one of the group's numbers.

part of spans

// The claims count on readings, apart from `groups.is_inside` and the rest of the code they check.
spec fn must_be_in(reading: Reading, group: [Boat]) -> Bool {
  match reading {
    :boat(boat) => group.has(boat)
    :one_of(boats) => every boat in boats { group.has(boat) }
    :unmatched(_) => false
  }
}

pub spec fn among_count(line: [Reading], group: [Boat]) -> Int {
  line.count(reading => must_be_in(reading, group))
}

spec fn are_full_groups(full: [List<Boat>], line: [Reading]) -> Bool {
  (every group in full {
    among_count(line, group) >= group.size
      and any reading in line { reading is :one_of(boats) and boats == group }
  })
    and every reading in line {
      if reading is :one_of(boats) and among_count(line, boats) >= boats.size { full.has(boats) }
    }
}

// `choices` is the same line, in the form that the module `groups` takes.
spec fn are_choices(choices: [List<Boat>], line: [Reading]) -> Bool {
  choices.size == line.size and every at, reading in line {
    match reading {
      :boat(boat) => choices[at].size == 1 and choices[at][0] == boat
      :one_of(boats) => choices[at] == boats
      :unmatched(_) => choices[at].size == 0
    }
  }
}

proof fn counts_agree(line: [Reading], choices: [List<Boat>]) {
  require are_choices(choices, line)
  claim every group: [Boat] {
    groups.count_inside(choices, group) == among_count(line, group)
  }
}

proof fn full_group_pins(
  line: [Reading],
  choices: [List<Boat>],
  group: [Boat],
  boat: Boat,
  span: Span,
) {
  require are_choices(choices, line)
  require group.has(boat), group.size == 1 or among_count(line, group) >= group.size
  require span.first < line.size, must_be_in(line[span.first], group)
  require every at, reading in line {
    if must_be_in(reading, group) and reading.could_be(boat) { span.first <= at <= span.last }
  }

  claim is_pinned(line, boat, span)

  prove every seen: [Int] {
    if is_choice(line, seen) {
      any at in 0..seen.size { must_be_in(line[at], group) and seen[at] == boat }
    }
  } by {
    counts_agree(line, choices)
    if is_choice(line, seen) { groups.full_group_is_seen(choices, group, seen) }
  }
}
