// Counts the numbers on a line that can only be boats of one group. A group is the boats that some
// open number could be, as 142 and 242 are for 42. That count answers two different questions:
//
// - A group is *full* if there are at least as many numbers as boats. Its boats are then all on the
//   line, so `spans` can hold them ahead of what follows those numbers.
// - A group is *used up* if there are exactly as many. Then `numbers` also rules out its boats for
//   the rest of the line.
//
// Three 42s are full, so 142 and 242 still stay ahead. But they aren't used up. One of them is a
// slip, so the line isn't trusted to say what its other numbers can't be.
//
// Here a line is each number's `choices` of boats, which are empty if it fits nobody.

import ./numbers { Boat, are_distinct }

pub fn full(choices: [List<Boat>]) -> List<List<Boat>> {
  claim every group: List<Boat> {
    result.has(group) == (group.size > 1 and choices.has(group) and is_full(choices, group))
  }

  groups = Set.of(choices.filter(boats => boats.size > 1)).keys()
  groups.filter(group => count_inside(choices, group) >= group.size)
}

// Only open numbers use up a group. One that holds a smaller full group is left out, and may be
// used up once that group's boats are gone from it.
pub fn used_up(choices: [List<Boat>]) -> List<List<Boat>> {
  claim every group in result {
    group.size > 1
      and choices.has(group)
      and is_full(choices, group)
      and count_inside(choices.filter(boats => boats.size > 1), group) == group.size
  }

  open = choices.filter(boats => boats.size > 1)
  groups = full(open)
  groups.filter(group => {
    count_inside(open, group) == group.size
      and not groups.any(inner => inner != group and is_inside(inner, group))
  })
}

pub fn count_inside(choices: [List<Boat>], group: [Boat]) -> Size {
  choices.count(boats => is_inside(boats, group))
}

// A number with these choices can only be a boat of the group.
pub fn is_inside(boats: [Boat], group: [Boat]) -> Bool {
  not boats.is_empty() and boats.all(boat => group.has(boat))
}

pub spec fn is_full(choices: [List<Boat>], group: [Boat]) -> Bool {
  count_inside(choices, group) >= group.size
}

// Each number that has choices was seen as one of them, and no boat crossed twice.
pub spec fn are_chosen(seen: [Int], choices: [List<Boat>]) -> Bool {
  seen.size == choices.size and are_distinct(seen) and every at, boats in choices {
    boats.size == 0 or any boat in boats { boat == seen[at] }
  }
}

// A full group's numbers are different boats of the group, and there are too many to leave one out.
pub proof fn full_group_is_seen(choices: [List<Boat>], group: [Boat], seen: [Int]) {
  require is_full(choices, group), are_chosen(seen, choices)
  claim every boat in group {
    any at in 0..seen.size { is_inside(choices[at], group) and seen[at] == boat }
  }

  inside = range_list(0, choices.size).filter(at => is_inside(choices[at], group))
  pigeonhole(inside, at => seen.get(at) else 0, group.map(each => Int(each)))
}
