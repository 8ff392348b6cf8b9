// Why the boats that open numbers use up can be ruled out for the rest of their line.

part of numbers

// Each group is an open number's choices, and has a number for each of its boats.
spec fn are_used_up(used_up: [List<Boat>], choices: [List<Boat>]) -> Bool {
  every group in used_up {
    group.size > 1
      and choices.has(group)
      and is_full(choices, group)
      and every boat in group { not is_only_choice(choices, boat) }
  }
}

spec fn is_round(before: [List<Boat>], after: [List<Boat>], used_up: [List<Boat>]) -> Bool {
  after.size == before.size and every at, boats in before {
    after[at].size <= boats.size
      and if boats.size == 1 or any group in used_up { is_inside(boats, group) } {
        after[at] == boats
      } else {
        (every boat in after[at] { boats.has(boat) and not is_taken(before, used_up, boat) })
          and (every boat in boats { after[at].has(boat) or is_taken(before, used_up, boat) })
      }
  }
}

// A round leaves a group's own numbers alone, and gives its boats to no other.
proof fn groups_stay_used_up(before: [List<Boat>], after: [List<Boat>], used_up: [List<Boat>]) {
  require is_round(before, after, used_up), are_used_up(used_up, before)
  claim are_used_up(used_up, after)

  prove every group in used_up { count_inside(before, group) <= count_inside(after, group) }
}

// A group's numbers are different boats of the group, so they leave none for any other number.
proof fn groups_are_seen(choices: [List<Boat>], used_up: [List<Boat>], seen: [Int]) {
  require are_used_up(used_up, choices), are_chosen(seen, choices)
  claim every group in used_up {
    every at in 0..seen.size {
      if any boat in group { boat == seen[at] } { is_inside(choices[at], group) }
    }
  } by {
    groups.full_group_is_seen(choices, group, seen)
  }
}

proof fn taken_boats_are_on_line(
  readings: [Reading],
  choices: [List<Boat>],
  used_up: [List<Boat>],
  boat_count: Int,
) {
  require are_readings(readings, choices, used_up, boat_count), are_used_up(used_up, choices)
  claim every boat: Boat {
    if is_taken(choices, used_up, boat) { surely_has(readings, boat) }
  }
}
