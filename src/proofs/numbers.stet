// The lemmas behind the claims in numbers.stet.

part of numbers

spec fn are_readings(readings: [Reading], choices: [List<Boat>], boat_count: Int) -> Bool {
  readings.size == choices.size and every at, reading in readings {
    match reading {
      :boat(boat) => choices[at].size == 1 and choices[at][0] == boat
      :one_of(boats) => choices[at].size > 1 and boats == choices[at]
      :unmatched(boats) => choices[at].size == 0 and every boat: Boat {
        boats.has(boat) == (boat < boat_count and not is_placed(choices, boat))
      }
    }
  }
}

proof fn seen_boats_are_kept(
  fitting: [List<Boat>],
  choices: [List<Boat>],
  readings: [Reading],
  seen: [Int],
  boat_count: Size,
) {
  require is_narrowed(fitting, choices), allows(fitting, choices, seen), are_distinct(seen)
  require are_readings(readings, choices, boat_count)
  require every boats in fitting {
    every boat in boats { boat < boat_count }
  }

  claim is_right(readings, seen, boat_count)

  prove every at, boats in choices {
    if boats.size > 0 { fitting[at].has(boats[0]) }
  }

  prove every at, boats in choices {
    if boats.size == 1 { boats[0] == seen[at] }
  }

  prove every at, reading in readings {
    if reading is :unmatched(boats) and 0 <= seen[at] < boat_count { boats.has(seen[at]) }
  } by {
    prove not is_placed(choices, seen[at])
  }
}
