// Works out which boats the numbers on one line of a sheet stand for.

part proofs/numbers

import ./groups { are_chosen, count_inside, is_full, is_inside }
import ./input { Entrant, Written }
import ./spans { among_count, may_be_at, surely_has }

// A position in the entry list.
pub type Boat = Size

pub type Reading =
  | boat(Boat)
  | one_of(SeveralBoats)  // The number fits each of these.
  // It fits nobody, so it's a stray or one of these boats that the line lacks.
  | unmatched(List<Boat>)

pub type SeveralBoats = List<Boat> where it.size > 1

// The boats that it could be.
pub fn Reading.boats(self) -> List<Boat> {
  claim every boat: Boat { result.has(boat) == @could_be(boat) }

  match self {
    :boat(boat) => [boat]
    :one_of(boats) => boats
    :unmatched(boats) => boats
  }
}

pub spec fn Reading.could_be(self, boat: Int) -> Bool {
  match self {
    :boat(found) => found == boat
    :one_of(boats) => any each in boats { each == boat }
    :unmatched(boats) => any each in boats { each == boat }
  }
}

// What the claims mean by "fits". Lined up from the right, each character that's written is the
// sail's own, or is a 0 where the sail has run out. Keep this apart from `fits`, which it checks.
pub spec fn could_mean(written: Written, sail: [u8]) -> Bool {
  match written {
    :number(number) => every at in 0..number.size {
      on_sail = sail.size - number.size + at
      number[at] == if on_sail >= 0 { sail[on_sail] } else { '0' }
    }
    :whole(number) => number.bytes == sail
    :unreadable => false
  }
}

// It fits this entrant and no other.
pub spec fn means_only(written: Written, entrants: [Entrant], boat: Int) -> Bool {
  0 <= boat < entrants.size and every other in 0..entrants.size {
    could_mean(written, entrants[other].sail) == (other == boat)
  }
}

// A number that fits the boat is written once for each entrant that it fits, so one of them is it.
pub spec fn surely_writes(line: [Written], entrants: [Entrant], boat: Int) -> Bool {
  0 <= boat < entrants.size and any written in line {
    could_mean(written, entrants[boat].sail)
      and line.count(other => other == written)
        >= entrants.count(entrant => could_mean(written, entrant.sail))
  }
}

// A number fits a sail that ends with it. "07" fits 7 as well as 107.
pub fn fits(written: Written, sail: Str) -> Bool {
  claim result == could_mean(written, sail)

  match written {
    :number(number) => sail.ends_with(number)
      or (number.strip_suffix(sail) is some(padding) and padding.bytes.all(b => b == '0'))
    :whole(number) => sail == number
    :unreadable => false
  }
}

// True if the line could have been written down as `seen` crossed, each boat once. A number that
// fits nobody could be anything.
pub spec fn could_have_seen(line: [Written], entrants: [Entrant], seen: [Int]) -> Bool {
  seen.size == line.size and are_distinct(seen) and every at in 0..line.size {
    if any entrant in entrants { could_mean(line[at], entrant.sail) } {
      0 <= seen[at] < entrants.size and could_mean(line[at], entrants[seen[at]].sail)
    }
  }
}

pub spec fn are_distinct(boats: [Int]) -> Bool {
  every i in 0..boats.size {
    every j in 0..boats.size { i == j or boats[i] != boats[j] }
  }
}

// `seen` is one way to read the line. Only a number that fits nobody may be a boat that isn't
// racing.
pub spec fn is_right(line: [Reading], seen: [Int], boat_count: Int) -> Bool {
  seen.size == line.size and are_distinct(seen) and every at in 0..line.size {
    if 0 <= seen[at] < boat_count { line[at].could_be(seen[at]) } else { line[at] is :unmatched(_) }
  }
}

// Each choice is an entrant, and no open number could be a boat that another is read as.
pub spec fn is_consistent(line: [Reading], boat_count: Int) -> Bool {
  every reading in line {
    every boat: Boat {
      if reading.could_be(boat) {
        boat < boat_count and (reading is :boat(_) or not line.has(:boat(boat)))
      }
    }
  }
}

pub fn read_line(line: [Written], entrants: [Entrant]) -> List<Reading> {
  claim result.size == line.size
  claim is_consistent(result, entrants.size)

  // A number that stays open keeps the boat that was seen among its choices.
  claim every seen: [Int] {
    if could_have_seen(line, entrants, seen) { is_right(result, seen, entrants.size) }
  }

  // Nothing is guessed: whatever the volunteer saw, it's what is read.
  claim every seen: [Int] {
    if could_have_seen(line, entrants, seen) {
      every at in 0..line.size {
        if result[at] is :boat(boat) { boat == seen[at] }
      }
    }
  }

  // A number that fits just one entrant is read as that boat.
  claim every at in 0..line.size {
    every only in 0..entrants.size {
      if means_only(line[at], entrants, only) { result[at] is :boat(boat) and boat == only }
    }
  }

  // An open number's choices fit it, and a boat that the line must have isn't lost among them.
  claim every at in 0..line.size {
    every boat: Boat {
      if may_be_at(result, at, boat) {
        boat < entrants.size and could_mean(line[at], entrants[boat].sail)
      }
    }
  }

  claim every boat in 0..entrants.size {
    if surely_writes(line, entrants, boat) { surely_has(result, boat) }
  } by {
    if surely_writes(line, entrants, boat) { written_boat_is_kept(line, entrants, result, boat) }
  }

  // A number is read as a boat that it fits, and only if any other that it fits is on the line too.
  claim every at in 0..line.size {
    if result[at] is :boat(boat) {
      boat < entrants.size
        and could_mean(line[at], entrants[boat].sail)
        and every other in 0..entrants.size {
          if could_mean(line[at], entrants[other].sail) { surely_has(result, other) }
        }
    }
  }

  // Numbers that look alike are read alike, even on a line that can't be right.
  claim are_read_alike(line, result)

  fitting = line.map(written => fitting_boats(written, entrants))
  prove every at in 0..line.size { are_fitting(fitting[at], line[at], entrants) }
  Narrowed { choices, used_up } = eliminate(fitting)
  readings = to_readings(choices, used_up, entrants.size)
  prove every seen: [Int] {
    if could_have_seen(line, entrants, seen) { is_right(readings, seen, entrants.size) }
  } by {
    prove keeps_seen(fitting, fitting, seen)
    groups_are_seen(choices, used_up, seen)
  }

  proof taken_boats_are_on_line(readings, choices, used_up, entrants.size)

  prove are_read_alike(line, readings)
  prove keeps_choices(line, entrants, readings)
  readings
}

pub fn every_boat(boat_count: Size) -> List<Boat> { List.filled_by(boat_count, boat => boat) }

pub spec fn are_fitting(boats: [Boat], written: Written, entrants: [Entrant]) -> Bool {
  (every boat in boats {
    boat < entrants.size and could_mean(written, entrants[boat].sail)
  })
    and (every late in 1..boats.size { boats[late - 1] < boats[late] })
    and every boat in 0..entrants.size {
      if could_mean(written, entrants[boat].sail) { boats.has(boat) }
    }
}

pub fn fitting_boats(written: Written, entrants: [Entrant]) -> List<Boat> {
  claim are_fitting(result, written, entrants)
  claim result.size == entrants.count(entrant => could_mean(written, entrant.sail))

  every_boat(entrants.size).filter(boat => fits(written, entrants[boat].sail))
}

fn to_readings(choices: [List<Boat>], used_up: [List<Boat>], boat_count: Size) -> List<Reading> {
  claim are_readings(result, choices, used_up, boat_count)

  taken = taken_boats(choices, used_up)
  lacking = every_boat(boat_count).filter(boat => not taken.has(boat))

  choices.map(boats => to_reading(boats, lacking))
}

spec fn are_readings(
  readings: [Reading],
  choices: [List<Boat>],
  used_up: [List<Boat>],
  boat_count: Int,
) -> Bool {
  readings.size == choices.size and every at, reading in readings {
    match reading {
      :boat(boat) => choices[at].size == 1 and choices[at][0] == boat
      :one_of(boats) => choices[at].size > 1 and boats == choices[at]
      :unmatched(boats) => choices[at].size == 0 and every boat: Boat {
        boats.has(boat) == (boat < boat_count and not is_taken(choices, used_up, boat))
      }
    }
  }
}

fn to_reading(choices: [Boat], lacking: [Boat]) -> Reading {
  match choices {
    [] => :unmatched(lacking)
    [boat] => :boat(boat)
    else => :one_of(choices)
  }
}

data Narrowed {
  choices: List<List<Boat>>,  // For each number, the boats that it could still be.
  used_up: List<List<Boat>>,  // The groups of boats that open numbers have used up.
}

// A boat finishes once, so one that some number has to be is no choice for the numbers that have
// others. Nor is a group of boats that open numbers use up. Each round treats all the numbers
// alike, so that none wins a boat by being written first.
fn eliminate(fitting: [List<Boat>]) -> Narrowed {
  claim is_narrowed(fitting, result.choices, result.used_up) and are_alike(fitting, result.choices)
  claim are_used_up(result.used_up, result.choices)
  claim every boats in result.choices {
    boats.size == 1 or every boat in boats { not is_only_choice(result.choices, boat) }
  }

  claim every at, boats in fitting {
    if boats.size == 1 { result.choices[at] == boats }
  }

  claim every seen: [Int] {
    if are_distinct(seen) and keeps_seen(fitting, fitting, seen) {
      keeps_seen(fitting, result.choices, seen)
    }
  }

  var choices = copy fitting, used_up = List<List<Boat>>()
  loop {
    invariant is_narrowed(fitting, choices, used_up) and are_alike(fitting, choices)
    invariant are_used_up(used_up, choices)

    fewer = without_taken(choices, used_up)
    if fewer != choices {
      proof groups_stay_used_up(choices, fewer, used_up)
      prove every seen: [Int] {
        if are_distinct(seen) and keeps_seen(fitting, choices, seen) {
          keeps_seen(fitting, fewer, seen)
        }
      } by {
        groups_are_seen(choices, used_up, seen)
      }

      choices = fewer
      continue
    }

    // Groups come second, as the named boats decide how many are left for the open numbers.
    more = groups.used_up(choices).filter(group => not used_up.has(group))
    if more.is_empty() { return Narrowed { choices, used_up } }
    used_up.append(more)
  }
}

// No choice was added, and each that was ruled out is taken by some other numbers.
spec fn is_narrowed(fitting: [List<Boat>], choices: [List<Boat>], used_up: [List<Boat>]) -> Bool {
  choices.size == fitting.size and every at in 0..fitting.size {
    choices[at].size <= fitting[at].size
      and (every boat in choices[at] { fitting[at].has(boat) })
      and (every boat in fitting[at] { choices[at].has(boat) or is_taken(choices, used_up, boat) })
  }
}

spec fn are_alike(before: [List<Boat>], after: [List<Boat>]) -> Bool {
  before.size == after.size and every i in 0..before.size {
    every j in 0..before.size {
      if before[i] == before[j] { after[i] == after[j] }
    }
  }
}

spec fn are_read_alike(line: [Written], readings: [Reading]) -> Bool {
  line.size == readings.size and every i in 0..line.size {
    every j in 0..line.size {
      if line[i] == line[j] { readings[i] == readings[j] }
    }
  }
}

// No number has more choices than entrants that it fits, and none loses a boat that the line lacks.
spec fn keeps_choices(line: [Written], entrants: [Entrant], readings: [Reading]) -> Bool {
  line.size == readings.size and every at, reading in readings {
    (if reading is :one_of(boats) {
      boats.size <= entrants.count(entrant => could_mean(line[at], entrant.sail))
    })
      and every boat in 0..entrants.size {
        if could_mean(line[at], entrants[boat].sail) {
          may_be_at(readings, at, boat) or surely_has(readings, boat)
        }
      }
  }
}

proof fn written_boat_is_kept(
  line: [Written],
  entrants: [Entrant],
  readings: [Reading],
  boat: Boat,
) {
  require surely_writes(line, entrants, boat),
    are_read_alike(line, readings),
    keeps_choices(line, entrants, readings)
  claim surely_has(readings, boat)

  at = line.find_where(written => {
    could_mean(written, entrants[boat].sail)
      and line.count(other => other == written)
        >= entrants.count(entrant => could_mean(written, entrant.sail))
  }) else return

  prove line.count(other => other == line[at]) <= readings.count(other => other == readings[at])
  if readings[at] is :one_of(boats) {
    prove readings.count(other => other == readings[at]) <= among_count(readings, boats)
  }
}

// Each number that fits anybody still has the boat that was seen among its choices.
spec fn keeps_seen(fitting: [List<Boat>], choices: [List<Boat>], seen: [Int]) -> Bool {
  seen.size == fitting.size == choices.size and every at in 0..seen.size {
    fitting[at].size == 0 or any boat in choices[at] { boat == seen[at] }
  }
}

// Some number has to be this boat.
spec fn is_only_choice(choices: [List<Boat>], boat: Int) -> Bool {
  any boats in choices { boats.size == 1 and boats[0] == boat }
}

spec fn is_taken(choices: [List<Boat>], used_up: [List<Boat>], boat: Boat) -> Bool {
  is_only_choice(choices, boat) or any group in used_up { group.has(boat) }
}

// The numbers that took the boats keep their choices, and the others lose those boats.
fn without_taken(choices: [List<Boat>], used_up: [List<Boat>]) -> List<List<Boat>> {
  claim is_round(choices, result, used_up) and are_alike(choices, result)

  taken = taken_boats(choices, used_up)
  choices.map(boats => {
    is_taker = boats.size == 1 or used_up.any(group => is_inside(boats, group))
    if is_taker { boats } else { boats.filter(boat => not taken.has(boat)) }
  })
}

fn taken_boats(choices: [List<Boat>], used_up: [List<Boat>]) -> Set<Boat> {
  claim every boat: Boat { result.has(boat) == is_taken(choices, used_up, boat) }

  var taken = Set.of(used_up.flat_map(group => group))
  for boats in choices {
    if boats.size == 1 { _ = taken.add(boats[0]) }
  }

  taken
}
