// Works out which boats the numbers on one line of a sheet stand for.

import ./input { Entrant, Written }
import ./spans { may_be_at, surely_has }

// A position in the entry list.
pub type Boat = Size

pub type Reading =
  | boat(Boat)
  | one_of(List<Boat>)  // The number fits each of these.
  // It fits nobody, so it's a stray or one of these boats that the line lacks.
  | unmatched(List<Boat>)

// The boats that it could be.
pub fn Reading.boats(self) -> List<Boat> {
  claim every boat: Boat { result.has(boat) == @could_be(boat) }

  match self {
    :boat(boat) => [boat]
    :one_of(boats) | :unmatched(boats) => boats
  }
}

pub spec fn Reading.could_be(self, boat: Int) -> Bool {
  match self {
    :boat(found) => found == boat
    :one_of(boats) | :unmatched(boats) => any each in boats { each == boat }
  }
}

// What the claims mean by "fits". Lined up from the right, each character that's written is the
// sail's own, or is a 0 where the sail has run out. Keep this apart from `fits`, which it checks.
pub spec fn could_mean(written: Written, sail: [u8]) -> Bool {
  match written {
    :number(number) => every at in 0..number.size {
      on_sail = sail.size - number.size + at
      number[at] == if on_sail >= 0 { sail[on_sail] } else { '0' }
    }
    :whole(number) => number.bytes == sail
    :unreadable => false
  }
}

// It fits this entrant and no other.
pub spec fn means_only(written: Written, entrants: [Entrant], boat: Int) -> Bool {
  0 <= boat < entrants.size and every other in 0..entrants.size {
    could_mean(written, entrants[other].sail) == (other == boat)
  }
}

// A number that fits the boat is written once for each entrant that it fits, so one of them is it.
pub spec fn surely_writes(line: [Written], entrants: [Entrant], boat: Int) -> Bool {
  0 <= boat < entrants.size and any written in line {
    could_mean(written, entrants[boat].sail)
      and line.count(other => other == written)
        >= entrants.count(entrant => could_mean(written, entrant.sail))
  }
}

// A number fits a sail that ends with it. "07" fits 7 as well as 107.
pub fn fits(written: Written, sail: Str) -> Bool {
  claim result == could_mean(written, sail)

  match written {
    :number(number) => sail.ends_with(number)
      or (number.strip_suffix(sail) is some(padding) and padding.bytes.all(b => b == '0'))
    :whole(number) => sail == number
    :unreadable => false
  }
}

// True if the line could have been written down as `seen` crossed, each boat once. A number that
// fits nobody could be anything.
pub spec fn could_have_seen(line: [Written], entrants: [Entrant], seen: [Int]) -> Bool {
  seen.size == line.size and are_distinct(seen) and every at in 0..line.size {
    if any entrant in entrants { could_mean(line[at], entrant.sail) } {
      0 <= seen[at] < entrants.size and could_mean(line[at], entrants[seen[at]].sail)
    }
  }
}

pub spec fn are_distinct(boats: [Int]) -> Bool {
  every i in 0..boats.size {
    every j in 0..boats.size { i == j or boats[i] != boats[j] }
  }
}

// `seen` is one way to read the line. Only a number that fits nobody may be a boat that isn't
// racing.
pub spec fn is_right(line: [Reading], seen: [Int], boat_count: Int) -> Bool {
  seen.size == line.size and are_distinct(seen) and every at in 0..line.size {
    if 0 <= seen[at] < boat_count { line[at].could_be(seen[at]) } else { line[at] is :unmatched(_) }
  }
}

// Each choice is an entrant, and no open number could be a boat that another is read as.
pub spec fn is_consistent(line: [Reading], boat_count: Int) -> Bool {
  every reading in line {
    every boat: Boat {
      if reading.could_be(boat) {
        boat < boat_count and (reading is :boat(_) or not line.has(:boat(boat)))
      }
    }
  }
}

pub fn read_line(line: [Written], entrants: [Entrant]) -> List<Reading> {
  claim result.size == line.size
  claim is_consistent(result, entrants.size)

  // A number that stays open keeps the boat that was seen among its choices.
  claim every seen: [Int] {
    if could_have_seen(line, entrants, seen) { is_right(result, seen, entrants.size) }
  }

  // Nothing is guessed: whatever the volunteer saw, it's what is read.
  claim every seen: [Int] {
    if could_have_seen(line, entrants, seen) {
      every at in 0..line.size {
        if result[at] is :boat(boat) { boat == seen[at] }
      }
    }
  }

  // A number that fits just one entrant is read as that boat.
  claim every at in 0..line.size {
    every only in 0..entrants.size {
      if means_only(line[at], entrants, only) { result[at] is :boat(boat) and boat == only }
    }
  }

  // An open number's choices fit it, and a boat that the line must have isn't lost among them.
  claim every at in 0..line.size {
    every boat: Boat {
      if may_be_at(result, at, boat) {
        boat < entrants.size and could_mean(line[at], entrants[boat].sail)
      }
    }
  }

  claim every boat in 0..entrants.size {
    if surely_writes(line, entrants, boat) { surely_has(result, boat) }
  } by {
    if surely_writes(line, entrants, boat) { written_boat_is_kept(line, entrants, result, boat) }
  }

  // A number is read as a boat that it fits, and only if any other that it fits is on the line too.
  claim every at in 0..line.size {
    if result[at] is :boat(boat) {
      boat < entrants.size
        and could_mean(line[at], entrants[boat].sail)
        and every other in 0..entrants.size {
          if could_mean(line[at], entrants[other].sail) {
            any reading in result { reading is :boat(found) and found == other }
          }
        }
    }
  }

  // Numbers that look alike are read alike, even on a line that can't be right.
  claim are_read_alike(line, result)

  fitting = line.map(written => fitting_boats(written, entrants))
  prove every at in 0..line.size { are_fitting(fitting[at], line[at], entrants) }
  choices = eliminate(fitting)
  prove are_alike(fitting, choices)
  readings = to_readings(choices, entrants.size)
  prove every seen: [Int] {
    if could_have_seen(line, entrants, seen) { is_right(readings, seen, entrants.size) }
  } by {
    prove allows(fitting, fitting, seen)
  }

  prove every boat: Boat {
    if is_placed(choices, boat) {
      any reading in readings { reading is :boat(found) and found == boat }
    }
  }

  prove are_read_alike(line, readings)
  prove keeps_choices(line, entrants, readings)
  readings
}

pub fn every_boat(boat_count: Size) -> List<Boat> { List.filled_by(boat_count, boat => boat) }

pub spec fn are_fitting(boats: [Boat], written: Written, entrants: [Entrant]) -> Bool {
  (every boat in boats {
    boat < entrants.size and could_mean(written, entrants[boat].sail)
  })
    and (every late in 1..boats.size { boats[late - 1] < boats[late] })
    and every boat in 0..entrants.size {
      if could_mean(written, entrants[boat].sail) { boats.has(boat) }
    }
}

pub fn fitting_boats(written: Written, entrants: [Entrant]) -> List<Boat> {
  claim are_fitting(result, written, entrants)
  claim result.size == entrants.count(entrant => could_mean(written, entrant.sail))

  every_boat(entrants.size).filter(boat => fits(written, entrants[boat].sail))
}

fn to_readings(choices: [List<Boat>], boat_count: Size) -> List<Reading> {
  claim are_readings(result, choices, boat_count)

  placed = placed_boats(choices)
  lacking = every_boat(boat_count).filter(boat => not placed.has(boat))

  choices.map(boats => to_reading(boats, lacking))
}

spec fn are_readings(readings: [Reading], choices: [List<Boat>], boat_count: Int) -> Bool {
  readings.size == choices.size and every at, reading in readings {
    match reading {
      :boat(boat) => choices[at].size == 1 and choices[at][0] == boat
      :one_of(boats) => choices[at].size > 1 and boats == choices[at]
      :unmatched(boats) => choices[at].size == 0 and every boat: Boat {
        boats.has(boat) == (boat < boat_count and not is_placed(choices, boat))
      }
    }
  }
}

fn to_reading(choices: [Boat], lacking: [Boat]) -> Reading {
  match choices {
    [] => :unmatched(lacking)
    [boat] => :boat(boat)
    else => :one_of(choices)
  }
}

// A boat finishes once, so one that some number has to be is no choice for the numbers that have
// others. Each round treats all the numbers alike, so that none wins a boat by being written first.
fn eliminate(fitting: [List<Boat>]) -> List<List<Boat>> {
  claim is_narrowed(fitting, result) and are_alike(fitting, result)
  claim every boats in result {
    boats.size == 1 or every boat in boats { not is_placed(result, boat) }
  }

  claim every at, boats in fitting {
    if boats.size == 1 { result[at] == boats }
  }

  claim every seen: [Int] {
    if are_distinct(seen) and allows(fitting, fitting, seen) { allows(fitting, result, seen) }
  }

  var choices = copy fitting
  loop {
    fewer = without_placed(choices)
    if fewer == choices { return choices }
    choices = fewer
  }
}

// No choice was added, and each that was ruled out is placed by some number.
spec fn is_narrowed(fitting: [List<Boat>], choices: [List<Boat>]) -> Bool {
  choices.size == fitting.size and every at in 0..fitting.size {
    choices[at].size <= fitting[at].size
      and (every boat in choices[at] { fitting[at].has(boat) })
      and (every boat in fitting[at] { choices[at].has(boat) or is_placed(choices, boat) })
  }
}

spec fn are_alike(before: [List<Boat>], after: [List<Boat>]) -> Bool {
  before.size == after.size and every i in 0..before.size {
    every j in 0..before.size {
      if before[i] == before[j] { after[i] == after[j] }
    }
  }
}

spec fn are_read_alike(line: [Written], readings: [Reading]) -> Bool {
  line.size == readings.size and every i in 0..line.size {
    every j in 0..line.size {
      if line[i] == line[j] { readings[i] == readings[j] }
    }
  }
}

// No number has more choices than entrants that it fits, and none loses a boat that isn't named.
spec fn keeps_choices(line: [Written], entrants: [Entrant], readings: [Reading]) -> Bool {
  line.size == readings.size and every at, reading in readings {
    (if reading is :one_of(boats) {
      boats.size <= entrants.count(entrant => could_mean(line[at], entrant.sail))
    })
      and every boat in 0..entrants.size {
        if could_mean(line[at], entrants[boat].sail) {
          may_be_at(readings, at, boat) or spans.is_on(readings, boat)
        }
      }
  }
}

proof fn written_boat_is_kept(
  line: [Written],
  entrants: [Entrant],
  readings: [Reading],
  boat: Boat,
) {
  require surely_writes(line, entrants, boat),
    are_read_alike(line, readings),
    keeps_choices(line, entrants, readings)
  claim surely_has(readings, boat)

  at = line.find_where(written => {
    could_mean(written, entrants[boat].sail)
      and line.count(other => other == written)
        >= entrants.count(entrant => could_mean(written, entrant.sail))
  }) else return

  prove line.count(other => other == line[at]) <= readings.count(other => other == readings[at])
}

// Each number that fits anybody still has the boat that was seen among its choices.
spec fn allows(fitting: [List<Boat>], choices: [List<Boat>], seen: [Int]) -> Bool {
  seen.size == fitting.size == choices.size and every at in 0..seen.size {
    fitting[at].size == 0 or any boat in choices[at] { boat == seen[at] }
  }
}

spec fn is_placed(choices: [List<Boat>], boat: Int) -> Bool {
  any boats in choices { boats.size == 1 and boats[0] == boat }
}

fn without_placed(choices: [List<Boat>]) -> List<List<Boat>> {
  claim result.size == choices.size and are_alike(choices, result)
  claim every at, boats in choices { result[at].size <= boats.size }
  claim every at, boats in choices {
    if boats.size == 1 {
      result[at] == boats
    } else {
      (every boat in result[at] { boats.has(boat) and not is_placed(choices, boat) })
        and (every boat in boats { result[at].has(boat) or is_placed(choices, boat) })
    }
  }

  placed = placed_boats(choices)
  choices.map(boats => if boats.size == 1 { boats } else { boats.filter(b => not placed.has(b)) })
}

fn placed_boats(choices: [List<Boat>]) -> Set<Boat> {
  claim every boat: Boat { result.has(boat) == is_placed(choices, boat) }

  var placed = Set<Boat>()
  for boats in choices {
    if boats.size == 1 { _ = placed.add(boats[0]) }
  }

  placed
}
