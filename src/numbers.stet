// Works out which boats the numbers on one line of a sheet stand for.

import ./input { Entrant, Written }

// A position in the entry list.
pub type Boat = Size

pub type Reading =
  | boat(Boat)
  | one_of(List<Boat>)  // The number fits each of these.
  // It fits nobody, so it's a stray or one of these boats that the line lacks.
  | unmatched(List<Boat>)

// The boats that it could be.
pub fn Reading.boats(self) -> List<Boat> {
  match self {
    :boat(boat) => [boat]
    :one_of(boats) | :unmatched(boats) => boats
  }
}

// What the claims mean by "fits". Lined up from the right, each character that's written is the
// sail's own, or is a 0 where the sail has run out. Keep this apart from `fits`, which it checks.
pub spec fn could_mean(written: Written, sail: [u8]) -> Bool {
  match written {
    :number(number) => every at in 0..number.size {
      on_sail = sail.size - number.size + at
      number[at] == if on_sail >= 0 { sail[on_sail] } else { '0' }
    }
    :whole(number) => number.bytes == sail
    :unreadable => false
  }
}

// It fits this entrant and no other.
pub spec fn means_only(written: Written, entrants: [Entrant], boat: Int) -> Bool {
  0 <= boat < entrants.size and every other in 0..entrants.size {
    could_mean(written, entrants[other].sail) == (other == boat)
  }
}

// A number fits a sail that ends with it. "07" fits 7 as well as 107.
fn fits(written: Written, sail: Str) -> Bool {
  claim result == could_mean(written, sail)

  match written {
    :number(number) => sail.ends_with(number)
      or (number.strip_suffix(sail) is some(padding) and padding.bytes.all(b => b == '0'))
    :whole(number) => sail == number
    :unreadable => false
  }
}

// True if the line could have been written down as `seen` crossed, each boat once. A number that
// fits nobody could be anything.
pub spec fn could_have_seen(line: [Written], entrants: [Entrant], seen: [Int]) -> Bool {
  seen.size == line.size and are_distinct(seen) and every at in 0..line.size {
    if any entrant in entrants { could_mean(line[at], entrant.sail) } {
      0 <= seen[at] < entrants.size and could_mean(line[at], entrants[seen[at]].sail)
    }
  }
}

pub spec fn are_distinct(boats: [Int]) -> Bool {
  every i in 0..boats.size {
    every j in 0..boats.size { i == j or boats[i] != boats[j] }
  }
}

pub fn read_line(line: [Written], entrants: [Entrant]) -> List<Reading> {
  claim result.size == line.size

  // Nothing is guessed: whatever the volunteer saw, it's what is read.
  claim every seen: [Int] {
    if could_have_seen(line, entrants, seen) {
      every at in 0..line.size {
        if result[at] is :boat(boat) { boat == seen[at] }
      }
    }
  }

  // A number that fits just one entrant is read as that boat.
  claim every at in 0..line.size {
    every only in 0..entrants.size {
      if means_only(line[at], entrants, only) { result[at] is :boat(boat) and boat == only }
    }
  }

  // A number is read as a boat that it fits, and only if any other that it fits is on the line too.
  claim every at in 0..line.size {
    if result[at] is :boat(boat) {
      boat < entrants.size
        and could_mean(line[at], entrants[boat].sail)
        and every other in 0..entrants.size {
          if could_mean(line[at], entrants[other].sail) {
            any reading in result { reading is :boat(found) and found == other }
          }
        }
    }
  }

  choices = eliminate(line.map(written => fitting_boats(written, entrants)))
  placed = placed_boats(choices)
  lacking = every_boat(entrants.size).filter(boat => not placed.has(boat))
  choices.map(boats => to_reading(boats, lacking))
}

pub fn every_boat(boat_count: Size) -> List<Boat> { List.filled_by(boat_count, boat => boat) }

pub fn fitting_boats(written: Written, entrants: [Entrant]) -> List<Boat> {
  claim every boat in result {
    boat < entrants.size and could_mean(written, entrants[boat].sail)
  }

  claim every late in 1..result.size { result[late - 1] < result[late] }
  claim every boat in 0..entrants.size {
    if could_mean(written, entrants[boat].sail) { result.has(boat) }
  }

  every_boat(entrants.size).filter(boat => fits(written, entrants[boat].sail))
}

fn to_reading(choices: [Boat], lacking: [Boat]) -> Reading {
  match choices {
    [] => :unmatched(lacking)
    [boat] => :boat(boat)
    else => :one_of(choices)
  }
}

// A boat finishes once, so one that some number has to be is no choice for the numbers that have
// others. Each round treats all the numbers alike, so that none wins a boat by being written first.
fn eliminate(fitting: [List<Boat>]) -> List<List<Boat>> {
  claim is_narrowed(fitting, result)
  claim every at, boats in fitting {
    if boats.size == 1 { result[at] == boats }
  }

  claim every seen: [Int] {
    if are_distinct(seen) and allows(fitting, fitting, seen) { allows(fitting, result, seen) }
  }

  var choices = copy fitting
  loop {
    fewer = without_placed(choices)
    if fewer == choices { return choices }
    choices = fewer
  }
}

// No choice was added, and each that was ruled out is placed by some number.
spec fn is_narrowed(fitting: [List<Boat>], choices: [List<Boat>]) -> Bool {
  choices.size == fitting.size and every at in 0..fitting.size {
    (every boat in choices[at] { fitting[at].has(boat) })
      and (every boat in fitting[at] { choices[at].has(boat) or is_placed(choices, boat) })
  }
}

// Each number that fits anybody still has the boat that was seen among its choices.
spec fn allows(fitting: [List<Boat>], choices: [List<Boat>], seen: [Int]) -> Bool {
  seen.size == fitting.size == choices.size and every at in 0..seen.size {
    fitting[at].size == 0 or any boat in choices[at] { boat == seen[at] }
  }
}

spec fn is_placed(choices: [List<Boat>], boat: Int) -> Bool {
  any boats in choices { boats.size == 1 and boats[0] == boat }
}

fn without_placed(choices: [List<Boat>]) -> List<List<Boat>> {
  claim result.size == choices.size
  claim every at, boats in choices {
    if boats.size == 1 {
      result[at] == boats
    } else {
      (every boat in result[at] { boats.has(boat) })
        and (every boat in boats { result[at].has(boat) or is_placed(choices, boat) })
    }
  }

  placed = placed_boats(choices)
  choices.map(boats => if boats.size == 1 { boats } else { boats.filter(b => not placed.has(b)) })
}

fn placed_boats(choices: [List<Boat>]) -> Set<Boat> {
  claim every boat: Boat { result.has(boat) == is_placed(choices, boat) }

  var placed = Set<Boat>()
  for boats in choices {
    if boats.size == 1 { _ = placed.add(boats[0]) }
  }

  placed
}
