import ./helpers { fleet, races_of }

// Which of boats 0 and 1 surely wins a tie-break. Sail numbers are positions in the entry list.
fn winner(lines: [Str]) -> Int? {
  races = races_of(fleet("0 1 2 3"), lines)
  zero = last_finish(races, 0)
  one = last_finish(races, 1)
  expect not (zero.beats(one) and one.beats(zero))
  if zero.beats(one) { 0 } else if one.beats(zero) { 1 } else { none }
}

test "the better score in the last race wins" {
  expect winner(["0 1", "1 0"]) == 1
  expect winner(["1 0", "2 3 0"]) == 0
  expect winner(["0 1 | 1 0", "2 0 1"]) == 0
}

test "if neither boat finished, the race before decides" {
  expect winner(["0 1", "1 0", "2", "3"]) == 1
  expect winner(["2", "3"]) is none
}

test "a dispute leaves a tie-break in doubt if it could go either way, or stay tied" {
  expect winner(["0 1", "0 1 | 1 0"]) is none
  expect winner(["0 1", "2 1 | 2"]) is none
  expect winner(["0 1", "1 | "]) is none
  expect winner(["1 0", "0 1 | 1"]) is none
  expect winner(["2", "2 0 | 2"]) is none
}

test "a boat that may not have finished wins if it would either way" {
  expect winner(["0 1", "2 0 | 2"]) == 0
  expect winner(["0 1", "0 | "]) == 0
  expect winner(["1 0", "0 1 | 0"]) == 0
}

test "a boat that's ahead on both sheets wins, even if the ranges of places overlap" {
  expect winner(["1 0", "2 3 0 1 | 0 1"]) == 0
  expect winner(["1 0", "0 1 2 3 | 2 3 0 1"]) == 0
}
