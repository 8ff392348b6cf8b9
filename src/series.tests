import ./helpers { fleet, races_of }
import ./wording

// These boats' sail numbers are their positions in the entry list.
fn scored(races: [Str], prize_count: Size = 3) -> Series {
  score(races_of(fleet("0 1 2 3"), races), 4, prize_count)
}

fn totals_of(races: [Str]) -> Text {
  scored(races).totals.map(total => wording.range(total.best, total.worst)).join(" ")
}

test "each boat's worst race is dropped, once" {
  expect totals_of(["0 1 2 3", "3 0 1 2", "0 1 2 3"]) == "2 4 6 5"
  expect totals_of(["0 1 2 3", "3 2 1 0"]) == "1 2 2 1"
}

test "the only race isn't dropped" { expect totals_of(["1 0 3 2"]) == "2 1 4 3" }

test "a boat that didn't finish scores one more than the number of entrants" {
  expect totals_of(["0 1", "0 1", "2 0 1"]) == "2 4 6 10"
  expect totals_of(["0 1 | 0"]) == "1 2-5 5 5"
}

test "the race that's dropped can differ between a boat's best and its worst" {
  expect totals_of(["0 1 2 3 | 1 2 3 0", "1 0 2 3", "1 2 0 3"]) == "3-5 2 4-5 7-8"
}

test "a dispute leaves a prize settled if the totals can't meet" {
  races: [Str] = ["0 1 2 3", "0 1 2 3", "0 1 2 3", "0 1 2 3 | 1 0 2 3"]
  expect scored(races).prizes == [:settled(0), :settled(1), :settled(2)]
}

test "a prize is open if the totals could even tie" {
  expect scored(["0 1 2 3", "0 1 2 3 | 1 0 2 3"]).prizes
    == [:open([0, 1]), :open([0, 1]), :settled(2)]
}

test "equal totals go to the tie-break, and stay tied only if every score is the same" {
  expect scored(["0 1 2 3", "1 0 2 3"]).prizes == [:settled(1), :settled(0), :settled(2)]
  expect scored(["0 1 2 3", "0 1 3 2"]).prizes == [:settled(0), :settled(1), :settled(3)]
  expect scored(["0 1", "0 1"]).prizes == [:settled(0), :settled(1), :tied([2, 3])]
}

test "a prize is open if the totals are known but the tie-break isn't" {
  races: [Str] = ["0 1 2 3", "1 0 2 3", "2 3 0 1 | 2 3 1 0"]
  expect totals_of(races) == "3 3 4 6"
  expect scored(races).prizes == [:open([0, 1]), :open([0, 1]), :settled(2)]
}

test "the tie-break parts two known totals, though a range overlaps them both" {
  races: [Str] = ["0 1 2 3", "1 2 3 0 | 1 3 2 0", "2 0 1 3"]
  expect totals_of(races) == "3 3 3-4 6-7"
  expect scored(races).ranks.map(rank => wording.range(rank.best, rank.worst)).join(" ")
    == "1-2 2-3 1-3 4"
}

test "the tie-break is used for both of the boats that it parts, and for no other" {
  parted = scored(["0 1", "1 0"])
  expect every_boat(4).filter(boat => parted.breaks_tie_for(boat)) == [0, 1]
  expect parted.breaks_a_tie()
  expect not scored(["0 1", "0 1"]).breaks_a_tie()
}

test "there are no more prizes than boats" { expect scored(["0 1 2 3"], 9).prizes.size == 4 }

test "a race that may have had no finishers may not count" {
  expect totals_of(["0 1 2 3", "1 2 3 0", "2 | "]) == "1-5 1-3 2-5 3-7"
  expect totals_of(["0 1 2 3", "2 | "]) == "1 2 1-3 4"
  expect totals_of(["2 | "]) == "5 5 1-5 5"
  expect totals_of(["0 1 2 3", "1 2 3 0", "2 | 3"]) == "5 3 3-5 4-7"
}

fn sailed(best: Int, worst: Int) -> Points { Points { best, worst, surely_sailed: true } }

test "a race is surely dropped if no other could be worse" {
  second = sailed(2, 2)
  expect surely_dropped([second, sailed(2, 4)]) == 1
  expect surely_dropped([sailed(1, 2), second]) == 1
  expect surely_dropped([second, sailed(1, 4)]) is none
  expect surely_dropped([second]) is none
}

test "a race that may not have been sailed isn't surely dropped" {
  unsure = Points { best: 5, worst: 5, surely_sailed: false }
  expect surely_dropped([sailed(1, 1), sailed(2, 2), unsure]) is none
  expect surely_dropped([unsure, sailed(1, 1), sailed(5, 5)]) == 2
  expect surely_dropped([sailed(5, 5), unsure]) is none
}
