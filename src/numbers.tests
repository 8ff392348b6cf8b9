import ./helpers { fleet, readings_of }

// Reads a line, and shows each number's choices by their sails. A "?" marks one that fits nobody.
fn read(sails: Str, line: Str) -> Text {
  entrants = fleet(sails)
  shown = readings_of(entrants, line).map(reading => {
    choices = reading.boats().map(boat => entrants[boat].sail).join("/")
    if reading is :unmatched(_) { "?{choices}" } else { choices }
  })

  shown.join(" ")
}

test fits {
  :number("42"), "142"   => true
  :number("142"), "142"  => true
  :number("14"), "142"   => false
  :number("4"), "142"    => false
  :number("1142"), "142" => false
  :number("007"), "7"    => true
  :number("07"), "107"   => true
  :number("07"), "17"    => false
  :number("107"), "7"    => false
  :number("K8"), "8"     => false
  :whole("7"), "7"       => true
  :whole("7"), "17"      => false
  :whole("07"), "7"      => false
  :unreadable, "7"       => false
}

test "a number that fits one entrant is that boat" {
  expect read("142 357 K8", "57 8 142") == "357 K8 142"
  expect read("7 23", "07 023") == "7 23"
}

test "a number that fits two entrants stays open" {
  expect read("142 242 5", "42 5") == "142/242 5"
  expect read("142 242 5", "42 5 42") == "142/242 5 142/242"
  expect read("7 107", "07") == "7/107"
}

test "a whole number that ends another stays open, unless it's marked as whole" {
  expect read("7 17", "7") == "7/17"
  expect read("7 17", "=7") == "7"
}

test "a boat that's elsewhere on the line is ruled out" {
  expect read("142 242", "42 242") == "142 242"
  expect read("142 242 342", "42 242") == "142/342 242"
  expect read("7 17 117", "7 17 117") == "7 17 117"
  expect read("7 17 117", "7 17") == "7/17/117 17/117"
  expect read("7 17", "7 17 7") == "7 17 7"
}

test "a number that fits nobody is never assigned, even with one boat left" {
  expect read("142 5", "14 5") == "?142 5"
  expect read("142 5 6", "? 5") == "?142/6 5"
  expect read("142 242 5", "142 242 42") == "142 242 ?5"
  expect read("17", "=7") == "?17"
}

const alike = ["7", "17", "117", "27", "142", "242", "5"]
type Index = Int where 0 <= it < 7
type Digits = Int where 1 <= it <= 3

test "the boat that a volunteer saw is always among the choices" (
  sightings: List<(Index, Digits)>,
) {
  var seen = List<Boat>(), line = List<Written>()
  for (boat, digits) in sightings {
    if seen.has(boat) { continue }
    seen.push(boat)
    line.push(:number(alike[boat].last_bytes(digits)))
  }

  readings = read_line(line, fleet(alike.join(" ")))
  for at, reading in readings {
    expect reading is not :unmatched(_)
    expect reading.boats().has(seen[at])
  }
}
