import ./helpers { fleet, readings_of }

// Reads a line, and shows each number's choices by their sails. A "?" marks one that fits nobody.
fn read(sails: Str, line: Str) -> Text {
  entrants = fleet(sails)
  shown = readings_of(entrants, line).map(reading => {
    choices = reading.boats().map(boat => entrants[boat].sail).join("/")
    if reading is :unmatched(_) { "?{choices}" } else { choices }
  })

  shown.join(" ")
}

test fits {
  :number("42"), "142"   => true
  :number("142"), "142"  => true
  :number("14"), "142"   => false
  :number("4"), "142"    => false
  :number("1142"), "142" => false
  :number("007"), "7"    => true
  :number("07"), "107"   => true
  :number("07"), "17"    => false
  :number("107"), "7"    => false
  :number("K8"), "8"     => false
  :whole("7"), "7"       => true
  :whole("7"), "17"      => false
  :whole("07"), "7"      => false
  :unreadable, "7"       => false
}

test "a number that fits one entrant is that boat" {
  expect read("142 357 K8", "57 8 142") == "357 K8 142"
  expect read("7 23", "07 023") == "7 23"
}

test "a number that fits two entrants stays open" {
  expect read("142 242 5", "42 5") == "142/242 5"
  expect read("142 242 5", "42 5 42") == "142/242 5 142/242"
  expect read("7 107", "07") == "7/107"
}

test "a whole number that ends another stays open, unless it's marked as whole" {
  expect read("7 17", "7") == "7/17"
  expect read("7 17", "=7") == "7"
}

test "a boat that's elsewhere on the line is ruled out" {
  expect read("142 242", "42 242") == "142 242"
  expect read("142 242 342", "42 242") == "142/342 242"
  expect read("7 17 117", "7 17 117") == "7 17 117"
  expect read("7 17 117", "7 17") == "7/17/117 17/117"
  expect read("7 17", "7 17 7") == "7 17 7"
}

test "a number that fits nobody is never assigned, even with one boat left" {
  expect read("142 5", "14 5") == "?142 5"
  expect read("142 5 6", "? 5") == "?142/6 5"
  expect read("142 242 5", "142 242 42") == "142 242 ?5"
  expect read("17", "=7") == "?17"
}

test "boats that open numbers use up are ruled out for the others" {
  expect read("142 242 52", "2 42 42") == "52 142/242 142/242"
  expect read("142 242 52 62", "42 42 2") == "142/242 142/242 52/62"
  expect read("142 242 342 52", "42 42 342 2") == "142/242 142/242 342 52"
  expect read("142 242 52 5", "42 2 2 99") == "142/242 142/242/52 142/242/52 ?5"
}

test "used-up boats count as named boats do, even if that leaves a repeat or a stray" {
  expect read("142 242 52", "42 42 2 2") == "142/242 142/242 52 52"
  expect read("142 242 152 252 5", "42 42 52 52 2") == "142/242 142/242 152/252 152/252 ?5"
}

test "more open numbers than there are boats for them use up nothing" {
  expect read("142 242 52", "42 42 42 2") == "142/242 142/242 142/242 142/242/52"
  expect read("142 242 52", "42 42 52 2") == "142/242 142/242 52 142/242"
  expect read("142 242 52 62", "42 42 42 2 ?").ends_with(" 142/242/52/62 ?142/242/52/62")
  expect read("142 242 7 17", "42 42 42 7 7 ?").ends_with(" ?142/242")
}

const alike = ["7", "17", "117", "27", "142", "242", "5"]
type Index = Int where 0 <= it < 7
type Digits = Int where 1 <= it <= 3

test "the boat that a volunteer saw is always among the choices" (
  sightings: List<(Index, Digits)>,
) {
  var seen = List<Boat>(), line = List<Written>()
  for (boat, digits) in sightings {
    if seen.has(boat) { continue }
    seen.push(boat)
    line.push(:number(alike[boat].last_bytes(digits)))
  }

  readings = read_line(line, fleet(alike.join(" ")))
  for at, reading in readings {
    expect reading is not :unmatched(_)
    expect reading.boats().has(seen[at])
  }
}

// Shortened, these fall into groups that are three deep, and some that lie side by side.
const nested = ["1142", "2142", "242", "152", "252", "62", "7", "17"]
type NestedIndex = Int where 0 <= it < 8
type KeptDigits = Int where 0 <= it <= 4

// Each number can be given a different one of the sails.
fn can_share_out(line: [Str], sails: [Str]) -> Bool {
  first = line.first() else return true
  sails.any(sail => {
    sail.ends_with(first) and can_share_out(line[1..], sails.filter(other => other != sail))
  })
}

// With no digits kept, the volunteer writes "?".
test "a number is offered as just the boats that the rest of its line can do without" (
  sightings: List<(NestedIndex, KeptDigits)>,
) {
  var seen = Set<Int>(), line = List<Str>()
  for (boat, digits) in sightings {
    if seen.add(boat) {
      line.push(if digits == 0 { "?" } else { nested[boat].last_bytes(digits) })
    }
  }

  for at, reading in readings_of(fleet(nested.join(" ")), line.join(" ")) {
    rest = (line[..at] + line[at + 1..]).filter(word => word != "?").sorted_by(word => -word.size)
    possible = nested.filter(sail => {
      (line[at] == "?" or sail.ends_with(line[at]))
        and can_share_out(rest, nested.filter(other => other != sail))
    })

    expect reading.boats().map(boat => nested[boat]) == possible
  }
}
