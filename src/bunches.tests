import ./helpers { Words, alike, fleet, line_of, lines_of }

// Shows each bunch's boats. The doubtful ones are in brackets, before how many of them finished.
fn bunched(sails: Str, a: Str, b: Str) -> Text {
  entrants = fleet(sails)
  shown = split(lines_of(entrants, a, b), entrants.size).map(bunch => {
    var words = bunch.confirmed.map(each => entrants[each.boat].sail)
    if not bunch.doubtful.is_empty() {
      doubtful = bunch.doubtful.map(boat => entrants[boat].sail).join(" ")
      words.push("({doubtful}){bunch.fewest_extra}-{bunch.most_extra}")
    }

    words.join(" ")
  })

  shown.join(" | ")
}

test "boats in different orders are a bunch" {
  expect bunched("1 2 3 4", "2 1 4 3", "2 1 4 3") == "2 | 1 | 4 | 3"
  expect bunched("1 2 3 4", "1 2 3 4", "1 3 2 4") == "1 | 2 3 | 4"
  expect bunched("1 2 3 4", "1 2 3 4", "2 1 4 3") == "1 2 | 3 4"
  expect bunched("1 2 3 4", "1 2 3 4", "2 3 1 4") == "1 2 3 | 4"
}

test "an omitted boat is doubtful, between the boats that it was written between" {
  expect bunched("1 2 3", "1 2 3", "1 3") == "1 | (2)0-1 | 3"
  expect bunched("1 2 3 4", "1 2 4", "1 3 4") == "1 | (2 3)1-2 | 4"
  expect bunched("1 2 3", "1 2 3", "3 1") == "1 3 (2)0-1"
  expect bunched("1 2", "1 2", "") == "(1 2)0-2"
  expect bunched("1 2", "", "") == ""
}

test "an open number is in one bunch with each boat that it could be" {
  expect bunched("142 242 5 6", "42 5 6", "142 5 6") == "(142 242)1-2 | 5 | 6"
  expect bunched("142 242 5 6", "42 5 6", "5 242 6") == "5 (142 242)1-2 | 6"
  expect bunched("1 2 3 4", "1 ? 2", "1 ? 2") == "1 | (3 4)0-2 | 2"
}

test "open numbers that fill a group confirm its boats" {
  expect bunched("142 242 5", "42 42 5", "142 242 5") == "142 242 | 5"
  expect bunched("142 242 5", "42 42 42 5", "42 42 42 5") == "142 242 | 5"
  expect bunched("142 242 5", "42 42 5", "142 5") == "142 (242)0-1 | 5"
  expect bunched("142 242 342 5", "42 42 5", "142 242 5") == "(142 242 342)2-3 | 5"
  expect bunched("142 242 5 6 7 8", "42 ? 42", "42 42") == "142 242 (5 6 7 8)0-1"
}

test "a bunch that ends with an open number takes in a doubtful boat that could be ahead of it" {
  expect bunched("142 242 5 6", "42 5 42", "5 6") == "5 (142 242 6)1-3"
}

test "a boat that's written twice is in one bunch with those between" {
  expect bunched("1 2 3", "1 2 1 3", "1 2 3") == "1 2 | 3"
}

test "a boat that's written on both sides of a doubtful one doesn't show where that crossed" {
  expect bunched("1 2 3 4", "1 2 1 4", "3 1 4") == "1 (2 3)1-2 | 4"
  expect bunched("1 2 3 4", "4 1 2 1", "4 1 3") == "4 | 1 (2 3)1-2"
  expect bunched("1 2 3", "1 1 2", "3 1") == "(3)0-1 | 1 | (2)0-1"
  expect bunched("1 2", "1 9 1 2 9 2", "1 2") == "1 | 2"
}

test "each boat that could be on a line is in exactly one bunch" (a: Words, b: Words) {
  entrants = fleet(alike)
  lines = lines_of(entrants, line_of(a), line_of(b))
  bunches = split(lines, entrants.size)
  mentioned = Set.of((lines.a + lines.b).flat_map(reading => reading.boats()))
  expect bunches.flat_map(bunch => bunch.boats()).sorted() == mentioned.keys().sorted()
  expect bunches.all(bunch => bunch.fewest_extra <= bunch.most_extra <= bunch.doubtful.size)
}
