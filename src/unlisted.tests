import ./helpers { one_race }

fn unlisted_in(sails: Str, a: Str, b: Str) -> List<Text> { one_race(sails, a, b).unlisted.keys() }

test "a number that fits an entrant isn't unlisted, even if it's read as a stray" {
  expect unlisted_in("142 242", "142 242 42", "142 242 42").is_empty()
  expect unlisted_in("357", "457", "57").is_empty()
}

test "a whole number isn't a shortening, but may be padded with zeros on the other sheet" {
  expect unlisted_in("11", "=44", "144").is_empty()
  expect unlisted_in("11", "=144", "44") == ["144"]
  expect unlisted_in("11", "=7", "07") == ["07"]
}

test "a shortening that fits two unlisted numbers shows both" {
  expect unlisted_in("11", "44", "244 144") == ["144", "244"]
}
