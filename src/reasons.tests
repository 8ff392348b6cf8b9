import ./helpers { one_race }

// Explains the first bunch.
fn why(sails: Str, a: Str, b: Str) -> List<Text> {
  day = one_race(sails, a, b)
  for_dispute(day, 0, day.races[0].bunches[0])
}

test "a different order names its boats" {
  expect why("1 2 3", "3 1 2", "1 2 3") == ["The order of 3, 1 and 2 isn't agreed."]
}

test "an omission names the sheet that has the boat" {
  expect why("1 2 3", "3", "1 2 3") == [
    "Only bob names 1 and 2.",
    "0-2 boats finished here, so the places behind are in doubt too.",
  ]

  expect why("1 2", "1", "") == [
    "Only ann names 1.",
    "0-1 boats finished here.",
    "If none did, the race wasn't sailed, and the series is scored without it.",
  ]
}

test "an open number lists its choices once" {
  expect why("142 242", "42 42", "142 242")
    == ["The order of 142 and 242 isn't agreed.", "42 on ann could be 142 or 242."]
  expect why("142 242", "42", "142")[..2]
    == ["42 on ann could be 142 or 242.", "Only bob names 142."]
  expect why("7 17", "7", "17")[0] == "7 on ann could be 7 or 17 (write =7 for boat 7)."
  expect why("1 2 3", "9 3", "3")[0] == "9 on ann could be 1 or 2, or a boat that isn't racing."
}

fn notes_on(sails: Str, a: Str) -> List<Text> {
  day = one_race(sails, a, "")
  for_readings(day, excerpts(day, 0, day.races[0].bunches[0])[0])
}

test "a deduced, repeated or spare number is pointed out" {
  expect notes_on("142 242", "42 242") == ["42 on ann is 142, as the line also has 242."]
  expect notes_on("142 5", "42 5 142") == ["142 is on ann more than once."]
  expect notes_on("5", "5 ?") == ["? on ann is left out, as the line has every entrant without it."]
  expect notes_on("7 17 142", "7 17 42").is_empty()
}
