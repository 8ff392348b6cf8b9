import ./helpers { Words, alike, day_of, line_of }

type Heats = List<(Words, Words)> where 1 <= it.size <= 4

test "any two sheets give a report, in which each dispute has a reason" (heats: Heats) {
  var a = "", b = ""
  for at, heat in heats {
    a.add("{at + 1}: {line_of(heat.0)}\n")
    b.add("{at + 1}: {line_of(heat.1)}\n")
  }

  day = day_of(alike, a, b)
  has_open_prize = day.series.prizes.any(prize => prize is :open(_))
  expect write(day).contains("SETTLE THESE FIRST") == has_open_prize

  for dispute in day.disputes {
    expect not reasons.for_dispute(day, dispute.race_index, dispute.bunch).is_empty()
  }
}

// What a volunteer may write with 11, 22 and 357 entered. If it fits none of them, `stands_for` has
// the number and then each longer one that it's short for, listed by hand so as not to share the
// rule.
table Mark      | typed: Str | stands_for: Str {
  entrant       | "11"       | ""
  short_entrant | "57"       | ""
  unreadable    | "?"        | ""
  whole_57      | "=57"      | "57"
  short_44      | "44"       | "44 144 244"
  whole_44      | "=44"      | "44"
  one_44        | "144"      | "144"
  two_44        | "244"      | "244"
  fourteen      | "14"       | "14"
  nine          | "9"        | "9 09 K9"
  zero_nine     | "09"       | "09"
  k_nine        | "k9"       | "K9"
}

type Marks = List<Mark> where it.size <= 5
type MarkedRaces = List<(Marks, Marks)> where it.size <= 4

fn vouches_for(one: [Mark], other: [Mark], number: Str) -> Bool {
  one.any(mark => mark.stands_for.words().first() == number)
    and other.any(mark => mark.stands_for.words().has(number))
}

test "the prizes end with just the unknown numbers that both sheets have" (races: MarkedRaces) {
  // The races are numbered from 8, so that 10 follows 9, and are typed from last to first.
  var a = "", b = ""
  for at, (anns, bobs) in races {
    a = "{8 + at}: {anns.map(mark => mark.typed).join(" ")}\n{a}"
    b = "{8 + at}: {bobs.map(mark => mark.typed).join(" ")}\n{b}"
  }

  var found = Map<Text, List<Text>>()
  for at, (anns, bobs) in races {
    for number in "09 14 144 244 44 57 9 K9".words() {
      if vouches_for(anns, bobs, number) or vouches_for(bobs, anns, number) {
        found.get_or_insert(number, []).push("{8 + at}")
      }
    }
  }

  expected = found.map((number, seen_in) => {
    when = "{if seen_in.size == 1 { "race" } else { "races" }} {listed(seen_in, "and")}"
    "{number} is on both sheets in {when}, but isn't on the entry list.\n"
  })

  report = write(day_of("11 22 357", "1: 11\n{a}", "1: 11\n{b}"))
  expect "{report.cut_text("\n\n").0}\n".ends_with(expected.join(""))
  expect report.count("is on both sheets") == expected.size
}
