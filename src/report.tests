import ./day { Volunteer }
import ./helpers { Words, alike, fleet, line_of }
import ./input

type Heats = List<(Words, Words)> where 1 <= it.size <= 4

test "any two sheets give a report, in which each dispute has a reason" (heats: Heats) {
  var a = "", b = ""
  for at, heat in heats {
    a.add("{at + 1}: {line_of(heat.0)}\n")
    b.add("{at + 1}: {line_of(heat.1)}\n")
  }

  ann = Volunteer { name: "ann", sheet: input.parse_sheet(a) }
  bob = Volunteer { name: "bob", sheet: input.parse_sheet(b) }
  day = Day(fleet(alike), ann, bob, 3)
  has_open_prize = day.series.prizes.any(prize => prize is :open(_))
  expect write(day).contains("SETTLE THESE FIRST") == has_open_prize

  for dispute in day.disputes {
    expect not reasons.for_dispute(day, dispute.race, dispute.bunch).is_empty()
  }
}
