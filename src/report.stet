// Writes the race officer's report.

import unicode
import ./bunches { Bunch }
import ./day { Day }
import ./disputes { Dispute }
import ./input { Settlement }
import ./numbers { Boat, every_boat }
import ./places { Placing, Race }
import ./reasons
import ./series { Range }
import ./wording { listed, ordinal }

pub fn write(day: Day, has_rulings_file: Bool = false) -> Text {
  urgent = day.disputes.filter(dispute => not dispute.can_wait())
  others = day.disputes.filter(dispute => dispute.can_wait())

  var sections: List<Text> = [prizes_section(day), urgent_section(day, urgent, has_rulings_file)]
  if not others.is_empty() {
    sections.push("THESE CAN'T CHANGE THE PRIZES\n" + numbered(day, others, urgent.size + 1))
  }

  sections.push(series_section(day))
  sections.push(orders_section(day))
  if not day.rulings.is_empty() { sections.push(rulings_section(day)) }
  sections.join("\n")
}

fn prizes_section(day: Day) -> Text {
  var rows = List<List<Text>>()
  for at, prize in day.series.prizes {
    (status, boats) = match prize {
      :settled(boat) => ("settled", winner(day, boat))
      :tied(boats) => ("tied", rivals(day, boats, "and"))
      :open(boats) => ("open", rivals(day, boats, "or"))
    }

    rows.push([ordinal(at + 1), status, boats])
  }

  var text = "PRIZES\n" + unicode.format_table(rows, [])
  if day.series.prizes.any(prize => prize is :tied(_)) {
    text.add("The tie-break can't separate these boats.\n")
  }

  for number, race_numbers in day.unlisted {
    noun = if race_numbers.size == 1 { "race" } else { "races" }
    which = listed(race_numbers.map(each => "{each}"), "and")
    text.add("{number} is on both sheets in {noun} {which}, but isn't on the entry list.\n")
  }

  text
}

fn winner(day: Day, boat: Boat) -> Text {
  with_total(day, boat, if day.series.breaks_tie_for(boat) { ", on the tie-break" } else { "" })
}

fn rivals(day: Day, boats: [Boat], conjunction: Str) -> Text {
  listed(by_standing(day, boats).map(boat => with_total(day, boat)), conjunction)
}

// As in "142 Kestrel (4-6 points)".
fn with_total(day: Day, boat: Boat, remark: Str = "") -> Text {
  entrant = day.entrants[boat]
  total = day.series.totals[boat]
  label = if entrant.name.is_empty() { entrant.sail } else { "{entrant.sail} {entrant.name}" }
  "{label} ({wording.range_of(total.best, total.worst, "point")}{remark})"
}

fn by_standing(day: Day, boats: [Boat]) -> List<Boat> {
  boats.sorted_by(boat => {
    total = day.series.totals[boat]
    rank = day.series.ranks[boat]
    (total.best, total.worst, rank.best, rank.worst)
  })
}

fn urgent_section(day: Day, urgent: [Dispute], has_rulings_file: Bool) -> Text {
  if urgent.is_empty() { return "No dispute can change the prizes.\n" }
  action = if has_rulings_file { "Add a ruling" } else { "Correct the sheets" }
  advice = "{action} as you settle each one, and run this again."
  "SETTLE THESE FIRST\n{numbered(day, urgent, 1)}\n{advice}\n"
}

fn numbered(day: Day, found: [Dispute], first_number: Int) -> Text {
  var paragraphs = List<Text>()
  for at, dispute in found {
    label = "{first_number + at}. "
    indent = " ".repeat(label.size)
    details = dispute_details(day, dispute).map(line => "{indent}{line}\n").join("")
    paragraphs.push("{label}{dispute_heading(day, dispute)}\n{details}")
  }

  paragraphs.join("\n")
}

fn dispute_heading(day: Day, dispute: Dispute) -> Text {
  noun = if dispute.places.is_exact() { "place" } else { "places" }
  heading = "Race {day.race_numbers[dispute.race_index]}, {noun} {range_text(dispute.places)}"
  if dispute.can_wait() { return heading }
  "{heading}: could change {listed(dispute.prizes.map(place => ordinal(place)), "or")} prize"
}

fn dispute_details(day: Day, dispute: Dispute) -> List<Text> {
  rows: List<List<Text>> = reasons.excerpts(day, dispute.race_index, dispute.bunch)
    .map(excerpt => ["{excerpt.sheet}:", excerpt.as_typed()])
  var lines: List<Text> = unicode.format_table(rows, []).lines().map(line => "{line}")
  lines.append(reasons.for_dispute(day, dispute.race_index, dispute.bunch))

  if not dispute.stakes.is_empty() {
    stakes = dispute.stakes.map(stake => {
      "{stake.points.with_noun("point")} for {day.entrants[stake.boat].sail}"
    })

    lines.push("At stake: up to {listed(stakes, "and")}.")
  } else if not dispute.tie_breaks.is_empty() {
    lines.push("At stake: the tie-break for {reasons.sails(day, dispute.tie_breaks, "and")}.")
  }

  lines
}

fn series_section(day: Day) -> Text {
  footnotes = series_footnotes(day).map(note => "{note}\n").join("")
  "SERIES\n{series_table(day)}{footnotes}"
}

fn series_table(day: Day) -> Text {
  heading: List<Text> = ["Rank", "Sail", "Boat", "Total"]
  var rows: List<List<Text>> = [heading + day.race_numbers.map(number => "R{number}")]
  for boat in by_standing(day, every_boat(day.entrants.size)) { rows.push(series_row(day, boat)) }
  unicode.format_table(rows, [])
}

fn series_row(day: Day, boat: Boat) -> List<Text> {
  entrant = day.entrants[boat]
  rank = range_text(day.series.ranks[boat])
  var row: List<Text> = [rank, entrant.sail, entrant.name, range_text(day.series.totals[boat])]
  dropped = series.surely_dropped(day.series.points[boat])
  for at, race in day.races {
    cell = if race.disqualified.has(boat) { "DSQ" } else { placing_text(race.placings[boat]) }
    row.push(if dropped == at { "({cell})" } else { cell })
  }

  row
}

// As in "3", "2-4" or "3/DNF".
pub fn placing_text(placing: Placing?) -> Text {
  found = placing else return "DNF"
  range = wording.range(found.best, found.worst)
  if found.surely_finished { range } else { "{range}/DNF" }
}

fn series_footnotes(day: Day) -> List<Text> {
  drop = if series.has_drop(day.races.size) {
    "Each boat's worst race is dropped, and is in ( ) if it's known."
  } else {
    "With only one race, nothing is dropped."
  }

  no_finish = day.entrants.size + 1
  var notes: List<Text> = ["DNF (did not finish) scores {no_finish}. {drop}"]
  if not day.rulings.disqualifications.is_empty() {
    notes.push("DSQ (disqualified) scores {no_finish}.")
  }

  for at, race in day.races {
    if not race.is_surely_sailed() {
      notes.push(
        "Race {day.race_numbers[at]} may not have been sailed, and the totals allow for that."
      )
    }
  }

  if day.series.breaks_a_tie() {
    notes.push("Ties are broken on the last race, then the one before, and so on.")
  }

  notes
}

fn orders_section(day: Day) -> Text {
  var text = "FINISHING ORDERS\n"
  for at, race in day.races {
    order = race.bunches.filter_map(bunch => bunch_text(day, race, bunch)).join(" ")
    text.add("Race {day.race_numbers[at]}: {order}\n")
    for excerpt in race.bunches.flat_map(bunch => reasons.excerpts(day, at, bunch)) {
      for note in reasons.for_readings(day, excerpt) { text.add("   {note}\n") }
    }
  }

  if day.races.any(race => race.bunches.any(bunch => bunch.is_disputed())) {
    text.add("Boats in [ ] are disputed, and one with a ? may not have finished.\n")
  }

  text
}

fn bunch_text(day: Day, race: Race, bunch: Bunch) -> Text? {
  boats = places.in_order(bunch).map(boat => {
    sail = day.entrants[boat].sail
    if race.disqualified.has(boat) { return "{sail}(DSQ)" }
    if places.place_in_bunch(bunch, boat).surely_finished { sail } else { "{sail}?" }
  })

  if boats.is_empty() { return none }
  if bunch.is_disputed() { "[{boats.join(" ")}]" } else { boats.join(" ") }
}

fn rulings_section(day: Day) -> Text {
  settled =
    day.rulings.settlements.map(each => (each.line, each.race_number, settlement_text(day, each)))
  disqualified = day.rulings.disqualifications.map(each => {
    (each.line, each.race_number, "{day.entrants[each.boat].sail} is disqualified.")
  })

  var text = "RULINGS\n"
  for (_, race_number, words) in (settled + disqualified).sorted() {
    text.add("Race {race_number}: {words}\n")
  }

  text
}

fn settlement_text(day: Day, settlement: Settlement) -> Text {
  var sentences = List<Text>()
  if not settlement.finished.is_empty() {
    order = if settlement.finished.size > 1 { ", in that order" } else { "" }
    sentences.push("{reasons.sails(day, settlement.finished, "and")} finished{order}.")
  }

  if not settlement.unfinished.is_empty() {
    sentences.push("{reasons.sails(day, settlement.unfinished, "and")} didn't finish.")
  }

  sentences.join(" ")
}

fn range_text(range: Range) -> Text { wording.range(range.best, range.worst) }
