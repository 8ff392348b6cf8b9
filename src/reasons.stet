// Explains, in sentences, why a bunch is in doubt and how its numbers were read.

import ./bunches { Bunch }
import ./day { Day }
import ./input { Written }
import ./numbers { Boat, Reading }
import ./places
import ./wording { listed }

// Some or all of one sheet's line for a race.
pub data Excerpt { sheet: Text, written: List<Written>, readings: List<Reading> }

pub fn Excerpt.as_typed(self) -> Text {
  if @written.is_empty() { "(nothing)" } else { @written.map(each => each.as_typed()).join(" ") }
}

// What each of the two sheets has for a bunch.
pub fn excerpts(day: Day, race_index: Size, bunch: Bunch) -> List<Excerpt> {
  number = day.race_numbers[race_index]
  lines = day.races[race_index].lines
  [
    Excerpt {
      sheet: day.a.name,
      written: day.a.sheet.line(number)[bunch.start.a..bunch.end.a],
      readings: lines.a[bunch.start.a..bunch.end.a],
    },
    Excerpt {
      sheet: day.b.name,
      written: day.b.sheet.line(number)[bunch.start.b..bunch.end.b],
      readings: lines.b[bunch.start.b..bunch.end.b],
    },
  ]
}

pub fn for_dispute(day: Day, race_index: Size, bunch: Bunch) -> List<Text> {
  var reasons = List<Text>()
  unordered = places.unordered_boats(bunch)
  if not unordered.is_empty() {
    reasons.push("The order of {sails(day, unordered, "and")} isn't agreed.")
  }

  for excerpt in excerpts(day, race_index, bunch) {
    lone = bunch.doubtful.filter(boat => excerpt.readings.has(:boat(boat)))
    if not lone.is_empty() {
      reasons.push("Only {excerpt.sheet} names {sails(day, lone, "and")}.")
    }

    for at, reading in excerpt.readings {
      if why_open(day, excerpt.written[at], reading) is some(reason) {
        reasons.push_unique("{excerpt.written[at].as_typed()} on {excerpt.sheet} {reason}.")
      }
    }
  }

  if bunch.fewest_extra < bunch.most_extra {
    counts = wording.range(bunch.fewest_finishers(), bunch.most_finishers())
    is_last = day.races[race_index].bunches.last()?.end == bunch.end
    effect = if is_last { "" } else { ", so the places behind are in doubt too" }
    reasons.push("{counts} boats finished here{effect}.")
  }

  if not day.races[race_index].is_surely_sailed() {
    reasons.push("If none did, the race wasn't sailed, and the series is scored without it.")
  }

  reasons
}

fn why_open(day: Day, written: Written, reading: Reading) -> Text? {
  match reading {
    :boat(_) => none
    :one_of(boats) => "could be {sails(day, boats, "or")}{whole_number_hint(day, written, boats)}"
    :unmatched(boats) if boats.is_empty() => none
    :unmatched(boats) => "could be {sails(day, boats, "or")}, or a boat that isn't racing"
  }
}

// Without the "=", there would be no way to correct the sheet to the boat with the shorter number.
fn whole_number_hint(day: Day, written: Written, boats: [Boat]) -> Text {
  number = written.as_typed()
  if boats.any(boat => day.entrants[boat].sail == number) {
    " (write ={number} for boat {number})"
  } else {
    ""
  }
}

// Points out what was deduced or passed over, which may show a slip even where nothing is disputed.
pub fn for_readings(day: Day, excerpt: Excerpt) -> List<Text> {
  var notes = List<Text>()
  for at, reading in excerpt.readings {
    written = excerpt.written[at]
    subject = "{written.as_typed()} on {excerpt.sheet}"
    match reading {
      :boat(boat) => {
        sail = day.entrants[boat].sail
        ruled_out = numbers.fitting_boats(written, day.entrants).filter(other => other != boat)
        if written.as_typed() != sail and not ruled_out.is_empty() {
          notes.push_unique(
            "{subject} is {sail}, as the line also has {sails(day, ruled_out, "and")}."
          )
        }

        if excerpt.readings[..at].has(reading) {
          notes.push_unique("{sail} is on {excerpt.sheet} more than once.")
        }
      }
      :unmatched(lacking) if lacking.is_empty() =>
        notes.push_unique("{subject} is left out, as the line has every entrant without it.")
      :unmatched(_) | :one_of(_) => {}  // These are explained with their dispute.
    }
  }

  notes
}

pub fn sails(day: Day, boats: [Boat], conjunction: Str) -> Text {
  listed(boats.map(boat => day.entrants[boat].sail), conjunction)
}
