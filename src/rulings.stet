// Checks the race officer's rulings against the sheets, and applies them.

import ./bunches { Bunch }
import ./input { Disqualification, Entrant, Rulings, Settlement }
import ./numbers { Boat }
import ./places { Race, is_ahead }
import ./wording { listed }

pub data Refusal { line: Int, race: Int, objection: Objection }

pub type Objection =
  | no_boats
  | no_such_race
  | repeated(Boat)
  | undisputed(Boat)
  | different_disputes(Boat, Boat)
  | already_settled(line: Int)
  | unmentioned(List<Boat>)
  | surely_finished(Boat)
  | reversed(leader: Boat, follower: Boat)
  | wrong_count(fewest: Int, most: Int)
  | already_disqualified(Boat, line: Int)
  | did_not_finish(Boat)
  | unsettled(Boat)

pub fn Refusal.message(self, entrants: [Entrant]) -> Text {
  overrule = "To overrule both volunteers, correct the sheets."
  match @objection {
    :no_boats => "this ruling has no boats, so add them, as in \"3: 357 142\", or remove it"
    :no_such_race => "neither sheet has a boat in race {@race}"
    :repeated(boat) => "{entrants[boat].sail} is on this line twice"
    :undisputed(boat) => "{entrants[boat].sail} isn't in a dispute in race {@race}. {overrule}"
    :different_disputes(one, other) =>
      "{entrants[one].sail} and {entrants[other].sail} are in different disputes, so give each "
        + "dispute a line of its own"
    :already_settled(line) => "line {line} already settles this dispute"
    :unmentioned(boats) =>
      "this dispute also has {listed(boats.map(boat => entrants[boat].sail), "and")}. Put each "
        + "boat that a sheet names in the order, or follow it with DNF."
    :surely_finished(boat) =>
      "both sheets have {entrants[boat].sail} finishing, so put it in the order. {overrule}"
    :reversed(leader, follower) =>
      "both sheets have {entrants[leader].sail} ahead of {entrants[follower].sail}. {overrule}"
    :wrong_count(fewest, most) => "the sheets have {wording.range_of(fewest, most, "boat")} finishing in this dispute. {overrule}"
    :already_disqualified(boat, line) =>
      "line {line} already disqualifies {entrants[boat].sail} in race {@race}"
    :did_not_finish(boat) =>
      "{entrants[boat].sail} didn't finish race {@race}, so it can't be disqualified"
    :unsettled(boat) =>
      "{entrants[boat].sail} is in a dispute in race {@race}, so add a line that settles it too"
  }
}

// Fails with a Refusal, or gives the rulings with all of each dispute's other boats as unfinished.
// `races` are as the sheets alone have them.
pub fn accept(typed: Rulings, race_numbers: [Int], races: [Race]) -> Rulings {
  var settlements = List<Settlement>()
  for ruling in typed.settlements {
    settlements.push(
      accept_settlement(ruling, find_race(ruling.race, race_numbers, races), settlements) catch e {
        fail Refusal { line: ruling.line, race: ruling.race, objection: e }
      }
    )
  }

  // These come second, since the line that settles a boat's dispute may be further down.
  for at, ruling in typed.disqualifications {
    earlier = typed.disqualifications[..at]
    check_disqualification(
      ruling,
      find_race(ruling.race, race_numbers, races),
      settlements,
      earlier,
    ) catch e {
      fail Refusal { line: ruling.line, race: ruling.race, objection: e }
    }
  }

  Rulings { ..typed, settlements }
}

fn find_race(number: Int, race_numbers: [Int], races: [Race]) -> read Race {
  races[race_numbers.find(number) else fail Objection.no_such_race]
}

fn accept_settlement(typed: Settlement, race: Race, earlier: [Settlement]) -> Settlement {
  mentioned = typed.finished + typed.unfinished
  for at, boat in mentioned {
    if mentioned[..at].has(boat) { fail Objection.repeated(boat) }
  }

  bunch = race.bunches[find_dispute(race, mentioned)]
  if settlement_of(bunch, typed.race, earlier) is some(other) {
    fail Objection.already_settled(other.line)
  }

  unmentioned = bunch.boats().filter(boat => not mentioned.has(boat) and is_named(race, boat))
  if not unmentioned.is_empty() { fail Objection.unmentioned(unmentioned) }

  check_outcome(bunch, typed.finished)
  unfinished = bunch.doubtful.filter(boat => not typed.finished.has(boat)).sorted()
  Settlement { ..typed, unfinished }
}

// Gives the position of the one disputed bunch that has all these boats.
fn find_dispute(race: Race, boats: [Boat]) -> Size {
  first = boats.first() else fail Objection.no_boats
  at = dispute_with(race, first)
  if boats.first_where(boat => not race.bunches[at].has(boat)) is some(other) {
    _ = dispute_with(race, other)
    fail Objection.different_disputes(first, other)
  }

  at
}

fn dispute_with(race: Race, boat: Boat) -> Size {
  race.bunches.find_where(bunch => bunch.is_disputed() and bunch.has(boat))
    else fail Objection.undisputed(boat)
}

fn is_named(race: Race, boat: Boat) -> Bool {
  race.lines.a.has(:boat(boat)) or race.lines.b.has(:boat(boat))
}

// Fails if the sheets rule out that just these of the bunch's boats finished, in this order.
fn check_outcome(bunch: Bunch, order: [Boat]) {
  for back in bunch.confirmed {
    at = order.find(back.boat) else fail Objection.surely_finished(back.boat)
    behind = Set.of(order[at..])
    overtaken =
      bunch.confirmed.first_where(front => is_ahead(front, back) and behind.has(front.boat))
    if overtaken is some(front) { fail Objection.reversed(front.boat, back.boat) }
  }

  if not (bunch.fewest_finishers() <= order.size <= bunch.most_finishers()) {
    fail Objection.wrong_count(bunch.fewest_finishers(), bunch.most_finishers())
  }
}

fn check_disqualification(
  ruling: Disqualification,
  race: Race,
  settlements: [Settlement],
  earlier: [Disqualification],
) {
  boat = ruling.boat
  if earlier.first_where(each => each.race == ruling.race and each.boat == boat) is some(other) {
    fail Objection.already_disqualified(boat, other.line)
  }

  bunch = race.bunches.first_where(each => each.has(boat)) else fail Objection.did_not_finish(boat)
  if bunch.is_disputed() {
    settlement = settlement_of(bunch, ruling.race, settlements) else fail Objection.unsettled(boat)
    if not settlement.finished.has(boat) { fail Objection.did_not_finish(boat) }
  }
}

fn settlement_of(bunch: Bunch, race_number: Int, settlements: [Settlement]) -> read Settlement? {
  settlements.first_where(each => {
    each.race == race_number
      and (each.finished.first() else each.unfinished.first()) is some(boat)
      and bunch.has(boat)
  })
}

// Gives the race as it stands after the rulings, which have been accepted.
pub fn apply(take race: Race, race_number: Int, rulings: Rulings) -> Race {
  settlements = rulings.settlements.filter(each => each.race == race_number)
  disqualified =
    rulings.disqualifications.filter(each => each.race == race_number).map(each => each.boat)
  if settlements.is_empty() and disqualified.is_empty() { return race }

  ruled = race.bunches.map(bunch => rule_on(bunch, race_number, settlements, disqualified))
  Race(race.lines, ruled, disqualified, race.placings.size)
}

fn rule_on(
  bunch: Bunch,
  race_number: Int,
  settlements: [Settlement],
  disqualified: [Boat],
) -> Bunch {
  if settlement_of(bunch, race_number, settlements) is some(settlement) {
    bunch.ruled(settlement.finished, disqualified)
  } else if disqualified.any(boat => bunch.has(boat)) {
    bunch.ruled(bunch.boats(), disqualified)  // With no dispute, it has just the one boat.
  } else {
    bunch
  }
}
