// Checks the race officer's rulings against the sheets, and applies them.

part proofs/rulings

import ./bunches { Bunch, are_separate, is_sound }
import ./input { Disqualification, Entrant, Rulings, Settlement }
import ./numbers { Boat }
import ./outcomes { TrueFinish, is_among }
import ./places { Race, is_ahead, is_unruled }
import ./ruled_races {
  bears_out, crossed_as, crosses_in, fits_sheets, follows_from, is_allowed, is_narrower,
  is_ruled_from,
}
import ./wording { listed }

pub data Refusal { line: Int, race_number: Int, objection: Objection }

pub type Objection =
  | no_boats
  | no_such_race
  | repeated(Boat)
  | undisputed(Boat)
  | different_disputes(Boat, Boat)
  | already_settled(line: Int)
  | unmentioned(List<Boat>)
  | surely_finished(Boat)
  | reversed(leader: Boat, follower: Boat)
  | wrong_count(fewest: Int, most: Int)
  | already_disqualified(Boat, line: Int)
  | did_not_finish(Boat)
  | unsettled(Boat)

pub fn Refusal.message(self, entrants: [Entrant]) -> Text {
  overrule = "To overrule both volunteers, correct the sheets."
  match @objection {
    :no_boats => "this ruling has no boats, so add them, as in \"3: 357 142\", or remove it"
    :no_such_race => "neither sheet has a boat in race {@race_number}"
    :repeated(boat) => "{entrants[boat].sail} is on this line twice"
    :undisputed(boat) =>
      "{entrants[boat].sail} isn't in a dispute in race {@race_number}. {overrule}"
    :different_disputes(one, other) =>
      "{entrants[one].sail} and {entrants[other].sail} are in different disputes, so give each "
        + "dispute a line of its own"
    :already_settled(line) => "line {line} already settles this dispute"
    :unmentioned(boats) =>
      "this dispute also has {listed(boats.map(boat => entrants[boat].sail), "and")}. Put each "
        + "boat that a sheet names in the order, or follow it with DNF."
    :surely_finished(boat) =>
      "both sheets have {entrants[boat].sail} finishing, so put it in the order. {overrule}"
    :reversed(leader, follower) =>
      "both sheets have {entrants[leader].sail} ahead of {entrants[follower].sail}. {overrule}"
    :wrong_count(fewest, most) => "the sheets have {wording.range_of(fewest, most, "boat")} finishing in this dispute. {overrule}"
    :already_disqualified(boat, line) =>
      "line {line} already disqualifies {entrants[boat].sail} in race {@race_number}"
    :did_not_finish(boat) =>
      "{entrants[boat].sail} didn't finish race {@race_number}, so it can't be disqualified"
    :unsettled(boat) =>
      "{entrants[boat].sail} is in a dispute in race {@race_number}, so add a line that settles "
        + "it too"
  }
}

pub spec fn mentions(settlement: Settlement, boat: Int) -> Bool {
  is_among(settlement.finished, boat) or is_among(settlement.unfinished, boat)
}

// It's about just the boats of this dispute, and gives an outcome that the sheets allow.
pub spec fn settles(settlement: Settlement, bunch: Bunch) -> Bool {
  bunch.is_disputed()
    and settlement.finished.size + settlement.unfinished.size > 0
    and (every boat: Boat { mentions(settlement, boat) == bunch.holds(boat) })
    and is_allowed(bunch, settlement.finished)
}

// Each of the race's settlements is for one of its disputes, and no two are for the same.
pub spec fn are_settlements(settlements: [Settlement], race_number: Int, race: Race) -> Bool {
  every late, settlement in settlements {
    if settlement.race_number == race_number {
      any bunch in race.bunches {
        settles(settlement, bunch) and every other in settlements[..late] {
          other.race_number != race_number or not settles(other, bunch)
        }
      }
    }
  }
}

// The boat is in no dispute, or in one that's settled with it as a finisher.
pub spec fn has_finished(
  boat: Boat,
  settlements: [Settlement],
  race_number: Int,
  race: Race,
) -> Bool {
  any bunch in race.bunches {
    bunch.holds(boat)
      and (not bunch.is_disputed() or any settlement in settlements {
        settlement.race_number == race_number
          and settles(settlement, bunch)
          and settlement.finished.has(boat)
      })
  }
}

pub spec fn are_accepted(rulings: Rulings, race_number: Int, race: Race) -> Bool {
  are_settlements(rulings.settlements, race_number, race)
    and every each in rulings.disqualifications {
      each.race_number != race_number
        or has_finished(each.boat, rulings.settlements, race_number, race)
    }
}

// They say the same, though `accepted` may spell out more of the boats that didn't finish.
pub spec fn are_as_typed(accepted: [Settlement], typed: [Settlement]) -> Bool {
  accepted.size == typed.size and every at, each in accepted {
    each.line == typed[at].line
      and each.race_number == typed[at].race_number
      and each.finished == typed[at].finished
      and every boat in typed[at].unfinished { each.unfinished.has(boat) }
  }
}

pub spec fn disqualified_in(rulings: Rulings, race_number: Int) -> [Boat] {
  rulings.disqualifications.filter(each => each.race_number == race_number).map(each => each.boat)
}

// The race went as its rulings say, and no other boat was disqualified.
pub spec fn are_true(rulings: Rulings, race_number: Int, finish: TrueFinish) -> Bool {
  finish.disqualified == disqualified_in(rulings, race_number)
    and every each in rulings.settlements {
      if each.race_number == race_number {
        finish.seen.filter(boat => mentions(each, boat)) == each.finished.map(boat => Int(boat))
      }
    }
}

// A dispute has the order of the ruling that settles it, and stays open if there's none. Any other
// bunch is left alone unless its boat is disqualified.
pub spec fn is_settled_by(
  after: Bunch,
  before: Bunch,
  settlements: [Settlement],
  race_number: Int,
  disqualified: [Boat],
) -> Bool {
  (every each in settlements {
    if each.race_number == race_number and settles(each, before) {
      after.ruled_order is some(order) and order == each.finished
    }
  })
    and if after.ruled_order is some(order) {
      if before.is_disputed() {
        any each in settlements { each.race_number == race_number and settles(each, before) }
      } else {
        order.size == 1 and disqualified.has(order[0])
      }
    }
}

// `more` has the same disqualifications as `fewer`, and all of its settlements.
pub spec fn settles_more(more: Rulings, fewer: Rulings) -> Bool {
  (every number: Int {
    disqualified_in(more, number) == disqualified_in(fewer, number)
  })
    and every each in fewer.settlements {
      any other in more.settlements {
        other.race_number == each.race_number
          and other.finished == each.finished
          and other.unfinished == each.unfinished
      }
    }
}

pub spec fn is_ruled_by(after: Race, before: Race, rulings: Rulings, race_number: Int) -> Bool {
  opaque
  follows_from(after, before, before.placings.size)
    and after.lines == before.lines
    and after.disqualified == disqualified_in(rulings, race_number)
    and every at, bunch in after.bunches {
      is_settled_by(bunch, before.bunches[at], rulings.settlements, race_number, after.disqualified)
    }
}

// Fails with a Refusal, or gives the rulings with all of each dispute's other boats as unfinished.
// `races` are as the sheets alone have them.
pub fn accept(typed: Rulings, race_numbers: [Int], races: [Race]) -> Rulings {
  proved require races.size == race_numbers.size, race_numbers.all_distinct(number => number)
  proved require every race in races { is_unruled(race, race.placings.size) }
  claim if typed.is_empty() { succeeds }
  claim if succeeds {
    are_as_typed(result.settlements, typed.settlements)
      and result.disqualifications == typed.disqualifications
      and every at, race in races { are_accepted(result, race_numbers[at], race) }
  }

  var settlements = List<Settlement>()
  for ruling in typed.settlements {
    invariant every at, race in races { are_settlements(settlements, race_numbers[at], race) }

    settlements.push(
      accept_settlement(
        ruling,
        find_race(ruling.race_number, race_numbers, races),
        settlements,
      ) catch e {
        fail Refusal { line: ruling.line, race_number: ruling.race_number, objection: e }
      }
    )
  }

  // These come second, since the line that settles a boat's dispute may be further down.
  for done, ruling in typed.disqualifications {
    earlier = typed.disqualifications[..done]
    check_disqualification(
      ruling,
      find_race(ruling.race_number, race_numbers, races),
      settlements,
      earlier,
    ) catch e {
      fail Refusal { line: ruling.line, race_number: ruling.race_number, objection: e }
    }
  }

  Rulings { ..typed, settlements }
}

fn find_race(number: Int, race_numbers: [Int], races: [Race]) -> read Race {
  races[race_numbers.find(number) else fail Objection.no_such_race]
}

fn accept_settlement(typed: Settlement, race: Race, earlier: [Settlement]) -> Settlement {
  proved require is_unruled(race, race.placings.size),
    are_settlements(earlier, typed.race_number, race)
  claim if succeeds {
    are_as_typed([result], [typed]) and any bunch in race.bunches {
      settles(result, bunch) and every other in earlier {
        other.race_number != typed.race_number or not settles(other, bunch)
      }
    }
  }

  mentioned = typed.finished + typed.unfinished
  for at, boat in mentioned {
    invariant mentioned[..at].all_distinct(each => each)

    if mentioned[..at].has(boat) { fail Objection.repeated(boat) }
  }

  bunch = race.bunches[find_dispute(race, mentioned)]
  if settlement_of(bunch, typed.race_number, earlier) is some(other) {
    fail Objection.already_settled(other.line)
  }

  unmentioned = bunch.boats().filter(boat => not mentioned.has(boat) and is_named(race, boat))
  if not unmentioned.is_empty() { fail Objection.unmentioned(unmentioned) }

  check_outcome(bunch, typed.finished)
  unfinished = bunch.doubtful.filter(boat => not typed.finished.has(boat)).sorted()
  settlement = Settlement { ..typed, unfinished }
  prove is_allowed(bunch, typed.finished)
  prove every boat in typed.unfinished {
    not typed.finished.has(boat) and bunch.holds(boat) and settlement.unfinished.has(boat)
  }

  prove every boat: Boat { mentions(settlement, boat) == bunch.holds(boat) }
  prove settles(settlement, bunch)
  settlement
}

// Gives the position of the one disputed bunch that has all these boats.
fn find_dispute(race: Race, boats: [Boat]) -> Size {
  claim if succeeds {
    boats.size > 0
      and result < race.bunches.size
      and race.bunches[result].is_disputed()
      and every boat in boats { race.bunches[result].holds(boat) }
  }

  first = boats.first() else fail Objection.no_boats
  at = dispute_with(race, first)
  if boats.first_where(boat => not race.bunches[at].has(boat)) is some(other) {
    _ = dispute_with(race, other)
    fail Objection.different_disputes(first, other)
  }

  at
}

fn dispute_with(race: Race, boat: Boat) -> Size {
  race.bunches.find_where(bunch => bunch.is_disputed() and bunch.has(boat))
    else fail Objection.undisputed(boat)
}

fn is_named(race: Race, boat: Boat) -> Bool {
  race.lines.a.has(:boat(boat)) or race.lines.b.has(:boat(boat))
}

// Fails if the sheets rule out that just these of the bunch's boats finished, in this order.
fn check_outcome(bunch: Bunch, order: [Boat]) {
  proved require order.all_distinct(boat => boat)
  claim succeeds == fits_sheets(bunch, order)

  for done, back in bunch.confirmed {
    invariant every each in bunch.confirmed[..done] {
      order.find(each.boat) is some(at) and every front in bunch.confirmed {
        if is_ahead(front, each) { not order[at..].has(front.boat) }
      }
    }

    at = order.find(back.boat) else fail Objection.surely_finished(back.boat)
    behind = Set.of(order[at..])
    overtaken =
      bunch.confirmed.first_where(front => is_ahead(front, back) and behind.has(front.boat))
    if overtaken is some(front) { fail Objection.reversed(front.boat, back.boat) }
  }

  if not (bunch.fewest_finishers() <= order.size <= bunch.most_finishers()) {
    fail Objection.wrong_count(bunch.fewest_finishers(), bunch.most_finishers())
  }
}

fn check_disqualification(
  ruling: Disqualification,
  race: Race,
  settlements: [Settlement],
  earlier: [Disqualification],
) {
  proved require is_unruled(race, race.placings.size),
    are_settlements(settlements, ruling.race_number, race)
  claim if succeeds {
    has_finished(ruling.boat, settlements, ruling.race_number, race)
  }

  boat = ruling.boat
  if earlier.first_where(each => each.race_number == ruling.race_number and each.boat == boat)
      is some(other) {
    fail Objection.already_disqualified(boat, other.line)
  }

  bunch = race.bunches.first_where(each => each.has(boat)) else fail Objection.did_not_finish(boat)
  if bunch.is_disputed() {
    settlement =
      settlement_of(bunch, ruling.race_number, settlements) else fail Objection.unsettled(boat)
    proof first_boat_tells(settlement, race, bunch)
    if not settlement.finished.has(boat) { fail Objection.did_not_finish(boat) }
  }
}

fn settlement_of(bunch: Bunch, race_number: Int, settlements: [Settlement]) -> read Settlement? {
  settlements.first_where(each => {
    each.race_number == race_number
      and (each.finished.first() else each.unfinished.first()) is some(boat)
      and bunch.has(boat)
  })
}

// Gives the race as it stands after the rulings, which have been accepted.
pub fn apply(take race: Race, race_number: Int, rulings: Rulings) -> Race {
  proved require is_unruled(race, race.placings.size), are_accepted(rulings, race_number, race)
  claim is_ruled_by(result, old race, rulings, race_number)
  claim if rulings.is_empty() { result == old race }

  settlements = rulings.settlements.filter(each => each.race_number == race_number)
  disqualified =
    rulings.disqualifications.filter(each => each.race_number == race_number).map(each => each.boat)
  if settlements.is_empty() and disqualified.is_empty() { return race }

  ruled = race.bunches.map(bunch => rule_on(bunch, race_number, settlements, disqualified))
  prove every at, bunch in race.bunches {
    is_ruled_from(ruled[at], bunch, disqualified)
      and is_settled_by(ruled[at], bunch, rulings.settlements, race_number, disqualified)
      and every boat in disqualified {
        if bunch.holds(boat) { crosses_in(ruled[at], boat) }
      }
  } by {
    accepted_rulings_are_for(rulings, settlements, race_number, race, bunch)
  }

  prove every boat in disqualified {
    any bunch in ruled { crosses_in(bunch, boat) }
  }

  Race(race.lines, ruled, disqualified, race.placings.size)
}

fn rule_on(
  bunch: Bunch,
  race_number: Int,
  settlements: [Settlement],
  disqualified: [Boat],
) -> Bunch {
  claim every boat_count: Size {
    if is_sound(bunch, boat_count) and are_for(settlements, bunch, race_number, disqualified) {
      is_ruled_from(result, bunch, disqualified)
        and is_settled_by(result, bunch, settlements, race_number, disqualified)
        and every boat in disqualified {
          if bunch.holds(boat) { crosses_in(result, boat) }
        }
    }
  }

  if settlement_of(bunch, race_number, settlements) is some(settlement) {
    bunch.ruled(settlement.finished, disqualified)
  } else if disqualified.any(boat => bunch.has(boat)) {
    bunch.ruled(bunch.boats(), disqualified)  // With no dispute, it has just the one boat.
  } else {
    bunch
  }
}
