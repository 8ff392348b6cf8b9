// The lemmas behind the claims in rulings.stet.

part of rulings

// No boat is in two bunches, so a settlement's first boat tells which of them it settles.
proof fn first_boat_tells(settlement: Settlement, race: Race, bunch: Bunch) {
  require are_separate(race.bunches), race.bunches.has(bunch)
  require any each in race.bunches { settles(settlement, each) }
  claim begins_in(settlement, bunch) == settles(settlement, bunch)
}

spec fn begins_in(settlement: Settlement, bunch: Bunch) -> Bool {
  (settlement.finished.first() else settlement.unfinished.first()) is some(boat)
    and bunch.holds(boat)
}

// What it means for one bunch that the race's rulings were accepted.
spec fn are_for(
  settlements: [Settlement],
  bunch: Bunch,
  race_number: Int,
  disqualified: [Boat],
) -> Bool {
  bunch.ruled_order is none
    and (every each in settlements {
      each.race == race_number
        and begins_in(each, bunch) == settles(each, bunch)
        and every other in settlements {
          if settles(each, bunch) and settles(other, bunch) { each.finished == other.finished }
        }
    })
    and every boat in disqualified {
      if bunch.holds(boat) and bunch.is_disputed() {
        any each in settlements { settles(each, bunch) and each.finished.has(boat) }
      }
    }
}

pub proof fn true_rulings_are_borne_out(
  after: Race,
  before: Race,
  rulings: Rulings,
  race_number: Int,
  finish: TrueFinish,
) {
  require is_ruled_by(after, before, rulings, race_number), are_true(rulings, race_number, finish)
  claim bears_out(finish.seen, after, before)

  prove every settlement in rulings.settlements {
    every bunch in before.bunches {
      if settlement.race == race_number and settles(settlement, bunch) {
        crossed_as(bunch, settlement.finished, finish.seen)
      }
    }
  } by {
    if settlement.race == race_number and settles(settlement, bunch) {
      filter_same(finish.seen, boat => bunch.holds(boat), boat => mentions(settlement, boat))
    }
  }
}
