// The lemmas behind the claims in rulings.stet.

part of rulings

// No boat is in two bunches, so a settlement's first boat tells which of them it settles.
proof fn first_boat_tells(settlement: Settlement, race: Race, bunch: Bunch) {
  require are_separate(race.bunches), race.bunches.has(bunch)
  require any each in race.bunches { settles(settlement, each) }
  claim begins_in(settlement, bunch) == settles(settlement, bunch)
}

spec fn begins_in(settlement: Settlement, bunch: Bunch) -> Bool {
  (settlement.finished.first() else settlement.unfinished.first()) is some(boat)
    and bunch.holds(boat)
}

// What it means for one bunch that the race's rulings were accepted.
spec fn are_for(
  settlements: [Settlement],
  bunch: Bunch,
  race_number: Int,
  disqualified: [Boat],
) -> Bool {
  bunch.ruled_order is none
    and (every each in settlements {
      each.race == race_number
        and begins_in(each, bunch) == settles(each, bunch)
        and every other in settlements {
          if settles(each, bunch) and settles(other, bunch) { each.finished == other.finished }
        }
    })
    and every boat in disqualified {
      if bunch.holds(boat) and bunch.is_disputed() {
        any each in settlements { settles(each, bunch) and each.finished.has(boat) }
      }
    }
}

proof fn accepted_rulings_are_for(
  rulings: Rulings,
  own: [Settlement],
  race_number: Int,
  race: Race,
  bunch: Bunch,
) {
  require are_separate(race.bunches), race.bunches.has(bunch), bunch.ruled_order is none
  require are_accepted(rulings, race_number, race)
  require own == rulings.settlements.filter(each => each.race == race_number)
  claim are_for(own, bunch, race_number, disqualified_in(rulings, race_number))

  prove every each in own { rulings.settlements.has(each) and each.race == race_number }
  prove every each in own { begins_in(each, bunch) == settles(each, bunch) } by {
    if rulings.settlements.find(each) is some(at) {
      prove any other in race.bunches { settles(rulings.settlements[at], other) }
    }

    first_boat_tells(each, race, bunch)
  }

  prove every late, each in rulings.settlements {
    every early in 0..late {
      other = rulings.settlements[early]
      not (each.race == race_number
        and other.race == race_number
        and settles(each, bunch)
        and settles(other, bunch))
    }
  }
}

pub proof fn true_rulings_are_borne_out(
  after: Race,
  before: Race,
  rulings: Rulings,
  race_number: Int,
  finish: TrueFinish,
) {
  require is_ruled_by(after, before, rulings, race_number), are_true(rulings, race_number, finish)
  claim bears_out(finish.seen, after, before)

  prove every settlement in rulings.settlements {
    every bunch in before.bunches {
      if settlement.race == race_number and settles(settlement, bunch) {
        crossed_as(bunch, settlement.finished, finish.seen)
      }
    }
  } by {
    if settlement.race == race_number and settles(settlement, bunch) {
      filter_same(finish.seen, boat => bunch.holds(boat), boat => mentions(settlement, boat))
    }
  }
}
