// The lemmas behind the claims in rulings.stet.

part of rulings

// No boat is in two bunches, so a settlement's first boat tells which of them it settles.
proof fn first_boat_tells(settlement: Settlement, race: Race, bunch: Bunch) {
  require are_separate(race.bunches), race.bunches.has(bunch)
  require any each in race.bunches { settles(settlement, each) }
  claim begins_in(settlement, bunch) == settles(settlement, bunch)
}

spec fn begins_in(settlement: Settlement, bunch: Bunch) -> Bool {
  (settlement.finished.first() else settlement.unfinished.first()) is some(boat)
    and bunch.holds(boat)
}

// What it means for one bunch that the race's rulings were accepted.
spec fn are_for(
  settlements: [Settlement],
  bunch: Bunch,
  race_number: Int,
  disqualified: [Boat],
) -> Bool {
  bunch.ruled_order is none
    and (every each in settlements {
      each.race_number == race_number
        and begins_in(each, bunch) == settles(each, bunch)
        and every other in settlements {
          if settles(each, bunch) and settles(other, bunch) { each.finished == other.finished }
        }
    })
    and every boat in disqualified {
      if bunch.holds(boat) and bunch.is_disputed() {
        any each in settlements { settles(each, bunch) and each.finished.has(boat) }
      }
    }
}

proof fn accepted_rulings_are_for(
  rulings: Rulings,
  own: [Settlement],
  race_number: Int,
  race: Race,
  bunch: Bunch,
) {
  require are_separate(race.bunches), race.bunches.has(bunch), bunch.ruled_order is none
  require are_accepted(rulings, race_number, race)
  require own == rulings.settlements.filter(each => each.race_number == race_number)
  claim are_for(own, bunch, race_number, disqualified_in(rulings, race_number))
}

pub proof fn true_rulings_are_borne_out(
  after: Race,
  before: Race,
  rulings: Rulings,
  race_number: Int,
  finish: TrueFinish,
) {
  require is_ruled_by(after, before, rulings, race_number), are_true(rulings, race_number, finish)
  claim bears_out(finish.seen, after, before)

  prove every settlement in rulings.settlements {
    every bunch in before.bunches {
      if settlement.race_number == race_number and settles(settlement, bunch) {
        crossed_as(bunch, settlement.finished, finish.seen)
      }
    }
  }
}

proof fn settles_again(more: Rulings, fewer: Rulings, race_number: Int, bunch: Bunch) {
  require settles_more(more, fewer)
  claim every each in fewer.settlements {
    if each.race_number == race_number and settles(each, bunch) {
      any other in more.settlements {
        other.race_number == race_number
          and settles(other, bunch)
          and other.finished == each.finished
      }
    }
  }
}

pub proof fn more_rulings_narrow(
  after: Race,
  before: Race,
  unruled: Race,
  more: Rulings,
  fewer: Rulings,
  race_number: Int,
) {
  require is_unruled(unruled, unruled.placings.size),
    settles_more(more, fewer),
    unruled.placings.size <= 1 << 48
  require is_ruled_by(after, unruled, more, race_number),
    is_ruled_by(before, unruled, fewer, race_number)
  claim is_narrower(after, before)
  claim if before.is_struck_out() { after.is_struck_out() }
  claim if after.is_struck_out() { not before.is_surely_sailed() }

  prove after.disqualified == before.disqualified
  prove every at, bunch in before.bunches {
    bunch.ruled_order is none or bunch.ruled_order == after.bunches[at].ruled_order
  } by {
    settles_again(more, fewer, race_number, unruled.bunches[at])
    if bunch.ruled_order is some(order) and not unruled.bunches[at].is_disputed() {
      prove unruled.bunches[at].holds(order[0]) and after.disqualified.has(order[0])
      prove after.bunches[at].ruled_order is some(other)
        and other.size == 1
        and unruled.bunches[at].holds(other[0])
    }
  }

  ruled_races.struck_race_is_unsure(after, unruled, unruled.placings.size)
  ruled_races.more_orders_narrow(after, before, unruled, unruled.placings.size)
}
