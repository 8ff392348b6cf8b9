// Checks a printed report against every way that the model says the day could have gone.

import ./model { Heat, Order, World, no_finish, sails }
import ./printed { Bounds, Cell, Group, Listed, Printed, Row }

pub fn check_report(text: Str, heats: [Heat], prize_count: Int) {
  report = printed.read_report(text)
  worlds = model.every_world(heats)
  expect report.prizes.size == prize_count
  expect report.rows.map(row => row.sail).sorted() == sails.sorted()
  expect report.orders.map(order => order.race_number) == heats.map(heat => heat.number)

  expect report.rows.map(row => (row.total.low, row.total.high, row.rank.low)).is_sorted()

  unsure = heats.filter(heat => heat.outcomes().any(order => order.is_empty()))
  expect report.unsure_races == unsure.map(heat => heat.number)

  for row in report.rows { check_totals(row, heats, report.unsure_races) }
  for at, heat in heats { check_race(report, at, heat) }
  check_ranks(report, heats)
  for at in 0..prize_count { check_status(report, at + 1) }
  for world in worlds { check_world(report, world) }
  check_disputes(report, worlds)
}

// What a report promised is kept by the one that's printed once its disputes are settled.
pub fn check_promises(before: Str, after: Str) {
  promised = printed.read_report(before)
  settled = printed.read_report(after)
  for row in settled.rows {
    expect promised.rows.any(was => was.sail == row.sail and was.total.has(row.total.low))
  }

  for at, prize in promised.prizes {
    named = prize.boats.map(((sail, _)) => sail)
    expect settled.prizes[at].boats.all(((sail, _)) => named.has(sail))
    expect prize.status == "open" or settled.prizes[at].status == prize.status
  }
}

// Settling a dispute takes away its brackets and no others, and only removes doubt.
pub fn check_settled(before: Printed, after: Printed, race_number: Int, answer: model.Answer) {
  expect brackets(after)
    == brackets(before).filter(each => each != (race_number, answer.boats.sorted()))

  for row in after.rows {
    was = before.rows.first_where(each => each.sail == row.sail) else panic("it's an entrant")
    expect was.total.has(row.total.low) and was.total.has(row.total.high)
    for cell in row.cells {
      allowed = was.cells.first_where(each => each.race_number == cell.race_number)
        else panic("no race is added")
      expect allowed.may_not_finish or not cell.may_not_finish
      if cell.places is some(places) {
        expect allowed.places is some(range) and range.has(places.low) and range.has(places.high)
      }
    }
  }

  for at, prize in before.prizes {
    if prize.status == "settled" {
      expect after.prizes[at].status == "settled"
        and after.prizes[at].boats[0].0 == prize.boats[0].0
    }
  }
}

// Each dispute's race and boats.
pub fn brackets(report: Printed) -> List<(Int, List<Text>)> {
  report.orders.flat_map(order => {
    order.groups
      .filter(group => group.is_disputed)
      .map(group => (order.race_number, group.sails.sorted()))
  })
}

// A disqualification marks its boat where it crossed, and leaves the orders otherwise as they were.
pub fn check_disqualified(before: Printed, after: Printed, heat: Heat) {
  var expected = copy before.orders
  for edit order in expected {
    if order.race_number != heat.number { continue }
    for edit group in order.groups { group.sails = group.sails.map(sail => heat.marked(sail)) }
  }

  expect after.orders == expected
}

// The least and the most that the cell says the boat scored.
fn points_in(cell: Cell) -> Bounds {
  places = cell.places else Bounds { low: no_finish, high: no_finish }
  if cell.may_not_finish { Bounds { ..places, high: no_finish } } else { places }
}

// The total and the ( ) follow from the row's places, so they can't be vaguer than those are.
fn check_totals(row: Row, heats: [Heat], unsure_races: [Int]) {
  expect row.cells.map(cell => cell.race_number) == heats.map(heat => heat.number)

  // Each set of races that could be the ones that were sailed.
  var days: List<List<Cell>> = [[]]
  for cell in row.cells {
    with_race = days.map(day => day + [cell])
    days = if unsure_races.has(cell.race_number) { days + with_race } else { with_race }
  }

  days.retain(day => not day.is_empty())
  expect row.total.low
    == days.map(day => model.total_of(day.map(cell => points_in(cell).low))).min()
  expect row.total.high
    == days.map(day => model.total_of(day.map(cell => points_in(cell).high))).max()

  is_known = row.cells.any(worst => days.all(day => {
    day.size > 1 and day.has(worst) and day.all(other => {
      other == worst or points_in(other).high <= points_in(worst).low
    })
  }))

  expect row.cells.count(cell => cell.is_dropped) == Int(is_known)
}

fn check_race(report: Printed, at: Size, heat: Heat) {
  groups = report.orders[at].groups
  outcomes = heat.outcomes()
  for order in outcomes { check_order(groups, order) }

  for row in report.rows {
    cell = row.cells[at]
    is_sure = groups.any(group => group.sails.has(row.sail) and not group.unsure.has(row.sail))
    expect cell.is_disqualified == heat.disqualified.has(row.sail)
    if cell.is_disqualified { continue }

    expect cell.may_not_finish == not is_sure
    if cell.places is some(places) { expect 1 <= places.low <= places.high <= sails.size }
    for order in outcomes {
      place = model.points(order, row.sail)
      expect if place == no_finish { cell.may_not_finish } else { cell.places?.has(place) == true }
    }
  }

  // A report that doubted everything would pass the checks above.
  if outcomes.size == 1 and model.readings(heat.ann) == model.readings(heat.bob) {
    expect groups.all(group => not group.is_disputed)
    expect report.rows.all(row => points_in(row.cells[at]).low == points_in(row.cells[at]).high)
  }

  // A boat that's ahead on both sheets is ahead in the merged order and in the table.
  merged = groups.flat_map(group => group.sails)
  for leader in report.rows {
    for follower in report.rows {
      if [heat.ann, heat.bob].all(line => model.has_ahead(line, leader.sail, follower.sail)) {
        front = points_in(leader.cells[at])
        back = points_in(follower.cells[at])
        expect model.precedes(merged, heat.marked(leader.sail), heat.marked(follower.sail))
        if heat.disqualified.has(leader.sail) or heat.disqualified.has(follower.sail) { continue }
        expect front.low < back.low and front.high < back.high < no_finish
      }
    }
  }
}

// The true order differs from the printed one only inside brackets, and by boats that have a "?".
fn check_order(groups: [Group], order: Order) {
  expect groups.flat_map(group => order.filter(sail => group.sails.has(sail))) == order
  for group in groups {
    expect group.sails.all(sail => order.has(sail) or group.unsure.has(sail))
    expect group.is_disputed or group.unsure.is_empty()
  }
}

// Only boats whose totals are the same single number can be parted by the tie-break.
fn is_level(one: Row, other: Row) -> Bool {
  one.sail != other.sail and one.total == other.total and one.total.low == one.total.high
}

// The table, or both sheets, show that the leader wins a tie-break.
fn plainly_wins_tie(leader: Row, follower: Row, heats: [Heat]) -> Bool {
  for at, heat in reverse heats {
    front = points_in(leader.cells[at])
    back = points_in(follower.cells[at])
    is_agreed = [heat.ann, heat.bob].all(line => model.has_ahead(line, leader.sail, follower.sail))
    if front.high < no_finish and (front.high <= back.low or is_agreed) { return true }
    if back.low < no_finish { return false }
  }

  false
}

// The tie-break narrows a rank only among level boats, and does wherever it's plain who wins it.
fn check_ranks(report: Printed, heats: [Heat]) {
  var has_parted_boats = false
  for row in report.rows {
    best = 1 + report.rows.count(other => other.total.high < row.total.low)
    worst = report.rows.count(other => other.total.low <= row.total.high)
    level = report.rows.filter(other => is_level(row, other))
    expect row.rank.low >= best + level.count(other => plainly_wins_tie(other, row, heats))
    expect row.rank.high <= worst - level.count(other => plainly_wins_tie(row, other, heats))
    expect (row.rank.low - best) + (worst - row.rank.high) <= level.size
    if row.rank != Bounds { low: best, high: worst } { has_parted_boats = true }
  }

  expect report.has_tie_break == has_parted_boats
}

// A prize is settled if, and only if, the ranks in the table leave no doubt.
fn check_status(report: Printed, place: Int) {
  prize = report.prizes[place - 1]
  is_beyond_doubt = report.rows.any(row => row.rank == Bounds { low: place, high: place })
  rivals = report.rows.filter(row => row.rank.has(place))
  is_tied = rivals.all(row => is_level(row, rivals[0]) or row == rivals[0])
    and rivals.all(row => row.cells.all(cell => cell.places is none))

  expect (prize.status == "settled") == is_beyond_doubt
  expect (prize.status == "open") == not (is_beyond_doubt or is_tied)
  expect prize.is_on_tie_break
    == (is_beyond_doubt and report.rows.any(row => is_level(row, rivals[0])))
  expect prize.boats == rivals.map(row => (row.sail, row.total))
}

fn check_world(report: Printed, world: World) {
  for row in report.rows {
    total = world.total(row.sail)
    expect row.total.has(total)
    expect row.rank.has(world.rank(row.sail))
    if row.cells.find_where(cell => cell.is_dropped) is some(dropped) {
      expect total
        == model.scores(world.orders, row.sail).sum()
          - model.points(world.orders[dropped], row.sail)
    }
  }

  for at, prize in report.prizes {
    named = prize.boats.map(((sail, _)) => sail).sorted()
    holders = world.holders(at + 1)
    match prize.status {
      "settled" => expect named == holders and holders.size == 1
      "tied" => expect named == holders and holders.size > 1
      else => expect prize.status == "open" and holders.all(sail => named.has(sail))
    }
  }
}

// A listed dispute, with the boats that are in its brackets in the finishing order.
data Question { listed: Listed, race_index: Size, sails: List<Text> }

fn questions_in(report: Printed) -> List<Question> {
  var questions = List<Question>()
  for race_index, order in report.orders {
    groups = order.groups.filter(group => group.is_disputed)
    disputes = report.disputes.filter(listed => listed.race_number == order.race_number)
    expect disputes.size == groups.size
    for at, listed in disputes.sorted_by(listed => listed.places.high) {
      questions.push(Question { listed, race_index, sails: groups[at].sails })
    }
  }

  questions
}

// What the officer would learn by settling it: which of its boats finished, and in what order.
fn Question.answer(self, world: World) -> Order {
  world.orders[@race_index].filter(sail => @sails.has(sail))
}

// Sorts the worlds into sets that these questions can't tell apart.
fn alike_worlds(worlds: [World], questions: [Question]) -> List<List<World>> {
  worlds.group_by(world => questions.map(question => question.answer(world))).values()
}

fn check_disputes(report: Printed, worlds: [World]) {
  questions = questions_in(report)
  expect questions.size == report.disputes.size
  expect report.disputes.all(listed => listed.can_wait == listed.prizes.is_empty())
  expect report.disputes.all(listed => listed.can_wait)
    == report.prizes.all(prize => prize.status != "open")

  // The disputes that are said to bear on a prize decide it, however the others are settled.
  for place in 1..=report.prizes.size {
    urgent = questions.filter(question => question.listed.prizes.has(place))
    for alike in alike_worlds(worlds, urgent) {
      expect alike.all(world => world.holders(place) == alike[0].holders(place))
    }
  }

  for at, question in questions {
    for world in worlds {
      order = world.orders[question.race_index]
      expect question.answer(world)
        .all(sail => question.listed.places.has(model.points(order, sail)))
    }

    // By itself, it can't move a total by more than is said to be at stake.
    for alike in alike_worlds(worlds, questions[..at] + questions[at + 1..]) {
      for (sail, points) in question.listed.stakes {
        totals = alike.map(world => world.total(sail)).sorted()
        expect totals[totals.size - 1] - totals[0] <= points
      }
    }
  }
}
