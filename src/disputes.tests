import ./helpers { fleet, races_of }

// These boats' sail numbers are their positions in the entry list.
const sails = "0 1 2 3"

// Shows each dispute as its race, its first place, its prizes and each boat's points at stake, and
// then the boats whose tie-break it could decide.
fn ranked(lines: [Str], prize_count: Size) -> List<Text> {
  races = races_of(fleet(sails), lines)
  find(races, series.score(races, 4, prize_count)).map(dispute => {
    stakes = dispute.stakes.map(stake => " {stake.boat}:{stake.points}").join("")
    tie_breaks = if dispute.tie_breaks.is_empty() { "" } else { " tie {dispute.tie_breaks}" }
    "R{dispute.race_index + 1}@{dispute.places.best} {dispute.prizes}{stakes}{tie_breaks}"
  })
}

test "sheets that agree have no disputes" {
  expect ranked(["0 1 2", "2 1 0 3", "0 1 2 3 99 | 0 1 2 3"], 3).is_empty()
}

test "the dispute over the highest prize comes first, and those that can wait come last" {
  races: [Str] = ["0 1 2 3 | 0 1 3 2", "0 1 2 3 | 1 0 2 3", "1 0"]
  expect ranked(races, 3) == ["R2@1 [1, 2] 0:1 1:1", "R1@3 [3] 2:1 3:1"]
  expect ranked(races, 2) == ["R2@1 [1, 2] 0:1 1:1", "R1@3 []"]
}

test "for the same prize, more points at stake come first" {
  expect ranked(["0 1 2 3 | 1 0 2 3", "0 1 2 3 | 2 1 0 3", "3"], 1)
    == ["R2@1 [1] 0:2 1:2 2:2 tie [0, 1, 2]", "R1@1 [1] 0:1 1:1"]
}

test "a dispute in a race that its boats drop can wait, unless it could break their tie" {
  expect ranked(["0 1 2 3", "2 3 0 1 | 2 3 1 0", "1 0 2 3"], 1) == ["R2@3 []"]
  expect ranked(["0 1 2 3", "1 0 2 3", "2 3 0 1 | 2 3 1 0"], 1) == ["R3@3 [1] tie [0, 1]"]
}

test "a tie-break that another dispute could bring about can't wait" {
  expect ranked(["0 1 2 3", "0 1 2 3 | 1 0 2 3", "2 3 0 1 | 2 3 1 0"], 1)
    == ["R2@1 [1] 0:1 1:1", "R3@3 [1] tie [0, 1]"]
}

test "a dispute that only moves both of the level boats can wait" {
  expect ranked(["0 1 2 3", "1 0 2 3", "2 3 0 1 | 2 0 1"], 1) == ["R3@2 []"]
  expect ranked(["0 1 2 3", "1 0 2 3", "2 3 0 1 | 2 1 0"], 1) == ["R3@2 [1] tie [0, 1]", "R3@2 []"]
}

test "a tie-break below the prizes can wait" {
  expect ranked(["0 1 2 3", "0 2 1 3", "0 3 1 2 | 0 3 2 1"], 1) == ["R3@3 []"]
}

test "an omitted boat that can't win a prize still matters to the boats behind it" {
  expect ranked(["3 0 2 | 0 2", "1 0 2", "1", "0 1"], 1) == ["R1@1 [1] 0:1"]
}

// The model settles every dispute in every possible way, and awards the prizes each time.

fn orders_of(boats: [Boat]) -> List<List<Boat>> {
  var orders: List<List<Boat>> = [[]]
  for first in boats {
    for rest in orders_of(boats.filter(boat => boat != first)) { orders.push([first] + rest) }
  }

  orders
}

fn outcomes_of(bunch: Bunch) -> List<List<Boat>> {
  orders_of(bunch.boats()).filter(order => {
    bunch.fewest_finishers() <= order.size <= bunch.most_finishers()
      and bunch.confirmed.all(each => order.has(each.boat))
      and bunch.confirmed.all(front => bunch.confirmed.all(back => {
        is_agreed = front.a.last < back.a.first and front.b.last < back.b.first
        not is_agreed or (order.find(front.boat) else 0) < (order.find(back.boat) else 0)
      }))
  })
}

data Choice { race_index: Size, bunch: Bunch, outcomes: List<List<Boat>> }

// Each boat's prize, or 0. Boats that tie share the higher one.
fn prizes_for(choices: [Choice], picks: [Size], race_count: Size, prize_count: Size) -> List<Int> {
  var orders = List.filled(race_count, List<Boat>())
  for at, choice in choices { orders[choice.race_index].extend(choice.outcomes[picks[at]]) }

  // Each boat's total, and then its scores from the last race back.
  keys = List.filled_by(4, boat => {
    scores = orders.map(order => (order.find(boat) else 4) + 1)
    [scores.sorted().first_items(max(race_count - 1, 1)).sum()] + scores.reversed()
  })

  ranks = keys.map(key => 1 + keys.count(other => other < key))
  ranks.map(rank => if rank <= prize_count { rank } else { 0 })
}

fn every_pick(choices: [Choice]) -> List<List<Size>> {
  var picks: List<List<Size>> = [[]]
  for choice in choices {
    picks = picks.flat_map(start => List.filled_by(choice.outcomes.size, pick => start + [pick]))
  }

  picks
}

fn check_against_model(lines: [Str], prize_count: Size) {
  races = races_of(fleet(sails), lines)
  scored = series.score(races, 4, prize_count)
  disputes = find(races, scored)
  var choices = List<Choice>()
  for at, race in races {
    for bunch in race.bunches {
      choices.push(Choice { race_index: at, bunch, outcomes: outcomes_of(bunch) })
    }
  }

  expect disputes.size == choices.count(choice => choice.outcomes.size > 1)
  expect disputes.all(dispute => dispute.can_wait())
    == not scored.prizes.any(prize => prize is :open(_))

  for picks in every_pick(choices) {
    prizes = prizes_for(choices, picks, races.size, prize_count)
    for at, prize in scored.prizes {
      if prize is :settled(boat) {
        expect prizes[boat] == at + 1 and prizes.count(won => won == at + 1) == 1
      }
    }

    // Settling one dispute another way changes only the prizes that it's said to.
    for at, choice in choices {
      if picks[at] == 0 { continue }
      dispute = disputes.first_where(
        each => each.race_index == choice.race_index and each.bunch == choice.bunch
      ) else panic("a bunch with several outcomes is a dispute")
      other = prizes_for(choices, picks[..at] + [0] + picks[at + 1..], races.size, prize_count)
      for boat in 0..4 {
        if prizes[boat] == other[boat] { continue }
        expect not dispute.can_wait()
        expect [prizes[boat], other[boat]].all(place => place == 0 or dispute.prizes.has(place))
      }
    }
  }
}

type Position = Int where 0 <= it <= 2
type Slip = swap(Position) | omit(Position) | unread(Position) | no_slip

// The first sheet is the usual order with some neighbors swapped, and the second has one slip more.
type Heat { upsets: List<Position>, slip: Slip }
type Heats = List<Heat> where 1 <= it.size <= 4
type PrizeCount = Int where 1 <= it <= 4

fn line_for(heat: Heat) -> Text {
  var a: List<Text> = ["0", "1", "2", "3"]
  for at in heat.upsets { a.swap(at, at + 1) }

  var b = copy a
  match heat.slip {
    :swap(at) => b.swap(at, min(at + 1 + heat.upsets.size % 2, 3))
    :omit(at) => _ = b.remove(at)
    :unread(at) => b[at] = "?"
    :no_slip => {}
  }

  "{a.join(" ")} | {b.join(" ")}"
}

test "no way of settling the disputes changes a settled prize, or one that's said to be safe" (
  heats: Heats,
  prize_count: PrizeCount,
) {
  lines = heats.map(heat => line_for(heat))
  check_against_model(lines.map(line => line[..]), prize_count)
}

test "a settled or safe prize stays so with several disputes in one race" {
  messy = each("0 1 2 3 | 1 0 3 2", "0 1 2 3 | 1 3 2", "0 2 3 | 1 2", "? 1 0 | 1 ? 0", "3 1 | ")
  check_against_model(
    [messy, each("0 1 2 3", "1 0 3 2 | 0 3 2"), each("2 1 0", "0 3 1 2")],
    each(1..=3),
  )
}
