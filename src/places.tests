import ./helpers { Words, alike, fleet, line_of, lines_of }
import ./report

// Shows the places in the order of the entry list.
fn placed(sails: Str, a: Str, b: Str) -> Text {
  entrants = fleet(sails)
  merge(lines_of(entrants, a, b), entrants.size).placings
    .map(placing => report.placing_text(placing))
    .join(" ")
}

test "sheets that agree give each boat one place" {
  expect placed("1 2 3 4", "3 1 2", "3 1 2") == "2 3 1 DNF"
}

test "boats in different orders get ranges" {
  expect placed("1 2 3 4", "1 2 3 4", "1 3 2 4") == "1 2-3 2-3 4"
  expect placed("1 2 3 4", "1 2 3 4", "2 3 4 1") == "1-4 1-2 2-3 3-4"
  expect placed("1 2 3", "1 2 3", "3 2 1") == "1-3 1-3 1-3"
}

test "a boat on one sheet may not have finished, which moves those behind it" {
  expect placed("1 2 3", "1 2 3", "1 3") == "1 2/DNF 2-3"
  expect placed("1 2 3 4", "1 2 4", "1 3 4") == "1 2-3/DNF 2-3/DNF 3-4"
}

test "the other sheet doesn't decide an open number" {
  expect placed("142 242 5", "42 5", "142 5") == "1-2/DNF 1-2/DNF 2-3"
  expect placed("142 242 5", "42 42 5", "142 242 5") == "1-2 1-2 3"
  expect placed("142 242 342 5", "42 42 5", "? 5") == "1-3/DNF 1-3/DNF 1-3/DNF 1-4"
}

test "a boat that's written twice could be at either place" {
  expect placed("1 2 3", "1 2 1 3", "1 2 3") == "1-2 1-2 3"
}

test "the ranges are possible places, whichever sheet comes first" (a: Words, b: Words) {
  entrants = fleet(alike)
  placings = merge(lines_of(entrants, line_of(a), line_of(b)), entrants.size).placings
  expect placings == merge(lines_of(entrants, line_of(b), line_of(a)), entrants.size).placings
  for placing in placings {
    if placing is some(found) { expect 1 <= found.best <= found.worst <= entrants.size }
  }
}

// Every order in which none, some or all of the boats could finish.
fn every_result(sails: [Text]) -> List<List<Text>> {
  var results: List<List<Text>> = [[]]
  for first in sails {
    for rest in every_result(sails.filter(sail => sail != first)) { results.push([first] + rest) }
  }

  results
}

fn expect_in_range(race: Race, sails: [Text], truth: [Text]) {
  for boat, sail in sails {
    if truth.find(sail) is some(ahead) {
      expect race.placings[boat] is some(placing) and placing.best <= ahead + 1 <= placing.worst
    } else {
      expect not (race.placings[boat] is some(placing) and placing.surely_finished)
    }
  }
}

fn keeps_order(truth: [Text], a: [Text], b: [Text]) -> Bool {
  a.all(leader => a.all(follower => {
    is_agreed = precedes(a, leader, follower) and precedes(b, leader, follower)
    not is_agreed or precedes(truth, leader, follower)
  }))
}

fn precedes(order: [Text], leader: Text, follower: Text) -> Bool {
  order.find(leader) is some(early) and order.find(follower) is some(late) and early < late
}

test "with full sheets, a range is exactly the places in the orders that keep what's agreed" {
  sails: List<Text> = ["1", "2", "3", "4", "5"]
  orders = every_result(sails).filter(order => order.size == sails.size)
  for b in orders {
    race = merge(lines_of(fleet(sails.join(" ")), sails.join(" "), b.join(" ")), sails.size)
    possible = orders.filter(truth => keeps_order(truth, sails, b))
    for boat, sail in sails {
      places = possible.filter_map(truth => truth.find(sail)).map(ahead => ahead + 1)
      expect race.placings[boat]?.best == places.min()
      expect race.placings[boat]?.worst == places.max()
    }
  }
}

type Noting = in_full | last_two | last_one | unread | missed
type Pick = Int where 0 <= it < 6
type Crossing { boat: Pick, by_a: Noting, by_b: Noting }

fn note(sail: Str, noting: Noting) -> Text {
  match noting {
    :in_full => "={sail}"
    :last_two => sail.last_bytes(2)
    :last_one => sail.last_bytes(1)
    :unread => "?"
    :missed => ""
  }
}

// What really happened, and what each volunteer noted of it.
type Finish { truth: List<Text> = [], a: Text = "", b: Text = "" }

fn finish_of(crossings: [Crossing], sails: [Text]) -> Finish {
  var finish = Finish {}
  for crossing in crossings {
    sail = sails[crossing.boat]
    if finish.truth.has(sail) { continue }
    finish.truth.push(sail)
    finish.a.add("{note(sail, crossing.by_a)} ")
    finish.b.add("{note(sail, crossing.by_b)} ")
  }

  finish
}

test "if one sheet is right, the truth is in range whatever the other says" (
  crossings: List<Crossing>,
  other: Words,
) {
  entrants = fleet(alike)
  sails = entrants.map(entrant => entrant.sail)
  finish = finish_of(crossings.filter(each => each.by_a != :missed), sails)
  expect_in_range(
    merge(lines_of(entrants, finish.a, line_of(other)), sails.size),
    sails,
    finish.truth,
  )
}

test "if each boat was noted by somebody and in its turn, the truth is in range" (
  crossings: List<Crossing>,
) {
  entrants = fleet(alike)
  sails = entrants.map(entrant => entrant.sail)
  finish = finish_of(crossings.filter(each => each.by_a != :missed or each.by_b != :missed), sails)
  expect_in_range(merge(lines_of(entrants, finish.a, finish.b), sails.size), sails, finish.truth)
}

test "for any two sheets of four boats, each sheet's own result is in range" {
  sails: List<Text> = ["1", "2", "3", "4"]
  entrants = fleet(sails.join(" "))
  results = every_result(sails)
  for a in results {
    for b in results {
      race = merge(lines_of(entrants, a.join(" "), b.join(" ")), sails.size)
      expect_in_range(race, sails, a)
      expect_in_range(race, sails, b)

      // The merged order has no boat behind one that it beat on both sheets.
      merged = race.bunches.flat_map(bunch => in_order(bunch)).map(boat => sails[boat])
      expect keeps_order(merged, a, b)
    }
  }
}
