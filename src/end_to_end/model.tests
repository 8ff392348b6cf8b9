// A slow, plain model of a day's racing, to check the report against. It's written from NOTES.md,
// and must use none of the program's own modules, or one slip could change both.

pub const sails: List<Text> = ["7", "17", "142", "242", "5", "K6"]

// The boats that a word on a sheet fits. They're listed by hand so as not to share the rule.
fn boats_for(word: Str) -> List<Text> {
  match word {
    "7" => ["7", "17"]
    "42" | "2" => ["142", "242"]
    "=7" => ["7"]
    "05" => ["5"]
    "6" | "k6" => ["K6"]
    "?" | "14" => []
    else => [word]
  }
}

// The sails of the boats that finished a race, from first to last. One that was disqualified is
// there as in "142(DSQ)".
pub type Order = List<Text>

// Each order that the line could stand for, if its volunteer was right. A word that fits nobody is
// a stray or a boat that the line lacks, and a boat that's plainly named twice is at either place.
pub fn readings(line: [Text]) -> List<Order> {
  var orders: List<Order> = [[]]
  for word in line {
    boats = boats_for(word)
    fitting = if boats.is_empty() { sails } else { boats }
    choices = fitting.filter(sail => boats.size == 1 or not names(line, sail))
    may_skip = boats.is_empty() or (boats.size == 1 and line.count(w => boats_for(w) == boats) > 1)
    longer = orders.flat_map(order => {
      choices.filter(sail => not order.has(sail)).map(sail => order + [sail])
    })

    orders = if may_skip { longer + orders } else { longer }
  }

  Set.of(orders.filter(order => sails.all(sail => order.has(sail) or not names(line, sail)))).keys()
}

// True if a word on the line fits this boat and no other.
pub fn names(line: [Text], sail: Text) -> Bool { line.any(word => boats_for(word) == [sail]) }

// True if the leader is ahead however the line is read. A line with too many numbers for some boats
// can't be read, so there it has to name both, with nothing that fits the follower before the
// leader.
pub fn has_ahead(line: [Text], leader: Text, follower: Text) -> Bool {
  orders = readings(line)
  if not orders.is_empty() {
    return orders.all(order => precedes(order, leader, follower))
  }

  last = line.find_last_where(word => boats_for(word).has(leader)) else return false
  first = line.find_where(word => boats_for(word).has(follower)) else return false
  last < first and names(line, leader) and names(line, follower)
}

// The officer's answer to a dispute: of these boats, just those in `finished` did, in that order.
pub data Answer { boats: List<Text>, finished: Order }

// One race, as the two volunteers wrote it, and what the officer has ruled.
pub data Heat {
  number: Int,
  ann: List<Text>,
  bob: List<Text>,
  answers: List<Answer> = [],
  disqualified: List<Text> = [],
}

// Every way that the race could have gone, if the rulings are true.
pub fn Heat.outcomes(self) -> List<Order> {
  @crossings()
    .filter(
      order => @answers.all(each => order.filter(sail => each.boats.has(sail)) == each.finished)
    )
    .map(order => order.map(sail => @marked(sail)))
}

pub fn Heat.marked(self, sail: Text) -> Text {
  if @disqualified.has(sail) { "{sail}(DSQ)" } else { sail }
}

// Every way that the boats could have crossed: as either sheet has it, or as a blend of the two. A
// blend has the boats of one sheet or of both, and takes each pair's order from one or the other.
fn Heat.crossings(self) -> List<Order> {
  by_ann = readings(@ann)
  by_bob = readings(@bob)
  var found = Set.of(by_ann + by_bob)
  for a in by_ann {
    for b in by_bob {
      for boats in [a, b, Set.of(a + b).keys()] { found.extend(blends(boats, a, b)) }
    }
  }

  found.keys()
}

fn blends(boats: [Text], a: Order, b: Order) -> List<Order> {
  if boats.is_empty() { return [[]] }
  var orders = List<Order>()
  for first in boats {
    rest = boats.filter(sail => sail != first)
    if rest.any(other => must_precede(other, first, a, b)) { continue }
    for tail in blends(rest, a, b) { orders.push([first] + tail) }
  }

  orders
}

fn must_precede(leader: Text, follower: Text, a: Order, b: Order) -> Bool {
  (precedes(a, leader, follower) or precedes(b, leader, follower))
    and not (precedes(a, follower, leader) or precedes(b, follower, leader))
}

pub fn precedes(order: [Text], leader: Text, follower: Text) -> Bool {
  order.find(leader) is some(early) and order.find(follower) is some(late) and early < late
}

pub const no_finish = 7

pub fn points(order: Order, sail: Text) -> Int {
  at = order.find(sail) else return no_finish
  1 + order[..at].count(ahead => not ahead.ends_with("(DSQ)"))
}

// A race that no boat finished wasn't sailed.
pub fn scores(orders: [Order], sail: Text) -> List<Int> {
  orders.filter(order => not order.is_empty()).map(order => points(order, sail))
}

pub fn total_of(scores: [Int]) -> Int { scores.sorted().first_items(max(scores.size - 1, 1)).sum() }

// One way that the whole day could have gone.
pub data World { orders: List<Order>, totals: Map<Text, Int>, ranks: Map<Text, Int> }

pub fn every_world(heats: [Heat]) -> List<World> {
  var days: List<List<Order>> = [[]]
  for heat in heats {
    outcomes = heat.outcomes()
    days = days.flat_map(earlier => outcomes.map(order => earlier + [order]))
  }

  // A day on which nothing was sailed has no prizes.
  days.filter(orders => orders.any(order => not order.is_empty())).map(orders => World {
    orders,
    totals: Map.of(sails, sail => (sail, total_of(scores(orders, sail)))),
    ranks: ranks_in(orders),
  })
}

// Boats are compared by their totals, then by the last race, then the one before, and so on.
fn ranks_in(orders: [Order]) -> Map<Text, Int> {
  keys = Map.of(sails, sail => {
    own = scores(orders, sail)
    (sail, [total_of(own)] + own.reversed())
  })

  Map.of_pairs(keys.map((sail, key) => (sail, 1 + keys.count((_, other) => other < key))))
}

// Boats that tie share the higher rank.
pub fn World.rank(self, sail: Text) -> Int { @ranks.get(sail) else panic("it's an entrant") }

pub fn World.total(self, sail: Text) -> Int { @totals.get(sail) else panic("it's an entrant") }

// The boat that wins a place, or those that tie for it.
pub fn World.holders(self, place: Int) -> List<Text> {
  rank = @ranks.values().sorted()[place - 1]
  sails.filter(sail => @rank(sail) == rank).sorted()
}

// What follows draws a day, and types it up.

type Position = Int where 0 <= it <= 4
type Slip = swap | reverse_front | omit | shorten | shorten_all | unread | stray | repeat | give_up
type Culprit = ann | bob | both
type Error { race_index: Position, culprit: Culprit, slip: Slip, at: Position }

// A race is the usual order with some neighbors swapped, so that the totals are close.
type Sailed { upsets: List<Position>, has_retirement: Bool }
type Races = List<Sailed> where 1 <= it.size <= 4

// Each error multiplies the number of worlds.
type Errors = List<Error> where it.size <= 5
type PrizeCount = Int where 1 <= it <= 6

pub type DrawnDay { races: Races, errors: Errors, pub prize_count: PrizeCount }

pub fn DrawnDay.heats(self) -> List<Heat> {
  var heats = List<Heat>()
  for at, race in @races {
    var line: List<Text> = ["142", "=7", "242", "17", "k6", "5"]
    for upset in race.upsets { line.swap(upset, upset + 1) }
    if race.has_retirement { _ = line.pop() }
    heats.push(Heat { number: 8 + at, ann: line, bob: line })
  }

  for error in @errors {
    edit heat = heats[error.race_index % heats.size]
    if error.culprit != :bob { make_slip(edit heat.ann, error) }
    if error.culprit != :ann { make_slip(edit heat.bob, error) }
  }

  heats.filter(heat => not (heat.ann.is_empty() and heat.bob.is_empty()))
}

fn make_slip(edit line: List<Text>, error: Error) {
  if line.size < 2 { return }
  at = error.at % line.size
  match error.slip {
    :swap => line.swap(at, (at + 1) % line.size)
    :reverse_front => line[..=at].reverse()
    :omit => _ = line.remove(at)
    :shorten => line[at] = shortened(line[at])
    :shorten_all => line = line.map(word => shortened(word))
    :unread => line[at] = "?"
    :stray => line.insert(at, "14")
    :repeat => line.insert(min(at + 2, line.size), copy line[at])
    :give_up => line.truncate(at)
  }
}

fn shortened(word: Str) -> Text {
  match word {
    "142" | "242" => "42"
    "=7" | "17" => "7"
    "42" => "2"
    "5" => "05"
    "k6" => "6"
    else => word
  }
}

pub fn entry_list() -> Text { sails.map(sail => "{sail} Boat{sail}\n").join("") }

pub fn anns_sheet(heats: [Heat]) -> Text {
  heats.map(heat => "{heat.number}: {heat.ann.join(" ")}\n").join("") + "20:\n"
}

// Bob types the races in another order and another style, and leaves out one that he didn't see.
pub fn bobs_sheet(heats: [Heat]) -> Text {
  seen = heats.filter(heat => not heat.bob.is_empty()).reversed()
  seen.map(heat => "Race {heat.number}: {heat.bob.join(", ")} # windy\r\n").join("")
}

// The sheet that both volunteers would have, once every dispute was settled this way.
pub fn World.sheet(self) -> Text {
  List
    .filled_by(@orders.size, at => { "{at + 1}: {@orders[at].map(sail => "={sail}").join(" ")}\n" })
    .join("")
}

// The officer mentions no more boats than the finishers and those that a sheet may be naming.
pub fn Heat.ruling_for(self, answer: Answer) -> Text {
  absent = answer.boats.filter(sail => not answer.finished.has(sail))
  named = absent.filter(sail => (@ann + @bob).any(word => boats_for(word).has(sail)))
  mentioned = if answer.finished.is_empty() { absent } else { named }
  (answer.finished + mentioned.map(sail => "{sail} DNF")).join(", ")
}

// Makes heats from lines such as "142 5 | 5 142", or "142 5" if the sheets agree.
pub fn heats_of(races: [Str]) -> List<Heat> {
  List.filled_by(races.size, at => {
    (ann, bob) = races[at].cut('|')
    Heat { number: at + 1, ann: words_of(ann), bob: words_of(bob else ann) }
  })
}

pub fn words_of(line: Str) -> List<Text> { line.words().map(word => "{word}") }

fn outcomes_of(lines: Str) -> List<Text> {
  heats_of([lines])[0].outcomes().map(order => order.join(" ")).sorted()
}

test "the model's outcomes for a race" {
  expect outcomes_of("42 142 05") == ["242 142 5"]
  expect outcomes_of("42 5 | 142 5") == ["142 242 5", "142 5", "242 142 5", "242 5"]
  expect outcomes_of("5 6 5 | 5 6") == ["5 K6", "K6 5"]
  expect outcomes_of("5 6 17 | 6 5") == ["5 K6", "5 K6 17", "K6 5", "K6 5 17"]
  expect readings(words_of("42 142 142")) == [["242", "142"]]
  expect readings(words_of("42 42 7 7 ?")).size == 12
}
