// Reads a report back from its text, so that a test sees just what the race officer does.

pub data Printed {
  prizes: List<PrizeLine>,
  disputes: List<Listed>,
  rows: List<Row>,
  unsure_races: List<Int>,  // Those that may not have been sailed.
  has_tie_break: Bool,
  orders: List<OrderLine>,
}

pub data Bounds { low: Int, high: Int }

pub fn Bounds.has(self, n: Int) -> Bool { @low <= n <= @high }

pub data PrizeLine {
  status: Text,
  boats: List<(Text, Bounds)>,  // Each sail, with its total.
  is_on_tie_break: Bool,
}

pub data Listed {
  race_number: Int,
  places: Bounds,
  can_wait: Bool,
  prizes: List<Int>,          // Those that it could change.
  stakes: List<(Text, Int)>,  // Each sail, with its points at stake.
}

pub data Row { rank: Bounds, sail: Text, total: Bounds, cells: List<Cell> }

pub data Cell {
  race_number: Int,
  places: Bounds?,
  may_not_finish: Bool,
  is_disqualified: Bool,
  is_dropped: Bool,
}

pub data OrderLine { race_number: Int, groups: List<Group> }

// One boat, or those in a pair of brackets. The unsure ones have a "?".
pub data Group { sails: List<Text>, unsure: List<Text>, is_disputed: Bool }

pub fn read_report(report: Str) -> Printed {
  series = section(report, "SERIES")
  races = series[0].words().list()[4..].map(heading => number(heading.trim_prefix("R")))
  footer = series.find_where(line => line.starts_with("DNF")) else panic("the table has a footer")
  has_tie_break =
    series[series.size - 1] == "Ties are broken on the last race, then the one before, and so on."
  Printed {
    prizes: section(report, "PRIZES")
      .filter(line => line != "The tie-break can't separate these boats.")
      .filter(line => not line.ends_with("but isn't on the entry list."))
      .map(line => read_prize(line)),
    disputes: read_disputes(report),
    rows: series[1..footer].map(line => read_row(line, races)),
    unsure_races: series[footer + 1..series.size - Int(has_tie_break)]
      .filter(line => not line.starts_with("DSQ"))
      .map(line => number(line.words().list()[1])),
    has_tie_break,
    orders: section(report, "FINISHING ORDERS")
      .filter(line => line.starts_with("Race"))
      .map(line => read_order(line)),
  }
}

// The lines below a heading, as far as the next blank one.
fn section(report: Str, heading: Str) -> List<Text> {
  start = report.lines().find(heading) else panic("the report has each section")
  lines = report.lines()[start + 1..].map(line => "{line}")
  lines[..lines.find("") else lines.size]
}

fn number(text: Str) -> Int { text.to_int() else panic("a number is printed here") }

fn read_bounds(text: Str) -> Bounds {
  (low, high) = text.cut('-')
  Bounds { low: number(low), high: number(high else low) }
}

// As in "1st  open  5 Tern (6 points) or 142 Kestrel (6-7 points)". Each boat must have a name.
fn read_prize(line: Str) -> PrizeLine {
  words = line.words().list()
  var boats = List<(Text, Bounds)>()
  for at, word in words {
    if word.strip_prefix("(") is some(total) {
      expect words[at - 1] == "Boat{words[at - 2]}"
      boats.push((words[at - 2], read_bounds(total)))
    }
  }

  PrizeLine { status: words[1], boats, is_on_tie_break: line.ends_with(", on the tie-break)") }
}

// Each begins as in "1. Race 3, places 2-3: could change 1st or 2nd prize".
fn read_disputes(report: Str) -> List<Listed> {
  var disputes = List<Listed>(), can_wait = false
  for line in report.lines() {
    if line == "THESE CAN'T CHANGE THE PRIZES" { can_wait = true }
    words = line.words().map(word => word.trim_suffix(",").trim_suffix(":").trim_suffix("."))
    if line.starts_with("{disputes.size + 1}. Race ") {
      disputes.push(Listed {
        race_number: number(words[2]),
        places: read_bounds(words[4]),
        can_wait,
        prizes: words[5..].filter_map(word => word.first_bytes(word.size - 2).to_int()),
        stakes: [],
      })
    }

    // As in "At stake: up to 1 point for 142 and 2 points for 5."
    for at, word in words {
      if word == "for" and line.contains("At stake: up to") {
        disputes[disputes.size - 1].stakes.push((words[at + 1], number(words[at - 2])))
      }
    }
  }

  disputes
}

fn read_row(line: Str, races: [Int]) -> Row {
  words = line.words().list()
  expect words.size == 4 + races.size and words[2] == "Boat{words[1]}"
  Row {
    rank: read_bounds(words[0]),
    sail: words[1],
    total: read_bounds(words[3]),
    cells: List.filled_by(races.size, at => read_cell(words[4 + at], races[at])),
  }
}

// As in "3", "(2-4)", "3/DNF", "DNF" or "DSQ".
fn read_cell(word: Str, race_number: Int) -> Cell {
  inside = word.trim_prefix("(").trim_suffix(")")
  Cell {
    race_number,
    places: if inside is "DNF" | "DSQ" { none } else { read_bounds(inside.trim_suffix("/DNF")) },
    may_not_finish: inside.ends_with("DNF"),
    is_disqualified: inside == "DSQ",
    is_dropped: inside != word,
  }
}

// As in "Race 2: 142 [357? 8] 5".
fn read_order(line: Str) -> OrderLine {
  words = line.words().list()
  var groups = List<Group>(), is_in_brackets = false
  for word in words[2..] {
    if not is_in_brackets {
      is_in_brackets = word.starts_with("[")
      groups.push(Group { sails: [], unsure: [], is_disputed: is_in_brackets })
    }

    edit group = groups[groups.size - 1]
    marked = word.trim_prefix("[").trim_suffix("]")
    group.sails.push(marked.trim_suffix("?"))
    if marked.ends_with("?") { group.unsure.push(marked.trim_suffix("?")) }
    if word.ends_with("]") { is_in_brackets = false }
  }

  OrderLine { race_number: number(words[1].trim_suffix(":")), groups }
}
