// Reads the entry list, the volunteers' sheets and the race officer's rulings, as they were typed.

import ./numbers { Boat }

pub data Entrant { sail: Text, name: Text }

// What a volunteer wrote for one boat.
pub type Written =
  | number(Text)  // A sail number, or the end of one.
  | whole(Text)   // "=7", which is boat 7 and not the end of 17.
  | unreadable    // "?"

pub fn Written.as_typed(self) -> Text {
  match self {
    :number(number) => number
    :whole(number) => "={number}"
    :unreadable => "?"
  }
}

pub fn Written.as_number(self) -> Str? {
  match self {
    :number(number) | :whole(number) => number
    :unreadable => none
  }
}

// Each race's finishing order, by the race's number.
pub data Sheet { races: Map<Int, List<Written>> }

// A race that's missing from a sheet is one in which the volunteer noted no boats.
pub fn Sheet.line(self, race_number: Int) -> List<Written> { @races.get(race_number) else [] }

pub spec fn line_on(sheet: Sheet, race_number: Int) -> [Written] {
  sheet.races.get(race_number) else []
}

// Of one dispute's boats, just these finished, in this order.
pub data Settlement { line: Int, race_number: Int, finished: List<Boat>, unfinished: List<Boat> }

pub data Disqualification { line: Int, race_number: Int, boat: Boat }

pub data Rulings {
  settlements: List<Settlement> = [],
  disqualifications: List<Disqualification> = [],
}

pub fn Rulings.is_empty(self) -> Bool { @settlements.is_empty() and @disqualifications.is_empty() }

pub data Mistake { line: Int, problem: Problem }

pub type Problem =
  | not_a_sail_number(Text)
  | entered_twice(Text)
  | hash_before_digit
  | no_race_number
  | looks_like_time(Text)
  | race_twice(Int)
  | not_entered(Text)
  | stray_dnf
  | stray_dsq

pub fn Problem.message(self) -> Text {
  match self {
    :not_a_sail_number(word) =>
      "\"{word}\" isn't a sail number, which is digits and perhaps letters, as in 142 or K42"
    :entered_twice(sail) => "{sail} is already on the entry list"
    :hash_before_digit =>
      "a # straight before a digit would hide the rest of the line. Remove the #, or put a space "
        + "after it for a comment."
    :no_race_number => "expected a race's number and a colon, as in \"1: 142 57 8\""
    :looks_like_time(time) =>
      "{time} looks like a time. Remove it, or if it's a race with one finisher, type it with a "
        + "space, as in \"13: 30\"."
    :race_twice(race_number) => "race {race_number} is already on this sheet"
    :not_entered(sail) => "{sail} isn't on the entry list, and a ruling needs whole sail numbers"
    :stray_dnf => "DNF goes after a boat's number, as in \"4: 93 DNF\""
    :stray_dsq => "a disqualification is one boat on a line of its own, as in \"2: 142 DSQ\""
  }
}

const separators = ascii_set(" \t,")

// Reads lines such as "142 Kestrel". The name is optional.
pub fn parse_entrants(text: Str) -> List<Entrant> {
  var entrants = List<Entrant>(), sails = Set<Text>()
  for_each_line(text, (content, line) => {
    sail_end = content.find_in(separators) else content.size
    sail = parse_sail(content[..sail_end], line)
    if not sails.add(sail) { fail Mistake { line, problem: :entered_twice(sail) } }
    entrants.push(Entrant { sail, name: content[sail_end..].trim_chars(separators) })
  })

  entrants
}

// Reads lines such as "1: 142 57 8" or "Race 1: 142, 57, 8".
pub fn parse_sheet(text: Str) -> Sheet {
  var races = Map<Int, List<Written>>()
  for_each_line(text, (content, line) => {
    if looks_like_time(content) { fail Mistake { line, problem: :looks_like_time(content) } }

    (race_number, words) = parse_race_line(content, line)
    if races.has(race_number) { fail Mistake { line, problem: :race_twice(race_number) } }
    races[race_number] = words.map(word => parse_written(word, line))
  })

  Sheet { races }
}

// Reads lines such as "3: 357 142", "5: 242, 142 DNF" or "2: 142 DSQ". Whether the sheets allow
// them is left to the module `rulings`.
pub fn parse_rulings(text: Str, entrants: [Entrant]) -> Rulings {
  var rulings = Rulings {}
  for_each_line(text, (content, line) => {
    (race_number, words) = parse_race_line(content, line)
    if words.any(is_dsq) {
      rulings.disqualifications.push(parse_disqualification(words, race_number, line, entrants))
    } else {
      rulings.settlements.push(parse_settlement(words, race_number, line, entrants))
    }
  })

  rulings
}

fn parse_settlement(words: [Str], race_number: Int, line: Int, entrants: [Entrant]) -> Settlement {
  var settlement = Settlement { line, race_number, finished: [], unfinished: [] }
  var rest = words
  while rest.first() is some(word) {
    if is_dnf(word) { fail Mistake { line, problem: :stray_dnf } }
    boat = parse_boat(word, line, entrants)
    if rest.get(1) is some(next) and is_dnf(next) {
      settlement.unfinished.push(boat)
      rest = rest[2..]
    } else {
      settlement.finished.push(boat)
      rest = rest[1..]
    }
  }

  settlement
}

fn parse_disqualification(
  words: [Str],
  race_number: Int,
  line: Int,
  entrants: [Entrant],
) -> Disqualification {
  if words.size != 2 or is_dsq(words[0]) { fail Mistake { line, problem: :stray_dsq } }
  Disqualification { line, race_number, boat: parse_boat(words[0], line, entrants) }
}

fn is_dnf(word: Str) -> Bool { word.equals_no_case_ascii("DNF") }

fn is_dsq(word: Str) -> Bool { word.equals_no_case_ascii("DSQ") }

// A ruling's numbers are whole, with or without the "=" that says so on a sheet.
fn parse_boat(word: Str, line: Int, entrants: [Entrant]) -> Boat {
  sail = parse_sail(word.trim_prefix("="), line)
  entrants.find_where(entrant => entrant.sail == sail)
    else fail Mistake { line, problem: :not_entered(sail) }
}

// Gives the race's number, and the words after its colon.
fn parse_race_line(content: Str, line: Int) -> (Int, List<Str>) {
  (label, some(order)) = content.cut(':') else fail Mistake { line, problem: :no_race_number }
  race_number = parse_race_number(label) else fail Mistake { line, problem: :no_race_number }
  (race_number, order.split_in(separators).filter(word => not word.is_empty()))
}

// Passes on each line that has more than a comment, with its number. It takes them one at a time,
// so that the mistake that's reported is the first in the file.
fn for_each_line(text: Str, parse: fn(Str, Int) fails Mistake) {
  // Some spreadsheets end each line with a carriage return alone.
  with_line_feeds = text.replace("\r\n", "\n").replace("\r", "\n")
  for index, typed in with_line_feeds.lines() {
    line = index + 1
    content = without_comment(typed, line)
    if not content.is_empty() { parse(content, line) }
  }
}

// "#22" is more likely a sail number than a comment.
fn without_comment(typed: Str, line: Int) -> Str {
  (content, comment) = typed.cut('#')
  if comment?.get(0) is some(first) and first.is_digit() {
    fail Mistake { line, problem: :hash_before_digit }
  }

  content.trim()
}

// As in "9:05" or "13:30".
fn looks_like_time(content: Str) -> Bool {
  (hours, some(minutes)) = content.cut(':') else return false
  1 <= hours.size <= 2 and minutes.size == 2 and (hours + minutes).bytes.all(b => b.is_digit())
}

fn parse_race_number(label: Str) -> Int? {
  lower = label.lower_ascii()
  Int.of(try lower.trim_prefix("race").trim().parse_digits(10))
}

fn parse_written(word: Str, line: Int) -> Written {
  if word == "?" { return :unreadable }
  if word.strip_prefix("=") is some(sail) { return :whole(parse_sail(sail, line)) }
  :number(parse_sail(word, line))
}

// Asking for a digit catches "GBR 142" and "DNF", which would otherwise pass for boats.
fn parse_sail(word: Str, line: Int) -> Text {
  is_sail = word.bytes.all(b => b.is_digit() or b.is_letter()) and word.bytes.any(b => b.is_digit())
  if not is_sail { fail Mistake { line, problem: :not_a_sail_number(word) } }
  word.upper_ascii()
}
