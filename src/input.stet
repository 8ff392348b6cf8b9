// Reads the entry list and the volunteers' sheets, as they were typed.

pub data Entrant { sail: Text, name: Text }

// What a volunteer wrote for one boat.
pub type Written =
  | number(Text)  // A sail number, or the end of one.
  | whole(Text)   // "=7", which is boat 7 and not the end of 17.
  | unreadable    // "?"

pub fn Written.as_typed(self) -> Text {
  match self {
    :number(number) => number
    :whole(number) => "={number}"
    :unreadable => "?"
  }
}

// Each race's finishing order, by the race's number.
pub data Sheet { races: Map<Int, List<Written>> }

pub data Mistake { line: Int, problem: Problem }

pub type Problem = not_a_sail_number(Text) | entered_twice(Text) | no_race_number | race_twice(Int)

pub fn Problem.message(self) -> Text {
  match self {
    :not_a_sail_number(word) =>
      "\"{word}\" isn't a sail number, which is digits and perhaps letters, as in 142 or K42"
    :entered_twice(sail) => "{sail} is already on the entry list"
    :no_race_number => "expected a race's number and a colon, as in \"1: 142 57 8\""
    :race_twice(race) => "race {race} is already on this sheet"
  }
}

const separators = ascii_set(" \t,")

// Reads lines such as "142 Kestrel". The name is optional.
pub fn parse_entrants(text: Str) -> List<Entrant> {
  var entrants = List<Entrant>(), sails = Set<Text>()
  for index, typed in lines_of(text) {
    line = index + 1
    content = without_comment(typed)
    if content.is_empty() { continue }

    sail_end = content.find_in(separators) else content.size
    sail = parse_sail(content[..sail_end], line)
    if not sails.add(sail) { fail Mistake { line, problem: :entered_twice(sail) } }
    entrants.push(Entrant { sail, name: content[sail_end..].trim_chars(separators) })
  }

  entrants
}

// Reads lines such as "1: 142 57 8" or "Race 1: 142, 57, 8".
pub fn parse_sheet(text: Str) -> Sheet {
  var races = Map<Int, List<Written>>()
  for index, typed in lines_of(text) {
    line = index + 1
    content = without_comment(typed)
    if content.is_empty() { continue }

    (label, some(order)) = content.cut(':') else fail Mistake { line, problem: :no_race_number }
    race = parse_race_number(label) else fail Mistake { line, problem: :no_race_number }
    if races.has(race) { fail Mistake { line, problem: :race_twice(race) } }

    words = order.split_in(separators).filter(word => not word.is_empty())
    races[race] = words.map(word => parse_written(word, line))
  }

  Sheet { races }
}

// Some spreadsheets end each line with a carriage return alone.
fn lines_of(text: Str) -> List<Text> {
  text.replace("\r\n", "\n").replace("\r", "\n").lines().map(line => "{line}")
}

fn without_comment(line: Str) -> Str { line.cut('#').0.trim() }

fn parse_race_number(label: Str) -> Int? {
  lower = label.lower_ascii()
  Int.of(try lower.trim_prefix("race").trim().parse_digits(10))
}

fn parse_written(word: Str, line: Int) -> Written {
  if word == "?" { return :unreadable }
  if word.strip_prefix("=") is some(sail) { return :whole(parse_sail(sail, line)) }
  :number(parse_sail(word, line))
}

// Asking for a digit catches "GBR 142" and "DNF", which would otherwise pass for boats.
fn parse_sail(word: Str, line: Int) -> Text {
  is_sail = word.bytes.all(b => b.is_digit() or b.is_letter()) and word.bytes.any(b => b.is_digit())
  if not is_sail { fail Mistake { line, problem: :not_a_sail_number(word) } }
  word.upper_ascii()
}
