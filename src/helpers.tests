import ./bunches { Lines }
import ./day { Day, Volunteer }
import ./input { Entrant }
import ./numbers { Reading }
import ./places { Race }

// Makes an entry list from sail numbers with spaces between them.
pub fn fleet(sails: Str) -> List<Entrant> { input.parse_entrants(sails.replace(" ", "\n")) }

pub fn readings_of(entrants: [Entrant], line: Str) -> List<Reading> {
  written = input.parse_sheet("1: {line}").races.get(1) else panic("the sheet has race 1")
  numbers.read_line(written, entrants)
}

pub fn lines_of(entrants: [Entrant], a: Str, b: Str) -> Lines {
  Lines { a: readings_of(entrants, a), b: readings_of(entrants, b) }
}

// Each race is its line on both sheets, or "line on a | line on b".
pub fn races_of(entrants: [Entrant], races: [Str]) -> List<Race> {
  races.map(lines => {
    (a, b) = lines.cut('|')
    places.merge(lines_of(entrants, a, b else a), entrants.size)
  })
}

// A day with three prizes and no rulings, from the sheets of two volunteers called ann and bob.
pub fn day_of(sails: Str, anns_sheet: Str, bobs_sheet: Str) -> Day {
  ann = Volunteer { name: "ann", sheet: input.parse_sheet(anns_sheet) }
  bob = Volunteer { name: "bob", sheet: input.parse_sheet(bobs_sheet) }
  Day(fleet(sails), ann, bob, 3)
}

pub fn one_race(sails: Str, a: Str, b: Str) -> Day { day_of(sails, "1: {a}", "1: {b}") }

// A small fleet in which many shortened numbers fit several boats.
pub const alike = "7 17 142 242 5 6"

pub table Word | typed: Str {
  seven        | "7"
  whole_seven  | "=7"
  seventeen    | "17"
  one_42       | "142"
  two_42       | "242"
  short_42     | "42"
  five         | "5"
  six          | "6"
  stray        | "99"
}

pub type Words = List<Word> where it.size <= 8

pub fn line_of(words: [Word]) -> Text { words.map(word => word.typed).join(" ") }
