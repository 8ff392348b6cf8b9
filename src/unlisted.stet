// Finds the boats that both volunteers saw, but that aren't on the entry list.

import ./input { Entrant, Sheet, Written, line_on }
import ./numbers { could_mean, fits }

// One line has the number, the other has it too or a shortening of it, and neither fits an entrant.
pub spec fn is_on_both(a: [Written], b: [Written], entrants: [Entrant], number: Text) -> Bool {
  opaque
  is_echoed(a, b, entrants, number) or is_echoed(b, a, entrants, number)
}

spec fn is_echoed(line: [Written], other: [Written], entrants: [Entrant], number: Text) -> Bool {
  any long in line {
    any short in other {
      fits_nobody(long, entrants)
        and fits_nobody(short, entrants)
        and is_longer_form(long, short, number)
    }
  }
}

spec fn fits_nobody(written: Written, entrants: [Entrant]) -> Bool {
  opaque
  every entrant in entrants { not could_mean(written, entrant.sail) }
}

spec fn is_longer_form(long: Written, short: Written, number: Text) -> Bool {
  opaque
  (long is :number(full) | :whole(full) and full == number)
    and short is :number(part) | :whole(part)
    and part.size <= number.size
    and (could_mean(short, number) or could_mean(long, part))
}

// Gives each number's races, in the order of its first race and then alphabetically. It goes by the
// sheets alone, so that a ruling that strikes out a race can't hide a boat.
pub fn find(a: Sheet, b: Sheet, entrants: [Entrant]) -> Map<Text, List<Int>> {
  claim every number: Text {
    every race_number: Int {
      has_race(result, number, race_number)
        == is_on_both(line_on(a, race_number), line_on(b, race_number), entrants, number)
    }
  }

  race_numbers = a.races.keys().sorted()
  var found = Map<Text, List<Int>>()
  for done, current in race_numbers {
    invariant every number: Text {
      every race_number: Int {
        has_race(found, number, race_number)
          == (race_numbers[..done].has(race_number)
            and is_on_both(line_on(a, race_number), line_on(b, race_number), entrants, number))
      }
    }

    add_race(edit found, current, on_both(a.line(current), b.line(current), entrants))
  }

  found
}

pub spec fn has_race(found: Map<Text, List<Int>>, number: Text, race_number: Int) -> Bool {
  found.get(number) is some(race_numbers) and race_numbers.has(race_number)
}

fn add_race(edit found: Map<Text, List<Int>>, added: Int, shared: [Text]) {
  claim every number: Text {
    every race_number: Int {
      has_race(found, number, race_number)
        == (has_race(old found, number, race_number)
          or (race_number == added and shared.has(number)))
    }
  }

  for done, each in shared {
    invariant every number: Text {
      every race_number: Int {
        has_race(found, number, race_number)
          == (has_race(old found, number, race_number)
            or (race_number == added and shared[..done].has(number)))
      }
    }

    found.get_or_insert(each, []).push_unique(added)
  }
}

fn on_both(a: [Written], b: [Written], entrants: [Entrant]) -> List<Text> {
  claim every number: Text { result.has(number) == is_on_both(a, b, entrants, number) }

  on_a = unknown_numbers(a, entrants)
  on_b = unknown_numbers(b, entrants)
  (echoed(on_a, on_b) + echoed(on_b, on_a)).sorted()
}

fn unknown_numbers(line: [Written], entrants: [Entrant]) -> List<Written> {
  claim every written: Written {
    result.has(written) == (line.has(written) and fits_nobody(written, entrants))
  }

  line.filter(written => not entrants.any(entrant => fits(written, entrant.sail)))
}

// The numbers on a line that the other line has too, in full or in short.
fn echoed(line: [Written], other: [Written]) -> List<Text> {
  claim every number: Text {
    result.has(number) == any long in line {
      any short in other { is_longer_form(long, short, number) }
    }
  }

  line.flat_map(long => other.filter_map(short => longer_form(long, short)))
}

// Gives the first number, if the second could be the same boat's and is no longer.
fn longer_form(long: Written, short: Written) -> Text? {
  claim every number: Text { (result == number) == is_longer_form(long, short, number) }

  full = try long.as_number()
  part = try short.as_number()
  if part.size <= full.size and (fits(short, full) or fits(long, part)) { full } else { none }
}
