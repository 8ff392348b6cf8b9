// A day's racing, worked out from the entry list and the two sheets.

import ./bunches { Lines }
import ./input { Entrant, Sheet, Written }
import ./numbers
import ./places { Race }
import ./series { Series }

pub data Volunteer { name: Text, sheet: Sheet }

// A race that's missing from a sheet is one in which the volunteer noted no boats.
pub fn Volunteer.line(self, race_number: Int) -> List<Written> {
  @sheet.races.get(race_number) else []
}

pub data Day {
  entrants: List<Entrant>,
  a: Volunteer,
  b: Volunteer,
  race_numbers: List<Int>,  // For each of the races.
  races: List<Race>,
  series: Series,
}

pub fn Day.new(entrants: [Entrant], a: Volunteer, b: Volunteer, prize_count: Size) -> Day {
  // Sheets are often numbered in advance, so a race with no boats on either hasn't been sailed.
  race_numbers = Set.of(a.sheet.races.keys() + b.sheet.races.keys())
    .keys()
    .filter(number => not (a.line(number).is_empty() and b.line(number).is_empty()))
    .sorted()
  races = race_numbers.map(number => {
    lines = Lines {
      a: numbers.read_line(a.line(number), entrants),
      b: numbers.read_line(b.line(number), entrants),
    }

    places.merge(lines, entrants.size)
  })

  Day {
    entrants,
    a,
    b,
    race_numbers,
    races,
    series: series.score(races, entrants.size, prize_count),
  }
}
