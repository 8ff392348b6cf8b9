test "an entry is a sail number and perhaps a name" {
  expect parse_entrants("# Sunday\r\n142 Kestrel\r\n\r\n k7,\tSea Änne # late\r\n08") == [
    Entrant { sail: "142", name: "Kestrel" },
    Entrant { sail: "K7", name: "Sea Änne" },
    Entrant { sail: "08", name: "" },
  ]
}

test "an entry list with carriage returns alone has all its boats" {
  expect parse_entrants("142 Kestrel\r357 Tern\r").map(entrant => entrant.sail) == ["142", "357"]
}

test "a mistake in the entry list gives its line" {
  expect parse_entrants("k7 Tern\n\nK7 Gull") fails Mistake {
    line: 3,
    problem: :entered_twice("K7"),
  }

  expect parse_entrants("GBR 142") fails Mistake { line: 1, problem: :not_a_sail_number("GBR") }
}

test "a sheet has a line for each race" {
  sheet = parse_sheet("\u{feff}2: 142 =7 ? k9\n# lunch\nRace 1 : 57,8 , 3 # close\n3:\n")
  expect sheet.races.keys() == [2, 1, 3]
  expect sheet.races.get(2) == [:number("142"), :whole("7"), :unreadable, :number("K9")]
  expect sheet.races.get(1) == [:number("57"), :number("8"), :number("3")]
  expect sheet.races.get(3) == []
}

test "a mistake on a sheet gives its line" {
  expect parse_sheet("1: 5\n01: 6") fails Mistake { line: 2, problem: :race_twice(1) }
  expect parse_sheet("1: 5 DNF") fails Mistake { line: 1, problem: :not_a_sail_number("DNF") }
  expect parse_sheet("1: 5 =") fails Mistake { line: 1, problem: :not_a_sail_number("") }
  expect parse_sheet("1: 5/6") fails Mistake { line: 1, problem: :not_a_sail_number("5/6") }

  line = each("142 57", ": 142", "-1: 142", "one: 142", "9223372036854775808: 142")
  expect parse_sheet(line) fails Mistake { line: 1, problem: :no_race_number }
}

fn rulings_in(text: Str) -> Rulings { parse_rulings(text, parse_entrants("17\n7\nK6\n142")) }

test "a ruling has whole numbers, and a race may have several" {
  expect rulings_in("\u{feff}3: 7 =17 # agreed\r\rRace 1: 142 dnf, k6, 7 DNF\n3: 142").settlements
    == [
      Settlement { line: 1, race_number: 3, finished: [1, 0], unfinished: [] },
      Settlement { line: 3, race_number: 1, finished: [2], unfinished: [3, 1] },
      Settlement { line: 4, race_number: 3, finished: [3], unfinished: [] },
    ]
}

test "a mistyped ruling gives its line" {
  expect rulings_in("1: 7\n1: 42") fails Mistake { line: 2, problem: :not_entered("42") }
  expect rulings_in("1: 07") fails Mistake { line: 1, problem: :not_entered("07") }
  expect rulings_in("1: ?") fails Mistake { line: 1, problem: :not_a_sail_number("?") }
  expect rulings_in("7 17") fails Mistake { line: 1, problem: :no_race_number }

  line = each("1: DNF", "1: DNF 7", "1: 17 7 DNF DNF")
  expect rulings_in(line) fails Mistake { line: 1, problem: :stray_dnf }
}

test "a disqualification is one boat on a line of its own" {
  expect rulings_in("2: 7 DSQ\n2: 17 7\nRace 1: k6, dsq").disqualifications == [
    Disqualification { line: 1, race_number: 2, boat: 1 },
    Disqualification { line: 3, race_number: 1, boat: 2 },
  ]

  line = each("1: DSQ", "1: DSQ 7", "1: 17 7 DSQ", "1: 7 DSQ, 17 DSQ", "1: 7 DNF DSQ")
  expect rulings_in(line) fails Mistake { line: 1, problem: :stray_dsq }
}

table Ending | text: Str {
  lf         | "\n"
  cr_lf      | "\r\n"
  cr         | "\r"
}

type TypedLine { has_comment: Bool, ending: Ending }

test "each line is read and counted, however it ends" (lines: List<TypedLine>) {
  var entries = "", sheet = ""
  for at, line in lines {
    end = if line.has_comment { " # late{line.ending.text}" } else { line.ending.text }
    entries.add("{at} Tern{end}")
    sheet.add("{at}: 5{end}")
  }

  expect parse_entrants(entries)
    == List.filled_by(lines.size, at => Entrant { sail: "{at}", name: "Tern" })
  expect parse_sheet(sheet).races.keys() == List.filled_by(lines.size, at => at)
  expect parse_sheet("{sheet}oops") fails Mistake { line: lines.size + 1, problem: :no_race_number }
}

// How many boats are read from a file, or the line at which it's refused.
type Outcome = boats(Int) | refused(Int)

table File   | first_line: Str | second_line: Str {
  entry_list | "17"            | "7 Tern"
  sheet      | "1: 17"         | "2: 7 142"
  rulings    | "1: 17"         | "2: 7 142"
}

fn File.read(self, line: Str) -> Outcome {
  text = "{@first_line}\n{line}\n"
  count = match self {
    :entry_list => parse_entrants(text).size
    :sheet => parse_sheet(text).races.values().sum(order => order.size)
    :rulings => rulings_in(text).settlements.sum(settlement => settlement.finished.size)
  } catch Mistake(mistake) {
    return :refused(mistake.line)
  }

  :boats(count)
}

type Digit = Int where 0 <= it <= 9

test "a # anywhere on a line is refused before a digit, and is otherwise a comment" (
  file: File,
  position: u8,
  digit: Digit,
  rest: Text,
) {
  before = file.second_line[..Int(position) % (file.second_line.size + 1)]
  after = "{digit}{rest.replace("\n", "").replace("\r", "")}"
  expect file.read("{before}#{after}") == :refused(2)
  for start in [" ", "\t", "#", "K", " race #"] {
    expect file.read("{before}#{start}{after}") == file.read(before)
  }

  expect file.read("{before}#") == file.read(before)
}

test "of two mistakes in a file, the first is reported" {
  file = each(File.all)
  expect file.read("oops\n#7") == :refused(2)
  expect file.read("#7\noops") == :refused(2)
}

test "no time of day is read as a race, and each can be typed as one" {
  for hour in 0..=24 {
    for minute in 0..60 {
      minutes = minute.zero_pad(2)
      for time in ["{hour}:{minutes}", "{hour.zero_pad(2)}:{minutes}"] {
        for line in [time, " \t{time} ", "{time}# start", "{time} # lunch"] {
          expect File.sheet.read(line) == :refused(2)
        }
      }

      expect parse_sheet("{hour}: {minutes}").races.get(hour) == [:number(minutes)]
    }
  }
}

test "a line that's only close to a time is still a race, and so is any ruling" {
  line = each("2:7", "2:142", "123:42", "2 :42", "2:\t42", "2:K6", "2:=7", "2:42,", "Race 2:42")
  expect File.sheet.read(line) == :boats(2)
  expect File.sheet.read("2:42 7") == :boats(3)
  expect File.rulings.read("2:17") == :boats(2)
}

test "any text is read or refused, without a panic" (text: Text) {
  _ = parse_entrants(text) catch Mistake(_) {}
  _ = parse_sheet(text) catch Mistake(_) {}
  _ = parse_sheet("1: {text}") catch Mistake(_) {}
  _ = rulings_in(text) catch Mistake(_) {}
  _ = rulings_in("1: 7 {text}") catch Mistake(_) {}
}
