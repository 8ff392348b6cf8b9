// The command line. The tests of what the command prints are in end_to_end/.

import server/scenarios { CommandResult, run_command, write_file }
import ./end_to_end/command { refusal, run_day, three_boats, with_day }

test "a wrong command line or an unreadable file exits with 2" with scenarios {
  with_day(three_boats, "1: 42", "1: 42", () => {
    expect run_command("entries.txt ann.txt cat") == refusal(2, "cat: no such file or folder")
    expect run_command("entries.txt ann.txt ./ann.txt")
      == refusal(2, "the two sheets are the same file")
    expect run_command("entries.txt ann.txt").exit_code == 2
    expect run_day("--prizes 0").exit_code == 2
    expect run_day("--prizes 9223372036854775807").exit_code == 0
  })
}

test "sheets with the same name are told apart by their folders" with scenarios {
  with_day(three_boats, "1: 42 57", "", () => {
    write_file("later/ann.txt", "1: 57 42")
    expect run_command("entries.txt ann.txt later/ann.txt").stdout
      .contains("   later/ann.txt:  57 42\n")
  })
}

test "sheets that are named alike keep their folders all through the report" with scenarios {
  with_day("7 Wren\r17 Gull\rk5 Tern\r", "", "", () => {
    write_file("north/sheet.txt", "Race 1: K5, 7\r\n")
    write_file("south/sheet.txt", "1: 5 17\n")
    run = run_command("entries.txt north/sheet.txt south/sheet.txt --prizes 1 --prizes 2")
    expect run == CommandResult {
      stdout: """
        PRIZES
        1st  settled  K5 Tern (1 point)
        2nd  open     7 Wren (2-4 points) or 17 Gull (2-4 points)

        SETTLE THESE FIRST
        1. Race 1, places 2-3: could change 2nd prize
           north/sheet.txt:  7
           south/sheet.txt:  17
           7 on north/sheet.txt could be 7 or 17 (write =7 for boat 7).
           Only south/sheet.txt names 17.
           1-2 boats finished here.
           At stake: up to 2 points for 7 and 2 points for 17.

        Correct the sheets as you settle each one, and run this again.

        SERIES
        Rank  Sail  Boat  Total  R1
        1     K5    Tern  1      1
        2-3   7     Wren  2-4    2-3/DNF
        2-3   17    Gull  2-4    2-3/DNF
        DNF (did not finish) scores 4. With only one race, nothing is dropped.

        FINISHING ORDERS
        Race 1: K5 [7? 17?]
        Boats in [ ] are disputed, and one with a ? may not have finished.

        """,
    }
  })
}

test "a second --prizes counts, and a file may be called --rulings" with scenarios {
  with_day(three_boats, "1: 142 8\n", "1: 142 8\n", () => {
    write_file("--rulings", "1: 142 8\n")
    write_file("none", "")
    expect run_command("--prizes 1 --prizes 2 --rulings none -- entries.txt ann.txt --rulings")
      == CommandResult { stdout: run_day("--prizes 2").stdout }
  })
}

test "a second --rulings is refused" with scenarios {
  with_day("11\n22\n33\n", "1: 11 22 33\n2: 11 22 33\n", "1: 11 22 33\n2: 11 22 33\n", () => {
    write_file("morning.txt", "1: 11 DSQ\n")
    write_file("afternoon.txt", "2: 11 DSQ\n")
    run = run_day("--rulings morning.txt --rulings afternoon.txt")
    expect run.exit_code == 2 and run.stdout == ""
    expect run.stderr.contains(
      "--rulings can be given only once, so put all the rulings in one file"
    )
  })
}

// One use of --rulings, for a file that disqualifies the winner of one race.
type RulingsOption { is_for_race_1: Bool, is_joined: Bool, comes_first: Bool }
type RulingsOptions = List<RulingsOption> where it.size <= 3

test "no file of rulings is passed over, however it's named" (given: RulingsOptions)
    with scenarios {
  with_day(three_boats, "1: 142 8\n2: 142 8\n", "1: 142 8\n2: 142 8\n", () => {
    var arguments = "entries.txt ann.txt --prizes 2 bob.txt", applied = ""
    for each in given {
      race_number = if each.is_for_race_1 { 1 } else { 2 }
      write_file("race{race_number}", "{race_number}: 142 DSQ\n")
      option = "--rulings{if each.is_joined { "=" } else { " " }}race{race_number}"
      arguments = if each.comes_first { "{option} {arguments}" } else { "{arguments} {option}" }
      applied.add("Race {race_number}: 142 is disqualified.\n")
    }

    run = run_command(arguments)
    if given.size > 1 {
      expect run.exit_code == 2 and run.stdout == ""
    } else {
      expect run.exit_code == 0 and (run.stdout.cut_text("RULINGS\n").1 else "") == applied
    }
  })
}
