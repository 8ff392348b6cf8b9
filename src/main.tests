// The command line. The tests of what the command prints are in end_to_end/.

import server/scenarios { CommandResult, run_command, write_file }
import ./end_to_end/command { refusal, run_day, three_boats, with_day }

test "a wrong command line or an unreadable file exits with 2" with scenarios {
  with_day(three_boats, "1: 42", "1: 42", () => {
    expect run_command("entries.txt ann.txt cat") == refusal(2, "cat: no such file or folder")
    expect run_command("entries.txt ann.txt ./ann.txt")
      == refusal(2, "the two sheets are the same file")
    expect run_command("entries.txt ann.txt").exit_code == 2
    expect run_day("--prizes 0").exit_code == 2
    expect run_day("--prizes 9223372036854775807").exit_code == 0
  })
}

test "sheets with the same name are told apart by their folders" with scenarios {
  with_day(three_boats, "1: 42 57", "", () => {
    write_file("later/ann.txt", "1: 57 42")
    expect run_command("entries.txt ann.txt later/ann.txt").stdout
      .contains("   later/ann.txt:  57 42\n")
  })
}

test "a second --prizes counts, and a file may be called --rulings" with scenarios {
  with_day(three_boats, "1: 142 8\n", "1: 142 8\n", () => {
    write_file("--rulings", "1: 142 8\n")
    write_file("none", "")
    expect run_command("--prizes 1 --prizes 2 --rulings none -- entries.txt ann.txt --rulings")
      == CommandResult { stdout: run_day("--prizes 2").stdout }
  })
}

test "a second --rulings is refused" with scenarios {
  with_day("11\n22\n33\n", "1: 11 22 33\n2: 11 22 33\n", "1: 11 22 33\n2: 11 22 33\n", () => {
    write_file("morning.txt", "1: 11 DSQ\n")
    write_file("afternoon.txt", "2: 11 DSQ\n")
    run = run_day("--rulings morning.txt --rulings afternoon.txt")
    expect run.exit_code == 2 and run.stdout == ""
    expect run.stderr.contains(
      "--rulings can be given only once, so put all the rulings in one file"
    )
  })
}

// One use of --rulings, for a file that disqualifies the winner of one race.
type RulingsOption { is_for_race_1: Bool, is_joined: Bool, comes_first: Bool }
type RulingsOptions = List<RulingsOption> where it.size <= 3

test "no file of rulings is passed over, however it's named" (given: RulingsOptions)
    with scenarios {
  with_day(three_boats, "1: 142 8\n2: 142 8\n", "1: 142 8\n2: 142 8\n", () => {
    var arguments = "entries.txt ann.txt --prizes 2 bob.txt", applied = ""
    for each in given {
      race = if each.is_for_race_1 { 1 } else { 2 }
      write_file("race{race}", "{race}: 142 DSQ\n")
      option = "--rulings{if each.is_joined { "=" } else { " " }}race{race}"
      arguments = if each.comes_first { "{option} {arguments}" } else { "{arguments} {option}" }
      applied.add("Race {race}: 142 is disqualified.\n")
    }

    run = run_command(arguments)
    if given.size > 1 {
      expect run.exit_code == 2 and run.stdout == ""
    } else {
      expect run.exit_code == 0 and (run.stdout.cut_text("RULINGS\n").1 else "") == applied
    }
  })
}
