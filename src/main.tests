// These tests run the real main on a simulated machine.
import server/scenarios { CommandResult, run_command, write_file }
import ./end_to_end/command {
  example_ann, example_bob, example_entries, refusal, run_day, run_with_rulings, three_boats,
  with_day,
}

test "a day without disputes" with scenarios {
  ann = "1: 42 57 8\n2: 42 8\n3:\n10: 57 42 8"
  bob = "10: 357 142 8\n2: 142 8\n1: 142 357 8"
  with_day(three_boats, ann, bob, () => {
    expect run_day("--prizes 2") == CommandResult {
      stdout: """
        PRIZES
        1st  settled  142 Kestrel (2 points)
        2nd  settled  357 Tern (3 points)

        No dispute can change the prizes.

        SERIES
        Rank  Sail  Boat     Total  R1   R2     R10
        1     142   Kestrel  2      1    1      (2)
        2     357   Tern     3      2    (DNF)  1
        3     8              5      (3)  2      3
        DNF (did not finish) scores 4. Each boat's worst race is dropped, and is in ( ) if it's known.

        FINISHING ORDERS
        Race 1: 142 357 8
        Race 2: 142 8
        Race 10: 357 142 8

        """,
    }
  })
}

test "open and tied prizes name the boats" with scenarios {
  with_day(three_boats, "1: 42 57 8", "1: 57 42 8", () => {
    report = run_day().stdout
    expect report.contains("1st  open     142 Kestrel (1-2 points) or 357 Tern (1-2 points)\n")
    expect report.contains("3rd  settled  8 (3 points)\n")
    expect report.contains("With only one race, nothing is dropped.")
  })
}

test "disputes are numbered in the order in which to settle them" with scenarios {
  with_day(three_boats, "1: 42 57 8\n2: 42 57 8\n3: 8", "1: 42 57\n2: 57 42 8\n3: 8", () => {
    expect run_day("--prizes 1").stdout.contains("""
      SETTLE THESE FIRST
      1. Race 2, places 1-2: could change 1st prize
         ann.txt:  42 57
         bob.txt:  57 42
         The order of 142 and 357 isn't agreed.
         At stake: up to 1 point for 142 and 1 point for 357.

      Correct the sheets as you settle each one, and run this again.

      THESE CAN'T CHANGE THE PRIZES
      2. Race 1, place 3
         ann.txt:  8
         bob.txt:  (nothing)
         Only ann.txt names 8.
      """)
  })
}

test "the merged orders mark what's disputed" with scenarios {
  ann = "1: 8 57 42\n2: 42 57 8\n3: 8 99 42 57"
  bob = "1: 57 42 8\n2: 42 8\n3: 8 42 57"
  with_day(three_boats, ann, bob, () => {
    expect run_day().stdout.ends_with("""
      FINISHING ORDERS
      Race 1: [357 8 142]
      Race 2: 142 [357?] 8
      Race 3: 8 142 357
         99 on ann.txt is left out, as the line has every entrant without it.
      Boats in [ ] are disputed, and one with a ? may not have finished.

      """)
  })
}

test "sheets with the same name are told apart by their folders" with scenarios {
  with_day(three_boats, "1: 42 57", "", () => {
    write_file("later/ann.txt", "1: 57 42")
    expect run_command("entries.txt ann.txt later/ann.txt").stdout
      .contains("   later/ann.txt:  57 42\n")
  })
}

// With race 4, Kestrel has to count its DNF and Tern wins. Without it, Kestrel wins.
test "a prize isn't settled if striking out a race on one sheet would change it" with scenarios {
  agreed = "1: 142 357 61\n2: 61 357\n3: 142 357 61\n"
  with_day("142 Kestrel\n357 Tern\n8\n61\n", "{agreed}4: 8", agreed, () => {
    report = run_day("--prizes 1").stdout
    expect report.contains("1st  open  142 Kestrel (2-7 points), 357 Tern (4-6 points) or 61 (4-7")
    expect report.contains("SETTLE THESE FIRST\n1. Race 4, place 1: could change 1st prize\n")

    write_file("ann.txt", agreed)
    expect run_day("--prizes 1").stdout.contains("1st  settled  142 Kestrel (2 points)")
  })
}

test "a mistake in a file exits with 1, and says where it is" with scenarios {
  with_day(three_boats, "1: 42", "1: 42\n1: 8", () => {
    expect run_day() == refusal(1, "bob.txt: line 2: race 1 is already on this sheet")

    write_file("twice", "8\n8")
    expect run_command("twice ann.txt bob.txt")
      == refusal(1, "twice: line 2: 8 is already on the entry list")

    write_file("empty", "")
    write_file("blank", "1:\n2:")
    expect run_command("empty ann.txt bob.txt") == refusal(1, "empty: no boats are entered")
    expect run_command("entries.txt empty blank")
      == refusal(1, "neither sheet has a race with a boat in it")
  })
}

test "a wrong command line or an unreadable file exits with 2" with scenarios {
  with_day(three_boats, "1: 42", "1: 42", () => {
    expect run_command("entries.txt ann.txt cat") == refusal(2, "cat: no such file or folder")
    expect run_command("entries.txt ann.txt ./ann.txt")
      == refusal(2, "the two sheets are the same file")
    expect run_command("entries.txt ann.txt").exit_code == 2
    expect run_day("--prizes 0").exit_code == 2
    expect run_day("--prizes 9223372036854775807").exit_code == 0
  })
}

test "the example in README.md" with scenarios {
  with_day(example_entries, example_ann, example_bob, () => {
    expect run_day().stdout.starts_with("""
      PRIZES
      1st  open     357 Tern (6 points) or 142 Kestrel (6-7 points)
      2nd  open     357 Tern (6 points) or 142 Kestrel (6-7 points)
      3rd  settled  8 Puffin (10 points)

      SETTLE THESE FIRST
      1. Race 3, places 2-3: could change 1st or 2nd prize
         ann.txt:  57 142
         bob.txt:  142 357
         The order of 357 and 142 isn't agreed.
         At stake: up to 1 point for 142.
      """)
  })
}

test "a refused ruling exits with 1, and a file that can't be read with 2" with scenarios {
  overrule = "To overrule both volunteers, correct the sheets."
  with_day("11\n22\n33\n44\n", "1: 33 11 22 44\n", "1: 11 22 33 44\n", () => {
    expect run_with_rulings("# Race 1\n1: 22 11 33\n")
      == refusal(1, "rulings.txt: line 2: both sheets have 11 ahead of 22. {overrule}")
  })

  with_day("11\n22\n33\n44\n", "1: 11 ? 33\n", "1: 11 33\n", () => {
    expect run_with_rulings("1: 22 44\n") == refusal(
      1,
      "rulings.txt: line 1: the sheets have 0-1 boats finishing in this dispute. {overrule}",
    )
  })

  with_day(example_entries, example_ann, example_bob, () => {
    expect run_with_rulings("3: 357 142\n5: 42\n") == refusal(
      1,
      "rulings.txt: line 2: 42 isn't on the entry list, and a ruling needs whole sail numbers",
    )

    expect run_day("--rulings lost") == refusal(2, "lost: no such file or folder")
  })
}

test "a sail number that's typed with a # is refused in every file" with scenarios {
  advice = "a # straight before a digit would hide the rest of the line. Remove the #, or put a "
    + "space after it for a comment."
  sheet = "1: 11 22 33\n2: #22 #11 #33\n"
  with_day("11\n22\n33\n", sheet, sheet, () => {
    expect run_day() == refusal(1, "ann.txt: line 2: {advice}")
  })

  with_day("11\n22\n#33 Tern\n", "1: 11 22 33\n", "1: 11 22 33\n", () => {
    expect run_day() == refusal(1, "entries.txt: line 3: {advice}")

    write_file("entries.txt", "11\n22\n33\n")
    expect run_with_rulings("#1: 11 DSQ\n") == refusal(1, "rulings.txt: line 1: {advice}")
    expect run_with_rulings("# race #2 was restarted\n").exit_code == 0
  })
}

test "a second --rulings is refused" with scenarios {
  with_day("11\n22\n33\n", "1: 11 22 33\n2: 11 22 33\n", "1: 11 22 33\n2: 11 22 33\n", () => {
    write_file("morning.txt", "1: 11 DSQ\n")
    write_file("afternoon.txt", "2: 11 DSQ\n")
    run = run_day("--rulings morning.txt --rulings afternoon.txt")
    expect run.exit_code == 2 and run.stdout == ""
    expect run.stderr.contains(
      "--rulings can be given only once, so put all the rulings in one file"
    )
  })
}

test "a second --prizes counts, and a file may be called --rulings" with scenarios {
  with_day(three_boats, "1: 142 8\n", "1: 142 8\n", () => {
    write_file("--rulings", "1: 142 8\n")
    write_file("none", "")
    expect run_command("--prizes 1 --prizes 2 --rulings none -- entries.txt ann.txt --rulings")
      == CommandResult { stdout: run_day("--prizes 2").stdout }
  })
}

// One use of --rulings, for a file that disqualifies the winner of one race.
type RulingsOption { is_for_race_1: Bool, is_joined: Bool, comes_first: Bool }
type RulingsOptions = List<RulingsOption> where it.size <= 3

test "no file of rulings is passed over, however it's named" (given: RulingsOptions)
    with scenarios {
  with_day(three_boats, "1: 142 8\n2: 142 8\n", "1: 142 8\n2: 142 8\n", () => {
    var arguments = "entries.txt ann.txt --prizes 2 bob.txt", applied = ""
    for each in given {
      race = if each.is_for_race_1 { 1 } else { 2 }
      write_file("race{race}", "{race}: 142 DSQ\n")
      option = "--rulings{if each.is_joined { "=" } else { " " }}race{race}"
      arguments = if each.comes_first { "{option} {arguments}" } else { "{arguments} {option}" }
      applied.add("Race {race}: 142 is disqualified.\n")
    }

    run = run_command(arguments)
    if given.size > 1 {
      expect run.exit_code == 2 and run.stdout == ""
    } else {
      expect run.exit_code == 0 and (run.stdout.cut_text("RULINGS\n").1 else "") == applied
    }
  })
}

test "a time on a sheet is refused" with scenarios {
  with_day("11\n22\n130\n", "1: 11 22 130\n13:30\n", "1: 11 22 130\n13:30\n", () => {
    expect run_day() == refusal(
      1,
      "ann.txt: line 2: 13:30 looks like a time. Remove it, or if it's a race with one finisher, "
        + "type it with a space, as in \"13: 30\".",
    )
  })
}

test "a race with one finisher is typed with a space, and a time may be a comment" with scenarios {
  sheet = "# race #2 was restarted\n1:11 22 130 # 13:30\n13: 30\n"
  with_day("11\n22\n130\n", sheet, sheet, () => {
    expect run_day() == CommandResult {
      stdout: """
        PRIZES
        1st  settled  130 (1 point, on the tie-break)
        2nd  settled  11 (1 point, on the tie-break)
        3rd  settled  22 (2 points)

        No dispute can change the prizes.

        SERIES
        Rank  Sail  Boat  Total  R1   R13
        1     130         1      (3)  1
        2     11          1      1    (DNF)
        3     22          2      2    (DNF)
        DNF (did not finish) scores 4. Each boat's worst race is dropped, and is in ( ) if it's known.
        Ties are broken on the last race, then the one before, and so on.

        FINISHING ORDERS
        Race 1: 11 22 130
        Race 13: 130

        """,
    }
  })
}
