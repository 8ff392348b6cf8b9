// Mistakes in the files, and rulings that the sheets don't allow.

import server/scenarios { run_command, write_file }
import ./command {
  example_ann, example_bob, example_entries, refusal, run_day, run_with_rulings, three_boats,
  with_day,
}

test "a mistake in a file exits with 1, and says where it is" with scenarios {
  with_day(three_boats, "1: 42", "1: 42\n1: 8", () => {
    expect run_day() == refusal(1, "bob.txt: line 2: race 1 is already on this sheet")

    write_file("twice", "8\n8")
    expect run_command("twice ann.txt bob.txt")
      == refusal(1, "twice: line 2: 8 is already on the entry list")

    write_file("empty", "")
    write_file("blank", "1:\n2:")
    expect run_command("empty ann.txt bob.txt") == refusal(1, "empty: no boats are entered")
    expect run_command("entries.txt empty blank")
      == refusal(1, "neither sheet has a race with a boat in it")
  })
}

test "a sail number that's typed with a # is refused in every file" with scenarios {
  advice = "a # straight before a digit would hide the rest of the line. Remove the #, or put a "
    + "space after it for a comment."
  sheet = "1: 11 22 33\n2: #22 #11 #33\n"
  with_day("11\n22\n33\n", sheet, sheet, () => {
    expect run_day() == refusal(1, "ann.txt: line 2: {advice}")
  })

  with_day("11\n22\n#33 Tern\n", "1: 11 22 33\n", "1: 11 22 33\n", () => {
    expect run_day() == refusal(1, "entries.txt: line 3: {advice}")

    write_file("entries.txt", "11\n22\n33\n")
    expect run_with_rulings("#1: 11 DSQ\n") == refusal(1, "rulings.txt: line 1: {advice}")
    expect run_with_rulings("# race #2 was restarted\n").exit_code == 0
  })
}

test "a time on a sheet is refused" with scenarios {
  with_day("11\n22\n130\n", "1: 11 22 130\n13:30\n", "1: 11 22 130\n13:30\n", () => {
    expect run_day() == refusal(
      1,
      "ann.txt: line 2: 13:30 looks like a time. Remove it, or if it's a race with one finisher, "
        + "type it with a space, as in \"13: 30\".",
    )
  })
}

test "a refused ruling exits with 1, and a file that can't be read with 2" with scenarios {
  overrule = "To overrule both volunteers, correct the sheets."
  with_day("11\n22\n33\n44\n", "1: 33 11 22 44\n", "1: 11 22 33 44\n", () => {
    expect run_with_rulings("# Race 1\n1: 22 11 33\n")
      == refusal(1, "rulings.txt: line 2: both sheets have 11 ahead of 22. {overrule}")
  })

  with_day("11\n22\n33\n44\n", "1: 11 ? 33\n", "1: 11 33\n", () => {
    expect run_with_rulings("1: 22 44\n") == refusal(
      1,
      "rulings.txt: line 1: the sheets have 0-1 boats finishing in this dispute. {overrule}",
    )
  })

  with_day(example_entries, example_ann, example_bob, () => {
    expect run_with_rulings("3: 357 142\n5: 42\n") == refusal(
      1,
      "rulings.txt: line 2: 42 isn't on the entry list, and a ruling needs whole sail numbers",
    )

    expect run_day("--rulings lost") == refusal(2, "lost: no such file or folder")
  })
}

test "rulings that leave no race are refused at the last of them" with scenarios {
  with_day("11\n22\n", "1: 11\n2: 22\n", "", () => {
    expect run_with_rulings("2: 22 DNF\n\n1: 11 DNF\n") == refusal(
      1,
      "rulings.txt: line 3: this leaves no race with a finisher, so there's nothing to score",
    )
  })
}

test "sheets with no races are refused, and an empty file of rulings isn't blamed" with scenarios {
  with_day("11\n22\n", "1:\n", "# Nothing yet.\n", () => {
    expect run_with_rulings("# None yet.\n")
      == refusal(1, "neither sheet has a race with a boat in it")
  })
}

test "a mistyped ruling is reported ahead of an earlier one that's wrong" with scenarios {
  with_day("11\n22\n33\n", "1: 11 22 33\n", "1: 22 11 33\n", () => {
    expect run_with_rulings("1: 11 DSQ\r\n1: 33 11\r\n# Lunch\r\n1: DNF 22\r\n")
      == refusal(1, "rulings.txt: line 4: DNF goes after a boat's number, as in \"4: 93 DNF\"")
  })
}
