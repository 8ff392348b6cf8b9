// The parts of the report.

import server/scenarios { CommandResult, write_file }
import ./command {
  example_ann, example_bob, example_entries, example_rulings, run_day, run_with_rulings,
  three_boats, with_day,
}

test "the example in README.md" with scenarios {
  with_day(example_entries, example_ann, example_bob, () => {
    expect run_day().stdout.starts_with("""
      PRIZES
      1st  open     357 Tern (6 points) or 142 Kestrel (6-7 points)
      2nd  open     357 Tern (6 points) or 142 Kestrel (6-7 points)
      3rd  settled  8 Puffin (10 points)

      SETTLE THESE FIRST
      1. Race 3, places 2-3: could change 1st or 2nd prize
         ann.txt:  57 142
         bob.txt:  142 357
         The order of 357 and 142 isn't agreed.
         At stake: up to 1 point for 142.
      """)

    expect run_with_rulings(example_rulings).stdout.starts_with("""
      PRIZES
      1st  settled  357 Tern (6 points, on the tie-break)
      2nd  settled  142 Kestrel (6 points, on the tie-break)
      3rd  settled  8 Puffin (10 points)

      No dispute can change the prizes.
      """)
  })
}

test "a day without disputes" with scenarios {
  ann = "1: 42 57 8\n2: 42 8\n3:\n10: 57 42 8"
  bob = "10: 357 142 8\n2: 142 8\n1: 142 357 8"
  with_day(three_boats, ann, bob, () => {
    expect run_day("--prizes 2") == CommandResult {
      stdout: """
        PRIZES
        1st  settled  142 Kestrel (2 points)
        2nd  settled  357 Tern (3 points)

        No dispute can change the prizes.

        SERIES
        Rank  Sail  Boat     Total  R1   R2     R10
        1     142   Kestrel  2      1    1      (2)
        2     357   Tern     3      2    (DNF)  1
        3     8              5      (3)  2      3
        DNF (did not finish) scores 4. Each boat's worst race is dropped, and is in ( ) if it's known.

        FINISHING ORDERS
        Race 1: 142 357 8
        Race 2: 142 8
        Race 10: 357 142 8

        """,
    }
  })
}

test "open and tied prizes name the boats" with scenarios {
  with_day(three_boats, "1: 42 57 8", "1: 57 42 8", () => {
    report = run_day().stdout
    expect report.contains("1st  open     142 Kestrel (1-2 points) or 357 Tern (1-2 points)\n")
    expect report.contains("3rd  settled  8 (3 points)\n")
    expect report.contains("With only one race, nothing is dropped.")
  })
}

test "disputes are numbered in the order in which to settle them" with scenarios {
  with_day(three_boats, "1: 42 57 8\n2: 42 57 8\n3: 8", "1: 42 57\n2: 57 42 8\n3: 8", () => {
    expect run_day("--prizes 1").stdout.contains("""
      SETTLE THESE FIRST
      1. Race 2, places 1-2: could change 1st prize
         ann.txt:  42 57
         bob.txt:  57 42
         The order of 142 and 357 isn't agreed.
         At stake: up to 1 point for 142 and 1 point for 357.

      Correct the sheets as you settle each one, and run this again.

      THESE CAN'T CHANGE THE PRIZES
      2. Race 1, place 3
         ann.txt:  8
         bob.txt:  (nothing)
         Only ann.txt names 8.
      """)
  })
}

test "the merged orders mark what's disputed" with scenarios {
  ann = "1: 8 57 42\n2: 42 57 8\n3: 8 99 42 57"
  bob = "1: 57 42 8\n2: 42 8\n3: 8 42 57"
  with_day(three_boats, ann, bob, () => {
    expect run_day().stdout.ends_with("""
      FINISHING ORDERS
      Race 1: [357 8 142]
      Race 2: 142 [357?] 8
      Race 3: 8 142 357
         99 on ann.txt is left out, as the line has every entrant without it.
      Boats in [ ] are disputed, and one with a ? may not have finished.

      """)
  })
}

// With race 4, Kestrel has to count its DNF and Tern wins. Without it, Kestrel wins.
test "a race that's on only one sheet may not have been sailed" with scenarios {
  with_day("11\n22\n33\n", "1: 11 22 33\n2: 22 33 11\n", "1: 11 22 33\n", () => {
    expect run_day("--prizes 1") == CommandResult {
      stdout: """
        PRIZES
        1st  open  11 (1 point), 22 (1-2 points) or 33 (1-3 points)

        SETTLE THESE FIRST
        1. Race 2, places 1-3: could change 1st prize
           ann.txt:  22 33 11
           bob.txt:  (nothing)
           Only ann.txt names 22, 33 and 11.
           0-3 boats finished here.
           If none did, the race wasn't sailed, and the series is scored without it.
           At stake: up to 1 point for 22 and 2 points for 33.

        Correct the sheets as you settle each one, and run this again.

        SERIES
        Rank  Sail  Boat  Total  R1  R2
        1-3   11          1      1   1-3/DNF
        1-3   22          1-2    2   1-3/DNF
        1-3   33          1-3    3   1-3/DNF
        DNF (did not finish) scores 4. Each boat's worst race is dropped, and is in ( ) if it's known.
        Race 2 may not have been sailed, and the totals allow for that.

        FINISHING ORDERS
        Race 1: 11 22 33
        Race 2: [22? 33? 11?]
        Boats in [ ] are disputed, and one with a ? may not have finished.

        """,
    }
  })
}

test "a prize isn't settled if striking out a race on one sheet would change it" with scenarios {
  agreed = "1: 142 357 61\n2: 61 357\n3: 142 357 61\n"
  with_day("142 Kestrel\n357 Tern\n8\n61\n", "{agreed}4: 8", agreed, () => {
    report = run_day("--prizes 1").stdout
    expect report.contains("1st  open  142 Kestrel (2-7 points), 357 Tern (4-6 points) or 61 (4-7")
    expect report.contains("SETTLE THESE FIRST\n1. Race 4, place 1: could change 1st prize\n")

    write_file("ann.txt", agreed)
    expect run_day("--prizes 1").stdout.contains("1st  settled  142 Kestrel (2 points)")
  })
}

test "a race with one finisher is typed with a space, and a time may be a comment" with scenarios {
  sheet = "# race #2 was restarted\n1:11 22 130 # 13:30\n13: 30\n"
  with_day("11\n22\n130\n", sheet, sheet, () => {
    expect run_day() == CommandResult {
      stdout: """
        PRIZES
        1st  settled  130 (1 point, on the tie-break)
        2nd  settled  11 (1 point, on the tie-break)
        3rd  settled  22 (2 points)

        No dispute can change the prizes.

        SERIES
        Rank  Sail  Boat  Total  R1   R13
        1     130         1      (3)  1
        2     11          1      1    (DNF)
        3     22          2      2    (DNF)
        DNF (did not finish) scores 4. Each boat's worst race is dropped, and is in ( ) if it's known.
        Ties are broken on the last race, then the one before, and so on.

        FINISHING ORDERS
        Race 1: 11 22 130
        Race 13: 130

        """,
    }
  })
}
