// Days with numbers that fit several entrants, or none.

import server/scenarios { CommandResult, write_file }
import ./command { run_day, run_with_rulings, with_day }

// Whichever 42 is 142, it's ahead of 5 on both sheets.
test "a boat stays ahead when it has to be one of two numbers that look alike" with scenarios {
  with_day("142\n242\n5\n6\n", "1: 42 42 5 6", "1: 142 5 242 6", () => {
    report = run_day().stdout
    expect report.contains("Race 1: [142 242 5] 6\n")
    expect report.contains("142 (1-2 points)") and report.contains(" 5 (2-3 points)")

    write_file("bob.txt", "1: 142 5 6")
    expect run_day().stdout.contains("Race 1: [142 242?] 5 6\n")

    write_file("entries.txt", "142\n242\n52\n5\n6\n")
    write_file("ann.txt", "1: 42 2 2 5 6")
    write_file("bob.txt", "1: 6 52 242 142 5")
    expect run_day("--prizes 5").stdout.contains(" 5 (4-5 points)")
  })
}

test "two 42s rule out 142 and 242 for another number on their line" with scenarios {
  with_day("142\n242\n52\n5\n6\n", "1: 42 42 5 6 2\n", "1: 142 242 5 6\n", () => {
    expect run_day() == CommandResult {
      stdout: """
        PRIZES
        1st  open     142 (1-2 points) or 242 (1-2 points)
        2nd  open     142 (1-2 points) or 242 (1-2 points)
        3rd  settled  5 (3 points)

        SETTLE THESE FIRST
        1. Race 1, places 1-2: could change 1st or 2nd prize
           ann.txt:  42 42
           bob.txt:  142 242
           The order of 142 and 242 isn't agreed.
           42 on ann.txt could be 142 or 242.
           At stake: up to 1 point for 142 and 1 point for 242.

        Correct the sheets as you settle each one, and run this again.

        THESE CAN'T CHANGE THE PRIZES
        2. Race 1, place 5
           ann.txt:  2
           bob.txt:  (nothing)
           Only ann.txt names 52.
           0-1 boats finished here.

        SERIES
        Rank  Sail  Boat  Total  R1
        1-2   142         1-2    1-2
        1-2   242         1-2    1-2
        3     5           3      3
        4     6           4      4
        5     52          5-6    5/DNF
        DNF (did not finish) scores 6. With only one race, nothing is dropped.

        FINISHING ORDERS
        Race 1: [142 242] 5 6 [52?]
           2 on ann.txt is 52, as the line also has 142 and 242.
        Boats in [ ] are disputed, and one with a ? may not have finished.

        """,
    }

    expect run_with_rulings("1: 142 242\n").stdout.starts_with("""
      PRIZES
      1st  settled  142 (1 point)
      2nd  settled  242 (2 points)
      3rd  settled  5 (3 points)
      """)
    expect run_with_rulings("1: 52 142 242 5 6\n").exit_code == 1
  })
}

test "two 42s rule out 142 and 242 for a number that couldn't be read" with scenarios {
  with_day("142\n242\n52\n5\n6\n", "1: 42 42 5 6 ?\n", "1: 142 242 5 6\n", () => {
    expect run_day() == CommandResult {
      stdout: """
        PRIZES
        1st  open     142 (1-2 points) or 242 (1-2 points)
        2nd  open     142 (1-2 points) or 242 (1-2 points)
        3rd  settled  5 (3 points)

        SETTLE THESE FIRST
        1. Race 1, places 1-2: could change 1st or 2nd prize
           ann.txt:  42 42
           bob.txt:  142 242
           The order of 142 and 242 isn't agreed.
           42 on ann.txt could be 142 or 242.
           At stake: up to 1 point for 142 and 1 point for 242.

        Correct the sheets as you settle each one, and run this again.

        THESE CAN'T CHANGE THE PRIZES
        2. Race 1, place 5
           ann.txt:  ?
           bob.txt:  (nothing)
           ? on ann.txt could be 52, or a boat that isn't racing.
           0-1 boats finished here.

        SERIES
        Rank  Sail  Boat  Total  R1
        1-2   142         1-2    1-2
        1-2   242         1-2    1-2
        3     5           3      3
        4     6           4      4
        5     52          5-6    5/DNF
        DNF (did not finish) scores 6. With only one race, nothing is dropped.

        FINISHING ORDERS
        Race 1: [142 242] 5 6 [52?]
        Boats in [ ] are disputed, and one with a ? may not have finished.

        """,
    }
  })
}

test "a named boat can leave three numbers for two boats, which use up nothing" with scenarios {
  with_day("142\n242\n52\n5\n", "1: 5 42 42 52 2\n", "1: 5 142 242 52\n", () => {
    expect run_day("--prizes 1") == CommandResult {
      stdout: """
        PRIZES
        1st  settled  5 (1 point)

        No dispute can change the prizes.

        THESE CAN'T CHANGE THE PRIZES
        1. Race 1, places 2-4
           ann.txt:  42 42 52 2
           bob.txt:  142 242 52
           The order of 142, 242 and 52 isn't agreed.
           42 on ann.txt could be 142 or 242.
           2 on ann.txt could be 142 or 242.

        SERIES
        Rank  Sail  Boat  Total  R1
        1     5           1      1
        2-4   142         2-4    2-4
        2-4   242         2-4    2-4
        2-4   52          2-4    2-4
        DNF (did not finish) scores 5. With only one race, nothing is dropped.

        FINISHING ORDERS
        Race 1: 5 [142 242 52]
        Boats in [ ] are disputed, and one with a ? may not have finished.

        """,
    }
  })
}

test "two 42s use up their boats even if that leaves 52 written twice" with scenarios {
  with_day("142\n242\n52\n7\n17\n", "1: =7 17 42 42 2 2\n", "1: 07 17 142 242 52\n", () => {
    expect run_day("--prizes 2") == CommandResult {
      stdout: """
        PRIZES
        1st  settled  7 (1 point)
        2nd  settled  17 (2 points)

        No dispute can change the prizes.

        THESE CAN'T CHANGE THE PRIZES
        1. Race 1, places 3-4
           ann.txt:  42 42
           bob.txt:  142 242
           The order of 142 and 242 isn't agreed.
           42 on ann.txt could be 142 or 242.

        SERIES
        Rank  Sail  Boat  Total  R1
        1     7           1      1
        2     17          2      2
        3-4   142         3-4    3-4
        3-4   242         3-4    3-4
        5     52          5      5
        DNF (did not finish) scores 6. With only one race, nothing is dropped.

        FINISHING ORDERS
        Race 1: 7 17 [142 242] 52
           2 on ann.txt is 52, as the line also has 142 and 242.
           52 is on ann.txt more than once.
        Boats in [ ] are disputed, and one with a ? may not have finished.

        """,
    }
  })
}

test "a number that's on both sheets but isn't entered is shown by the prizes" with scenarios {
  with_day("11\n22\n33\n", "1: 44 11 22 33\n", "1: 44 11 22 33\n", () => {
    expect run_day() == CommandResult {
      stdout: """
        PRIZES
        1st  settled  11 (1 point)
        2nd  settled  22 (2 points)
        3rd  settled  33 (3 points)
        44 is on both sheets in race 1, but isn't on the entry list.

        No dispute can change the prizes.

        SERIES
        Rank  Sail  Boat  Total  R1
        1     11          1      1
        2     22          2      2
        3     33          3      3
        DNF (did not finish) scores 4. With only one race, nothing is dropped.

        FINISHING ORDERS
        Race 1: 11 22 33
           44 on ann.txt is left out, as the line has every entrant without it.
           44 on bob.txt is left out, as the line has every entrant without it.

        """,
    }
  })
}

test "a number that isn't entered has one line by the prizes, with all its races" with scenarios {
  ann = "1: 44 11 22 33\n2: 11 22 33 99\n3: 11 k7 22 33 144\n"
  bob = "1: 144 11 22 33\n2: 11 22 33\n3: 11 K7 22 33 44\n"
  with_day("11\n22\n33\n", ann, bob, () => {
    expect run_day() == CommandResult {
      stdout: """
        PRIZES
        1st  settled  11 (2 points)
        2nd  settled  22 (4 points)
        3rd  settled  33 (6 points)
        144 is on both sheets in races 1 and 3, but isn't on the entry list.
        K7 is on both sheets in race 3, but isn't on the entry list.

        No dispute can change the prizes.

        SERIES
        Rank  Sail  Boat  Total  R1   R2  R3
        1     11          2      (1)  1   1
        2     22          4      (2)  2   2
        3     33          6      (3)  3   3
        DNF (did not finish) scores 4. Each boat's worst race is dropped, and is in ( ) if it's known.

        FINISHING ORDERS
        Race 1: 11 22 33
           44 on ann.txt is left out, as the line has every entrant without it.
           144 on bob.txt is left out, as the line has every entrant without it.
        Race 2: 11 22 33
           99 on ann.txt is left out, as the line has every entrant without it.
        Race 3: 11 22 33
           K7 on ann.txt is left out, as the line has every entrant without it.
           K7 on bob.txt is left out, as the line has every entrant without it.
           144 on ann.txt is left out, as the line has every entrant without it.
           44 on bob.txt is left out, as the line has every entrant without it.

        """,
    }
  })
}

test "a ruling that strikes out a race doesn't hide its unlisted number" with scenarios {
  with_day("11\n22\n33\n", "1: 11\n2: 44\n", "1: 11\n2: 44\n", () => {
    expect run_with_rulings("2: 11 DNF\n", "--prizes 2").stdout.starts_with("""
      PRIZES
      1st  settled  11 (1 point)
      2nd  tied     22 (4 points) and 33 (4 points)
      The tie-break can't separate these boats.
      44 is on both sheets in race 2, but isn't on the entry list.

      No dispute can change the prizes.
      """)
  })
}

test "an unknown 9 and 09 are named as 09, even in a race that's ruled out" with scenarios {
  with_day("11\n22\n", "1: 11 22\n2: 9\n3: 11 22\n", "1: 22 11\n2: 09\n3: 22 11\n", () => {
    expect run_with_rulings("2: 11 DNF\n", "--prizes 9") == CommandResult {
      stdout: """
        PRIZES
        1st  open  11 (1-2 points) or 22 (1-2 points)
        2nd  open  11 (1-2 points) or 22 (1-2 points)
        09 is on both sheets in race 2, but isn't on the entry list.

        SETTLE THESE FIRST
        1. Race 1, places 1-2: could change 1st or 2nd prize
           ann.txt:  11 22
           bob.txt:  22 11
           The order of 11 and 22 isn't agreed.
           At stake: up to 1 point for 11 and 1 point for 22.

        2. Race 3, places 1-2: could change 1st or 2nd prize
           ann.txt:  11 22
           bob.txt:  22 11
           The order of 11 and 22 isn't agreed.
           At stake: up to 1 point for 11 and 1 point for 22.

        Add a ruling as you settle each one, and run this again.

        SERIES
        Rank  Sail  Boat  Total  R1   R3
        1-2   11          1-2    1-2  1-2
        1-2   22          1-2    1-2  1-2
        DNF (did not finish) scores 3. Each boat's worst race is dropped, and is in ( ) if it's known.

        FINISHING ORDERS
        Race 1: [11 22]
        Race 3: [11 22]
        Boats in [ ] are disputed, and one with a ? may not have finished.

        RULINGS
        Race 2: 11 and 22 didn't finish.

        """,
    }
  })
}
