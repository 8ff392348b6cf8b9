// Days on which boats end up level on points.

import server/scenarios { CommandResult }
import ./command { run_day, run_with_rulings, three_boats, with_day }

test "a tie is broken on the last race" with scenarios {
  entries = "142 Kestrel\n242 Marigold\n357 Tern\n8 Puffin\n61 Dabchick\n93 Halcyon\n"
  ann = """
    1: 142 57 8 242 61 93
    2: 57 142 8 242 61 93
    3: 142 57 8 242 61 93
    4: 57 142 8 242 61 93

    """
  bob = """
    1: 142 357 8 242 93 61
    2: 357 142 8 242 61 93
    3: 142 357 8 242 61 93
    4: 357 142 8 242 61 93

    """
  with_day(entries, ann, bob, () => {
    expect run_day() == CommandResult {
      stdout: """
        PRIZES
        1st  settled  357 Tern (4 points, on the tie-break)
        2nd  settled  142 Kestrel (4 points, on the tie-break)
        3rd  settled  8 Puffin (9 points)

        No dispute can change the prizes.

        THESE CAN'T CHANGE THE PRIZES
        1. Race 1, places 5-6
           ann.txt:  61 93
           bob.txt:  93 61
           The order of 61 and 93 isn't agreed.

        SERIES
        Rank  Sail  Boat      Total  R1     R2   R3  R4
        1     357   Tern      4      (2)    1    2   1
        2     142   Kestrel   4      1      (2)  1   2
        3     8     Puffin    9      (3)    3    3   3
        4     242   Marigold  12     (4)    4    4   4
        5     61    Dabchick  15     (5-6)  5    5   5
        6     93    Halcyon   17-18  5-6    (6)  6   6
        DNF (did not finish) scores 7. Each boat's worst race is dropped, and is in ( ) if it's known.
        Ties are broken on the last race, then the one before, and so on.

        FINISHING ORDERS
        Race 1: 142 357 8 242 [61 93]
        Race 2: 357 142 8 242 61 93
        Race 3: 142 357 8 242 61 93
        Race 4: 357 142 8 242 61 93
        Boats in [ ] are disputed, and one with a ? may not have finished.

        """,
    }
  })
}

test "a prize that's won on the tie-break says so" with scenarios {
  with_day(three_boats, "1: 42 57 8\n2: 57 42 8", "1: 42 57 8\n2: 57 42 8", () => {
    report = run_day().stdout
    expect report.contains("1st  settled  357 Tern (1 point, on the tie-break)\n")
    expect report.contains("2nd  settled  142 Kestrel (1 point, on the tie-break)\n")
  })
}

test "the last race breaks a tie even if it's dropped" with scenarios {
  sheet = "1: 11 33 22 44 55\n2: 11 22 33 44 55\n3: 11 44 55 33 22\n"
  with_day("11\n22\n33\n44\n55\n", sheet, sheet, () => {
    expect run_day("--prizes 2") == CommandResult {
      stdout: """
        PRIZES
        1st  settled  11 (2 points)
        2nd  settled  33 (5 points, on the tie-break)

        No dispute can change the prizes.

        SERIES
        Rank  Sail  Boat  Total  R1   R2  R3
        1     11          2      (1)  1   1
        2     33          5      2    3   (4)
        3     22          5      3    2   (5)
        4     44          6      (4)  4   2
        5     55          8      (5)  5   3
        DNF (did not finish) scores 6. Each boat's worst race is dropped, and is in ( ) if it's known.
        Ties are broken on the last race, then the one before, and so on.

        FINISHING ORDERS
        Race 1: 11 33 22 44 55
        Race 2: 11 22 33 44 55
        Race 3: 11 44 55 33 22

        """,
    }
  })
}

test "a DNF and a DSQ are level, so the race before breaks the tie" with scenarios {
  sheet = "1: 11 22 33 44\n2: 22 11 33 44\n3: 11 33 44\n"
  with_day("11\n22\n33\n44\n", sheet, sheet, () => {
    expect run_with_rulings("3: 11 DSQ\n") == CommandResult {
      stdout: """
        PRIZES
        1st  settled  22 (3 points, on the tie-break)
        2nd  settled  11 (3 points, on the tie-break)
        3rd  settled  33 (4 points)

        No dispute can change the prizes.

        SERIES
        Rank  Sail  Boat  Total  R1   R2  R3
        1     22          3      2    1   (DNF)
        2     11          3      1    2   (DSQ)
        3     33          4      (3)  3   1
        4     44          6      (4)  4   2
        DNF (did not finish) scores 5. Each boat's worst race is dropped, and is in ( ) if it's known.
        DSQ (disqualified) scores 5.
        Ties are broken on the last race, then the one before, and so on.

        FINISHING ORDERS
        Race 1: 11 22 33 44
        Race 2: 22 11 33 44
        Race 3: 11(DSQ) 33 44

        RULINGS
        Race 3: 11 is disqualified.

        """,
    }
  })
}

test "the last race is the highest-numbered one that's scored" with scenarios {
  sheet = "10: 33 11 22 44\n2: 11 22 33 44\n9: 22 33 11 44\n11:\n"
  with_day("11\n22\n33\n44\n", sheet, sheet, () => {
    expect run_day() == CommandResult {
      stdout: """
        PRIZES
        1st  settled  33 (3 points, on the tie-break)
        2nd  settled  11 (3 points, on the tie-break)
        3rd  settled  22 (3 points, on the tie-break)

        No dispute can change the prizes.

        SERIES
        Rank  Sail  Boat  Total  R2   R9   R10
        1     33          3      (3)  2    1
        2     11          3      1    (3)  2
        3     22          3      2    1    (3)
        4     44          8      (4)  4    4
        DNF (did not finish) scores 5. Each boat's worst race is dropped, and is in ( ) if it's known.
        Ties are broken on the last race, then the one before, and so on.

        FINISHING ORDERS
        Race 2: 11 22 33 44
        Race 9: 22 33 11 44
        Race 10: 33 11 22 44

        """,
    }
  })
}

test "a race that's ruled out doesn't break a tie" with scenarios {
  ann = "1: 11 22 33\n2: 11 33 22\n3: 22 33\n"
  bob = "1: 11 22 33\n2: 11 33 22\n"
  with_day("11\n22\n33\n", ann, bob, () => {
    expect run_with_rulings("3: 22 DNF, 33 DNF\n", "--prizes 1") == CommandResult {
      stdout: """
        PRIZES
        1st  settled  11 (1 point)

        No dispute can change the prizes.

        SERIES
        Rank  Sail  Boat  Total  R1   R2
        1     11          1      (1)  1
        2     33          2      (3)  2
        3     22          2      2    (3)
        DNF (did not finish) scores 4. Each boat's worst race is dropped, and is in ( ) if it's known.
        Ties are broken on the last race, then the one before, and so on.

        FINISHING ORDERS
        Race 1: 11 22 33
        Race 2: 11 33 22

        RULINGS
        Race 3: 22 and 33 didn't finish.

        """,
    }
  })
}

test "boats with the same score in every race stay tied" with scenarios {
  with_day("11\n22\n33\n44\n", "1: 11 22\n2: 22 11\n", "1: 11 22\n2: 22 11\n", () => {
    expect run_day() == CommandResult {
      stdout: """
        PRIZES
        1st  settled  22 (1 point, on the tie-break)
        2nd  settled  11 (1 point, on the tie-break)
        3rd  tied     33 (5 points) and 44 (5 points)
        The tie-break can't separate these boats.

        No dispute can change the prizes.

        SERIES
        Rank  Sail  Boat  Total  R1     R2
        1     22          1      (2)    1
        2     11          1      1      (2)
        3-4   33          5      (DNF)  DNF
        3-4   44          5      (DNF)  DNF
        DNF (did not finish) scores 5. Each boat's worst race is dropped, and is in ( ) if it's known.
        Ties are broken on the last race, then the one before, and so on.

        FINISHING ORDERS
        Race 1: 11 22
        Race 2: 22 11

        """,
    }
  })
}

test "the tie-break waits until the totals are single numbers" with scenarios {
  ann = "1: 11 22 33 44\n2: 33 44 11 22\n3: 22 11 44 33\n"
  bob = "1: 11 33 22 44\n2: 33 44 11 22\n3: 22 11 44 33\n"
  with_day("11\n22\n33\n44\n", ann, bob, () => {
    expect run_day("--prizes 1") == CommandResult {
      stdout: """
        PRIZES
        1st  open  11 (3 points), 22 (3-4 points) or 33 (3-4 points)

        SETTLE THESE FIRST
        1. Race 1, places 2-3: could change 1st prize
           ann.txt:  22 33
           bob.txt:  33 22
           The order of 22 and 33 isn't agreed.
           At stake: up to 1 point for 22 and 1 point for 33.

        Correct the sheets as you settle each one, and run this again.

        SERIES
        Rank  Sail  Boat  Total  R1   R2   R3
        1-3   11          3      1    (3)  2
        1-3   22          3-4    2-3  (4)  1
        1-3   33          3-4    2-3  1    (4)
        4     44          5      (4)  2    3
        DNF (did not finish) scores 5. Each boat's worst race is dropped, and is in ( ) if it's known.

        FINISHING ORDERS
        Race 1: 11 [22 33] 44
        Race 2: 33 44 11 22
        Race 3: 22 11 44 33
        Boats in [ ] are disputed, and one with a ? may not have finished.

        """,
    }

    expect run_with_rulings("1: 22 33\n", "--prizes 1") == CommandResult {
      stdout: """
        PRIZES
        1st  settled  22 (3 points, on the tie-break)

        No dispute can change the prizes.

        SERIES
        Rank  Sail  Boat  Total  R1   R2   R3
        1     22          3      2    (4)  1
        2     11          3      1    (3)  2
        3     33          4      3    1    (4)
        4     44          5      (4)  2    3
        DNF (did not finish) scores 5. Each boat's worst race is dropped, and is in ( ) if it's known.
        Ties are broken on the last race, then the one before, and so on.

        FINISHING ORDERS
        Race 1: 11 22 33 44
        Race 2: 33 44 11 22
        Race 3: 22 11 44 33

        RULINGS
        Race 1: 22 and 33 finished, in that order.

        """,
    }
  })
}

test "a dispute that could decide a tie-break is to be settled first" with scenarios {
  ann = "1: 42 57 8\n2: 57 42 8\n3: 8 42 57"
  bob = "1: 42 57 8\n2: 57 42 8\n3: 8 57 42"
  with_day(three_boats, ann, bob, () => {
    expect run_day("--prizes 1").stdout.starts_with("""
      PRIZES
      1st  open  142 Kestrel (3 points) or 357 Tern (3 points)

      SETTLE THESE FIRST
      1. Race 3, places 2-3: could change 1st prize
         ann.txt:  42 57
         bob.txt:  57 42
         The order of 142 and 357 isn't agreed.
         At stake: the tie-break for 142 and 357.
      """)

    expect run_with_rulings("3: 357 142", "--prizes 1").stdout
      .starts_with("PRIZES\n1st  settled  357 Tern (3 points, on the tie-break)\n")
  })
}
