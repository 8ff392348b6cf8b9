// Days on which the race officer's rulings are accepted.

import server/scenarios { CommandResult }
import ./command {
  example_ann, example_bob, example_entries, refusal, run_day, run_with_rulings, with_day,
}

test "a file with no rulings changes only the advice" with scenarios {
  with_day(example_entries, example_ann, example_bob, () => {
    plain = run_day().stdout
    expect run_with_rulings("# None yet.\n").stdout
      == plain.replace("Correct the sheets as", "Add a ruling as")
  })
}

test "a ruled dispute leaves the lists, and the rest of the report follows" with scenarios {
  with_day(example_entries, example_ann, example_bob, () => {
    expect run_with_rulings("# Both skippers agree.\nRace 3: 357 142\n") == CommandResult {
      stdout: """
        PRIZES
        1st  open     357 Tern (6 points) or 142 Kestrel (6-7 points)
        2nd  open     357 Tern (6 points) or 142 Kestrel (6-7 points)
        3rd  settled  8 Puffin (10 points)

        SETTLE THESE FIRST
        1. Race 5, places 2-3: could change 1st or 2nd prize
           ann.txt:  42
           bob.txt:  142
           42 on ann.txt could be 142 or 242.
           Only bob.txt names 142.
           1-2 boats finished here, so the places behind are in doubt too.
           At stake: up to 1 point for 142.

        Add a ruling as you settle each one, and run this again.

        THESE CAN'T CHANGE THE PRIZES
        2. Race 1, places 5-6
           ann.txt:  61 93
           bob.txt:  93 61
           The order of 61 and 93 isn't agreed.

        3. Race 4, place 5
           ann.txt:  93
           bob.txt:  (nothing)
           Only ann.txt names 93.
           0-1 boats finished here, so the places behind are in doubt too.

        SERIES
        Rank  Sail  Boat      Total  R1   R2   R3  R4     R5
        1-2   357   Tern      6      (2)  1    2   2      1
        1-2   142   Kestrel   6-7    1    2    3   1      2-3/DNF
        3     8     Puffin    10     3    3    1   3      (3-4)
        4-5   242   Marigold  15-18  4    5    5   4      2-3/DNF
        4-6   61    Dabchick  18-21  5-6  (6)  4   5-6    4-5
        5-6   93    Halcyon   19-22  5-6  4    6   5/DNF  5-6
        DNF (did not finish) scores 7. Each boat's worst race is dropped, and is in ( ) if it's known.

        FINISHING ORDERS
        Race 1: 142 357 8 242 [61 93]
        Race 2: 357 142 8 93 242 61
        Race 3: 8 357 142 61 242 93
           42 on ann.txt is 242, as the line also has 142.
        Race 4: 142 357 8 242 [93?] 61
        Race 5: 357 [142? 242?] 8 61 93
        Boats in [ ] are disputed, and one with a ? may not have finished.

        RULINGS
        Race 3: 357 and 142 finished, in that order.

        """,
    }
  })
}

test "rulings settle the prizes, and are listed in the file's order" with scenarios {
  with_day(example_entries, example_ann, example_bob, () => {
    expect run_with_rulings("5: 242, 142 DNF\n3: 357 142\n4: 93 dnf\n") == CommandResult {
      stdout: """
        PRIZES
        1st  settled  357 Tern (6 points)
        2nd  settled  142 Kestrel (7 points)
        3rd  settled  8 Puffin (10 points)

        No dispute can change the prizes.

        THESE CAN'T CHANGE THE PRIZES
        1. Race 1, places 5-6
           ann.txt:  61 93
           bob.txt:  93 61
           The order of 61 and 93 isn't agreed.

        SERIES
        Rank  Sail  Boat      Total  R1   R2   R3  R4     R5
        1     357   Tern      6      (2)  1    2   2      1
        2     142   Kestrel   7      1    2    3   1      (DNF)
        3     8     Puffin    10     (3)  3    1   3      3
        4     242   Marigold  15     4    (5)  5   4      2
        5     61    Dabchick  18-19  5-6  (6)  4   5      4
        6     93    Halcyon   20-21  5-6  4    6   (DNF)  5
        DNF (did not finish) scores 7. Each boat's worst race is dropped, and is in ( ) if it's known.

        FINISHING ORDERS
        Race 1: 142 357 8 242 [61 93]
        Race 2: 357 142 8 93 242 61
        Race 3: 8 357 142 61 242 93
           42 on ann.txt is 242, as the line also has 142.
        Race 4: 142 357 8 242 61
        Race 5: 357 242 8 61 93
        Boats in [ ] are disputed, and one with a ? may not have finished.

        RULINGS
        Race 5: 242 finished. 142 didn't finish.
        Race 3: 357 and 142 finished, in that order.
        Race 4: 93 didn't finish.

        """,
    }
  })
}

test "a race that's ruled to have no finishers is left out" with scenarios {
  with_day("7\n17\n5\n9\n", "1: 7 5\n2: 5 17\n", "1: 7 5\n", () => {
    expect run_with_rulings("1: 7\n2: 5 DNF, 17 DNF\n", "--prizes 2") == CommandResult {
      stdout: """
        PRIZES
        1st  settled  7 (1 point)
        2nd  settled  5 (2 points)

        No dispute can change the prizes.

        SERIES
        Rank  Sail  Boat  Total  R1
        1     7           1      1
        2     5           2      2
        3-4   17          5      DNF
        3-4   9           5      DNF
        DNF (did not finish) scores 5. With only one race, nothing is dropped.

        FINISHING ORDERS
        Race 1: 7 5

        RULINGS
        Race 1: 7 finished. 17 didn't finish.
        Race 2: 17 and 5 didn't finish.

        """,
    }
  })

  with_day("7\n17\n5\n9\n", "2: 5 17\n", "", () => {
    expect run_with_rulings("\n2: 5 DNF, 17 DNF\n") == refusal(
      1,
      "rulings.txt: line 2: this leaves no race with a finisher, so there's nothing to score",
    )
  })
}

test "a disqualified boat scores as a DNF, and those behind it move up" with scenarios {
  ann = "1: 11 22 33 44\n2: 11 22 33 44\n3: 22 33 44\n"
  bob = "1: 11 22 44 33\n2: 22 11 33 44\n3: 22 33 44\n"
  with_day("11\n22\n33\n44\n", ann, bob, () => {
    expect run_with_rulings("1: 11 DSQ\n2: 22 DSQ\n2: 22 11\n", "--prizes 2") == CommandResult {
      stdout: """
        PRIZES
        1st  settled  22 (2 points)
        2nd  settled  33 (4 points)

        No dispute can change the prizes.

        THESE CAN'T CHANGE THE PRIZES
        1. Race 1, places 2-3
           ann.txt:  33 44
           bob.txt:  44 33
           The order of 33 and 44 isn't agreed.

        SERIES
        Rank  Sail  Boat  Total  R1     R2     R3
        1     22          2      1      (DSQ)  1
        2     33          4      (2-3)  2      2
        3-4   44          5-6    2-3    (3)    3
        3-4   11          6      (DSQ)  1      DNF
        DNF (did not finish) scores 5. Each boat's worst race is dropped, and is in ( ) if it's known.
        DSQ (disqualified) scores 5.

        FINISHING ORDERS
        Race 1: 11(DSQ) 22 [33 44]
        Race 2: 22(DSQ) 11 33 44
        Race 3: 22 33 44
        Boats in [ ] are disputed, and one with a ? may not have finished.

        RULINGS
        Race 1: 11 is disqualified.
        Race 2: 22 is disqualified.
        Race 2: 22 and 11 finished, in that order.

        """,
    }

    expect run_with_rulings("1: 11 DSQ\n2: 22 DSQ\n") == refusal(
      1,
      "rulings.txt: line 2: 22 is in a dispute in race 2, so add a line that settles it too",
    )
  })
}

test "a race counts even if its only finisher is disqualified" with scenarios {
  with_day("11\n22\n", "1: 11 22\n2: 22\n3: 11\n4: 22", "1: 11 22\n2: 22\n", () => {
    expect run_with_rulings("2: 22 DSQ\n3: 11\n3: 11 DSQ\n").stdout.contains("""
      Rank  Sail  Boat  Total  R1  R2     R3   R4
      1-2   11          4-7    1   (DNF)  DSQ  DNF
      1-2   22          5-8    2   (DSQ)  DNF  1/DNF
      DNF (did not finish) scores 3. Each boat's worst race is dropped, and is in ( ) if it's known.
      DSQ (disqualified) scores 3.
      Race 4 may not have been sailed, and the totals allow for that.

      FINISHING ORDERS
      Race 1: 11 22
      Race 2: 22(DSQ)
      Race 3: 11(DSQ)
      """)
  })
}
