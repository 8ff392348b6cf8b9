# Two Finish Line Sheets

This is a command for the race officer at a model yacht pond. Two volunteers each write down the sail numbers as the boats cross the line, and their sheets never quite agree. The command merges the two sheets, scores the series, and tells you which disagreements could change the day's prizes, so that you can settle those first.

## An example
You type up three files. The entry list, example/entries.txt, has a line for each boat. It begins like this:

    # Sunday series at the park pond
    142 Kestrel
    242 Marigold
    357 Tern

Each volunteer's sheet has a line for each race, with the boats in the order that they crossed. Ann's is example/ann.txt, and she often shortens a number, as with 57 for 357:

    1: 142 57 8 242 61 93
    2: 57 142 8 93 242 61
    3: 8 57 142 61 42 93

Bob's is example/bob.txt. In race 3, he has 142 and 357 the other way round:

    1: 142 357 8 242 93 61
    2: 357 142 8 93 242 61
    3: 8 142 357 61 242 93

Build the program and run it, from the top of this project:

    stet build
    tmp/main example/entries.txt example/ann.txt example/bob.txt

The report begins with the prizes, and with the dispute to settle first:

    PRIZES
    1st  open     357 Tern (6 points) or 142 Kestrel (6-7 points)
    2nd  open     357 Tern (6 points) or 142 Kestrel (6-7 points)
    3rd  settled  8 Puffin (10 points)

    SETTLE THESE FIRST
    1. Race 3, places 2-3: could change 1st or 2nd prize
       ann.txt:  57 142
       bob.txt:  142 357
       The order of 357 and 142 isn't agreed.
       At stake: up to 1 point for 142.

It goes on to the other disputes, a table of each boat's possible places and totals, and each race's merged order.

So you ask the skippers about race 3, and write your ruling in a fourth file, example/rulings.txt:

    # Both skippers agree that Kestrel was ahead.
    3: 142 357

Then you run the command again with that file:

    tmp/main example/entries.txt example/ann.txt example/bob.txt --rulings example/rulings.txt

Three disputes are left, but the prizes are now settled:

    PRIZES
    1st  settled  357 Tern (6 points, on the tie-break)
    2nd  settled  142 Kestrel (6 points, on the tie-break)
    3rd  settled  8 Puffin (10 points)

    No dispute can change the prizes.

You can also settle a dispute by correcting the sheets so that they agree. There are three prizes unless you pass `--prizes N`.

The command exits with 0 after a report, 1 for a mistake in a file or a ruling that's refused, 2 for a wrong command line or a file that can't be read, and 3 if the report couldn't be written. A pipe that closes early, as with `| head`, ends it quietly with 141.

## The files
A sail number is digits and perhaps letters, and a boat's name is optional. On a sheet, put spaces or commas between the boats.

| On a sheet | Means |
|-|-|
| `57` | A boat whose number ends with 57. If that fits two entrants and neither is elsewhere on the line, the number stays *open*. |
| `=7` | Boat 7, where a plain `7` could also be the end of 17. |
| `?` | A number that couldn't be read. |

In every file, `#` starts a comment, but a line whose first `#` is straight before a digit, as in `#22`, is refused. So is a sheet's line that's just a time, such as `13:30`. Type a race with one finisher as `13: 30`.

A boat that isn't on the entry list isn't scored. But if both sheets have its number in the same race, even if one shortens it, the report says so just below the prizes. No ruling removes that warning.

## Rulings
All your rulings go in one file, and the sheets stay as the volunteers wrote them. The file is typed like a sheet, but a race may have several lines, in any order, and its numbers are whole, so 7 is never 17. The report ends with each ruling in words.

| A line | Means |
|-|-|
| `3: 357 142` | Of the boats in their dispute in race 3, just these finished, in this order. |
| `5: 242, 142 DNF` | 242 finished and 142 didn't. Nor did any other boat in their dispute. |
| `2: 142 DSQ` | 142 is disqualified from race 2. If it's in a dispute, another line has to settle that. |

Each dispute is settled by one line, which has to mention each boat that a sheet names in it. The line is refused if it reverses two boats whose order both sheets agree on, has no place for a boat that both surely have, or has more or fewer finishers than the dispute allows. To overrule both volunteers, correct the sheets. Only a boat that finished can be disqualified, and only once in a race.

## Scoring
A boat scores its place, or one more than the number of entrants if it didn't finish (DNF). Its worst race is dropped once there are two, and the lowest total wins. The table puts the dropped race in ( ) whenever it's sure which that is. A disqualified boat (DSQ) scores as a DNF does, the boats behind it move up, and its race counts even if no other boat finished.

A boat that's on only one sheet either finished about where it's written or didn't finish, which the table shows as `3/DNF`. A race that's on only one sheet may not have been sailed, so the totals allow for leaving it out. A race that's ruled to have had no finishers is left out.

If two boats' totals are the same single number, the one with the better score in the last race ranks higher, even if that score is dropped. If they scored the same, the race before decides, and so on back. Boats with the same score in every race stay tied. While either total is a range, or a dispute could change the tie-break, the two ranks overlap.

## Limits
Each of these can give a prize to the wrong boat, so look out for them.
- **A boat that finished no race can win a prize,** if fewer boats finished than there are prizes. So can one that's disqualified from every race.
- **Slips on both sheets in one race can hide a dispute.** Say that one volunteer misses the winner, and the other writes it second. The runner-up is then given first place, with no dispute over it. Correct the sheets, as a ruling is refused.
- **A ruling can move an open number within its dispute.** With 142 and 242 entered and `42 5 6 42` on both sheets, the ruling `5 6 142 242` is accepted.
- **A boat that's written again in short can become another boat.** With 142 and 242 entered, the 42 in `142 5 42` is read as 242. The only sign is a note under FINISHING ORDERS.
- **A visitor whose number fits an entrant scores for that entrant.** If 357 stays ashore and a visitor, 57, races, 357 gets its places with no warning. Typed as `=57` on both sheets, it's shown by the prizes.

The checks on what's typed have limits too.
- **A boat that isn't entered** is shown by the prizes only if both sheets have its number in the same race. It isn't if one volunteer missed it, wrote `?` or misread it, or if what either wrote fits an entrant. When it's shown, the prizes are still worked out without it, so add it to the entry list if it was racing.
- **A `#`** is refused only if it's the first on its line and straight before a digit. `# 22`, `#K7` and `##22` are comments, and hide the rest of their line.
- **A time** is refused only on a sheet, alone on its line and typed as `9:05` or `13:30`. `13: 30`, `13:30 11 22` and `1:30pm` are read as races, and `1330` among a race's boats as a sail number. In the rulings, `13:30` is a ruling on race 13.

The report errs on the side of doubt. It may ask you to settle a dispute that turns out not to matter, and an open prize may name a boat that can't win it. With open numbers, or boats that are on only one sheet, a range of places may be wider than it need be.

## What's proved, and what's only tested
The proofs cover the working out, from the files once they've been read to the places, totals, prizes and disputes that the report is written from. `stet prove` checks them. The claims about a whole day are in src/day.stet.

These things are proved **whatever the sheets and the rulings say:**
- No number is guessed. One that fits a single entrant is read as that boat. One that fits several is read as one of them only if all the others are elsewhere on its line.
- A boat that both sheets surely have ahead of another stays ahead, and no ruling reverses them. A sheet *surely has* a boat if a number fits only that boat, or if it's written once for each entrant that it fits, as with two 42s for 142 and 242. Every number that could be the first boat has to come before every number that could be the second.
- Each race with a boat on either sheet is scored once, unless it's ruled to have had no finishers.
- Whichever of its possible places a boat really had, its total is in its range, and a race that's marked as dropped is one that it drops.
- A boat whose worst total is below another's best ranks higher. So does a boat on the same single total, if it surely took a place in the last race in which either may have, and the other took none or is behind it on both sheets.
- A prize is settled just when some boat is left no other rank. It names every boat that could win it or tie for it, going by the totals and the tie-breaks that are already decided.
- A ruling is accepted only if it keeps the finishers and the order that both sheets agree on, and has a number of finishers that its dispute allows. Only a boat that finished is disqualified.
- Settling more disputes, with the same disqualifications, only removes doubt. No place or total leaves its range, and a settled prize stays with its boat.
- A number that both sheets have in a race, and that fits no entrant, is always found.

More is proved **if one volunteer or the other got each race right,** your rulings are true and include every disqualification, and some race was sailed. Getting a race right means writing each boat that crossed once and in order, by a number that fits it or that fits nobody, such as `?`.
- Every boat's true place, total and rank are in their ranges, and what's said of each prize is true.
- Who gets a prize depends only on the disputes that "could change" it, so the others can wait.

If both volunteers slipped in the same race, even a settled prize can be wrong.

These things are **only tested:**
- Reading the command line and the files is only tested, and so is printing the report, with its wording and the order of its lists.
- So is accepting every true ruling, and refusing one that leaves out a named boat, disqualifies a boat twice or is for a race that's on neither sheet. It's also only tested that the tie-break follows a ruling's order, and that a disqualification leaves the finishing orders alone.
- Tests alone show that a number isn't offered as a boat that the line's open numbers have used up, and that a boat stays ahead when it takes a mix such as `42 2 2` to show that a line has it.
- They alone check the places and the points at stake that are given for a dispute, and that the report has no needless doubt in plain cases.
- It isn't proved that the program always finishes without crashing.

`stet test --scripts` runs the tests. The main one types up random days full of slips, runs the command, and checks its report against every way that the day could have gone. It uses a slow model that shares no code with the program, in src/end_to_end/model.tests, and covers some races that neither volunteer got right.
