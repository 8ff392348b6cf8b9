# Two Finish Line Sheets

A command that reconciles two volunteers' finishing orders for model yacht races, and shows which disagreements could change the day's prizes.

    stet build
    tmp/main example/entries.txt example/ann.txt example/bob.txt

The report begins like this. It goes on to the other disputes, the series table with each boat's range of places, and each race's merged order.

    PRIZES
    1st  open     357 Tern (6 points) or 142 Kestrel (6-7 points)
    2nd  open     357 Tern (6 points) or 142 Kestrel (6-7 points)
    3rd  settled  8 Puffin (10 points)

    SETTLE THESE FIRST
    1. Race 3, places 2-3: could change 1st or 2nd prize
       ann.txt:  57 142
       bob.txt:  142 357
       The order of 357 and 142 isn't agreed.
       At stake: up to 1 point for 142.

To settle a dispute, add a [ruling](#rulings) or correct the sheets so that they agree, and run it again. There are three prizes unless you pass `--prizes N`. It exits with 0 after a report, 1 for a mistake in a file or a ruling that's refused, 2 for a wrong command line or a file that can't be read, and 3 if the report couldn't be written. A pipe that closes early, as with `| head`, ends it quietly with 141.

## The files
The entry list has a line for each boat, such as `142 Kestrel`. A sail number is digits and perhaps letters, and the name is optional. Each sheet has a line for each race, such as `1: 142 57 8`, with spaces or commas between the boats. A sheet's line that's just a time, such as `13:30`, is refused, so type a race with one finisher as `13: 30`. In every file, `#` starts a comment, but a line whose first `#` is straight before a digit, as in `#22`, is refused.

| On a sheet | Means |
|-|-|
| `57` | A boat whose number ends with 57. If that fits two entrants and neither is elsewhere on the line, it stays open. Two 42s put both 142 and 242 on the line, so no other number there can be either. Three 42s rule out nothing. |
| `=7` | Boat 7, where a plain `7` could also be the end of 17. |
| `?` | A number that couldn't be read. |

A boat that isn't on the entry list isn't scored. But if both sheets have its number in the same race, even if one shortens it, PRIZES ends with a line such as "44 is on both sheets in race 1, but isn't on the entry list." No ruling removes that line.

## Rulings
`--rulings FILE` gives the race officer's own decisions, and leaves the sheets as the volunteers wrote them. They all go in one file, and a second `--rulings` is a wrong command line. The file is typed like a sheet, but a race may have several lines, in any order, and its numbers are whole: 7 is never 17. The report ends with each ruling in words.

| A line | Means |
|-|-|
| `3: 357 142` | Of the boats in their dispute in race 3, just these finished, in this order. |
| `5: 242, 142 DNF` | 242 finished and 142 didn't. Nor did any other boat in their dispute. |
| `2: 142 DSQ` | 142 is disqualified from race 2. If it's in a dispute, another line has to settle that. |

A line settles one dispute, and has to mention each boat that a sheet names in it. It's refused if it reverses two boats whose order both sheets agree on, has no place for a boat that both surely have, or has more or fewer finishers than the dispute allows. To overrule both volunteers, correct the sheets. Only a boat that finished can be disqualified, and only once in a race.

## Scoring
A boat scores its place, or one more than the number of entrants if it didn't finish (DNF). Its worst race is dropped once there are two, and the lowest total wins. A boat that's on only one sheet either finished about where it's written or didn't finish, which the table shows as `3/DNF`. A race that's on only one sheet may not have been sailed, so the totals allow for leaving it out. A race that's ruled to have had no finishers is left out. A disqualified boat (DSQ) scores as a DNF does, the boats behind it move up, and its race counts even if no other boat finished.

Of boats whose totals are the same single number, the one with the better score in the last race ranks higher, even if that score is dropped. If they scored the same, the race before decides, and so on back. Boats with the same score in every race stay tied. A prize that's won this way says so, as in `357 Tern (4 points, on the tie-break)`. While either total is a range, or a dispute could change the tie-break, the two ranks overlap. A dispute that could decide a tie-break for a prize is one to settle first.

## Limits
Each of these can give a prize to the wrong boat, so look out for them.
- **A boat that finished no race can win a prize,** if fewer boats finished than there are prizes. So can one that's disqualified from every race.
- **Slips on both sheets in one race can hide a dispute.** Say that one volunteer misses the winner, and the other writes it second. The runner-up is then given first place, with no dispute over it. Correct the sheets, as a ruling is refused.
- **A ruling can move an open number within its dispute.** With 142 and 242 entered and `42 5 6 42` on both sheets, the ruling `5 6 142 242` is accepted.
- **A boat that's written again in short can become another boat.** With 142 and 242 entered, the 42 in `142 5 42` is read as 242. The only sign is a note under FINISHING ORDERS.
- **A visitor whose number fits an entrant scores for that entrant.** If 357 stays ashore and a visitor, 57, races, 357 gets its places with no warning. Typed as `=57` on both sheets, it's shown by the prizes.

The checks on what's typed have limits too.
- **A boat that isn't entered** is shown by the prizes only if both sheets have its number in the same race. It isn't if one volunteer missed it, wrote `?` or misread it, or if what either wrote fits an entrant. When it's shown, the prizes are still worked out without it, so add it to the entry list if it was racing.
- **A `#`** is refused only if it's the first on its line and straight before a digit. `# 22`, `#K7` and `##22` are comments, and hide the rest of their line.
- **A time** is refused only on a sheet, alone on its line and typed as `9:05` or `13:30`. `13: 30`, `13:30 11 22` and `1:30pm` are read as races, and `1330` among a race's boats as a sail number. In the rulings, `13:30` is a ruling on race 13.

## What's proved, and what's tested
The proofs run from the entry list, the sheets and the rulings, once they've been parsed, to the places, totals, prizes and disputes that the report is written from. `Day.new`, `settling_only_removes_doubt` and `last_race_breaks_tie` in src/day.stet have the claims about a whole day, src/unlisted.stet has the one on numbers that aren't entered, and the lemmas are in src/proofs/.

### Proved whatever the sheets and the rulings say
Numbers:
- A number fits a sail just when the sail ends with it, allowing for zeros in front. `=7` fits only 7.
- A number that fits just one entrant is always read as that boat. One that fits several is read as one of them only if all the others are elsewhere on the line: each is named there, or is among boats for which the line has at least as many open numbers.
- A number that's written twice on a line is read the same way both times.
- A number is found to be missing from the entry list, in a race, just when one sheet has it there, the other has it too or a shortening of it, and neither fits an entrant. The rulings play no part.

Places and totals:
- If both sheets surely have two boats, and in the same order, both finish and no ruling reverses them. Unless one is disqualified, the first has the better place both at best and at worst.
  - A sheet *surely has* a boat if a number is read as it, or if a number that fits it is written once for each entrant that it fits, as with two 42s for 142 and 242.
  - It has one boat ahead of another if every number that could be the first is before every number that could be the second.
- Each race that has a boat on either sheet is scored once, unless it's ruled to have had no finishers. No other race is scored.
- Every range of places is between 1 and the number of entrants. No range of places, points or totals runs backwards.
- A boat's total, with its worst race dropped, is in the range that's shown. That holds for any places in its ranges, and whichever doubtful races were sailed.
- The race in ( ) is one that the boat drops. Once two races were surely sailed, a race is marked whenever one of those is sure to be the boat's worst.

Ranks and prizes:
- A boat whose worst total is below another's best has the better rank, both at best and at worst.
- The tie-break only narrows the rank that the totals give, and never that of a boat whose total is a range.
- Of two boats on the same single total, take the last race in which either may have taken a place. One ranks higher if it surely took a place there and the other surely didn't, or if it's ahead on both sheets and neither is disqualified.
- A prize is settled just when some boat is left no other rank. It's open only while a boat that it names has a range of totals, or is level with another and the tie-break hasn't separated them.
- A prize names every boat that could win it or tie for it, going by the totals and the tie-breaks that the report has decided. A settled prize has one winner, and the boats of a tied prize do tie for it.

Rulings:
- A settlement is accepted only if it's the only one for its dispute and has just that dispute's boats. Each boat that both sheets surely have must finish, in any order that they agree on, and the number of finishers must be in the dispute's range. The dispute then has that order, and the others stay open.
- A boat is disqualified only if it finished, and its dispute, if it's in one, is settled.
- Settling more disputes, with the same disqualifications, only removes doubt. No place or total leaves the range that it had, and a settled prize stays with its boat, even one that's won on the tie-break.

A settlement isn't checked against where an open number, or a boat that's on only one sheet, is written inside its dispute. See [Limits](#limits).

### Proved if one volunteer got each race right
A volunteer *got a race right* if their line has each boat that crossed once, in order, by a number that fits it or that fits nobody, such as `?`. A boat that isn't racing may be there too, if its number fits nobody. It may be a different volunteer in each race. The rulings must also be true and have every disqualification, and some race must have been sailed. Then:
- On the line that's right, a number that's read is the boat that was seen, and an open number has that boat among its choices.
- Every boat's true place is in its range, and no boat is said to have surely finished if it didn't. A disqualified boat takes no place, and a race that's left out had no finishers.
- The true totals are in range. So are the true ranks, with ties broken on the last race and so on back, and what's said of each prize is true.
- Who gets a prize depends only on the disputes that "could change" it. So a dispute that can wait changes no prize, even through the tie-break.

If both volunteers slipped in the same race, even a settled prize can be wrong. See [Limits](#limits).

### Only tested
- Reading the command line and the files, with the refusals of `#22`, a time and a second `--rulings`. Also passing the files to `Day.new`, and printing the report. That includes the order of the boats inside [ ], the order of the table's rows and of the disputes, the lines on numbers that aren't entered and their order, and where the report mentions the tie-break.
- That a number isn't offered as a boat that open numbers have used up. On drawn lines, each number is offered as just the boats that the rest of its line can do without.
- That a true ruling is accepted, and the words of a refusal. Also the refusals for a boat that's left unmentioned or disqualified twice, and for a race that's on neither sheet.
- That a disqualification leaves the finishing orders as they were, apart from its mark.
- That a boat stays ahead when it takes several different numbers to show that a line has it, as with `42 2 2` for 142, 242 and 52.
- Some races that neither volunteer got right, as when each missed a different boat, each is right about a different dispute, or a boat is written twice.
- That the ranges are no wider than they need be when the sheets name the same boats, in any order. With open numbers, or boats that are on only one sheet, they may be wider.
- That a tie-break follows the order that a ruling gives two boats. Also that a dispute can wait if it only moves both of two level boats, or is in a race that their tie-break can't go back to.
- The places and what's at stake that are given for a dispute.
- That the program ends, and doesn't panic. The proofs are about runs that finish, and indexes and sums are checked at run time.

The main test of these types up drawn days of six boats, runs the command and reads its report back. It checks that against every way that the day could have gone, by a model that shares no code with the program (src/end_to_end/model.tests). Then it settles the disputes and runs the command again, to see that the first report's totals and prizes are kept. Its sheets have numbers that fit two entrants, swaps, omissions, strays, boats that are written twice and races that a volunteer gave up on. A second test adds true rulings to such days one at a time, checks what each changes, and checks the last report against the model in the same way.

"Could change" errs on the safe side. It goes by each boat's own best and worst totals, and allows for a tie-break wherever two of those ranges meet. So it may list a dispute that turns out not to matter, and an open prize may name a boat that can't win it.
