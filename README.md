# Two Finish Line Sheets

A command that reconciles two volunteers' finishing orders for model yacht races, and shows which disagreements could change the day's prizes.

    stet build
    tmp/main example/entries.txt example/ann.txt example/bob.txt

The report begins like this. It goes on to the other disputes, the series table with each boat's range of places, and each race's merged order.

    PRIZES
    1st  open     357 Tern (6 points) or 142 Kestrel (6-7 points)
    2nd  open     357 Tern (6 points) or 142 Kestrel (6-7 points)
    3rd  settled  8 Puffin (10 points)

    SETTLE THESE FIRST
    1. Race 3, places 2-3: could change 1st or 2nd prize
       ann.txt:  57 142
       bob.txt:  142 357
       The order of 357 and 142 isn't agreed.
       At stake: up to 1 point for 142.

To settle a dispute, correct the sheets so that they agree, and run it again. There are three prizes unless you pass `--prizes N`. It exits with 0 after a report, 1 for a mistake in a file, 2 for a wrong command line or a file that can't be read, and 3 if the report couldn't be written.

## The files
The entry list has a line for each boat, such as `142 Kestrel`. A sail number is digits and perhaps letters, and the name is optional. Each sheet has a line for each race, such as `1: 142 57 8`, with spaces or commas between the boats. `#` starts a comment.

| On a sheet | Means |
|-|-|
| `57` | A boat whose number ends with 57. If that fits two entrants and neither is elsewhere on the line, it stays open. |
| `=7` | Boat 7, where a plain `7` could also be the end of 17. |
| `?` | A number that couldn't be read. |

## Scoring
A boat scores its place, or one more than the number of entrants if it didn't finish (DNF). Its worst race is dropped once there are two, and the lowest total wins. A boat that's on only one sheet either finished about where it's written or didn't finish, which the table shows as `3/DNF`. Equal totals are shown as a tie.

## What's proved, and what's tested
These are proved for every input:
- If both sheets have one boat ahead of another, both finish, and the first has the better place both at best and at worst.
- A number is read as a boat only if it fits that boat, and every other boat that it fits is elsewhere on the line. So if the volunteer wrote each boat once, with a number that fits it, the boat that's read is the boat that was seen. A number that fits just one entrant is always read.
- However a boat's races turn out within their ranges, its total with the worst race dropped is between its best and worst totals.
- However the totals turn out within their ranges, a settled prize goes to that boat, with no tie.

These are only tested:
- Which sail numbers a shortened number fits.
- That the true place is in a boat's range if either sheet is right, or if the sheets keep the true order and no boat is missing from both.
- That a dispute that's said to wait can't change a prize, which is compared with settling small days in every possible way, and the order in which disputes are listed.
- Reading the files, passing each step's answer to the next, and printing the report.

"Could change" errs on the safe side. It goes by each boat's own best and worst totals, so it may list a dispute that turns out not to matter.
