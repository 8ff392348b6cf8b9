# Reviews

## 2027-01-07, of commit 87cb288
**No bug was found.**

What was tried:
- About 8,000 drawn days of 2 to 7 boats and 1 to 5 races, through the built program and against a scorer written for this review. The sheets had swaps, omissions, repeats, strays, `?` and numbers that fit several entrants. On half of the days, both volunteers made slips.
- Each day's disputes were settled in several ways. Totals and ranks stayed in range, and settled prizes stayed put. No dispute changed a prize that it wasn't listed for, or moved a total by more than was at stake. Every open prize had a dispute to settle. Where a volunteer got each race right, every true ruling was accepted.
- About 24,000 fully ruled reports, many with disqualifications, had the right places, drops, totals, tie-breaks, order of rows and tie-break wording.
- Odd files: a byte-order mark, CR line ends, Latin-1, wide and control characters in names, a huge race number, a sheet cut short, races numbered differently on the two sheets, and a race or ruling given twice. Also one sheet as both through a link, the report piped back in, and a full disk.
- 300 boats in 50 races, with one sheet reversed, empty, all `?` or all shortened, and with 300 prizes. The slowest took about 1 s.

### For the owner to decide
README.md or NOTES.md allows each of these, but each can give a prize to the wrong boat.

1. **A boat that never sailed can win a prize.** Enter 11, 22 and 33, with `1: 11 22` and `2: 11 22` on both sheets. 3rd prize is settled for 33. So it is if 33 finishes both races and is disqualified from both. Should that prize be withheld?
2. **Two slips in one race can hide a dispute.** Say that they crossed as 22, 11, 33. Ann swaps two and writes `1: 11 22 33`, and Bob misses one and writes `1: 11 33`. 1st prize is settled for 11, though only Ann has it ahead of 22. The true ruling, `1: 22 11`, is refused until the sheets are corrected. Should a boat that's on just one sheet put its neighbors in doubt?
3. **A ruling can move an open number to where neither sheet has it.** Enter 142, 242, 5, 6 and 8, with `1: 42 5 6 8 42` on both sheets. The ruling `1: 5 6 8 142 242` is accepted without a warning, and 5 gets 1st prize, though both sheets have it second. With `1: 6 5 42 8` and `1: 8 6 5 142`, the ruling `1: 142 6 5 8` is accepted too, though 142 can only be behind 6 and 5 on either sheet. Should these be refused?
4. **A boat that's written again in short becomes another boat.** With the same entrants and `1: 142 5 42 6` on both sheets, 3rd prize is settled for 242, which neither volunteer wrote in full. That's wrong if the 42 was 142 again. The only sign is a note under FINISHING ORDERS. Should it be shown by the prize?
5. **A time on a line of its own is read as a race.** Enter 11, 22 and 130, with `1: 11 22 130` and then `13:30` on both sheets. That makes a race 13, which 130 wins, and 1st prize is settled for 130 on the tie-break. On just one sheet, it shows as a dispute. Should a line that looks like a time be refused?

## 2027-01-07, of commit 05385ba
**One small bug was found.** It leaves a prize open that should be settled. No prize was wrongly settled by it without a wrong ruling.

What was tried, where the last review didn't look:
- About 67,000 drawn days of 2 to 7 boats, most with nested numbers such as 2, 42, 142, 7, 07 and K7, and with both volunteers slipping. Each line was checked against every way of giving its numbers to different boats. A boat that's ahead on both sheets stayed ahead, even where it took several open numbers to show it.
- On those days: the choices given for each open number, each dispute's places, and the order of the disputes, of the table's rows and of the boats inside [ ]. Swapping the sheets, or shuffling the entry list or the rulings, changed no place, total or prize.
- About 163,000 rulings, true or not, added one at a time. Every dispute could be settled, no place or total left its range, and no prize was open at the end.
- The command line: repeated options, `-`, an empty path, a folder, files in the wrong order, UTF-16, a closed output, and the limits of `--prizes`.
- 20 boats in 1,000 races and 1,000 boats in 10, with sails numbered from 1, lines written twice, every other boat missed, and a prize for every boat. The slowest took 1.4 s.

### Bugs
1. **Two 42s don't rule out 142 and 242 for the rest of their line.** Enter 142, 242, 52, 5 and 6. Ann has `1: 42 42 5 6 2`, and Bob has `1: 142 242 5 6`.
   - **Right answer:** the 2 is 52, and 3rd prize is settled for 5, as it is when Ann writes `42 42 5 6 52`. NOTES.md says that two 42s put 142 and 242 on the line, and that a number is read as one boat if the others that it fits are elsewhere on its line.
   - **What it did:** it says "2 on ann.txt could be 142, 242 or 52", and makes the whole race one dispute. 52, which Ann has last and Bob doesn't have, is named for all three prizes, and 3rd is open. The ruling `1: 142 242` is refused, while `1: 52 142 242 5 6` is accepted and gives 52 1st prize.
   - A `?` or a stray in place of the 2 is also said to be possibly 142 or 242, though NOTES.md allows only "any entrant that the line lacks". It too pulls 5 and 6 into the dispute.

### For the owner to decide
These add to the five above. None breaks a written rule, but each can give a prize to the wrong boat.

6. **A second `--rulings` silently replaces the first.** Enter 11, 22 and 33, with `1: 11 22 33` and `2: 11 22 33` on both sheets. Put `1: 11 DSQ` in one file and `2: 11 DSQ` in another, and pass `--rulings` for each. The first file is never read, and 2nd prize is settled for 11. With both rulings in one file, it goes to 33. Should a repeated option be refused?
7. **A boat that isn't entered can score for one that is.** Enter 11, 22 and 357. Say that 357 stays ashore and a visitor, 57, wins, so both sheets rightly have `1: 57 11 22`. 1st prize is settled for 357, and nothing in the report mentions 57. Should it point out a boat that neither volunteer wrote in full all day?
8. **A late entry that's left off the list vanishes from the results.** Enter 11, 22 and 33, with `1: 44 11 22 33` on both sheets. 1st prize is settled for 11, and the only sign of 44 is a note under FINISHING ORDERS. Should an unknown number that's on both sheets be shown by the prizes?
9. **Sail numbers typed as `#22` are a comment.** Enter 11, 22 and 33, with `1: 11 22 33` and `2: #22 #11 #33` on both sheets. Race 2 is left out without a word, and 1st prize is settled for 11 instead of 22. Should a `#` that's straight before a digit be refused?
