# Reviews

## 2027-01-07, of commit 87cb288
**No bug was found.**

What was tried:
- About 8,000 drawn days of 2 to 7 boats and 1 to 5 races, through the built program and against a scorer written for this review. The sheets had swaps, omissions, repeats, strays, `?` and numbers that fit several entrants. On half of the days, both volunteers made slips.
- Each day's disputes were settled in several ways. Totals and ranks stayed in range, and settled prizes stayed put. No dispute changed a prize that it wasn't listed for, or moved a total by more than was at stake. Every open prize had a dispute to settle. Where a volunteer got each race right, every true ruling was accepted.
- About 24,000 fully ruled reports, many with disqualifications, had the right places, drops, totals, tie-breaks, order of rows and tie-break wording.
- Odd files: a byte-order mark, CR line ends, Latin-1, wide and control characters in names, a huge race number, a sheet cut short, races numbered differently on the two sheets, and a race or ruling given twice. Also one sheet as both through a link, the report piped back in, and a full disk.
- 300 boats in 50 races, with one sheet reversed, empty, all `?` or all shortened, and with 300 prizes. The slowest took about 1 s.

### For the owner to decide
README.md or NOTES.md allows each of these, but each can give a prize to the wrong boat.

1. **A boat that never sailed can win a prize.** Enter 11, 22 and 33, with `1: 11 22` and `2: 11 22` on both sheets. 3rd prize is settled for 33. So it is if 33 finishes both races and is disqualified from both. Should that prize be withheld?
2. **Two slips in one race can hide a dispute.** Say that they crossed as 22, 11, 33. Ann swaps two and writes `1: 11 22 33`, and Bob misses one and writes `1: 11 33`. 1st prize is settled for 11, though only Ann has it ahead of 22. The true ruling, `1: 22 11`, is refused until the sheets are corrected. Should a boat that's on just one sheet put its neighbors in doubt?
3. **A ruling can move an open number to where neither sheet has it.** Enter 142, 242, 5, 6 and 8, with `1: 42 5 6 8 42` on both sheets. The ruling `1: 5 6 8 142 242` is accepted without a warning, and 5 gets 1st prize, though both sheets have it second. With `1: 6 5 42 8` and `1: 8 6 5 142`, the ruling `1: 142 6 5 8` is accepted too, though 142 can only be behind 6 and 5 on either sheet. Should these be refused?
4. **A boat that's written again in short becomes another boat.** With the same entrants and `1: 142 5 42 6` on both sheets, 3rd prize is settled for 242, which neither volunteer wrote in full. That's wrong if the 42 was 142 again. The only sign is a note under FINISHING ORDERS. Should it be shown by the prize?
5. **A time on a line of its own is read as a race.** Enter 11, 22 and 130, with `1: 11 22 130` and then `13:30` on both sheets. That makes a race 13, which 130 wins, and 1st prize is settled for 130 on the tie-break. On just one sheet, it shows as a dispute. Should a line that looks like a time be refused?
