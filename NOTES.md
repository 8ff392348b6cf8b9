# Notes

## Rules that must always hold
1. A boat placed ahead of another on both sheets always stays ahead. No ruling changes the order in which they crossed, and a disqualification changes only the scoring.
2. A shortened number that fits two entrants is never assigned by guessing. No number is offered as a boat that the rest of its line has used up.
3. A prize is called settled only when the boats' best and worst possible totals leave no doubt, or when those totals are the same single number and the tie-break leaves none.
4. Each boat's worst race is dropped, and its total is between the best and the worst that are shown.
5. If either volunteer got a race right, every boat's true place is in the range that it's given.
6. A dispute that's said to be able to wait can't change who gets a prize, or who ties for it, even through the tie-break.
7. Settling a dispute only removes doubt. No place or total leaves the range that it had without that ruling, and a settled prize stays with its boat. If the rulings are true, rules 3 to 6 hold with them, disqualifications included.
8. The tie-break does nothing but rank boats that are level on points, so a boat with fewer points never ranks behind a boat with more.
9. A number that fits no entrant, and that both sheets have in the same race, is always shown by the prizes.

## Other rules

### The command line and the files
- Of two `--prizes`, the last counts. A second `--rulings` is a wrong command line, even if it names the same file.
- A line of a file may end with LF, CR LF or CR, and a race's line may begin with "Race".
- The same file can't be both sheets. An empty entry list, a sail number that's entered twice and a race that's on a sheet twice are refused. So is a day with no races, even if it's the rulings that leave it none.

### Numbers
- Numbers are shortened from the front only, so 14 doesn't fit 142. Letters match in either case, and 07 fits 7 as well as 107.
- A number that fits several entrants is read as one of them if the others are elsewhere on its line, and the report points that out. Otherwise it's open. It's read the same way each time that it's on the line. The other sheet is never used to pick a boat, so open numbers that look alike on the two sheets may be different boats.
- With at least one open number for each boat of a group, those boats are all on the line, and each is ahead of what follows all of those numbers. With exactly one for each, the group is also used up, so no other number, `?` or stray can be one of its boats. Named boats are taken out first, and each group is counted by itself. With 142, 242 and 52 entered:
  - `42 42` uses up 142 and 242, and `42 2 2` uses up all three. In `42 42 2 2`, 52 is written twice.
  - `42 42 42` uses up nothing. Nor does `42 42 52 2`, whose 2 is a third number for two boats.
- A number that fits nobody, or several boats that are all elsewhere on its line, is like `?`. It could be a boat that isn't racing or any entrant that the line lacks, and it's never assigned. So in `42 5 142 242` the 42 is a stray, and not a repeat.
- An unknown number that's shown by the prizes is named by its longer form, without its `=`. So 7 against 07 is named as 07, and 44 against `144 244` shows both, but `=44` isn't a shortening of 144. They're listed by their first race and then alphabetically, which puts 144 before 44.

### Races and disputes
- Races are matched by their numbers, and scored in that order. A race with no boats on either sheet wasn't sailed. If one sheet has no number for it that fits an entrant, it counts as a race that's on only one sheet.
- A boat that's on neither sheet didn't finish, unless an open number could be it.
- Where both sheets name extra entrants in the same bunch, at least as many finished as are on the sheet with fewer.
- A boat that's written twice on a line could be at either place, so it doesn't show where a doubtful boat between the two crossed.
- Disputes are listed by the highest prize that they could change, then by the points at stake, and then in the order of the day.
- The tie-break separates two boats only if it goes the same way however the disputes are settled. It can do so where their ranges of places overlap, since two boats can't share a place and one that both sheets have ahead is ahead. A dispute that could decide it for a prize can't wait, even in a dropped race or while the totals are still ranges. If no points are at stake there, the report says "At stake: the tie-break for 11 and 22."

### Rulings
- A ruling may write boat 7 as `=7`, but not as `07`. `DNF` applies to just the boat before it, anywhere on the line.
- Disputes are found and explained from the sheets alone. Rulings change only their places, their urgency and whether they're listed.
- A sheet names a boat if one of its numbers is read as that boat. `42 42` names neither 142 nor 242, so if it's on just one sheet a ruling needn't mention them, and RULINGS then says that they didn't finish. Both sheets agree on two boats' order only if each surely has both.
- Of several mistakes in the rulings, one is reported: the first that's mistyped, or else the first wrong settlement, or else the first wrong disqualification.
