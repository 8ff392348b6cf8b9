# Notes

## Open questions about the spec
- With 142, 242 and 52 entered, is the 2 in `42 42 52 2` a stray, or a third number for two boats? It's taken as a third, like three 42s, which keeps the doubt. In `42 42 2 2` the 42s do use up their boats, so 52 is written twice.

## Rules that must always hold
1. A boat placed ahead of another on both sheets always stays ahead. No ruling changes the order in which they crossed, and a disqualification changes only the scoring.
2. A shortened number that fits two entrants is never assigned by guessing.
3. A prize is called settled only when the boats' best and worst possible totals leave no doubt, or when those totals are the same single number and the tie-break leaves none.
4. Each boat's worst race is dropped, and its total is between the best and the worst that are shown.
5. If either volunteer got a race right, every boat's true place is in the range that it's given.
6. A dispute that I'm told can wait can't change who gets a prize, or who ties for it, even through the tie-break.
7. Settling a dispute only removes doubt. No place or total leaves the range that it had without that ruling, and a settled prize stays with its boat.
8. If my rulings are true, rules 3 to 6 hold for the report with them, disqualifications included.
9. A boat with fewer points never ranks behind a boat with more.
10. The tie-break changes no place, total, dropped race or finishing order.
11. A number that fits no entrant, and that both sheets have in the same race, is always shown by the prizes.
12. A number is never offered as a boat that the rest of its line has used up. Open numbers use up nothing if there are more of them than boats for them.

## Other rules
- A line of a file may end with LF, CR LF or CR.
- Races are matched by their numbers, and scored in that order. A line may begin with "Race".
- A race with no boats on either sheet wasn't sailed. If one sheet has no number for it that fits an entrant, all its boats are in doubt, and so is whether it was sailed. The totals then allow for the series with it and without it.
- A boat that's on neither sheet didn't finish, unless an open number could be it.
- Numbers are shortened from the front only, so 14 doesn't fit 142. Letters match in either case, and 07 fits 7 as well as 107.
- A number is read as one boat if the others that it fits are elsewhere on its line, and the report points that out. The other sheet is never used to pick between two boats.
- A number that fits nobody, or several boats that are all elsewhere on its line, is like `?`. It could be a boat that isn't racing or any entrant that the line lacks, and it's never assigned. So in `42 5 142 242` the 42 is a stray, and not a repeat.
- Open numbers that use up their choices, as two 42s do with 142 and 242 entered, put those boats on the line without saying which is which. Each is ahead of what follows all of those numbers.
- Boats that are used up count as elsewhere on the line for its other numbers, and for a `?` or a stray. Different numbers can use them up together, as `42 2 2` does with 142, 242 and 52. Three 42s don't stop two 7s from using up 7 and 17.
- An unknown number that's shown by the prizes is named without its `=`. `=44` isn't a shortening of 144, 07 counts as a longer form of 7, and a 44 against `144 244` shows both. Alphabetical order puts 144 before 44.
- Open numbers that look alike on the two sheets may be different boats.
- Where both sheets name extra entrants in the same bunch, at least as many finished as are on the sheet with fewer.
- A boat that's written twice on a line could be at either place, so it doesn't show where a doubtful boat between the two crossed.
- Disputes are listed by the highest prize that they could change, then by the points at stake, and then in the order of the day.
- The tie-break separates two boats only if it goes the same way however the disputes are settled. Otherwise their ranks overlap and their prize is open, even if their totals are known.
- Two boats can't share a place, and one that both sheets have ahead is ahead. So their ranges of places may overlap in the race that breaks their tie.
- A dispute that could decide a tie-break for a prize can't wait, even in a dropped race or while the totals are still ranges. If no points are at stake in it, it says "At stake: the tie-break for 11 and 22."
- The same file can't be both sheets. An empty entry list, a sail number that's entered twice, a race that's on a sheet twice and a day with no races are refused.
- `--rulings` is refused a second time even for the same file. Of two `--prizes`, the last counts.
- A ruling may write boat 7 as `=7`, but not as `07`. `DNF` applies to just the boat before it, anywhere on the line.
- Disputes are found and explained from the sheets alone. Rulings change only their places, their urgency and whether they're listed.
- A sheet names a boat if one of its numbers is read as that boat. Both sheets agree on two boats' order only if each surely has both.
- `42 42` on just one sheet names neither 142 nor 242, so a ruling needn't mention them. RULINGS then says that they didn't finish.
- Rulings that leave no race with a finisher are refused, like a day with no races.
- Of several mistakes in the rulings, one is reported: the first that's mistyped, or else the first wrong settlement, or else the first wrong disqualification.
