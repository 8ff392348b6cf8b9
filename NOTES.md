# Notes

## Open questions about the spec
- **Must a ruling mention the boats behind two 42s?** With 142 and 242 entered, `42 42` on just one sheet has both boats but names neither. So a ruling needn't mention them, and RULINGS then says that they didn't finish. The alternative is to refuse the ruling until it mentions both.

## Rules that must always hold
1. A boat placed ahead of another on both sheets always stays ahead. No ruling changes the order in which they crossed, and a disqualification changes only the scoring.
2. A shortened number that fits two entrants is never assigned by guessing.
3. A prize is called settled only when the boats' best and worst possible totals leave no doubt.
4. Each boat's worst race is dropped, and its total is between the best and the worst that are shown.
5. If either volunteer got a race right, every boat's true place is in the range that it's given.
6. A dispute that I'm told can wait can't change who gets a prize, or who ties for it.
7. Settling a dispute only removes doubt. No place or total leaves the range that it had without that ruling, and a settled prize stays with its boat.
8. If my rulings are true, rules 3 to 6 hold for the report with them, disqualifications included.

## Other rules
- A line of a file may end with LF, CR LF or CR.
- Races are matched by their numbers, and scored in that order. A line may begin with "Race".
- A race with no boats on either sheet wasn't sailed. If one sheet has no number for it that fits an entrant, all its boats are in doubt, and so is whether it was sailed. The totals then allow for the series with it and without it.
- A boat that's on neither sheet didn't finish, unless an open number could be it.
- Numbers are shortened from the front only, so 14 doesn't fit 142. Letters match in either case, and 07 fits 7 as well as 107.
- A number is read as one boat if the others that it fits are elsewhere on its line, and the report points that out. The other sheet is never used to pick between two boats.
- A number that fits nobody, or several boats that are all elsewhere on its line, is like `?`. It could be a boat that isn't racing or any entrant that the line lacks, and it's never assigned. So in `42 5 142 242` the 42 is a stray, and not a repeat.
- Open numbers that use up their choices, as two 42s do with 142 and 242 entered, put those boats on the line without saying which is which. Each is ahead of what follows all of those numbers.
- Open numbers that look alike on the two sheets may be different boats.
- Where both sheets name extra entrants in the same bunch, at least as many finished as are on the sheet with fewer.
- A boat that's written twice on a line could be at either place, so it doesn't show where a doubtful boat between the two crossed.
- Disputes are listed by the highest prize that they could change, then by the points at stake, and then in the order of the day.
- The club's tie-break is left to the officer, so a dispute that could only matter to it can wait.
- A boat that finished no race wins a prize if fewer boats finished than there are prizes.
- The same file can't be both sheets. An empty entry list, a sail number that's entered twice, a race that's on a sheet twice and a day with no races are refused.
- A ruling may write boat 7 as `=7`, but not as `07`. `DNF` applies to just the boat before it, anywhere on the line.
- Disputes are found and explained from the sheets alone. Rulings change only their places, their urgency and whether they're listed.
- A sheet names a boat if one of its numbers is read as that boat. Both sheets agree on two boats' order only if each surely has both.
- Rulings that leave no race with a finisher are refused, like a day with no races.
- Of several mistakes in the rulings, one is reported: the first that's mistyped, or else the first wrong settlement, or else the first wrong disqualification.
