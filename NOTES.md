# Notes

## Open questions about the spec
- **How are ties broken?** The spec gives no tie-break, and says that only totals settle a prize. So boats on equal totals are shown as tied, the prize isn't called settled, and the officer applies the club's rule. If that rule looks at single races, such as the last one, a dispute that's said to be unable to change the prizes could still decide the tie. Should disputes that move a tied boat be listed first?
- **Is the only race of the day dropped?** That would put every boat on 0 points, so nothing is dropped until there are two races.
- **Did a boat that's on only one sheet finish?** One volunteer may have missed it, or the other may have written it by mistake. Both are kept open, so that a prize never rests on one volunteer's word.
- **Is elimination a guess?** With 142 and 242 entered, "42" is read as 142 if 242 is elsewhere on the same line, since a boat finishes once. The report points out each shortened number that's read this way. The other sheet is never used to pick between two boats.
- **Could a shortened number be a repeat?** With `42 5 142 242`, the 42 is taken for a stray, as both boats that it fits are on the line. So against `5 142 242`, 5 is first with no dispute, and the 42 only gets a note. `142 5 142 242` is a dispute. The alternative is to let such a 42 be either boat, written twice.
- **May an open prize name a boat that can't win it?** Prizes go by each boat's own best and worst totals. With `3 1 2` against `1 2 3`, boat 2 (2-3 points) is named for 1st, though 1 (1-2 points) always beats it. The alternative is to compare boats race by race, which would also settle some prizes sooner.
- **Can a boat that finished no race win a prize?** It does, if fewer boats finished than there are prizes. The alternative is to leave that prize unawarded.

## Rules that must always hold
1. A boat placed ahead of another on both sheets always stays ahead.
2. A shortened number that fits two entrants is never assigned by guessing.
3. A prize is called settled only when the boats' best and worst possible totals leave no doubt.
4. Each boat's worst race is dropped, and its total is between the best and the worst that are shown.
5. If either volunteer got a race right, every boat's true place is in the range that it's given.
6. A dispute that I'm told can wait can't change who gets a prize, or who ties for it.

## Other rules
- A line of a file may end with LF, CR LF or CR.
- Races are matched by their numbers, and scored in that order. A line may begin with "Race".
- A race with no boats on either sheet wasn't sailed. If one sheet has no number for it that fits an entrant, all its boats are in doubt, and so is whether it was sailed. The totals then allow for the series with it and without it.
- A boat that's on neither sheet didn't finish, unless an open number could be it.
- Numbers are shortened from the front only, so 14 doesn't fit 142. Letters match in either case, and 07 fits 7 as well as 107.
- A number that fits nobody, or several boats that are all elsewhere on its line, is like `?`. It could be a boat that isn't racing or any entrant that the line lacks, and it's never assigned.
- Open numbers that use up their choices, as two 42s do with 142 and 242 entered, put those boats on the line without saying which is which. Each is ahead of what follows all of those numbers.
- Open numbers that look alike on the two sheets may be different boats.
- Where both sheets name extra entrants in the same bunch, at least as many finished as are on the sheet with fewer.
- A boat that's written twice on a line could be at either place, so it doesn't show where a doubtful boat between the two crossed.
- Disputes are listed by the highest prize that they could change, then by the points at stake, and then in the order of the day.
- The same file can't be both sheets. An empty entry list, a sail number that's entered twice, a race that's on a sheet twice and a day with no races are refused.
