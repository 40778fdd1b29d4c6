# Notes

## Open questions
1. **May a review hide a cell whose value someone could work out anyway?** Here it's refused instead, in two rare cases where the cell can't be shown either.
   - Releases saved by an older build have given away a count, such as Holm/epilepsy, and with it a sum that the new table has, such as Ashford+Holm/epilepsy. Showing the sum would give the count by plain subtraction. So the sum is treated as one of the cells that were given away.
   - Showing the cell would expose another, but subtraction gives it to someone who knows which combinations are empty. The protection against subtraction has always allowed for such a reader. For example, release commuting by region and mode with Ashford+Skerry, then with cycle+ferry, and then review it with Ashford+Fernvale. About 1 random review in 5,000 is refused like that.
2. **Should a small count be protected from bounds even if no release has it as a cell?** Here it's protected only from subtraction. Release clinics by region and condition with Dunmere+Skerry and asthma+epilepsy; with Dunmere+Holm and all conditions but arthritis; and with Dunmere+Holm, Fernvale+Skerry and arthritis+epilepsy. A reader can then tell that Fernvale/epilepsy is from 1 to 4. That happens in about 1 of 300 random runs of eight tables, and no run gave an exact value. Preventing it would hide more cells, and slow reviews.
3. **May the search's limit close a dataset for good?** Here it can, since every review has to check all the earlier hidden cells again, and refuses if it can't tell. That happens on 1 of 4,087 random desks that an older build filled, and hasn't been seen without such releases. The alternatives are to let that review take over 10 seconds, or to save what each review has found, for the next.
4. **Must a review answer within 10 seconds however many run at once?** Here each waits its turn. On four cores, 16 of the hardest took 8 seconds, and 40 took 15. The alternative is `ERR busy` for the later ones.
5. **Should idle public sessions give way when there's no room for another connection?** Here they keep their places for 15 minutes, and a statistician who arrives meanwhile gets `ERR busy`. The alternative is to disconnect a public session that's been quiet for a few seconds.

## Rules that must always hold
1. No row or column with a published total contains exactly one hidden cell.
2. Every visible number is the true count.
3. No small count is published, and no hidden value can be worked out by subtraction, from one release or from several.
4. Nobody can work out a hidden value, or tell that a hidden count is small, however many releases they combine. README.md says what this reader knows, and where the protection ends.
5. Public sessions see only what has been released, and never a hidden value or why it was hidden.
6. What's released is exactly what was reviewed, so any edit requires another review.
7. A release never changes, and isn't lost once it's confirmed.

## Other rules
- Any statistician may edit, review or approve any table, even their own. Tables aren't deleted.
- Totals are hidden if they're small, and otherwise only as a last resort.
- Review numbers count up across all tables. A second review that finds the same keeps its number, and a rejected edit voids nothing.
- A release voids the waiting reviews of its dataset's other tables, and any that are still being worked out (`ERR overtaken`). `DRAFT` and `TABLES` still say that a voided review awaits approval.
- Adding and subtracting across releases finds no small count of any table that could be made, and a release tells no new sum or difference of the cells that earlier ones hide. That holds even for a reader who knows which combinations are empty.
- `ERR exposed` names a cell of the table, or else one that an earlier release hides, by that release's labels.
- A cell that's hidden only because the search reached its limit gets the same kind of reason as any other. A review isn't refused over an earlier release's cell until that cell's search has been offered all the effort that's left.
- Approving a review that an older build saved reviews the table again first. It's released if the new review finds the same, and otherwise the reply is `ERR stale` or `ERR exposed`.
- A merged row or column is labeled with its categories, as in `Holm+Skerry`, and can be named by any of them. `PICK` keeps the merges of a dimension that stays.
- `SHOW` and `DOWNLOAD` give the latest edition unless one is named. To the public, an unreleased table is the same as a missing one.
- Commands may be in any case, but names and categories must match exactly. A table's name has 1 to 40 of `a-z`, `0-9` and `-`.
- The desk holds up to 1,000 tables and 1,000 releases (`ERR full`).
- A token is the rest of its `LOGIN` line, so it may have spaces inside. A `LOGIN` with no token changes nothing (`ERR usage`).
- A connection is closed after a wrong token, a line over 1,024 bytes, 15 idle minutes, or an unknown command from the public.
