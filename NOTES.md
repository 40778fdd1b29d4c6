# Notes

## Open questions
None.

## Rules that must always hold
1. No row or column with a published total contains exactly one hidden cell.
2. Every visible number is the true count.
3. No small count is published, and no hidden value can be worked out by subtraction, from one release or from several.
4. Nobody can work out a hidden value, or tell that a hidden count is small, however many releases they combine. README.md says what this reader knows, and where the protection ends.
5. Public sessions see only what has been released, and never a hidden value or why it was hidden.
6. What's released is exactly what was reviewed, so any edit requires another review.
7. A release never changes, and isn't lost once it's confirmed.
8. Nobody can tell that a small count of an unmerged table is from 1 to 4, whichever releases they combine, unless releases saved by an older build already told them.
9. Idle public sessions never keep a statistician out, or cost a signed-in one their place.
10. No review is said to await approval once its dataset has had a later release.
11. A release shows every cell that was kept, and hides every cell that was withheld. No instruction is lost unasked, or weakens any protection.
12. Whichever releases a reader combines, each count withheld in them could be 5 or more away from its true value, whatever has since been cleared, edited or released.
13. No reply to the public tells whether a cell was kept or withheld.
14. Every share that's given is the true one, to the nearest tenth, with an exact half going up.
15. An edition's shares are the same for everyone, and never change.
16. `SHARES` tells nothing that can't be worked out from `SHOW` of the same edition.
17. Whether a review passes, and what it hides, never depends on the tables' names.
18. Without instructions, a table is never refused if releases already show all its cells, or if it has the same rows and columns as a release that this build made.
19. No waiting review is shown without a warning for each table whose withheld count it would newly give away. The public never sees one.
20. A review or a worksheet comes within 10 seconds, however many tables have instructions.

## Other rules
- Any statistician may edit, review or approve any table, even their own. Tables aren't deleted.
- Totals are hidden if they're small, and otherwise only as a last resort.
- Review numbers count up across all tables. A second review that finds the same keeps its number, and a rejected edit voids nothing.
- A release voids the waiting reviews of its dataset's other tables, and any that are still being worked out (`ERR overtaken`). `DRAFT` and `TABLES` then say "needs review", and `DRAFT` shows the plain counts.
- Adding and subtracting across releases finds no small count of any table that could be made, even for a reader who knows which combinations are empty.
- A release tells that reader no new sum or difference of the cells that earlier ones hide. Other readers may learn one, if that reader could already work it out.
- Protecting a merged-away count only adds hidden cells, each of which "protects a count that earlier releases don't show". The other hidden cells and their reasons stay, and a review that's safe already gains none.
- Where a cell can be neither shown nor safely hidden, the review is refused. That happens in two rare cases.
  - Releases saved by an older build have given away a count, such as Holm/epilepsy, and with it a sum that the new table has, such as Ashford+Holm/epilepsy.
  - Showing the cell would expose another count, but subtraction gives the cell to someone who knows which combinations are empty. For example, release commuting by region and mode with Ashford+Skerry, then with cycle+ferry, and then review it with Ashford+Fernvale.
- `ERR exposed` names a cell of the table, or else one that an earlier release hides, by that release's labels, or a small count of an unmerged table, with its dimensions in the order of `DATASETS`.
- A cell that's hidden only because the search reached its limit gets the same kind of reason as any other. A review isn't refused over an earlier release's cell, or an unmerged table's, until that cell's search has been offered all the effort that's left.
- A table is a repeat if each of its cells is shown by some release, or hidden by one that this build made. That includes a copy with its rows and columns swapped. A repeat hides just what those releases hide, and needs no search unless it withholds a cell or keeps a hidden one. It never gets `ERR exposed`: if that search can't tell, `ERR conflict` names the first such instruction.
- Every other review checks all the earlier releases' hidden and withheld cells again, and is refused if its search can't tell, because it ran out of effort, went too deep or met numbers that were too large. So after hard enough releases, any table that isn't a repeat can be refused for good, even a safe one. That includes a copy of an older build's release, and a table of new sums of shown cells. It's rare, but it doesn't take an older build's releases.
- `KEEP`, `WITHHOLD` and `CLEAR` are edits, even if the cell already has that instruction. `CLEAR` of a zero or a small count gets `ERR uninstructed`.
- `ERR instructed` names the first instruction in the worksheet's order, by the labels that its cell has before the edit.
- A review takes the withheld cells and then the kept ones, each in the worksheet's order, and `ERR conflict` names the first that can't be followed along with those before it. So where a kept cell would give a withheld one away, it names the kept one.
- If instructions leave some other cell that can be neither shown nor hidden, `ERR conflict` names the first one that a review without them wouldn't follow, which may not be the one to blame. That's been seen only in a test that cuts the search short. Keeping only cells that would be shown anyway is never a conflict.
- It's also a conflict to withhold a count that subtraction gives to someone who knows which combinations are empty, or to give an instruction that the search can't tell is safe.
- A table that's refused both with and without its instructions gets the `ERR exposed` that it would get without them.
- A cell that's hidden for an earlier release's withheld count "protects a count that earlier releases don't show".
- The 10 seconds are for one review at a time. Several at once wait their turns, and may take longer.
- Approving a review that an older build saved reviews the table again first. It's released if the new review finds the same, and otherwise the reply is `ERR stale` or `ERR exposed`.
- A merged row or column is labeled with its categories, as in `Holm+Skerry`, and can be named by any of them. `PICK` keeps the merges of a dimension that stays.
- `SHOW` and `DOWNLOAD` give the latest edition unless one is named. To the public, an unreleased table is the same as a missing one.
- A zero's share is `0.0` even if its row's total is hidden, since that's so whatever the total is.
- Rule 1 is about counts. A column of `SHARES` may have just one `x`, for a count that `SHOW` gives.
- Commands may be in any case, but names and categories must match exactly. A table's name has 1 to 40 of `a-z`, `0-9` and `-`.
- The desk holds up to 1,000 tables and 1,000 releases (`ERR full`).
- A token is the rest of its `LOGIN` line, so it may have spaces inside. A `LOGIN` with no token changes nothing (`ERR usage`).
- A connection is closed after a wrong token, a line over 1,024 bytes, 15 idle minutes, or an unknown command from the public. A line has 15 minutes from its first byte, however many pauses it has.
- A session is quiet while the desk is waiting for its next line, even if part of one has come. One that gives way is sent nothing, or `ERR busy` if it's partway through a line. A session whose replies are still being sent isn't quiet, but is closed if it reads none of them for a minute.
- When a flood of new connections fills the desk, those that have sent nothing yet may give way in under 5 seconds.
