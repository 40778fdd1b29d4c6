# Notes
README.md explains the words that are used here.

## Rules that must always hold
1. No row or column with a published total contains exactly one hidden count.
2. Every visible number is the true count, and every share is the true one to the nearest tenth, with an exact half going up.
3. No small count is published. However many releases they combine, nobody can work out a hidden value, or tell that a hidden count or a count of an unmerged table is small. README.md says what they're taken to know, and where the protection ends.
4. Public sessions see only what has been released. No reply to them has a hidden value, a reason for hiding one, an instruction or a warning, and `SHARES` tells nothing that `SHOW` of the same edition doesn't.
5. What's released is exactly what was reviewed. An edit, or a later release from the dataset, voids a review, which is then never said to await approval.
6. A release and its shares are the same for everyone and never change, and a confirmed release is never lost.
7. A release shows every cell that was kept, and hides every cell that was withheld. No instruction is lost unasked, or weakens any protection.
8. A count that a release withheld could be 5 or more away from its true value, whatever has since been cleared, edited or released.
9. No waiting review is shown without a warning for each table whose withheld count it would newly give away.
10. Whether a review passes, and what it hides, never depends on the tables' names.
11. A repeat with no instructions is never refused.
12. Idle public sessions never keep a statistician out, or cost a signed-in one their place.
13. A review or a worksheet comes within 10 seconds, however many tables have instructions. Several reviews at once may take longer.

## Other rules
### Tables
- Any statistician may edit, review or approve any table, even their own. Tables aren't deleted, and the desk holds up to 1,000 tables and 1,000 releases (`ERR full`).
- Commands may be in any case, but names and categories must match exactly. A table's name has 1 to 40 of `a-z`, `0-9` and `-`.
- A merged row or column can be named by its label or by any of its categories. `PICK` keeps the merges of a dimension that stays.
- To the public, an unreleased table is the same as a missing one.
- A column of `SHARES` may have just one `x`, for a count that `SHOW` gives.

### Reviews
- Review numbers count up across all tables. A second review that finds the same keeps its number, and a refused edit or review changes nothing.
- A release also voids its dataset's reviews that are still being worked out (`ERR overtaken`). A table with a void review "needs review", and `DRAFT` shows its plain counts.
- Totals are hidden if they're small, and otherwise only as a last resort.
- Someone who knows which combinations are empty learns from a release no new sum or difference of the cells that earlier ones hide. Others may learn one that this person could already work out.
- A cell that's hidden for a merged-away count, or for an earlier release's withheld count, "protects a count that earlier releases don't show". Protecting a merged-away count leaves the other hidden cells and their reasons alone. A cell that's hidden because the search gave up gets the same kind of reason as any other.
- A review is refused if showing a cell would expose another count, but subtraction gives the cell to someone who knows which combinations are empty. For example, release commuting by region and mode with Ashford+Skerry, then with cycle+ferry, and then review it with Ashford+Fernvale.
- `ERR exposed` names a cell of the table, or else one that an earlier release hides, by that release's labels, or a small count of an unmerged table, with its dimensions in the order of `DATASETS`.
- A repeat, even with its rows and columns swapped, hides just what the earlier releases hide, and needs no search unless it withholds a cell or keeps a hidden one. It never gets `ERR exposed`: if that search can't tell, `ERR conflict` names the first such instruction. A table of new sums of shown cells isn't a repeat.

### Instructions
- `KEEP`, `WITHHOLD` and `CLEAR` are edits, even if the cell already has that instruction. A cell's later instruction replaces its earlier one. Zeros and small counts can't be instructed (`ERR fixed`), and `CLEAR` of any cell with no instruction gets `ERR uninstructed`.
- An instruction moves to the cell with the same two labels, either way round. If there's none, `ERR instructed` names the first such instruction in the worksheet's order, by its labels before the edit.
- It's a conflict to keep what an earlier release hides, or to withhold a count that one has told too closely, or that subtraction gives to someone who knows which combinations are empty.
- A review takes the withheld cells and then the kept ones, each in the worksheet's order, and `ERR conflict` names the first that can't be followed along with those before it. In the rare case that they leave some other cell that can be neither shown nor hidden, it names the first that a review without them wouldn't follow, which may not be to blame.
- Keeping only cells that would be shown anyway is never a conflict. A table that's refused both with and without its instructions gets the `ERR exposed` that it would get without them.
- A warning is given if the count would be shown, or found by someone who adds and subtracts and knows which combinations are empty, unless earlier releases alone give it.
- Warnings go by the instructions as they are when the worksheet is sent, reviewed or not, and change no review. They come between the reasons and the instructions, in the order of `TABLES`, and each names the first such cell of its table.

### Sessions
- A token is the rest of its `LOGIN` line, so it may have spaces inside. A `LOGIN` with no token changes nothing (`ERR usage`).
- A connection is closed after a wrong token, a line over 1,024 bytes, or an unknown command from the public. A line has 15 minutes from its first byte, however many pauses it has.
- A session is quiet while the desk is waiting for its next line, even if part of one has come. One that gives way is sent nothing, or `ERR busy` if it's partway through a line. A session whose replies are still being sent isn't quiet, but is closed if it reads none of them for a minute.
- When a flood of new connections fills the desk, those that have sent nothing yet may give way in under 5 seconds.
