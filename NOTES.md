# Notes

## Open questions
1. **How small is small?** The spec doesn't say. Here it's 1 to 4. A zero identifies nobody, so it's always shown.
2. **Is it enough that the desk never says why a cell is hidden?** All hidden cells look alike, and a table's numbers never show that one of them is small. But they can show that one is too large to be small, and so was hidden for another's sake. Preventing that would hide most of a table. Nor does a review allow for a reader who reasons from how the desk picks its extra cells.
3. **Do two releases of one dataset have to protect each other?** The spec speaks of one table, but a second could give away what the first hides. Here they do: adding and subtracting across releases finds no hidden value, nor a small count of any table that could be made, and a release tells no new sum or difference of the cells that earlier ones hide. A gap remains. Reasoning from bounds, such as "these two add up to 2, so both are 1", is ruled out within each table, but not across tables. So several releases together can show that a count is small, though not by subtraction alone. A review that meets such a count is refused.
4. **Can a release be withdrawn?** Not here, since "approval freezes the table" and the public may have a copy. An edit starts the next edition, and the earlier ones stay.

## Rules that must always hold
1. No row or column with a published total contains exactly one hidden cell.
2. Every visible number is the true count.
3. No small count is published, and no hidden value can be worked out by subtraction, from one release or from several.
4. Public sessions see only what has been released, and never a hidden value or why it was hidden.
5. What's released is exactly what was reviewed, so any edit requires another review.
6. A release never changes, and isn't lost once it's confirmed.

## Other rules
- Any statistician may edit, review or approve any table, even their own. Tables aren't deleted.
- Totals are hidden if they're small, and otherwise only as a last resort.
- Review numbers count up across all tables. A second review that finds the same keeps its number, and a rejected edit voids nothing.
- A release voids the waiting reviews of its dataset's other tables (`ERR overtaken`).
- A review is refused if earlier releases leave no way to protect one of its small counts (`ERR exposed`).
- A merged row or column is labeled with its categories, as in `Holm+Skerry`, and can be named by any of them. `PICK` keeps the merges of a dimension that stays.
- `SHOW` and `DOWNLOAD` give the latest edition unless one is named. To the public, an unreleased table is the same as a missing one.
- Commands may be in any case, but names and categories must match exactly. A table's name has 1 to 40 of `a-z`, `0-9` and `-`.
- The desk holds up to 1,000 tables and 1,000 releases (`ERR full`).
- A connection is closed after a wrong token, a line over 1,024 bytes, 15 idle minutes, or an unknown command from the public.
