# Reviews

## 2027-01-08, at 71ce21b
Two bugs. No wrong number was found, and no leak to the reader that README.md describes.

Below, to "release" a table is to send `NEW`, a `MERGE` for each group that's listed, `REVIEW` and `APPROVE`. Each case starts on an empty desk.

### What was tried
All of it was on the built program.
- About 139,000 releases on 10,800 desks, with random merges and instructions. A separate program checked each one's counts, shares, CSV and instructions, and looked for lone hidden cells and for counts that subtraction gives. It found nothing.
- The bounds that a reader could put on hidden, withheld and merged-away counts, by linear programming, over 31,000 more releases.
- A search for the releases that make later reviews hardest.
- Odd text, huge numbers, lines of 1,024 and 1,025 bytes, 3,000 commands at once, strangers, a crowded desk and 15 quiet minutes.
- Six sessions editing, reviewing and approving at once, until a `kill -9`. All 521 confirmed releases came back as reviewed.
- Data that was cut short, removed, replaced while in use, reached through a link or opened twice.

### Bugs
**1. Nine approved releases leave a dataset refusing nearly every table, even one that tells nothing new.**

Release these tables of `clinics`, in this order and under these names. Every command succeeds.
```
name  rows       columns    groups
b     condition  region     diabetes+heart+cancer Ashford+Brightwater+Caldmoor+Dunmere
c     region     condition  Brightwater+Dunmere+Skerry Fernvale+Holm asthma+cancer+epilepsy
d     region     condition  Brightwater+Caldmoor+Dunmere asthma+diabetes+heart+epilepsy arthritis+cancer
e     condition  region     asthma+heart diabetes+cancer Brightwater+Fernvale+Holm Dunmere+Skerry
f     region     visits     Brightwater+Caldmoor
g     condition  region     asthma+diabetes+heart+arthritis cancer+epilepsy Ashford+Brightwater+Caldmoor+Fernvale+Skerry
h     region     condition  Ashford+Brightwater Caldmoor+Dunmere+Fernvale+Skerry asthma+arthritis+epilepsy
i     condition  region     asthma+cancer heart+arthritis Brightwater+Dunmere+Fernvale+Holm
a     region     visits
```
Then send:
```
NEW z clinics region condition
MERGE z Ashford Brightwater Caldmoor Dunmere Fernvale Holm Skerry
MERGE z asthma diabetes heart arthritis cancer epilepsy
REVIEW z
```
- **Right:** a review that hides nothing. The table's only number is the grand total, 2018, which is public already, and the desk has just found these nine releases safe together.
- **Seen:** `ERR exposed earlier releases would give away asthma/Skerry; merge it with more`, though nothing is left to merge. A restart doesn't help. A copy of each of the nine tables is refused too, as are all three unmerged tables, and 186 of 200 random ones. Nothing warns of this at the approval, and a release can't be withdrawn.
- If the last table is named `y` and not `a`, `z` passes, and only 16 of those 200 are refused.
- There's a way out, though nothing points to it. Once one of the few tables that pass is released (`x4`, region by condition with asthma+diabetes+arthritis+epilepsy), `z` passes too.
- README.md and NOTES.md say that the search's limit can close a dataset, but NOTES.md says that it hasn't been seen without an older build's releases. This desk has none. The case was found by searching, from the tables of test/slowest_review.py, and none of the random desks had it.

**2. A session that pauses for a minute partway through a line is closed, even a statistician's.**

On a desk with room, sign in, send `TAB` with no newline, and wait.
- **Right:** it stays open for 15 minutes. README.md says that a session may be quiet for that long, and NOTES.md says that it's quiet while the desk waits for its next line, "even if part of one has come".
- **Seen:** it's closed after 60 seconds, with no reply. So is a public one. Between lines, both last 900 seconds. This is minor, since it takes a client that sends keys as they're typed.

### For the owner to decide
These could hurt someone, though they're outside what README.md promises.

1. **Should the desk guard against a reader who knows how it picks cells?** Release clinics by region and condition, with no merges. It hides Holm's and Skerry's totals, and NOTES.md says that totals are hidden only if small or as a last resort. Holm's is at least 11, so the cause is Skerry, whose three hidden counts must then all be small. They're 2, 1 and 1 patients. In a copy of the program where Skerry has 7, just enough for one of them to be 5, both totals are shown. The reader does have to guess that there were no instructions. SPEC.md says that the public never learns why a cell was hidden.
2. **Should it guard against one who knows that Ashford has no ferry?** Release commuting by region and mode with Ashford+Brightwater+Skerry, withholding Fernvale/Total. Release another with Ashford+Holm and Caldmoor+Dunmere. With that one outside fact, Fernvale/ferry narrows from 1–23 to 1–4, and the withheld 111 from 108–130 to 108–111. A reader who knows every empty combination could tell that a hidden count was small on 23 of 2,197 random desks, and get within 4 of a withheld one on 18.
3. **Should small counts of other merges be protected from bounds?** These four releases of clinics by region and condition tell that Skerry has 1 to 4 patients with asthma, arthritis, cancer or epilepsy. That happened on one desk of about 2,750.
   - Dunmere+Skerry, asthma+heart+arthritis+cancer+epilepsy
   - Brightwater+Skerry, Caldmoor+Dunmere, asthma+arthritis+cancer, diabetes+epilepsy
   - Ashford+Dunmere+Skerry, asthma+diabetes+cancer+epilepsy, heart+arthritis
   - With conditions as rows: Ashford+Brightwater+Dunmere+Fernvale, Holm+Skerry, arthritis+cancer+epilepsy
4. **May a reader learn that one of two cells is small, or that a withheld count is nearly its most?** Clinics by condition and visits tells that cancer/monthly and epilepsy/monthly add up to 7. Withholding Caldmoor/cycle, which is 29, from commuting by region and mode tells that it's at most 29.
5. **Should the desk do more to notice that its data has gone back in time?** A forgotten release stops protecting its cells. Release README.md's `travel`, `kill -9` the desk, and cut state.1 to 2,908 bytes, just before the approval. The desk starts with no release and no warning. After `KEEP travel Holm ferry`, it releases another "edition 1", and the two together give Fernvale/ferry as 4. A cut inside a record is logged, and one after a clean stop is refused. Likewise, if the data folder is moved and a copy is put in its place while the desk runs, approvals are still confirmed, and are missing after a restart.
6. **Should a review warn that its release will rule out the plain table?** Release clinics by visits and region with once+twice+quarterly. Region by condition is then refused over Skerry/asthma.
7. **Should places be kept for statisticians?** Strangers who fill the desk and send a blank line every 3 seconds never count as quiet, so every newcomer gets `ERR busy`. Those who were signed in already keep their places.
