# Reviews

## 2027-01-08, at 71ce21b
Two bugs. No wrong number was found, and no leak to the reader that README.md describes.

Below, to "release" a table is to send `NEW`, a `MERGE` for each group that's listed, `REVIEW` and `APPROVE`. Each case starts on an empty desk.

### What was tried
All of it was on the built program.
- About 139,000 releases on 10,800 desks, with random merges and instructions. A separate program checked each one's counts, shares, CSV and instructions, and looked for lone hidden cells and for counts that subtraction gives. It found nothing.
- The bounds that a reader could put on hidden, withheld and merged-away counts, by linear programming, over 31,000 more releases.
- A search for the releases that make later reviews hardest.
- Odd text, huge numbers, lines of 1,024 and 1,025 bytes, 3,000 commands at once, strangers, a crowded desk and 15 quiet minutes.
- Six sessions editing, reviewing and approving at once, until a `kill -9`. All 521 confirmed releases came back as reviewed.
- Data that was cut short, removed, replaced while in use, reached through a link or opened twice.

### Bugs
**1. Nine approved releases leave a dataset refusing nearly every table, even one that tells nothing new.**

Release these tables of `clinics`, in this order and under these names. Every command succeeds.
```
name  rows       columns    groups
b     condition  region     diabetes+heart+cancer Ashford+Brightwater+Caldmoor+Dunmere
c     region     condition  Brightwater+Dunmere+Skerry Fernvale+Holm asthma+cancer+epilepsy
d     region     condition  Brightwater+Caldmoor+Dunmere asthma+diabetes+heart+epilepsy arthritis+cancer
e     condition  region     asthma+heart diabetes+cancer Brightwater+Fernvale+Holm Dunmere+Skerry
f     region     visits     Brightwater+Caldmoor
g     condition  region     asthma+diabetes+heart+arthritis cancer+epilepsy Ashford+Brightwater+Caldmoor+Fernvale+Skerry
h     region     condition  Ashford+Brightwater Caldmoor+Dunmere+Fernvale+Skerry asthma+arthritis+epilepsy
i     condition  region     asthma+cancer heart+arthritis Brightwater+Dunmere+Fernvale+Holm
a     region     visits
```
Then send:
```
NEW z clinics region condition
MERGE z Ashford Brightwater Caldmoor Dunmere Fernvale Holm Skerry
MERGE z asthma diabetes heart arthritis cancer epilepsy
REVIEW z
```
- **Right:** a review that hides nothing. The table's only number is the grand total, 2018, which is public already, and the desk has just found these nine releases safe together.
- **Seen:** `ERR exposed earlier releases would give away asthma/Skerry; merge it with more`, though nothing is left to merge. A restart doesn't help. A copy of each of the nine tables is refused too, as are all three unmerged tables, and 186 of 200 random ones. Nothing warns of this at the approval, and a release can't be withdrawn.
- If the last table is named `y` and not `a`, `z` passes, and only 16 of those 200 are refused.
- There's a way out, though nothing points to it. Once one of the few tables that pass is released (`x4`, region by condition with asthma+diabetes+arthritis+epilepsy), `z` passes too.
- README.md and NOTES.md say that the search's limit can close a dataset, but NOTES.md says that it hasn't been seen without an older build's releases. This desk has none. The case was found by searching, from the tables of test/slowest_review.py, and none of the random desks had it.

**2. A session that pauses for a minute partway through a line is closed, even a statistician's.**

On a desk with room, sign in, send `TAB` with no newline, and wait.
- **Right:** it stays open for 15 minutes. README.md says that a session may be quiet for that long, and NOTES.md says that it's quiet while the desk waits for its next line, "even if part of one has come".
- **Seen:** it's closed after 60 seconds, with no reply. So is a public one. Between lines, both last 900 seconds. This is minor, since it takes a client that sends keys as they're typed.

### For the owner to decide
These could hurt someone, though they're outside what README.md promises.

1. **Should the desk guard against a reader who knows how it picks cells?** Release clinics by region and condition, with no merges. It hides Holm's and Skerry's totals, and NOTES.md says that totals are hidden only if small or as a last resort. Holm's is at least 11, so the cause is Skerry, whose three hidden counts must then all be small. They're 2, 1 and 1 patients. In a copy of the program where Skerry has 7, just enough for one of them to be 5, both totals are shown. The reader does have to guess that there were no instructions. SPEC.md says that the public never learns why a cell was hidden.
2. **Should it guard against one who knows that Ashford has no ferry?** Release commuting by region and mode with Ashford+Brightwater+Skerry, withholding Fernvale/Total. Release another with Ashford+Holm and Caldmoor+Dunmere. With that one outside fact, Fernvale/ferry narrows from 1–23 to 1–4, and the withheld 111 from 108–130 to 108–111. A reader who knows every empty combination could tell that a hidden count was small on 23 of 2,197 random desks, and get within 4 of a withheld one on 18.
3. **Should small counts of other merges be protected from bounds?** These four releases of clinics by region and condition tell that Skerry has 1 to 4 patients with asthma, arthritis, cancer or epilepsy. That happened on one desk of about 2,750.
   - Dunmere+Skerry, asthma+heart+arthritis+cancer+epilepsy
   - Brightwater+Skerry, Caldmoor+Dunmere, asthma+arthritis+cancer, diabetes+epilepsy
   - Ashford+Dunmere+Skerry, asthma+diabetes+cancer+epilepsy, heart+arthritis
   - With conditions as rows: Ashford+Brightwater+Dunmere+Fernvale, Holm+Skerry, arthritis+cancer+epilepsy
4. **May a reader learn that one of two cells is small, or that a withheld count is nearly its most?** Clinics by condition and visits tells that cancer/monthly and epilepsy/monthly add up to 7. Withholding Caldmoor/cycle, which is 29, from commuting by region and mode tells that it's at most 29.
5. **Should the desk do more to notice that its data has gone back in time?** A forgotten release stops protecting its cells. Release README.md's `travel`, `kill -9` the desk, and cut state.1 to 2,908 bytes, just before the approval. The desk starts with no release and no warning. After `KEEP travel Holm ferry`, it releases another "edition 1", and the two together give Fernvale/ferry as 4. A cut inside a record is logged, and one after a clean stop is refused. Likewise, if the data folder is moved and a copy is put in its place while the desk runs, approvals are still confirmed, and are missing after a restart.
6. **Should a review warn that its release will rule out the plain table?** Release clinics by visits and region with once+twice+quarterly. Region by condition is then refused over Skerry/asthma.
7. **Should places be kept for statisticians?** Strangers who fill the desk and send a blank line every 3 seconds never count as quiet, so every newcomer gets `ERR busy`. Those who were signed in already keep their places.

## 2027-01-08, at db01dee
One minor bug. No lost data, panic or slow reply was found. The code hasn't changed since the review above, so this one looked elsewhere, and didn't repeat that one's two bugs. "Release" means the same here, and each case starts on an empty desk.

### What was tried
All of it was on the built program, apart from the older builds and the two altered copies that are named.
- All 304,019 ways to merge a dataset's first table, each one way round, with no instructions. None was refused. A separate program found no exposed small count, needless extra cell, needlessly hidden total or wrong reason.
- About 298,000 reviews on 10,900 desks, compared with each other. Each conflict named the instruction that NOTES.md says it should. Keeping cells that were shown anyway changed nothing, swapping rows and columns never changed whether a table passed, and a copy of a release hid the same cells.
- Why 525 random tables got `ERR exposed`, using a copy of the program. For 518, hiding every cell but the zeros wouldn't do. The other 7 were refused only because of the reader who knows the empty combinations.
- Long histories: 24 desks that each reviewed 990 random tables of one dataset and released all that passed, and one with 999 releases that withheld every cell they could. No review took much over 0.1 seconds, and no dataset closed.
- A search of 19 minutes for the slowest review, with instructions. The slowest took 2.4 seconds.
- 1,500 desks passed from up to three older builds to this one, and back. No release was lost or changed, and each waiting review was released as it was read, or refused. An older build refused any data that it couldn't read.
- A write or a sync that fails during an approval, followed by more work or a `kill -9`. The replies were true, and the public saw nothing that wasn't saved.
- 500 strangers who flood a full desk or read no replies, also with 256 MB of memory, 2,000 readers at once, and 100 reviews at once. Statisticians were served throughout.
- A crowded desk whose sessions are partway through a line, half-closed connections, odd `TOKENS`, and whether an unreleased table takes longer to refuse than a missing one. It doesn't.

### Bugs
**1. A release can tell a new difference of two cells that earlier releases hide.**

Release three tables of clinics by region and condition: `a` with asthma+heart, `b` with heart+arthritis, and `c` with no merges. `a` hides Holm/asthma+heart, and `b` hides Holm/asthma.
- **Right:** `c` doesn't tell how far apart those two are. NOTES.md says that "a release tells no new sum or difference of the cells that earlier ones hide", with no exception. After `a` and `b`, it could be 5 as well as 6: swap one of Holm's heart patients for one of Skerry's asthma patients, and both releases still fit.
- **Seen:** `c` shows Holm/heart as 6, which is that difference.
- A new sum or difference was told by 169 of 35,475 random releases, from all three datasets, and never to a reader who knows which combinations are empty. It's minor, since what README.md calls proved still holds. It may be that the sentence in NOTES.md promises more than was meant.

### For the owner to decide
These follow on from the seven above.

8. **Should a review warn that it shows a count which another table is waiting to withhold?** Make `travel`, commuting by region and mode with Holm+Skerry. Send `WITHHOLD travel Dunmere Total`, and review it. Before it's approved, another statistician releases commuting by region and shift. Their review says `hidden: 0 [small] and 0 (extra)` and nothing of the instruction, and Dunmere's 247 is then public for good. The first statistician finds out afterwards, from `ERR overtaken` and then `ERR conflict`. README.md protects a withheld count only once it's released.
9. **Is a doubt of 5 enough for a large withheld count?** Release housing by region and tenure, withholding Ashford/owned, which is 506. The desk also hides Ashford/social, Skerry/owned and Skerry/social. Those last two add up to 15, so anyone can tell by subtraction that the withheld count is from 502 to 515, which is within 2%.
10. **May the hidden cells point to what was withheld?** README.md says that they can hint at an instruction, and rule 13 in NOTES.md says that no reply tells of one. A copy of the program was given each of the 14 sets of counts that fit the table in question 9. None gave that table without an instruction. With just one, only withholding Ashford/owned or Ashford/social did. So a reader who knows how cells are picked learns that something was instructed, and most likely that the office finds one of those two figures sensitive.
