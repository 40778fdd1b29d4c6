#!/usr/bin/env python3
"""Reviews tables after nine releases whose hidden cells are very hard to search.

nine_releases/ has those nine, as the build of commit 82b4a49 saved them.
"""
from hashlib import sha256

from desk import Session, all_merged, reset_data, running_desk
from hard_tables import NINE

NAMES = "bcdefghia"

# This is of the lines that the older build sent for the nine downloads.
OLD_DOWNLOADS_SHA256 = "c05abeaf96eb58c0c608ae3bd49bd79920b0abc14885d3a938a116695cff3575"


def release_grand_total(ann):
    download = ann.release("z", all_merged("region", "condition"))
    assert [line.split(",")[1:] for line in download[1:]] == [["2018", "2018"]] * 2


def unmerged_reviews(ann):
    ann.create("rc", "clinics region condition")
    ann.create("rv", "clinics region visits")
    ann.create("cv", "clinics condition visits")
    assert ann.status("REVIEW rc") == "exposed"
    return ann.run("REVIEW rv"), ann.run("REVIEW cv")


# The tables' names change nothing.
outcomes = []
for names in [NAMES.replace("a", "y"), NAMES[::-1], NAMES]:
    reset_data()
    with running_desk():
        ann = Session(signs_in=True)
        downloads = [ann.release(name, line) for name, line in zip(names, NINE)]
        outcomes.append((downloads, unmerged_reviews(ann)))
assert outcomes[0] == outcomes[1] == outcomes[2]

# After a restart, what's public can be released again.
with running_desk():
    ann = Session(signs_in=True)
    release_grand_total(ann)
    for name, line in zip(NAMES, NINE):
        assert ann.release(f"copy-{name}", line) == ann.run(f"DOWNLOAD {name}")

reset_data("nine_releases")
with running_desk():
    ann = Session(signs_in=True)
    lines = [line for name in NAMES for line in ann.run(f"DOWNLOAD {name}")]
    assert sha256("\n".join(lines).encode()).hexdigest() == OLD_DOWNLOADS_SHA256, lines
    release_grand_total(ann)
