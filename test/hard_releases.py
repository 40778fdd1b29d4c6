#!/usr/bin/env python3
"""Reviews tables after nine releases whose hidden cells are very hard to search."""
from desk import Session, reset_data, running_desk
from hard_tables import NAMES, NINE, release_grand_total


def unmerged_reviews(ann):
    ann.create("rc", "clinics region condition")
    ann.create("rv", "clinics region visits")
    ann.create("cv", "clinics condition visits")
    assert ann.status("REVIEW rc") == "exposed"
    return ann.run("REVIEW rv"), ann.run("REVIEW cv")


# The tables' names change nothing.
outcomes = []
for names in [NAMES.replace("a", "y"), NAMES[::-1], NAMES]:
    reset_data()
    with running_desk():
        ann = Session(signs_in=True)
        downloads = [ann.release(name, line) for name, line in zip(names, NINE)]
        outcomes.append((downloads, unmerged_reviews(ann)))
assert outcomes[0] == outcomes[1] == outcomes[2]

# After a restart, what's public can be released again.
with running_desk():
    ann = Session(signs_in=True)
    release_grand_total(ann)
    for name, line in zip(NAMES, NINE):
        assert ann.release(f"copy-{name}", line) == ann.run(f"DOWNLOAD {name}")
