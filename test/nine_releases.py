#!/usr/bin/env python3
"""Reviews tables after nine releases whose hidden cells are very hard to search.

nine_releases/ has those nine, as the build of commit 82b4a49 saved them.
"""
import shutil
from contextlib import contextmanager
from hashlib import sha256
from pathlib import Path

from desk import Session, start
from hard_tables import NINE, create, release

NAMES = "bcdefghia"

EVERYONE = """region condition Ashford+Brightwater+Caldmoor+Dunmere+Fernvale+Holm+Skerry
    asthma+diabetes+heart+arthritis+cancer+epilepsy"""

# This is of the lines that the older build sent for the nine downloads.
OLD_DOWNLOADS_SHA256 = "c05abeaf96eb58c0c608ae3bd49bd79920b0abc14885d3a938a116695cff3575"


@contextmanager
def desk():
    server = start()
    try:
        yield Session(signs_in=True)
    finally:
        server.kill()
        server.wait()


def release_grand_total(ann):
    download = release(ann, "z", EVERYONE)
    assert [line.split(",")[1:] for line in download[1:]] == [["2018", "2018"]] * 2


def unmerged_reviews(ann):
    create(ann, "rc", "region condition")
    create(ann, "rv", "region visits")
    create(ann, "cv", "condition visits")
    assert ann.status("REVIEW rc") == "exposed"
    return ann.run("REVIEW rv"), ann.run("REVIEW cv")


# The tables' names change nothing.
outcomes = []
for names in [NAMES.replace("a", "y"), NAMES[::-1], NAMES]:
    shutil.rmtree("data", ignore_errors=True)
    with desk() as ann:
        downloads = [release(ann, name, line) for name, line in zip(names, NINE)]
        outcomes.append((downloads, unmerged_reviews(ann)))
assert outcomes[0] == outcomes[1] == outcomes[2]

# After a restart, what's public can be released again.
with desk() as ann:
    release_grand_total(ann)
    for name, line in zip(NAMES, NINE):
        assert release(ann, f"copy-{name}", line) == ann.run(f"DOWNLOAD {name}")

shutil.rmtree("data")
shutil.copytree(Path(__file__).parent / "nine_releases", "data")
with desk() as ann:
    lines = [line for name in NAMES for line in ann.run(f"DOWNLOAD {name}")]
    assert sha256("\n".join(lines).encode()).hexdigest() == OLD_DOWNLOADS_SHA256, lines
    release_grand_total(ann)
