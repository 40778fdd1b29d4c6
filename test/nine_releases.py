#!/usr/bin/env python3
"""Reviews tables after nine releases whose hidden cells are very hard to search.

nine_releases/ has those nine, as the build of commit 82b4a49 saved them.
"""
import shutil
from contextlib import contextmanager
from hashlib import sha256
from pathlib import Path

from desk import Session, start

NAMES = "bcdefghia"

# Each line has a table's rows, its columns and its merges.
NINE = """
condition region diabetes+heart+cancer Ashford+Brightwater+Caldmoor+Dunmere
region condition Brightwater+Dunmere+Skerry Fernvale+Holm asthma+cancer+epilepsy
region condition Brightwater+Caldmoor+Dunmere asthma+diabetes+heart+epilepsy arthritis+cancer
condition region asthma+heart diabetes+cancer Brightwater+Fernvale+Holm Dunmere+Skerry
region visits Brightwater+Caldmoor
condition region asthma+diabetes+heart+arthritis cancer+epilepsy Ashford+Brightwater+Caldmoor+Fernvale+Skerry
region condition Ashford+Brightwater Caldmoor+Dunmere+Fernvale+Skerry asthma+arthritis+epilepsy
condition region asthma+cancer heart+arthritis Brightwater+Dunmere+Fernvale+Holm
region visits
""".strip().splitlines()

EVERYONE = """region condition Ashford+Brightwater+Caldmoor+Dunmere+Fernvale+Holm+Skerry
    asthma+diabetes+heart+arthritis+cancer+epilepsy"""

# This is of the lines that the older build sent for the nine downloads.
OLD_DOWNLOADS_SHA256 = "c05abeaf96eb58c0c608ae3bd49bd79920b0abc14885d3a938a116695cff3575"


@contextmanager
def desk():
    server = start()
    try:
        yield Session(signs_in=True)
    finally:
        server.kill()
        server.wait()


def create(ann, table, line):
    rows, columns, *groups = line.split()
    ann.run(f"NEW {table} clinics {rows} {columns}")
    for group in groups:
        ann.run(f"MERGE {table} {group.replace('+', ' ')}")


def release(ann, table, line):
    """Returns its download."""
    create(ann, table, line)
    ann.run(f"APPROVE {table} {ann.run(f'REVIEW {table}')[0].split()[-3]}")
    return ann.run(f"DOWNLOAD {table}")


def release_grand_total(ann):
    download = release(ann, "z", EVERYONE)
    assert [line.split(",")[1:] for line in download[1:]] == [["2018", "2018"]] * 2


def unmerged_reviews(ann):
    create(ann, "rc", "region condition")
    create(ann, "rv", "region visits")
    create(ann, "cv", "condition visits")
    assert ann.status("REVIEW rc") == "exposed"
    return ann.run("REVIEW rv"), ann.run("REVIEW cv")


# The tables' names change nothing.
outcomes = []
for names in [NAMES.replace("a", "y"), NAMES[::-1], NAMES]:
    shutil.rmtree("data", ignore_errors=True)
    with desk() as ann:
        downloads = [release(ann, name, line) for name, line in zip(names, NINE)]
        outcomes.append((downloads, unmerged_reviews(ann)))
assert outcomes[0] == outcomes[1] == outcomes[2]

# After a restart, what's public can be released again.
with desk() as ann:
    release_grand_total(ann)
    for name, line in zip(NAMES, NINE):
        assert release(ann, f"copy-{name}", line) == ann.run(f"DOWNLOAD {name}")

shutil.rmtree("data")
shutil.copytree(Path(__file__).parent / "nine_releases", "data")
with desk() as ann:
    lines = [line for name in NAMES for line in ann.run(f"DOWNLOAD {name}")]
    assert sha256("\n".join(lines).encode()).hexdigest() == OLD_DOWNLOADS_SHA256, lines
    release_grand_total(ann)
