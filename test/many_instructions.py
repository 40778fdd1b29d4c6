#!/usr/bin/env python3
"""Reviews large tables that have an instruction for every cell that can take one.

desk.py gives every reply 10 seconds.
"""
from itertools import combinations

from desk import Session, start

REGIONS = "Ashford Brightwater Caldmoor Dunmere Fernvale Holm Skerry".split()


def release(ann, table):
    ann.run(f"APPROVE {table} {ann.run(f'REVIEW {table}')[0].split()[-3]}")
    return {cell for line in ann.run(f"DOWNLOAD {table}")[1:] for cell in line.split(",")[1:]}


server = start()
try:
    ann = Session(signs_in=True)
    ann.run("NEW care clinics region condition")
    ann.instruct_all("KEEP", "care")
    assert ann.status("REVIEW care") == "conflict"
    ann.instruct_all("WITHHOLD", "care")
    assert release(ann, "care") == {"x", "0"}

    # Each review also has to protect all that the releases before it withheld.
    for number, regions in enumerate(combinations(REGIONS, 2)):
        ann.run(f"NEW {number} clinics region condition")
        ann.run(f"MERGE {number} {' '.join(regions)}")
        ann.instruct_all("WITHHOLD", number)
        assert release(ann, number) <= {"x", "0"}

    ann.instruct_all("CLEAR", "care")
    assert release(ann, "care") == {"x", "0"}
finally:
    server.kill()
