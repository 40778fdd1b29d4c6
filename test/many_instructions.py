#!/usr/bin/env python3
"""Reviews large tables that have an instruction for every cell that can take one.

desk.py gives every reply 10 seconds.
"""
from itertools import combinations

from desk import CLINICS, Session, running_desk


def values_in(download):
    return {cell for line in download[1:] for cell in line.split(",")[1:]}


with running_desk():
    ann = Session(signs_in=True)
    ann.create("care", "clinics region condition")
    ann.instruct_all("KEEP", "care")
    assert ann.status("REVIEW care") == "conflict"
    ann.instruct_all("WITHHOLD", "care")
    assert values_in(ann.release("care")) == {"x", "0"}

    # Each review also has to protect all that the releases before it withheld.
    for number, regions in enumerate(combinations(CLINICS["region"], 2)):
        ann.create(number, f"clinics region condition {'+'.join(regions)}")
        ann.instruct_all("WITHHOLD", number)
        assert values_in(ann.release(number)) <= {"x", "0"}

    ann.instruct_all("CLEAR", "care")
    assert values_in(ann.release("care")) == {"x", "0"}
