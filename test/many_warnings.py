#!/usr/bin/env python3
"""Shows waiting reviews on a full desk, whose other tables withhold every cell that they can.

desk.py gives every reply 10 seconds.
"""
import random
import time
from concurrent.futures import ThreadPoolExecutor

from desk import CLINICS, Session, running_desk

SESSIONS = 16
OTHERS = sorted(str(number) for number in range(997))


def instruct(tables):
    ann = Session(signs_in=True)
    for table in tables:
        groups = [random.Random(table).sample(CLINICS[name], 2) for name in ("region", "condition")]
        ann.create(table, f"clinics region condition {' '.join(map('+'.join, groups))}")
        ann.instruct_all("WITHHOLD", table)


def warned_of(ann, request):
    started = time.monotonic()
    lines = ann.run(request)
    print(f"{request} took {time.monotonic() - started:.2f} s")
    return [line.split()[-2] for line in lines if line.startswith("warning: ")]


with running_desk():
    with ThreadPoolExecutor(SESSIONS) as pool:
        list(pool.map(instruct, [OTHERS[first::SESSIONS] for first in range(SESSIONS)]))

    ann = Session(signs_in=True)
    ann.create("care", "clinics region condition")
    assert warned_of(ann, "REVIEW care") == warned_of(ann, "DRAFT care") == OTHERS

    # This one gives away nothing new, so every withheld cell has to be looked at.
    ann.release("first", "clinics region condition")
    ann.create("visits", "clinics region visits")
    assert warned_of(ann, "REVIEW visits") == warned_of(ann, "DRAFT visits") == []
