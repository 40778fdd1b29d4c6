#!/usr/bin/env python3
"""Shows waiting reviews on a full desk, whose other tables withhold every cell that they can.

desk.py gives every reply 10 seconds.
"""
import random
import time
from concurrent.futures import ThreadPoolExecutor

from desk import Session, start
from hard_tables import create, release

SESSIONS = 16
REGIONS = "Ashford Brightwater Caldmoor Dunmere Fernvale Holm Skerry".split()
CONDITIONS = "asthma diabetes heart arthritis cancer epilepsy".split()
OTHERS = sorted(str(number) for number in range(997))


def instruct(tables):
    ann = Session(signs_in=True)
    for table in tables:
        groups = ["+".join(random.Random(table).sample(names, 2)) for names in (REGIONS, CONDITIONS)]
        create(ann, table, f"region condition {' '.join(groups)}")
        ann.instruct_all("WITHHOLD", table)


def warned_of(ann, request):
    started = time.monotonic()
    lines = ann.run(request)
    print(f"{request} took {time.monotonic() - started:.2f} s")
    return [line.split()[-2] for line in lines if line.startswith("warning: ")]


server = start()
try:
    with ThreadPoolExecutor(SESSIONS) as pool:
        list(pool.map(instruct, [OTHERS[first::SESSIONS] for first in range(SESSIONS)]))

    ann = Session(signs_in=True)
    create(ann, "care", "region condition")
    assert warned_of(ann, "REVIEW care") == warned_of(ann, "DRAFT care") == OTHERS

    # This one gives away nothing new, so every withheld cell has to be looked at.
    release(ann, "first", "region condition")
    create(ann, "visits", "region visits")
    assert warned_of(ann, "REVIEW visits") == warned_of(ann, "DRAFT visits") == []
finally:
    server.kill()
