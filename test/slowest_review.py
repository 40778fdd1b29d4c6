#!/usr/bin/env python3
"""Times a review whose search reaches its limit, on a desk that has 1,000 releases of its dataset.

desk.py gives every reply 10 seconds.
"""
import time
from concurrent.futures import ThreadPoolExecutor

from desk import Session, running_desk
from hard_tables import NINE

LIMIT = 1000  # of releases

with running_desk():
    ann, visitor = Session(signs_in=True), Session()

    # Repeats of the first table fill the desk, and tell a reader nothing new.
    for number, line in enumerate(NINE[:1] * (LIMIT - len(NINE)) + NINE):
        ann.release(number, line)

    ann.run("PICK 0 region visits")  # This drops its merged conditions.
    ann.run("PICK 0 condition visits")

    with ThreadPoolExecutor() as pool:
        started = time.monotonic()
        review = pool.submit(ann.run, "REVIEW 0")
        longest_wait = 0
        while not review.done():
            asked = time.monotonic()
            visitor.run("DOWNLOAD 0")
            longest_wait = max(longest_wait, time.monotonic() - asked)
            time.sleep(0.01)
        seconds = time.monotonic() - started

    print(f"the review took {seconds:.1f} s, and the public waited {longest_wait:.3f} s at most")
    assert longest_wait < seconds / 2, "the public had to wait for the review"

    # With a higher limit it would hide less. If this line changes, the search may no
    # longer reach its limit here, so find tables that make it.
    assert "hidden: 1 [small] and 23 (extra)" in review.result(), review.result()

    # A conflict can reach the limit twice, since the table is also tried without its instructions.
    ann.instruct_all("KEEP", 0)
    started = time.monotonic()
    assert ann.status("REVIEW 0") == "conflict"
    print(f"the conflict took {time.monotonic() - started:.1f} s")
