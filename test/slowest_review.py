#!/usr/bin/env python3
"""Times a review whose search reaches its limit, on a desk that has 1,000 releases of its dataset.

Few reviews come near that limit. These tables were found by changing merges at random, and keeping
each change that made the last review search for longer. desk.py gives every reply 10 seconds.
"""
import time
from concurrent.futures import ThreadPoolExecutor

from desk import Session, start

LIMIT = 1000  # of releases

# Each line has a table's rows, its columns and its merges.
TABLES = """
condition region diabetes+heart+cancer Ashford+Brightwater+Caldmoor+Dunmere
region condition Brightwater+Dunmere+Skerry Fernvale+Holm asthma+cancer+epilepsy
region condition Brightwater+Caldmoor+Dunmere asthma+diabetes+heart+epilepsy arthritis+cancer
condition region asthma+heart diabetes+cancer Brightwater+Fernvale+Holm Dunmere+Skerry
region condition Ashford+Brightwater+Caldmoor+Fernvale+Holm+Skerry asthma+diabetes+heart+arthritis+cancer+epilepsy
region visits Brightwater+Caldmoor
condition region asthma+diabetes+heart+arthritis cancer+epilepsy Ashford+Brightwater+Caldmoor+Fernvale+Skerry
condition region asthma+diabetes+heart Ashford+Brightwater+Caldmoor+Dunmere+Skerry
region condition Ashford+Brightwater Caldmoor+Fernvale+Skerry asthma+arthritis+epilepsy
condition region asthma+cancer arthritis+epilepsy Dunmere+Fernvale+Holm
condition region asthma+epilepsy diabetes+heart+arthritis+cancer Ashford+Brightwater+Dunmere+Fernvale+Holm+Skerry
visits region once+twice+monthly Ashford+Brightwater+Caldmoor+Dunmere+Fernvale+Skerry
region condition Ashford+Caldmoor+Fernvale+Skerry Dunmere+Holm asthma+diabetes+cancer
condition visits heart+epilepsy
""".strip().splitlines()


def merge(ann, table, groups):
    for group in groups:
        ann.run(f"MERGE {table} {group.replace('+', ' ')}")


def release(ann, table, line):
    rows, columns, *groups = line.split()
    ann.run(f"NEW {table} clinics {rows} {columns}")
    merge(ann, table, groups)
    ann.run(f"APPROVE {table} {ann.run(f'REVIEW {table}')[0].split()[-3]}")


server = start()
try:
    ann, visitor = Session(signs_in=True), Session()

    # Repeats of the first table fill the desk, and tell a reader nothing new.
    *earlier, slowest = TABLES
    for number, line in enumerate(earlier[:1] * (LIMIT - len(earlier)) + earlier):
        release(ann, number, line)

    rows, columns, *groups = slowest.split()
    ann.run("PICK 0 region visits")  # This drops its merged conditions.
    ann.run(f"PICK 0 {rows} {columns}")
    merge(ann, 0, groups)

    with ThreadPoolExecutor() as pool:
        started = time.monotonic()
        review = pool.submit(ann.run, "REVIEW 0")
        longest_wait = 0
        while not review.done():
            asked = time.monotonic()
            visitor.run("DOWNLOAD 0")
            longest_wait = max(longest_wait, time.monotonic() - asked)
            time.sleep(0.01)
        seconds = time.monotonic() - started

    print(f"the review took {seconds:.1f} s, and the public waited {longest_wait:.3f} s at most")
    assert longest_wait < seconds / 2, "the public had to wait for the review"

    # With a higher limit it would hide nothing. If this line changes, the search may no
    # longer reach its limit here, so find tables that make it.
    assert "hidden: 0 [small] and 8 (extra)" in review.result(), review.result()

    # A conflict can reach the limit twice, since the table is also tried without its instructions.
    ann.instruct_all("KEEP", 0)
    started = time.monotonic()
    assert ann.status("REVIEW 0") == "conflict"
    print(f"the conflict took {time.monotonic() - started:.1f} s")
finally:
    server.kill()
