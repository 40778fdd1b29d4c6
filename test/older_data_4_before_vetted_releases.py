#!/usr/bin/env python3
"""Opens data that the desk saved before it marked its releases as vetted.

It was written by the build of commit 82b4a49, and has the nine releases of hard_tables.py.
"""
from hashlib import sha256

from desk import Session, reset_data, running_desk
from hard_tables import NAMES, release_grand_total

# This is of the lines that that build sent for the nine downloads.
DOWNLOADS_SHA256 = "c05abeaf96eb58c0c608ae3bd49bd79920b0abc14885d3a938a116695cff3575"

reset_data("4_before_vetted_releases")
with running_desk():
    ann = Session(signs_in=True)
    lines = [line for name in NAMES for line in ann.run(f"DOWNLOAD {name}")]
    assert sha256("\n".join(lines).encode()).hexdigest() == DOWNLOADS_SHA256, lines
    release_grand_total(ann)
