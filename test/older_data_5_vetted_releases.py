#!/usr/bin/env python3
"""Opens data whose releases were saved as vetted, and finds that they still are.

It was written by the build of commit 287a3ff, and has the nine releases of hard_tables.py. If they
were read as unvetted, their copies would need a search, and its limit would get some refused.
"""
from desk import Session, desk_process, reset_data, running_desk
from hard_tables import NAMES, NINE

reset_data("5_vetted_releases")
with running_desk():
    ann = Session(signs_in=True)

    # A second desk can't use the same data, and doesn't disturb the first.
    with desk_process() as second:
        assert second.wait(60) == 3

    for name, line in zip(NAMES, NINE):
        assert ann.release(f"copy-{name}", line) == ann.run(f"DOWNLOAD {name}")
