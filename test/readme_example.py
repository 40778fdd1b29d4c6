#!/usr/bin/env python3
"""Types README.md's example into an empty desk, and expects just the replies that it shows."""
from pathlib import Path

from desk import TOKEN, Session, running_desk

README = (Path(__file__).parent.parent / "README.md").read_text()
exchanges = [part for block in README.split("```")[1::2] for part in block.split("\n> ")[1:]]
assert exchanges

with running_desk():
    session = Session()
    for exchange in exchanges:
        request, *expected = exchange.splitlines()
        lines = session.run(request.replace("a-long-secret-for-ann", TOKEN))
        assert [f"OK {len(lines)}"] + lines == expected, lines
