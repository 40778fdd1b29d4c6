#!/usr/bin/env python3
"""Fills the built desk to its limits from several sessions at once, kills it, and reads it all back."""
import csv
import random
from concurrent.futures import ThreadPoolExecutor
from decimal import ROUND_HALF_UP, Decimal
from itertools import takewhile

from desk import CLINICS, Session, review_number, running_desk, shut_down

LIMIT = 1000  # of tables, and of releases


def name(number):
    return f"{number:040}"  # as long as a name can be


def in_sessions(work, signs_in):
    """Calls work(session, number) for each table, from 8 sessions at once."""

    def take_share(first):
        session = Session(signs_in)
        for number in range(first, LIMIT, 8):
            work(session, number)

    with ThreadPoolExecutor(8) as pool:
        list(pool.map(take_share, range(8)))


def build(session, number):
    choice = random.Random(number)
    rows, columns = choice.sample(list(CLINICS), 2)
    merged = choice.sample(CLINICS[choice.choice([rows, columns])], choice.choice([2, 3]))
    session.create(name(number), f"clinics {rows} {columns} {'+'.join(merged)}")


def review(session, table):
    """Returns the review's number."""
    status, lines = session.send(f"REVIEW {table}")
    if status == "exposed":
        # Earlier releases leave no way to protect the smallest region, so do as the desk advises.
        session.run(f"MERGE {table} Skerry Holm Fernvale")
        status, lines = session.send(f"REVIEW {table}")
    assert status == "OK", f"REVIEW {table} gave {status}"
    return review_number(lines)


def grid_of(session, table):
    """Returns the table as statisticians see it, with its hidden counts in brackets."""
    grid = takewhile(lambda line: not line.startswith("hidden:"), session.run(f"DRAFT {table}")[1:])
    return [line.split() for line in grid]


def check_download(session, number, worksheet):
    published = list(csv.reader(session.run(f"DOWNLOAD {name(number)}")))
    assert published == [["x" if cell[0] in "[(" else cell for cell in row] for row in worksheet]
    for line in published + list(zip(*published)):
        assert line.count("x") != 1, published
        assert not set(line) & {"1", "2", "3", "4"}, published
    assert published[-1][-1] == "2018", published


def share(cell, total):
    if "x" in (cell, total):
        return "0.0" if cell == "0" else "x"
    return str((100 * Decimal(cell) / Decimal(total)).quantize(Decimal("0.1"), ROUND_HALF_UP))


def check_shares(session, number):
    header, *rows = csv.reader(session.run(f"DOWNLOAD {name(number)}"))
    expected = [[label] + [share(cell, cells[-1]) for cell in cells] for label, *cells in rows]
    printed = [line.split() for line in session.run(f"SHARES {name(number)}")[1:-1]]
    assert printed == [header] + expected, printed


def check_limits(ann):
    assert len(ann.run("TABLES")) == LIMIT
    assert ann.status("NEW another housing region age") == "full"

    table = name(0)
    ann.run(f"PICK {table} region condition")
    ann.run(f"MERGE {table} asthma {' diabetes heart' * 64}".ljust(1024))
    ann.run(f"SPLIT {table} asthma")
    assert ann.status(f"APPROVE {table} {review(ann, table)}") == "full"
    assert ann.status("HELP".ljust(1025)) == "long"


with running_desk():
    in_sessions(build, signs_in=True)
    ann = Session(signs_in=True)
    worksheets = []
    for table in map(name, range(LIMIT)):
        ann.run(f"APPROVE {table} {review(ann, table)}")
        worksheets.append(grid_of(ann, table))
    check_limits(ann)

with running_desk() as server:
    assert len(Session().run("RELEASES")) == LIMIT
    assert Session().run(f"SHOW {name(LIMIT - 1)} 1")[0].endswith("(edition 1)")
    in_sessions(lambda visitor, n: check_download(visitor, n, worksheets[n]), signs_in=False)
    in_sessions(check_shares, signs_in=False)

    shut_down(server)
