"""Starts the built desk and talks to it. The test runner sets PROGRAM and PORT."""
import os
import resource
import shutil
import socket
import subprocess
import time
from contextlib import contextmanager
from pathlib import Path

TOKEN = "ann-0123456789abcdef"
PORT = int(os.environ["PORT"])
MAX_SECONDS = 10  # for any reply. An APPROVE can hold a review too.

# The dimensions of clinics, which is the largest dataset.
CLINICS = {
    "region": "Ashford Brightwater Caldmoor Dunmere Fernvale Holm Skerry".split(),
    "condition": "asthma diabetes heart arthritis cancer epilepsy".split(),
    "visits": "once twice quarterly monthly".split(),
}


class Busy(Exception):
    """The desk sent ERR busy in place of its greeting."""


class Session:
    def __init__(self, signs_in=False):
        self.connection = socket.create_connection(("127.0.0.1", PORT), timeout=MAX_SECONDS)
        self.stream = self.connection.makefile("rw")
        if self.reply()[0] == "busy":
            raise Busy()
        if signs_in:
            self.run(f"LOGIN {TOKEN}")

    def reply(self):
        """Returns "OK" and the reply's lines, or the word that follows "ERR"."""
        status, rest = self.stream.readline().split()[:2]
        if status == "ERR":
            return rest, []
        return status, [self.stream.readline().rstrip("\n") for _ in range(int(rest))]

    def send(self, request):
        started = time.monotonic()
        print(request, file=self.stream, flush=True)
        reply = self.reply()
        seconds = time.monotonic() - started
        assert seconds < MAX_SECONDS, f"{request} took {seconds:.1f} s"
        return reply

    def status(self, request):
        return self.send(request)[0]

    def run(self, request):
        status, lines = self.send(request)
        assert status == "OK", f"{request} gave {status}"
        return lines

    def create(self, table, layout):
        """The layout has a dataset, rows, columns and any merges: "housing region age Holm+Skerry"."""
        dataset, rows, columns, *groups = layout.split()
        self.run(f"NEW {table} {dataset} {rows} {columns}")
        for group in groups:
            self.run(f"MERGE {table} {group.replace('+', ' ')}")

    def release(self, table, layout=None):
        """Reviews and approves a table, which is new if it's given a layout. Returns its download."""
        if layout:
            self.create(table, layout)
        self.run(f"APPROVE {table} {review_number(self.run(f'REVIEW {table}'))}")
        return self.run(f"DOWNLOAD {table}")

    def instruct_all(self, verb, table):
        """Sends KEEP, WITHHOLD or CLEAR for each of a table's cells that's 5 or more."""
        (_, *columns), *rows = [line.split() for line in self.run(f"DRAFT {table}")[1:]]
        for row, *cells in rows:
            for column, cell in zip(columns, cells):
                if int(cell.strip("[]{}()")) >= 5:
                    self.run(f"{verb} {table} {row} {column}")
            if row == "Total":
                return


def review_number(worksheet):
    """Reads it from a heading that ends "(review 7 awaits approval)"."""
    return worksheet[0].split()[-3]


def all_merged(rows, columns):
    """The layout of a table of clinics whose only count is the grand total."""
    return f"clinics {rows} {columns} {'+'.join(CLINICS[rows])} {'+'.join(CLINICS[columns])}"


def reset_data(older=None):
    """Empties the desk, or gives it a copy of the named folder of older_data/."""
    shutil.rmtree("data", ignore_errors=True)
    if older:
        shutil.copytree(Path(__file__).parent / "older_data" / older, "data")


@contextmanager
def desk_process(max_files=None):
    """Starts a desk on the data that's there, and kills it when the block ends."""

    def limit_files():
        resource.setrlimit(resource.RLIMIT_NOFILE, (max_files, max_files))

    server = subprocess.Popen(
        [os.environ["PROGRAM"], "--listen", f"127.0.0.1:{PORT}"],
        env={"TOKENS": f"ann:{TOKEN}"},
        stdout=subprocess.PIPE,
        stderr=open("log", "a"),
        preexec_fn=limit_files if max_files else None,
    )
    try:
        yield server
    finally:
        server.kill()
        server.wait()


@contextmanager
def running_desk(max_files=None):
    """Does that, and waits until the desk is listening."""
    with desk_process(max_files) as server:
        assert server.stdout.readline().startswith(b"listening on"), open("log").read()
        yield server


def shut_down(server):
    server.terminate()
    assert server.wait(20) == 0
