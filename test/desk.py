"""Starts the built desk and talks to it. The test runner sets PROGRAM and PORT."""
import os
import resource
import socket
import subprocess
import time

TOKEN = "ann-0123456789abcdef"
PORT = int(os.environ["PORT"])
MAX_SECONDS = 10  # for any reply. An APPROVE can hold a review too.


class Busy(Exception):
    """The desk sent ERR busy in place of its greeting."""


class Session:
    def __init__(self, signs_in=False):
        self.connection = socket.create_connection(("127.0.0.1", PORT), timeout=MAX_SECONDS)
        self.stream = self.connection.makefile("rw")
        if self.reply()[0] == "busy":
            raise Busy()
        if signs_in:
            self.run(f"LOGIN {TOKEN}")

    def reply(self):
        """Returns "OK" and the reply's lines, or the word that follows "ERR"."""
        status, rest = self.stream.readline().split()[:2]
        if status == "ERR":
            return rest, []
        return status, [self.stream.readline().rstrip("\n") for _ in range(int(rest))]

    def send(self, request):
        started = time.monotonic()
        print(request, file=self.stream, flush=True)
        reply = self.reply()
        seconds = time.monotonic() - started
        assert seconds < MAX_SECONDS, f"{request} took {seconds:.1f} s"
        return reply

    def status(self, request):
        return self.send(request)[0]

    def run(self, request):
        status, lines = self.send(request)
        assert status == "OK", f"{request} gave {status}"
        return lines

    def instruct_all(self, verb, table):
        """Sends KEEP, WITHHOLD or CLEAR for each of a table's cells that's 5 or more."""
        (_, *columns), *rows = [line.split() for line in self.run(f"DRAFT {table}")[1:]]
        for row, *cells in rows:
            for column, cell in zip(columns, cells):
                if int(cell.strip("[]{}()")) >= 5:
                    self.run(f"{verb} {table} {row} {column}")
            if row == "Total":
                return


def start(max_files=None):
    def limit_files():
        resource.setrlimit(resource.RLIMIT_NOFILE, (max_files, max_files))

    server = subprocess.Popen(
        [os.environ["PROGRAM"], "--listen", f"127.0.0.1:{PORT}"],
        env={"TOKENS": f"ann:{TOKEN}"},
        stdout=subprocess.PIPE,
        stderr=open("log", "a"),
        preexec_fn=limit_files if max_files else None,
    )
    assert server.stdout.readline().startswith(b"listening on"), open("log").read()
    return server
