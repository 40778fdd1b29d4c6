"""Starts the built desk and talks to it. The test runner sets PROGRAM and PORT."""
import os
import socket
import subprocess
import time

TOKEN = "ann-0123456789abcdef"
PORT = int(os.environ["PORT"])
MAX_SECONDS = 10  # for any reply. An APPROVE can hold a review too.


class Session:
    def __init__(self, signs_in=False):
        connection = socket.create_connection(("127.0.0.1", PORT), timeout=MAX_SECONDS)
        self.stream = connection.makefile("rw")
        self.reply()
        if signs_in:
            self.run(f"LOGIN {TOKEN}")

    def reply(self):
        """Returns "OK" and the reply's lines, or the word that follows "ERR"."""
        status, rest = self.stream.readline().split()[:2]
        if status == "ERR":
            return rest, []
        return status, [self.stream.readline().rstrip("\n") for _ in range(int(rest))]

    def send(self, request):
        started = time.monotonic()
        print(request, file=self.stream, flush=True)
        reply = self.reply()
        seconds = time.monotonic() - started
        assert seconds < MAX_SECONDS, f"{request} took {seconds:.1f} s"
        return reply

    def status(self, request):
        return self.send(request)[0]

    def run(self, request):
        status, lines = self.send(request)
        assert status == "OK", f"{request} gave {status}"
        return lines


def start():
    server = subprocess.Popen(
        [os.environ["PROGRAM"], "--listen", f"127.0.0.1:{PORT}"],
        env={"TOKENS": f"ann:{TOKEN}"},
        stdout=subprocess.PIPE,
        stderr=open("log", "a"),
    )
    assert server.stdout.readline().startswith(b"listening on"), open("log").read()
    return server
