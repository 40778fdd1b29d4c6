#!/usr/bin/env python3
"""Fills every place of a desk that may have 100 open files, and sees who gives way to a newcomer."""
import select
import time

from desk import Busy, Session, running_desk

MAX_FILES = 100
QUIET_SECONDS = 12


def fill(signs_in):
    """Opens sessions until one gets ERR busy."""
    sessions = []
    for _ in range(MAX_FILES):
        try:
            sessions.append(Session(signs_in))
        except Busy:
            return sessions
        sessions[-1].run("RELEASES")
    raise AssertionError("the desk never filled")


def closed(sessions):
    ready, _, _ = select.select([session.connection for session in sessions], [], [], 5)
    return [each for each in sessions if each.connection in ready and each.stream.read() == ""]


def idle_visitors_give_way():
    ann = Session(signs_in=True)
    visitors = fill(signs_in=False)
    time.sleep(QUIET_SECONDS)

    newcomer = Session(signs_in=True)
    newcomer.run("TABLES")
    assert len(closed(visitors)) == 1
    ann.run("TABLES")


def statisticians_give_way_only_after_logout():
    staff = fill(signs_in=True)
    time.sleep(QUIET_SECONDS)
    assert fill(signs_in=False) == []

    leaver = staff[len(staff) // 2]
    leaver.run("LOGOUT")
    time.sleep(QUIET_SECONDS)

    newcomer = Session()
    assert closed(staff) == [leaver]
    newcomer.run("RELEASES")
    for session in staff:
        if session is not leaver:
            session.run("TABLES")


for case in [idle_visitors_give_way, statisticians_give_way_only_after_logout]:
    with running_desk(MAX_FILES):
        case()
