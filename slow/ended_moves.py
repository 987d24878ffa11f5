#!/usr/bin/env python3
"""Fills 64 MB with timed staff moves on 5,000 blinds, and waits two minutes for their end.

Run it with slow/run.sh.
"""
import pathlib
import sys
import time

sys.path.append(str(pathlib.Path(__file__).resolve().parent.parent / "test"))
from big_site import STAFF, BigServer

END = int(time.time()) + 120
UNTIL = time.strftime("%Y-%m-%dT%H:%M:%SZ", time.gmtime(END))

with BigServer("64M") as server:
    server.expect("timer", "move * 0 90", server.confirmed)
    moves = ((worker, f"move w{index} 10 0 until {UNTIL}") for worker in STAFF for index in range(5000))
    assert not all(server.has_memory_for(*move) for move in moves), "the memory never filled"
    server.expect_alarm_is_carried_out()

    time.sleep(END - time.time())
    server.expect_alarm_is_carried_out()
    server.expect("ann", "move w4999 50 0", "ok height=50 slats=0 control=staff by=ann")
