#!/usr/bin/env python3
"""Sends locks with bad numbers to a busy server with 5,000 blinds, which takes most of a minute.

Run it with slow/run.sh.
"""
import pathlib
import sys
import time
from concurrent.futures import ThreadPoolExecutor

sys.path.append(str(pathlib.Path(__file__).resolve().parent.parent / "test"))
from big_site import SCHEDULES, BigServer
from server import TOKEN_PREFIX, end_of


def keep_moving(server, schedule, deadline):
    while time.time() < deadline:
        server.expect(schedule, "move * 70 0", server.confirmed)


def an_order_ends_on_time(lock_number):
    with BigServer() as server, ThreadPoolExecutor(6) as pool, server.connect() as cleo:
        for schedule in SCHEDULES[:20]:
            server.expect(schedule, "move * 70 0", server.confirmed)
        server.ask("cleo", "lock w0")
        server.ask("cleo", "withdraw w0")
        end = end_of(server.ask("ann", "move w0 80 90 for 2"))

        deadline = time.time() + 20
        traffic = [pool.submit(keep_moving, server, schedule, deadline) for schedule in SCHEDULES[:6]]
        while (sent := time.time()) < deadline:
            cleo.send(f"{lock_number} {TOKEN_PREFIX}cleo lock w0".encode())
            reply = server.ask("lobby", "poll w0")
            assert sent < end or reply.startswith("ok height=70 slats=0 control=schedule "), reply
            time.sleep(max(sent + 0.2 - time.time(), 0))

        for schedule in traffic:
            schedule.result()


an_order_ends_on_time(1)
an_order_ends_on_time(99999999999999999)
