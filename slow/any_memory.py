#!/usr/bin/env python3
"""Fills the memory of drawn servers with drawn orders, which takes some minutes.

Whatever was confirmed, every write has to be answered, the alarm has to be carried out, and the
server has to restart. Run it with slow/run.sh. The arguments are the seeds, if not the usual ones.
"""
import pathlib
import random
import sys
from concurrent.futures import ThreadPoolExecutor

sys.path.append(str(pathlib.Path(__file__).resolve().parent.parent / "test"))
from big_site import CLEANERS, SCHEDULES, STAFF, VANES, BigServer, callers_with_names_of

SIZES = ((100, 16), (500, 24), (1500, 32), (5000, 40), (5000, 64), (5000, 128), (5000, 256))
TIMINGS = ("", "for 86400", "until 2099-01-01T00:00:00Z")


def fill(server, callers, request, blinds):
    """Has the callers order these blinds, many at once, until each is refused or has them all."""
    with ThreadPoolExecutor(len(callers)) as pool:
        list(pool.map(lambda it: all(server.has_memory_for(it, request.format(blind)) for blind in blinds), callers))


def expect_alarms_among_moves(server, timing):
    """This writes enough for the store to compact its log meanwhile, which takes more memory."""
    with ThreadPoolExecutor(1) as pool:
        traffic = pool.submit(fill, server, SCHEDULES[:4], f"move {{}} 20 0 {timing}", ["*"] * 8)
        for _ in range(8):
            server.expect_alarm_is_carried_out()
        traffic.result()


def check(seed):
    rng = random.Random(seed)
    windows, megabytes = SIZES[seed % len(SIZES)]
    name_size, timing = rng.choice((0, 0, 40, 255)), rng.choice(TIMINGS)
    blinds = [f"w{index}" for index in range(windows)]
    print(f"seed {seed}: {windows} blinds, {megabytes} MB, names of {name_size}", flush=True)
    with BigServer(f"{megabytes}M", windows, name_size) as server:
        for schedule in SCHEDULES[: rng.choice((4, 100, 100))]:
            server.has_memory_for(schedule, f"move * 10 0 {timing}")
        fill(server, STAFF, f"move {{}} 10 0 {timing}", blinds)
        expect_alarms_among_moves(server, timing)

        # Locks take what the moves have left, and then other sensors' alarms take the rest.
        fill(server, CLEANERS, "lock {}", blinds)
        server.confirmed = server.ask("lobby", "poll *")
        server.restart()
        expect_alarms_among_moves(server, timing)
        fill(server, VANES[:8], "alarm {}", ["*"])
        fill(server, VANES, "alarm {}", blinds)

        server.restart()
        for vane in VANES:
            server.expect(vane, "withdraw *", server.confirmed)

        # A sensor that's listed only now may have the longest name that there can be.
        server.callers = callers_with_names_of(255)
        server.restart()
        server.expect_alarm_is_carried_out()


for seed in sys.argv[1:] or range(14):
    check(int(seed))
