#!/usr/bin/env python3
"""Runs the built server on real sockets with crowded blinds, and kills it once.

The argument is the number of windows, from 600 to 5,000.
"""
import sys
import time

from server import TOKEN_PREFIX, Server, callers_file

WINDOWS = int(sys.argv[1]) if len(sys.argv) > 1 else 600
ORDERS_PER_PRIORITY = 100

# With names this long, an alarm on 5,000 blinds is a change of over 64 MiB.
DOMAIN = "@building-services.facilities.headquarters.example.com"


def window(index):
    left = index % 100 * 3000
    desks = [
        dict(left=left + 200, width=1600, distance=distance, depth=800, height=750)
        for distance in (1500, 3000, 4500)
    ]
    floor = index // 100 * 4000
    return dict(left=left, width=2000, floor=floor, sill=1000, height=2000, room_depth=6000, desks=desks, lowest=80)


def site():
    # The buildings shade the lowest five floors.
    return {
        "facing": 180,
        "windows": {f"w{index}": window(index) for index in range(WINDOWS)},
        "buildings": [
            dict(left=left, width=1000, distance=20000, depth=9000, height=40000)
            for left in range(0, 300000, 1000)
        ],
        "sun": {"01-01": {"00:00": {"azimuth": 180, "elevation": 45}}},
    }


def callers():
    roles = {f"timer{index}": 1 for index in range(ORDERS_PER_PRIORITY + 1)}
    roles.update({f"vane{index}": 3 for index in range(ORDERS_PER_PRIORITY - 1)})
    roles.update({f"worker{index}": 2 for index in range(ORDERS_PER_PRIORITY)})
    roles.update(mast=3, cleo=4)
    return callers_file(roles, lambda name: name + DOMAIN)


server = Server(site(), callers())


def expect(caller, number, request, expected, ending=""):
    domain = DOMAIN if " by=" in expected else ""
    server.expect(caller, request, expected + domain + ending, number)


def expect_oversized_datagrams_are_dropped():
    # A real socket could cut a datagram short, which here would leave a valid write.
    with server.connect() as client:
        for number, size in ((3, 1025), (2, 9000), (1, 1024)):
            client.send(f"{number} {TOKEN_PREFIX}timer100 withdraw w0".ljust(size).encode())
        reply = client.recv(2048).decode()

    assert reply == "1 ok height=100 slats=0 control=auto\n", f"the first reply was {reply}"


def expect_limit_on_full_blind(blind, limit, number):
    raised = f"ok height={limit} slats=90"
    for index in range(ORDERS_PER_PRIORITY):
        worker = f"worker{index}"
        expect(worker, number, f"move {blind} 0 90", f"{raised} control=staff by={worker}", " asked=0")

    expect("mast", 0, f"poll {blind} 9999-12-31T23:59:59Z", f"{raised} control=staff by=worker99", " asked=0")
    expect("mast", 0, f"orders {blind}", "ok count=200 height=0 slats=90 control=staff by=worker99")
    expect("cleo", number, f"lock {blind}", f"{raised} control=cleaner by=cleo")
    expect("cleo", number + 1, f"withdraw {blind}", f"{raised} control=staff by=worker99", " asked=0")


def expect_timed_moves_on_full_blinds(confirmed):
    expect("timer0", 2, "move * 0 90 daily 19:00 07:00", confirmed)
    expect("timer1", 2, "move * 1 90 until 9999-12-31T23:59:59Z", confirmed)
    expect("timer2", 2, "move * 2 90 for 1", confirmed)
    time.sleep(2)

    # This takes the slot that the ended order has left on every blind.
    began = time.monotonic()
    expect("timer100", 2, "move * 0 0 for 31536000", confirmed)
    print(f"the timed move took {time.monotonic() - began:.2f} s")
    expect("timer2", 3, "move * 2 90", "err full")
    night = "ok count=199 height=0 slats=90 control=schedule by=timer0"
    expect("mast", 0, "orders w7 102", night, " daily=19:00-07:00")
    expect("mast", 0, "poll w7 9999-12-31T23:59:59Z", "ok height=100 slats=0 control=wind by=vane98")


with server:
    expect_oversized_datagrams_are_dropped()
    for index in range(WINDOWS):
        height = 100 if index < 500 else 62
        expect("mast", 0, f"poll w{index}", f"ok height={height} slats=0 control=auto")

    locked = "ok height=62 slats=0 control=cleaner by=cleo"
    confirmed = f"ok blinds={WINDOWS} locked=1"
    expect("cleo", 1, "lock w599", locked)
    for index in range(ORDERS_PER_PRIORITY):
        expect(f"timer{index}", 1, f"move * {index} 90", confirmed)

    # One full blind refuses the order for all of them.
    expect("timer99", 2, "withdraw w0", "ok height=98 slats=90 control=schedule by=timer98")
    expect("timer100", 2, "move * 0 0", "err full")
    expect("mast", 0, "poll w0", "ok height=98 slats=90 control=schedule by=timer98")

    expect_limit_on_full_blind("w8", limit=80, number=2)
    expect_limit_on_full_blind("w598", limit=62, number=4)

    for index in range(ORDERS_PER_PRIORITY - 1):
        expect(f"vane{index}", 1, "alarm *", confirmed)

    began = time.monotonic()
    expect("mast", 1, "alarm *", confirmed)
    print(f"the alarm took {time.monotonic() - began:.2f} s")

    server.restart()
    expect("mast", 0, "poll w599", locked)
    expect("mast", 0, "poll w7", "ok height=100 slats=0 control=wind by=mast")
    expect("mast", 2, "withdraw *", confirmed)
    expect("mast", 0, "poll w7", "ok height=100 slats=0 control=wind by=vane98")
    expect_timed_moves_on_full_blinds(confirmed)
    server.expect_clean_stop()
