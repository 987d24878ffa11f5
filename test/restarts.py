#!/usr/bin/env python3
"""Runs the built server on the example's files, and changes them between runs.

The callers file always comes through a pipe, which can be read only once.
"""
import datetime
import hashlib
import json
import os
import pathlib
import shutil
import socket
import subprocess
import time

PORT = int(os.environ["PORT"])
HERE = pathlib.Path(__file__).resolve().parent
EXAMPLE = HERE.parent / "example"
SITE = json.loads((EXAMPLE / "site.json").read_text())
CALLERS = (EXAMPLE / "callers").read_text()
RAISED = "ok height=100 slats=0 control=wind by=mast"
LOCKED = "ok height=0 slats=90 control=cleaner by=cleo"
ANN = "height=40 slats=30 control=staff by=ann until=2099-02-10T12:00:00Z"
NIGHT = "height=0 slats=90 control=schedule by=timer daily=19:00-07:00"
NOON = "2098-02-10T12:00:00Z"
DUSK = "2098-02-10T19:00:00Z"

server = None


def stop():
    if server:
        server.kill()
        server.wait()


def launch(callers, new_floors, stderr=None, windows=SITE["windows"], **settings):
    global server
    stop()
    added = {f"{floor}-west": SITE["windows"]["3-west"] for floor in new_floors}
    pathlib.Path("site.json").write_text(json.dumps({**SITE, **settings, "windows": {**windows, **added}}))
    pipe, writer = os.pipe()
    with open(writer, "w", encoding="utf-8") as file:
        file.write(callers)

    arguments = ["--listen", f"127.0.0.1:{PORT}", "--site", "site.json", "--callers", f"/dev/fd/{pipe}"]
    server = subprocess.Popen(
        [os.environ["PROGRAM"], *arguments], pass_fds=[pipe], stdout=subprocess.PIPE, stderr=stderr, text=True
    )
    os.close(pipe)


def restart(callers=CALLERS, new_floors=(4, 5, 6), **settings):
    launch(callers, new_floors, **settings)
    assert server.stdout.readline().startswith("listening"), "the server didn't start"


def ask(token, number, request):
    with socket.socket(type=socket.SOCK_DGRAM) as client:
        client.settimeout(60)
        client.sendto(f"{number} {token} {request}".encode(), ("127.0.0.1", PORT))
        return client.recv(2048).decode().removeprefix(f"{number} ").rstrip("\n")


def expect(caller, number, request, expected):
    reply = ask(f"demo-token-for-{caller}", number, request)
    assert reply == expected, f"{caller}'s {request} gave {reply}"


def expect_automatic(blind):
    reply = ask("demo-token-for-lobby", 0, f"poll {blind}")
    assert reply.endswith(" control=auto"), f"poll {blind} gave {reply}"


def an_alarm_covers_new_windows_until_withdrawn():
    restart(new_floors=[])
    expect("mast", 1, "alarm *", "ok blinds=9 locked=0")
    restart(new_floors=[4])
    expect("lobby", 0, "poll 4-west", RAISED)
    expect("ann", 1, "move 4-west 0 90", RAISED)
    expect("mast", 2, "withdraw *", "ok blinds=10 locked=0")
    expect("lobby", 0, "poll 4-west", "ok height=0 slats=90 control=staff by=ann")
    restart(new_floors=[4, 5])
    expect_automatic("5-west")


def a_withdrawal_from_one_blind_lasts():
    expect("mast", 3, "alarm *", "ok blinds=11 locked=0")
    ask("demo-token-for-mast", 4, "withdraw 1-east")
    restart()
    expect_automatic("1-east")
    expect("lobby", 0, "poll 6-west", RAISED)


def a_returning_window_is_raised_unless_locked():
    expect("mast", 5, "withdraw *", "ok blinds=12 locked=0")
    expect("cleo", 1, "lock 4-west", LOCKED)
    restart(new_floors=[6])
    expect("mast", 6, "alarm *", "ok blinds=10 locked=0")
    restart()
    expect("lobby", 0, "poll 5-west", RAISED)
    expect("lobby", 0, "poll 4-west", LOCKED)
    expect("lobby", 0, "poll *", "ok blinds=12 locked=1")


def only_a_withdrawal_ends_a_lock():
    restart(CALLERS.replace("cleo  4", "cleo 2"))
    expect("cleo", 2, "move 4-west 50 0", "err not_allowed")
    expect("lobby", 0, "poll 4-west", LOCKED)
    expect("cleo", 3, "move 1-west 50 0", RAISED)
    restart(CALLERS.replace("cleo  4", "cleo 1"))
    expect("cleo", 4, "move * 50 0", "err not_allowed")
    expect("lobby", 0, "poll *", "ok blinds=12 locked=1")
    expect("cleo", 5, "withdraw 4-west", RAISED)
    expect("cleo", 6, "move * 50 0", "ok blinds=12 locked=0")


def every_listed_caller_can_be_heard():
    for line in ("roof 3 exactly15bytes_", "key:roof 3 a-long-enough-token", "cleo 40 a-long-enough-token"):
        launch(f"{CALLERS}{line}\n", (4, 5, 6), stderr=subprocess.PIPE)
        output, log = server.communicate(timeout=60)
        assert server.returncode == 2 and output == "", f"the server didn't refuse {line}"
        assert "line 8 " in log and line.split()[2] not in log and "demo-token" not in log, log

    restart(f"{CALLERS}roof 3 exactly16bytes__\n")
    assert ask("exactly16bytes__", 0, "poll *") == "ok blinds=12 locked=0"


def expect_poll(at, expected):
    expect("lobby", 0, f"poll 3-west {at}", expected)


def a_move_ends_at_its_time():
    restart(new_floors=[])
    expect("mast", 7, "withdraw *", "ok blinds=9 locked=0")
    expect("cleo", 7, "withdraw *", "ok blinds=9 locked=0")
    expect("lobby", 0, "orders 3-west", "ok count=0")
    expect("ann", 2, "move 3-west 40 30 until 2099-02-10T13:00:00+01:00", f"ok {ANN}")
    expect_poll("2099-02-10T12:00:00Z", "ok height=16 slats=40 control=auto")
    expect_poll("2099-02-10T11:59:59Z", f"ok {ANN}")


def a_daily_move_shuts_the_facade_at_night():
    expect("timer", 1, "move * 0 90 daily 19:00 07:00", "ok blinds=9 locked=0")
    expect_poll("2099-02-09T19:00:00Z", f"ok {ANN}")
    for at in ("2099-02-10T19:00:00Z", "2100-01-05T06:59:59Z"):
        expect_poll(at, f"ok {NIGHT}")
    for at in ("2099-02-10T18:59:59Z", "2100-01-05T07:00:00Z"):
        expect_poll(at, "ok height=100 slats=0 control=auto")


def orders_shows_what_is_waiting():
    bob = "height=70 slats=0 control=staff by=bob until=2099-01-01T00:00:01Z"
    expect("bob", 1, "move 3-west 70 0 until 2099-01-01T00:00:00.2Z", f"ok {bob}")
    for place, words in (("", f" {bob}"), (2, f" {ANN}"), (3, f" {NIGHT}"), (4, "")):
        expect("lobby", 0, f"orders 3-west {place}", f"ok count=3{words}")
    expect_poll("2099-01-01T00:00:01Z", f"ok {ANN}")


def a_move_ends_while_the_server_is_down():
    assert " by=bob until=" in ask("demo-token-for-bob", 2, "move 3-west 10 10 for 2")
    stop()
    time.sleep(4)
    restart(new_floors=[])
    expect_poll("", f"ok {ANN}")
    expect("bob", 2, "move 3-west 10 10 for 2", f"ok {ANN}")
    expect("lobby", 0, "orders 3-west", f"ok count=2 {ANN}")


def a_lock_outlasts_the_move_under_it():
    locked = "ok height=20 slats=20 control=cleaner by=cleo"
    ask("demo-token-for-bob", 3, "move 3-west 20 20 for 3")
    expect("cleo", 8, "lock 3-west", locked)
    time.sleep(5)
    expect_poll("", locked)
    expect_poll("2099-02-10T19:00:00Z", locked)
    expect("cleo", 9, "withdraw 3-west", f"ok {ANN}")


def an_alarm_has_no_end():
    expect("mast", 8, "alarm * for 60", "err bad_request")
    expect("mast", 8, "alarm *", "ok blinds=9 locked=0")
    expect_poll("2099-02-10T19:00:00Z", RAISED)
    expect("mast", 9, "withdraw *", "ok blinds=9 locked=0")
    expect_poll("2099-02-10T19:00:00Z", f"ok {NIGHT}")


def a_bad_timing_changes_nothing():
    for caller, number, request, reason in (
        ("ann", 3, "move 3-west 0 0 until 2020-01-01T00:00:00Z", "in_the_past"),
        ("ann", 3, "move 3-west 0 0 daily 09:00 17:00", "not_allowed"),
        ("ann", 3, "move 3-west 0 0 for 0", "bad_request"),
        ("ann", 3, "move 3-west 0 0 for 31536001", "bad_request"),
        ("timer", 2, "move * 0 0 daily 09:00 09:00", "bad_request"),
        ("cleo", 10, "lock 3-west for 60", "bad_request"),
        ("lobby", 0, "orders *", "bad_request"),
        ("lobby", 0, "orders 3-west 0", "bad_request"),
        ("lobby", 0, "poll 3-west 2020-01-01T00:00:00Z", "in_the_past"),
    ):
        expect(caller, number, request, f"err {reason}")
    expect("lobby", 0, "orders 3-west", f"ok count=2 {ANN}")


def staff_seconds_times_only_new_moves():
    untimed = "ok height=50 slats=0 control=staff by=bob"
    expect("bob", 4, "move 1-east 50 0", untimed)
    restart(new_floors=[], staff_seconds=2)
    sent = time.time()
    words, until = ask("demo-token-for-bob", 5, "move 3-west 50 0").split(" until=")
    end = datetime.datetime.strptime(until, "%Y-%m-%dT%H:%M:%S%z").timestamp()
    assert words == untimed and sent + 2 <= end < time.time() + 3, f"{words} until {until}"
    time.sleep(4)
    expect_poll("", f"ok {ANN}")
    expect("lobby", 0, "poll 1-east", untimed)


def limited_windows(**hall):
    west = SITE["windows"]["3-west"]
    return {**SITE["windows"], "3-west": {**west, "lowest": 60}, "hall": {**west, "desks": [], **hall}}


def a_limit_covers_standing_moves():
    restart(new_floors=[], windows=limited_windows(lowest=60))
    expect_poll(DUSK, "ok height=60 slats=30 control=staff by=ann until=2099-02-10T12:00:00Z asked=40")
    expect_poll(NOON, f"ok {ANN}")
    expect("lobby", 0, "orders 3-west", f"ok count=2 {ANN}")
    expect("lobby", 0, f"poll 1-east {DUSK}", "ok height=50 slats=0 control=staff by=bob")


def a_limit_follows_the_sun():
    ask("demo-token-for-bob", 6, "move 3-west 0 90")
    expect_poll(NOON, "ok height=16 slats=90 control=staff by=bob asked=0")
    expect_poll(DUSK, "ok height=60 slats=90 control=staff by=bob asked=0")
    expect("lobby", 0, f"sun 3-west {NOON}", "ok reach=5990 height=16 slats=40")


def a_raised_move_keeps_its_own_height():
    raised = "ok height=60 slats=10 control=staff by=ann asked=59"
    expect("ann", 3, "move hall 60 10", "ok height=60 slats=10 control=staff by=ann")
    expect("ann", 4, "move hall 59 10", raised)
    expect("lobby", 0, "poll hall", raised)
    expect("ann", 4, "move hall 59 10", raised)
    expect("lobby", 0, "orders hall", "ok count=1 height=59 slats=10 control=staff by=ann")


def a_schedule_is_not_limited():
    expect("timer", 2, "move hall 5 90", "ok height=60 slats=10 control=staff by=ann asked=59")
    expect("ann", 5, "withdraw hall", "ok height=5 slats=90 control=schedule by=timer")


def a_raised_move_comes_back_after_an_alarm():
    raised = "ok height=60 slats=45 control=staff by=ann asked=20"
    expect("ann", 6, "move hall 20 45", raised)
    expect("mast", 10, "alarm hall", RAISED)
    expect("mast", 11, "withdraw hall", raised)


def a_standing_move_follows_a_new_lowest():
    restart(CALLERS.replace("ann   2", "ann 1"), new_floors=[], windows=limited_windows(lowest=100))
    expect("lobby", 0, "poll hall", "ok height=100 slats=45 control=staff by=ann asked=20")
    restart(new_floors=[], windows=limited_windows())
    expect("lobby", 0, "poll hall", "ok height=20 slats=45 control=staff by=ann")


def lowest_is_from_0_to_100():
    for lowest in (-1, 101, 50.5, "60", None):
        launch(CALLERS, [], stderr=subprocess.PIPE, windows=limited_windows(lowest=lowest))
        output, log = server.communicate(timeout=60)
        assert server.returncode == 2 and output == "", f"the server didn't refuse {lowest}"
        assert "lowest" in log, log

    restart(new_floors=[], windows=limited_windows(lowest=0))
    expect("ann", 7, "move hall 0 90", "ok height=0 slats=90 control=staff by=ann")


def the_slats_tilt_the_least_whole_degree():
    for azimuth, elevation, words in (
        (180, 25, "reach=6000 height=16 slats=40"),
        (180, 24.9, "reach=6000 height=16 slats=41"),
        (180, 30, "reach=4850 height=22 slats=30"),
        (180, 44, "reach=2900 height=42 slats=2"),
        (184, 25, "reach=5990 height=16 slats=40"),
    ):
        day = {**SITE["sun"]["02-01"], "12:00": {"azimuth": azimuth, "elevation": elevation}}
        restart(new_floors=[], windows=limited_windows(lowest=0), sun={**SITE["sun"], "02-01": day})
        expect("lobby", 0, f"sun 3-west {NOON}", f"ok {words}")


def a_callers_file_that_only_looks_right_is_refused():
    mast = "demo-token-for-mast"
    for callers, reason in (
        (CALLERS.replace(mast, f"{mast}\u00a0"), "line 6 "),
        (CALLERS.replace(mast, f"{mast}\u200b"), "line 6 "),
        (CALLERS.replace(mast, f"\u00a0{mast}"), "line 6 "),
        (CALLERS.replace("\n", "\r"), "line 1 "),
        (CALLERS.splitlines(keepends=True)[0], "no callers"),
    ):
        launch(callers, [], stderr=subprocess.PIPE, windows=limited_windows(lowest=0))
        output, log = server.communicate(timeout=60)
        assert server.returncode == 2 and output == "", f"the server didn't refuse {callers!r}"
        assert reason in log and "demo-token" not in log, log


def an_unusual_callers_file_is_heard():
    token = "a-long-enough-töken"
    for callers in (
        CALLERS.replace("\n", "\r\n"),
        CALLERS.rstrip("\n"),
        f"{CALLERS}# café\n",
        f"{CALLERS}zoë 2 sha256:{hashlib.sha256(token.encode()).hexdigest()}\n",
    ):
        restart(callers, new_floors=[], windows=limited_windows(lowest=0))
        expect("mast", 0, "poll *", "ok blinds=10 locked=0")

    assert ask(token, 0, "poll *") == "ok blinds=10 locked=0"


def a_lock_with_a_bad_number_is_refused():
    restart(new_floors=[], windows=limited_windows(lowest=0))
    by_ann = "ok height=0 slats=90 control=staff by=ann"
    expect("cleo", 1, "lock hall", "err stale last=9")
    expect("cleo", 99999999999999999, "lock hall", "err too_far_ahead last=9")
    expect("lobby", 0, "poll hall", by_ann)
    for _ in range(2):
        expect("cleo", 10, "lock hall", LOCKED)
    expect("cleo", 11, "withdraw hall", by_ann)


def data_from_before_timed_moves_opens_untimed():
    # The last version without them saved this: Ann's move, Cleo's lock and Mast's alarm on 2-east.
    stop()
    shutil.rmtree("data")
    shutil.unpack_archive(HERE / "untimed-data.zip", "data")
    restart(staff_seconds=2)
    expect("ann", 1, "move 2-east 40 30", "ok height=40 slats=30 control=cleaner by=cleo")
    expect("cleo", 2, "withdraw 2-east", RAISED)
    expect("mast", 2, "withdraw 2-east", "ok height=40 slats=30 control=staff by=ann")


# These run in order, and all but the last share one data folder.
try:
    an_alarm_covers_new_windows_until_withdrawn()
    a_withdrawal_from_one_blind_lasts()
    a_returning_window_is_raised_unless_locked()
    only_a_withdrawal_ends_a_lock()
    every_listed_caller_can_be_heard()
    a_move_ends_at_its_time()
    a_daily_move_shuts_the_facade_at_night()
    orders_shows_what_is_waiting()
    a_move_ends_while_the_server_is_down()
    a_lock_outlasts_the_move_under_it()
    an_alarm_has_no_end()
    a_bad_timing_changes_nothing()
    staff_seconds_times_only_new_moves()
    a_limit_covers_standing_moves()
    a_limit_follows_the_sun()
    a_raised_move_keeps_its_own_height()
    a_schedule_is_not_limited()
    a_raised_move_comes_back_after_an_alarm()
    a_standing_move_follows_a_new_lowest()
    lowest_is_from_0_to_100()
    the_slats_tilt_the_least_whole_degree()
    a_callers_file_that_only_looks_right_is_refused()
    an_unusual_callers_file_is_heard()
    a_lock_with_a_bad_number_is_refused()
    data_from_before_timed_moves_opens_untimed()
finally:
    stop()
