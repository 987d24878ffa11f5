#!/usr/bin/env python3
"""Runs the built server on the example's files, and changes them between runs.

The callers file always comes through a pipe, which can be read only once.
"""
import hashlib
import pathlib
import shutil
import time

from server import EXAMPLE, EXAMPLE_SITE, RAISED, Server, end_of

CALLERS = (EXAMPLE / "callers").read_text()
WINDOWS = EXAMPLE_SITE["windows"]
SUN = EXAMPLE_SITE["sun"]
LOCKED = "ok height=0 slats=90 control=cleaner by=cleo"
SHUT_BY_ANN = "ok height=0 slats=90 control=staff by=ann"
ANN = "height=40 slats=30 control=staff by=ann until=2099-02-10T12:00:00Z"
NIGHT = "height=0 slats=90 control=schedule by=timer daily=19:00-07:00"
NOON = "2098-02-10T12:00:00Z"
DUSK = "2098-02-10T19:00:00Z"
LATE = "2098-02-10T23:00:00Z"

server = Server(EXAMPLE_SITE, CALLERS, pipes_callers=True)


def restart(callers=CALLERS, **site_changes):
    server.callers, server.site = callers, {**EXAMPLE_SITE, **site_changes}
    server.restart()


def expect_refused_restart(reason, callers=CALLERS, **site_changes):
    server.callers, server.site = callers, {**EXAMPLE_SITE, **site_changes}
    return server.expect_refused_start(reason)


def with_floors(*floors):
    return {**WINDOWS, **{f"{floor}-west": WINDOWS["3-west"] for floor in floors}}


def with_hall(**settings):
    """Limits 3-west to 60, and adds a window that has no desks."""
    west = WINDOWS["3-west"]
    return {**WINDOWS, "3-west": {**west, "lowest": 60}, "hall": {**west, "desks": [], **settings}}


def expect(caller, number, request, expected):
    server.expect(caller, request, expected, number)


def expect_poll(at, expected):
    expect("lobby", 0, f"poll 3-west {at}", expected)


def expect_automatic(blind):
    reply = server.ask("lobby", f"poll {blind}", 0)
    assert reply.endswith(" control=auto"), f"poll {blind} gave {reply}"


def an_alarm_covers_new_windows_until_withdrawn():
    expect("mast", 1, "alarm *", "ok blinds=9 locked=0")
    restart(windows=with_floors(4))
    expect("lobby", 0, "poll 4-west", RAISED)
    expect("ann", 1, "move 4-west 0 90", RAISED)
    expect("mast", 2, "withdraw *", "ok blinds=10 locked=0")
    expect("lobby", 0, "poll 4-west", SHUT_BY_ANN)
    restart(windows=with_floors(4, 5))
    expect_automatic("5-west")


def a_withdrawal_from_one_blind_lasts():
    expect("mast", 3, "alarm *", "ok blinds=11 locked=0")
    server.ask("mast", "withdraw 1-east", 4)
    restart(windows=with_floors(4, 5, 6))
    expect_automatic("1-east")
    expect("lobby", 0, "poll 6-west", RAISED)


def a_returning_window_is_raised_unless_locked():
    expect("mast", 5, "withdraw *", "ok blinds=12 locked=0")
    expect("cleo", 1, "lock 4-west", LOCKED)
    restart(windows=with_floors(6))
    expect("mast", 6, "alarm *", "ok blinds=10 locked=0")
    restart(windows=with_floors(4, 5, 6))
    expect("lobby", 0, "poll 5-west", RAISED)
    expect("lobby", 0, "poll 4-west", LOCKED)
    expect("lobby", 0, "poll *", "ok blinds=12 locked=1")


def only_a_withdrawal_ends_a_lock():
    restart(CALLERS.replace("cleo  4", "cleo 2"), windows=with_floors(4, 5, 6))
    expect("cleo", 2, "move 4-west 50 0", "err not_allowed")
    expect("lobby", 0, "poll 4-west", LOCKED)
    expect("cleo", 3, "move 1-west 50 0", RAISED)
    restart(CALLERS.replace("cleo  4", "cleo 1"), windows=with_floors(4, 5, 6))
    expect("cleo", 4, "move * 50 0", "err not_allowed")
    expect("lobby", 0, "poll *", "ok blinds=12 locked=1")
    expect("cleo", 5, "withdraw 4-west", RAISED)
    expect("cleo", 6, "move * 50 0", "ok blinds=12 locked=0")


def every_listed_caller_can_be_heard():
    for line in ("roof 3 exactly15bytes_", "key:roof 3 a-long-enough-token", "cleo 40 a-long-enough-token"):
        log = expect_refused_restart("line 8 ", f"{CALLERS}{line}\n")
        assert line.split()[2] not in log, log

    restart(f"{CALLERS}roof 3 exactly16bytes__\n", windows=with_floors(4, 5, 6))
    assert server.ask_with_token("exactly16bytes__", 0, "poll *") == "ok blinds=12 locked=0"


def a_move_ends_at_its_time():
    restart()
    expect("mast", 7, "withdraw *", "ok blinds=9 locked=0")
    expect("cleo", 7, "withdraw *", "ok blinds=9 locked=0")
    expect("lobby", 0, "orders 3-west", "ok count=0")
    expect("ann", 2, "move 3-west 40 30 until 2099-02-10T13:00:00+01:00", f"ok {ANN}")
    expect_poll("2099-02-10T12:00:00Z", "ok height=16 slats=40 control=auto")
    expect_poll("2099-02-10T11:59:59Z", f"ok {ANN}")


def a_daily_move_shuts_the_facade_at_night():
    expect("timer", 1, "move * 0 90 daily 19:00 07:00", "ok blinds=9 locked=0")
    expect_poll("2099-02-09T19:00:00Z", f"ok {ANN}")
    for at in ("2099-02-10T19:00:00Z", "2100-01-05T06:59:59Z"):
        expect_poll(at, f"ok {NIGHT}")
    for at in ("2099-02-10T18:59:59Z", "2100-01-05T07:00:00Z"):
        expect_poll(at, "ok height=100 slats=0 control=auto")


def orders_shows_what_is_waiting():
    bob = "height=70 slats=0 control=staff by=bob until=2099-01-01T00:00:01Z"
    expect("bob", 1, "move 3-west 70 0 until 2099-01-01T00:00:00.2Z", f"ok {bob}")
    for place, words in (("", f" {bob}"), (2, f" {ANN}"), (3, f" {NIGHT}"), (4, "")):
        expect("lobby", 0, f"orders 3-west {place}", f"ok count=3{words}")
    expect_poll("2099-01-01T00:00:01Z", f"ok {ANN}")


def a_move_ends_while_the_server_is_down():
    assert " by=bob until=" in server.ask("bob", "move 3-west 10 10 for 2", 2)
    server.kill()
    time.sleep(4)
    restart()
    expect_poll("", f"ok {ANN}")
    expect("bob", 2, "move 3-west 10 10 for 2", f"ok {ANN}")
    expect("lobby", 0, "orders 3-west", f"ok count=2 {ANN}")


def a_lock_outlasts_the_move_under_it():
    locked = "ok height=20 slats=20 control=cleaner by=cleo"
    server.ask("bob", "move 3-west 20 20 for 3", 3)
    expect("cleo", 8, "lock 3-west", locked)
    time.sleep(5)
    expect_poll("", locked)
    expect_poll("2099-02-10T19:00:00Z", locked)
    expect("cleo", 9, "withdraw 3-west", f"ok {ANN}")


def an_alarm_has_no_end():
    expect("mast", 8, "alarm * for 60", "err bad_request")
    expect("mast", 8, "alarm *", "ok blinds=9 locked=0")
    expect_poll("2099-02-10T19:00:00Z", RAISED)
    expect("mast", 9, "withdraw *", "ok blinds=9 locked=0")
    expect_poll("2099-02-10T19:00:00Z", f"ok {NIGHT}")


def a_bad_timing_changes_nothing():
    for caller, number, request, reason in (
        ("ann", 3, "move 3-west 0 0 until 2020-01-01T00:00:00Z", "in_the_past"),
        ("ann", 3, "move 3-west 0 0 daily 09:00 17:00", "not_allowed"),
        ("ann", 3, "move 3-west 0 0 for 0", "bad_request"),
        ("ann", 3, "move 3-west 0 0 for 31536001", "bad_request"),
        ("timer", 2, "move * 0 0 daily 09:00 09:00", "bad_request"),
        ("cleo", 10, "lock 3-west for 60", "bad_request"),
        ("lobby", 0, "orders *", "bad_request"),
        ("lobby", 0, "orders 3-west 0", "bad_request"),
        ("lobby", 0, "poll 3-west 2020-01-01T00:00:00Z", "in_the_past"),
    ):
        expect(caller, number, request, f"err {reason}")
    expect("lobby", 0, "orders 3-west", f"ok count=2 {ANN}")


def staff_seconds_times_only_new_moves():
    untimed = "ok height=50 slats=0 control=staff by=bob"
    expect("bob", 4, "move 1-east 50 0", untimed)
    restart(staff_seconds=2)
    sent = time.time()
    reply = server.ask("bob", "move 3-west 50 0", 5)
    assert reply.startswith(f"{untimed} until=") and sent + 2 <= end_of(reply) < time.time() + 3, reply
    time.sleep(4)
    expect_poll("", f"ok {ANN}")
    expect("lobby", 0, "poll 1-east", untimed)


def a_limit_covers_standing_moves():
    restart(windows=with_hall(lowest=60))
    expect_poll(DUSK, "ok height=60 slats=30 control=staff by=ann until=2099-02-10T12:00:00Z asked=40")
    expect_poll(NOON, f"ok {ANN}")
    expect("lobby", 0, "orders 3-west", f"ok count=2 {ANN}")
    expect("lobby", 0, f"poll 1-east {DUSK}", "ok height=50 slats=0 control=staff by=bob")


def a_limit_follows_the_sun():
    server.ask("bob", "move 3-west 0 90", 6)
    expect_poll(NOON, "ok height=16 slats=90 control=staff by=bob asked=0")
    expect_poll(DUSK, "ok height=60 slats=90 control=staff by=bob asked=0")
    expect("lobby", 0, f"sun 3-west {NOON}", "ok reach=5990 height=16 slats=40")


def a_raised_move_keeps_its_own_height():
    raised = "ok height=60 slats=10 control=staff by=ann asked=59"
    expect("ann", 3, "move hall 60 10", "ok height=60 slats=10 control=staff by=ann")
    expect("ann", 4, "move hall 59 10", raised)
    expect("lobby", 0, "poll hall", raised)
    expect("ann", 4, "move hall 59 10", raised)
    expect("lobby", 0, "orders hall", "ok count=1 height=59 slats=10 control=staff by=ann")


def a_schedule_is_not_limited():
    expect("timer", 2, "move hall 5 90", "ok height=60 slats=10 control=staff by=ann asked=59")
    expect("ann", 5, "withdraw hall", "ok height=5 slats=90 control=schedule by=timer")


def a_raised_move_comes_back_after_an_alarm():
    raised = "ok height=60 slats=45 control=staff by=ann asked=20"
    expect("ann", 6, "move hall 20 45", raised)
    expect("mast", 10, "alarm hall", RAISED)
    expect("mast", 11, "withdraw hall", raised)


def a_standing_move_follows_a_new_lowest():
    restart(CALLERS.replace("ann   2", "ann 1"), windows=with_hall(lowest=100))
    expect("lobby", 0, "poll hall", "ok height=100 slats=45 control=staff by=ann asked=20")
    restart(windows=with_hall())
    expect("lobby", 0, "poll hall", "ok height=20 slats=45 control=staff by=ann")


def lowest_is_from_0_to_100():
    for lowest in (-1, 101, 50.5, "60", None):
        expect_refused_restart("lowest", windows=with_hall(lowest=lowest))

    restart(windows=with_hall(lowest=0))
    expect("ann", 7, "move hall 0 90", SHUT_BY_ANN)


def the_slats_tilt_the_least_whole_degree():
    for azimuth, elevation, words in (
        (180, 25, "reach=6000 height=16 slats=40"),
        (180, 24.9, "reach=6000 height=16 slats=41"),
        (180, 30, "reach=4850 height=22 slats=30"),
        (180, 44, "reach=2900 height=42 slats=2"),
        (184, 25, "reach=5990 height=16 slats=40"),
    ):
        day = {**SUN["02-01"], "12:00": {"azimuth": azimuth, "elevation": elevation}}
        restart(windows=with_hall(lowest=0), sun={**SUN, "02-01": day})
        expect("lobby", 0, f"sun 3-west {NOON}", f"ok {words}")


def a_callers_file_that_only_looks_right_is_refused():
    mast = "demo-token-for-mast"
    for callers, reason in (
        (CALLERS.replace(mast, f"{mast}\u00a0"), "line 6 "),
        (CALLERS.replace(mast, f"{mast}\u200b"), "line 6 "),
        (CALLERS.replace(mast, f"\u00a0{mast}"), "line 6 "),
        (CALLERS.replace("\n", "\r"), "line 1 "),
        (CALLERS.splitlines(keepends=True)[0], "no callers"),
    ):
        expect_refused_restart(reason, callers)


def an_unusual_callers_file_is_heard():
    token = "a-long-enough-töken"
    for callers in (
        CALLERS.replace("\n", "\r\n"),
        CALLERS.rstrip("\n"),
        f"{CALLERS}# café\n",
        f"{CALLERS}zoë 2 sha256:{hashlib.sha256(token.encode()).hexdigest()}\n",
    ):
        restart(callers, windows=with_hall(lowest=0))
        expect("mast", 0, "poll *", "ok blinds=10 locked=0")

    assert server.ask_with_token(token, 0, "poll *") == "ok blinds=10 locked=0"


def a_lock_with_a_bad_number_is_refused():
    restart(windows=with_hall(lowest=0))
    expect("cleo", 1, "lock hall", "err stale last=9")
    expect("cleo", 99999999999999999, "lock hall", "err too_far_ahead last=9")
    expect("lobby", 0, "poll hall", SHUT_BY_ANN)
    for _ in range(2):
        expect("cleo", 10, "lock hall", LOCKED)
    expect("cleo", 11, "withdraw hall", SHUT_BY_ANN)


def a_staff_move_outranks_the_night_schedule():
    expect_poll(LATE, "ok height=60 slats=90 control=staff by=bob asked=0")
    expect("lobby", 0, f"poll 2-west {LATE}", f"ok {NIGHT}")


def only_sun_takes_a_short_offset():
    for at in ("2098-02-10T13:00:00+01", "2020-02-10T13:00:00+0100"):
        expect("lobby", 0, f"sun 3-west {at}", "ok reach=5990 height=16 slats=40")
    expect_poll("2098-02-10T13:00:00+01", "err bad_request")


def a_write_is_refused_for_its_number_then_its_blind_then_its_role():
    expect("cleo", 11, "lock nowhere", "err stale last=11")
    expect("cleo", 12, "lock nowhere", "err no_such_blind")
    expect("ann", 7, "lock hall", "err stale last=7")
    expect("ann", 8, "lock nowhere", "err no_such_blind")
    expect("ann", 8, "lock hall", "err not_allowed")


def a_renamed_caller_is_a_new_one():
    expect("cleo", 12, "lock hall", LOCKED)
    restart(CALLERS.replace("cleo  4", "clea 4"), windows=with_hall(lowest=0))
    expect("cleo", 1, "withdraw hall", LOCKED)
    restart(windows=with_hall(lowest=0))
    expect("cleo", 13, "withdraw hall", SHUT_BY_ANN)


def a_lock_takes_the_place_of_its_callers_alarm():
    expect("mast", 12, "alarm *", "ok blinds=10 locked=0")
    restart(CALLERS.replace("mast  3", "mast 4"), windows=with_hall(lowest=0))
    expect("mast", 13, "lock hall", "ok height=100 slats=0 control=cleaner by=mast")
    expect("mast", 14, "withdraw hall", SHUT_BY_ANN)
    expect("lobby", 0, "poll 1-east", RAISED)
    restart(windows=with_hall(lowest=0))
    expect("mast", 15, "withdraw *", "ok blinds=10 locked=0")


def a_date_with_no_sunset_keeps_its_last_sun():
    expect("lobby", 0, f"sun 3-west {LATE}", "ok reach=0 height=100 slats=0")
    day = {at: direction for at, direction in SUN["02-01"].items() if at != "17:00"}
    restart(windows=with_hall(lowest=0), sun={**SUN, "02-01": day})
    expect("lobby", 0, f"sun 3-west {LATE}", "ok reach=6000 height=1 slats=70")
    restart(windows=with_hall(lowest=0))


def data_that_is_in_use_or_missing_is_refused():
    port = server.port + 1
    Server(server.site, CALLERS, port=port).expect_refused_start(exit_code=3)
    Server(server.site, CALLERS, port=port, data="missing", environment={"DATA_THERE": "1"}).expect_refused_start()
    assert not pathlib.Path("missing").exists(), "the server made the folder"
    expect("lobby", 0, "poll hall", SHUT_BY_ANN)


def data_from_before_timed_moves_opens_untimed():
    # The last version without them saved this: Ann's move, Cleo's lock and Mast's alarm on 2-east.
    server.kill()
    shutil.rmtree("data")
    shutil.unpack_archive(pathlib.Path(__file__).with_name("untimed-data.zip"), "data")
    restart(windows=with_floors(4, 5, 6), staff_seconds=2)
    expect("ann", 1, "move 2-east 40 30", "ok height=40 slats=30 control=cleaner by=cleo")
    expect("cleo", 2, "withdraw 2-east", RAISED)
    expect("mast", 2, "withdraw 2-east", "ok height=40 slats=30 control=staff by=ann")


# These run in order, and all but the last share one data folder.
with server:
    an_alarm_covers_new_windows_until_withdrawn()
    a_withdrawal_from_one_blind_lasts()
    a_returning_window_is_raised_unless_locked()
    only_a_withdrawal_ends_a_lock()
    every_listed_caller_can_be_heard()
    a_move_ends_at_its_time()
    a_daily_move_shuts_the_facade_at_night()
    orders_shows_what_is_waiting()
    a_move_ends_while_the_server_is_down()
    a_lock_outlasts_the_move_under_it()
    an_alarm_has_no_end()
    a_bad_timing_changes_nothing()
    staff_seconds_times_only_new_moves()
    a_limit_covers_standing_moves()
    a_limit_follows_the_sun()
    a_raised_move_keeps_its_own_height()
    a_schedule_is_not_limited()
    a_raised_move_comes_back_after_an_alarm()
    a_standing_move_follows_a_new_lowest()
    lowest_is_from_0_to_100()
    the_slats_tilt_the_least_whole_degree()
    a_callers_file_that_only_looks_right_is_refused()
    an_unusual_callers_file_is_heard()
    a_lock_with_a_bad_number_is_refused()
    a_staff_move_outranks_the_night_schedule()
    only_sun_takes_a_short_offset()
    a_write_is_refused_for_its_number_then_its_blind_then_its_role()
    a_renamed_caller_is_a_new_one()
    a_lock_takes_the_place_of_its_callers_alarm()
    a_date_with_no_sunset_keeps_its_last_sun()
    data_that_is_in_use_or_missing_is_refused()
    data_from_before_timed_moves_opens_untimed()
