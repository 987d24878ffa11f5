#!/usr/bin/env python3
"""Runs the built server on the example's files, and changes them between runs.

The callers file always comes through a pipe, which can be read only once.
"""
import json
import os
import pathlib
import socket
import subprocess

PORT = int(os.environ["PORT"])
EXAMPLE = pathlib.Path(__file__).resolve().parent.parent / "example"
SITE = json.loads((EXAMPLE / "site.json").read_text())
CALLERS = (EXAMPLE / "callers").read_text()
RAISED = "ok height=100 slats=0 control=wind by=mast"
LOCKED = "ok height=0 slats=90 control=cleaner by=cleo"

server = None


def stop():
    if server:
        server.kill()
        server.wait()


def launch(callers, new_floors, stderr=None):
    global server
    stop()
    added = {f"{floor}-west": SITE["windows"]["3-west"] for floor in new_floors}
    pathlib.Path("site.json").write_text(json.dumps({**SITE, "windows": {**SITE["windows"], **added}}))
    pipe, writer = os.pipe()
    with open(writer, "w") as file:
        file.write(callers)

    arguments = ["--listen", f"127.0.0.1:{PORT}", "--site", "site.json", "--callers", f"/dev/fd/{pipe}"]
    server = subprocess.Popen(
        [os.environ["PROGRAM"], *arguments], pass_fds=[pipe], stdout=subprocess.PIPE, stderr=stderr, text=True
    )
    os.close(pipe)


def restart(callers=CALLERS, new_floors=(4, 5, 6)):
    launch(callers, new_floors)
    assert server.stdout.readline().startswith("listening"), "the server didn't start"


def ask(token, number, request):
    with socket.socket(type=socket.SOCK_DGRAM) as client:
        client.settimeout(60)
        client.sendto(f"{number} {token} {request}".encode(), ("127.0.0.1", PORT))
        return client.recv(2048).decode().removeprefix(f"{number} ").rstrip("\n")


def expect(caller, number, request, expected):
    reply = ask(f"demo-token-for-{caller}", number, request)
    assert reply == expected, f"{caller}'s {request} gave {reply}"


def expect_automatic(blind):
    reply = ask("demo-token-for-lobby", 0, f"poll {blind}")
    assert reply.endswith(" control=auto"), f"poll {blind} gave {reply}"


def an_alarm_covers_new_windows_until_withdrawn():
    restart(new_floors=[])
    expect("mast", 1, "alarm *", "ok blinds=9 locked=0")
    restart(new_floors=[4])
    expect("lobby", 0, "poll 4-west", RAISED)
    expect("ann", 1, "move 4-west 0 90", RAISED)
    expect("mast", 2, "withdraw *", "ok blinds=10 locked=0")
    expect("lobby", 0, "poll 4-west", "ok height=0 slats=90 control=staff by=ann")
    restart(new_floors=[4, 5])
    expect_automatic("5-west")


def a_withdrawal_from_one_blind_lasts():
    expect("mast", 3, "alarm *", "ok blinds=11 locked=0")
    ask("demo-token-for-mast", 4, "withdraw 1-east")
    restart()
    expect_automatic("1-east")
    expect("lobby", 0, "poll 6-west", RAISED)


def a_returning_window_is_raised_unless_locked():
    expect("mast", 5, "withdraw *", "ok blinds=12 locked=0")
    expect("cleo", 1, "lock 4-west", LOCKED)
    restart(new_floors=[6])
    expect("mast", 6, "alarm *", "ok blinds=10 locked=0")
    restart()
    expect("lobby", 0, "poll 5-west", RAISED)
    expect("lobby", 0, "poll 4-west", LOCKED)
    expect("lobby", 0, "poll *", "ok blinds=12 locked=1")


def only_a_withdrawal_ends_a_lock():
    restart(CALLERS.replace("cleo  4", "cleo 2"))
    expect("cleo", 2, "move 4-west 50 0", "err not_allowed")
    expect("lobby", 0, "poll 4-west", LOCKED)
    expect("cleo", 3, "move 1-west 50 0", RAISED)
    restart(CALLERS.replace("cleo  4", "cleo 1"))
    expect("cleo", 4, "move * 50 0", "err not_allowed")
    expect("lobby", 0, "poll *", "ok blinds=12 locked=1")
    expect("cleo", 5, "withdraw 4-west", RAISED)
    expect("cleo", 6, "move * 50 0", "ok blinds=12 locked=0")


def every_listed_caller_can_be_heard():
    for line in ("roof 3 exactly15bytes_", "key:roof 3 a-long-enough-token", "cleo 40 a-long-enough-token"):
        launch(f"{CALLERS}{line}\n", (4, 5, 6), stderr=subprocess.PIPE)
        output, log = server.communicate(timeout=60)
        assert server.returncode == 2 and output == "", f"the server didn't refuse {line}"
        assert "line 8 " in log and line.split()[2] not in log and "demo-token" not in log, log

    restart(f"{CALLERS}roof 3 exactly16bytes__\n")
    assert ask("exactly16bytes__", 0, "poll *") == "ok blinds=12 locked=0"


# These run in order, on one data folder.
try:
    an_alarm_covers_new_windows_until_withdrawn()
    a_withdrawal_from_one_blind_lasts()
    a_returning_window_is_raised_unless_locked()
    only_a_withdrawal_ends_a_lock()
    every_listed_caller_can_be_heard()
finally:
    stop()
