#!/usr/bin/env python3
"""Runs the built server with little memory, mostly on 5,000 blinds."""
import re
import time
from concurrent.futures import ThreadPoolExecutor

from big_site import SCHEDULES, BigServer
from server import RAISED


def schedules_leave_memory_for_the_alarm(memory, least_moves):
    with BigServer(memory) as server:
        for index, schedule in enumerate(SCHEDULES):
            reply = server.ask(schedule, "move * 10 0")
            if reply != server.confirmed:
                assert reply == "err try_again" and index >= least_moves, f"{schedule}'s move gave {reply}"
                break

        server.expect("mast", "alarm *", server.confirmed)
        server.expect("lobby", "poll w4999", RAISED)
        server.restart()
        server.expect("lobby", "poll w4999", RAISED)
        server.expect("mast", "withdraw *", server.confirmed)
        server.expect("mast", "alarm *", server.confirmed)


def too_little_memory_is_refused_with_how_much_is_needed(moves, memory):
    with BigServer() as server:
        for schedule in SCHEDULES[:moves]:
            server.expect(schedule, "move * 10 0", server.confirmed)
        server.limit_memory(memory)
        log = server.expect_refused_start("memory is too small")

        server.limit_memory(re.search("need STET_MEMORY=([0-9]+M)", log)[1])
        server.start()
        server.expect_alarm_is_carried_out()


def ended_orders_give_their_memory_back_at_startup():
    with BigServer() as server:
        server.expect("timer", "move * 0 90", server.confirmed)
        for schedule in SCHEDULES[:30]:
            server.expect(schedule, "move * 10 0 for 15", server.confirmed)
        server.kill()
        time.sleep(16)
        server.limit_memory("64M")
        server.start()
        server.expect_alarm_is_carried_out()
        server.expect("lobby", "poll w4999", "ok height=0 slats=90 control=schedule by=timer")


def writes_that_arrive_together_leave_memory_for_the_alarm():
    with BigServer("16M", windows=10, name_size=255) as server, ThreadPoolExecutor(len(SCHEDULES)) as pool:
        for _ in range(10):
            moves = [pool.submit(server.expect, it, "move * 10 0", server.confirmed) for it in SCHEDULES]
            server.expect_alarm_is_carried_out()
            for move in moves:
                move.result()


schedules_leave_memory_for_the_alarm("64M", least_moves=5)
schedules_leave_memory_for_the_alarm("32M", least_moves=0)
too_little_memory_is_refused_with_how_much_is_needed(moves=0, memory="24M")
too_little_memory_is_refused_with_how_much_is_needed(moves=20, memory="64M")
ended_orders_give_their_memory_back_at_startup()
writes_that_arrive_together_leave_memory_for_the_alarm()
