#!/usr/bin/env python3
"""Runs the built server on 5,000 blinds with little memory."""
from big_site import SCHEDULES, Server

RAISED = "ok height=100 slats=0 control=wind by=mast"


def schedules_leave_room_for_the_alarm(memory, least_moves):
    with Server(memory) as server:
        for index, schedule in enumerate(SCHEDULES):
            reply = server.ask(schedule, "move * 10 0")
            if reply != server.confirmed:
                assert reply == "err try_again" and index >= least_moves, f"{schedule}'s move gave {reply}"
                break

        server.expect("mast", "alarm *", server.confirmed)
        server.expect("lobby", "poll w4999", RAISED)
        server.restart()
        server.expect("lobby", "poll w4999", RAISED)
        server.expect("mast", "withdraw *", server.confirmed)
        server.expect("mast", "alarm *", server.confirmed)


schedules_leave_room_for_the_alarm("64M", least_moves=5)
schedules_leave_room_for_the_alarm("32M", least_moves=0)
