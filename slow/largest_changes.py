#!/usr/bin/env python3
"""Gives the built server more to rewrite than the 64 MiB that one change may save.

It waits a minute or two for an appointment to pass, so the gate doesn't run it. Run it as:

    stet build && PROGRAM=$PWD/tmp/main PORT=9000 slow/largest_changes.py
"""
import sys
import time
from datetime import timedelta
from pathlib import Path

sys.path.insert(0, str(Path(__file__).resolve().parent.parent / "test"))
from harness import NOW, NUMBER, USUAL_LIMITS, Client, add_notice, empty_server

APPOINTMENT = (NOW + timedelta(seconds=90)).replace(second=0, microsecond=0)


def add_the_largest_notices():
    staff = Client("staff")
    staff.send("GATEWAY", id="north", limits=USUAL_LIMITS)
    staff.send("TEMPLATE", id="large", arabic="a" * 3999, english="a" * 3999)
    staff.send("HOUSEHOLD", id="h", numbers=[NUMBER])
    order = {"household": "h", "template": "large", "appointment": f"{APPOINTMENT:%Y-%m-%d %H:%M}"}
    for index in range(1000):
        staff.send("NOTICE", id=f"n{index}", details={"note": "a" * 64_000}, **order)


def a_change_that_can_never_be_saved_is_not_to_be_sent_again():
    reply = Client("staff").send_line('HOUSEHOLD {"id":"h","numbers":[]}')
    assert reply.startswith("ERR bad "), reply


def expired_notices_do_not_jam_the_queue():
    time.sleep(max(0, APPOINTMENT.timestamp() - time.time()) + 1)
    staff, gateway = Client("staff"), Client("north")
    staff.send("TEMPLATE", id="small", arabic="غدا", english="Tomorrow")
    add_notice(staff, "waiting", "small", "north")
    batches = sum((gateway.send("COLLECT") for _ in range(10)), [])
    assert [batch["notice"] for batch in batches] == ["waiting"]


with empty_server():
    add_the_largest_notices()
    a_change_that_can_never_be_saved_is_not_to_be_sent_again()
    expired_notices_do_not_jam_the_queue()
