#!/usr/bin/env python3
"""Times the call lists that a quick way to read the usual one might be slow on."""
import random
import time

from harness import NUMBER, expect_call_list, hours_off, server_with


def a_list_with_notices_all_through_it(households, busy):
    """Each household has a notice, and the first `busy` of them share 30,000 more."""
    names, dice = [f"h{index}" for index in range(households)], random.Random(1)
    owners = names + [dice.choice(names[:busy]) for _ in range(30_000)]
    bookings = [(name, hours_off(dice.randrange(2, 2000))) for name in owners]
    in_order = dict.fromkeys(name for _, name in sorted(booking[::-1] for booking in bookings))
    with server_with(dict.fromkeys(names, []), bookings) as staff:
        expect_call_list(staff, list(in_order), seconds=10)


def a_short_list_among_many_notices_that_need_no_call():
    numbers = {"first": [], "last": [], **{f"h{index}": [NUMBER] for index in range(50_000)}}
    hours = {"first": 100, "last": 300}
    with server_with(numbers, [(name, hours_off(hours.get(name, 200))) for name in numbers]) as staff:
        started = time.monotonic()
        for _ in range(2000):
            assert [call["household"] for call in staff.send("CALLS")["households"]] == ["first", "last"]
            assert time.monotonic() - started < 10, "2,000 short lists took over 10 s"


a_list_with_notices_all_through_it(50_000, busy=50_000)
a_list_with_notices_all_through_it(50_000, busy=3)
a_short_list_among_many_notices_that_need_no_call()
