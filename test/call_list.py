#!/usr/bin/env python3
"""Checks that the built server's call list can be read in a time that grows in step with it."""
import contextlib
import json
import random
import tempfile
import time
from concurrent.futures import ThreadPoolExecutor
from datetime import timedelta

from run import NOW, Client, hours_from_now, running_server

NUMBER = {"phone": "+962700000001", "gateway": "north", "approved": True}


def hours_off(hours):
    return f"{NOW + timedelta(hours=hours):%Y-%m-%d %H:%M}"


def send_all(verb, requests):
    """Sends them over many connections, without waiting for each reply."""

    def send_share(worker):
        stream, share = Client("staff").stream, requests[worker::100]
        stream.write("".join(f"{verb} {json.dumps(request)}\n" for request in share).encode())
        stream.flush()
        assert all(stream.readline() == b"OK\n" for _ in share)

    with ThreadPoolExecutor(100) as pool:
        list(pool.map(send_share, range(100)))


@contextlib.contextmanager
def server_with(numbers, bookings):
    """Takes each household's numbers, and a household and an appointment for each notice."""
    with tempfile.TemporaryDirectory() as folder, contextlib.chdir(folder):
        with running_server(hours_from_now(2, 3)):
            staff = Client("staff")
            staff.send("GATEWAY", id="north", limits={"gsm7": 160, "ucs2": 70})
            staff.send("TEMPLATE", id="t", arabic="موعدكم يوم {date}", english="Come on {date}")
            send_all("HOUSEHOLD", [{"id": name, "numbers": numbers[name]} for name in numbers])
            send_all("NOTICE", [
                {"id": f"n{index}", "household": name, "template": "t", "appointment": appointment}
                for index, (name, appointment) in enumerate(bookings)
            ])
            yield staff


def read_list(staff, seconds):
    """Follows `next` to the end, and returns the total and each page's households."""
    started, pages = time.monotonic(), []
    page = staff.send("CALLS")
    total = page["total"]
    while True:
        pages.append([call["household"] for call in page["households"]])
        spent = time.monotonic() - started
        assert spent < seconds, f"{len(pages)} pages took over {seconds} s"
        if "next" not in page:
            print(f"{len(pages)} pages: {spent:.2f} s")
            return total, pages
        page = staff.send("CALLS", after=page["next"])


def the_longest_list(numbers, appointment):
    names = [f"h{index}" for index in range(100_000)]
    with server_with(dict.fromkeys(names, numbers), [(name, appointment) for name in names]) as staff:
        total, pages = read_list(staff, seconds=10)
    assert total == 100_000 and len(pages) == 1000
    assert [name for page in pages for name in page] == sorted(names)


def a_list_with_notices_all_through_it(households, busy):
    """Each household has a notice, and the first `busy` of them share 30,000 more."""
    names, dice = [f"h{index}" for index in range(households)], random.Random(1)
    owners = names + [dice.choice(names[:busy]) for _ in range(30_000)]
    bookings = [(name, hours_off(dice.randrange(2, 2000))) for name in owners]
    with server_with(dict.fromkeys(names, []), bookings) as staff:
        total, pages = read_list(staff, seconds=10)
    in_order = dict.fromkeys(name for _, name in sorted(booking[::-1] for booking in bookings))
    assert total == households and [name for page in pages for name in page] == list(in_order)


def a_short_list_among_many_notices_that_need_no_call():
    numbers = {"first": [], "last": [], **{f"h{index}": [NUMBER] for index in range(50_000)}}
    hours = {"first": 100, "last": 300}
    with server_with(numbers, [(name, hours_off(hours.get(name, 200))) for name in numbers]) as staff:
        started = time.monotonic()
        for _ in range(2000):
            assert [call["household"] for call in staff.send("CALLS")["households"]] == ["first", "last"]
            assert time.monotonic() - started < 10, "2,000 short lists took over 10 s"


the_longest_list([], hours_off(500))
the_longest_list([NUMBER], hours_off(20))
a_list_with_notices_all_through_it(50_000, busy=50_000)
a_list_with_notices_all_through_it(50_000, busy=3)
a_short_list_among_many_notices_that_need_no_call()
