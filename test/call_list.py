#!/usr/bin/env python3
"""Checks that the built server's call list can be read in a time that grows in step with it."""
import contextlib
import json
import tempfile
import time
from concurrent.futures import ThreadPoolExecutor
from datetime import timedelta

from run import NOW, Client, hours_from_now, running_server

NUMBER = {"phone": "+962700000001", "gateway": "north", "approved": True}


def hours_off(hours):
    return f"{NOW + timedelta(hours=hours):%Y-%m-%d %H:%M}"


def send_all(verb, requests):
    """Sends them over many connections, without waiting for each reply."""

    def send_share(worker):
        stream, share = Client("staff").stream, requests[worker::100]
        stream.write("".join(f"{verb} {json.dumps(request)}\n" for request in share).encode())
        stream.flush()
        assert all(stream.readline() == b"OK\n" for _ in share)

    with ThreadPoolExecutor(100) as pool:
        list(pool.map(send_share, range(100)))


@contextlib.contextmanager
def server_with(numbers, bookings):
    """Takes each household's numbers, and a household and an appointment for each notice."""
    with tempfile.TemporaryDirectory() as folder, contextlib.chdir(folder):
        with running_server(hours_from_now(2, 3)):
            staff = Client("staff")
            staff.send("GATEWAY", id="north", limits={"gsm7": 160, "ucs2": 70})
            staff.send("TEMPLATE", id="t", arabic="موعدكم يوم {date}", english="Come on {date}")
            send_all("HOUSEHOLD", [{"id": name, "numbers": numbers[name]} for name in numbers])
            send_all("NOTICE", [
                {"id": f"n{index}", "household": name, "template": "t", "appointment": appointment}
                for index, (name, appointment) in enumerate(bookings)
            ])
            yield staff


def read_list(staff, seconds):
    """Follows `next` to the end, and returns the total and each page's households."""
    started, pages = time.monotonic(), []
    page = staff.send("CALLS")
    total = page["total"]
    while True:
        pages.append([call["household"] for call in page["households"]])
        spent = time.monotonic() - started
        assert spent < seconds, f"{len(pages)} pages took over {seconds} s"
        if "next" not in page:
            print(f"{len(pages)} pages: {spent:.2f} s")
            return total, pages
        page = staff.send("CALLS", after=page["next"])


def the_longest_list(numbers, appointment):
    names = [f"h{index}" for index in range(100_000)]
    with server_with(dict.fromkeys(names, numbers), [(name, appointment) for name in names]) as staff:
        total, pages = read_list(staff, seconds=10)
    assert total == 100_000 and len(pages) == 1000
    assert [name for page in pages for name in page] == sorted(names)


if __name__ == "__main__":
    the_longest_list([], hours_off(500))
    the_longest_list([NUMBER], hours_off(20))
