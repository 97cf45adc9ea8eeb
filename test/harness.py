"""What the scripts in test/ and slow/ share. It isn't a test itself.

They run the built server, with the program's path in PROGRAM and a free port in PORT.
"""
import contextlib
import json
import os
import secrets
import socket
import subprocess
import tempfile
import time
from concurrent.futures import ThreadPoolExecutor
from datetime import datetime, timedelta, timezone

PORT = int(os.environ["PORT"])
COMMAND = [os.environ["PROGRAM"], "--listen", f"127.0.0.1:{PORT}"]
TOKENS = {name: secrets.token_hex(16) for name in ["staff", "north", "south"]}
ENVIRONMENT = {
    **os.environ,
    "STAFF_TOKENS": f"rana:{TOKENS['staff']}",
    "GATEWAY_TOKENS": f"north:{TOKENS['north']},south:{TOKENS['south']}",
}
NOW = datetime.now(timezone(timedelta(hours=3)))
USUAL_LIMITS = {"gsm7": 160, "ucs2": 70}
NUMBER = {"phone": "+962700000001", "gateway": "north", "approved": True}


def hours_off(hours):
    """An appointment this many hours from now."""
    return f"{NOW + timedelta(hours=hours):%Y-%m-%d %H:%M}"


NEXT_WEEK = hours_off(7 * 24)


class Server:
    def __init__(self, folder):
        self.folder = folder

    def start(self, is_quiet=False):
        start, end = (NOW + timedelta(hours=hours) for hours in ([-1, 2] if is_quiet else [2, 3]))
        command = [*COMMAND, "--quiet-hours", f"{start:%H:%M}-{end:%H:%M}"]
        self.process = subprocess.Popen(command, stdout=subprocess.PIPE, env=ENVIRONMENT, cwd=self.folder)
        assert self.process.stdout.readline().startswith(b"listening"), "the server didn't start"

    def stop(self):
        self.process.terminate()
        assert self.process.wait(30) == 0, "the server didn't stop cleanly"

    def restart(self, is_quiet=False):
        self.stop()
        self.start(is_quiet)


@contextlib.contextmanager
def empty_server():
    """Runs a server that has no data, outside quiet hours."""
    with tempfile.TemporaryDirectory() as folder:
        server = Server(folder)
        try:
            server.start()
            yield server
            server.stop()
        finally:
            server.process.kill()


class Client:
    def __init__(self, who):
        self.stream = socket.create_connection(("127.0.0.1", PORT), timeout=60).makefile("rwb")
        self.send("LOGIN", token=TOKENS[who])

    def send_line(self, line):
        """Returns the reply as it is, even if it's an error."""
        self.stream.write(f"{line}\n".encode())
        self.stream.flush()
        return self.stream.readline().decode().rstrip("\n")

    def send(self, verb, **arguments):
        """Returns any JSON in the reply, which has to be OK."""
        word, _, body = self.send_line(f"{verb} {json.dumps(arguments, ensure_ascii=False)}").partition(" ")
        assert word == "OK", f"{verb}: {word} {body}"
        return json.loads(body) if body else None


def send_all(verb, requests):
    """Sends them as staff over many connections, without waiting for each reply."""

    def send_share(worker):
        stream, share = Client("staff").stream, requests[worker::100]
        stream.write("".join(f"{verb} {json.dumps(request)}\n" for request in share).encode())
        stream.flush()
        assert all(stream.readline() == b"OK\n" for _ in share)

    with ThreadPoolExecutor(100) as pool:
        list(pool.map(send_share, range(100)))


def add_notice(staff, name, template, gateway, appointment=NEXT_WEEK):
    """Makes a household and a notice, both with this name."""
    staff.send("HOUSEHOLD", id=name, details={"case": name}, numbers=[{**NUMBER, "gateway": gateway}])
    staff.send("NOTICE", id=name, household=name, template=template, appointment=appointment)


@contextlib.contextmanager
def server_with(numbers, bookings):
    """Takes each household's numbers, and a household and an appointment for each notice."""
    with empty_server():
        staff = Client("staff")
        staff.send("GATEWAY", id="north", limits=USUAL_LIMITS)
        staff.send("TEMPLATE", id="t", arabic="موعدكم يوم {date}", english="Come on {date}")
        send_all("HOUSEHOLD", [{"id": name, "numbers": numbers[name]} for name in numbers])
        send_all("NOTICE", [
            {"id": f"n{index}", "household": name, "template": "t", "appointment": appointment}
            for index, (name, appointment) in enumerate(bookings)
        ])
        yield staff


def pages_of_calls(staff):
    """Follows `next` to the end. Each page is asked for only once the last has been dealt with."""
    page = staff.send("CALLS")
    yield page
    while "next" in page:
        page = staff.send("CALLS", after=page["next"])
        yield page


def expect_call_list(staff, households, seconds):
    """The list has just these households, in order and 100 to a page, and is read in this time."""
    started, pages, totals = time.monotonic(), [], []
    for page in pages_of_calls(staff):
        pages.append([call["household"] for call in page["households"]])
        totals.append(page.get("total"))
        spent = time.monotonic() - started
        assert spent < seconds, f"{len(pages)} pages took over {seconds} s"
    print(f"{len(pages)} pages: {spent:.2f} s")
    assert totals[0] == len(households)
    assert pages == [households[start:start + 100] for start in range(0, len(households), 100)]
