#!/usr/bin/env python3
"""Checks the built server, for what a simulation can't show: real sockets, speed and size.

Each check starts with an empty server, and makes all that it needs.
"""
import os
import time
from concurrent.futures import ThreadPoolExecutor

from harness import NEXT_WEEK, NUMBER, USUAL_LIMITS, Client, add_notice, empty_server, hours_off, pages_of_calls

HOUSEHOLDS = int(os.environ.get("HOUSEHOLDS", 2000))


def all_calls(staff):
    return [call for page in pages_of_calls(staff) for call in page["households"]]


def save_north_and_plain_template(staff, limits=USUAL_LIMITS):
    staff.send("GATEWAY", id="north", limits=limits)
    staff.send("TEMPLATE", id="plain", arabic="a", english="a")


def status_after_restart(server, notice):
    server.restart()
    return Client("staff").send("STATUS", notice=notice)


def a_campaign_by_many_clients(server):
    """Every tenth household is unreachable, and just those end up on the call list."""
    staff = Client("staff")
    staff.send("GATEWAY", id="north", limits=USUAL_LIMITS)
    staff.send(
        "TEMPLATE",
        id="visit",
        arabic="الملف {case}: موعدكم يوم {weekday} {date} الساعة {time}. يُرجى إحضار الوثائق.",
        english="Case {case}: your appointment is on {weekday} {date} at {time}. Bring your papers.",
    )
    names = [f"h{index}" for index in range(HOUSEHOLDS)]

    def add_share(worker):
        client = Client("staff")
        for name in names[worker::50]:
            add_notice(client, name, "visit", "north")

    def deliver_share(_):
        gateway, collected = Client("north"), []
        while batches := gateway.send("COLLECT"):
            for batch in batches:
                name = batch["notice"]
                collected.append(name)
                outcome = "unreachable" if name.endswith("0") else "delivered"
                for part in reversed(batch["parts"]):
                    gateway.send("RECEIPT", notice=name, attempt=1, part=part["part"], outcome=outcome)
        return collected

    with ThreadPoolExecutor(50) as pool:
        list(pool.map(add_share, range(50)))
        assert sorted(sum(pool.map(deliver_share, range(50)), [])) == sorted(names)

    listed = [call["household"] for call in all_calls(staff)]
    assert listed == sorted(names[::10])

    # Staff mark each page as called before they ask for the next.
    called = []
    for page in pages_of_calls(staff):
        for call in page["households"]:
            staff.send("CALLED", notice=call["notices"][0]["notice"])
            called.append(call["household"])
    assert called == listed

    # It restarts with its data, this time in quiet hours.
    server.restart(is_quiet=True)
    assert Client("staff").send("STATUS", notice="h1")["status"] == "delivered"
    add_notice(Client("staff"), "at-night", "visit", "north")
    assert Client("north").send("COLLECT") == []


def the_largest_notices(server):
    staff, gateway = Client("staff"), Client("south")
    # Each text is just under 8,000 bytes, and the lower limit leaves room for one character.
    for index, (half, lowest) in enumerate([("a" * 3999, 13), ("€" * 1333, 14), ("🇯🇴" * 499, 14)]):
        staff.send("TEMPLATE", id="large", arabic=half, english=half)
        for limit in [lowest, 100_000]:
            staff.send("GATEWAY", id="south", limits={"gsm7": limit, "ucs2": limit})
            add_notice(staff, f"large-{index}-{limit}", "large", "south")
            [batch] = gateway.send("COLLECT")
            bodies = [part["text"].partition(" ")[2] for part in batch["parts"]]
            assert "".join(bodies) == f"{half}\n{half}"
    assert status_after_restart(server, "large-2-14")["text"] == f"{half}\n{half}"


def notices_that_cannot_be_split(server):
    """They're found out only at their last character, and mustn't jam the gateway's queue."""
    staff, gateway = Client("staff"), Client("south")
    staff.send("GATEWAY", id="south", limits={"gsm7": 13, "ucs2": 13})
    staff.send("TEMPLATE", id="large", arabic="a" * 3990, english="a" * 3990 + "🇯🇴")
    for index in range(200):
        add_notice(staff, f"unfit-{index}", "large", "south")
    staff.send("TEMPLATE", id="small", arabic="غدا", english="Tomorrow")
    add_notice(staff, "waiting", "small", "south")
    batches = sum((gateway.send("COLLECT", max_notices=100) for _ in range(3)), [])
    assert [batch["notice"] for batch in batches] == ["waiting"]
    assert status_after_restart(server, "unfit-0")["status"] == "no_number_left"


def add_more_than_one_change_can_save(staff, household):
    """Makes the household, with over 64 MiB of notices, and returns their names."""
    staff.send("HOUSEHOLD", id=household, details={"case": "old"}, numbers=[NUMBER])
    names = [f"large-{index}" for index in range(1100)]
    order = {"household": household, "template": "plain", "appointment": NEXT_WEEK}
    for name in names:
        staff.send("NOTICE", id=name, details={"note": "a" * 64_000}, **order)
    return names


def a_raised_limit_brings_back_more_than_one_change_can_save(server):
    """A mistyped limit stops over 64 MiB of notices, and its gateway polls while it's raised."""
    staff, gateway = Client("staff"), Client("north")
    save_north_and_plain_template(staff, limits={"gsm7": 1, "ucs2": 70})
    names = add_more_than_one_change_can_save(staff, "h1")
    for _ in range(11):
        assert gateway.send("COLLECT", max_notices=100) == []

    collected = []
    with ThreadPoolExecutor(1) as pool:
        raising = pool.submit(staff.send, "GATEWAY", id="north", limits=USUAL_LIMITS)
        while not raising.done():
            collected += gateway.send("COLLECT")
        raising.result()
    while batches := gateway.send("COLLECT", max_notices=100):
        collected += batches
    assert sorted(batch["notice"] for batch in collected) == sorted(names)
    assert status_after_restart(server, names[-1])["attempts"][0]["tries"] == 1


def a_household_of_large_notices_can_change_its_details(server):
    staff = Client("staff")
    save_north_and_plain_template(staff)
    add_more_than_one_change_can_save(staff, "h1")
    staff.send("HOUSEHOLD", id="h1", details={"case": "new"}, numbers=[NUMBER])


def a_day_of_the_largest_corrections_with_the_gateway_down(server):
    """Of 300 delivered notices, 200 are moved and 100 called off. Every household is listed."""
    staff, gateway = Client("staff"), Client("north")
    save_north_and_plain_template(staff)
    names = [f"booked-{index:03}" for index in range(300)]
    soon = hours_off(12)
    for name in names:
        add_notice(staff, name, "plain", "north", soon)
        assert [batch["notice"] for batch in gateway.send("COLLECT")] == [name]
        gateway.send("RECEIPT", notice=name, attempt=1, part=1, outcome="delivered")

    half = "a" * 3999
    staff.send("TEMPLATE", id="large", arabic=half, english=half)
    wording = {"template": "large", "details": {"note": "a" * 64_000}}
    for name in names[:200]:
        staff.send("MOVE", id=f"{name}-new", notice=name, appointment=NEXT_WEEK, **wording)
    for name in names[200:]:
        staff.send("CALLOFF", id=f"{name}-new", notice=name, **wording)

    calls = all_calls(staff)
    assert [call["household"] for call in calls] == names
    topics = [topic for call in calls for topic in call["notices"]]
    assert [topic["kind"] for topic in topics] == ["move"] * 200 + ["calloff"] * 100
    assert all((topic["tell_by"], topic["text"]) == (soon, f"{half}\n{half}") for topic in topics)
    assert status_after_restart(server, f"{names[-1]}-new")["kind"] == "calloff"


def a_long_chain(server):
    staff, gateway = Client("staff"), Client("north")
    save_north_and_plain_template(staff)
    add_notice(staff, "link-0", "plain", "north")
    wording = {"template": "plain", "appointment": NEXT_WEEK}
    for index in range(1000):
        staff.send("MOVE", id=f"link-{index + 1}", notice=f"link-{index}", **wording)
    assert [batch["notice"] for batch in gateway.send("COLLECT")] == ["link-1000"]
    assert status_after_restart(server, "link-0")["replaced_by"] == "link-1"


def the_largest_notice_is_retried(server):
    """Each of its ten numbers has had 7,999 parts, and is unreachable."""
    staff, gateway = Client("staff"), Client("south")
    staff.send("GATEWAY", id="south", limits={"gsm7": 13, "ucs2": 13})
    staff.send("TEMPLATE", id="large", arabic="a" * 3999, english="a" * 3999)
    numbers = [{"phone": f"+96270000000{index}", "gateway": "south", "approved": True} for index in range(10)]
    staff.send("HOUSEHOLD", id="retried", numbers=numbers)
    order = {"household": "retried", "template": "large", "appointment": NEXT_WEEK}
    staff.send("NOTICE", id="retried", details={"note": "a" * 64_000}, **order)
    for attempt in range(1, 11):
        assert [batch["notice"] for batch in gateway.send("COLLECT")] == ["retried"]
        gateway.send("RECEIPT", notice="retried", attempt=attempt, part=1, outcome="delivered")
        gateway.send("RECEIPT", notice="retried", attempt=attempt, part=2, outcome="unreachable")

    before = staff.send("STATUS", notice="retried")
    assert before["status"] == "no_number_left"
    staff.send("RETRY", notice="retried")
    attempts = [{**attempt, "tries": 0} for attempt in before["attempts"]]
    expected = {**before, "status": "sending", "dropped": [], "attempts": attempts}
    assert staff.send("STATUS", notice="retried") == expected
    assert status_after_restart(server, "retried") == expected


for check in [
    a_campaign_by_many_clients,
    the_largest_notices,
    notices_that_cannot_be_split,
    a_raised_limit_brings_back_more_than_one_change_can_save,
    a_household_of_large_notices_can_change_its_details,
    a_day_of_the_largest_corrections_with_the_gateway_down,
    a_long_chain,
    the_largest_notice_is_retried,
]:
    with empty_server() as own_server:
        started = time.monotonic()
        check(own_server)
        print(f"{check.__name__}: {time.monotonic() - started:.1f} s")
