#!/usr/bin/env python3
"""Runs README.md's examples in order. The words before each one say who sends it."""
import json
import re
from pathlib import Path

from harness import TOKENS, Client, empty_server

README = (Path(__file__).resolve().parent.parent / "README.md").read_text(encoding="utf-8")

with empty_server():
    clients, replies = {"staff": Client("staff"), "the gateway": Client("north")}, {}
    for who, example in re.findall(r"As (staff|the gateway):\n\n((?:    .*\n)+)", README):
        for line in map(str.strip, example.splitlines()):
            request = re.sub(r"example-(\w+)-token", lambda name: TOKENS[name[1]], line)
            reply = clients[who].send_line(request)
            assert reply.startswith("OK"), f"{line}: {reply}"
            replies.setdefault(line.split()[0], []).append(json.loads(reply[3:] or "null"))
    assert clients["staff"].send("CALLS")["households"] == []

assert sum(map(len, replies.values())) == len(re.findall(r"^    [A-Z]+\b", README, re.MULTILINE))
[shown] = json.loads(re.search(r"```\nOK (.*?)```", README, re.DOTALL)[1])
[batch] = replies["COLLECT"][0]
assert batch == {**shown, "send_before": batch["send_before"]}
assert replies["STATUS"][0]["status"] == "delivered"
assert replies["CALLS"][0]["households"][0]["notices"][0]["reason"] == "no_number_left"
