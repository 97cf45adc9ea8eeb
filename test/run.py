#!/usr/bin/env python3
"""Checks the built server, for what a simulation can't show: real sockets, speed and size.

It runs in an empty folder, with the program's path in PROGRAM and a free port in PORT.
"""
import contextlib
import json
import os
import secrets
import socket
import subprocess

PORT = int(os.environ["PORT"])
TOKENS = {name: secrets.token_hex(16) for name in ["staff", "north", "south"]}
ENVIRONMENT = {
    **os.environ,
    "STAFF_TOKENS": f"rana:{TOKENS['staff']}",
    "GATEWAY_TOKENS": f"north:{TOKENS['north']},south:{TOKENS['south']}",
}


@contextlib.contextmanager
def running_server():
    command = [os.environ["PROGRAM"], "--listen", f"127.0.0.1:{PORT}"]
    server = subprocess.Popen(command, stdout=subprocess.PIPE, env=ENVIRONMENT)
    try:
        assert server.stdout.readline().startswith(b"listening"), "the server didn't start"
        yield
        server.terminate()
        assert server.wait(30) == 0, "the server didn't stop cleanly"
    finally:
        server.kill()


class Client:
    def __init__(self, who):
        self.stream = socket.create_connection(("127.0.0.1", PORT), timeout=60).makefile("rwb")
        self.send("LOGIN", token=TOKENS[who])

    def send(self, verb, **arguments):
        self.stream.write(f"{verb} {json.dumps(arguments, ensure_ascii=False)}\n".encode())
        self.stream.flush()
        word, _, body = self.stream.readline().decode().rstrip("\n").partition(" ")
        assert word == "OK", f"{verb}: {word} {body}"
        return json.loads(body) if body else None


def many_clients():
    for index, client in enumerate([Client("staff") for _ in range(100)]):
        client.send("GATEWAY", id=f"g{index}", limits={"gsm7": 160, "ucs2": 70})


with running_server():
    many_clients()
