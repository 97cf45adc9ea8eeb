#!/usr/bin/env python3
"""Checks the built server, for what a simulation can't show: real sockets, speed and size.

It runs in an empty folder, with the program's path in PROGRAM and a free port in PORT.
"""
import contextlib
import json
import os
import socket
import subprocess

PORT = int(os.environ["PORT"])


@contextlib.contextmanager
def running_server():
    command = [os.environ["PROGRAM"], "--listen", f"127.0.0.1:{PORT}"]
    server = subprocess.Popen(command, stdout=subprocess.PIPE)
    try:
        assert server.stdout.readline().startswith(b"listening"), "the server didn't start"
        yield
        server.terminate()
        assert server.wait(30) == 0, "the server didn't stop cleanly"
    finally:
        server.kill()


class Client:
    def __init__(self):
        self.stream = socket.create_connection(("127.0.0.1", PORT), timeout=60).makefile("rwb")

    def send(self, verb, **arguments):
        self.stream.write(f"{verb} {json.dumps(arguments, ensure_ascii=False)}\n".encode())
        self.stream.flush()
        word, _, body = self.stream.readline().decode().rstrip("\n").partition(" ")
        assert word == "OK", f"{verb}: {word} {body}"
        return json.loads(body) if body else None


def many_clients():
    for index, client in enumerate([Client() for _ in range(100)]):
        client.send("GATEWAY", id=f"g{index}", limits={"gsm7": 160, "ucs2": 70})


with running_server():
    many_clients()
