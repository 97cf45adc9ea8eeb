#!/usr/bin/env python3
"""Checks that the built server refuses bad tokens before it touches the disk."""
import os
import secrets
import subprocess

from harness import COMMAND


def expect_refusal(staff_tokens, gateway_tokens, message):
    environment = {**os.environ, "STAFF_TOKENS": staff_tokens, "GATEWAY_TOKENS": gateway_tokens}
    ended = subprocess.run(COMMAND, env=environment, capture_output=True, text=True, timeout=30)
    assert ended.returncode == 2 and message in ended.stderr, ended
    assert not os.path.exists("data")


token, other = secrets.token_hex(16), secrets.token_hex(16)
expect_refusal(f"rana:{token}", f"north:{token}", "a token can't be in both STAFF_TOKENS and GATEWAY_TOKENS")
expect_refusal(f"rana:{token}", f"no.rth:{other}", "each name in GATEWAY_TOKENS has to be a gateway's id")
