#!/usr/bin/env python3
"""Checks that the built server's call list can be read in a time that grows in step with it."""
from harness import NUMBER, expect_call_list, hours_off, server_with


def the_longest_list(numbers, appointment):
    names = [f"h{index}" for index in range(100_000)]
    with server_with(dict.fromkeys(names, numbers), [(name, appointment) for name in names]) as staff:
        expect_call_list(staff, sorted(names), seconds=10)


the_longest_list([], hours_off(500))
the_longest_list([NUMBER], hours_off(20))
