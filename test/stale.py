#!/usr/bin/env python3
"""Lets the largest poll go stale in the built program, at a start and by the real clock."""
import time

from harness import (check_largest_poll, ended_on, entry, notices_on, reconciler, serve,
                     set_seconds_until_stale, start_feeds, terminate)

TEXTS = [f"{n:06}" for n in range(550_000)]


def carry_largest_poll(route):
    check_largest_poll(route, [entry(route, text) for text in TEXTS], TEXTS)
    serve("rail", [])


def main():
    start_feeds()
    with reconciler() as process:
        carry_largest_poll("a")
        terminate(process)
    time.sleep(1)

    set_seconds_until_stale(1)
    with reconciler():
        assert notices_on("a") == []

    set_seconds_until_stale(15)
    with reconciler() as process:
        carry_largest_poll("b")
        time.sleep(15)
        assert notices_on("b") == []
        terminate(process)
    assert ended_on("a") == TEXTS and ended_on("b") == TEXTS

    set_seconds_until_stale(2**63 - 1)
    with reconciler():
        assert notices_on("a") == [] and notices_on("b") == []


main()
