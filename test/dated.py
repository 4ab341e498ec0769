#!/usr/bin/env python3
"""Runs the largest dated polls through the built program, and ends one by the real clock."""
import random
import re
import time

from harness import (check_largest_poll, entry, notices_on, reconciler, serve, stamp, start_feeds,
                     terminate, wait_until, was_logged)


def dated(listed, issued, ends=None):
    """`issued` is in seconds after a time that's in the past."""
    times = {"issued": stamp(1_772_323_200 + issued)} | ({"ends": stamp(ends)} if ends else {})
    return listed | times


def check_largest_dated_polls():
    texts = [f"{n:06}" for n in range(200_001)]

    # Late replacements aren't taken for going back, whether their dates differ or are all equal.
    for route, step in (("i", 1), ("j", 0)):
        chain = [dated(entry(route, texts[n + 1], texts[n]), n * step) for n in range(200_000)]
        random.Random(1).shuffle(chain)
        check_largest_poll(route, chain, [texts[200_000]])

    # Three notices recur in turn, which is far too tangled to search.
    turns = [dated(entry("k", "abc"[n % 3], "cab"[n % 3]), n) for n in range(230_000)]
    random.Random(1).shuffle(turns)
    check_largest_poll("k", turns, ["abc"[229_999 % 3]])


def check_largest_late_ends():
    """Every notice has ended when it arrives, and then gets two later ends in one poll."""
    texts = [f"{n:06}" for n in range(91_000)]
    now = int(time.time())
    serve("bus", [dated(entry("n", text), 0, now - 60) for text in texts])
    wait_until(lambda: was_logged(f'text="{texts[-1]}" status=ended feed="bus" route="n"'))
    ends = (now - 30, now + 3600)
    copies = [dated(entry("n", text), 0, end) for end in ends for text in texts]
    check_largest_poll("n", copies, texts)
    serve("bus", [])


def check_largest_end():
    """A whole poll ends at once, and one more notice does while that's being logged."""
    texts = [f"{n:06}" for n in range(182_000)]
    end = int(time.time()) + 15
    entries = [dated(entry("l", text), 0, end) for text in texts]
    check_largest_poll("l", entries + [dated(entry("m", "Last"), 0, end + 1)], texts)
    serve("rail", [])
    for route, seconds in (("l", 1), ("m", 2)):
        time.sleep(max(end + seconds - time.time(), 0))
        assert notices_on(route) == []
    wait_until(lambda: was_logged('ended text="Last"'))
    with open("log") as log:
        assert sorted(re.findall(r'info: ended text="(\w+)" route="l"', log.read())) == texts


def main():
    start_feeds()
    with reconciler() as process:
        check_largest_end()
        check_largest_late_ends()
        check_largest_dated_polls()
        terminate(process)
    with reconciler():
        assert notices_on("l") == [] and notices_on("k") == ["b"]
        assert len(notices_on("n")) == 91_000


main()
