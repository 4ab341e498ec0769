#!/usr/bin/env python3
"""Runs the largest dated polls through the built program, and ends one by the real clock."""
import random
import time

from harness import (check_largest_poll, ended_on, entry, notices_on, reconciler, serve,
                     start_feeds, terminate, wait_until, was_logged)

PAST = 1_772_323_200


def check_largest_dated_polls():
    texts = [f"{n:06}" for n in range(200_001)]

    # Late replacements aren't taken for going back, whether their dates differ or are all equal.
    for route, step in (("i", 1), ("j", 0)):
        chain = [entry(route, texts[n + 1], texts[n], PAST + n * step) for n in range(200_000)]
        random.Random(1).shuffle(chain)
        check_largest_poll(route, chain, [texts[200_000]])

    # Three notices recur in turn, which is far too tangled to search.
    turns = [entry("k", "abc"[n % 3], "cab"[n % 3], PAST + n) for n in range(230_000)]
    random.Random(1).shuffle(turns)
    check_largest_poll("k", turns, ["abc"[229_999 % 3]])


def check_largest_late_ends():
    """Every notice has ended when it arrives, and then gets two later ends in one poll."""
    texts = [f"{n:06}" for n in range(91_000)]
    now = int(time.time())
    serve("bus", [entry("n", text, issued=PAST, ends=now - 60) for text in texts])
    wait_until(lambda: was_logged(f'text="{texts[-1]}" status=ended feed="bus" route="n"'))
    ends = (now - 30, now + 3600)
    copies = [entry("n", text, issued=PAST, ends=end) for end in ends for text in texts]
    check_largest_poll("n", copies, texts)
    serve("bus", [])


def check_largest_end():
    """A whole poll ends at once, and one more notice does while that's being logged."""
    texts = [f"{n:06}" for n in range(182_000)]
    end = int(time.time()) + 15
    entries = [entry("l", text, issued=PAST, ends=end) for text in texts]
    check_largest_poll("l", entries + [entry("m", "Last", issued=PAST, ends=end + 1)], texts)
    serve("rail", [])
    for route, seconds in (("l", 1), ("m", 2)):
        time.sleep(max(end + seconds - time.time(), 0))
        assert notices_on(route) == []
    wait_until(lambda: was_logged('ended text="Last"'))
    assert ended_on("l") == texts


def main():
    start_feeds()
    with reconciler() as process:
        check_largest_end()
        check_largest_late_ends()
        check_largest_dated_polls()
        terminate(process)
    with reconciler():
        assert notices_on("l") == [] and notices_on("k") == ["b"]
        assert len(notices_on("n")) == 91_000


main()
