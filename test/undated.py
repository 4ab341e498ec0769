#!/usr/bin/env python3
"""Runs undated notices through the built program: real readers, stops and the largest polls."""
import json
import random
import time
from concurrent.futures import ThreadPoolExecutor

from harness import (MAX_FEED_BYTES, check_largest_poll, documents, entry, notices_on, reconciler,
                     serve, start_feeds, stop_during_large_poll, terminate, texts_logged,
                     wait_until, was_logged)


def read_until_last_version():
    versions = []
    deadline = time.monotonic() + 60
    while 3 not in versions:
        assert time.monotonic() < deadline, "timed out"
        [notice] = notices_on("12")  # Never both, and never neither.
        versions.append(int(notice.removeprefix("Delay ")))
    assert versions == sorted(versions), "a withdrawn notice came back"


def check_readers_during_replacements():
    serve("rail", [entry("12", "Delay 0")])
    wait_until(lambda: notices_on("12") == ["Delay 0"])
    with ThreadPoolExecutor() as pool:
        readers = [pool.submit(read_until_last_version) for _ in range(4)]
        for n in (1, 2, 3):
            serve("rail", [entry("12", f"Delay {n}", f"Delay  {n - 1}")])
            serve("bus", [entry("12", f" Delay\r\n{n - 1}")])
            wait_until(lambda: notices_on("12") == [f"Delay {n}"])
        for reader in readers:
            reader.result()


def check_late_copy_after_restart():
    assert notices_on("12") == ["Delay 3"]
    serve("bus", [entry("12", "Delay   1")])
    wait_until(lambda: was_logged('copy text="Delay   1" status=withdrawn first_feed="rail"'))
    assert notices_on("12") == ["Delay 3"]


def check_largest_polls():
    texts = [f"{n:06}" for n in range(550_000)]
    check_largest_poll("a", [entry("a", text) for text in texts], texts)
    check_largest_poll("b", [entry("b", "x\n" * 5_500_000)], [" ".join("x" * 5_500_000)])
    check_largest_poll("c", [7] * 8_000_000 + [entry("c", "Good")], ["Good"])

    # A long chain of replacements, and then an attempt to go back to each of its versions.
    chain = [entry("d", texts[n + 1], texts[n]) for n in range(160_000)]
    returns = [entry("d", texts[n], texts[160_000]) for n in range(160_000)]
    check_largest_poll("d", chain + returns, [texts[160_000]])

    # The same from a second replacement, where each attempt could need a search of the whole chain.
    chain = [entry("e", texts[n + 1], texts[n]) for n in range(160_000)]
    fork = [entry("e", "Fork", texts[159_999])]
    returns = [entry("e", texts[n], "Fork") for n in range(160_000)]
    check_largest_poll("e", chain + fork + returns, [texts[160_000], "Fork"])

    # Half of these are late, and none may be taken for going back.
    chain = [entry("f", texts[n + 1], texts[n]) for n in range(320_000)]
    random.Random(1).shuffle(chain)
    check_largest_poll("f", chain, [texts[320_000]])

    # One long notice takes the place of all the others.
    long = "x" * 8_000_000
    late = [entry("h", "Late", text) for text in texts[:180_000]]
    check_largest_poll("h", [entry("h", long, "Late")] + late, [long])


def check_oversized_poll():
    body = json.dumps({"notices": [entry("g", "Padded")]}).encode()
    documents["rail"] = body.ljust(MAX_FEED_BYTES + 1)
    wait_until(lambda: was_logged('a poll failed feed="rail" problem=the response was too large'))
    assert notices_on("g") == []
    documents["rail"] = body.ljust(MAX_FEED_BYTES)
    wait_until(lambda: notices_on("g") == ["Padded"])


def first_carried(route):
    return texts_logged("first carried", rf'.* feed="rail" route="{route}"')


def check_log_across_sigterm():
    texts = stop_during_large_poll("stopped", 70_000, terminate)
    assert first_carried("stopped") == texts
    assert not was_logged("task stopped")


def check_log_across_kill():
    texts = stop_during_large_poll("killed", 70_000)
    with reconciler():
        assert sorted(set(first_carried("killed"))) == texts
    assert len(first_carried("stopped")) == len(texts), "a finished poll was logged again"


def main():
    start_feeds()
    with reconciler():
        check_readers_during_replacements()
    serve("rail", [])
    check_log_across_sigterm()
    check_log_across_kill()
    with reconciler() as process:
        check_late_copy_after_restart()
        check_oversized_poll()
        check_largest_polls()
        terminate(process)
    with reconciler():
        assert len(notices_on("a")) == 550_000


main()
