#!/usr/bin/env python3
"""Checks the times on the lines that a start logs, which a simulated log doesn't have."""
import re
import time
from datetime import datetime

from harness import (entry, notices_on, reconciler, serve, stamp, start_feeds, wait_until,
                     was_logged)

TIMED_LINE = re.compile(r"(\d{4}-\d\d-\d\dT\d\d:\d\d:\d\d\.\d{3}Z) ((?:info|warn): .*)\n")


def logged_by_a_start(route):
    """Returns its first answer, and its lines about notices, once their times have been checked."""
    open("log", "w").close()
    began = time.time()
    with reconciler():
        answer = notices_on(route)
    stopped = time.time()

    lines = []
    with open("log") as log:
        for line in log:
            if " route=" in line:
                match = TIMED_LINE.fullmatch(line)
                assert match, f"this doesn't begin with one time: {line}"
                assert began - 1 < datetime.fromisoformat(match[1]).timestamp() < stopped + 1
                lines.append(match[2])
    return answer, lines


def check_end_while_stopped():
    with reconciler():
        now = int(time.time())
        times = {"issued": stamp(now - 1), "ends": stamp(now + 4)}
        serve("rail", [entry("12", "Diverted") | times])
        wait_until(lambda: notices_on("12"))
    serve("rail", [])
    time.sleep(max(now + 5 - time.time(), 0))
    answer, lines = logged_by_a_start("12")
    assert answer == [] and 'info: ended text="Diverted" route="12"' in lines


def kill_during_large_poll(route):
    """Returns false if a busy machine let the whole poll be logged first."""
    entries = [entry(f"{route}-rest", f"{n:06}") for n in range(99_999)] + [entry(route, "Last")]
    with reconciler():
        serve("rail", entries)
        wait_until(lambda: notices_on(route), pause=0)
    serve("rail", [])
    return not was_logged(f'route="{route}"')


def check_recovered_poll():
    route = next(route for route in "abcde" if kill_during_large_poll(route))
    answer, lines = logged_by_a_start(route)
    assert answer == ["Last"]
    assert sum(line.endswith(" recovered=true") for line in lines) == 100_000


def main():
    start_feeds()
    check_end_while_stopped()
    check_recovered_poll()


main()
