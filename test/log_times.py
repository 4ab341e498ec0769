#!/usr/bin/env python3
"""Checks the times on the lines that a start logs, which a simulated log doesn't have."""
import re
import time
from datetime import datetime

from harness import (entry, notices_on, read_log, reconciler, serve, start_feeds,
                     stop_during_large_poll, wait_until, was_logged)

TIMED_LINE = re.compile(r"(\d{4}-\d\d-\d\dT\d\d:\d\d:\d\d\.\d{3}Z) ((?:info|warn): .*)\n")


def logged_by_a_start(route):
    """Returns its first answer, and its lines about notices, once their times have been checked."""
    open("log", "w").close()
    began = time.time()
    with reconciler():
        answer = notices_on(route)
    stopped = time.time()

    lines = []
    for line in read_log().splitlines(keepends=True):
        if " route=" in line:
            match = TIMED_LINE.fullmatch(line)
            assert match, f"this doesn't begin with one time: {line}"
            assert began - 1 < datetime.fromisoformat(match[1]).timestamp() < stopped + 1
            lines.append(match[2])
    return answer, lines


def check_end_while_stopped():
    with reconciler():
        now = int(time.time())
        serve("rail", [entry("12", "Diverted", issued=now - 1, ends=now + 4)])
        wait_until(lambda: notices_on("12"))
    serve("rail", [])
    time.sleep(max(now + 5 - time.time(), 0))
    answer, lines = logged_by_a_start("12")
    assert answer == [] and 'info: ended text="Diverted" route="12"' in lines


def leave_a_poll_unlogged():
    """Returns the route of its last entry. A busy machine may log a whole poll, so it retries."""
    for route in "abcde":
        stop_during_large_poll(route, 99_999)
        if not was_logged(f'route="{route}-last"'):
            return f"{route}-last"
    raise AssertionError("every poll was logged before the kill")


def check_recovered_poll():
    answer, lines = logged_by_a_start(leave_a_poll_unlogged())
    assert answer == ["Last"]
    assert sum(line.endswith(" recovered=true") for line in lines) == 100_000


def main():
    start_feeds()
    check_end_while_stopped()
    check_recovered_poll()


main()
