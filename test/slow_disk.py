#!/usr/bin/env python3
"""Has strace stall each of the built program's saves in turn, while a notice ends."""
import json
import os
import shutil
import signal
import subprocess
import time
from concurrent.futures import ThreadPoolExecutor
from pathlib import Path

from harness import direct, entry, serve, stamp, start_feeds, wait_until

READERS = 12


def can_trace():
    trial = ["strace", "-o", "trace", "true"]
    return shutil.which("strace") and subprocess.run(trial).returncode == 0


def check_slow_save(site, save, is_stale):
    name = f"{save}-{is_stale}"
    os.mkdir(name)
    serve(name, [])
    config = {"feeds": [{"name": "rail", "url": f"{site}/{name}"}], "seconds_between_polls": 1}
    with open(f"{name}/feeds.json", "w") as file:
        json.dump(config | ({"seconds_until_stale": 2} if is_stale else {}), file)

    stall = f"inject=fdatasync:delay_exit=7000000:when={save}"
    command = ["strace", "-f", "-o", "trace", "-e", "trace=fdatasync", "-e", stall,
               os.environ["PROGRAM"], "feeds.json"]
    with open(f"{name}/log", "w") as log:
        process = subprocess.Popen(command, cwd=name, env=os.environ | {"PORT": "0"}, stderr=log,
                                   stdout=subprocess.PIPE, start_new_session=True)
    try:
        port = int(process.stdout.readline().removeprefix(b"ready"))
        now = int(time.time())
        times = {} if is_stale else {"issued": stamp(now - 1), "ends": stamp(now + 3)}
        serve(name, [entry("12", "Diverted") | times])

        # An undated notice counts from the poll that begins to save it.
        if is_stale:
            wait_until(lambda: was_saved(name, b"Diverted"))
        end = int(time.time()) + 2 if is_stale else now + 3
        time.sleep(max(end + 3 - time.time(), 0))
        url = f"http://127.0.0.1:{port}/routes/12/notices"
        with ThreadPoolExecutor(READERS) as pool:
            answers = set(pool.map(lambda _: direct.open(url, timeout=60).read(), range(READERS)))
        assert answers == {b'{"notices":[]}'}, f"save {save} was slow, and readers got {answers}"
    finally:
        os.killpg(process.pid, signal.SIGKILL)
        process.wait()


def was_saved(name, text):
    return any(text in path.read_bytes() for path in Path(name, "data").iterdir())


def main():
    if not can_trace():
        Path(os.environ["SKIP_FILE"]).write_text("it needs strace")
        return

    site = start_feeds()
    cases = [(save, is_stale) for save in range(1, 6) for is_stale in (False, True)]
    with ThreadPoolExecutor(len(cases)) as pool:
        list(pool.map(lambda case: check_slow_save(site, *case), cases))


main()
