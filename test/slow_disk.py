#!/usr/bin/env python3
"""Has strace stall the built program's saves while notices end."""
import contextlib
import http.client
import json
import os
import re
import shutil
import signal
import subprocess
import time
from concurrent.futures import ThreadPoolExecutor
from pathlib import Path

from harness import documents, entry, serve, start_feeds, wait_until


def can_trace():
    trial = ["strace", "-o", "trace", "true"]
    return shutil.which("strace") and subprocess.run(trial).returncode == 0


def ask_at(port):
    """Unlike urllib, it doesn't ask the server to close, which would make that send at once."""
    with contextlib.closing(http.client.HTTPConnection("127.0.0.1", port, timeout=60)) as server:
        server.request("GET", "/routes/12/notices")
        return server.getresponse().read()


@contextlib.contextmanager
def stalled_reconciler(site, name, saves, seconds, settings):
    """Runs it in the folder `name`, with a feed of that name, and gives a reader of route 12."""
    os.mkdir(name)
    serve(name, [])
    config = {"feeds": [{"name": "rail", "url": f"{site}/{name}"}], "seconds_between_polls": 1}
    Path(name, "feeds.json").write_text(json.dumps(config | settings))

    stall = f"inject=fdatasync:delay_exit={int(seconds * 1_000_000)}:when={saves}"
    command = ["strace", "-f", "--seccomp-bpf", "-ttt", "-s", "999", "-o", "trace", "-e", stall,
               "-e", "trace=fdatasync,sendto,sendmsg,writev", os.environ["PROGRAM"], "feeds.json"]
    with open(f"{name}/log", "w") as log:
        process = subprocess.Popen(command, cwd=name, env=os.environ | {"PORT": "0"}, stderr=log,
                                   stdout=subprocess.PIPE, start_new_session=True)
    try:
        port = int(process.stdout.readline().removeprefix(b"ready"))
        yield lambda: ask_at(port)
    finally:
        os.killpg(process.pid, signal.SIGKILL)
        process.wait()


def was_saved(name, text):
    return any(text in path.read_bytes() for path in Path(name, "data").iterdir())


def from_readers(count, read):
    with ThreadPoolExecutor(count) as pool:
        return set(pool.map(lambda _: read(), range(count)))


def check_slow_save(site, save, is_stale):
    name = f"{save}-{is_stale}"
    settings = {"seconds_until_stale": 2} if is_stale else {}
    with stalled_reconciler(site, name, save, 7, settings) as ask:
        now = int(time.time())
        times = {} if is_stale else {"issued": now - 1, "ends": now + 3}
        serve(name, [entry("12", "Diverted", **times)])

        # An undated notice counts from the poll that begins to save it.
        if is_stale:
            wait_until(lambda: was_saved(name, b"Diverted"))
        end = int(time.time()) + 2 if is_stale else now + 3
        time.sleep(max(end + 3 - time.time(), 0))
        answers = from_readers(12, ask)
        assert answers == {b'{"notices":[]}'}, f"save {save} was slow, and readers got {answers}"


def check_many_slow_saves(site, name, offsets):
    """Readers keep asking, so some wait for one save and are answered just before the next."""
    with stalled_reconciler(site, name, "3+", 2.5, {}) as ask:
        now = int(time.time())
        ends = [now + offset for offset in offsets]
        serve(name, [entry("12", f"Until {end}", issued=now - 1, ends=end) for end in ends])
        wait_until(lambda: was_saved(name, b"Until"))
        documents[name] = b""  # A good poll would end notices too.
        from_readers(6, lambda: wait_until(lambda: b"Until" not in ask(), pause=0.2))

    sends = re.findall(r"^\d+ +([\d.]+) .*notices(.*)", Path(name, "trace").read_text(), re.M)
    shown = [(float(at), int(end))
             for at, text in sends for end in re.findall(r"Until (\d+)", text)]
    assert shown, "no answer was traced"
    for at, end in shown:
        assert at <= end + 1, f"an answer was sent {at - end:.1f} s after one of its notices ended"


def main():
    if not can_trace():
        Path(os.environ["SKIP_FILE"]).write_text("it needs strace")
        return

    site = start_feeds()
    with ThreadPoolExecutor(12) as pool:
        checks = [pool.submit(check_slow_save, site, save, is_stale)
                  for save in range(1, 6) for is_stale in (False, True)]
        checks.append(pool.submit(check_many_slow_saves, site, "apart", [5, 9, 14]))
        checks.append(pool.submit(check_many_slow_saves, site, "close", [5, 6, 8, 11, 13]))
    for check in checks:
        check.result()


main()
