"""Real feeds and readers, for the scripts that run the built program."""
import contextlib
import http.server
import json
import os
import re
import subprocess
import threading
import time
import urllib.request

MAX_FEED_BYTES = 16 << 20
documents = {}
direct = urllib.request.build_opener(urllib.request.ProxyHandler({}))


class Feeds(http.server.BaseHTTPRequestHandler):
    def do_GET(self):
        body = documents[self.path.strip("/")]
        with contextlib.suppress(ConnectionError):  # The program may be killed meanwhile.
            self.send_response(200)
            self.send_header("content-length", str(len(body)))
            self.end_headers()
            self.wfile.write(body)

    def log_message(self, *_):
        pass


def serve(feed, entries):
    body = json.dumps({"notices": entries}, separators=(",", ":")).encode()
    assert len(body) <= MAX_FEED_BYTES
    documents[feed] = body


def entry(route, text, replaces=None, issued=None, ends=None):
    """`issued` and `ends` are in seconds since the start of 1970."""
    fields = {"route": route, "text": text} | ({"replaces": replaces} if replaces else {})
    times = {"issued": issued, "ends": ends}
    return fields | {name: stamp(at) for name, at in times.items() if at is not None}


def stamp(seconds):
    return time.strftime("%Y-%m-%dT%H:%M:%SZ", time.gmtime(seconds))


def notices_on(route):
    with direct.open(f"{os.environ['URL']}/routes/{route}/notices", timeout=60) as reply:
        return json.load(reply)["notices"]


def wait_until(condition, pause=0.05):
    deadline = time.monotonic() + 60
    while not condition():
        assert time.monotonic() < deadline, "timed out"
        time.sleep(pause)


def read_log():
    with open("log") as log:
        return log.read()


def was_logged(text):
    return text in read_log()


def texts_logged(event, ending):
    """The one-word texts of that event's lines, in order. `ending` matches what follows each."""
    return re.findall(rf'info: {event} text="(\w+)" {ending}', read_log())


def ended_on(route):
    return sorted(texts_logged("ended", f'route="{route}"'))


@contextlib.contextmanager
def reconciler():
    with open("log", "a") as log:
        command = [os.environ["PROGRAM"], "feeds.json"]
        process = subprocess.Popen(command, stdout=subprocess.PIPE, stderr=log)
    try:
        assert process.stdout.readline().startswith(b"ready"), "it didn't start"
        yield process
    finally:
        process.kill()
        process.wait()


def terminate(process):
    process.terminate()
    assert process.wait(60) == 0


def check_largest_poll(route, entries, expected):
    serve("rail", entries)
    wait_until(lambda: notices_on(route))
    assert notices_on(route) == expected


def stop_during_large_poll(route, size, stop=subprocess.Popen.kill):
    """Stops the program as soon as a large poll is visible, long before it has all been logged.

    Returns the poll's `size` texts on that route. Its last entry is "Last", on ROUTE-last.
    """
    texts = [f"{n:06}" for n in range(size)]
    with reconciler() as process:
        serve("rail", [entry(route, text) for text in texts] + [entry(f"{route}-last", "Last")])
        wait_until(lambda: notices_on(f"{route}-last"), pause=0)
        stop(process)
    serve("rail", [])
    return texts


def set_seconds_until_stale(seconds):
    with open("feeds.json") as config:
        settings = json.load(config)
    with open("feeds.json", "w") as config:
        json.dump(settings | {"seconds_until_stale": seconds}, config)


def start_feeds():
    """Writes a config with the feeds rail and bus, and returns their site's address."""
    server = http.server.ThreadingHTTPServer(("127.0.0.1", 0), Feeds)
    threading.Thread(target=server.serve_forever, daemon=True).start()
    site = f"http://127.0.0.1:{server.server_port}"
    feeds = []
    for name in ("rail", "bus"):
        serve(name, [])
        feeds.append({"name": name, "url": f"{site}/{name}"})
    with open("feeds.json", "w") as config:
        json.dump({"feeds": feeds, "seconds_between_polls": 1}, config)
    return site
