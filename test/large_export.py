#!/usr/bin/env python3
# Runs the built program over a real socket, on an export of about a million events whose counts
# are known. One server stands in for both services. An argument sets the number of visitors.
import datetime
import http.server
import json
import os
import random
import subprocess
import sys
import threading
import urllib.parse

VISITORS = int(sys.argv[1]) if len(sys.argv) > 1 else 300_000
BOT_VISITS = 200_000
PAGE_SIZE = 5000
DAY = 86400
MONDAY = datetime.datetime(2024, 1, 1, tzinfo=datetime.timezone.utc)
STEPS = ["visit", "sign_up", "create_project"]
OFFSETS = [0, 300, 300 + DAY]
COMPLETE_THROUGH = 21 * DAY

rng = random.Random(1)
events, links = [], []
reached, gave_up, have_time = [0] * 3, [0] * 3, [0] * 3


def stamp(seconds):
    return (MONDAY + datetime.timedelta(seconds=seconds)).isoformat()


def add_event(name, seconds, **ids):
    events.append(json.dumps({"id": f"e{len(events)}", "name": name, "time": stamp(seconds), **ids}))


for visitor in range(VISITORS):
    start, taken = rng.randrange(21 * DAY), rng.randint(1, 3)
    add_event(STEPS[0], start, session_id=f"s{visitor}")
    for step in range(1, taken):
        add_event(STEPS[step], start + OFFSETS[step], account_id=f"a{visitor}")
    if taken > 1:
        links.append(json.dumps({"session_id": f"s{visitor}", "account_id": f"a{visitor}"}))
    for step in range(taken):
        reached[step] += 1
    if taken < 3:
        (gave_up if start + 7 * DAY <= COMPLETE_THROUGH else have_time)[taken] += 1

# One visitor with a great many events mustn't slow the program down, or count more than once.
for second in range(BOT_VISITS):
    add_event(STEPS[0], second, session_id="bot")
reached[0] += 1
gave_up[1] += 1

resent = rng.sample(events, len(events) // 4)
events += resent
rng.shuffle(events)


class Exports(http.server.BaseHTTPRequestHandler):
    def do_GET(self):
        url = urllib.parse.urlparse(self.path)
        items = {"/events": events, "/links": links}[url.path]
        start = int(urllib.parse.parse_qs(url.query).get("cursor", ["0"])[0])
        end = start + PAGE_SIZE
        body = '{"items": [%s], "next_cursor": %s, "complete_through": "%s"}' % (
            ",".join(items[start:end]),
            json.dumps(str(end) if end < len(items) else None),
            stamp(COMPLETE_THROUGH),
        )
        self.send_response(200)
        self.send_header("Content-Length", str(len(body)))
        self.end_headers()
        self.wfile.write(body.encode())

    def log_message(self, *_):
        pass


server = http.server.HTTPServer(("127.0.0.1", int(os.environ["PORT"])), Exports)
threading.Thread(target=server.serve_forever, daemon=True).start()

url = f"http://127.0.0.1:{server.server_port}"
settings = {"ANALYTICS_URL": url, "ANALYTICS_TOKEN": "a", "ACCOUNTS_URL": url, "ACCOUNTS_TOKEN": "b"}
command = [os.environ["PROGRAM"], *STEPS, "--within", "7d"]
report = subprocess.check_output(command, env={**os.environ, **settings}, text=True, timeout=300)
print(report)

totals = [line.split() for line in report.split("All weeks")[1].splitlines()[:3]]
assert totals == [
    f"visit {reached[0]} - - -".split(),
    f"sign_up {reached[1]} {gave_up[1]} {have_time[1]} 5m 0s".split(),
    f"create_project {reached[2]} {gave_up[2]} {have_time[2]} 1d 0h".split(),
], totals
assert f"Resent events: {len(resent)}\n" in report
