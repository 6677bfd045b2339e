#!/usr/bin/env python3
# Runs the built program with its output on a full device, which the simulated machine doesn't have.
import http.server
import os
import subprocess
import sys
import threading

PAGE = b'{"items": [], "next_cursor": null, "complete_through": "2024-01-01T00:00:00Z"}'

if not os.path.exists("/dev/full"):
    with open(os.environ["SKIP_FILE"], "w") as reason:
        reason.write("needs /dev/full")
    sys.exit()


class EmptyExports(http.server.BaseHTTPRequestHandler):
    def do_GET(self):
        self.send_response(200)
        self.send_header("Content-Length", str(len(PAGE)))
        self.end_headers()
        self.wfile.write(PAGE)

    def log_message(self, *_):
        pass


server = http.server.HTTPServer(("127.0.0.1", int(os.environ["PORT"])), EmptyExports)
threading.Thread(target=server.serve_forever, daemon=True).start()

url = f"http://127.0.0.1:{server.server_port}"
settings = {"ANALYTICS_URL": url, "ANALYTICS_TOKEN": "a", "ACCOUNTS_URL": url, "ACCOUNTS_TOKEN": "b"}
with open("/dev/full", "w") as full:
    run = subprocess.run(
        [os.environ["PROGRAM"], "visit", "sign_up", "--within", "7d"],
        env={**os.environ, **settings},
        stdout=full,
        stderr=subprocess.PIPE,
        text=True,
        timeout=60,
    )

assert run.returncode == 3, run
assert "signup-funnel: the report is incomplete: " in run.stderr, run
