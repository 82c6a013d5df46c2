#!/usr/bin/env python3
# Runs the built program against a test server that's busy, over real sockets and in real time. An
# argument sets the number of requirements under the rate limit.
import collections
import email.utils
import os
import pathlib
import subprocess
import sys
import threading
import time

sys.dont_write_bytecode = True
sys.path.insert(0, str(pathlib.Path(__file__).resolve().parent.parent / "demo"))
import servers

size = int(sys.argv[1]) if len(sys.argv) > 1 else 20


def report(folder, count, interfere):
    """`interfere` gets each call for runs, and returns whether it has replied."""
    ids = [f"R{i}" for i in range(count)]
    run = {"id": "T1", "procedure": "P", "revision": 1, "hardware": "CFG-B", "outcome": "passed"}
    records = {
        "edition": "ED", "approvals": [], "procedures": [{"id": "P", "title": "Bench"}],
        "requirements": [{"id": id, "revision": 1, "text": "", "children": [], "procedures": ["P"]} for id in ids],
        "runs": [{**run, "requirement": id, "finished_at": "2026-04-01T00:00:00Z"} for id in ids],
    }

    class Handler(servers.handler_for(records)):
        timeout = 1  # An idle connection is closed just as a wait of one second ends.

        def do_GET(self):
            if not (self.path.startswith("/runs") and interfere(self)):
                super().do_GET()

    with servers.Server(("127.0.0.1", 0), Handler) as server:
        threading.Thread(target=server.serve_forever, daemon=True).start()
        url = f"http://127.0.0.1:{server.server_port}"
        ended = subprocess.run(
            [os.environ["PROGRAM"], "ED", "--hardware", "CFG-B", "--out", folder],
            env={**os.environ, "REQUIREMENTS_URL": url, "TESTS_URL": url}, capture_output=True, text=True,
        )
        server.shutdown()
    return ended


def send(call, status, retry_after=None, body=b"", missing_bytes=0):
    call.send_response(status)
    if retry_after is not None:
        call.send_header("Retry-After", retry_after)
    call.send_header("Content-Length", len(body) + missing_bytes)
    call.end_headers()
    call.wfile.write(body)
    call.close_connection = missing_bytes > 0
    return True


def expect_satisfied(ended, count):
    summary = f"Edition ED on CFG-B: {count:,} of {count:,} satisfied, 0 gaps, 0 unlinked tests.\n"
    assert (ended.returncode, ended.stdout) == (0, summary), ended


lock, calls_by_second = threading.Lock(), collections.Counter()


def two_a_second(call):
    with lock:
        second = int(time.time())
        calls_by_second[second] += 1
        is_over = calls_by_second[second] > 2
    return is_over and send(call, 429, 1)


expect_satisfied(report("limited", size, two_a_second), size)

# A refusal's body may break off, and its Retry-After may be a date.
called_at = []
reopens_at = int(time.time()) + 7


def broken_and_then_dated(call):
    called_at.append(time.time())
    if len(called_at) <= 4:
        return send(call, 429, 1, missing_bytes=9)
    return len(called_at) == 5 and send(call, 503, email.utils.formatdate(reopens_at, usegmt=True))


expect_satisfied(report("dated", 1, broken_and_then_dated), 1)
assert len(called_at) == 6 and called_at[-1] >= reopens_at, called_at

ended = report("refused", size, lambda call: send(call, 429, 901))
assert ended.returncode == 3, ended
assert ended.stderr.endswith("a wait of 901 seconds, making over 15 minutes of refusals\n"), ended
assert not os.path.exists("refused")

# The start of a page that's too large is never taken for the page, even if it's valid.
padded = b'{"total": 0, "items": []}'.ljust((16 << 20) + 1)
ended = report("large", 1, lambda call: send(call, 200, body=padded))
assert ended.returncode == 3 and "too large, at over 16 MiB" in ended.stderr, ended
