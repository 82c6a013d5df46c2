"""Plays both servers on the loopback address, from the records in a JSON file.

usage: python3 demo/servers.py RECORDS PORT COMMAND...

It runs COMMAND with REQUIREMENTS_URL and TESTS_URL set, and then stops. Port 0 is any free one.
"""
import collections
import http.server
import json
import os
import subprocess
import sys
import threading
import urllib.parse

PAGE_SIZE = 500


def handler_for(records):
    edition = "/editions/" + records["edition"]
    lists = {
        edition + "/requirements": records["requirements"],
        edition + "/approvals": records["approvals"],
        edition + "/similarities": records.get("similarities", []),
        "/procedures": records["procedures"],
    }
    runs = collections.defaultdict(list)
    for run in records["runs"]:
        runs[run["requirement"]].append(run)

    class Handler(http.server.BaseHTTPRequestHandler):
        protocol_version = "HTTP/1.1"
        disable_nagle_algorithm = True

        def do_GET(self):
            url = urllib.parse.urlsplit(self.path)
            path = urllib.parse.unquote(url.path)
            query = dict(urllib.parse.parse_qsl(url.query))
            if path == edition:
                return self.reply(200, {"frozen": True})

            items = runs[query["requirement"]] if path == "/runs" else lists.get(path)
            if items is None:
                return self.reply(404, {})

            offset = int(query["offset"])
            self.reply(200, {"total": len(items), "items": items[offset : offset + PAGE_SIZE]})

        def reply(self, status, value):
            body = json.dumps(value).encode()
            self.send_response(status)
            self.send_header("Content-Type", "application/json")
            self.send_header("Content-Length", str(len(body)))
            self.end_headers()
            self.wfile.write(body)

        def log_message(self, *_):
            pass

    return Handler


class Server(http.server.ThreadingHTTPServer):
    request_queue_size = 64


if __name__ == "__main__":
    with open(sys.argv[1], encoding="utf-8") as file:
        server = Server(("127.0.0.1", int(sys.argv[2])), handler_for(json.load(file)))
    threading.Thread(target=server.serve_forever, daemon=True).start()
    url = f"http://127.0.0.1:{server.server_port}"
    sys.exit(subprocess.call(sys.argv[3:], env={**os.environ, "REQUIREMENTS_URL": url, "TESTS_URL": url}))
