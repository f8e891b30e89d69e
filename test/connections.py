#!/usr/bin/env python3
"""Runs the built check against a working court that hangs up, which the fake network can't do."""
import hashlib, http.server, json, os, select, subprocess, threading


class Court(http.server.BaseHTTPRequestHandler):
    protocol_version = "HTTP/1.1"

    def handle(self):
        self.handle_one_request()

        # A server may close an idle connection at any time. The worst is as a request arrives.
        select.select([self.connection], [], [], 30)

    def respond(self, fields):
        body = json.dumps(fields).encode()
        self.send_response(200)
        self.send_header("content-length", str(len(body)))
        self.end_headers()
        self.wfile.write(body)

    def do_POST(self):
        body = self.rfile.read(int(self.headers["content-length"]))
        self.respond({"token": "t", "id": hashlib.sha256(body).hexdigest()})

    def do_GET(self):
        self.respond({"sha256": self.path.split("/")[2]})

    def log_message(self, *_):
        pass


server = http.server.ThreadingHTTPServer(("127.0.0.1", 0), Court)
threading.Thread(target=server.serve_forever, daemon=True).start()
os.environ.update(COURT_URL=f"http://127.0.0.1:{server.server_port}", COURT_USER="u", COURT_PASSWORD="placeholder")

answer = json.loads(subprocess.check_output([os.environ["PROGRAM"], "check"]))
assert answer["outcome"] == "passed", answer
