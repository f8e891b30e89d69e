#!/usr/bin/env python3
"""Runs the built check against courts that hang up or shake hands badly, with real TCP and TLS."""
import concurrent.futures, hashlib, http.server, json, os, select, socket, ssl, struct, subprocess, threading, time


class Court(http.server.BaseHTTPRequestHandler):
    protocol_version = "HTTP/1.1"

    def setup(self):
        self.request = self.server.greet(self.request)
        super().setup()

    def handle(self):
        self.handle_one_request()

        # A server may close an idle connection at any time. The worst is as a request arrives.
        select.select([self.connection], [], [], 30)

    def respond(self, fields):
        body = json.dumps(fields).encode()
        self.send_response(200)
        self.send_header("content-length", str(len(body)))
        self.end_headers()
        self.wfile.write(body)

    def do_POST(self):
        body = self.rfile.read(int(self.headers["content-length"]))
        self.respond({"token": "t", "id": hashlib.sha256(body).hexdigest()})

    def do_GET(self):
        self.respond({"sha256": self.path.split("/")[2]})

    def log_message(self, *_):
        pass


def serve(greet):
    """Starts a court that passes each new connection through `greet`, and returns its port."""
    server = http.server.ThreadingHTTPServer(("127.0.0.1", 0), Court)
    server.greet = greet
    server.handle_error = lambda *_: None
    threading.Thread(target=server.serve_forever, daemon=True).start()
    return server.server_port


def check(url, time_limit, run_by=()):
    """Returns the check's answer, and the seconds that it took."""
    variables = dict(os.environ, COURT_URL=url, COURT_USER="u", COURT_PASSWORD="placeholder", SSL_CERT_FILE=os.path.abspath("roots.pem"))
    began = time.monotonic()
    answer = subprocess.check_output([*run_by, os.environ["PROGRAM"], "check", "--time-limit", f"{time_limit}s"], env=variables)
    return json.loads(answer), time.monotonic() - began


def make_certificates():
    def openssl(arguments):
        subprocess.run(["openssl", *arguments.split()], check=True, capture_output=True)

    openssl("req -x509 -newkey rsa:2048 -nodes -keyout key.pem -out roots.pem -subj /CN=root")
    openssl("req -new -key key.pem -out request.pem -subj /CN=court -addext subjectAltName=IP:127.0.0.1,DNS:court.example")
    openssl("x509 -req -in request.pem -CA roots.pem -CAkey key.pem -copy_extensions copy -days 1 -out good.pem")
    openssl("x509 -req -in request.pem -CA roots.pem -CAkey key.pem -copy_extensions copy -days -1 -out expired.pem")


def shake_hands(delays=(), certificate="good.pem", only_cipher=None):
    """Returns a greeting that waits these seconds before its first handshakes."""
    tls = ssl.SSLContext(ssl.PROTOCOL_TLS_SERVER)
    tls.load_cert_chain(certificate, "key.pem")
    if only_cipher:
        tls.maximum_version = ssl.TLSVersion.TLSv1_2
        tls.set_ciphers(only_cipher)
    waits = iter(delays)

    def greet(connection):
        time.sleep(next(waits, 0))
        return tls.wrap_socket(connection, server_side=True)

    return greet


def hang_up(after=lambda connection: connection, last_words=b"", reset=False):
    """Returns a greeting that ends the connection, once `after` is done with it."""
    def greet(accepted):
        connection = after(accepted)
        connection.sendall(last_words)
        connection.setsockopt(socket.SOL_SOCKET, socket.SO_LINGER, struct.pack("ii", reset, 0))
        connection.close()
        raise ConnectionAbortedError

    return greet


def read_some(connection):
    connection.recv(65536)
    return connection


def https(greet):
    return f"https://127.0.0.1:{serve(greet)}"


def expect(what, url, outcome, time_limit=60, at_least=0):
    answer, seconds = check(url, time_limit)
    assert answer["outcome"] == outcome and seconds >= at_least, (what, answer, seconds)


if __name__ == "__main__":
    make_certificates()
    cases = [
        ("it closes idle connections", f"http://127.0.0.1:{serve(lambda connection: connection)}", "passed"),
        ("each handshake takes 12 s", https(shake_hands([12] * 3)), "passed"),
        ("one takes nearly the longest that can pass", https(shake_hands([23])), "passed"),
        ("one never starts, but the next does", https(shake_hands([999])), "passed"),
        ("none ever starts", https(shake_hands([999] * 9)), "failed", 30, 29),
        ("none starts in a short time limit", https(shake_hands([999] * 9)), "failed", 3, 2),
        ("the probe lacks its cipher", https(shake_hands(only_cipher="AES256-GCM-SHA384")), "inconclusive"),
        ("it hangs up at once", https(hang_up()), "inconclusive"),
        ("it resets at once", https(hang_up(reset=True)), "inconclusive"),
        ("it resets in the handshake", https(hang_up(read_some, reset=True)), "inconclusive"),
        ("it sends the alert access_denied", https(hang_up(read_some, bytes.fromhex("15030300020231"))), "inconclusive"),
        ("it hangs up on the request", https(hang_up(lambda connection: read_some(shake_hands()(connection)))), "failed"),
        ("its certificate has expired", https(shake_hands(certificate="expired.pem")), "failed"),
    ]
    with concurrent.futures.ThreadPoolExecutor(len(cases)) as pool:
        list(pool.map(lambda case: expect(*case), cases))
