"""What the scripts share: a court on the loopback address, its TLS, and a way to run a check on it."""
import concurrent.futures, hashlib, http.server, json, os, select, ssl, subprocess, threading, time

PASSWORD = "placeholder"
FOREVER = 999  # seconds, which is longer than any script runs


class FakeCourt(http.server.ThreadingHTTPServer):
    """Serves on a free port until the script ends, and refuses uploads while `is_down` is set.

    Each new connection is passed through `greet`, which returns the one to use. With `keeps_alive`
    it's held open after a response, and otherwise the court speaks HTTP/1.0 and closes it.
    """

    def __init__(self, greet=lambda connection: connection, keeps_alive=True):
        super().__init__(("127.0.0.1", 0), Handler)
        self.greet = greet
        self.keeps_alive = keeps_alive
        self.is_down = False
        threading.Thread(target=self.serve_forever, daemon=True).start()

    def handle_error(self, *_):
        pass  # Many cases break a connection on purpose.


class Handler(http.server.BaseHTTPRequestHandler):
    def setup(self):
        self.protocol_version = "HTTP/1.1" if self.server.keeps_alive else "HTTP/1.0"
        self.request = self.server.greet(self.request)
        super().setup()

    def handle(self):
        self.handle_one_request()

        # A server may close an idle connection at any time. The worst is as a request arrives.
        if self.server.keeps_alive:
            select.select([self.connection], [], [], 30)

    def respond(self, status, fields):
        body = json.dumps({**fields, "unexpected": "A check has to ignore this."}).encode()
        self.send_response(status)
        self.send_header("content-length", str(len(body)))
        self.end_headers()
        self.wfile.write(body)

    # A filing's id is its digest, so the court needn't remember it for the receipt.
    def do_POST(self):
        body = self.rfile.read(int(self.headers["content-length"]))
        if self.path == "/sign-in":
            self.respond(200 if json.loads(body)["password"] == PASSWORD else 401, {"token": "t"})
        else:
            self.respond(503 if self.server.is_down else 200, {"id": hashlib.sha256(body).hexdigest()})

    def do_GET(self):
        self.respond(200, {"sha256": self.path.split("/")[2]})

    def log_message(self, *_):
        pass


def make_certificates():
    def openssl(arguments):
        subprocess.run(["openssl", *arguments.split()], check=True, capture_output=True)

    openssl("req -x509 -newkey rsa:2048 -nodes -keyout key.pem -out roots.pem -subj /CN=root")
    openssl("req -new -key key.pem -out request.pem -subj /CN=court -addext subjectAltName=IP:127.0.0.1,DNS:court.example")
    openssl("x509 -req -in request.pem -CA roots.pem -CAkey key.pem -copy_extensions copy -days 1 -out good.pem")
    openssl("x509 -req -in request.pem -CA roots.pem -CAkey key.pem -copy_extensions copy -days -1 -out expired.pem")


def shake_hands(delays=(), certificate="good.pem", only_cipher=None):
    """Returns a greeting that waits these seconds before its first handshakes."""
    tls = ssl.SSLContext(ssl.PROTOCOL_TLS_SERVER)
    tls.load_cert_chain(certificate, "key.pem")
    if only_cipher:
        tls.maximum_version = ssl.TLSVersion.TLSv1_2
        tls.set_ciphers(only_cipher)
    waits = iter(delays)

    def greet(connection):
        time.sleep(next(waits, 0))
        return tls.wrap_socket(connection, server_side=True)

    return greet


def never_greet(_):
    time.sleep(FOREVER)


def check(url, time_limit, run_by=()):
    """Returns the check's answer, and the seconds that it took."""
    variables = dict(os.environ, COURT_URL=url, COURT_USER="u", COURT_PASSWORD=PASSWORD, SSL_CERT_FILE=os.path.abspath("roots.pem"))
    began = time.monotonic()
    answer = subprocess.check_output([*run_by, os.environ["PROGRAM"], "check", "--time-limit", f"{time_limit}s"], env=variables)
    return json.loads(answer), time.monotonic() - began


def try_side_by_side(try_case, cases):
    """Tries all the cases at once, since most of their time is spent waiting."""
    with concurrent.futures.ThreadPoolExecutor(len(cases)) as pool:
        list(pool.map(try_case, cases))
