#!/usr/bin/env python3
"""Runs the built check against courts that hang up or shake hands badly, with real TCP and TLS."""
import dataclasses, itertools, socket, struct, sys

sys.dont_write_bytecode = True
from fake_court import FOREVER, FakeCourt, check, make_certificates, never_greet, shake_hands, try_side_by_side

ACCESS_DENIED_ALERT = bytes.fromhex("15030300020231")


def hang_up(after=lambda connection: connection, last_words=b"", reset=False):
    """Returns a greeting that ends the connection, once `after` is done with it."""
    def greet(accepted):
        connection = after(accepted)
        connection.sendall(last_words)
        connection.setsockopt(socket.SOL_SOCKET, socket.SO_LINGER, struct.pack("ii", reset, 0))
        connection.close()
        raise ConnectionAbortedError

    return greet


def read_some(connection):
    connection.recv(65536)
    return connection


def read_request(connection):
    return read_some(shake_hands()(connection))


def https(greet):
    return f"https://127.0.0.1:{FakeCourt(greet).server_port}"


@dataclasses.dataclass
class Case:
    what: str
    url: str
    outcome: str
    time_limit: int = 60
    takes_at_least: int = 0


def try_case(case):
    answer, seconds = check(case.url, case.time_limit)
    assert answer["outcome"] == case.outcome and seconds >= case.takes_at_least, (case.what, answer, seconds)


make_certificates()
try_side_by_side(try_case, [
    Case("it closes idle connections", f"http://127.0.0.1:{FakeCourt().server_port}", "passed"),
    Case("each handshake takes 12 s", https(shake_hands(delays=itertools.repeat(12))), "passed"),
    Case("one takes nearly the longest that can pass", https(shake_hands(delays=[23])), "passed"),
    Case("one never starts, but the next does", https(shake_hands(delays=[FOREVER])), "passed"),
    Case("none ever starts", https(never_greet), "failed", time_limit=30, takes_at_least=29),
    Case("none starts in a short time limit", https(never_greet), "failed", time_limit=3, takes_at_least=2),
    Case("the probe lacks its cipher", https(shake_hands(only_cipher="AES256-GCM-SHA384")), "inconclusive"),
    Case("it hangs up at once", https(hang_up()), "inconclusive"),
    Case("it resets at once", https(hang_up(reset=True)), "inconclusive"),
    Case("it resets in the handshake", https(hang_up(after=read_some, reset=True)), "inconclusive"),
    Case("it sends the alert access_denied", https(hang_up(after=read_some, last_words=ACCESS_DENIED_ALERT)), "inconclusive"),
    Case("it hangs up on the request", https(hang_up(after=read_request)), "failed"),
    Case("its certificate has expired", https(shake_hands(certificate="expired.pem")), "failed"),
])
