#!/usr/bin/env python3
"""Runs the built check against courts that hang up or shake hands badly, with real TCP and TLS."""
import concurrent.futures, socket, struct, sys

sys.dont_write_bytecode = True
from fake_court import FakeCourt, check, make_certificates, shake_hands


def hang_up(after=lambda connection: connection, last_words=b"", reset=False):
    """Returns a greeting that ends the connection, once `after` is done with it."""
    def greet(accepted):
        connection = after(accepted)
        connection.sendall(last_words)
        connection.setsockopt(socket.SOL_SOCKET, socket.SO_LINGER, struct.pack("ii", reset, 0))
        connection.close()
        raise ConnectionAbortedError

    return greet


def read_some(connection):
    connection.recv(65536)
    return connection


def https(greet):
    return f"https://127.0.0.1:{FakeCourt(greet).server_port}"


def expect(what, url, outcome, time_limit=60, at_least=0):
    answer, seconds = check(url, time_limit)
    assert answer["outcome"] == outcome and seconds >= at_least, (what, answer, seconds)


make_certificates()
cases = [
    ("it closes idle connections", f"http://127.0.0.1:{FakeCourt().server_port}", "passed"),
    ("each handshake takes 12 s", https(shake_hands([12] * 3)), "passed"),
    ("one takes nearly the longest that can pass", https(shake_hands([23])), "passed"),
    ("one never starts, but the next does", https(shake_hands([999])), "passed"),
    ("none ever starts", https(shake_hands([999] * 9)), "failed", 30, 29),
    ("none starts in a short time limit", https(shake_hands([999] * 9)), "failed", 3, 2),
    ("the probe lacks its cipher", https(shake_hands(only_cipher="AES256-GCM-SHA384")), "inconclusive"),
    ("it hangs up at once", https(hang_up()), "inconclusive"),
    ("it resets at once", https(hang_up(reset=True)), "inconclusive"),
    ("it resets in the handshake", https(hang_up(read_some, reset=True)), "inconclusive"),
    ("it sends the alert access_denied", https(hang_up(read_some, bytes.fromhex("15030300020231"))), "inconclusive"),
    ("it hangs up on the request", https(hang_up(lambda connection: read_some(shake_hands()(connection)))), "failed"),
    ("its certificate has expired", https(shake_hands(certificate="expired.pem")), "failed"),
]
with concurrent.futures.ThreadPoolExecutor(len(cases)) as pool:
    list(pool.map(lambda case: expect(*case), cases))
