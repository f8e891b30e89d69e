#!/usr/bin/env python3
"""Runs the built check with its real resolver, against name servers that are silent or slow.

strace points each of the check's sockets at one port on the loopback address. A name server has that
port for UDP, and a court has it for TCP.
"""
import dataclasses, os, shutil, socket, subprocess, sys, threading, typing

sys.dont_write_bytecode = True
from fake_court import FakeCourt, check, make_certificates, never_greet, shake_hands, try_side_by_side


def answer_to(query):
    """Gives the loopback address for any name, and no IPv6 address."""
    question = query[12:query.index(0, 12) + 5]
    is_for_ipv4 = question[-4:-2] == b"\0\1"
    record = bytes.fromhex("c00c 0001 0001 00000000 0004 7f000001") if is_for_ipv4 else b""
    return query[:2] + bytes.fromhex(f"8180 0001 {is_for_ipv4:04x} 0000 0000") + question + record


def serve_names(port, answers, delay):
    """Answers this many queries, each after the delay, and is then silent."""
    server = socket.socket(socket.AF_INET, socket.SOCK_DGRAM)
    server.bind(("127.0.0.1", port))

    def run():
        for _ in range(answers):
            query, sender = server.recvfrom(512)
            threading.Timer(delay, server.sendto, (answer_to(query), sender)).start()
        while True:
            server.recvfrom(512)

    threading.Thread(target=run, daemon=True).start()


@dataclasses.dataclass
class Case:
    what: str
    greet: typing.Callable
    outcome: str
    time_limit: int
    queries_answered: int = sys.maxsize
    answer_delay: int = 0


def try_case(case):
    port = FakeCourt(case.greet).server_port
    serve_names(port, case.queries_answered, case.answer_delay)
    all_serving.wait()  # A check's own socket could otherwise take a name server's port.
    redirect = f"strace -f -o /dev/null -e trace=connect --inject=connect:poke_enter=@arg2=0200{port:04x}7f000001"
    answer, seconds = check("https://court.example", case.time_limit, redirect.split())
    details = (case.what, answer, seconds)
    assert answer["outcome"] == case.outcome, details
    assert ("lookup" in answer.get("note", "")) == (case.outcome == "inconclusive"), details


def never_respond(connection):
    never_greet(shake_hands()(connection))


if not shutil.which("strace") or subprocess.run(["strace", "-o", "/dev/null", "true"]).returncode != 0:
    open(os.environ["SKIP_FILE"], "w").write("strace can't be run here")
    sys.exit()

make_certificates()
cases = [
    Case("the name server is silent", shake_hands(), "inconclusive", time_limit=60, queries_answered=0),
    Case("the name server is silent for a short time limit", shake_hands(), "inconclusive", time_limit=1, queries_answered=0),
    *[
        Case(f"the name server falls silent after query {count}", shake_hands(), "inconclusive", time_limit=5, queries_answered=count)
        for count in (1, 2, 3, 4)
    ],
    Case("all is well", shake_hands(), "passed", time_limit=60),
    Case("the court never responds", never_respond, "failed", time_limit=5),
    Case("the court never shakes hands", never_greet, "failed", time_limit=5),
    Case("the court never shakes hands, and the name server is slow", never_greet, "failed", time_limit=15, answer_delay=1),
]
all_serving = threading.Barrier(len(cases), timeout=60)
try_side_by_side(try_case, cases)
