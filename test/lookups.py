#!/usr/bin/env python3
"""Runs the built check with its real resolver, against name servers that are silent or slow.

strace points each of the check's sockets at one port on the loopback address. A name server has that
port for UDP, and a court has it for TCP.
"""
import concurrent.futures, os, shutil, socket, subprocess, sys, threading, time

sys.dont_write_bytecode = True
from fake_court import FakeCourt, check, make_certificates, shake_hands


def answer_to(query):
    """Gives the loopback address for any name, and no IPv6 address."""
    question = query[12:query.index(0, 12) + 5]
    is_for_ipv4 = question[-4:-2] == b"\0\1"
    record = bytes.fromhex("c00c 0001 0001 00000000 0004 7f000001") if is_for_ipv4 else b""
    return query[:2] + bytes.fromhex(f"8180 0001 {is_for_ipv4:04x} 0000 0000") + question + record


def serve_names(port, answers, delay):
    """Answers this many queries, each after the delay, and is then silent."""
    server = socket.socket(socket.AF_INET, socket.SOCK_DGRAM)
    server.bind(("127.0.0.1", port))

    def run():
        for _ in range(answers):
            query, sender = server.recvfrom(512)
            threading.Timer(delay, server.sendto, (answer_to(query), sender)).start()
        while True:
            server.recvfrom(512)

    threading.Thread(target=run, daemon=True).start()


def expect(outcome, greet, time_limit, answers=999, delay=0):
    port = FakeCourt(greet).server_port
    serve_names(port, answers, delay)
    all_serving.wait()  # A check's own socket could otherwise take a name server's port.
    redirect = f"strace -f -o /dev/null -e trace=connect --inject=connect:poke_enter=@arg2=0200{port:04x}7f000001"
    answer, seconds = check("https://court.example", time_limit, redirect.split())
    case = (time_limit, answers, delay, answer, seconds)
    assert answer["outcome"] == outcome, case
    assert ("lookup" in answer.get("note", "")) == (outcome == "inconclusive"), case


def never_greet(_):
    time.sleep(999)


def never_respond(connection):
    never_greet(shake_hands()(connection))


if not shutil.which("strace") or subprocess.run(["strace", "-o", "/dev/null", "true"]).returncode != 0:
    open(os.environ["SKIP_FILE"], "w").write("strace can't be run here")
    sys.exit()

make_certificates()
cases = [
    ("inconclusive", shake_hands(), 60, 0),
    ("inconclusive", shake_hands(), 1, 0),
    *[("inconclusive", shake_hands(), 5, answers) for answers in (1, 2, 3, 4)],
    ("passed", shake_hands(), 60),
    ("failed", never_respond, 5),
    ("failed", never_greet, 5),
    ("failed", never_greet, 15, 999, 1),
]
all_serving = threading.Barrier(len(cases), timeout=60)
with concurrent.futures.ThreadPoolExecutor(len(cases)) as pool:
    list(pool.map(lambda case: expect(*case), cases))
