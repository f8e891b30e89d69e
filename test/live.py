#!/usr/bin/env python3
"""Runs the built witness and real probe processes against a small court, through an outage and a pause."""
import datetime, hashlib, json, os, pathlib, re, signal, subprocess, sys, time

sys.dont_write_bytecode = True
from fake_court import PASSWORD, FakeCourt

PROGRAM = os.environ["PROGRAM"]
court = FakeCourt(keeps_alive=False)

# The court's clock is set near noon, so that the test never crosses its midnight.
hours_ahead = 12 - datetime.datetime.now(datetime.timezone.utc).hour
local = datetime.timezone(datetime.timedelta(hours=hours_ahead))
midnight = datetime.datetime.now(local).replace(hour=0, minute=0, second=0, microsecond=0)
yesterday = str(midnight.date() - datetime.timedelta(days=1))

os.mkdir("court")
pathlib.Path("court/court.json").write_text(json.dumps({
    "name": "Test Court",
    "time_zone": f"Etc/GMT{-hours_ahead:+d}",
    "first_day": yesterday,
    "open_on": ["mon", "tue", "wed", "thu", "fri", "sat", "sun"],
    "thresholds": [{"seconds": 2}],
    "probes": ["plain", "lingering", "unreachable"],
    "required_probes": 2,
    "timing": {"check_every": 2, "after_failure_every": 1, "probe_timeout": 20, "max_gap": 30},
}))

# The lingering probe leaves a process behind that holds its streams open, as ssh can.
pathlib.Path("reach").write_text(f"""#!/bin/sh
[ "$1" = unreachable ] && echo 'no route to host' >&2 && exit 255
[ "$1" = lingering ] && sleep 3 &
COURT_URL=http://127.0.0.1:{court.server_port} COURT_USER=u COURT_PASSWORD={PASSWORD} exec '{PROGRAM}' check
""")
os.chmod("reach", 0o755)


def output_of(*arguments):
    return subprocess.run([PROGRAM, *arguments], check=True, stdout=subprocess.PIPE, text=True).stdout


def periods(state):
    """Returns the start and end of each of today's periods in this state, in Unix time."""
    def moment(clock):
        hour, minute, second = map(int, clock.split(":"))
        return midnight.replace(hour=hour, minute=minute, second=second).timestamp()

    rows = re.findall(rf"^(\S+) \S+  (\d\S+) .* {state}$", output_of("draft", "court"), re.MULTILINE)
    return [(moment(start), moment(end)) for start, end in rows]


def wait_until_seen(state, since):
    deadline = time.monotonic() + 30
    while not any(end - max(start, since) >= 2 for start, end in periods(state)):
        assert time.monotonic() < deadline, output_of("draft", "court")
        time.sleep(0.5)


witness = subprocess.Popen([PROGRAM, "watch", "court", "--via", "./reach"])
try:
    wait_until_seen("working", time.time())
    assert periods("unavailable") == []

    court.is_down = True
    wait_until_seen("unavailable", time.time())

    witness.send_signal(signal.SIGSTOP)
    paused = time.time()
    time.sleep(5)
    resumed = time.time()
    witness.send_signal(signal.SIGCONT)
    wait_until_seen("unavailable", resumed)

    court.is_down = False
    recovered = time.time()
    wait_until_seen("working", recovered)

    witness.terminate()
    assert witness.wait(15) == -signal.SIGTERM
finally:
    witness.kill()

assert all(end <= paused or resumed <= start for start, end in periods("unavailable"))
assert all(end <= recovered for _, end in periods("unavailable"))
assert "Finding: may qualify\n" in output_of("draft", "court")
assert output_of("list", "court") == f"{yesterday}  undetermined\n"

*above, last = output_of("show", "court", yesterday).splitlines(keepends=True)
assert last.split()[-1] == hashlib.sha256("".join(above).encode()).hexdigest()
print(output_of("draft", "court"))
