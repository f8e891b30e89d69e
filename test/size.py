#!/usr/bin/env python3
"""Issues the busiest day that the settings allow for five probes, among years of missed days."""
import datetime, json, os, pathlib, subprocess, time


def timed(*arguments):
    began = time.monotonic()
    ran = subprocess.run([os.environ["PROGRAM"], *arguments], check=True, stdout=subprocess.PIPE, text=True)
    print(f"{arguments[0]}: {time.monotonic() - began:.1f} s")
    return ran.stdout


probes = [f"probe-{index}" for index in range(5)]
os.makedirs("court/checks")
today = datetime.datetime.now(datetime.timezone.utc).date()
busy_day = today - datetime.timedelta(days=10)
settings = {
    "name": "Test Court",
    "time_zone": "UTC",
    "first_day": str(today - datetime.timedelta(days=730)),
    "open_on": ["mon", "tue", "wed", "thu", "fri", "sat", "sun"],
    "thresholds": [{"seconds": 8 * 3600}],
    "probes": probes,
    "required_probes": 3,
}
pathlib.Path("court/court.json").write_text(json.dumps(settings))

# Every probe checks every second, and the court changes its state every three.
with open(f"court/checks/{busy_day}.jsonl", "w") as log:
    for second in range(86_400):
        at = f"{busy_day}T{second // 3600:02}:{second // 60 % 60:02}:{second % 60:02}Z"
        outcome = "passed" if second // 3 % 2 else "failed"
        for probe in probes:
            log.write(f'{{"at":"{at}","probe":"{probe}","outcome":"{outcome}","shift":"s","number":{second}}}\n')

totals = "In all: 8:00:00 working, 8:00:00 unavailable, 8:00:00 unknown.\n"
assert totals in timed("draft", "court", str(busy_day))
assert len(timed("issue", "court").splitlines()) in (729, 730)  # Yesterday may not be due yet.
assert totals in timed("show", "court", str(busy_day))

settings["thresholds"][0]["seconds"] += 1
pathlib.Path("court/court.json").write_text(json.dumps(settings))
assert f"{busy_day}  may qualify\n" in timed("list", "court")
timed("correct", "court", str(busy_day), "--by", "A. Clerk", "--reason", "It takes more than 8 hours")
assert f"{busy_day}  undetermined (correction 1)\n" in timed("list", "court")

ruled = f"{busy_day}  undetermined, extension granted (correction 2)\n"
assert timed("rule", "court", str(busy_day), "--extension", "granted", "--by", "A. Clerk", "--reason", "A notice") == ruled

# If the court is never open, a walk from the earliest first day goes on until the first statement.
issued_from = datetime.date.fromisoformat(settings["first_day"])
pathlib.Path("court/court.json").write_text(json.dumps({**settings, "first_day": "1970-01-01", "open_on": []}))
*days, supported = timed("deadline", "court", "1970-01-01").splitlines()
assert len(days) == (issued_from - datetime.date(1970, 1, 1)).days + 1
assert supported == f"Deadline supported: {issued_from:%A %F}, pending a ruling"
assert timed("deadline", "court", str(busy_day)).startswith(ruled)

# Every due date before the first statement moves to it, and none may cost a long walk of its own.
moved = [f"{day[:10]}  moves to {issued_from:%A %F}, pending a ruling" for day in days[:-1]]
notice = timed("deadline", "court", "1970-01-01", "--through", str(issued_from))
assert notice.splitlines() == [*moved, f"{issued_from}  unchanged, pending a ruling"]

# The longest notice of all, at a court that's always open, has a walk for almost every line.
pathlib.Path("court/court.json").write_text(json.dumps({**settings, "first_day": "1970-01-01"}))
notice = timed("deadline", "court", "1970-01-01", "--through", "9999-12-31")
assert notice.count("\n") == (datetime.date.max - datetime.date(1970, 1, 1)).days + 1
assert notice.count("moves to") == 1 and f"{busy_day}  moves to " in notice
assert notice.endswith("9999-12-31  unchanged, pending its statement\n")
