# Notes

## Open questions about the spec
- **Which filing system?** The spec names none, so the built-in check speaks a small HTTP API of its
  own, and a probe can run any other program that answers in the same way.
- **What is a remote probe?** Taken to be a machine that runs the checks when it's asked, as over
  ssh, and says what happened. A probe that doesn't answer is no evidence against the court.
- **Does unknown time count toward an extension?** Taken as neither for nor against. If it could
  change the answer, the day is "undetermined", and the clerk decides.
- **What if enough probes fail while enough others pass?** Taken as an outage, since the court's
  required number agree that there was one.
- **May a correction overrule the probes?** Taken as no, since that could break rules 2 and 3. It
  works the day out again, under the court's corrected settings.

## Rules that must always hold
1. Every second of a day is in exactly one state: working, unavailable or unknown.
2. No second is called unavailable unless the required number of different probes agree.
3. Time when the witness itself was down is always unknown.
4. A day is only said to qualify on confirmed outages, and is never ruled out on unknown time.
5. An issued statement changes only through a numbered correction, and the earlier text is kept.
6. A probe that is silent, broken or refused entry is never taken as evidence against the court.
