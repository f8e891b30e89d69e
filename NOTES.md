# Notes

## Questions about the spec
None is open. The owner has decided these:

- **May the check connect to the address that it looked up?** No, since package.stet would have to allow
  any host. So the HTTP client makes its own lookup for each call, which is an accepted limit of rule 15.
- **Should a notice say what's pending?** Yes, in the same words as `deadline`.
- **Which filing system?** The built-in check speaks a small HTTP API of its own, and a probe can run
  any other program that answers in the same way.
- **What is a remote probe?** A machine that runs the checks when it's asked, as over ssh, and says
  what happened. A probe that doesn't answer is no evidence against the court.
- **What if a probe can't look up or reach the court?** With no address or no route, it's
  inconclusive, so an outage of the court's own name servers or routes is unknown time. A connection
  that's refused or times out is a failure, and so is a certificate that's out of date, since those are
  ordinary outages. A probe's own firewall or wrong clock looks the same, which is an accepted limit
  of rule 6. A probe doesn't have to reach a second site before it counts.
- **Does unknown time count toward an extension?** Neither for nor against. If it could change the
  answer, the day is "undetermined", and the clerk decides by a ruling.
- **What if enough probes fail while enough others pass?** It's an outage, since the court's required
  number agree that there was one.
- **May a correction overrule the probes?** No, since that could break rules 2 and 3. `correct` works the
  day out again, under the court's corrected settings, and a ruling repeats the description in force.
- **Which moment does a slow check speak for?** The second in which the probe was asked, by the
  witness's clock. So a period can begin up to `probe_timeout` before any probe saw its state, which can
  tip a day that's near a threshold.
- **Should a probe have two checks under way?** No. While the court hangs, each check takes its whole
  time limit, so the checks after a failure come no faster than that.
- **Can the witness's clock be trusted?** Yes, and nobody confirms a jump. If it's set days ahead, even
  briefly, those days are issued early and each needs a correction.
- **Is a pause of up to three seconds downtime?** No, since a busy machine makes such pauses.
- **What if a day's latest file is lost with its copy?** That isn't noticed, which is an accepted limit
  of rule 5: the earlier text is back in force, or the day is issued afresh. No register is kept elsewhere.

## Rules that must always hold
1. Every second of a day is in exactly one state: working, unavailable or unknown.
2. No second is called unavailable unless the required number of different probes agree.
3. Time when the witness itself was down is always unknown.
4. A day is only said to qualify on confirmed outages, and is never ruled out on unknown time. That's
   its finding, which a clerk's ruling leaves "undetermined".
5. An issued statement changes only through a numbered correction, and the earlier text is kept.
6. A probe that is silent, broken or refused entry is never taken as evidence against the court.
7. A day is never issued or corrected from checks that couldn't be read, or under a mistaken
   `disregard` entry for it. A ruling works nothing out, so neither stops one.
8. A day that's held back never holds up another.
9. A deadline passes over a day exactly when its text in force allows it, or it has no statement and
   the court is closed. One that stops on an undecided or unissued day always says that it's pending,
   on a notice too.
10. Only a clerk's `rule` makes a ruling, and only on an undetermined day. It never changes a period,
    a figure or a finding.
11. A ruling counts only for the description that it was made on.
12. Each due date in a notice's run has exactly one line, and gets the same day as `deadline` gives for
    it alone.
13. Making a notice changes nothing in the court's folder.
14. Near a failure, no second is called working if the probes that didn't pass were enough to confirm
    an outage.
15. A probe that has no address for the court, is turned away in the handshake, or gives up early is
    never evidence against the court.

## Other rules
- The time around each change of state is unknown, and so is a failure that isn't repeated, if the
  required number of probes had it.
- For rule 14, the probes are those with a check within `max_gap` of the day, even a disregarded or
  retired one. One that's in court.json but has no such check isn't counted.
- Probes agree on an outage even if they failed at different steps.
- Probes are told apart by name alone, so two names for one machine count twice.
- The built-in check fails on a 5xx, a timeout, a connection that's refused, or dropped once the request
  is sent, an expired certificate, a response that it can't understand or a wrong receipt. Other trouble
  is inconclusive. A request is sent once the probe has written it, whether or not the court reads it.
- Lookups count toward the check's time limit, and one that takes over 10 s is inconclusive. So is a call
  that runs out of time unsent, unless the name server then answers within half a second, or within both
  twice its first time and half of the time that the call had.
- If the clock is set back, the time that it goes through twice is unknown, even if the probes saw the
  same both times. That's any second that two shifts cover, each from its first check to its last.
  Only checks within `max_gap` of the day are looked at, including a disregarded probe's.
- Only one watch may use a folder. It needs a restart for new probes or a new schedule, but reads the
  rest of court.json again before it issues a statement.
- If a check can't be saved, or its line is damaged, that probe's time around it is unknown. The
  watch logs it and goes on.
- Every day from `first_day` gets a statement, even if the witness never ran. It's due `max_gap` +
  `probe_timeout` + 60 seconds after the day ends.
- A day needs the file of checks for each UTC date that comes within `max_gap` of it. A watch tries a
  day that's held back again each minute, and logs it each time.
- A file of checks that's missing, or is a link to a missing file in the folder, counts as having no
  checks. Its time is unknown, and no day is held back for it.
- If a statement can't be saved, `issue` stops there, and so does that round of the watch.
- A probe that has been taken out of court.json still counts for the days when it ran.
- A mistaken `disregard` entry is only noticed when its day is worked out, so `issue` says nothing of
  one for a day that's issued or isn't due. The other refusals of `draft` and `correct` come first,
  except "already agrees". So does a failure to read the day's checks, since the name could be in them.
- A name in `disregard` that no probe could have, such as one with a space, is a mistaken entry like any
  other. A date there that isn't one still makes all of court.json bad.
- Where the clocks show a time twice, a threshold's hours are the wider reading. A time that they
  skip means the moment of the jump.
- A correction that would change nothing is refused, and so is one to a damaged statement, or to a day
  whose statement wouldn't be due yet under the corrected settings.
- Any change to a description makes its ruling lapse, even a new name for the court. A ruling that has
  lapsed doesn't come back if a later correction restores that description.
- A text with a ruling is damaged, whatever its digest, unless it's a correction that repeats the
  undetermined description before it.
- `rule` refuses a day that has no statement, isn't undetermined or wouldn't be due yet, but reports damage
  first. It refuses the ruling that's in force, even with another name or reason.
  Like `correct`, it accepts an issued day from before `first_day`, though `deadline`
  refuses to start there.
- No day would ever stop a deadline's walk if `open_on` is empty and no issued day stops it, or if it
  passes over 9999-12-31.
- When `deadline` fails, it prints nothing on standard output. It refuses a walk that no day would stop,
  and exits with 4 if it reaches a damaged day. A notice fails as its earliest failing due date would, and
  exits with 2 if `--through` isn't a date, or is before the first due date.
- `deadline` exits with 3 if it can't list the statements or their copies, or read a day that it reaches.
- A notice reads court.json and lists the statements once, so a text that's issued after that shows in
  none of its lines. A bad `--through` is reported before anything in the folder.
- A day whose statement or correction is lost is damaged until the file is put back. It's never issued
  again, and its earlier text doesn't come back into force.
- A statement is issued once it's in statements/. If a crash or an older release left it with no copy,
  the next `issue`, `correct` or `rule` makes one, as a watch does each minute.
- `list` still gives a statement from before `first_day`, but no hole there. A hole doesn't change its
  exit code, and a damaged day counts as issued.
