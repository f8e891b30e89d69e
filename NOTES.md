# Notes

## Rules that must always hold
1. Every second of a day is in exactly one state: working, unavailable or unknown.
2. No second is called unavailable unless the required number of different probes agree. Near a failure,
   none is called working if the probes that didn't pass were enough to confirm an outage.
3. Time when the witness itself was down is always unknown.
4. A day is only said to qualify on confirmed outages, and is never ruled out on unknown time.
5. An issued statement changes only through a numbered correction, and the earlier text is kept.
6. A probe is never taken as evidence against the court if it's silent or broken, has no address for the
   court, is refused entry or turned away in the handshake, or gives up early. README.md gives the accepted
   limits of rules 5 and 6.
7. A day is never issued or corrected from checks that couldn't be read, or under a mistaken `disregard`
   entry for it. A day that's held back for either never holds up another.
8. Only a clerk's `rule` makes a ruling, and only on an undetermined day. It never changes a period, a
   figure or a finding, and it counts only for the description that it was made on.
9. A deadline passes over a day exactly when its text in force allows it, or it has no statement and the
   court is closed. One that stops on an undecided or unissued day always says that it's pending, on a
   notice too.
10. Each due date in a notice's run has exactly one line, and gets the same day as `deadline` gives for it
    alone. Making a notice changes nothing in the court's folder.

## Other rules
### The built-in check
- It fails on a 5xx, a timeout, a connection that's refused, or dropped once the request is sent, a
  certificate that's out of date, a 2xx response that it can't understand or a wrong receipt. Other trouble
  is inconclusive. A request is sent once the probe has written it, whether or not the court reads it.
- A slow court only fails in the last second of the time limit.
- It looks up the court's address first, and again whenever a call times out unsent. If a lookup finds none,
  or takes over 10 s, the check is inconclusive, and its note says so.
- Lookups count toward the time limit, but the last may run past it. The name server then has to answer
  within half a second, or within both twice its first time and half of the time that the call had.

### The watch
- Only one watch may use a folder. It needs a restart for new probes or a new schedule, but reads the rest
  of court.json again before it issues a statement.
- A probe has one check under way at a time. A check is dated by the second in which the probe was asked,
  by the witness's clock.
- If a check can't be saved, the watch logs that and goes on. That probe's time around it is unknown.

### Working a day out
- A day goes by the checks within `max_gap` of it, so it needs the file for each UTC date that comes that close.
- Its probes are those that made such a check, even one that's disregarded or has been taken out of court.json.
  One that's in court.json but made none isn't counted.
- Probes are told apart by name alone, so two names for one machine count twice. They agree on an outage even
  if they failed at different steps.
- A shift covers the time from its first check to its last, including a disregarded probe's.
- A damaged line is left out and logged. A file of checks that's missing, or is a link to a missing file in
  the folder, has no checks. Neither holds a day back, even if every line is damaged.
- Where the clocks show a time twice, a threshold's hours are the wider reading. A time that they skip means
  the moment of the jump.
- A `disregard` entry is mistaken if its name isn't in `probes`, and none of the day's checks has exactly that
  name. That includes a name that no probe could have, such as one with a space. A date there that isn't one
  makes all of court.json bad.
- A mistaken entry is only noticed when its day is worked out, so `issue` says nothing of one for a day that's
  issued or isn't due. `draft` and `correct` exit with 2 for it. Their other refusals come first, except
  "already agrees", and so does a failure to read the day's checks, since the name could be in them.

### Issuing and listing
- Every day from `first_day` gets a statement, even if the witness never ran. It's due `max_gap` +
  `probe_timeout` + 60 seconds after the day ends.
- If days are held back, `issue` exits with 3 if any one's checks were unreadable, and otherwise with 2. A
  watch tries each again every minute, and logs it each time.
- If a statement can't be saved, `issue` stops there, and so does that round of the watch.
- A statement is issued once it's in statements/. If a crash or an older release left it with no copy, the
  next `issue`, `correct` or `rule` makes one, as a watch does each minute.
- A day whose statement or correction is lost is damaged until the file is put back. It's never issued again,
  and its earlier text doesn't come back into force.
- `list` shows the holes from `first_day` up to the latest issued day, and any statement from before
  `first_day`. A hole doesn't change its exit code, and a damaged day counts as issued.

### Corrections and rulings
- `correct` and `rule` report damage before any refusal. They refuse a day that has no statement, or wouldn't
  be due yet under today's settings, but accept an issued day from before `first_day`.
- `correct` refuses a correction that would change nothing. `rule` refuses the ruling that's in force, even
  with another name or reason.
- A ruling works nothing out, so neither unreadable checks nor a mistaken entry stops one.
- Any change to a description makes its ruling lapse, even a new name for the court. A ruling that has lapsed
  doesn't come back if a later correction restores that description.
- A text with a ruling is damaged, whatever its digest, unless it's a correction that repeats the undetermined
  description before it.

### Deadlines and notices
- `deadline` refuses a walk that no day would ever stop. That's one where `open_on` is empty and no issued day
  stops it, or one that passes over 9999-12-31.
- It exits with 4 if it reaches a damaged day, and with 3 if it can't list the statements or their copies, or
  read a day that it reaches. When it fails, it prints nothing on standard output.
- A notice's walks may go on past its last due date. If any would fail, the notice fails as the earliest would.
- If `--through` isn't a date, or is before the first due date, the notice exits with 2 before it reads the folder.
- A notice reads court.json and lists the statements once, so a text that's issued after that shows in none of
  its lines.
