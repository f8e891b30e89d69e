# Reviews

## 2027-01-08, of 597d5f0
One bug. I tried these on the built program:

- **The check:** about 50 kinds of response, refusal, TLS and name lookup, against a local court.
- **The watch:** 100 probes with hanging and broken ones among them, a kill and restart, a second watch,
  57 years of statements to catch up on, and 14 of the busiest days held back.
- **Days:** each kind of clock change from 2005 to 2024 in 553 zones, against an independent calendar.
  Every threshold's hours agreed.
- **Files:** ones that were cut short, doubled, garbled, stray, linked or replaced while in use.
- **Rulings and notices:** odd names and reasons, the edges of `--through`, 8 runs of `issue` at once,
  and 60 rulings at once while notices were made.

I didn't try moving the machine's clock, an expired certificate or a full disk.

### Bug: a silent name server counts as an outage of the court
**Input.** Run `witness check`, with its default time limit and `COURT_URL=https://court.example`, on a
probe whose name server takes each query and never answers. To see it without changing the machine, bind
a UDP socket that never replies to 127.0.0.61:53, and send the check's queries there:

```sh
COURT_URL=https://court.example COURT_USER=u COURT_PASSWORD=pw strace -f -o /dev/null \
  -e trace=connect --inject=connect:poke_enter=@arg2=020000357f00003d tmp/main check
```

**The right answer** is `inconclusive`, since the probe had no address and sent the court nothing. The
owner decided in NOTES.md that "with no address or no route, it's inconclusive, so an outage of the
court's own name servers or routes is unknown time". See rule 6 too. A name server that answers with
SERVFAIL or NXDOMAIN does give `inconclusive`.

**What it did.** After 60 s and 12 unanswered queries, it printed
`{"outcome":"failed","step":"sign_in","note":"not sent, because its timeout, … ran out first"}`.
I then ran a watch for 200 s with three such probes, `required_probes` 2 and the threshold
`{"seconds": 120}`. `draft` gave 0:02:02 `unavailable` and `Finding: may qualify`, though no court was
ever contacted. Nothing in the statement or the log points to the lookup.

### For the owner to decide
Each of these follows README.md or NOTES.md, but could hurt a user. I saw each one happen.

1. **One silent probe can get a day ruled out.** Take four probes, `required_probes` 2, and a threshold of
   ten minutes on end. Two probes fail from 23:10 to 23:25 while two pass, so the day may qualify. If just
   one of those failures is inconclusive instead, 23:16 to 23:18 is called `working`, and the day is
   `does not qualify`, "even if all the unknown time was an outage". The clerk can't rule on it. Such an
   outage has no unknown time at its edges either, though NOTES.md says that each change of state does.
   It takes at least twice as many probes as are required. Should that time be unknown?
2. **Missing checks can undo a confirmed outage.** After a day's files of checks were compressed to
   `.jsonl.gz`, `correct` replaced `may qualify` with `undetermined`, with no warning, and the deadline
   moved back a day. And if a file is there but none of its lines can be read, `issue` logs that, issues
   the day as undetermined, and exits with 0. Should these be refused, or held back?
3. **A ruling can go against the checks.** A day was issued as undetermined while its checks were missing.
   Once they were back, `draft` said `may qualify`, but `rule --extension denied` was accepted, and the
   deadline was given as final. Should `rule` warn that the description is out of date?
4. **A final deadline can fall on a holiday.** If an issued `does not qualify` day is added to `holidays`,
   as after an emergency closure, a notice still says `moves to` that day, with no remark, until someone
   corrects it. Should it say that the calendar has changed?
5. **A working court can fail the check.** That happens if it refuses the probes' password by a 200 with
   `{"error": …}`, or if it ends an HTTPS response by closing the connection with no length and no TLS
   closing alert, which curl accepts. All the probes would agree on either. A 511, which comes from the
   probe's own network, is a failure too.
6. **A reversed ruling can come back.** With the latest correction gone from both folders, `deadline` went
   by `extension granted` again, where the clerk had since denied it. NOTES.md accepts this limit.
7. **Two watches can share a folder that was restored while one ran.** The second isn't refused, and all
   the time that they share is unknown, with nothing in the log.
8. **A threshold of 86,400 seconds can't be met on a 23-hour day.** A court that was down for all of
   2026-03-08 in New York got `does not qualify`.
