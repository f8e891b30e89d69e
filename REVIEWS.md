# Reviews
The three bugs below have since been fixed, and so have points 1 and 10. The owner accepts the other points
as limits.

## 2027-01-08, of 597d5f0
One bug. I tried these on the built program:

- **The check:** about 50 kinds of response, refusal, TLS and name lookup, against a local court.
- **The watch:** 100 probes with hanging and broken ones among them, a kill and restart, a second watch,
  57 years of statements to catch up on, and 14 of the busiest days held back.
- **Days:** each kind of clock change from 2005 to 2024 in 553 zones, against an independent calendar.
  Every threshold's hours agreed.
- **Files:** ones that were cut short, doubled, garbled, stray, linked or replaced while in use.
- **Rulings and notices:** odd names and reasons, the edges of `--through`, 8 runs of `issue` at once,
  and 60 rulings at once while notices were made.

I didn't try moving the machine's clock, an expired certificate or a full disk.

### Bug: a silent name server counts as an outage of the court
**Input.** Run `witness check`, with its default time limit and `COURT_URL=https://court.example`, on a
probe whose name server takes each query and never answers. To see it without changing the machine, bind
a UDP socket that never replies to 127.0.0.61:53, and send the check's queries there:

```sh
COURT_URL=https://court.example COURT_USER=u COURT_PASSWORD=pw strace -f -o /dev/null \
  -e trace=connect --inject=connect:poke_enter=@arg2=020000357f00003d tmp/main check
```

**The right answer** is `inconclusive`, since the probe had no address and sent the court nothing. The
owner decided in NOTES.md that "with no address or no route, it's inconclusive, so an outage of the
court's own name servers or routes is unknown time". See rule 6 too. A name server that answers with
SERVFAIL or NXDOMAIN does give `inconclusive`.

**What it did.** After 60 s and 12 unanswered queries, it printed
`{"outcome":"failed","step":"sign_in","note":"not sent, because its timeout, … ran out first"}`.
I then ran a watch for 200 s with three such probes, `required_probes` 2 and the threshold
`{"seconds": 120}`. `draft` gave 0:02:02 `unavailable` and `Finding: may qualify`, though no court was
ever contacted. Nothing in the statement or the log points to the lookup.

### For the owner to decide
Each of these follows README.md or NOTES.md, but could hurt a user. I saw each one happen.

1. **One silent probe can get a day ruled out.** Take four probes, `required_probes` 2, and a threshold of
   ten minutes on end. Two probes fail from 23:10 to 23:25 while two pass, so the day may qualify. If just
   one of those failures is inconclusive instead, 23:16 to 23:18 is called `working`, and the day is
   `does not qualify`, "even if all the unknown time was an outage". The clerk can't rule on it. Such an
   outage has no unknown time at its edges either, though NOTES.md says that each change of state does.
   It takes at least twice as many probes as are required. Should that time be unknown?
2. **Missing checks can undo a confirmed outage.** After a day's files of checks were compressed to
   `.jsonl.gz`, `correct` replaced `may qualify` with `undetermined`, with no warning, and the deadline
   moved back a day. And if a file is there but none of its lines can be read, `issue` logs that, issues
   the day as undetermined, and exits with 0. Should these be refused, or held back?
3. **A ruling can go against the checks.** A day was issued as undetermined while its checks were missing.
   Once they were back, `draft` said `may qualify`, but `rule --extension denied` was accepted, and the
   deadline was given as final. Should `rule` warn that the description is out of date?
4. **A final deadline can fall on a holiday.** If an issued `does not qualify` day is added to `holidays`,
   as after an emergency closure, a notice still says `moves to` that day, with no remark, until someone
   corrects it. Should it say that the calendar has changed?
5. **A working court can fail the check.** That happens if it refuses the probes' password by a 200 with
   `{"error": …}`, or if it ends an HTTPS response by closing the connection with no length and no TLS
   closing alert, which curl accepts. All the probes would agree on either. A 511, which comes from the
   probe's own network, is a failure too.
6. **A reversed ruling can come back.** With the latest correction gone from both folders, `deadline` went
   by `extension granted` again, where the clerk had since denied it. NOTES.md accepts this limit.
7. **Two watches can share a folder that was restored while one ran.** The second isn't refused, and all
   the time that they share is unknown, with nothing in the log.
8. **A threshold of 86,400 seconds can't be met on a 23-hour day.** A court that was down for all of
   2026-03-08 in New York got `does not qualify`.

## 2027-01-08, of acd41ea
Two more bugs, both in the check over HTTPS. The one above is still open. I looked where that review didn't:

- **The clock,** as the watch alone saw it: set back by 0.4 s to an hour, and over midnight, set ahead by
  1.5 s to six days, and starting in 1970. Also 27 hours at 200 times the speed, in 5 MB with no leak of files.
- **A full disk:** 144 runs of `issue`, `correct` and `rule` with writes, syncs or renames set to fail or kill,
  each then repeated. Also a watch whose log and record couldn't grow, and a full standard output.
- **The check:** expired, future and untrusted certificates, client certificates, ciphers, TLS alerts, a delay
  at each stage of a call, too few descriptors, odd URLs and passwords, and a release without its TLS helper.
- **The rest:** 25 odd `--via` programs, 17 odd `court.json` files, `nohup`, and one court's folder in another's.

I didn't try real ssh, a network file system, or a folder that several users share.

**To see either bug,** copy test/connections.py to court.py, change `http://` to `https://`, and add this to
its `Court`, with the bug's line in place of `pass`. With `pass`, the check passes.

```python
    def setup(self):
        import ssl, time
        tls = ssl.SSLContext(ssl.PROTOCOL_TLS_SERVER)
        tls.load_cert_chain("cert.pem", "key.pem")
        pass
        self.request = tls.wrap_socket(self.request, server_side=True)
        super().setup()
```
```sh
openssl req -x509 -newkey rsa:2048 -nodes -keyout key.pem -out cert.pem -subj /CN=court \
  -addext subjectAltName=IP:127.0.0.1 -addext basicConstraints=CA:FALSE
SSL_CERT_FILE=$PWD/cert.pem PROGRAM=tmp/main python3 court.py
```

### Bug 1: a busy court is called down after 10 s of the check's 60
**Input.** A working court that takes 12 s to get to each new connection: `time.sleep(12)`.

**The right answer** is `passed`. README.md gives the calls 60 s (`--time-limit`), and names no other limit.
curl signed in, uploaded and got the right receipt in 36 s. The check also passes in 36 s if the same delay
comes just after the handshake.

**What it did.** After 10.0 s it printed `{"outcome":"failed","step":"sign_in","note":"not sent, because its
timeout, … ran out first"}`, even with `--time-limit 5m`. I ran a watch for 150 s with three probes,
`required_probes` 2 and the threshold `{"seconds": 120}`. `draft` gave 0:02:12 `unavailable` and
`Finding: may qualify`, and curl's filing was made during that outage.

### Bug 2: a working court is called down if the probe lacks its cipher
**Input.** A working court with older TLS settings:
`tls.maximum_version = ssl.TLSVersion.TLSv1_2; tls.set_ciphers("AES256-GCM-SHA384")`. It's the same with only
`ECDHE-RSA-AES128-SHA` or `ECDHE-RSA-AES256-SHA384`, or only the curve `secp521r1`. curl is served by all four.

**The right answer** is `inconclusive`, if it can't be `passed`. The court answered, and turned the probe away
for what the probe lacks. Rule 6 says that one that's "refused entry is never taken as evidence against the
court". A refusal of the probe's TLS version, or for want of a client certificate, does give `inconclusive`.
I don't take this for NOTES.md's "connection that's refused or dropped", which is meant for ordinary outages.

**What it did.** It printed `{"outcome":"failed","step":"sign_in","note":"not sent, because the peer closed
the connection first or rejected the TLS handshake. …"}`, as it also does for the TLS alert `access_denied`.
A watch like bug 1's gave 0:02:20 `unavailable` and `Finding: may qualify`.

### For the owner to decide
I saw each of these too. They're numbered on from the list above.

9. **A lower `max_gap` reaches back to days that were checked more slowly.** A court went from `check_every`
   300 and `max_gap` 900 to the defaults. Correcting the court's name on an earlier day then made all 24 hours
   unknown, and its final deadline pending, with no warning. Days that aren't yet issued lose their confirmed
   outages in the same way. Should a day keep the timing that it was checked under?
10. **`"time_zone": "EST"` is accepted, and is an hour out all summer.** An outage in New York from 23:10 to
    23:40 on 2026-07-07 got `does not qualify` under README.md's thresholds. With `America/New_York`, it may
    qualify. Should such names be refused?
11. **A check of your own can lose its failures.** `"outcome": "failed"` counts as inconclusive with a step of its
    own such as `payment`, with `sign-in` as statements spell it, or with a note that's `null`, a number or not
    UTF-8. Its passes can still count, so nothing would show until an outage. Should the outcome be enough?
12. **Another court's statement passes for this one's** if it's put in both folders, as from the wrong backup.
    `deadline` gave a day that may qualify as final, and it doesn't print the court's name. README.md accepts this.
