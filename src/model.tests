// Compares what a statement prints with a plain model, for generated courts and records. The model
// is written from the rules in README.md and NOTES.md, and must share no code with the witness.
import random
import ./court { ClockTime, Court, FaultyProbe, Threshold, Timing }
import ./evidence { Check, Outcome }
import ./samples { date_of, example_court, moment_of }
import ./statement

// The probes check on the minute. Minute 0 is 23:40 on Friday, and the record goes on past
// midnight.
const first_minute = 23 * 60 + 40
const first_second = 60 * first_minute
const midnight = 20
const recorded_minutes = 24

// What became of one probe's turn in one minute.
type Turn = skipped | lost | saved(Outcome)

data Minute { shift: Int, turns: List<Turn> }

// The court goes up and down, and the probes mostly notice.
fn draw_minutes(edit rng: random.Rng) -> List<Minute> {
  var minutes = List<Minute>(), shift = 0, is_down = rng.below(2) == 0
  probe_count = 3 + rng.below(2)
  for _ in 0..recorded_minutes {
    if rng.below(12) == 0 { shift += 1 }
    if rng.below(6) == 0 { is_down = not is_down }
    var turns = List<Turn>()
    for _ in 0..probe_count {
      turns.push(match rng.below(16) {
        0..=3 => :skipped
        4 => :lost
        5 => :saved(:inconclusive)
        6 => :saved(if is_down { :passed } else { :failed })
        else => :saved(if is_down { :failed } else { :passed })
      })
    }

    minutes.push(Minute { shift, turns })
  }

  minutes
}

fn draw_threshold(edit rng: random.Rng) -> Threshold {
  Threshold {
    from: ClockTime { minutes: first_minute + rng.below(8) },
    until: ClockTime { minutes: first_minute + midnight - rng.below(3) },
    seconds: 60 * (1 + rng.below(10)) + rng.below(2),
    continuous: rng.below(2) == 0,
  }
}

// Half of these are for the next day, and so change nothing.
fn draw_faulty_probe(edit rng: random.Rng) -> FaultyProbe {
  FaultyProbe { probe: "p{rng.below(3)}", date: date_of("2027-02-{26 + rng.below(2)}") }
}

fn checks_of(minutes: [Minute]) -> List<Check> {
  var checks = List<Check>()
  for index, minute in minutes {
    at = moment_of("2027-02-26T23:40:00-05:00") + 1m * index
    for probe, turn in minute.turns {
      :saved(outcome) = turn else continue
      number = minutes[..index].count(each => each.turns[probe] is not :skipped)
      checks.push(Check { at, probe: "p{probe}", outcome, shift: "{minute.shift}", number })
    }
  }

  checks
}

fn speaks(minutes: [Minute], probe: Int, outcome: Outcome, max_gap: Int, now: Int) -> Bool {
  taken = List
    .filled_by(minutes.size, index => index)
    .filter(index => minutes[index].turns[probe] is not :skipped)
  earlier = taken.last_where(index => index <= now) else return false
  later = taken.first_where(index => index > now) else return false
  minutes[earlier].turns[probe] == :saved(outcome)
    and minutes[later].turns[probe] == :saved(outcome)
    and minutes[earlier].shift == minutes[later].shift
    and (later - earlier) * 60 <= max_gap
}

// Returns the state of each second from 23:40 to midnight.
fn late_states(minutes: [Minute], checks: [Check], settings: Court) -> List<Text> {
  (required, max_gap) = (settings.required_probes, settings.timing.max_gap)
  faulty = settings.disregard.filter(entry => entry.date.day == 26).map(entry => entry.probe)
  probes = [0, 1, 2, 3].filter(probe => checks.any(check => check.probe == "p{probe}"))
  trusted = probes.filter(probe => not faulty.has("p{probe}"))
  failures = checks
    .filter(check => check.outcome is :failed and not faulty.has(check.probe))
    .map(check => second_of(check) - first_second)

  var states = List<Text>()
  for now in 0..midnight {
    failing = trusted.count(probe => speaks(minutes, probe, :failed, max_gap, now))
    passing = trusted.count(probe => speaks(minutes, probe, :passed, max_gap, now))
    for second in 60 * now..60 * (now + 1) {
      is_in_doubt = probes.size - passing >= required
        and failures.any(failure => (failure - second).abs() <= max_gap)
      is_working = passing >= required and not is_in_doubt
      states.push(
        if failing >= required { "unavailable" } else if is_working { "working" } else { "unknown" }
      )
    }
  }

  states
}

// Counts from the start of Friday.
fn second_of(check: Check) -> Int {
  (check.at - moment_of("2027-02-26T00:00:00-05:00")).seconds()
}

// Returns the seconds that count toward the threshold, if the states in `lost` count.
fn figure(late: [Text], threshold: Threshold, lost: [Str]) -> Int {
  (from, until) = (60 * threshold.from.minutes, 60 * threshold.until.minutes)
  stretches = late[from - first_second..until - first_second]
    .map(state => if lost.has(state) { "x" } else { " " })
    .join("")
    .words()
    .map(stretch => stretch.size)
  if threshold.continuous { stretches.max() else 0 } else { stretches.sum() }
}

fn seconds_in(printed: Str) -> Int {
  [hours, minutes, seconds] =
    printed.split(':').map(part => part.to_int() else panic("a number")) else panic("it's H:MM:SS")
  (hours * 60 + minutes) * 60 + seconds
}

// Reads the state of each second from 23:40. The periods have to follow on from each other, and
// all the time before that has to be unknown.
fn printed_late_states(text: Str) -> List<Text> {
  var late = List<Text>(), reached = 0
  for line in text.lines().filter(line => line.contains(" EST  ")) {
    [from, _, until, .., length, state] = line.words().list() else panic("it's a period")
    expect seconds_in(from) == reached and (reached >= first_second or state == "unknown")
    reached += seconds_in(length)
    expect reached == if until == "end" { 86_400 } else { seconds_in(until) }
    if reached > first_second { late.grow_to(reached - first_second, state) }
  }

  late
}

// Reads each threshold's Needs, Confirmed and With unknown.
fn printed_figures(text: Str) -> List<List<Int>> {
  text.lines()
    .filter(line => line.get(2) == ':' and line.contains(" to "))
    .map(line => line.words().list().last_items(3).map(each => seconds_in(each)))
}

test "a statement's periods, figures and finding agree with a plain model" (seed: u64) {
  var rng = random.new(seed)
  minutes = draw_minutes(edit rng)
  settings = Court {
    ..example_court(),
    required_probes: 1 + rng.below(3),
    timing: Timing { max_gap: 120 + 60 * rng.below(3) - rng.below(2) },
    thresholds: [draw_threshold(edit rng), draw_threshold(edit rng)],
    disregard: List.filled_by(rng.below(3), _ => draw_faulty_probe(edit rng)),
  }

  var checks =
    checks_of(minutes).filter(check => second_of(check) <= 86_400 + settings.timing.max_gap)
  rng.shuffle(edit checks)
  text = statement.describe(settings, date_of("2027-02-26"), checks)

  late = late_states(minutes, checks, settings)
  expect printed_late_states(text) == late

  figures: List<List<Int>> = settings.thresholds.map(threshold => [
    threshold.seconds,
    figure(late, threshold, ["unavailable"]),
    figure(late, threshold, ["unavailable", "unknown"]),
  ])
  expect printed_figures(text) == figures

  if figures.any(row => row[1] >= row[0]) {
    expect text.contains("Finding: may qualify\nConfirmed outages met a threshold")
  } else if figures.any(row => row[2] >= row[0]) {
    expect text.contains("Finding: undetermined\nNo threshold was confirmed")
  } else {
    expect text.contains("Finding: does not qualify\nNo threshold was met")
  }
}

fn printed_state(text: Str, second: Int) -> Text {
  line =
    text.lines().last_where(each => each.contains(" EST  ") and seconds_in(each[..8]) <= second)
  (line else panic("a period begins at midnight")).words().last() else panic("it has a state")
}

// The clock was set back, so a few checks from another run fall among the first one's.
test "disregarding a probe makes no outage, and only ends the doubt that its failures cast" (
  seed: u64,
) {
  var rng = random.new(seed)
  again = checks_of(draw_minutes(edit rng))
    .filter(_ => rng.below(8) == 0)
    .map(check => Check { ..check, shift: "again {check.shift}" })
  checks = checks_of(draw_minutes(edit rng)) + again
  date = date_of("2027-02-26")
  trusting = Court { ..example_court(), required_probes: 1 + rng.below(2) }
  probe = "p{rng.below(3)}"
  doubting = Court { ..trusting, disregard: [FaultyProbe { probe, date }] }
  failures =
    checks.filter(check => check.outcome is :failed).map(check => (second_of(check), check.probe))

  with_all = statement.describe(trusting, date, checks)
  with_fewer = statement.describe(doubting, date, checks)
  for second in 60 * first_minute..86_400 by 30 {
    (before, after) = (printed_state(with_all, second), printed_state(with_fewer, second))
    if after == before or after == "unknown" or before == "unavailable" { continue }
    nearby = failures.filter(((at, _)) => (at - second).abs() <= trusting.timing.max_gap)
    expect after == "working" and not nearby.is_empty() and nearby.all(((_, by)) => by == probe)
  }
}

// Some failures become inconclusive, and others are lost.
test "near a failure that's left, missing the others never makes an outage working time" (
  seed: u64,
) {
  var rng = random.new(seed)
  checks = checks_of(draw_minutes(edit rng))
  var fewer = List<Check>()
  for check in checks {
    if check.outcome is not :failed or rng.below(3) > 0 {
      fewer.push(check)
    } else if rng.below(2) == 0 or not fewer.any(kept => kept.probe == check.probe) {
      fewer.push(Check { ..check, outcome: :inconclusive })
    }
  }

  settings = Court { ..example_court(), required_probes: 1 + rng.below(2) }
  before = printed_late_states(statement.describe(settings, date_of("2027-02-26"), checks))
  after = printed_late_states(statement.describe(settings, date_of("2027-02-26"), fewer))
  failures = fewer.filter(check => check.outcome is :failed).map(check => second_of(check))
  for at, state in after {
    if failures.any(failure => (failure - first_second - at).abs() <= settings.timing.max_gap) {
      expect before[at] != "unavailable" or state != "working"
    }
  }
}
