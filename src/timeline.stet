// Combines the probes' evidence into one state for each second, and those into periods.
import ./evidence { Check, Evidence, Outcome, Span, is_near_failure, saw }

pub type State = working | unavailable | unknown

// How many probes have to agree, and how many seconds may lie between two checks of one probe.
pub data Standard { required_probes: ProbeCount, max_gap: Int }

pub type ProbeCount = Int where it >= 1

pub spec fn witnesses(found: Evidence, outcome: Outcome, max_gap: Int, second: Int) -> Int {
  found.by_probe.values().count(history => saw(history, outcome, max_gap, second))
}

pub spec fn shifts_at(found: Evidence, second: Int) -> Int {
  found.by_shift.values().count(shift => shift.start <= second < shift.end)
}

// Near a failure, the probes that didn't pass might all have failed, and so confirmed an outage.
spec fn is_in_doubt(found: Evidence, standard: Standard, second: Int) -> Bool {
  is_near_failure(found, standard.max_gap, second)
    and found.by_probe.size - witnesses(found, :passed, standard.max_gap, second)
      >= standard.required_probes
}

// Two shifts cover the same second if the clock was set back. There's then no telling which of them
// had the right time, and probes that seem to agree may have checked hours apart.
pub spec fn state_at(found: Evidence, standard: Standard, second: Int) -> State {
  if shifts_at(found, second) > 1 {
    :unknown
  } else if witnesses(found, :failed, standard.max_gap, second) >= standard.required_probes {
    :unavailable
  } else if is_in_doubt(found, standard, second) {
    :unknown
  } else if witnesses(found, :passed, standard.max_gap, second) >= standard.required_probes {
    :working
  } else {
    :unknown
  }
}

// The next four rules are about the checks as they were recorded, in any order.

// This shift of the witness made a check at or before the second, and another after it.
spec fn was_on_duty(checks: [Check], shift: Str, second: Int) -> Bool {
  (any earlier in checks { earlier.shift == shift and earlier.at.seconds() <= second })
    and any later in checks { later.shift == shift and second < later.at.seconds() }
}

// The witness's own downtime is always unknown.
pub proof fn downtime_is_unknown(checks: [Check], standard: Standard, second: Int) {
  require every check in checks { not was_on_duty(checks, check.shift, second) }
  claim state_at(Evidence.of(checks), standard, second) is :unknown
}

// So is time that the clock went through twice.
pub proof fn repeated_time_is_unknown(
  checks: [Check],
  standard: Standard,
  second: Int,
  one: Text,
  other: Text,
) {
  require one != other, was_on_duty(checks, one, second), was_on_duty(checks, other, second)
  claim state_at(Evidence.of(checks), standard, second) is :unknown

  two_shifts_are_counted(Evidence.of(checks), second, one, other)
}

proof fn two_shifts_are_counted(found: Evidence, second: Int, one: Text, other: Text) {
  require one != other
  require found.by_shift.get(one) is some(a) and a.start <= second < a.end
  require found.by_shift.get(other) is some(b) and b.start <= second < b.end
  claim shifts_at(found, second) > 1
}

// This probe had the outcome at or before the second, and again after it, within max_gap.
spec fn had_around(
  checks: [Check],
  probe: Str,
  outcome: Outcome,
  max_gap: Int,
  second: Int,
) -> Bool {
  any earlier in checks {
    any later in checks {
      earlier.probe == probe
        and earlier.outcome == outcome
        and later.probe == probe
        and later.outcome == outcome
        and earlier.at.seconds() <= second < later.at.seconds() <= earlier.at.seconds() + max_gap
    }
  }
}

// No second is called unavailable unless the required number of different probes agree.
pub proof fn outage_needs_agreement(checks: [Check], standard: Standard, second: Int) {
  spec found = Evidence.of(checks)
  spec probes = found.by_probe.keys()
  claim if state_at(found, standard, second) is :unavailable {
    probes.count(probe => had_around(checks, probe, :failed, standard.max_gap, second))
      >= standard.required_probes
  }
}

// Near a failure, no second is called working if the probes that didn't pass were enough to confirm
// an outage.
pub proof fn possible_outage_is_not_working(
  checks: [Check],
  standard: Standard,
  second: Int,
  failure: Check,
) {
  require checks.has(failure), failure.outcome is :failed
  require second - standard.max_gap <= failure.at.seconds() <= second + standard.max_gap

  spec found = Evidence.of(checks)
  spec probes = found.by_probe.keys()
  claim if state_at(found, standard, second) is :working {
    probes.count(probe => not had_around(checks, probe, :passed, standard.max_gap, second))
      < standard.required_probes
  }

  prove found.by_probe.get(failure.probe) is some(history) and history.has(failure)
  prove is_near_failure(found, standard.max_gap, second)
  prove probes.count(probe => had_around(checks, probe, :passed, standard.max_gap, second))
    >= witnesses(found, :passed, standard.max_gap, second)
}

// Counts, for each second of the span, the probes that saw the outcome.
fn count_witnesses(found: Evidence, outcome: Outcome, max_gap: Int, span: Span) -> List<Int> {
  claim result.size == span.end - span.start
  claim every at in 0..result.size {
    result[at] == witnesses(found, outcome, max_gap, span.start + at)
  }

  var counts = List.filled(span.size(), 0)
  histories = found.by_probe.values()
  for history in histories {
    for at, is_seen in evidence.sightings(history, outcome, max_gap, span) {
      if is_seen { counts[at] += 1 }
    }
  }

  counts
}

// Counts, for each second of the span, the shifts that cover it.
fn count_shifts(found: Evidence, span: Span) -> List<Int> {
  claim result.size == span.end - span.start
  claim every at in 0..result.size { result[at] == shifts_at(found, span.start + at) }

  var counts = List.filled(span.size(), 0)
  shifts = found.by_shift.values()
  for shift in shifts {
    for second in max(shift.start, span.start)..min(shift.end, span.end) {
      counts[second - span.start] += 1
    }
  }

  counts
}

// What the checks say about one second.
data Tally {
  shifts: Int,   // how many shifts cover it
  probes: Int,   // how many probes there are, including any that say nothing about it
  failing: Int,  // how many of them saw it fail
  passing: Int,  // how many saw it pass
  is_near_failure: Bool,
}

fn Standard.is_enough(self, probes: Int) -> Bool { probes >= @required_probes }

// This is the code that state_at checks, so the two must stay apart.
fn Standard.judge(self, tally: Tally) -> State {
  if tally.shifts > 1 { return :unknown }
  if @is_enough(tally.failing) { return :unavailable }
  if not @is_enough(tally.passing) { return :unknown }

  could_be_outage = tally.is_near_failure and @is_enough(tally.probes - tally.passing)
  if could_be_outage { :unknown } else { :working }
}

// Returns the state of each second of the span.
pub fn states(found: Evidence, standard: Standard, span: Span) -> List<State> {
  claim result.size == span.end - span.start
  claim every at in 0..result.size { result[at] == state_at(found, standard, span.start + at) }

  failing = count_witnesses(found, :failed, standard.max_gap, span)
  passing = count_witnesses(found, :passed, standard.max_gap, span)
  shifts = count_shifts(found, span)
  near_failure = found.near_failures(standard.max_gap, span)
  List.filled_by(span.size(), at => standard.judge(Tally {
    shifts: shifts[at],
    probes: found.by_probe.size,
    failing: failing[at],
    passing: passing[at],
    is_near_failure: near_failure[at],
  }))
}

// The seconds from `start` up to but not including `end`, counted from the start of the day.
pub data Period { state: State, start: Size, end: Size }

pub fn periods(seconds: [State]) -> List<Period> {
  // Every second is in exactly one period, which has that second's state.
  claim every at in 0..seconds.size { result.count(period => period.start <= at < period.end) == 1 }
  claim every period in result {
    period.start < period.end <= seconds.size
      and every at in period.start..period.end { seconds[at] == period.state }
  }

  var found = List<Period>(), start: Size = 0
  for at, state in seconds {
    invariant start <= at and (start == at or at < seconds.size)
    invariant every second in start..at { seconds[second] == seconds[at] }
    invariant every second in 0..seconds.size {
      found.count(period => period.start <= second < period.end)
        == if second < start { 1 } else { 0 }
    }

    if at + 1 == seconds.size or seconds[at + 1] != state {
      found.push(Period { state, start, end: at + 1 })
      start = at + 1
    }
  }

  found
}
