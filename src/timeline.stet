// Combines the probes' evidence into one state for each second, and those into periods.
import ./evidence { Check, Evidence, Outcome, Span, saw }

pub type State = working | unavailable | unknown

// How many probes have to agree, and how many seconds may lie between two checks of one probe.
pub data Standard { required_probes: ProbeCount, max_gap: Int }

pub type ProbeCount = Int where it >= 1

pub spec fn witnesses(found: Evidence, outcome: Outcome, max_gap: Int, second: Int) -> Int {
  found.by_probe.values().count(history => saw(history, outcome, max_gap, second))
}

pub spec fn shifts_at(found: Evidence, second: Int) -> Int {
  found.by_shift.values().count(shift => shift.start <= second < shift.end)
}

// Two shifts cover the same second if the clock was set back. There's then no telling which of them
// had the right time, and probes that seem to agree may have checked hours apart.
pub spec fn state_at(found: Evidence, standard: Standard, second: Int) -> State {
  if shifts_at(found, second) > 1 {
    :unknown
  } else if witnesses(found, :failed, standard.max_gap, second) >= standard.required_probes {
    :unavailable
  } else if witnesses(found, :passed, standard.max_gap, second) >= standard.required_probes {
    :working
  } else {
    :unknown
  }
}

// Some shift of the witness made a check at or before this second, and another after it.
spec fn was_on_duty(found: Evidence, second: Int) -> Bool {
  any history in found.by_probe.values() {
    any i in 1..history.size {
      history[i - 1].shift == history[i].shift
        and history[i - 1].at.seconds() <= second < history[i].at.seconds()
    }
  }
}

// The witness's own downtime is always unknown.
pub proof fn downtime_is_unknown(found: Evidence, standard: Standard, second: Int) {
  claim if not was_on_duty(found, second) { state_at(found, standard, second) is :unknown }
}

// Counts, for each second of the span, the probes that saw the outcome.
fn count_witnesses(found: Evidence, outcome: Outcome, max_gap: Int, span: Span) -> List<Int> {
  claim result.size == span.end - span.start
  claim every at in 0..result.size {
    result[at] == witnesses(found, outcome, max_gap, span.start + at)
  }

  var counts = List.filled(span.size(), 0)
  histories = found.by_probe.values()
  for history in histories {
    for at, is_seen in evidence.sightings(history, outcome, max_gap, span) {
      if is_seen { counts[at] += 1 }
    }
  }

  counts
}

// Counts, for each second of the span, the shifts that cover it.
fn count_shifts(found: Evidence, span: Span) -> List<Int> {
  claim result.size == span.end - span.start
  claim every at in 0..result.size { result[at] == shifts_at(found, span.start + at) }

  var counts = List.filled(span.size(), 0)
  shifts = found.by_shift.values()
  for shift in shifts {
    for second in max(shift.start, span.start)..min(shift.end, span.end) {
      counts[second - span.start] += 1
    }
  }

  counts
}

// Returns the state of each second of the span.
pub fn states(found: Evidence, standard: Standard, span: Span) -> List<State> {
  claim result.size == span.end - span.start
  claim every at in 0..result.size { result[at] == state_at(found, standard, span.start + at) }

  failing = count_witnesses(found, :failed, standard.max_gap, span)
  passing = count_witnesses(found, :passed, standard.max_gap, span)
  shifts = count_shifts(found, span)
  List.filled_by(span.size(), at => standard.state(shifts[at], failing[at], passing[at]))
}

fn Standard.state(self, shifts: Int, failing: Int, passing: Int) -> State {
  if shifts > 1 { return :unknown }
  if failing >= @required_probes { return :unavailable }
  if passing >= @required_probes { :working } else { :unknown }
}

// The seconds from `start` up to but not including `end`, counted from the start of the day.
pub data Period { state: State, start: Size, end: Size }

pub fn periods(seconds: [State]) -> List<Period> {
  // Every second is in exactly one period, which has that second's state.
  claim every at in 0..seconds.size { result.count(period => period.start <= at < period.end) == 1 }
  claim every period in result {
    period.start < period.end <= seconds.size
      and every at in period.start..period.end { seconds[at] == period.state }
  }

  var found = List<Period>(), start: Size = 0
  for at, state in seconds {
    invariant start <= at and (start == at or at < seconds.size)
    invariant every second in start..at { seconds[second] == seconds[at] }
    invariant every second in 0..seconds.size {
      found.count(period => period.start <= second < period.end)
        == if second < start { 1 } else { 0 }
    }

    if at + 1 == seconds.size or seconds[at + 1] != state {
      found.push(Period { state, start, end: at + 1 })
      start = at + 1
    }
  }

  found
}
