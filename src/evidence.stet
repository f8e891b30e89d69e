// The checks that the probes have made, and which seconds they speak for.
import json { Json }

// A check is inconclusive if it says nothing about the court, as when its probe didn't answer.
pub type Outcome = passed | failed | inconclusive

pub table Step | words: Str {
  sign_in      | "sign-in"
  upload       | "upload"
  receipt      | "receipt"
}

// One attempt to file, through one probe.
pub data Check {
  at: Moment,  // when it began, by the witness's clock
  probe: Text,
  outcome: Outcome,
  step: Step? = none,  // where it stopped, if it didn't pass
  note: Text = "",
  shift: Text,   // names a stretch of time in which the witness ran without a break
  number: Size,  // counts this probe's checks in the shift, so that a lost one is noticed
}

pub Check is Json { is_saved = true }

// The seconds from `start` up to but not including `end`, counted from 1970.
pub data Span { start: Int, end: Int } where start <= end

pub fn Span.size(self) -> Int { @end - @start }
pub fn Span.contains(self, moment: Moment) -> Bool { @start <= moment.seconds() < @end }

pub type Evidence {
  pub readonly by_probe: Map<Text, List<Check>>,  // each probe's checks, in order of time
  pub readonly by_shift: Map<Text, Span>,         // from each shift's first check through its last
}
  claim every probe, history in @by_probe {
    every check in history { check.probe == probe }
  }

pub fn Evidence.of(checks: [Check]) -> Evidence {
  // No check is made up, repeated or left out.
  claim every check in checks { result.by_probe.has(check.probe) }
  claim every _, history in result.by_probe {
    every check in history { checks.has(check) }
  }

  claim every probe, history in result.by_probe {
    identical(history, in_order(checks).filter(check => check.probe == probe))
  }

  claim identical(result.by_shift, shift_spans(checks))

  by_probe = in_order(checks).group_by(check => check.probe)
  Evidence { by_probe, by_shift: shift_spans(checks) }
}

fn in_order(checks: [Check]) -> List<Check> {
  claim is_permutation(result, checks)
  claim every i in 1..result.size { result[i - 1].at <= result[i].at }

  checks.sorted_by(check => check.at)
}

fn shift_spans(checks: [Check]) -> Map<Text, Span> {
  claim every check in checks {
    result.get(check.shift) is some(span) and span.start <= check.at.seconds() < span.end
  }

  claim every shift, span in result {
    (any check in checks { check.shift == shift and check.at.seconds() == span.start })
      and any check in checks { check.shift == shift and check.at.seconds() == span.end - 1 }
  }

  var spans = Map<Text, Span>()
  for check in checks {
    second = check.at.seconds()
    edit span = spans.get_or_insert(check.shift, Span { start: second, end: second + 1 })
    span = Span { start: min(span.start, second), end: max(span.end, second + 1) }
  }

  spans
}

// Some probe has a failed check at most max_gap from the second.
pub spec fn is_near_failure(found: Evidence, max_gap: Int, second: Int) -> Bool {
  any history in found.by_probe.values() {
    any check in history {
      check.outcome is :failed and second - max_gap <= check.at.seconds() <= second + max_gap
    }
  }
}

// Says, for each second of the span, whether it's near a failure.
pub fn Evidence.near_failures(self, max_gap: Int, span: Span) -> List<Bool> {
  claim result.size == span.end - span.start
  claim every at in 0..result.size {
    result[at] == is_near_failure(self, max_gap, span.start + at)
  }

  failures = @failure_seconds()
  if failures.is_empty() { return List.filled(span.size(), false) }  // Most days have none.

  List.filled_by(
    span.size(),
    at => has_between(failures, span.start + at - max_gap, span.start + at + max_gap),
  )
}

fn Evidence.failure_seconds(self) -> List<Int> {
  claim result.is_sorted()
  claim every history in @by_probe.values() {
    every check in history {
      if check.outcome is :failed { result.has(check.at.seconds()) }
    }
  }

  claim every second in result {
    any history in @by_probe.values() {
      any check in history { check.outcome is :failed and check.at.seconds() == second }
    }
  }

  var seconds = List<Int>()
  for history in @by_probe.values() {
    for check in history {
      if check.outcome is :failed { seconds.push(check.at.seconds()) }
    }
  }

  seconds.sorted()
}

fn has_between(sorted: [Int], low: Int, high: Int) -> Bool {
  proved require sorted.is_sorted()
  claim result == any number in sorted { low <= number <= high }

  sorted.get(sorted.partition_point(number => number < low)) is some(next) and next <= high
}

// A probe saw an outcome at a second if it had that outcome both before and after. The two checks
// have to be close together, with none lost between them, and no break in the witness's shift.
pub spec fn saw(history: [Check], outcome: Outcome, max_gap: Int, second: Int) -> Bool {
  any i in 1..history.size {
    brackets(history[i - 1], history[i], outcome, max_gap, second)
  }
}

spec fn brackets(
  earlier: Check,
  later: Check,
  outcome: Outcome,
  max_gap: Int,
  second: Int,
) -> Bool {
  earlier.at.seconds() <= second < later.at.seconds()
    and earlier.outcome == outcome
    and later.outcome == outcome
    and later.at.seconds() - earlier.at.seconds() <= max_gap
    and later.shift == earlier.shift
    and later.number == earlier.number + 1
}

fn Check.follows(self, earlier: Check, max_gap: Int) -> Bool {
  @shift == earlier.shift
    and @number == earlier.number + 1
    and @at.seconds() - earlier.at.seconds() <= max_gap
}

// Says, for each second of the span, whether the probe with this history saw the outcome.
pub fn sightings(history: [Check], outcome: Outcome, max_gap: Int, span: Span) -> List<Bool> {
  claim result.size == span.end - span.start
  claim every at in 0..result.size {
    result[at] == saw(history, outcome, max_gap, span.start + at)
  }

  var seen = List.filled(span.size(), false)
  for i in 1..history.size {
    earlier = history[i - 1]
    later = history[i]
    if earlier.outcome != outcome or later.outcome != outcome { continue }
    if not later.follows(earlier, max_gap) { continue }
    for second in max(earlier.at.seconds(), span.start)..min(later.at.seconds(), span.end) {
      seen[second - span.start] = true
    }
  }

  seen
}
