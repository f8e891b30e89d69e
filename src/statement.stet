// Words what the checks show about one day.
import time { Date }
import unicode
import ./court { Court, Day, Threshold }
import ./evidence { Check, Evidence, Outcome, Step }
import ./finding { Finding }
import ./timeline { State }

const finding_label = "Finding: "

table explanation(found: Finding) -> Str {
  :may_qualify      => "Confirmed outages met a threshold, so a deadline may be extended."
  :undetermined     => "No threshold was confirmed as met, but one could have been in the unknown time."
  :does_not_qualify => "No threshold was met, even if all the unknown time was an outage."
  :court_closed     => "The court's calendar has it closed on this day, so no threshold applies."
}

// `checks` has to be those within max_gap of the day, since each probe that made one is counted.
pub fn describe(settings: Court, date: Date, checks: [Check]) -> Text {
  // The seconds are judged by the court's own numbers.
  claim before timeline.states(_, standard, _) {
    standard.required_probes == settings.required_probes
      and standard.max_gap == settings.timing.max_gap
  }

  // A disregarded probe is no witness to any second, either for the court or against it.
  claim before timeline.states(counted, _, _) {
    every probe, history in counted.by_probe {
      if is_faulty(settings, date, probe) {
        every check in history { check.outcome is :inconclusive }
      }
    }
  }

  // It's still counted as a probe, and the other probes' checks count just as they were recorded.
  claim before Evidence.of(counted) {
    counted.size == checks.size and every i, check in checks {
      counted[i].probe == check.probe
        and (is_faulty(settings, date, check.probe) or counted[i] == check)
    }
  }

  // The day is judged on those seconds, by each of the court's thresholds and by its calendar.
  claim before finding.decide(judged, limits, is_open) {
    (last timeline.states returned found_states and judged == found_states)
      and is_open == settings.is_open(date)
      and limits.size == settings.thresholds.size
      and every i, threshold in settings.thresholds {
        limits[i].needed == threshold.seconds and limits[i].is_continuous == threshold.continuous
      }
  }

  day = settings.day(date)
  found = Evidence.of(checks.map(check => as_counted(settings, date, check)))
  seconds = timeline.states(found, settings.standard(), day.span)
  windows = settings.thresholds.map(threshold => day.window(threshold))
  verdict = finding.decide(seconds, windows, settings.is_open(date))
  totals = State.all.map(state => "{length(seconds.count(each => each == state))} {state.name}")

  """
    Court: {settings.name}
    Day: {day.format("%A %F", 0)}, {settings.time_zone}
    {finding_label}{verdict.words}
    {explanation(verdict)}

    THRESHOLDS
    {threshold_table(settings.thresholds, day, seconds)}
    PERIODS
    {period_table(day, seconds)}In all: {totals.join(", ")}.

    CHECKS
    {check_table(settings, day, checks)}Probes that have to agree: {settings.required_probes}.
    A probe speaks for the time between two like results at most {settings.timing.max_gap} s apart.

    """
}

spec fn is_faulty(settings: Court, date: Date, probe: Str) -> Bool {
  any entry in settings.disregard { entry.probe == probe and entry.date == date }
}

// A disregarded check says nothing about the court, but still shows when the witness was on duty,
// and that there was a probe that didn't pass.
fn as_counted(settings: Court, date: Date, check: Check) -> Check {
  if settings.disregards(check.probe, date) {
    Check { ..check, outcome: :inconclusive }
  } else {
    check
  }
}

// Reads the finding back from a text that includes a day's description.
pub fn finding_in(text: Str) -> Finding? {
  lines = text.lines()
  Finding.all.first_where(each => lines.has("{finding_label}{each.words}"))
}

fn length(seconds: Int) -> Text {
  "{seconds / 3600}:{(seconds / 60 % 60).zero_pad(2)}:{(seconds % 60).zero_pad(2)}"
}

fn threshold_table(thresholds: [Threshold], day: Day, seconds: [State]) -> Text {
  var rows: List<List<Text>> = [["Hours", "Counting", "Needs", "Confirmed", "With unknown"]]
  for threshold in thresholds {
    window = day.window(threshold)
    rows.push([
      "{threshold.from} to {threshold.until}",
      if threshold.continuous { "longest outage" } else { "all outages" },
      length(threshold.seconds),
      length(window.lost_time(seconds, :confirmed)),
      length(window.lost_time(seconds, :at_worst)),
    ])
  }

  unicode.format_table(rows, [:left, :left, :right, :right, :right])
}

fn period_table(day: Day, seconds: [State]) -> Text {
  var rows: List<List<Text>> = [["From", "Until", "Length", "State"]]
  for period in timeline.periods(seconds) {
    rows.push([
      day.format("%T %Z", period.start),
      if period.end == seconds.size { "end of day" } else { day.format("%T %Z", period.end) },
      length(period.end - period.start),
      period.state.name,
    ])
  }

  unicode.format_table(rows, [:left, :left, :right, :left])
}

fn check_table(settings: Court, day: Day, nearby: [Check]) -> Text {
  var rows: List<List<Text>> = [["Probe", "Passed", "Failed", "Inconclusive", "Failed at"]]
  by_probe = nearby.filter(check => day.span.contains(check.at)).group_by(check => check.probe)
  for probe in by_probe.keys().sorted() {
    checks = by_probe[probe]
    name = if settings.disregards(probe, day.date) { "{probe} (disregarded)" } else { probe }
    counts = Outcome.all.map(outcome => "{checks.count(check => check.outcome == outcome)}")
    rows.push([name] + counts + [failed_steps(checks)])
  }

  if rows.size == 1 { return "No check was recorded on this day.\n" }
  unicode.format_table(rows, [:left, :right, :right, :right, :left])
}

fn failed_steps(checks: [Check]) -> Text {
  Step.all
    .filter(step => checks.any(check => check.outcome is :failed and check.step == step))
    .map(step => step.words)
    .join(", ")
}
