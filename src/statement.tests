import ./samples { date_of, example_court, friday_checks, moment_of }

fn friday(probes: [Str]) -> Text {
  describe(example_court(), date_of("2027-02-26"), friday_checks(probes))
}

test "a day with an outage and a restart" {
  expect friday(["west", "east"]) == """
    Court: Example District Court
    Day: Friday 2027-02-26, America/New_York
    Finding: may qualify
    Confirmed outages met a threshold, so a deadline may be extended.

    THRESHOLDS
    Hours           Counting          Needs  Confirmed  With unknown
    12:00 to 24:00  all outages     1:00:00    1:10:00       1:12:00
    23:00 to 24:00  longest outage  0:10:00    0:00:00       0:00:00

    PERIODS
    From          Until          Length  State
    00:00:00 EST  03:00:00 EST  3:00:00  working
    03:00:00 EST  04:00:00 EST  1:00:00  unknown
    04:00:00 EST  13:59:00 EST  9:59:00  working
    13:59:00 EST  14:00:00 EST  0:01:00  unknown
    14:00:00 EST  15:10:00 EST  1:10:00  unavailable
    15:10:00 EST  15:11:00 EST  0:01:00  unknown
    15:11:00 EST  end of day    8:49:00  working
    In all: 21:48:00 working, 1:10:00 unavailable, 1:02:00 unknown.

    CHECKS
    Probe  Passed  Failed  Inconclusive  Failed at
    east     1310      71             0  upload
    west     1310      71             0  upload
    Probes that have to agree: 2.
    A probe speaks for the time between two like results at most 180 s apart.

    """
}

test "too few probes leave the day undetermined" {
  expect finding_in(friday(["east"])) == :undetermined
}

test "a court that requires three probes gets no outage from two" {
  (strict, date) = (Court { ..example_court(), required_probes: 3 }, date_of("2027-02-26"))
  of_two = describe(strict, date, friday_checks(["east", "west"]))
  expect of_two.contains("In all: 0:00:00 working, 0:00:00 unavailable, 24:00:00 unknown.\n")
  expect of_two.contains("Probes that have to agree: 3.\n")
  expect finding_in(describe(strict, date, friday_checks(["east", "north", "west"])))
    == :may_qualify
}

test "a court that requires one probe gets an outage from one" {
  lenient = Court { ..example_court(), required_probes: 1 }
  expect finding_in(describe(lenient, date_of("2027-02-26"), friday_checks(["east"])))
    == :may_qualify
}

// Judges Friday by the checks of every so many minutes, at a court with this max_gap.
fn thinned_friday(minutes: Int, max_gap: court.Seconds) -> Finding? {
  settings = Court { ..example_court(), timing: court.Timing { max_gap } }
  checks = friday_checks(["east", "west"])
    .filter(check => check.number % minutes == 1)
    .map(check => Check { ..check, number: check.number / minutes })
  finding_in(describe(settings, date_of("2027-02-26"), checks))
}

test thinned_friday {
  2, 119 => :undetermined
  2, 120 => :may_qualify
  5, 299 => :undetermined
  5, 300 => :may_qualify
}

test "a day is ruled out only if its unknown time couldn't make up the difference" {
  (needed, expected) = each(
    (4200, Finding.may_qualify),
    (4201, Finding.undetermined),
    (4320, Finding.undetermined),
    (4321, Finding.does_not_qualify),
  )
  threshold = Threshold { ..example_court().thresholds[0], seconds: needed }
  settings = Court { ..example_court(), thresholds: [threshold] }
  text = describe(settings, date_of("2027-02-26"), friday_checks(["east", "west"]))
  expect finding_in(text) == expected
}

test "fast failures and slow passes, with the clock set back between them, are no outage" {
  noon = moment_of("2027-02-26T12:00:00-05:00")
  var checks = List<Check>()
  for probe in ["east", "west"] {
    for number in 0..=60 {
      checks.push(Check { at: noon + 10s * number, probe, outcome: :failed, shift: "a", number })
    }

    for number in 0..=10 {
      checks.push(Check {
        at: noon + 5s + 1m * number,
        probe,
        outcome: :passed,
        shift: "b",
        number,
      })
    }
  }

  expect describe(example_court(), date_of("2027-02-26"), checks)
    .contains("In all: 0:00:00 working, 0:00:00 unavailable, 24:00:00 unknown.\n")
}

test "a disregarded probe's checks still show that the clock was set back" {
  (date, noon) = (date_of("2027-02-26"), moment_of("2027-02-26T12:00:00-05:00"))
  again = Check { at: noon, probe: "north", outcome: :passed, shift: "again", number: 1 }
  checks = friday_checks(["east", "west"]) + [again, Check { ..again, at: noon + 4h, number: 241 }]
  settings = Court { ..example_court(), disregard: [court.FaultyProbe { probe: "north", date }] }
  expect finding_in(describe(example_court(), date, checks)) == :undetermined
  expect finding_in(describe(settings, date, checks)) == :undetermined
}

test "the figures are given to the second, with the court's max_gap and only the steps that failed" {
  settings = Court { ..example_court(), required_probes: 1, timing: court.Timing { max_gap: 200 } }
  late = moment_of("2027-02-26T23:00:00-05:00")
  failed = Check {
    at: late,
    probe: "east",
    outcome: :failed,
    step: :receipt,
    shift: "s",
    number: 1,
  }

  text = describe(settings, date_of("2027-02-26"), [
    failed,
    Check { ..failed, at: late + 199s, number: 2 },
    Check { ..failed, at: late + 300s, number: 3, outcome: :passed, step: none },
    Check { ..failed, at: late + 307s, number: 4, outcome: :passed, step: none },
    Check { ..failed, at: late + 400s, number: 5, outcome: :inconclusive, step: :sign_in },
  ])
  expect text.contains("all outages     1:00:00    0:03:19      11:59:53\n")
  expect text.contains("longest outage  0:10:00    0:03:19       0:54:53\n")
  expect text.contains("east        2       2             1  receipt\n")
  expect text.contains("at most 200 s apart")
}

test "a probe that has since been retired still counts" {
  expect finding_in(friday(["east", "south"])) == :may_qualify
}

test "a Sunday when the clocks go back has 25 hours, and the court is closed" {
  text = describe(example_court(), date_of("2027-11-07"), [])
  expect finding_in(text) == :court_closed
  expect text.contains("00:00:00 EDT  end of day  25:00:00  unknown\n")
  expect text.contains("No check was recorded on this day.\n")
}

test "a faulty probe is disregarded on the day that's named, and the statement says so" (
  is_friday: Bool,
) {
  date = date_of(if is_friday { "2027-02-26" } else { "2027-02-25" })
  settings = Court { ..example_court(), disregard: [court.FaultyProbe { probe: "east", date }] }
  text = describe(settings, date_of("2027-02-26"), friday_checks(["east", "west"]))
  expect finding_in(text) == if is_friday { :undetermined } else { :may_qualify }
  expect text.contains("east (disregarded)") == is_friday
}
