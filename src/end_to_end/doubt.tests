// Tests which time near a failure is in doubt, and so isn't called working.
import server/scenarios
import ../courts { CourtJson, ThresholdJson, faulty }
import ../evidence { Check }
import ../samples { checks_at, checks_from, moment_of }
import ../scenes { draft_heading, output_of, with_folder }

with scenarios

const passing = "+++++++++++++++++++++++++++++++"
const failing = "++++++++++xxxxxxxxxxxxxxxx+++++"
const silent = "???????????????????????????????"

// Makes a check a minute from 23:00 on Tuesday, by each probe's picture. South and west pass.
fn late_checks(east: Str, north: Str) -> List<Check> {
  checks = checks_from("east", east)
    + checks_from("north", north)
    + checks_from("south", passing)
    + checks_from("west", passing)
  checks.map(check => Check {
    ..check,
    at: moment_of("2025-01-07T23:00:00Z") + 1m * check.at.seconds(),
  })
}

// Two of four probes have to agree, and a day may qualify after ten minutes on end.
fn court_of_four(disregarded: [Text] = []) -> CourtJson {
  CourtJson {
    time_zone: "UTC",
    first_day: "2025-01-06",
    thresholds: [ThresholdJson { from: "23:00", until: "23:30", seconds: 600, continuous: true }],
    probes: ["east", "north", "south", "west"],
    disregard: disregarded.map(probe => faulty(probe, "2025-01-07")),
  }
}

// Returns the finding, the thresholds and the periods in Tuesday's draft.
fn judged_tuesday() -> Text {
  (above_checks, _) = output_of("draft c 2025-01-07").cut_text("\n\nCHECKS")
  above_checks.trim_prefix("{draft_heading}Court: Example Court\nDay: Tuesday 2025-01-07, UTC\n")
}

test "one inconclusive check in an outage doesn't rule the day out" {
  with_folder(court_of_four(), late_checks("++++++++++xxxxxxx?xxxxxxxx+++++", failing), () => {
    expect judged_tuesday() == """
      Finding: undetermined
      No threshold was confirmed as met, but one could have been in the unknown time.

      THRESHOLDS
      Hours           Counting          Needs  Confirmed  With unknown
      23:00 to 23:30  longest outage  0:10:00    0:07:00       0:17:00

      PERIODS
      From          Until           Length  State
      00:00:00 UTC  23:00:00 UTC  23:00:00  unknown
      23:00:00 UTC  23:09:00 UTC   0:09:00  working
      23:09:00 UTC  23:10:00 UTC   0:01:00  unknown
      23:10:00 UTC  23:16:00 UTC   0:06:00  unavailable
      23:16:00 UTC  23:18:00 UTC   0:02:00  unknown
      23:18:00 UTC  23:25:00 UTC   0:07:00  unavailable
      23:25:00 UTC  23:26:00 UTC   0:01:00  unknown
      23:26:00 UTC  23:30:00 UTC   0:04:00  working
      23:30:00 UTC  end of day     0:30:00  unknown
      In all: 0:13:00 working, 0:13:00 unavailable, 23:34:00 unknown.
      """
  })
}

test "silent probes leave time unknown only as far as max_gap from a failure" {
  with_folder(court_of_four(), late_checks("??????????x????????????????????", silent), () => {
    expect judged_tuesday() == """
      Finding: does not qualify
      No threshold was met, even if all the unknown time was an outage.

      THRESHOLDS
      Hours           Counting          Needs  Confirmed  With unknown
      23:00 to 23:30  longest outage  0:10:00    0:00:00       0:06:01

      PERIODS
      From          Until           Length  State
      00:00:00 UTC  23:00:00 UTC  23:00:00  unknown
      23:00:00 UTC  23:07:00 UTC   0:07:00  working
      23:07:00 UTC  23:13:01 UTC   0:06:01  unknown
      23:13:01 UTC  23:30:00 UTC   0:16:59  working
      23:30:00 UTC  end of day     0:30:00  unknown
      In all: 0:23:59 working, 0:00:00 unavailable, 23:36:01 unknown.
      """
  })
}

test "a silent or disregarded probe might have confirmed another's failures" {
  (east, disregarded): (Str, List<Text>) = each((silent, []), (passing, ["east"]))
  with_folder(court_of_four(disregarded), late_checks(east, failing), () => {
    expect judged_tuesday() == """
      Finding: undetermined
      No threshold was confirmed as met, but one could have been in the unknown time.

      THRESHOLDS
      Hours           Counting          Needs  Confirmed  With unknown
      23:00 to 23:30  longest outage  0:10:00    0:00:00       0:17:00

      PERIODS
      From          Until           Length  State
      00:00:00 UTC  23:00:00 UTC  23:00:00  unknown
      23:00:00 UTC  23:09:00 UTC   0:09:00  working
      23:09:00 UTC  23:26:00 UTC   0:17:00  unknown
      23:26:00 UTC  23:30:00 UTC   0:04:00  working
      23:30:00 UTC  end of day     0:30:00  unknown
      In all: 0:13:00 working, 0:00:00 unavailable, 23:47:00 unknown.
      """
  })
}

test "failures cast no doubt if they're disregarded, or if every other probe passed" {
  (east, disregarded): (Str, List<Text>) = each((silent, ["north"]), (passing, []))
  with_folder(court_of_four(disregarded), late_checks(east, failing), () => {
    expect judged_tuesday() == """
      Finding: does not qualify
      No threshold was met, even if all the unknown time was an outage.

      THRESHOLDS
      Hours           Counting          Needs  Confirmed  With unknown
      23:00 to 23:30  longest outage  0:10:00    0:00:00       0:00:00

      PERIODS
      From          Until           Length  State
      00:00:00 UTC  23:00:00 UTC  23:00:00  unknown
      23:00:00 UTC  23:30:00 UTC   0:30:00  working
      23:30:00 UTC  end of day     0:30:00  unknown
      In all: 0:30:00 working, 0:00:00 unavailable, 23:30:00 unknown.
      """
  })
}

test "a probe is counted if it has a check within max_gap of the day, even if it's retired" {
  (at, expected) = each(
    ("2025-01-06T23:56:59Z", "does not qualify"),
    ("2025-01-06T23:57:00Z", "undetermined"),
    ("2025-01-08T00:03:00Z", "undetermined"),
    ("2025-01-08T00:03:01Z", "does not qualify"),
  )
  probe = each("east", "retired")
  lone_check = checks_at([moment_of(at)], [probe], :passed)
  with_folder(court_of_four(), late_checks("", failing) + lone_check, () => {
    expect judged_tuesday().starts_with("Finding: {expected}\n")
  })
}
