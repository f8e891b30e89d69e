// Tests `witness draft`.
import json
import server/scenarios { CommandResult, run_command }
import ../courts { CourtJson, ThresholdJson, TimingJson, district_court }
import ../samples { checks_at, moment_of, moments_from }
import ../scenes { draft_heading, edit_court, edit_file, output_of, refusal, with_folder }
import ./february { with_record }

with scenarios

test "a draft covers the court's day, from the files of two dates" {
  with_record(() => {
    text = output_of("draft c 2027-02-26")
    expect text.starts_with("DRAFT") and text.contains("Finding: may qualify\n")
    expect text.contains("In all: 21:48:00 working, 1:10:00 unavailable, 1:02:00 unknown.\n")
    expect output_of("draft c").contains("Day: Monday 2027-03-01")
  })
}

// In UTC, the checks on either side of the day are in other files.
test "the first and last seconds of a day are spoken for by checks as far away as max_gap allows" {
  max_gap = each(180, 900)
  (time_zone, offset) = each(("America/New_York", "-05:00"), ("UTC", "Z"))
  first_second_ends = moment_of("2027-02-26T00:00:01{offset}")
  last_second = moment_of("2027-02-26T23:59:59{offset}")
  moments = [
    first_second_ends - 1s * max_gap,
    first_second_ends,
    last_second,
    last_second + 1s * max_gap,
  ]
  settings = CourtJson { ..district_court, time_zone, timing: TimingJson { max_gap } }
  with_folder(settings, checks_at(moments, ["east", "west"], :failed), () => {
    expect output_of("draft c 2027-02-26").contains("0:00:02 unavailable, 23:59:58 unknown.\n")
  })
}

test "a damaged line in the record becomes unknown time" {
  with_record(() => {
    edit_file("c/checks/2027-02-26.jsonl", `19:30:00.000Z","probe":"east"`, "\u{0}\u{0}")
    result = run_command("draft c 2027-02-26")
    expect result.stdout.contains("14:29:00 EST  14:31:00 EST  0:02:00  unknown\n")
    expect result.stderr.contains("damaged lines left out: 1\n")
  })
}

test "an outage is continuous through the moment when the clocks go back" {
  settings = CourtJson {
    time_zone: "America/New_York",
    first_day: "2024-11-01",
    open_on: ["mon", "tue", "wed", "thu", "fri", "sat", "sun"],
    thresholds: [ThresholdJson { from: "01:10", until: "01:50", seconds: 600, continuous: true }],
    probes: ["east", "north"],
  }

  moments = moments_from("2024-11-03T01:52:00-04:00", "2024-11-03T01:10:00-05:00", 2m)
  outage = moments_from("2024-11-03T01:56:00-04:00", "2024-11-03T01:06:00-05:00", 2m)
  var checks = checks_at(moments, ["east", "north"], :passed)
  for edit check in checks {
    if not outage.has(check.at) { continue }
    check.outcome = :failed
    check.step = if check.probe == "east" { :sign_in } else { :receipt }
  }

  with_folder(settings, checks, () => {
    expect output_of("draft c 2024-11-03") == draft_heading + """
      Court: Example Court
      Day: Sunday 2024-11-03, America/New_York
      Finding: may qualify
      Confirmed outages met a threshold, so a deadline may be extended.

      THRESHOLDS
      Hours           Counting          Needs  Confirmed  With unknown
      01:10 to 01:50  longest outage  0:10:00    0:10:00       0:42:00

      PERIODS
      From          Until           Length  State
      00:00:00 EDT  01:52:00 EDT   1:52:00  unknown
      01:52:00 EDT  01:54:00 EDT   0:02:00  working
      01:54:00 EDT  01:56:00 EDT   0:02:00  unknown
      01:56:00 EDT  01:06:00 EST   0:10:00  unavailable
      01:06:00 EST  01:08:00 EST   0:02:00  unknown
      01:08:00 EST  01:10:00 EST   0:02:00  working
      01:10:00 EST  end of day    22:50:00  unknown
      In all: 0:04:00 working, 0:10:00 unavailable, 24:46:00 unknown.

      CHECKS
      Probe  Passed  Failed  Inconclusive  Failed at
      east        4       6             0  sign-in
      north       4       6             0  receipt
      Probes that have to agree: 2.
      A probe speaks for the time between two like results at most 180 s apart.

      """
  })
}

test "a line that's cut short and a clock that's set back each leave part of an outage unknown" {
  settings = CourtJson {
    time_zone: "UTC",
    first_day: "2025-01-06",
    thresholds: [ThresholdJson { from: "23:00", until: "23:15", seconds: 600 }],
    probes: ["east", "north"],
  }

  first_shift = moments_from("2025-01-07T23:00:00Z", "2025-01-07T23:08:00Z", 1m)
  set_back = moments_from("2025-01-07T23:06:30Z", "2025-01-07T23:12:30Z", 1m)
  checks = [first_shift, set_back].flat_map(shift => checks_at(shift, ["east", "north"], :failed))
  with_folder(settings, checks, () => {
    easts_third = json.encode(checks.filter(check => check.probe == "east")[2])
    edit_file("c/checks/2025-01-07.jsonl", easts_third, easts_third[..easts_third.size / 2])
    result = run_command("draft c 2025-01-07")
    expect result.exit_code == 0 and result.stderr.contains("damaged lines left out: 1\n")
    expect result.stdout == draft_heading + """
      Court: Example Court
      Day: Tuesday 2025-01-07, UTC
      Finding: undetermined
      No threshold was confirmed as met, but one could have been in the unknown time.

      THRESHOLDS
      Hours           Counting       Needs  Confirmed  With unknown
      23:00 to 23:15  all outages  0:10:00    0:08:00       0:15:00

      PERIODS
      From          Until           Length  State
      00:00:00 UTC  23:00:00 UTC  23:00:00  unknown
      23:00:00 UTC  23:01:00 UTC   0:01:00  unavailable
      23:01:00 UTC  23:03:00 UTC   0:02:00  unknown
      23:03:00 UTC  23:06:00 UTC   0:03:00  unavailable
      23:06:00 UTC  23:08:30 UTC   0:02:30  unknown
      23:08:30 UTC  23:12:30 UTC   0:04:00  unavailable
      23:12:30 UTC  end of day     0:47:30  unknown
      In all: 0:00:00 working, 0:08:00 unavailable, 23:52:00 unknown.

      CHECKS
      Probe  Passed  Failed  Inconclusive  Failed at
      east        0      15             0  upload
      north       0      16             0  upload
      Probes that have to agree: 2.
      A probe speaks for the time between two like results at most 180 s apart.

      """
  })
}

test "a day outside the record, or bad settings, are refused" {
  with_record(() => {
    expect run_command("draft c 2027-02-24") == refusal("statements begin on 2027-02-25")
    expect run_command("draft c 9999-12-31") == refusal("9999-12-31 hasn't begun")
    expect run_command("draft c 2027-02-30").exit_code == 2
    expect run_command("draft elsewhere").exit_code == 2

    edit_court(court => court.time_zone = "America/Gotham")
    expect run_command("draft c") == CommandResult {
      exit_code: 2,
      stderr: "witness: court.json: \"time_zone\": must be a zone such as America/New_York\n",
    }
  })
}
