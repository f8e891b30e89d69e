// Tests court.json's `disregard` entries, both sound and mistaken, on Tuesday 2025-01-07.
import server/scenarios { CommandResult, move_clock, run_command, write_file }
import ../courts { CourtJson, DisregardJson, ThresholdJson, faulty }
import ../evidence { Check, Outcome }
import ../samples { checks_at, moment_of, moments_from }
import ../scenes {
  damage_to, draft_heading, edit_court, output_of, refusal, with_folder, with_good_digest,
}

with scenarios

const draft_tuesday = "draft c 2025-01-07"
const correct_tuesday = "correct c 2025-01-07 --by 'The clerk' --reason 'The east probe was faulty'"

// A court whose days may qualify if filing was unavailable from 23:00 to 23:02.
fn court_disregarding(disregard: List<DisregardJson>) -> CourtJson {
  CourtJson {
    time_zone: "UTC",
    first_day: "2025-01-06",
    thresholds: [ThresholdJson { from: "23:00", until: "23:02", seconds: 120 }],
    probes: ["east", "north", "west"],
    disregard,
  }
}

// Each probe checks at both ends of those two minutes, on Tuesday 2025-01-07.
fn tuesday_checks(probes: [Str], outcome: Outcome) -> List<Check> {
  checks_at(moments_from("2025-01-07T23:00:00Z", "2025-01-07T23:02:00Z", 2m), probes, outcome)
}

const tuesday_outage = """
  Court: Example Court
  Day: Tuesday 2025-01-07, UTC
  Finding: may qualify
  Confirmed outages met a threshold, so a deadline may be extended.

  THRESHOLDS
  Hours           Counting       Needs  Confirmed  With unknown
  23:00 to 23:02  all outages  0:02:00    0:02:00       0:02:00

  PERIODS
  From          Until           Length  State
  00:00:00 UTC  23:00:00 UTC  23:00:00  unknown
  23:00:00 UTC  23:02:00 UTC   0:02:00  unavailable
  23:02:00 UTC  end of day     0:58:00  unknown
  In all: 0:00:00 working, 0:02:00 unavailable, 23:58:00 unknown.

  CHECKS
  Probe  Passed  Failed  Inconclusive  Failed at
  east        0       2             0  upload
  north       0       2             0  upload
  Probes that have to agree: 2.
  A probe speaks for the time between two like results at most 180 s apart.

  """

fn tuesday_undetermined(rows: [Str]) -> Text {
  """
    Court: Example Court
    Day: Tuesday 2025-01-07, UTC
    Finding: undetermined
    No threshold was confirmed as met, but one could have been in the unknown time.

    THRESHOLDS
    Hours           Counting       Needs  Confirmed  With unknown
    23:00 to 23:02  all outages  0:02:00    0:00:00       0:02:00

    PERIODS
    From          Until         Length  State
    00:00:00 UTC  end of day  24:00:00  unknown
    In all: 0:00:00 working, 0:00:00 unavailable, 24:00:00 unknown.

    CHECKS
    {rows.join("\n")}
    Probes that have to agree: 2.
    A probe speaks for the time between two like results at most 180 s apart.

    """
}

// Leaves the files that an earlier run issued for the outage, and returns their text.
fn save_tuesday() -> Text {
  text = with_good_digest(
    "FILING OUTAGE STATEMENT FOR 2025-01-07\nIssued: 2025-01-08 00:06:00 UTC\n\n{tuesday_outage}\n"
  )
  for folder in ["statements", "copies"] { write_file("c/{folder}/2025-01-07.txt", text) }
  text
}

fn unknown_on_tuesday(names: Str) -> CommandResult {
  CommandResult {
    exit_code: 2,
    stderr: "witness: court.json disregards an unknown probe on 2025-01-07: {names}\n",
  }
}

test "a mistyped probe stops its day's draft and correction, but not show or list" {
  settings = court_disregarding([faulty("East", "2025-01-07")])
  with_folder(settings, tuesday_checks(["east", "north"], :failed), () => {
    issued = save_tuesday()
    expect run_command(correct_tuesday) == unknown_on_tuesday(`"East"`)
    expect run_command(draft_tuesday) == unknown_on_tuesday(`"East"`)
    expect output_of("show c 2025-01-07") == issued
    expect output_of("list c") == "2025-01-06  NOT ISSUED\n2025-01-07  may qualify\n"

    edit_court(court => court.disregard = [faulty("east", "2025-01-07")])
    expect output_of(correct_tuesday).contains("Finding: undetermined\n")
  })
}

test "a day isn't changed by another's mistyped probe, or by disregarding one that never ran" {
  settings = court_disregarding([each(faulty("East", "2025-01-06"), faulty("west", "2025-01-07"))])
  with_folder(settings, tuesday_checks(["east", "north"], :failed), () => {
    expect output_of(draft_tuesday) == draft_heading + tuesday_outage
  })
}

test "a retired probe can be disregarded" {
  settings = court_disregarding([faulty("south", "2025-01-07")])
  with_folder(settings, tuesday_checks(["north", "south"], :failed), () => {
    expect output_of(draft_tuesday)
      == draft_heading + tuesday_undetermined([
        "Probe                Passed  Failed  Inconclusive  Failed at",
        "north                     0       2             0  upload",
        "south (disregarded)       0       2             0  upload",
      ])
  })
}

test "a disregarded probe's passes can't rule a day out" {
  settings = court_disregarding([faulty("east", "2025-01-07")])
  with_folder(settings, tuesday_checks(["east", "north"], :passed), () => {
    expect output_of(draft_tuesday)
      == draft_heading + tuesday_undetermined([
        "Probe               Passed  Failed  Inconclusive  Failed at",
        "east (disregarded)       2       0             0",
        "north                    2       0             0",
      ])
  })
}

test "a retired probe is known by any check within max_gap of the day, and by no other" {
  (at, exit_code) = each(
    ("2025-01-06T23:56:59Z", 2),
    ("2025-01-06T23:57:00Z", 0),
    ("2025-01-08T00:03:00Z", 0),
    ("2025-01-08T00:03:01Z", 2),
  )
  checks = checks_at([moment_of(at)], ["south"], :inconclusive)
  with_folder(court_disregarding([faulty("south", "2025-01-07")]), checks, () => {
    expect run_command(draft_tuesday).exit_code == exit_code
  })
}

test "each of a day's mistaken names is given" {
  entries = ["north", "eas", "east", "east-2"].map(name => faulty(name, "2025-01-07"))
  with_folder(court_disregarding(entries), tuesday_checks(["east"], :failed), () => {
    expect run_command(draft_tuesday) == unknown_on_tuesday(`"eas", "east-2"`)
  })
}

test "a name that no probe could have is mistaken like any other, and stops no other day" {
  (name, shown) = each(("east ", `"east "`), ("", `""`), ("éast", `"éast"`), ("a\nb", `"a\nb"`))
  with_folder(court_disregarding([faulty(name, "2025-01-07")]), [], () => {
    expect run_command(draft_tuesday) == unknown_on_tuesday(shown)
    expect run_command("draft c 2025-01-06").exit_code == 0
  })
}

test "draft and correct give any other refusal or failure before they name a mistyped probe" {
  entries = ["2025-01-05", "2025-01-07", "2030-01-01"].map(date => faulty("East", date))
  with_folder(court_disregarding(entries), [], () => {
    expect run_command("draft c 2025-01-05") == refusal("statements begin on 2025-01-06")
    expect run_command("draft c 2030-01-01") == refusal("2030-01-01 hasn't begun")
    expect run_command(correct_tuesday) == refusal("no statement has been issued for 2025-01-07")

    write_file("c/statements/2025-01-07.txt", "")
    expect run_command(correct_tuesday) == damage_to("2025-01-07.txt")

    _ = save_tuesday()
    write_file("c/checks/2025-01-07.jsonl/in-the-way", "")
    expect run_command(draft_tuesday).exit_code == 3 and run_command(correct_tuesday).exit_code == 3

    move_clock(moment_of("2025-01-08T00:00:00Z") - Clock.now())
    expect run_command(correct_tuesday)
      == refusal("by court.json, the checks for 2025-01-07 aren't all in yet")
  })
}
