// Tests the settings that every command refuses. The commands' own tests are in end_to_end/, and in
// the tests of deadline, watch and filing.
import server/scenarios {
  CommandResult, move_clock, read_file, remove_file, run_command, write_file,
}
import ./courts { CourtJson, DisregardJson, ThresholdJson, district_court, faulty }
import ./edition { Edition }
import ./end_to_end/february {
  block_checks, correct_friday, correct_sunday, expect_damage, sunday_correction_file, sunday_file,
  week_in_utc, with_correction_needed, with_one_day, with_record,
}
import ./evidence { Check, Outcome }
import ./samples { checks_at, checks_from, date_of, moment_of, moments_from }
import ./scenes {
  damage_to, draft_heading, edit_court, edit_file, output_of, refusal, text_of, with_folder,
  with_good_digest,
}

with scenarios

test "no command takes a mistyped folder for a court's" {
  folder = each("elsewhere", "c/statements", ".")
  command = each(
    "watch {folder} --via reach",
    "draft {folder}",
    "issue {folder}",
    "list {folder}",
    "show {folder} 2027-02-28",
    "correct {folder} 2027-02-28 --by A --reason B",
    "rule {folder} 2027-02-28 --extension granted --by A --reason B",
    "deadline {folder} 2027-02-28",
    "deadline {folder} 2027-02-28 --through 2027-03-01",
  )
  with_one_day(() => {
    _ = output_of("issue c")
    result = run_command(command)
    expect result.exit_code == 2 and result.stderr.contains("court.json")
  })
}

// In EST, this outage would seem to be over before the threshold's hours begin at 23:00.
test "a zone such as EST, which would be an hour out in summer, is refused" {
  outage = moments_from("2025-07-08T23:10:00-04:00", "2025-07-08T23:25:00-04:00", 1m)
  settings = CourtJson { ..district_court, first_day: "2025-07-08" }
  with_folder(settings, checks_at(outage, ["east", "north"], :failed), () => {
    text = output_of("draft c 2025-07-08")
    expect text.contains("Finding: may qualify\n")
    expect text.contains("23:10:00 EDT  23:25:00 EDT   0:15:00  unavailable\n")

    edit_court(court => court.time_zone = each("EST", "GMT"))
    expect run_command(each("draft c 2025-07-08", "deadline c 2025-07-08", "issue c"))
      == CommandResult {
        exit_code: 2,
        stderr: "witness: court.json: \"time_zone\": must be a zone such as America/New_York\n",
      }
  })
}

// ## Disregarded probes

const draft_tuesday = "draft c 2025-01-07"
const correct_tuesday = "correct c 2025-01-07 --by 'The clerk' --reason 'The east probe was faulty'"

// A court whose days may qualify if filing was unavailable from 23:00 to 23:02.
fn court_disregarding(disregard: List<DisregardJson>) -> CourtJson {
  CourtJson {
    time_zone: "UTC",
    first_day: "2025-01-06",
    thresholds: [ThresholdJson { from: "23:00", until: "23:02", seconds: 120 }],
    probes: ["east", "north", "west"],
    disregard,
  }
}

// Each probe checks at both ends of those two minutes, on Tuesday 2025-01-07.
fn tuesday_checks(probes: [Str], outcome: Outcome) -> List<Check> {
  checks_at(moments_from("2025-01-07T23:00:00Z", "2025-01-07T23:02:00Z", 2m), probes, outcome)
}

const tuesday_outage = """
  Court: Example Court
  Day: Tuesday 2025-01-07, UTC
  Finding: may qualify
  Confirmed outages met a threshold, so a deadline may be extended.

  THRESHOLDS
  Hours           Counting       Needs  Confirmed  With unknown
  23:00 to 23:02  all outages  0:02:00    0:02:00       0:02:00

  PERIODS
  From          Until           Length  State
  00:00:00 UTC  23:00:00 UTC  23:00:00  unknown
  23:00:00 UTC  23:02:00 UTC   0:02:00  unavailable
  23:02:00 UTC  end of day     0:58:00  unknown
  In all: 0:00:00 working, 0:02:00 unavailable, 23:58:00 unknown.

  CHECKS
  Probe  Passed  Failed  Inconclusive  Failed at
  east        0       2             0  upload
  north       0       2             0  upload
  Probes that have to agree: 2.
  A probe speaks for the time between two like results at most 180 s apart.

  """

fn tuesday_undetermined(rows: [Str]) -> Text {
  """
    Court: Example Court
    Day: Tuesday 2025-01-07, UTC
    Finding: undetermined
    No threshold was confirmed as met, but one could have been in the unknown time.

    THRESHOLDS
    Hours           Counting       Needs  Confirmed  With unknown
    23:00 to 23:02  all outages  0:02:00    0:00:00       0:02:00

    PERIODS
    From          Until         Length  State
    00:00:00 UTC  end of day  24:00:00  unknown
    In all: 0:00:00 working, 0:00:00 unavailable, 24:00:00 unknown.

    CHECKS
    {rows.join("\n")}
    Probes that have to agree: 2.
    A probe speaks for the time between two like results at most 180 s apart.

    """
}

// Leaves the files that an earlier run issued for the outage, and returns their text.
fn save_tuesday() -> Text {
  text = with_good_digest(
    "FILING OUTAGE STATEMENT FOR 2025-01-07\nIssued: 2025-01-08 00:06:00 UTC\n\n{tuesday_outage}\n"
  )
  for folder in ["statements", "copies"] { write_file("c/{folder}/2025-01-07.txt", text) }
  text
}

fn unknown_on_tuesday(names: Str) -> CommandResult {
  CommandResult {
    exit_code: 2,
    stderr: "witness: court.json disregards an unknown probe on 2025-01-07: {names}\n",
  }
}

test "a mistyped probe stops its day's draft and correction, but not show or list" {
  settings = court_disregarding([faulty("East", "2025-01-07")])
  with_folder(settings, tuesday_checks(["east", "north"], :failed), () => {
    issued = save_tuesday()
    expect run_command(correct_tuesday) == unknown_on_tuesday(`"East"`)
    expect run_command(draft_tuesday) == unknown_on_tuesday(`"East"`)
    expect output_of("show c 2025-01-07") == issued
    expect output_of("list c") == "2025-01-06  NOT ISSUED\n2025-01-07  may qualify\n"

    edit_court(court => court.disregard = [faulty("east", "2025-01-07")])
    expect output_of(correct_tuesday).contains("Finding: undetermined\n")
  })
}

test "a day isn't changed by another's mistyped probe, or by disregarding one that never ran" {
  settings = court_disregarding([each(faulty("East", "2025-01-06"), faulty("west", "2025-01-07"))])
  with_folder(settings, tuesday_checks(["east", "north"], :failed), () => {
    expect output_of(draft_tuesday) == draft_heading + tuesday_outage
  })
}

test "a retired probe can be disregarded" {
  settings = court_disregarding([faulty("south", "2025-01-07")])
  with_folder(settings, tuesday_checks(["north", "south"], :failed), () => {
    expect output_of(draft_tuesday)
      == draft_heading + tuesday_undetermined([
        "Probe                Passed  Failed  Inconclusive  Failed at",
        "north                     0       2             0  upload",
        "south (disregarded)       0       2             0  upload",
      ])
  })
}

test "a disregarded probe's passes can't rule a day out" {
  settings = court_disregarding([faulty("east", "2025-01-07")])
  with_folder(settings, tuesday_checks(["east", "north"], :passed), () => {
    expect output_of(draft_tuesday)
      == draft_heading + tuesday_undetermined([
        "Probe               Passed  Failed  Inconclusive  Failed at",
        "east (disregarded)       2       0             0",
        "north                    2       0             0",
      ])
  })
}

test "a retired probe is known by any check within max_gap of the day, and by no other" {
  (at, exit_code) = each(
    ("2025-01-06T23:56:59Z", 2),
    ("2025-01-06T23:57:00Z", 0),
    ("2025-01-08T00:03:00Z", 0),
    ("2025-01-08T00:03:01Z", 2),
  )
  checks = checks_at([moment_of(at)], ["south"], :inconclusive)
  with_folder(court_disregarding([faulty("south", "2025-01-07")]), checks, () => {
    expect run_command(draft_tuesday).exit_code == exit_code
  })
}

test "each of a day's mistaken names is given" {
  entries = ["north", "eas", "east", "east-2"].map(name => faulty(name, "2025-01-07"))
  with_folder(court_disregarding(entries), tuesday_checks(["east"], :failed), () => {
    expect run_command(draft_tuesday) == unknown_on_tuesday(`"eas", "east-2"`)
  })
}

test "a name that no probe could have is mistaken like any other, and stops no other day" {
  (name, shown) = each(("east ", `"east "`), ("", `""`), ("éast", `"éast"`), ("a\nb", `"a\nb"`))
  with_folder(court_disregarding([faulty(name, "2025-01-07")]), [], () => {
    expect run_command(draft_tuesday) == unknown_on_tuesday(shown)
    expect run_command("draft c 2025-01-06").exit_code == 0
  })
}

test "the other refusals come before a mistyped probe" {
  entries = ["2025-01-05", "2025-01-07", "2030-01-01"].map(date => faulty("East", date))
  with_folder(court_disregarding(entries), [], () => {
    expect run_command("draft c 2025-01-05") == refusal("statements begin on 2025-01-06")
    expect run_command("draft c 2030-01-01") == refusal("2030-01-01 hasn't begun")
    expect run_command(correct_tuesday) == refusal("no statement has been issued for 2025-01-07")

    write_file("c/statements/2025-01-07.txt", "")
    expect run_command(correct_tuesday) == damage_to("2025-01-07.txt")

    _ = save_tuesday()
    write_file("c/checks/2025-01-07.jsonl/in-the-way", "")
    expect run_command(draft_tuesday).exit_code == 3 and run_command(correct_tuesday).exit_code == 3

    move_clock(moment_of("2025-01-08T00:00:00Z") - Clock.now())
    expect run_command(correct_tuesday)
      == refusal("by court.json, the checks for 2025-01-07 aren't all in yet")
  })
}

// ## Time near a failure

const passing = "+++++++++++++++++++++++++++++++"
const failing = "++++++++++xxxxxxxxxxxxxxxx+++++"
const silent = "???????????????????????????????"

// Makes a check a minute from 23:00 on Tuesday, by each probe's picture. South and west pass.
fn late_checks(east: Str, north: Str) -> List<Check> {
  checks = checks_from("east", east)
    + checks_from("north", north)
    + checks_from("south", passing)
    + checks_from("west", passing)
  checks.map(check => Check {
    ..check,
    at: moment_of("2025-01-07T23:00:00Z") + 1m * check.at.seconds(),
  })
}

// Two of four probes have to agree, and a day may qualify after ten minutes on end.
fn court_of_four(disregarded: [Text] = []) -> CourtJson {
  CourtJson {
    time_zone: "UTC",
    first_day: "2025-01-06",
    thresholds: [ThresholdJson { from: "23:00", until: "23:30", seconds: 600, continuous: true }],
    probes: ["east", "north", "south", "west"],
    disregard: disregarded.map(probe => faulty(probe, "2025-01-07")),
  }
}

// Returns the finding, the thresholds and the periods in Tuesday's draft.
fn judged_tuesday() -> Text {
  (above_checks, _) = output_of(draft_tuesday).cut_text("\n\nCHECKS")
  above_checks.trim_prefix("{draft_heading}Court: Example Court\nDay: Tuesday 2025-01-07, UTC\n")
}

test "one inconclusive check in an outage doesn't rule the day out" {
  with_folder(court_of_four(), late_checks("++++++++++xxxxxxx?xxxxxxxx+++++", failing), () => {
    expect judged_tuesday() == """
      Finding: undetermined
      No threshold was confirmed as met, but one could have been in the unknown time.

      THRESHOLDS
      Hours           Counting          Needs  Confirmed  With unknown
      23:00 to 23:30  longest outage  0:10:00    0:07:00       0:17:00

      PERIODS
      From          Until           Length  State
      00:00:00 UTC  23:00:00 UTC  23:00:00  unknown
      23:00:00 UTC  23:09:00 UTC   0:09:00  working
      23:09:00 UTC  23:10:00 UTC   0:01:00  unknown
      23:10:00 UTC  23:16:00 UTC   0:06:00  unavailable
      23:16:00 UTC  23:18:00 UTC   0:02:00  unknown
      23:18:00 UTC  23:25:00 UTC   0:07:00  unavailable
      23:25:00 UTC  23:26:00 UTC   0:01:00  unknown
      23:26:00 UTC  23:30:00 UTC   0:04:00  working
      23:30:00 UTC  end of day     0:30:00  unknown
      In all: 0:13:00 working, 0:13:00 unavailable, 23:34:00 unknown.
      """
  })
}

test "silent probes leave time unknown only as far as max_gap from a failure" {
  with_folder(court_of_four(), late_checks("??????????x????????????????????", silent), () => {
    expect judged_tuesday() == """
      Finding: does not qualify
      No threshold was met, even if all the unknown time was an outage.

      THRESHOLDS
      Hours           Counting          Needs  Confirmed  With unknown
      23:00 to 23:30  longest outage  0:10:00    0:00:00       0:06:01

      PERIODS
      From          Until           Length  State
      00:00:00 UTC  23:00:00 UTC  23:00:00  unknown
      23:00:00 UTC  23:07:00 UTC   0:07:00  working
      23:07:00 UTC  23:13:01 UTC   0:06:01  unknown
      23:13:01 UTC  23:30:00 UTC   0:16:59  working
      23:30:00 UTC  end of day     0:30:00  unknown
      In all: 0:23:59 working, 0:00:00 unavailable, 23:36:01 unknown.
      """
  })
}

test "a silent or disregarded probe might have confirmed another's failures" {
  (east, disregarded): (Str, List<Text>) = each((silent, []), (passing, ["east"]))
  with_folder(court_of_four(disregarded), late_checks(east, failing), () => {
    expect judged_tuesday() == """
      Finding: undetermined
      No threshold was confirmed as met, but one could have been in the unknown time.

      THRESHOLDS
      Hours           Counting          Needs  Confirmed  With unknown
      23:00 to 23:30  longest outage  0:10:00    0:00:00       0:17:00

      PERIODS
      From          Until           Length  State
      00:00:00 UTC  23:00:00 UTC  23:00:00  unknown
      23:00:00 UTC  23:09:00 UTC   0:09:00  working
      23:09:00 UTC  23:26:00 UTC   0:17:00  unknown
      23:26:00 UTC  23:30:00 UTC   0:04:00  working
      23:30:00 UTC  end of day     0:30:00  unknown
      In all: 0:13:00 working, 0:00:00 unavailable, 23:47:00 unknown.
      """
  })
}

test "failures cast no doubt if they're disregarded, or if every other probe passed" {
  (east, disregarded): (Str, List<Text>) = each((silent, ["north"]), (passing, []))
  with_folder(court_of_four(disregarded), late_checks(east, failing), () => {
    expect judged_tuesday() == """
      Finding: does not qualify
      No threshold was met, even if all the unknown time was an outage.

      THRESHOLDS
      Hours           Counting          Needs  Confirmed  With unknown
      23:00 to 23:30  longest outage  0:10:00    0:00:00       0:00:00

      PERIODS
      From          Until           Length  State
      00:00:00 UTC  23:00:00 UTC  23:00:00  unknown
      23:00:00 UTC  23:30:00 UTC   0:30:00  working
      23:30:00 UTC  end of day     0:30:00  unknown
      In all: 0:30:00 working, 0:00:00 unavailable, 23:30:00 unknown.
      """
  })
}

test "a probe is counted if it has a check within max_gap of the day, even if it's retired" {
  (at, expected) = each(
    ("2025-01-06T23:56:59Z", "does not qualify"),
    ("2025-01-06T23:57:00Z", "undetermined"),
    ("2025-01-08T00:03:00Z", "undetermined"),
    ("2025-01-08T00:03:01Z", "does not qualify"),
  )
  probe = each("east", "retired")
  lone_check = checks_at([moment_of(at)], [probe], :passed)
  with_folder(court_of_four(), late_checks("", failing) + lone_check, () => {
    expect judged_tuesday().starts_with("Finding: {expected}\n")
  })
}

// ## Lost files

fn dispute_over(file: Str) -> CommandResult {
  message = "{file} and its copy differ, and either could be the one that was issued"
  CommandResult { exit_code: 4, stderr: "witness: {message}\n" }
}

test "the loss of a day's latest text is noticed, and its copy brings it back" {
  file = each(sunday_file, sunday_correction_file)
  with_correction_needed(() => {
    if file == sunday_correction_file { _ = output_of(correct_sunday) }
    issued = output_of("show c 2027-02-28")
    remove_file("c/statements/{file}")
    expect_damage(damage_to(file))
    expect read_file("c/statements/{file}") is none

    write_file("c/statements/{file}", text_of("c/copies/{file}"))
    expect output_of("show c 2027-02-28") == issued
  })
}

test "so is the loss of the whole folder of statements" {
  with_correction_needed(() => {
    _ = output_of(correct_sunday)
    for file in [sunday_file, sunday_correction_file] { remove_file("c/statements/{file}") }
    remove_file("c/statements")
    expect run_command("list c").exit_code == 4
    expect_damage(damage_to(sunday_file))
  })
}

test "so is another text in a statement's place, even with a good digest" {
  with_correction_needed(() => {
    other = Edition.original(date_of("2027-02-28"), Clock.now(), "Finding: may qualify\n")
    write_file("c/statements/{sunday_file}", other.text)
    expect_damage(dispute_over(sunday_file))
  })
}

test "a true statement isn't blamed for another text in its copy's place" {
  with_correction_needed(() => {
    other = Edition.original(date_of("2027-02-28"), Clock.now(), "Finding: may qualify\n")
    write_file("c/copies/{sunday_file}", other.text)
    expect run_command("show c 2027-02-28") == dispute_over(sunday_file)
  })
}

test "whatever befalls one file, no other is blamed and no other text is shown" {
  (folder, file) = (each("statements", "copies"), each(sunday_file, sunday_correction_file))
  mishap = each("removed", "emptied", "edited", "forged")
  with_correction_needed(() => {
    issued = output_of(correct_sunday)
    path = "c/{folder}/{file}"
    edited = text_of(path).replace("Finding: court closed", "Finding: may qualify")
    match mishap {
      "removed" => remove_file(path)
      "emptied" => write_file(path, "")
      "edited" => write_file(path, edited)
      else => write_file(path, with_good_digest(edited))
    }

    expect run_command("show c 2027-02-28") == match (folder, mishap) {
      (_, "forged") => dispute_over(file)
      ("copies", "removed") => CommandResult { exit_code: 0, stdout: issued }
      else => damage_to(path.trim_prefix("c/").trim_prefix("statements/"))
    }
  })
}

test "a damaged copy is named, and is made again once it's removed" {
  with_one_day(() => {
    _ = output_of("issue c")
    edit_file("c/copies/{sunday_file}", "court closed", "may qualify")
    expect_damage(damage_to("copies/{sunday_file}"))

    remove_file("c/copies/{sunday_file}")
    expect output_of("issue c") == ""
    expect read_file("c/copies/{sunday_file}") == output_of("show c 2027-02-28")
  })
}

test "statements that have no copies still count, and get them from the next issue or correct" {
  (command, exit_code) = each(("issue c", 0), (correct_sunday, 1))
  with_correction_needed(() => {
    corrected = output_of(correct_sunday)
    for file in [sunday_file, sunday_correction_file] { remove_file("c/copies/{file}") }
    remove_file("c/copies")
    expect output_of("show c 2027-02-28") == corrected

    expect run_command(command).exit_code == exit_code
    for file in [sunday_file, sunday_correction_file] {
      expect read_file("c/copies/{file}") == text_of("c/statements/{file}")
    }
  })
}

test "copies that can't be read aren't taken for none" {
  with_one_day(() => {
    write_file("c/copies", "")
    expect run_command("list c").exit_code == 3

    remove_file("c/copies")
    _ = output_of("issue c")
    remove_file("c/copies/{sunday_file}")
    write_file("c/copies/{sunday_file}/in-the-way", "")
    expect run_command("list c").exit_code == 3
  })
}

test "a damaged statement isn't copied" {
  with_one_day(() => {
    _ = output_of("issue c")
    remove_file("c/copies/{sunday_file}")
    edit_file("c/statements/{sunday_file}", "court closed", "may qualify")
    expect_damage(damage_to(sunday_file))
    expect read_file("c/copies/{sunday_file}") is none
  })
}

// ## The list

test "the list has the finding that's in force for each day, and goes on past damage" {
  with_record(() => {
    expect output_of("list c") == "" and run_command("list elsewhere").exit_code == 2
    _ = output_of("issue c")
    edit_court(court => court.holidays = ["2027-02-26"])
    _ = output_of(correct_friday)
    edit_file("c/statements/2027-02-27.txt", "court closed", "may qualify")
    expect run_command("list c") == CommandResult {
      exit_code: 4,
      stdout: """
        2027-02-25  undetermined
        2027-02-26  court closed (correction 1)
        2027-02-27  DAMAGED
        2027-02-28  court closed

        """,
      stderr: "witness: 2027-02-27.txt isn't as it was issued\n",
    }
  })
}

test "the list shows each hole from the first day up to the latest that was issued" {
  with_folder(week_in_utc, [], () => {
    for day in [24, 28] { block_checks(day) }
    _ = run_command("issue c")
    listed = """
      2027-02-22  undetermined
      2027-02-23  NOT ISSUED
      2027-02-24  NOT ISSUED
      2027-02-25  NOT ISSUED
      2027-02-26  undetermined

      """
    expect output_of("list c") == listed

    edit_court(court => court.first_day = "2027-02-21")
    expect output_of("list c") == "2027-02-21  NOT ISSUED\n{listed}"

    // A statement from before the first day is still listed, but a hole there isn't.
    edit_court(court => court.first_day = "2027-02-24")
    expect output_of("list c") == listed.replace("2027-02-23  NOT ISSUED\n", "")

    // A statement that's lost was still issued.
    remove_file("c/statements/2027-02-26.txt")
    result = run_command("list c")
    expect result.exit_code == 4 and result.stdout.ends_with("NOT ISSUED\n2027-02-26  DAMAGED\n")
  })
}
