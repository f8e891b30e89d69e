// Tests what `witness issue` does with a day that's due, but can't be worked out.
import server/scenarios {
  CommandResult, main_host, read_file, remove_file, run_command, write_file,
}
import ../courts { CourtJson, DisregardJson, faulty }
import ../samples { friday_checks }
import ../scenes { edit_court, output_of, set_court, text_of, with_folder }
import ./february {
  block_checks, correct_sunday, sunday_file, week_in_utc, with_correction_needed, with_one_day,
}

with scenarios

fn faulty_on(probe: Str, days: [Int]) -> List<DisregardJson> {
  days.map(day => faulty(probe, "2027-02-{day}"))
}

fn deny_checks(day: Int) {
  path = "c/checks/2027-02-{day}.jsonl"
  write_file(path, "")
  main_host().edit_disk(disk => disk.denied.push(path))
}

fn unblock_checks(day: Int) {
  path = "c/checks/2027-02-{day}.jsonl"
  remove_file("{path}/in-the-way")
  main_host().edit_disk(disk => {
    _ = disk.folders.swap_remove(path)
    disk.denied.retain(each => each != path)
  })
}

test "an unreadable file holds back just the days that need it, until it's mended" {
  with_folder(week_in_utc, friday_checks(["east", "west"]), () => {
    block_checks(23)
    expect run_command("issue c") == CommandResult {
      exit_code: 3,
      stdout: """
        issued 2027-02-25: undetermined
        issued 2027-02-26: may qualify
        issued 2027-02-27: court closed
        issued 2027-02-28: court closed

        """,
      stderr: """
        witness: 2027-02-22 is held back: "c/checks/2027-02-23.jsonl": it's a folder
        witness: 2027-02-23 is held back: "c/checks/2027-02-23.jsonl": it's a folder
        witness: 2027-02-24 is held back: "c/checks/2027-02-23.jsonl": it's a folder

        """,
    }

    unblock_checks(23)
    expect output_of("issue c") == """
      issued 2027-02-22: undetermined
      issued 2027-02-23: undetermined
      issued 2027-02-24: undetermined

      """
    expect output_of("show c 2027-02-23").starts_with("FILING OUTAGE STATEMENT FOR 2027-02-23\n")
  })
}

test "a mistyped probe holds back its day, and an unreadable file on any day decides the exit code" {
  blocked = each(21, 25, 28)
  with_folder(CourtJson { ..week_in_utc, disregard: faulty_on("East", [25]) }, [], () => {
    block_checks(blocked)
    expect run_command("issue c").exit_code == 3

    unblock_checks(blocked)
    result = run_command("issue c")
    expect result.exit_code == 2
    expect result.stderr
      == "witness: 2027-02-25 is held back: "
        + "court.json disregards an unknown probe on 2027-02-25: \"East\"\n"
  })
}

test "a mistyped probe is no reason to hold back a day that's issued, or isn't due" {
  with_one_day(() => {
    _ = output_of("issue c")
    edit_court(court => court.disregard = [
      faulty("East", "2027-02-28"),
      faulty("East", "2027-03-01"),
    ])
    expect run_command("issue c") == CommandResult { exit_code: 0 }
  })
}

test "a day that's held back doesn't keep another's copy from being made" {
  with_folder(week_in_utc, [], () => {
    block_checks(23)
    expect run_command("issue c").exit_code == 3
    remove_file("c/copies/{sunday_file}")
    expect run_command("issue c").exit_code == 3
    expect read_file("c/copies/{sunday_file}") == text_of("c/statements/{sunday_file}")
  })
}

test "an issued day whose checks can't be read any more isn't held back, or corrected" {
  with_correction_needed(() => {
    block_checks(28)
    expect run_command("issue c") == CommandResult { exit_code: 0 }
    expect run_command(correct_sunday).exit_code == 3
    expect output_of("list c") == "2027-02-28  court closed\n"
  })
}

// A day at each place needs the files from this many dates before its own to this many after.
table Place | time_zone: Str     | earlier: Int | later: Int {
  greenwich | "UTC"              | 1            | 1
  new_york  | "America/New_York" | 0            | 1
  tokyo     | "Asia/Tokyo"       | 1            | 0
}

type DayOfMonth = Int where 21 <= it <= 28
type Mishap = folder_in_the_way | access_denied
type Days = List<DayOfMonth> where it.size <= 3
type Mishaps = List<(DayOfMonth, Mishap)> where it.size <= 3

// Returns the day of February that each line names first.
fn days_in(output: Str) -> List<Int> {
  output.lines().map(line => {
    (_, rest) = line.cut_text("2027-02-")
    (rest else panic("it names a date"))[..2].to_int() else panic("that's a day")
  })
}

test "whichever days are held back, they're named, and the others are issued" (
  place: Place,
  mishaps: Mishaps,
  mistyped: Days,
) {
  week = [22, 23, 24, 25, 26, 27, 28]
  unreadable =
    week.filter(day => mishaps.any(((at, _)) => day - place.earlier <= at <= day + place.later))
  held = week.filter(day => unreadable.has(day) or mistyped.has(day))
  settings = CourtJson {
    ..week_in_utc,
    time_zone: place.time_zone,
    disregard: faulty_on("East", mistyped),
  }

  with_folder(settings, [], () => {
    for day, mishap in Map.of_pairs(mishaps) {
      match mishap {
        :folder_in_the_way => block_checks(day)
        :access_denied => deny_checks(day)
      }
    }

    result = run_command("issue c")
    expect days_in(result.stdout) == week.filter(day => not held.has(day))
    expect days_in(result.stderr) == held
    expect result.exit_code
      == if held.is_empty() { 0 } else if unreadable.is_empty() { 2 } else { 3 }

    for (day, _) in mishaps { unblock_checks(day) }
    set_court(CourtJson { ..settings, disregard: faulty_on("east", mistyped) })
    expect days_in(output_of("issue c")) == held
  })
}
