// Tests `witness rule`, and what a later correction does to a ruling.
import server/scenarios {
  check_all_or_nothing, check_concurrent, read_file, remove_file, run_command, wait, write_file,
}
import ../courts { CourtJson, district_court, faulty }
import ../edition { Edition }
import ../samples { date_of }
import ../scenes {
  damage_to, edit_court, edit_file, output_of, refusal, with_folder, with_good_digest,
}
import ./february {
  block_checks, correct_sunday, expect_damage, grant_sunday, sunday_correction_file, with_one_day,
}

with scenarios

const deny_sunday = "rule c 2027-02-28 --extension denied --by C --reason D"

// The court is open on Sundays, so with no checks the day is issued as undetermined.
fn with_ruling_needed(scene: fn()) {
  with_folder(CourtJson { ..district_court, first_day: "2027-02-28", open_on: ["sun"] }, [], () => {
    _ = output_of("issue c")
    scene()
  })
}

test "a ruling is the next correction, and repeats the description word for word" {
  with_ruling_needed(() => {
    original = output_of("show c 2027-02-28")
    line = "2027-02-28  undetermined, extension granted (correction 1)\n"
    expect output_of(grant_sunday) == line and output_of("list c") == line

    (heading, _) = original.cut_text("\n\n")
    new_heading = """
      CORRECTION 1 TO THE FILING OUTAGE STATEMENT FOR 2027-02-28
      Replaces the text with SHA-256: {original.last_bytes(65).trim()}
      Issued: 2027-03-01 09:00:00 UTC
      Corrected by: A
      Reason: B
      Ruling: extension granted
      """
    ruling = with_good_digest(original.replace(heading, new_heading))
    expect output_of("show c 2027-02-28") == ruling
    expect read_file("c/copies/{sunday_correction_file}") == ruling
    expect output_of("show c 2027-02-28 --correction 0") == original
  })
}

test "the opposite ruling reverses one, and the same ruling is refused" {
  with_ruling_needed(() => {
    _ = output_of(grant_sunday)
    expect run_command(deny_sunday.replace("denied", "granted"))
      == refusal("2027-02-28 already has that ruling: extension granted")
    expect output_of(deny_sunday) == "2027-02-28  undetermined, extension denied (correction 2)\n"
    expect run_command(deny_sunday)
      == refusal("2027-02-28 already has that ruling: extension denied")
    expect output_of(grant_sunday) == "2027-02-28  undetermined, extension granted (correction 3)\n"
  })
}

test "a ruling needs a statement whose finding in force is undetermined" {
  with_ruling_needed(() => {
    for date in ["2027-02-27", "2027-03-01", "9999-12-31"] {
      expect run_command(grant_sunday.replace("2027-02-28", date))
        == refusal("no statement has been issued for {date}")
    }

    edit_court(court => court.open_on = ["mon"])
    _ = output_of(correct_sunday)
    expect run_command(grant_sunday) == refusal("2027-02-28 isn't undetermined: court closed")
  })
}

test "a ruling waits for its day to be due, by the settings as they are now" {
  with_ruling_needed(() => {
    edit_court(court => court.time_zone = "Pacific/Honolulu")
    wait(1h + 329s)
    expect run_command(grant_sunday)
      == refusal("by court.json, the checks for 2027-02-28 aren't all in yet")
    wait(1s)
    expect run_command(grant_sunday).exit_code == 0
  })
}

test "a statement for the last date of all is never due for a ruling or a correction" {
  command = each(grant_sunday, correct_sunday).replace("2027-02-28", "9999-12-31")
  with_one_day(() => {
    early = Edition.original(date_of("9999-12-31"), Clock.now(), "Finding: undetermined\n")
    write_file("c/statements/9999-12-31.txt", early.text)
    expect run_command(command)
      == refusal("by court.json, the checks for 9999-12-31 aren't all in yet")
  })
}

test "a ruling isn't affected by a new calendar, unreadable checks or a mistyped probe" {
  with_ruling_needed(() => {
    edit_court(court => court.open_on = [])
    edit_court(court => court.disregard = [faulty("East", "2027-02-28")])
    block_checks(28)
    expect output_of(grant_sunday) == "2027-02-28  undetermined, extension granted (correction 1)\n"
  })
}

test "a ruling needs a decision, and a name and a reason of one line each" {
  options = each(
    "--by A --reason B",
    "--extension granted --by A",
    "--extension granted --reason B",
    "--extension maybe --by A --reason B",
    "--extension granted --by ' ' --reason B",
    "--extension denied --by A --reason 'B\nRuling: extension granted'",
  )
  with_ruling_needed(() => {
    expect run_command("rule c 2027-02-28 {options}").exit_code == 2
    expect output_of("list c") == "2027-02-28  undetermined\n"
  })
}

test "a correction makes the ruling in force lapse, and it doesn't come back" {
  with_ruling_needed(() => {
    for command in [deny_sunday, grant_sunday] { _ = output_of(command) }
    edit_court(court => court.name = "Eastern District Court")
    expect output_of(correct_sunday).contains("Reason: B\nLapsed: the ruling in correction 2\n\n")
    expect output_of("list c") == "2027-02-28  undetermined (correction 3)\n"

    edit_court(court => court.name = district_court.name)
    expect output_of(correct_sunday).contains("Reason: B\n\n")
    expect output_of("list c") == "2027-02-28  undetermined (correction 4)\n"
    expect output_of(grant_sunday) == "2027-02-28  undetermined, extension granted (correction 5)\n"
  })
}

test "a correction that would change nothing is refused, and the ruling stands" {
  with_ruling_needed(() => {
    line = output_of(grant_sunday)
    expect run_command(correct_sunday)
      == refusal("the statement for 2027-02-28 already agrees with court.json and the record")
    expect output_of("list c") == line
  })
}

test "a ruling that's lost or edited leaves its day damaged" {
  is_lost = each(true, false)
  with_ruling_needed(() => {
    _ = output_of(deny_sunday)
    path = "c/statements/{sunday_correction_file}"
    if is_lost { remove_file(path) } else { edit_file(path, "denied", "granted") }
    expect_damage(damage_to(sunday_correction_file))
  })
}

test "whatever fails, a ruling is made whole or not at all" {
  with_ruling_needed(() => check_all_or_nothing(grant_sunday, reads: ["show c 2027-02-28"]))
}

test "a ruling takes turns with another ruling, or with a correction" {
  other = each(grant_sunday, deny_sunday, correct_sunday)
  with_ruling_needed(() => {
    edit_court(court => court.open_on = ["mon"])
    check_concurrent(grant_sunday, other, reads: ["show c 2027-02-28"])
  })
}
