// Tests `witness correct`.
import server/scenarios { check_all_or_nothing, check_concurrent, remove_file, run_command, wait }
import ../courts { district_court }
import ../scenes { edit_court, output_of, refusal }
import ./february {
  correct_friday, correct_sunday, with_correction_needed, with_one_day, with_record,
}

with scenarios

test "corrections are numbered, and every earlier text is kept" {
  with_record(() => {
    expect run_command(correct_friday) == refusal("no statement has been issued for 2027-02-26")
    _ = output_of("issue c")
    original = output_of("show c 2027-02-26")
    expect run_command(correct_friday)
      == refusal("the statement for 2027-02-26 already agrees with court.json and the record")

    edit_court(court => court.holidays = ["2027-02-26"])
    first = output_of(correct_friday)
    expect first.starts_with("CORRECTION 1 TO THE FILING OUTAGE STATEMENT FOR 2027-02-26\n")
    expect first.contains("Replaces the text with SHA-256: {original.last_bytes(65)}")
    expect first.contains("Corrected by: A. Clerk\nReason: It was a holiday\n")
    expect first.contains("Finding: court closed\n")

    edit_court(court => court.holidays = district_court.holidays)
    second = output_of(correct_friday)
    expect second.starts_with("CORRECTION 2 ") and second.contains("Finding: may qualify\n")

    expect output_of("show c 2027-02-26") == second
    expect output_of("show c 2027-02-26 --correction 1") == first
    expect output_of("show c 2027-02-26 --correction 0") == original
    expect run_command("show c 2027-02-26 --correction 3")
      == refusal("the statement for 2027-02-26 has no correction 3")
  })
}

test "the tenth correction comes after the ninth" {
  with_one_day(() => {
    _ = output_of("issue c")
    for number in 1..=11 {
      edit_court(court => court.name = "Court {number}")
      expect output_of(correct_sunday).starts_with("CORRECTION {number} TO")
    }

    expect output_of("list c") == "2027-02-28  court closed (correction 11)\n"
  })
}

test "a reason that quotes a finding doesn't change the one that's listed" {
  with_correction_needed(() => {
    _ = output_of("correct c 2027-02-28 --by A --reason 'Finding: may qualify'")
    expect output_of("list c") == "2027-02-28  court closed (correction 1)\n"
  })
}

test "a correction needs a name and a reason, each of one line" {
  with_one_day(() => {
    for options in ["--by A", "--by ' ' --reason B", "--by A --reason 'B\nFinding: may qualify'"] {
      expect run_command("correct c 2027-02-28 {options}").exit_code == 2
    }
  })
}

// It's still 23:00 on Sunday in Honolulu.
test "a correction waits for its day to be over, by the corrected settings" {
  with_correction_needed(() => {
    edit_court(court => court.time_zone = "Pacific/Honolulu")
    too_soon = refusal("by court.json, the checks for 2027-02-28 aren't all in yet")
    expect run_command(correct_sunday) == too_soon
    wait(1h + 329s)
    expect run_command(correct_sunday) == too_soon
    wait(1s)
    expect output_of(correct_sunday).starts_with("CORRECTION 1 ")
  })
}

test "a corrected statement whose original was removed isn't shown, or issued again" {
  with_correction_needed(() => {
    _ = output_of(correct_sunday)
    remove_file("c/statements/2027-02-28.txt")
    expect output_of("issue c") == ""
    expect run_command("show c 2027-02-28").exit_code == 4
    expect run_command(correct_sunday).exit_code == 4
  })
}

test "whatever fails, a correction is made whole or not at all" {
  with_correction_needed(() => check_all_or_nothing(correct_sunday, reads: ["show c 2027-02-28"]))
}

test "of two clerks who make the same correction at once, only one does" {
  with_correction_needed(() => {
    other = "correct c 2027-02-28 --by C --reason D"
    check_concurrent(correct_sunday, other, reads: ["show c 2027-02-28"])
  })
}
