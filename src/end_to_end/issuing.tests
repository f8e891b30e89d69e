// Tests when `witness issue` gives a day its statement, and that it does so only once.
import server/scenarios {
  CommandResult, check_all_or_nothing, check_concurrent, read_file, run_command, wait, write_file,
}
import ../courts { CourtJson, TimingJson, district_court }
import ../scenes { edit_court, edit_file, output_of, refusal, with_folder }
import ./february { with_one_day, with_record }

with scenarios

test "each day that's over gets one statement, even if the witness never ran" {
  with_record(() => {
    expect run_command("show c 2027-02-26")
      == refusal("no statement has been issued for 2027-02-26")
    expect output_of("issue c") == """
      issued 2027-02-25: undetermined
      issued 2027-02-26: may qualify
      issued 2027-02-27: court closed
      issued 2027-02-28: court closed

      """
    expect output_of("issue c") == ""

    text = output_of("show c 2027-02-26")
    expect text.starts_with(
      "FILING OUTAGE STATEMENT FOR 2027-02-26\nIssued: 2027-03-01 09:00:00 UTC"
    )
    expect read_file("c/statements/2027-02-26.txt") == text
  })
}

test "a statement waits for the last check that could bear on its day" {
  with_record(() => {
    _ = output_of("issue c")
    wait(20h + 329s)
    expect output_of("issue c") == ""
    wait(1s)
    expect output_of("issue c") == "issued 2027-03-01: undetermined\n"
  })
}

test "a statement waits longer at a court whose checks may be further apart, or take longer" {
  timing = TimingJson { max_gap: 900, probe_timeout: 300 }
  with_folder(CourtJson { ..district_court, timing }, [], () => {
    _ = output_of("issue c")
    wait(20h + 1259s)
    expect output_of("issue c") == ""
    wait(1s)
    expect output_of("issue c") == "issued 2027-03-01: undetermined\n"
  })
}

test "a record that can't be read isn't taken for a day with no checks" {
  obstacle = each("c/checks", "c/checks/2027-02-28.jsonl/in-the-way")
  with_one_day(() => {
    write_file(obstacle, "")
    expect run_command("issue c").exit_code == 3
    expect output_of("list c") == ""
  })
}

test "new settings don't change an issued statement" {
  with_record(() => {
    _ = output_of("issue c")
    issued = output_of("show c 2027-02-26")
    edit_court(court => court.holidays = ["2027-02-26"])
    expect output_of("issue c") == "" and output_of("show c 2027-02-26") == issued

    write_file("c/court.json", "\{")
    expect output_of("show c 2027-02-26") == issued
  })
}

test "a statement that was edited by hand isn't shown, or issued again" {
  with_record(() => {
    _ = output_of("issue c")
    edit_file("c/statements/2027-02-25.txt", "undetermined", "may qualify")
    expect output_of("issue c") == ""
    expect run_command("show c 2027-02-25")
      == CommandResult { exit_code: 4, stderr: "witness: 2027-02-25.txt isn't as it was issued\n" }
  })
}

test "whatever fails, a statement is issued whole or not at all" {
  with_one_day(() => check_all_or_nothing("issue c", reads: ["show c 2027-02-28"]))
}

test "two runs at once issue a statement once" {
  with_one_day(() => check_concurrent("issue c", "issue c", reads: ["show c 2027-02-28"]))
}
