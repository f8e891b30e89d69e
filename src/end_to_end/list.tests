// Tests `witness list`.
import server/scenarios { CommandResult, remove_file, run_command }
import ../scenes { edit_court, edit_file, output_of, with_folder }
import ./february { block_checks, correct_friday, week_in_utc, with_record }

with scenarios

test "the list has the finding that's in force for each day, and goes on past damage" {
  with_record(() => {
    expect output_of("list c") == "" and run_command("list elsewhere").exit_code == 2
    _ = output_of("issue c")
    edit_court(court => court.holidays = ["2027-02-26"])
    _ = output_of(correct_friday)
    edit_file("c/statements/2027-02-27.txt", "court closed", "may qualify")
    expect run_command("list c") == CommandResult {
      exit_code: 4,
      stdout: """
        2027-02-25  undetermined
        2027-02-26  court closed (correction 1)
        2027-02-27  DAMAGED
        2027-02-28  court closed

        """,
      stderr: "witness: 2027-02-27.txt isn't as it was issued\n",
    }
  })
}

test "the list shows each hole from the first day up to the latest that was issued" {
  with_folder(week_in_utc, [], () => {
    for day in [24, 28] { block_checks(day) }
    _ = run_command("issue c")
    listed = """
      2027-02-22  undetermined
      2027-02-23  NOT ISSUED
      2027-02-24  NOT ISSUED
      2027-02-25  NOT ISSUED
      2027-02-26  undetermined

      """
    expect output_of("list c") == listed

    edit_court(court => court.first_day = "2027-02-21")
    expect output_of("list c") == "2027-02-21  NOT ISSUED\n{listed}"

    // A statement from before the first day is still listed, but a hole there isn't.
    edit_court(court => court.first_day = "2027-02-24")
    expect output_of("list c") == listed.replace("2027-02-23  NOT ISSUED\n", "")

    // A statement that's lost was still issued.
    remove_file("c/statements/2027-02-26.txt")
    result = run_command("list c")
    expect result.exit_code == 4 and result.stdout.ends_with("NOT ISSUED\n2027-02-26  DAMAGED\n")
  })
}
