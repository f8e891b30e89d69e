// Tests the settings that every command refuses. The commands' own tests are in end_to_end/, and in
// the tests of deadline, watch and filing.
import server/scenarios { CommandResult, run_command }
import ./courts { CourtJson, district_court }
import ./end_to_end/february { with_one_day }
import ./samples { checks_at, moments_from }
import ./scenes { edit_court, output_of, with_folder }

with scenarios

test "no command takes a mistyped folder for a court's" {
  folder = each("elsewhere", "c/statements", ".")
  command = each(
    "watch {folder} --via reach",
    "draft {folder}",
    "issue {folder}",
    "list {folder}",
    "show {folder} 2027-02-28",
    "correct {folder} 2027-02-28 --by A --reason B",
    "rule {folder} 2027-02-28 --extension granted --by A --reason B",
    "deadline {folder} 2027-02-28",
    "deadline {folder} 2027-02-28 --through 2027-03-01",
  )
  with_one_day(() => {
    _ = output_of("issue c")
    result = run_command(command)
    expect result.exit_code == 2 and result.stderr.contains("court.json")
  })
}

// In EST, this outage would seem to be over before the threshold's hours begin at 23:00.
test "a zone such as EST, which would be an hour out in summer, is refused" {
  outage = moments_from("2025-07-08T23:10:00-04:00", "2025-07-08T23:25:00-04:00", 1m)
  settings = CourtJson { ..district_court, first_day: "2025-07-08" }
  with_folder(settings, checks_at(outage, ["east", "north"], :failed), () => {
    text = output_of("draft c 2025-07-08")
    expect text.contains("Finding: may qualify\n")
    expect text.contains("23:10:00 EDT  23:25:00 EDT   0:15:00  unavailable\n")

    edit_court(court => court.time_zone = each("EST", "GMT"))
    expect run_command(each("draft c 2025-07-08", "deadline c 2025-07-08", "issue c"))
      == CommandResult {
        exit_code: 2,
        stderr: "witness: court.json: \"time_zone\": must be a zone such as America/New_York\n",
      }
  })
}
