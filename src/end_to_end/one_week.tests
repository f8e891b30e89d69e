// Tests several commands on one folder, whose week has a correction, a hole and each open finding.
import server/scenarios { CommandResult, run_command, write_file }
import ../courts { CourtJson, ThresholdJson, faulty }
import ../edition { Edition }
import ../evidence { Check, Outcome }
import ../samples { checks_at, date_of, moments_from }
import ../scenes { dispute_over, output_of, refusal, run_at, set_court, with_folder }

with scenarios

const court = CourtJson {
  time_zone: "UTC",
  first_day: "2025-01-06",
  thresholds: [ThresholdJson { from: "23:00", until: "23:04", seconds: 120 }],
  probes: ["east", "north"],
}

fn checks_on(date: Str, outcome: Outcome) -> List<Check> {
  checks_at(moments_from("{date}T23:00:00Z", "{date}T23:04:00Z", 2m), ["east", "north"], outcome)
}

// Monday is corrected to "may qualify", Tuesday is undetermined, Wednesday has no statement,
// Thursday does not qualify, and Friday may qualify.
fn with_week(scene: fn()) {
  checks = checks_on("2025-01-06", :failed)
    + checks_on("2025-01-07", :inconclusive)
    + checks_on("2025-01-09", :passed)
    + checks_on("2025-01-10", :failed)
  with_folder(CourtJson { ..court, disregard: [faulty("east", "2025-01-06")] }, checks, () => {
    run_at("2025-01-07T00:06:00Z", "issue c")
    set_court(court)
    run_at(
      "2025-01-07T10:00:00Z",
      "correct c 2025-01-06 --by 'A. Clerk' --reason 'East was sound after all'",
    )
    run_at("2025-01-08T00:06:00Z", "issue c")
    set_court(CourtJson { ..court, first_day: "2025-01-09" })
    run_at("2025-01-11T00:06:00Z", "issue c")
    set_court(court)
    scene()
  })
}

test "a week's notice goes by each day's text in force, or else by the calendar" {
  with_week(() => {
    expect output_of("deadline c 2025-01-06 --through 2025-01-13") == """
      2025-01-06  moves to Tuesday 2025-01-07, pending a ruling
      2025-01-07  unchanged, pending a ruling
      2025-01-08  unchanged, pending its statement
      2025-01-09  unchanged
      2025-01-10  moves to Monday 2025-01-13, pending its statement
      2025-01-11  moves to Monday 2025-01-13, pending its statement
      2025-01-12  moves to Monday 2025-01-13, pending its statement
      2025-01-13  unchanged, pending its statement

      """
  })
}

test "a corrected day keeps its original word for word, and needs no second correction" {
  with_week(() => {
    expect output_of("show c 2025-01-06 --correction 0")
      .ends_with("489cf93fdab67ac9cf31ccd7a6ff8f066dbe981bba611ef6f0b21b903290bc14\n")
    expect run_command("correct c 2025-01-06 --by 'A. Clerk' --reason 'Counsel asked'")
      == refusal("the statement for 2025-01-06 already agrees with court.json and the record")
  })
}

test "a correction names the next day's file of checks if that can't be read" {
  with_week(() => {
    write_file("c/checks/2025-01-11.jsonl/in-the-way", "")
    expect run_command("correct c 2025-01-10 --by 'A. Clerk' --reason 'Counsel asked'")
      == CommandResult {
        exit_code: 3,
        stderr: "witness: \"c/checks/2025-01-11.jsonl\": it's a folder\n",
      }
  })
}

test "a forged statement isn't shown, and the list gives the rest of the week" {
  with_week(() => {
    forged = Edition.original(date_of("2025-01-09"), Clock.now(), "Finding: undetermined\n")
    write_file("c/statements/2025-01-09.txt", forged.text)
    expect run_command("show c 2025-01-09") == dispute_over("2025-01-09.txt")
    expect run_command("list c") == CommandResult {
      ..dispute_over("2025-01-09.txt"),
      stdout: """
        2025-01-06  may qualify (correction 1)
        2025-01-07  undetermined
        2025-01-08  NOT ISSUED
        2025-01-09  DAMAGED
        2025-01-10  may qualify

        """,
    }
  })
}
