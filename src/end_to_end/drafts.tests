// Tests `witness draft`.
import server/scenarios { CommandResult, run_command }
import ../courts { CourtJson, TimingJson, district_court }
import ../samples { checks_at, moment_of }
import ../scenes { edit_court, edit_file, output_of, refusal, with_folder }
import ./february { with_record }

with scenarios

test "a draft covers the court's day, from the files of two dates" {
  with_record(() => {
    text = output_of("draft c 2027-02-26")
    expect text.starts_with("DRAFT") and text.contains("Finding: may qualify\n")
    expect text.contains("In all: 21:48:00 working, 1:10:00 unavailable, 1:02:00 unknown.\n")
    expect output_of("draft c").contains("Day: Monday 2027-03-01")
  })
}

// In UTC, the checks on either side of the day are in other files.
test "the first and last seconds of a day are spoken for by checks as far away as max_gap allows" {
  max_gap = each(180, 900)
  (time_zone, offset) = each(("America/New_York", "-05:00"), ("UTC", "Z"))
  first_second_ends = moment_of("2027-02-26T00:00:01{offset}")
  last_second = moment_of("2027-02-26T23:59:59{offset}")
  moments = [
    first_second_ends - 1s * max_gap,
    first_second_ends,
    last_second,
    last_second + 1s * max_gap,
  ]
  settings = CourtJson { ..district_court, time_zone, timing: TimingJson { max_gap } }
  with_folder(settings, checks_at(moments, ["east", "west"], :failed), () => {
    expect output_of("draft c 2027-02-26").contains("0:00:02 unavailable, 23:59:58 unknown.\n")
  })
}

test "a damaged line in the record becomes unknown time" {
  with_record(() => {
    edit_file("c/checks/2027-02-26.jsonl", `19:30:00.000Z","probe":"east"`, "\u{0}\u{0}")
    result = run_command("draft c 2027-02-26")
    expect result.stdout.contains("14:29:00 EST  14:31:00 EST  0:02:00  unknown\n")
    expect result.stderr.contains("damaged lines left out: 1\n")
  })
}

test "a day outside the record, or bad settings, are refused" {
  with_record(() => {
    expect run_command("draft c 2027-02-24") == refusal("statements begin on 2027-02-25")
    expect run_command("draft c 9999-12-31") == refusal("9999-12-31 hasn't begun")
    expect run_command("draft c 2027-02-30").exit_code == 2
    expect run_command("draft elsewhere").exit_code == 2

    edit_court(court => court.time_zone = "America/Gotham")
    expect run_command("draft c") == CommandResult {
      exit_code: 2,
      stderr: "witness: court.json: \"time_zone\": must be a zone such as America/New_York\n",
    }
  })
}
