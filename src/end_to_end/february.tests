// The scenes that this folder's tests share, at the district court. Each begins on Monday
// 2027-03-01 at 09:00 UTC, which is 04:00 in New York, so the last days of February are due.
import server/scenarios { CommandResult, run_command, write_file }
import ../courts { CourtJson, district_court }
import ../samples { friday_checks }
import ../scenes { edit_court, output_of, with_folder }

pub const correct_friday = "correct c 2027-02-26 --by 'A. Clerk' --reason 'It was a holiday'"
pub const correct_sunday = "correct c 2027-02-28 --by A --reason B"
pub const grant_sunday = "rule c 2027-02-28 --extension granted --by A --reason B"

pub const sunday_file = "2027-02-28.txt"
pub const sunday_correction_file = "2027-02-28.correction-1.txt"

// In UTC, a day needs its own file of checks and those on either side. The 22nd to the 28th are
// due.
pub const week_in_utc = CourtJson { ..district_court, time_zone: "UTC", first_day: "2027-02-22" }

// Runs a scene in which the folder c has a record of Friday 2027-02-26, by two probes.
pub fn with_record(scene: fn()) {
  with_folder(district_court, friday_checks(["east", "west"]), scene)
}

// Runs a scene in which only Sunday 2027-02-28 is due, and there are no checks.
pub fn with_one_day(scene: fn()) {
  with_folder(CourtJson { ..district_court, first_day: "2027-02-28" }, [], scene)
}

// Runs a scene in which Sunday has been issued, and the court's name has changed since.
pub fn with_correction_needed(scene: fn()) {
  with_one_day(() => {
    _ = output_of("issue c")
    edit_court(court => court.name = "Eastern District Court")
    scene()
  })
}

// Makes the file of checks for this day of February unreadable.
pub fn block_checks(day: Int) { write_file("c/checks/2027-02-{day}.jsonl/in-the-way", "") }

// No command may take an earlier text for the one in force, or issue another in the file's place.
pub fn expect_damage(damaged: CommandResult) {
  expect output_of("issue c") == ""
  expect run_command(correct_sunday) == damaged
  expect run_command(grant_sunday) == damaged
  expect run_command("show c 2027-02-28") == damaged
  expect run_command("list c") == CommandResult { ..damaged, stdout: "2027-02-28  DAMAGED\n" }
}
