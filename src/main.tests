// Tests the settings that every command refuses. The commands' own tests are in end_to_end/, and in
// the tests of deadline, watch and filing.
import server/scenarios { CommandResult, read_file, remove_file, run_command, write_file }
import ./courts { CourtJson, district_court }
import ./edition { Edition }
import ./end_to_end/february {
  block_checks, correct_friday, correct_sunday, expect_damage, sunday_correction_file, sunday_file,
  week_in_utc, with_correction_needed, with_one_day, with_record,
}
import ./samples { checks_at, date_of, moments_from }
import ./scenes {
  damage_to, edit_court, edit_file, output_of, text_of, with_folder, with_good_digest,
}

with scenarios

test "no command takes a mistyped folder for a court's" {
  folder = each("elsewhere", "c/statements", ".")
  command = each(
    "watch {folder} --via reach",
    "draft {folder}",
    "issue {folder}",
    "list {folder}",
    "show {folder} 2027-02-28",
    "correct {folder} 2027-02-28 --by A --reason B",
    "rule {folder} 2027-02-28 --extension granted --by A --reason B",
    "deadline {folder} 2027-02-28",
    "deadline {folder} 2027-02-28 --through 2027-03-01",
  )
  with_one_day(() => {
    _ = output_of("issue c")
    result = run_command(command)
    expect result.exit_code == 2 and result.stderr.contains("court.json")
  })
}

// In EST, this outage would seem to be over before the threshold's hours begin at 23:00.
test "a zone such as EST, which would be an hour out in summer, is refused" {
  outage = moments_from("2025-07-08T23:10:00-04:00", "2025-07-08T23:25:00-04:00", 1m)
  settings = CourtJson { ..district_court, first_day: "2025-07-08" }
  with_folder(settings, checks_at(outage, ["east", "north"], :failed), () => {
    text = output_of("draft c 2025-07-08")
    expect text.contains("Finding: may qualify\n")
    expect text.contains("23:10:00 EDT  23:25:00 EDT   0:15:00  unavailable\n")

    edit_court(court => court.time_zone = each("EST", "GMT"))
    expect run_command(each("draft c 2025-07-08", "deadline c 2025-07-08", "issue c"))
      == CommandResult {
        exit_code: 2,
        stderr: "witness: court.json: \"time_zone\": must be a zone such as America/New_York\n",
      }
  })
}

// ## Lost files

fn dispute_over(file: Str) -> CommandResult {
  message = "{file} and its copy differ, and either could be the one that was issued"
  CommandResult { exit_code: 4, stderr: "witness: {message}\n" }
}

test "the loss of a day's latest text is noticed, and its copy brings it back" {
  file = each(sunday_file, sunday_correction_file)
  with_correction_needed(() => {
    if file == sunday_correction_file { _ = output_of(correct_sunday) }
    issued = output_of("show c 2027-02-28")
    remove_file("c/statements/{file}")
    expect_damage(damage_to(file))
    expect read_file("c/statements/{file}") is none

    write_file("c/statements/{file}", text_of("c/copies/{file}"))
    expect output_of("show c 2027-02-28") == issued
  })
}

test "so is the loss of the whole folder of statements" {
  with_correction_needed(() => {
    _ = output_of(correct_sunday)
    for file in [sunday_file, sunday_correction_file] { remove_file("c/statements/{file}") }
    remove_file("c/statements")
    expect run_command("list c").exit_code == 4
    expect_damage(damage_to(sunday_file))
  })
}

test "so is another text in a statement's place, even with a good digest" {
  with_correction_needed(() => {
    other = Edition.original(date_of("2027-02-28"), Clock.now(), "Finding: may qualify\n")
    write_file("c/statements/{sunday_file}", other.text)
    expect_damage(dispute_over(sunday_file))
  })
}

test "a true statement isn't blamed for another text in its copy's place" {
  with_correction_needed(() => {
    other = Edition.original(date_of("2027-02-28"), Clock.now(), "Finding: may qualify\n")
    write_file("c/copies/{sunday_file}", other.text)
    expect run_command("show c 2027-02-28") == dispute_over(sunday_file)
  })
}

test "whatever befalls one file, no other is blamed and no other text is shown" {
  (folder, file) = (each("statements", "copies"), each(sunday_file, sunday_correction_file))
  mishap = each("removed", "emptied", "edited", "forged")
  with_correction_needed(() => {
    issued = output_of(correct_sunday)
    path = "c/{folder}/{file}"
    edited = text_of(path).replace("Finding: court closed", "Finding: may qualify")
    match mishap {
      "removed" => remove_file(path)
      "emptied" => write_file(path, "")
      "edited" => write_file(path, edited)
      else => write_file(path, with_good_digest(edited))
    }

    expect run_command("show c 2027-02-28") == match (folder, mishap) {
      (_, "forged") => dispute_over(file)
      ("copies", "removed") => CommandResult { exit_code: 0, stdout: issued }
      else => damage_to(path.trim_prefix("c/").trim_prefix("statements/"))
    }
  })
}

test "a damaged copy is named, and is made again once it's removed" {
  with_one_day(() => {
    _ = output_of("issue c")
    edit_file("c/copies/{sunday_file}", "court closed", "may qualify")
    expect_damage(damage_to("copies/{sunday_file}"))

    remove_file("c/copies/{sunday_file}")
    expect output_of("issue c") == ""
    expect read_file("c/copies/{sunday_file}") == output_of("show c 2027-02-28")
  })
}

test "statements that have no copies still count, and get them from the next issue or correct" {
  (command, exit_code) = each(("issue c", 0), (correct_sunday, 1))
  with_correction_needed(() => {
    corrected = output_of(correct_sunday)
    for file in [sunday_file, sunday_correction_file] { remove_file("c/copies/{file}") }
    remove_file("c/copies")
    expect output_of("show c 2027-02-28") == corrected

    expect run_command(command).exit_code == exit_code
    for file in [sunday_file, sunday_correction_file] {
      expect read_file("c/copies/{file}") == text_of("c/statements/{file}")
    }
  })
}

test "copies that can't be read aren't taken for none" {
  with_one_day(() => {
    write_file("c/copies", "")
    expect run_command("list c").exit_code == 3

    remove_file("c/copies")
    _ = output_of("issue c")
    remove_file("c/copies/{sunday_file}")
    write_file("c/copies/{sunday_file}/in-the-way", "")
    expect run_command("list c").exit_code == 3
  })
}

test "a damaged statement isn't copied" {
  with_one_day(() => {
    _ = output_of("issue c")
    remove_file("c/copies/{sunday_file}")
    edit_file("c/statements/{sunday_file}", "court closed", "may qualify")
    expect_damage(damage_to(sunday_file))
    expect read_file("c/copies/{sunday_file}") is none
  })
}

// ## The list

test "the list has the finding that's in force for each day, and goes on past damage" {
  with_record(() => {
    expect output_of("list c") == "" and run_command("list elsewhere").exit_code == 2
    _ = output_of("issue c")
    edit_court(court => court.holidays = ["2027-02-26"])
    _ = output_of(correct_friday)
    edit_file("c/statements/2027-02-27.txt", "court closed", "may qualify")
    expect run_command("list c") == CommandResult {
      exit_code: 4,
      stdout: """
        2027-02-25  undetermined
        2027-02-26  court closed (correction 1)
        2027-02-27  DAMAGED
        2027-02-28  court closed

        """,
      stderr: "witness: 2027-02-27.txt isn't as it was issued\n",
    }
  })
}

test "the list shows each hole from the first day up to the latest that was issued" {
  with_folder(week_in_utc, [], () => {
    for day in [24, 28] { block_checks(day) }
    _ = run_command("issue c")
    listed = """
      2027-02-22  undetermined
      2027-02-23  NOT ISSUED
      2027-02-24  NOT ISSUED
      2027-02-25  NOT ISSUED
      2027-02-26  undetermined

      """
    expect output_of("list c") == listed

    edit_court(court => court.first_day = "2027-02-21")
    expect output_of("list c") == "2027-02-21  NOT ISSUED\n{listed}"

    // A statement from before the first day is still listed, but a hole there isn't.
    edit_court(court => court.first_day = "2027-02-24")
    expect output_of("list c") == listed.replace("2027-02-23  NOT ISSUED\n", "")

    // A statement that's lost was still issued.
    remove_file("c/statements/2027-02-26.txt")
    result = run_command("list c")
    expect result.exit_code == 4 and result.stdout.ends_with("NOT ISSUED\n2027-02-26  DAMAGED\n")
  })
}
