// Tests that a statement or a copy is noticed if it has been lost or changed.
import server/scenarios { CommandResult, read_file, remove_file, run_command, write_file }
import ../edition { Edition }
import ../samples { date_of }
import ../scenes { damage_to, dispute_over, edit_file, output_of, text_of, with_good_digest }
import ./february {
  correct_sunday, expect_damage, sunday_correction_file, sunday_file, with_correction_needed,
  with_one_day,
}

with scenarios

test "the loss of a day's latest text is noticed, and its copy brings it back" {
  file = each(sunday_file, sunday_correction_file)
  with_correction_needed(() => {
    if file == sunday_correction_file { _ = output_of(correct_sunday) }
    issued = output_of("show c 2027-02-28")
    remove_file("c/statements/{file}")
    expect_damage(damage_to(file))
    expect read_file("c/statements/{file}") is none

    write_file("c/statements/{file}", text_of("c/copies/{file}"))
    expect output_of("show c 2027-02-28") == issued
  })
}

test "the loss of the whole folder of statements is noticed" {
  with_correction_needed(() => {
    _ = output_of(correct_sunday)
    for file in [sunday_file, sunday_correction_file] { remove_file("c/statements/{file}") }
    remove_file("c/statements")
    expect run_command("list c").exit_code == 4
    expect_damage(damage_to(sunday_file))
  })
}

test "another text in a statement's place is noticed, even with a good digest" {
  with_correction_needed(() => {
    other = Edition.original(date_of("2027-02-28"), Clock.now(), "Finding: may qualify\n")
    write_file("c/statements/{sunday_file}", other.text)
    expect_damage(dispute_over(sunday_file))
  })
}

test "a true statement isn't blamed for another text in its copy's place" {
  with_correction_needed(() => {
    other = Edition.original(date_of("2027-02-28"), Clock.now(), "Finding: may qualify\n")
    write_file("c/copies/{sunday_file}", other.text)
    expect run_command("show c 2027-02-28") == dispute_over(sunday_file)
  })
}

test "whatever befalls one file, no other is blamed and no other text is shown" {
  (folder, file) = (each("statements", "copies"), each(sunday_file, sunday_correction_file))
  mishap = each("removed", "emptied", "edited", "forged")
  with_correction_needed(() => {
    issued = output_of(correct_sunday)
    path = "c/{folder}/{file}"
    edited = text_of(path).replace("Finding: court closed", "Finding: may qualify")
    match mishap {
      "removed" => remove_file(path)
      "emptied" => write_file(path, "")
      "edited" => write_file(path, edited)
      else => write_file(path, with_good_digest(edited))
    }

    expect run_command("show c 2027-02-28") == match (folder, mishap) {
      (_, "forged") => dispute_over(file)
      ("copies", "removed") => CommandResult { exit_code: 0, stdout: issued }
      else => damage_to(path.trim_prefix("c/").trim_prefix("statements/"))
    }
  })
}

test "a damaged copy is named, and is made again once it's removed" {
  with_one_day(() => {
    _ = output_of("issue c")
    edit_file("c/copies/{sunday_file}", "court closed", "may qualify")
    expect_damage(damage_to("copies/{sunday_file}"))

    remove_file("c/copies/{sunday_file}")
    expect output_of("issue c") == ""
    expect read_file("c/copies/{sunday_file}") == output_of("show c 2027-02-28")
  })
}

test "statements that have no copies still count, and get them from the next issue or correct" {
  (command, exit_code) = each(("issue c", 0), (correct_sunday, 1))
  with_correction_needed(() => {
    corrected = output_of(correct_sunday)
    for file in [sunday_file, sunday_correction_file] { remove_file("c/copies/{file}") }
    remove_file("c/copies")
    expect output_of("show c 2027-02-28") == corrected

    expect run_command(command).exit_code == exit_code
    for file in [sunday_file, sunday_correction_file] {
      expect read_file("c/copies/{file}") == text_of("c/statements/{file}")
    }
  })
}

test "copies that can't be read aren't taken for none" {
  with_one_day(() => {
    write_file("c/copies", "")
    expect run_command("list c").exit_code == 3

    remove_file("c/copies")
    _ = output_of("issue c")
    remove_file("c/copies/{sunday_file}")
    write_file("c/copies/{sunday_file}/in-the-way", "")
    expect run_command("list c").exit_code == 3
  })
}

test "a damaged statement isn't copied" {
  with_one_day(() => {
    _ = output_of("issue c")
    remove_file("c/copies/{sunday_file}")
    edit_file("c/statements/{sunday_file}", "court closed", "may qualify")
    expect_damage(damage_to(sunday_file))
    expect read_file("c/copies/{sunday_file}") is none
  })
}
