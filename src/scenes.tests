// Helpers for the tests that run the real main on a simulated machine.
import codec
import json
import sha256
import time
import server/scenarios { CommandResult, move_clock, read_file, run_command, write_file }
import ./courts { CourtJson }
import ./evidence
import ./main
import ./samples { moment_of }

pub const draft_heading =
  "DRAFT, NOT AN ISSUED STATEMENT\nTime that hasn't been checked yet is unknown.\n\n"

// Runs a scene in which the folder c has these settings and checks.
pub fn with_folder(settings: CourtJson, checks: [evidence.Check], scene: fn()) {
  var texts = Map<Text, Text>()
  texts["c/court.json"] = json.encode(settings)
  for check in checks {
    texts.get_or_insert("c/checks/{time.date(check.at)}.jsonl", "").add("{json.encode(check)}\n")
  }

  var files = List<(Str, [u8])>()
  for path, text in texts { files.push((path, text.bytes)) }
  scenarios.run(main.main, autostart: false, files: files, scene)
}

pub fn text_of(path: Str) -> Text { read_file(path) else panic("the file is there") }

pub fn edit_file(path: Str, written: Str, replacement: Str) {
  text = text_of(path)
  expect text.contains(written)
  write_file(path, text.replace(written, replacement))
}

pub fn set_court(settings: CourtJson) { write_file("c/court.json", json.encode(settings)) }

pub fn edit_court(change: fn(edit CourtJson)) {
  var settings = json.decode<CourtJson>(text_of("c/court.json"))
  change(edit settings)
  set_court(settings)
}

// Ends the text with the right digest, in place of any that it has.
pub fn with_good_digest(text: Str) -> Text {
  label = "SHA-256 of the lines above: "
  (above, _) = text.cut_text(label)
  "{above}{label}{codec.hex(sha256.sha256(above))}\n"
}

pub fn output_of(arguments: Str) -> Text {
  result = run_command(arguments)
  expect result.exit_code == 0
  result.stdout
}

pub fn run_at(moment: Str, command: Str) {
  move_clock(moment_of(moment) - Clock.now())
  _ = output_of(command)
}

pub fn refusal(message: Str) -> CommandResult {
  CommandResult { exit_code: 1, stderr: "witness: {message}\n" }
}

pub fn damage_to(file: Str) -> CommandResult {
  CommandResult { exit_code: 4, stderr: "witness: {file} isn't as it was issued\n" }
}

pub fn dispute_over(file: Str) -> CommandResult {
  message = "{file} and its copy differ, and either could be the one that was issued"
  CommandResult { exit_code: 4, stderr: "witness: {message}\n" }
}
