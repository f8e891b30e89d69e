// The text of an issued statement: a heading, the day's description, and a digest of both. It's
// saved as it's worded, so that no later release can change what it says.
import codec
import sha256
import time { Date }
import zone
import ./court { Line }
import ./finding { Finding }
import ./statement

const digest_label = "SHA-256 of the lines above: "

// Number 0 is the original statement, and the others are its corrections.
pub type Edition { pub readonly date: Date, pub readonly number: Size, pub readonly text: Text }

// Who makes a correction, and why.
pub data Grounds { by: Line, reason: Line }

fn digest_of(text: Str) -> Text { codec.hex(sha256.sha256(text)) }

fn with_digest(text: Str) -> Text { "{text}{digest_label}{digest_of(text)}\n" }

fn last_line_start(text: Str) -> Size? { (try text.trim_suffix("\n").find_last('\n')) + 1 }

fn Edition.above_digest(self) -> Str {
  @text[..last_line_start(@text) else panic("an edition ends with its digest")]
}

pub fn Edition.description(self) -> Str {
  (_, below_heading) = @above_digest().cut_text("\n\n")
  (below_heading else panic("a blank line ends the heading")).trim_suffix("\n")
}

pub fn Edition.finding(self) -> Finding {
  statement.finding_in(@text) else panic("every edition has a finding")
}

fn original_title(date: Date) -> Text { "FILING OUTAGE STATEMENT FOR {date}\n" }

// A correction names the digest of what it replaces, so a day's editions form a chain.
fn Edition.next_title(self) -> Text {
  "CORRECTION {@number + 1} TO THE {original_title(@date)}"
    + "Replaces the text with SHA-256: {digest_of(@above_digest())}\n"
}

fn compose(title: Str, now: Moment, details: Str, description: Str) -> Text {
  with_digest("{title}Issued: {zone.format("%F %T", now)} UTC\n{details}\n{description}\n")
}

pub fn Edition.original(date: Date, now: Moment, description: Str) -> Edition {
  Edition { date, number: 0, text: compose(original_title(date), now, "", description) }
}

pub fn Edition.corrected(self, grounds: Grounds, now: Moment, description: Str) -> Edition {
  claim result.date == @date and result.number == @number + 1

  details = "Corrected by: {grounds.by}\nReason: {grounds.reason}\n"
  text = compose(@next_title(), now, details, description)
  Edition { date: @date, number: @number + 1, text }
}

// Returns none unless this is the day's original statement, and agrees with its digest.
pub fn Edition.read_original(contents: [u8], date: Date) -> Edition? {
  Edition { date, number: 0, text: try verified(contents, original_title(date)) }
}

// Returns none unless this is the correction of this very edition, and agrees with its digest.
pub fn Edition.read_correction(self, contents: [u8]) -> Edition? {
  Edition { date: @date, number: @number + 1, text: try verified(contents, @next_title()) }
}

fn verified(contents: [u8], title: Str) -> Str? {
  text = try contents.utf8()
  above = text[..try last_line_start(text)]
  has_every_part =
    text.starts_with(title) and above.contains("\n\n") and statement.finding_in(text) is not none
  if has_every_part and text == with_digest(above) { text } else { none }
}
