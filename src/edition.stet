// The text of an issued statement: a heading, the day's description, and a digest of both. It's
// saved as it's worded, so that no later release can change what it says.
import codec
import sha256
import time { Date }
import zone

const digest_label = "SHA-256 of the lines above: "

pub type Edition { pub readonly text: Text }

fn digest_of(text: Str) -> Text { codec.hex(sha256.sha256(text)) }

fn with_digest(text: Str) -> Text { "{text}{digest_label}{digest_of(text)}\n" }

fn title(date: Date) -> Text { "FILING OUTAGE STATEMENT FOR {date}\n" }

fn issue_line(now: Moment) -> Text { "Issued: {zone.format("%F %T", now)} UTC\n" }

pub fn Edition.original(date: Date, now: Moment, description: Str) -> Edition {
  Edition { text: with_digest("{title(date)}{issue_line(now)}\n{description}\n") }
}

// Returns none unless this is the day's statement, and agrees with its digest.
pub fn Edition.read(contents: [u8], date: Date) -> Edition? {
  text = try contents.utf8()
  above = text[..try last_line_start(text)]
  if text != with_digest(above) or not text.starts_with(title(date)) { return none }
  Edition { text }
}

fn last_line_start(text: Str) -> Size? { (try text.trim_suffix("\n").find_last('\n')) + 1 }
