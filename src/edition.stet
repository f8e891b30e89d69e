// The text of an issued statement: a heading, the day's description, and a digest of both. It's
// saved as it's worded, so that no later release can change what it says.
import codec
import sha256
import time { Date }
import zone
import ./court { Line }
import ./finding { Finding }
import ./statement

const digest_label = "SHA-256 of the lines above: "
const ruling_label = "Ruling: "

// Number 0 is the original statement, and the others are its corrections.
pub type Edition { pub readonly date: Date, pub readonly number: Size, pub readonly text: Text }

// Who makes a correction, and why.
pub data Grounds { by: Line, reason: Line }

// The clerk's decision on an undetermined day.
pub table Ruling | words: Str {
  granted        | "extension granted"
  denied         | "extension denied"
}

// What an edition says of its day. It's shown as that day's line in the list.
pub data Summary { date: Date, number: Size, finding: Finding, ruling: Ruling? }

pub Summary is Shown {
  fn text(self) -> Text {
    decision = if @ruling is some(ruling) { ", {ruling.words}" } else { "" }
    remark = if @number == 0 { "" } else { " (correction {@number})" }
    "{@date}  {@finding.words}{decision}{remark}"
  }
}

fn digest_of(text: Str) -> Text { codec.hex(sha256.sha256(text)) }

fn with_digest(text: Str) -> Text { "{text}{digest_label}{digest_of(text)}\n" }

fn last_line_start(text: Str) -> Size? { (try text.trim_suffix("\n").find_last('\n')) + 1 }

fn Edition.above_digest(self) -> Str {
  @text[..last_line_start(@text) else panic("an edition ends with its digest")]
}

pub fn Edition.description(self) -> Str {
  (_, below_heading) = @above_digest().cut_text("\n\n")
  (below_heading else panic("a blank line ends the heading")).trim_suffix("\n")
}

pub fn Edition.finding(self) -> Finding {
  statement.finding_in(@text) else panic("every edition has a finding")
}

// A ruling is only in force while the edition that made it is, so no later description inherits it.
pub fn Edition.ruling(self) -> Ruling? {
  (heading, _) = @text.cut_text("\n\n")
  lines = heading.lines()
  Ruling.all.first_where(each => lines.has("{ruling_label}{each.words}"))
}

pub fn Edition.summary(self) -> Summary {
  Summary { date: @date, number: @number, finding: @finding(), ruling: @ruling() }
}

fn original_title(date: Date) -> Text { "FILING OUTAGE STATEMENT FOR {date}\n" }

// A correction names the digest of what it replaces, so a day's editions form a chain.
fn Edition.next_title(self) -> Text {
  "CORRECTION {@number + 1} TO THE {original_title(@date)}"
    + "Replaces the text with SHA-256: {digest_of(@above_digest())}\n"
}

fn compose(title: Str, now: Moment, details: Str, description: Str) -> Text {
  with_digest("{title}Issued: {zone.format("%F %T", now)} UTC\n{details}\n{description}\n")
}

pub fn Edition.original(date: Date, now: Moment, description: Str) -> Edition {
  Edition { date, number: 0, text: compose(original_title(date), now, "", description) }
}

pub fn Edition.corrected(self, grounds: Grounds, now: Moment, description: Str) -> Edition {
  claim result.date == @date and result.number == @number + 1

  remark = if @ruling() is none { "" } else { "Lapsed: the ruling in correction {@number}\n" }
  @next(grounds, now, remark, description)
}

pub fn Edition.ruled(self, ruling: Ruling, grounds: Grounds, now: Moment) -> Edition {
  proved require @finding() is :undetermined and @ruling() != ruling
  claim result.date == @date and result.number == @number + 1

  // No period, figure or finding is changed.
  claim last compose(_, _, _, description) returned text
    and description == @description()
    and result.text == text

  @next(grounds, now, "{ruling_label}{ruling.words}\n", @description())
}

// `remark` is empty, or is one more line for the heading.
fn Edition.next(self, grounds: Grounds, now: Moment, remark: Str, description: Str) -> Edition {
  details = "Corrected by: {grounds.by}\nReason: {grounds.reason}\n{remark}"
  text = compose(@next_title(), now, details, description)
  Edition { date: @date, number: @number + 1, text }
}

// Returns none unless this is the day's original statement, agrees with its digest and has no
// ruling.
pub fn Edition.read_original(contents: [u8], date: Date) -> Edition? {
  claim if result is some(original) { original.ruling() is none }

  found = Edition { date, number: 0, text: try verified(contents, original_title(date)) }
  if found.ruling() is none { found } else { none }
}

// Returns none unless this is the correction of this very edition, and agrees with its digest.
// If it's a ruling, it also has to repeat this edition's undetermined description.
pub fn Edition.read_correction(self, contents: [u8]) -> Edition? {
  claim if result is some(next) and next.ruling() is not none {
    @finding() is :undetermined and next.description() == @description()
  }

  found = Edition { date: @date, number: @number + 1, text: try verified(contents, @next_title()) }
  is_sound = found.ruling() is none
    or (@finding() is :undetermined and found.description() == @description())
  if is_sound { found } else { none }
}

fn verified(contents: [u8], title: Str) -> Str? {
  text = try contents.utf8()
  above = text[..try last_line_start(text)]
  has_every_part =
    text.starts_with(title) and above.contains("\n\n") and statement.finding_in(text) is not none
  if has_every_part and text == with_digest(above) { text } else { none }
}
