// What the clerk's office does with a court's folder.
import io
import json
import time { Date }
import ./archive { Archive }
import ./court { Court }
import ./deadline { Deadline }
import ./edition { Edition, Grounds, Ruling }
import ./finding { Finding }
import ./record
import ./statement

pub data BadSettings { problem: LogLine }

pub BadSettings is Shown {
  fn text(self) -> LogLine { @problem }
}

// Unlike other bad settings, these only stop the work on one day.
pub data MistakenNames { date: Date, names: List<Text> }

pub MistakenNames is Shown {
  fn text(self) -> Text {
    quoted = @names.map(name => json.encode(name))
    "court.json disregards an unknown probe on {@date}: {quoted.join(", ")}"
  }
}

pub type Refusal =
  | before_first_day(Date)
  | not_begun(Date)
  | not_settled(Date)
  | not_issued(Date)
  | no_such_correction(Date, Size)
  | nothing_to_correct(Date)
  | not_undetermined(Date, Finding)
  | already_ruled(Date, Ruling)
  | no_deadline(Date)
  | already_watching

pub Refusal is Shown {
  fn text(self) -> Text {
    match self {
      :before_first_day(first) => "statements begin on {first}"
      :already_watching => "another witness is watching from this folder"
      :not_begun(date) => "{date} hasn't begun"
      :not_settled(date) => "by court.json, the checks for {date} aren't all in yet"
      :not_issued(date) => "no statement has been issued for {date}"
      :no_such_correction(date, number) => "the statement for {date} has no correction {number}"
      :nothing_to_correct(date) =>
        "the statement for {date} already agrees with court.json and the record"
      :not_undetermined(date, found) => "{date} isn't undetermined: {found.words}"
      :already_ruled(date, ruling) => "{date} already has that ruling: {ruling.words}"
      :no_deadline(due) => "no day from {due} on could be the deadline"
    }
  }
}

pub fn read_court(folder: Path) -> Court {
  contents = io.read("{folder}/court.json") catch e { fail BadSettings { problem: "{e}" } }
  json.decode_strict<Court>(contents) catch e { fail BadSettings { problem: "court.json: {e}" } }
}

fn describe_day(folder: Path, settings: Court, date: Date) -> Text {
  // A check as far as max_gap outside the day can speak for its first or last second.
  claim before record.checks_near(_, _, margin) { margin >= settings.timing.max_gap }

  checks = record.checks_near(folder, settings.day(date).span, settings.timing.max_gap)
  names = settings.mistaken_names(date, checks)
  if not names.is_empty() { fail MistakenNames { date, names } }

  statement.describe(settings, date, checks)
}

// Describes a day as the record stands now, without issuing anything.
pub fn draft(folder: Path, date: Date?) -> Text {
  settings = read_court(folder)
  today = settings.date_at(Clock.now())
  chosen = date else today
  if chosen < settings.first_day { fail Refusal.before_first_day(settings.first_day) }
  if chosen > today { fail Refusal.not_begun(chosen) }

  "DRAFT, NOT AN ISSUED STATEMENT\nTime that hasn't been checked yet is unknown.\n\n"
    + describe_day(folder, settings, chosen)
}

// A check that begins up to max_gap after midnight can still speak for the day before. This is how
// long it may take to be recorded once it has ended.
const seconds_to_record = 60

fn is_settled(settings: Court, date: Date, now: Moment) -> Bool {
  if date.plus_days(1) is none { return false }  // No date follows 9999-12-31, so it's never over.

  wait = settings.timing.max_gap + settings.timing.probe_timeout + seconds_to_record
  now.seconds() >= settings.day(date).span.end + wait
}

// A day that's due, but can't be worked out until the cause is mended.
pub data HeldBack { date: Date, cause: Obstacle }
pub type Obstacle = unreadable(io.Error) | mistaken(MistakenNames)

pub HeldBack is Shown {
  fn text(self) -> Text {
    "{@date} is held back: " + match @cause {
      :unreadable(failure) => "{failure}"
      :mistaken(mistake) => "{mistake}"
    }
  }
}

// Issues each statement that's due, even for a day when the witness never ran, and tells `report`.
// It tells `warn` of each day that's held back, and goes on to the next.
pub fn issue_due<E>(folder: Path, report: fn(Str) fails E, warn: fn(HeldBack)) {
  settings = read_court(folder)
  _lock = archive.lock(folder)
  var statements = Archive.open(folder)
  for date in settings.first_day.through(settings.date_at(Clock.now())) {
    if statements.has(date) or not is_settled(settings, date, Clock.now()) { continue }
    description = describe_day(folder, settings, date) catch e {
      cause: Obstacle = match e {
        io.Error(failure) => :unreadable(failure)
        MistakenNames(mistake) => :mistaken(mistake)
      }

      warn(HeldBack { date, cause })
      continue
    }

    original = Edition.original(date, Clock.now(), description)
    statements.add(original)
    report("issued {date}: {original.finding().words}")
  }

  statements.complete_copies()
}

// Returns the edition with this number, or else the one that's in force.
pub fn show(folder: Path, date: Date, number: Size?) -> Text {
  editions = Archive.open(folder).editions(date)
  if editions.is_empty() { _ = read_court(folder) }  // The folder may have been mistyped.
  latest = editions.last() else fail Refusal.not_issued(date)
  chosen = number else latest.number
  (editions.get(chosen) else fail Refusal.no_such_correction(date, chosen)).text
}

// Tells `report` each day's finding, and each hole before the latest. A damaged statement fails the
// call, but only at the end, so that it doesn't hide the other days.
pub fn list<E>(folder: Path, report: fn(Str) fails E) {
  settings = read_court(folder)
  statements = Archive.open(folder)
  issued = statements.dates()
  last_day = issued.last() else return
  holes = settings.first_day.through(last_day).filter(date => not statements.has(date))
  var damage: archive.Damaged? = none
  for date in (issued + holes).sorted() {
    if not statements.has(date) {
      report("{date}  NOT ISSUED")
      continue
    }

    editions = statements.editions(date) catch archive.Damaged(damaged) {
      damage = damaged
      report("{date}  DAMAGED")
      continue
    }

    latest = editions.last() else panic("a listed day has a statement")
    report(latest.summary().text())
  }

  if damage is some(damaged) { fail damaged }
}

// Returns the edition in force, which the day's next correction would replace.
fn edition_to_replace(settings: Court, statements: Archive, date: Date) -> Edition {
  editions = statements.editions(date)
  latest = editions.last() else fail Refusal.not_issued(date)
  if not is_settled(settings, date, Clock.now()) { fail Refusal.not_settled(date) }

  latest
}

// Works an issued day out again from the record, under the settings as they are now. One that
// would change nothing is refused, so it's safe to repeat a correction that may not have finished.
pub fn correct(folder: Path, date: Date, grounds: Grounds) -> Text {
  settings = read_court(folder)
  _lock = archive.lock(folder)
  var statements = Archive.open(folder)
  statements.complete_copies()
  latest = edition_to_replace(settings, statements, date)
  description = describe_day(folder, settings, date)
  if description == latest.description() { fail Refusal.nothing_to_correct(date) }

  correction = latest.corrected(grounds, Clock.now(), description)
  statements.add(correction)
  correction.text
}

// Issues the clerk's ruling on an undetermined day as its next correction, and returns the day's
// line in the list. Like a correction, it's safe to repeat.
pub fn rule(folder: Path, date: Date, ruling: Ruling, grounds: Grounds) -> Text {
  claim never uses record.checks_near

  settings = read_court(folder)
  _lock = archive.lock(folder)
  var statements = Archive.open(folder)
  statements.complete_copies()
  latest = edition_to_replace(settings, statements, date)
  found = latest.finding()
  if found is not :undetermined { fail Refusal.not_undetermined(date, found) }
  if latest.ruling() == ruling { fail Refusal.already_ruled(date, ruling) }

  correction = latest.ruled(ruling, grounds, Clock.now())
  statements.add(correction)
  correction.summary().text()
}

pub fn find_deadline(folder: Path, due: Date) -> Deadline {
  // It changes nothing, and takes no lock that a watch could hold.
  claim never uses files except [files.read, io.sync]

  settings = read_court_covering(folder, due)
  walk_from(settings, Archive.open(folder), due)
}

// Returns a line for each due date from `first` through `last`.
pub fn make_notice(folder: Path, first: Date, last: Date) -> List<Text> {
  claim never uses files except [files.read, io.sync]

  // Each due date has exactly one line, in order.
  claim if succeeds and first <= last { result.size == last.day_number() - first.day_number() + 1 }

  claim if succeeds {
    every index, line in result {
      any Deadline.notice_line(_, due) returned given {
        given == line and due.day_number() == first.day_number() + index
      }
    }
  }

  // Each line comes from a real walk, and a walk that fails is never left out.
  claim before Deadline.notice_line(given, _) { last deadline.walk returned some(given) }
  claim if succeeds { walk_from never failed }

  settings = read_court_covering(folder, first)
  statements = Archive.open(folder)
  var found = walk_from(settings, statements, first), lines = List<Text>()
  for due in first.through(last) {
    // One walk answers for every due date that it reached, so a long closure is only read once.
    if not found.reached(due) { found = walk_from(settings, statements, due) }
    lines.push(found.notice_line(due))
  }

  lines
}

fn read_court_covering(folder: Path, due: Date) -> Court {
  settings = read_court(folder)
  if due < settings.first_day { fail Refusal.before_first_day(settings.first_day) }

  settings
}

fn walk_from(settings: Court, statements: Archive, due: Date) -> Deadline {
  deadline.walk(settings, statements, due) else fail Refusal.no_deadline(due)
}
