// The commands that only read a court's folder: draft, show, list and deadline.
import io
import time { Date }
import ./archive { Archive }
import ./court { Court }
import ./deadline { Deadline }
import ./errors { Refusal }
import ./office

fn refuse_if_before_first_day(settings: Court, date: Date) {
  if date < settings.first_day { fail Refusal.before_first_day(settings.first_day) }
}

// Describes a day as the record stands now, without issuing anything.
pub fn draft(folder: Path, date: Date?) -> Text {
  settings = office.read_court(folder)
  today = settings.date_at(Clock.now())
  chosen = date else today
  refuse_if_before_first_day(settings, chosen)
  if chosen > today { fail Refusal.not_begun(chosen) }

  "DRAFT, NOT AN ISSUED STATEMENT\nTime that hasn't been checked yet is unknown.\n\n"
    + office.describe_day(folder, settings, chosen)
}

// Returns the edition with this number, or else the one that's in force.
pub fn show(folder: Path, date: Date, number: Size?) -> Text {
  editions = Archive.open(folder).editions(date)
  if editions.is_empty() { _ = office.read_court(folder) }  // The folder may have been mistyped.
  latest = editions.last() else fail Refusal.not_issued(date)
  chosen = number else latest.number
  (editions.get(chosen) else fail Refusal.no_such_correction(date, chosen)).text
}

// Gives `print` a line for each day's finding, and for each hole before the latest. A damaged
// statement fails the call, but only at the end, so that it doesn't hide the other days.
pub fn list<E>(folder: Path, print: fn(Str) fails E) {
  settings = office.read_court(folder)
  statements = Archive.open(folder)
  issued = statements.dates()
  last_day = issued.last() else return
  holes = settings.first_day.through(last_day).filter(date => not statements.has(date))
  var damage: archive.Damaged? = none
  for date in (issued + holes).sorted() {
    if not statements.has(date) {
      print("{date}  NOT ISSUED")
      continue
    }

    editions = statements.editions(date) catch archive.Damaged(damaged) {
      damage = damaged
      print("{date}  DAMAGED")
      continue
    }

    latest = editions.last() else panic("a listed day has a statement")
    print(latest.summary().text())
  }

  if damage is some(damaged) { fail damaged }
}

pub fn find_deadline(folder: Path, due: Date) -> Deadline {
  // It changes nothing, and takes no lock that a watch could hold.
  claim never uses files except [files.read, io.sync]

  settings = office.read_court(folder)
  refuse_if_before_first_day(settings, due)
  walk_from(settings, Archive.open(folder), due)
}

// Returns a line for each due date from `first` through `last`.
pub fn make_notice(folder: Path, first: Date, last: Date) -> List<Text> {
  claim never uses files except [files.read, io.sync]

  // Each due date has exactly one line, in order.
  claim if succeeds and first <= last { result.size == last.day_number() - first.day_number() + 1 }

  claim if succeeds {
    every index, line in result {
      any Deadline.notice_line(_, due) returned given {
        given == line and due.day_number() == first.day_number() + index
      }
    }
  }

  // Each line comes from a real walk, and a walk that fails is never left out.
  claim before Deadline.notice_line(given, _) { last deadline.walk returned some(given) }
  claim if succeeds { walk_from never failed }

  settings = office.read_court(folder)
  refuse_if_before_first_day(settings, first)
  statements = Archive.open(folder)
  var found = walk_from(settings, statements, first), lines = List<Text>()
  for due in first.through(last) {
    // One walk answers for every due date that it reached, so a long closure is only read once.
    if not found.reached(due) { found = walk_from(settings, statements, due) }
    lines.push(found.notice_line(due))
  }

  lines
}

fn walk_from(settings: Court, statements: Archive, due: Date) -> Deadline {
  deadline.walk(settings, statements, due) else fail Refusal.no_deadline(due)
}
