// The commands that add to a court's statements: issue, correct and rule.
import time { Date }
import ./archive { Archive }
import ./court { Court }
import ./edition { Edition, Grounds, Ruling }
import ./errors { HeldBack, Refusal }
import ./office
import ./record

// A check that begins up to max_gap after midnight can still speak for the day before. This is how
// long it may take to be recorded once it has ended.
const seconds_to_record = 60

fn is_settled(settings: Court, date: Date, now: Moment) -> Bool {
  if date.plus_days(1) is none { return false }  // No date follows 9999-12-31, so it's never over.

  wait = settings.timing.max_gap + settings.timing.probe_timeout + seconds_to_record
  now.seconds() >= settings.day(date).span.end + wait
}

// Issues each statement that's due, even for a day when the witness never ran. A day that's held
// back is passed to `on_held_back`, and doesn't stop the next.
pub fn issue_due<E>(folder: Path, on_issued: fn(Str) fails E, on_held_back: fn(HeldBack)) {
  settings = office.read_court(folder)
  _lock = archive.lock(folder)
  var statements = Archive.open(folder)
  for date in settings.first_day.through(settings.date_at(Clock.now())) {
    if statements.has(date) or not is_settled(settings, date, Clock.now()) { continue }
    description = office.describe_day(folder, settings, date) catch cause {
      on_held_back(HeldBack { date, cause })
      continue
    }

    original = Edition.original(date, Clock.now(), description)
    statements.add(original)
    on_issued("issued {date}: {original.finding().words}")
  }

  statements.complete_copies()
}

// Issues the day's next correction, which `revise` makes from the settings and the edition in
// force.
fn amend<E>(folder: Path, date: Date, revise: fn(Court, Edition) -> Edition fails E) -> Edition {
  settings = office.read_court(folder)
  _lock = archive.lock(folder)
  var statements = Archive.open(folder)
  statements.complete_copies()

  editions = statements.editions(date)
  latest = editions.last() else fail Refusal.not_issued(date)
  if not is_settled(settings, date, Clock.now()) { fail Refusal.not_settled(date) }

  correction = revise(settings, latest)
  statements.add(correction)
  correction
}

// Works an issued day out again from the record, under the settings as they are now. One that
// would change nothing is refused, so it's safe to repeat a correction that may not have finished.
pub fn correct(folder: Path, date: Date, grounds: Grounds) -> Text {
  correction = amend(folder, date, (settings, latest) => {
    description = office.describe_day(folder, settings, date)
    if description == latest.description() { fail Refusal.nothing_to_correct(date) }

    latest.corrected(grounds, Clock.now(), description)
  })

  correction.text
}

// Issues the clerk's ruling on an undetermined day as its next correction, and returns the day's
// line in the list. Like a correction, it's safe to repeat.
pub fn rule(folder: Path, date: Date, ruling: Ruling, grounds: Grounds) -> Text {
  claim never uses record.checks_near

  correction = amend(folder, date, (_, latest) => {
    found = latest.finding()
    if found is not :undetermined { fail Refusal.not_undetermined(date, found) }
    if latest.ruling() == ruling { fail Refusal.already_ruled(date, ruling) }

    latest.ruled(ruling, grounds, Clock.now())
  })

  correction.summary().text()
}
