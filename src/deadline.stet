// Finds the deadline that the issued statements support, by walking forward from a due date.
import time { Date }
import zone
import ./archive { Archive }
import ./court { Court }
import ./edition { Ruling, Summary }
import ./finding { Finding }

// Where a day stands: by its text in force, or by the calendar if it has no statement.
type Standing = issued(Summary) | unissued(is_open: Bool)

// A day that the walk came to.
data VisitedDay { date: Date, standing: Standing }

VisitedDay is Shown {
  fn text(self) -> Text {
    match @standing {
      :issued(summary) => summary.text()
      :unissued(true) => "{@date}  NOT ISSUED"
      :unissued(false) => "{@date}  NOT ISSUED, court closed"
    }
  }
}

type Move = go_on | stop(Stop)

table Stop        | remark: Str {
  decided         | ""
  needs_ruling    | ", pending a ruling"
  needs_statement | ", pending its statement"
}

table move_by_text(found: Finding, ruling: Ruling?) -> Move {
  :may_qualify or :court_closed | _              => :go_on
  :does_not_qualify             | _              => :stop(:decided)
  :undetermined                 | some(:granted) => :go_on
  :undetermined                 | some(:denied)  => :stop(:decided)
  :undetermined                 | none           => :stop(:needs_ruling)
}

fn VisitedDay.move(self) -> Move {
  match @standing {
    :issued(summary) => move_by_text(summary.finding, summary.ruling)
    :unissued(is_open) => if is_open { :stop(:needs_statement) } else { :go_on }
  }
}

spec fn may_pass_over(day: VisitedDay) -> Bool {
  match day.standing {
    :issued(text) => text.finding is :may_qualify | :court_closed
      or (text.finding is :undetermined and text.ruling is some(:granted))
    :unissued(is_open) => not is_open
  }
}

spec fn is_undecided(day: VisitedDay) -> Bool {
  day.standing is :issued(text) and text.finding is :undetermined and text.ruling is none
}

// The days that the walk passed over, and the one that stopped it.
pub type Deadline { passed: List<VisitedDay>, day: VisitedDay, stop: Stop }
  claim (every each in @passed { may_pass_over(each) }) and not may_pass_over(@day)
  claim every index, each in @passed {
    each.date.day_number() + @passed.size == @day.date.day_number() + index
  }
  claim (@stop is :needs_ruling) == is_undecided(@day)
  claim (@stop is :needs_statement) == (@day.standing is :unissued(_))

// Returns a line for each day of the walk, and then one with the deadline.
pub fn Deadline.explanation(self) -> Text {
  // Nobody is given a date as final while its day has yet to be decided.
  claim if is_undecided(@day) { result.ends_with(", pending a ruling\n") }
  claim if @day.standing is :unissued(_) { result.ends_with(", pending its statement\n") }

  lines = (@passed + [@day]).map(day => "{day}\n").join("")
  "{lines}Deadline supported: {with_weekday(@day.date)}{@stop.remark}\n"
}

// Whether the walk came to this date. If so, a walk that began there would stop on the same day.
pub fn Deadline.reached(self, date: Date) -> Bool {
  (@passed.first() else @day).date <= date <= @day.date
}

// Two walks that read the same days alike end alike, if one began on a date that the other reached.
pub proof fn stops_as_it_would_alone(shared: Deadline, alone: Deadline) {
  require shared.reached((alone.passed.first() else alone.day).date)
  require every one in shared.passed + [shared.day] {
    every other in alone.passed + [alone.day] {
      if one.date == other.date { one == other }
    }
  }

  claim shared.day == alone.day and shared.stop == alone.stop

  // Whichever stopped first would have stopped the other too.
  spec ours = shared.passed + [shared.day]
  spec theirs = alone.passed + [alone.day]
  spec ahead = shared.day.date.day_number() - alone.day.date.day_number()
  prove if ahead >= 0 { ours[shared.passed.size - ahead].date == alone.day.date }
  prove if ahead <= 0 { theirs[alone.passed.size + ahead].date == shared.day.date }
}

pub fn Deadline.notice_line(self, due: Date) -> Text {
  proved require @reached(due)

  // A notice never gives a date as final while its day has yet to be decided.
  claim if is_undecided(@day) { result.ends_with(", pending a ruling\n") }
  claim if @day.standing is :unissued(_) { result.ends_with(", pending its statement\n") }

  change = if due == @day.date { "unchanged" } else { "moves to {with_weekday(@day.date)}" }
  "{due}  {change}{@stop.remark}\n"
}

fn with_weekday(date: Date) -> Text { zone.format("%A %F", date.start_of_day()) }

// An issued day goes by its own latest text, and only a day with none goes by the calendar.
spec fn is_current(day: VisitedDay, settings: Court, statements: Archive) -> Bool {
  match day.standing {
    :issued(text) => text.date == day.date and text.number + 1 == statements.next_number(day.date)
    :unissued(is_open) => not statements.has(day.date) and is_open == settings.is_open(day.date)
  }
}

fn read_day(settings: Court, statements: Archive, date: Date) -> VisitedDay {
  claim if succeeds {
    result.date == date and is_current(result, settings, statements)
  }

  claim if succeeds and result.standing is :issued(text) {
    last Archive.editions returned found
      and found.last() is some(latest)
      and text.finding == latest.finding()
      and text.ruling == latest.ruling()
  }

  editions = statements.editions(date)
  match editions.last() {
    some(latest) => VisitedDay { date, standing: :issued(latest.summary()) }
    none => VisitedDay { date, standing: :unissued(settings.is_open(date)) }
  }
}

// Returns none if no day would ever stop the walk.
pub fn walk(settings: Court, statements: Archive, due: Date) -> Deadline? {
  // It begins on the due date itself, and skips no day.
  claim if succeeds and result is some(found) {
    every index, day in found.passed + [found.day] {
      day.date.day_number() == due.day_number() + index and is_current(day, settings, statements)
    }
  }

  // Each day is judged just as it was read.
  claim if succeeds and result is some(found) {
    every day in found.passed + [found.day] {
      any read_day returned given { given == day }
    }
  }

  // A damaged day is never taken for one with no statement.
  claim if succeeds { Archive.editions never failed }

  // At a court that's never open, only an issued day can stop it. Other courts skip the sorting of
  // the dates, which a notice would repeat for each of its walks.
  is_ever_open = not settings.open_on.is_empty()
  last_issued = if is_ever_open { none } else { statements.dates().last() }
  var passed = List<VisitedDay>(), date = due
  while is_ever_open or (last_issued is some(last) and date <= last) {
    // `passed` has each day from `due` up to `date`, in order.
    invariant date.day_number() == due.day_number() + passed.size
    invariant every index, each in passed { each.date.day_number() == due.day_number() + index }

    day = read_day(settings, statements, date)
    if day.move() is :stop(stop) { return Deadline { passed, day, stop } }

    passed.push(day)
    date = try date.plus_days(1)
  }

  none
}
