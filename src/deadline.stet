// Finds the deadline that the issued statements support, by walking forward from a due date.
import time { Date }
import zone
import ./archive { Archive }
import ./court { Court }
import ./edition { Ruling, Summary }
import ./finding { Finding }

// Where a day stands: by its text in force, or by the calendar if it has no statement.
type Standing = issued(Summary) | unissued(is_open: Bool)
data Day { date: Date, standing: Standing }

Day is Shown {
  fn text(self) -> Text {
    match @standing {
      :issued(summary) => summary.text()
      :unissued(true) => "{@date}  NOT ISSUED"
      :unissued(false) => "{@date}  NOT ISSUED, court closed"
    }
  }
}

type Move = go_on | stop(Stop)

table Stop        | remark: Str {
  decided         | ""
  needs_ruling    | ", pending a ruling"
  needs_statement | ", pending its statement"
}

table move_by_text(found: Finding, ruling: Ruling?) -> Move {
  :may_qualify or :court_closed | _              => :go_on
  :does_not_qualify             | _              => :stop(:decided)
  :undetermined                 | some(:granted) => :go_on
  :undetermined                 | some(:denied)  => :stop(:decided)
  :undetermined                 | none           => :stop(:needs_ruling)
}

fn Day.move(self) -> Move {
  match @standing {
    :issued(summary) => move_by_text(summary.finding, summary.ruling)
    :unissued(is_open) => if is_open { :stop(:needs_statement) } else { :go_on }
  }
}

// The days that the walk passed over, and the one that stopped it.
pub type Deadline { passed: List<Day>, day: Day, stop: Stop }

pub fn Deadline.report(self) -> Text {
  lines = (@passed + [@day]).map(day => "{day}\n").join("")
  named = zone.format("%A %F", @day.date.start_of_day())
  "{lines}Deadline supported: {named}{@stop.remark}\n"
}

fn read_day(settings: Court, statements: Archive, date: Date) -> Day {
  editions = statements.editions(date)
  match editions.last() {
    some(latest) => Day { date, standing: :issued(latest.summary()) }
    none => Day { date, standing: :unissued(settings.is_open(date)) }
  }
}

// Returns none if no day would ever stop the walk.
pub fn walk(settings: Court, statements: Archive, due: Date) -> Deadline? {
  last_issued = statements.dates().last()
  var passed = List<Day>(), date = due

  // At a court that's never open, only an issued day can stop it.
  while not settings.open_on.is_empty() or (last_issued is some(last) and date <= last) {
    day = read_day(settings, statements, date)
    if day.move() is :stop(stop) { return Deadline { passed, day, stop } }

    passed.push(day)
    date = try date.plus_days(1)
  }

  none
}
