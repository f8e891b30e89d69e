// witness COMMAND
//
// Keeps a record of when a court's filing system was down, and issues a statement for each day.
import cli
import exec
import io
import json
import sockets
import system
import time { Date }
import ./archive
import ./clerk
import ./court { Line }
import ./edition { Grounds, Ruling }
import ./errors { BadSettings, Obstacle, Refusal }
import ./filing
import ./inquiry
import ./record
import ./statement
import ./watch

// The witness never overwrites, renames or removes a file. It saves statements under new names and
// appends to the record. What the operator's --via program does is beyond this claim.
claim never uses files except [
  files.read,
  io.lock,
  io.make_folders,
  io.sync,
  io.save_new,
  io.write_stdout,
  io.append_lines,
  exec.run,
]

// Only a clerk's `correct` gives an issued day another description. The watch never does.
claim never uses edition.Edition.corrected except [clerk.correct]

claim never uses edition.Edition.ruled except [clerk.rule]

// No statement or correction is issued while checks that bear on its day may still come in.
claim before archive.Archive.add(_, issued) {
  last clerk.is_settled(_, date, _) returned true and date == issued.date
}

// A day is only described from a successful reading of its own checks.
claim before statement.describe(settings, date, checks) {
  last record.checks_near(_, span, margin) returned found
    and found == checks
    and span == settings.day(date).span
    and margin == settings.timing.max_gap
}

// Each probe that's disregarded on a day that's described is one of the court's, or made a check.
claim before statement.describe(settings, date, checks) {
  every faulty in settings.disregard {
    if faulty.date == date {
      (any probe in settings.probes { probe == faulty.probe })
        or any check in checks { check.probe == faulty.probe }
    }
  }
}

// A statement or a correction has the description that was just worked out for its day.
claim before edition.Edition.original(date, _, description) { is_description_of(date, description) }

claim before edition.Edition.corrected(latest, _, _, description) {
  is_description_of(latest.date, description)
}

spec fn is_description_of(date: Date, description: Str) -> Bool {
  last statement.describe(_, described, _) returned text
    and described == date
    and text == description
}

// Records when a court's filing system was down. FOLDER has court.json, and all that's saved.
type Command =
  | watch(folder: cli.File, Watch)            // run the probes and issue statements, until stopped
  | draft(folder: cli.File, date: Date?)      // describe a day, or today, without issuing anything
  | issue(folder: cli.File)                   // issue the statements that are due
  | list(folder: cli.File)                    // list each day's finding
  | show(folder: cli.File, date: Date, Show)  // print a day's statement
  // work a day out again, as a numbered correction
  | correct(folder: cli.File, date: Date, Correct)
  // grant or deny an extension for an undetermined day, as a numbered correction
  | rule(folder: cli.File, date: Date, Rule)
  | deadline(folder: cli.File, DueDates)  // give the deadline for a filing that was due on DATE
  | check(Check)  // on a probe: try to file at COURT_URL, as COURT_USER with COURT_PASSWORD

data Watch {
  via: cli.Setting,  // the program that runs a check on the probe whose name it's given
}

data Check {
  time_limit: TimeLimit = 60s,  // how long the three steps may take together
}

type TimeLimit = Duration where it >= 1s

data Show {
  correction: Size?,  // print correction N in place of the latest, or with 0 the original
}

data Correct {
  by: Line,      // who is making the correction
  reason: Line,  // why it's needed
}

data Rule {
  extension: Ruling,  // what the clerk has decided
  by: Line,           // who is making the ruling
  reason: Line,       // why
}

data DueDates {
  date: Date,
  through: Date?,  // print a notice instead, with a line for each due date from DATE through LAST
} where date <= (through else date), "--through is before DATE"

Command is cli.Cli
DueDates is cli.Cli { date as "DATE", through as "--through LAST" }
Watch is cli.Cli { via as "--via PROGRAM" }
Check is cli.Cli
Show is cli.Cli
Correct is cli.Cli { by as "--by NAME", reason as "--reason TEXT" }

Rule is cli.Cli {
  extension as "--extension", by as "--by NAME", reason as "--reason TEXT"
}

fn print(line: Str) { io.write_stdout("{line}\n") }

fn watch_until_signal(folder: Path, via: cli.Setting) {
  (_, received) = sockets.until_signal([:int, :term, :hup], 10s, () => watch.run(folder, via))
  if received is some(signal) { Signals.exit_with_signal(signal) }
}

table Exit           | code: u8 {
  refused            | 1
  bad_settings       | 2
  cant_read_or_write | 3
  damaged            | 4
}

table exit_for(obstacle: Obstacle) -> Exit {
  :mistaken_names(_, _) => :bad_settings
  :unreadable_checks(_) => :cant_read_or_write
}

// Writes the message to standard error, and returns the exit code.
fn complain(exit: Exit, message: Str) -> u8 {
  io.report(exit.code, "witness: {system.unquoted_line(message)}")
}

// Returns the exit code, which is the highest of those for the days that are held back.
fn issue(folder: Path) -> u8 {
  var highest: u8 = 0
  clerk.issue_due(folder, print, held => {
    highest = max(highest, complain(exit_for(held.cause), held.text()))
  })

  highest
}

fn run(command: Command) -> u8 {
  // A ruling is only made when a clerk asks for it, and for the day and decision that they gave.
  claim before edition.Edition.ruled(latest, ruling, _, _) {
    command is :rule(_, date, asked) and latest.date == date and ruling == asked.extension
  }

  match command {
    :watch(folder, options) => watch_until_signal(folder.path(), options.via)
    :draft(folder, date) => io.write_stdout(inquiry.draft(folder.path(), date))
    :issue(folder) => return issue(folder.path())
    :list(folder) => inquiry.list(folder.path(), line => print(line))
    :show(folder, date, show) => io.write_stdout(inquiry.show(folder.path(), date, show.correction))
    :correct(folder, date, Correct { by, reason }) => {
      io.write_stdout(clerk.correct(folder.path(), date, Grounds { by, reason }))
    }
    :rule(folder, date, Rule { extension, by, reason }) => {
      print(clerk.rule(folder.path(), date, extension, Grounds { by, reason }))
    }
    :deadline(folder, DueDates { date, through }) => io.write_stdout(match through {
      none => inquiry.find_deadline(folder.path(), date).explanation()
      some(last) => inquiry.make_notice(folder.path(), date, last).join("")
    })
    :check(options) => {
      account = filing.Account.from_environment() catch e { fail BadSettings { problem: "{e}" } }

      print(json.encode(filing.check(account, options.time_limit)))
    }
  }

  0
}

fn main() -> u8 {
  command = cli.read<Command>("witness") catch e { return cli.report(e) }
  run(command) catch e {
    match e {
      Refusal(refusal) => complain(:refused, refusal.text())
      BadSettings(bad) => io.report(Exit.bad_settings.code, "witness: {bad}")
      Obstacle(obstacle) => complain(exit_for(obstacle), obstacle.text())
      io.Error(failure) => io.report(Exit.cant_read_or_write.code, "witness: {failure}")
      archive.Damaged(damaged) => complain(:damaged, damaged.text())
    }
  }
}
