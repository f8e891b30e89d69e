// The record of checks, which is only ever added to. It has a file of JSON lines for each date in
// UTC, so that it doesn't depend on the court's settings.
import io
import json
import time
import ./evidence { Check, Span }

fn file_for(folder: Path, date: time.Date) -> Path { "{folder}/checks/{date}.jsonl" }

pub fn add(folder: Path, check: Check) {
  io.make_folders("{folder}/checks")
  io.append_lines(file_for(folder, time.date(check.at)), "{json.encode(check)}\n")
}

// Returns the checks that were made in the span, or within `margin` seconds of it.
pub fn checks_near(folder: Path, span: Span, margin: Int) -> List<Check> {
  claim if succeeds {
    every check in result {
      span.start - margin <= check.at.seconds() <= span.end + margin
    }
  }

  // Only a missing file counts as one with no checks.
  claim if succeeds {
    io.Reader.each_line never failed
      and every io.reader failed failure { failure.reason is :missing }
  }

  first = Moment.from_seconds(span.start - margin)
  last = Moment.from_seconds(span.end + margin)
  var checks = List<Check>()
  for date in time.date(first).through(time.date(last)) {
    checks.append(read_checks(file_for(folder, date)))
  }

  checks.filter(check => first <= check.at <= last)
}

// A crash can leave a damaged line. Leaving it out is safe, since the gap in that probe's numbers
// keeps the checks on either side from being joined.
fn read_checks(file: Path) -> List<Check> {
  reader = io.reader(file) catch io.Error { reason: :missing, .. } { return [] }
  var checks = List<Check>(), damaged = 0
  reader.each_line(line => {
    if line.utf8() is some(text) and json.try_decode<Check>(text) is some(check) {
      checks.push(check)
    } else {
      damaged += 1
    }
  })

  if damaged > 0 {
    Log.line("{file.display()}: damaged lines left out: {damaged}")
  }

  checks
}
