import system { FakeDisk }
import ./evidence { Outcome }

with Fs, Disk, FileInfo, FileControl = FakeDisk.new()

type Hour = Int where 0 <= it <= 72
type Entries = List<(Hour, Outcome, Text)> where it.size <= 12

test "the checks near a span are read back as they were added, whenever that was" (
  entries: Entries,
  start: Hour,
  hours: Hour,
  margin: Hour,
) {
  var added = List<Check>()
  for number, (hour, outcome, note) in entries {
    at = Moment.from_seconds(hour * 3600)
    added.push(Check { at, probe: "east", outcome, note, shift: "s", number })
    add("c", added[number])
  }

  span = Span { start: start * 3600, end: (start + hours) * 3600 }
  near =
    added.filter(check => start - margin <= check.at.seconds() / 3600 <= start + hours + margin)
  expect checks_near("c", span, margin * 3600).sorted_by(check => check.number) == near
}
