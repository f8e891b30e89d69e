// Helpers that several modules' tests share.
import json
import time
import ./court { Court }
import ./courts { district_court }
import ./evidence { Check, Outcome }
import ./timeline { State }

// Makes a probe's checks from a picture with a character for each second from 0: + passed,
// x failed, ? inconclusive, ! a check that was lost, | a restart of the witness, and a dot nothing.
pub fn checks_from(probe: Str, picture: Str) -> List<Check> {
  var checks = List<Check>(), shift = 0, number: Size = 0
  for second, mark in picture.bytes {
    if mark == '|' { shift += 1 }
    if mark is '|' | '.' { continue }
    number += 1
    if mark == '!' { continue }
    outcome: Outcome = match mark {
      '+' => :passed
      'x' => :failed
      else => :inconclusive
    }

    checks.push(Check { at: Moment.from_seconds(second), probe, outcome, shift: "{shift}", number })
  }

  checks
}

// Reads a picture with a character for each second: + working, x unavailable and a dot unknown.
pub fn states_from(picture: Str) -> List<State> {
  picture.bytes.map(mark => match mark {
    '+' => State.working
    'x' => State.unavailable
    else => State.unknown
  })
}

pub fn date_of(text: Str) -> time.Date { time.Date.parse(text) else panic("that's a date") }

pub fn example_court() -> Court { json.decode_strict<Court>(json.encode(district_court)) }

pub fn moment_of(text: Str) -> Moment { time.parse(text) else panic("that's a time") }

// Makes a check by each probe at each of these moments, in a shift of their own. If they fail, it's
// at the upload.
pub fn checks_at(moments: [Moment], probes: [Str], outcome: Outcome) -> List<Check> {
  step: evidence.Step? = if outcome is :failed { :upload } else { none }
  var checks = List<Check>()
  for index, at in moments {
    for probe in probes {
      checks.push(Check { at, probe, outcome, step, shift: "from {moments[0]}", number: index + 1 })
    }
  }

  checks
}

// Returns the moments from `first` through `last`, this far apart.
pub fn moments_from(first: Str, last: Str, apart: Duration) -> List<Moment> {
  intervals = (moment_of(last) - moment_of(first)).seconds() / apart.seconds()
  List.filled_by(intervals + 1, index => moment_of(first) + apart * index)
}

// Makes a check a minute by each of these probes, from just before Friday 2027-02-26 in New York
// until just after it. Uploads fail from 14:00 to 15:10, and the witness is down from 03:00 to
// 04:00.
pub fn friday_checks(probes: [Str]) -> List<Check> {
  midnight = moment_of("2027-02-26T00:00:00-05:00")
  var checks = List<Check>()
  for minute in -1..=24 * 60 {
    if 180 < minute < 240 { continue }
    is_down = 840 <= minute <= 910
    for probe in probes {
      checks.push(Check {
        at: midnight + 1m * minute,
        probe,
        outcome: if is_down { :failed } else { :passed },
        step: if is_down { :upload } else { none },
        shift: if minute <= 180 { "night" } else { "day" },
        number: minute + 1,
      })
    }
  }

  checks
}
