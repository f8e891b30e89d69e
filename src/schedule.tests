import ./evidence { Outcome }

fn at(second: Int) -> Moment { Moment.from_seconds(second) }

fn three_probes() -> Schedule { Schedule.new(Timing {}, 3, "run", at(0)) }

// Returns the seconds at which each probe checks, if those from `start` up to `end` have this
// outcome.
fn turns(outcome: Outcome, start: Int, end: Int) -> List<List<Int>> {
  var schedule = three_probes(), seconds = List.filled(3, List<Int>())
  for second in 0..=300 {
    for probe in 0..3 {
      ticket = schedule.begin(probe, at(second)) else continue
      seconds[probe].push(second)
      given = Answer { outcome: if start <= second < end { outcome } else { :passed } }
      _ = schedule.finish(ticket, "p", given, at(second))
    }
  }

  seconds
}

test "the probes all check at the start, and then take turns" {
  expect turns(each(:passed, :inconclusive), 70, 90)
    == [[1, 60, 120, 180, 240, 300], [1, 20, 80, 140, 200, 260], [1, 40, 100, 160, 220, 280]]
}

test "one failure speeds up every probe, until the court has been well for a while" {
  seconds = turns(:failed, 70, 90)
  expect seconds[2]
    == [1, 40, 80, 90, 100, 110, 120, 130, 140, 150, 160, 170, 180, 190, 200, 220, 280]
  expect seconds[0][..4] == [1, 60, 81, 91]
}

test "a pause or a move of the clock spoils the check under way, and begins a new shift" {
  later = each(at(5), at(0), at(86_400))
  passed = Answer { outcome: :passed }
  var schedule = three_probes()
  first = schedule.begin(0, at(1)) else panic("it's due")
  spoiled = schedule.finish(first, "p", passed, later)
  expect spoiled.outcome == :inconclusive and spoiled.shift == "run-0"

  expect schedule.begin(0, later) is none
  second = schedule.begin(0, later + 1s) else panic("it's due")
  sound = schedule.finish(second, "p", passed, later + 2s)
  expect sound.outcome == :passed and sound.shift == "run-1" and sound.at == later + 1s
}
