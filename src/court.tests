import ./samples { court_json, court_json_with, date_of, example_court }

fn complaint(written: Str, replacement: Str) -> Text {
  _ = json.decode_strict<Court>(court_json.replace(written, replacement)) catch e { return "{e}" }
  "accepted"
}

test "settings that can't be meant are refused, with the reason" {
  expect complaint("New_York", "Gotham").contains("must be a zone")
  expect complaint("Example ", `Example\n`).contains("must be one line")
  expect complaint("Example ", `Example\r`).contains("must be one line")
  expect complaint("Example ", `Example\u001b[2K`).contains("must be one line")
  expect complaint("2027-02-25", "0001-02-25").contains("1970 or later")
  expect complaint("north", "east").contains("the same name")
  expect complaint("north", "-oProxyCommand").contains("begin with a letter")
  expect complaint("north", "north;reboot").contains("must be letters, digits")
  expect complaint(`probes": 2`, `probes": 4`).contains("more than the number of probes")
  expect complaint(`probes": 2`, `probes": 0`).contains("at least 1")
  expect complaint("24:00", "24:01").contains("00:00 to 24:00")
  expect complaint("24:00", "22:00").contains("don't fit")
  expect complaint("holidays", "holiday").contains("holiday")
  expect complaint(`"holidays"`, `"timing": {"max_gap": 60}, "holidays"`).contains("max_gap has to")
}

test "so is timing under which a probe's checks couldn't be joined" {
  timing = each(`{"check_every": 180}`, `{"probe_timeout": 180}`, `{"after_failure_every": 61}`)
  expect json.decode_strict<Court>(court_json_with("timing", timing)) fails _
}

// Whoever writes what the clocks show in one season may well mean the place, all year round.
test "a zone can be named by its place, but not by its abbreviation, UTC apart" {
  var abbreviations = Set<Text>()
  for name in tzdata.names() {
    expect (complaint("America/New_York", name) == "accepted") == (name == "UTC" or name.has('/'))
    local = tzdata.load(name) else panic("it's listed")
    for date in ["2027-01-15", "2027-07-15"] {
      abbreviations.add(local.format("%Z", date_of(date).start_of_day()))
    }
  }

  expect abbreviations.keys().filter(name => complaint("America/New_York", name) == "accepted")
    == ["UTC"]
}

test "only the very probe that's named is disregarded" {
  date = date_of("2027-02-26")
  court = Court { ..example_court(), disregard: [FaultyProbe { probe: "east", date }] }
  expect ["east", "east-2", "eas", "west"].filter(probe => court.disregards(probe, date))
    == ["east"]
}

fn is_open(date: Str) -> Bool { example_court().is_open(date_of(date)) }

test is_open {
  "2027-05-28" => true
  "2027-05-29" => false
  "2027-05-30" => false
  "2027-05-31" => false
  "2027-06-01" => true
}

fn on_clock(text: Str) -> ClockTime { ClockTime.read(text) else panic("that's a time") }

// Returns where a window starts and ends, in minutes from the start of the day.
fn minutes(time_zone: Str, date: Str, from: Str, until: Str) -> (Int, Int) {
  threshold = Threshold { from: on_clock(from), until: on_clock(until), seconds: 1 }
  window = Court { ..example_court(), time_zone }.day(date_of(date)).window(threshold)
  (window.start / 60, window.end / 60)
}

test minutes {
  "America/New_York", "2027-03-01", "12:00", "24:00" => (720, 1440)
  "America/New_York", "2027-03-14", "12:00", "24:00" => (660, 1380)
  "America/New_York", "2027-03-14", "02:30", "03:10" => (120, 130)
  "America/New_York", "2027-03-14", "02:10", "02:50" => (120, 120)
  "America/New_York", "2027-11-07", "12:00", "24:00" => (780, 1500)
  "America/New_York", "2027-11-07", "01:10", "01:50" => (70, 170)
  "America/Havana", "2024-03-10", "00:00", "24:00"   => (0, 1380)
  "America/St_Johns", "2010-11-06", "23:00", "23:30" => (1380, 1440)
  "Pacific/Apia", "2011-12-30", "12:00", "24:00"     => (0, 0)
}

test "in every zone, a window lies inside a day on which the clocks change" {
  for time_zone in tzdata.names().filter(name => name.has('/')) {
    court = Court { ..example_court(), time_zone }
    change = court.zone().next_change(date_of("2027-01-01").start_of_day()) else continue
    for moment in [change - 1s, change] {
      day = court.day(court.date_at(moment))
      expect day.span.start <= moment.seconds() < day.span.end
      for start in 0..minutes_per_day by 30 {
        (from, until) = (ClockTime { minutes: start }, ClockTime { minutes: start + 30 })
        expect day.window(Threshold { from, until, seconds: 1 }).end <= day.span.size()
      }
    }
  }
}
