import ./courts { CourtJson, TimingJson, district_court }
import ./samples { date_of, example_court }

// Says why the district court's settings are refused after this change.
fn complaint(change: fn(edit CourtJson)) -> Text {
  var settings = district_court
  change(edit settings)
  complaint_about(json.encode(settings))
}

fn complaint_about(text: Str) -> Text {
  _ = json.decode_strict<Court>(text) catch e { return "{e}" }
  "accepted"
}

test "settings that can't be meant are refused, with the reason" {
  expect complaint(court => court.time_zone = "America/Gotham").contains("must be a zone")
  for name in ["Example\nCourt", "Example\rCourt", "Example\u{1b}[2KCourt"] {
    expect complaint(court => court.name = name).contains("must be one line")
  }

  expect complaint(court => court.first_day = "0001-02-25").contains("1970 or later")
  expect complaint(court => court.probes[1] = "east").contains("the same name")
  expect complaint(court => court.probes[1] = "-oProxyCommand").contains("begin with a letter")
  expect complaint(court => court.probes[1] = "north;reboot").contains("must be letters, digits")
  expect complaint(court => court.required_probes = 4).contains("more than the number of probes")
  expect complaint(court => court.required_probes = 0).contains("at least 1")
  expect complaint(court => court.thresholds[1].until = "24:01").contains("00:00 to 24:00")
  expect complaint(court => court.thresholds[1].until = "22:00").contains("don't fit")
  expect complaint(court => court.timing = TimingJson { max_gap: 60 }).contains("max_gap has to")

  misspelled = json.encode(district_court).replace("holidays", "holiday")
  expect complaint_about(misspelled).contains("holiday")
}

test "timing under which a probe's checks couldn't be joined is refused" {
  timing = each(
    TimingJson { check_every: 180 },
    TimingJson { probe_timeout: 180 },
    TimingJson { after_failure_every: 61 },
  )
  expect complaint(court => court.timing = timing) != "accepted"
}

fn is_zone_accepted(name: Str) -> Bool { complaint(court => court.time_zone = name) == "accepted" }

// Whoever writes what the clocks show in one season may well mean the place, all year round.
test "a zone can be named by its place, but not by its abbreviation, UTC apart" {
  var abbreviations = Set<Text>()
  for name in tzdata.names() {
    expect is_zone_accepted(name) == (name == "UTC" or name.has('/'))
    local = tzdata.load(name) else panic("it's listed")
    for date in ["2027-01-15", "2027-07-15"] {
      abbreviations.add(local.format("%Z", date_of(date).start_of_day()))
    }
  }

  expect abbreviations.keys().filter(name => is_zone_accepted(name)) == ["UTC"]
}

test "only the very probe that's named is disregarded" {
  date = date_of("2027-02-26")
  court = Court { ..example_court(), disregard: [FaultyProbe { probe: "east", date }] }
  expect ["east", "east-2", "eas", "west"].filter(probe => court.disregards(probe, date))
    == ["east"]
}

fn is_open(date: Str) -> Bool { example_court().is_open(date_of(date)) }

test is_open {
  "2027-05-28" => true
  "2027-05-29" => false
  "2027-05-30" => false
  "2027-05-31" => false
  "2027-06-01" => true
}

fn on_clock(text: Str) -> ClockTime { ClockTime.read(text) else panic("that's a time") }

// Returns where a window starts and ends, in minutes from the start of the day.
fn minutes(time_zone: Str, date: Str, from: Str, until: Str) -> (Int, Int) {
  threshold = Threshold { from: on_clock(from), until: on_clock(until), seconds: 1 }
  window = Court { ..example_court(), time_zone }.day(date_of(date)).window(threshold)
  (window.start / 60, window.end / 60)
}

test minutes {
  "America/New_York", "2027-03-01", "12:00", "24:00" => (720, 1440)
  "America/New_York", "2027-03-14", "12:00", "24:00" => (660, 1380)
  "America/New_York", "2027-03-14", "02:30", "03:10" => (120, 130)
  "America/New_York", "2027-03-14", "02:10", "02:50" => (120, 120)
  "America/New_York", "2027-11-07", "12:00", "24:00" => (780, 1500)
  "America/New_York", "2027-11-07", "01:10", "01:50" => (70, 170)
  "America/Havana", "2024-03-10", "00:00", "24:00"   => (0, 1380)
  "America/St_Johns", "2010-11-06", "23:00", "23:30" => (1380, 1440)
  "Pacific/Apia", "2011-12-30", "12:00", "24:00"     => (0, 0)
}

test "in every zone, a window lies inside a day on which the clocks change" {
  for time_zone in tzdata.names().filter(name => name.has('/')) {
    court = Court { ..example_court(), time_zone }
    change = court.zone().next_change(date_of("2027-01-01").start_of_day()) else continue
    for moment in [change - 1s, change] {
      day = court.day(court.date_at(moment))
      expect day.span.start <= moment.seconds() < day.span.end
      for start in 0..minutes_per_day by 30 {
        (from, until) = (ClockTime { minutes: start }, ClockTime { minutes: start + 30 })
        expect day.window(Threshold { from, until, seconds: 1 }).end <= day.span.size()
      }
    }
  }
}
