// A court.json as a value, for tests to vary. It shares no type with court.stet, so it can hold
// settings that the witness refuses. A field that's none is left out, and gets the witness's
// default.
import json { Json }

pub data CourtJson is Json {
  name: Text = "Example Court",
  time_zone: Text,
  first_day: Text,
  open_on: List<Text>? = none,
  holidays: List<Text>? = none,
  thresholds: List<ThresholdJson>,
  probes: List<Text>,
  required_probes: Int = 2,
  timing: TimingJson? = none,
  disregard: List<DisregardJson>? = none,
}

pub data ThresholdJson is Json {
  from: Text,
  until: Text? = none,
  seconds: Int,
  continuous: Bool? = none,
}

pub data TimingJson is Json {
  check_every: Int? = none,
  after_failure_every: Int? = none,
  stay_alert_for: Int? = none,
  probe_timeout: Int? = none,
  max_gap: Int? = none,
}

pub data DisregardJson is Json { probe: Text, date: Text }

pub fn faulty(probe: Str, date: Str) -> DisregardJson { DisregardJson { probe, date } }

// Its days may qualify after an hour's outage past noon, or ten minutes on end past 23:00.
pub const district_court = CourtJson {
  name: "Example District Court",
  time_zone: "America/New_York",
  first_day: "2027-02-25",
  holidays: ["2027-05-31"],
  thresholds: [
    ThresholdJson { from: "12:00", seconds: 3600 },
    ThresholdJson { from: "23:00", until: "24:00", seconds: 600, continuous: true },
  ],
  probes: ["east", "north", "west"],
}
