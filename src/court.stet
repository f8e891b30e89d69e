// The court's settings, as court.json gives them, and how its calendar falls on a given day.
import json { Json }
import time { Date }
import tzdata
import zone { Zone }
import ./evidence { Check, Span }
import ./finding { Window }
import ./timeline { ProbeCount, Standard }

pub data Court {
  name: Line,
  time_zone: ZoneName,
  first_day: FirstDay,  // the first day that gets a statement
  open_on: List<Weekday> = [:mon, :tue, :wed, :thu, :fri],
  holidays: List<Date> = [],
  thresholds: List<Threshold>,
  probes: List<ProbeName>,
  required_probes: ProbeCount,
  timing: Timing = Timing {},
  disregard: List<FaultyProbe> = [],
}
  where not thresholds.is_empty(), "there has to be at least one threshold",
    Set.of(probes).size == probes.size, "two probes have the same name",
    required_probes <= probes.size, "required_probes is more than the number of probes"

pub Court is Json

// Text that goes into a statement, where a line break could pass for a line of the witness's own.
pub type Line = Text where is_one_line(it), "must be one line of text, and not blank"

type ZoneName = Text where is_zone_name(it), "must be a zone such as America/New_York"
type FirstDay = Date where it.year >= 1970, "must be in 1970 or later"
pub type Weekday = mon | tue | wed | thu | fri | sat | sun

pub type ProbeName = Text
  where is_probe_name(it), "must be letters, digits and - _ . @, and begin with a letter or a digit"

fn is_one_line(text: Str) -> Bool {
  not text.is_blank() and not text.chars.any(c => c is '\n' | '\r' or c.is_unsafe_to_print())
}

// The database also has names such as EST, whose clocks never change, though the writer's may.
fn is_zone_name(name: Str) -> Bool {
  (name == "UTC" or name.has('/')) and tzdata.load(name) is not none
}

fn is_probe_name(name: Str) -> Bool {
  first = name.get(0) else return false
  (first.is_letter() or first.is_digit())
    and name.bytes.all(b => b.is_letter() or b.is_digit() or b is '-' | '_' | '.' | '@')
}

// A probe whose checks aren't to count toward one day's statement. Any text is read as its name,
// so that a slip such as a stray space stops just that day, and not all of court.json.
pub data FaultyProbe { probe: Text, date: Date }

pub type Seconds = Int where 1 <= it <= 86_400

pub data Timing {
  check_every: Seconds = 60,
  after_failure_every: Seconds = 10,
  stay_alert_for: Seconds = 120,
  probe_timeout: Seconds = 90,
  max_gap: Seconds = 180,
}
  where after_failure_every <= check_every, "after_failure_every is more than check_every",
    check_every < max_gap and probe_timeout < max_gap,
    "max_gap has to be more than check_every and probe_timeout"

// A day may qualify if filing was unavailable for this many seconds between these local times.
pub data Threshold {
  from: ClockTime = ClockTime { minutes: 0 },
  until: ClockTime = ClockTime { minutes: minutes_per_day },
  seconds: Seconds,
  continuous: Bool = false,
}
  where seconds <= (until.minutes - from.minutes) * 60,
    "its seconds don't fit between from and until"

const minutes_per_day = 24 * 60

// A time on the court's clock. Unlike a time.TimeOfDay, it can be 24:00.
pub data ClockTime { minutes: MinuteOfDay }
type MinuteOfDay = Int where 0 <= it <= minutes_per_day

pub ClockTime is Shown {
  fn text(self) -> Text {
    "{(@minutes / 60).zero_pad(2)}:{(@minutes % 60).zero_pad(2)}"
  }
}

pub ClockTime is FromText {
  misfit = "must be a time from 00:00 to 24:00"

  fn read(text: Str) -> ClockTime? {
    if text == "24:00" { return ClockTime { minutes: minutes_per_day } }
    if text.size != 5 { return none }
    parsed = try time.TimeOfDay.parse(text)
    ClockTime { minutes: parsed.hour * 60 + parsed.minute }
  }
}

pub fn Court.standard(self) -> Standard {
  claim result.required_probes == @required_probes and result.max_gap == @timing.max_gap

  Standard { required_probes: @required_probes, max_gap: @timing.max_gap }
}

fn Court.zone(self) -> Zone {
  tzdata.load(@time_zone) else panic("a ZoneName is a known zone")
}

pub fn Court.date_at(self, moment: Moment) -> Date { @zone().to_local(moment).date }

pub fn Court.is_open(self, date: Date) -> Bool {
  @open_on.has(Weekday.all[date.weekday() - 1]) and not @holidays.has(date)
}

pub fn Court.disregards(self, probe: Str, date: Date) -> Bool {
  @disregard.any(faulty => faulty.probe == probe and faulty.date == date)
}

// Returns the names that are disregarded on this date, but belong to no probe. A retired probe is
// known by its checks, so `nearby` has to have those that bear on the day.
pub fn Court.mistaken_names(self, date: Date, nearby: [Check]) -> List<Text> {
  @disregard
    .filter(faulty => faulty.date == date)
    .map(faulty => faulty.probe)
    .filter(name => not @probes.any(probe => probe == name))
    .filter(name => not nearby.any(check => check.probe == name))
}

// One date on the court's clock, which is 23 or 25 hours long when the clocks change.
pub data Day { date: Date, zone: Zone, span: Span }

pub fn Court.day(self, date: Date) -> Day {
  local = @zone()
  next = date.plus_days(1) else panic("only days that have begun are asked for")
  span = Span { start: local.start_of_day(date).seconds(), end: local.start_of_day(next).seconds() }
  Day { date, zone: local, span }
}

// Formats the local time at this many seconds into the day.
pub fn Day.format(self, pattern: Str, second: Size) -> Text {
  @zone.format(pattern, Moment.from_seconds(@span.start + second))
}

// Where the clocks show a time twice, the window is the wider one.
pub fn Day.window(self, threshold: Threshold) -> Window {
  claim result.needed == threshold.seconds and result.is_continuous == threshold.continuous

  (start, _) = @seconds_until(threshold.from)
  (_, end) = @seconds_until(threshold.until)
  Window { start, end, needed: threshold.seconds, is_continuous: threshold.continuous }
}

// Returns how far into the day the clocks first reach this time, and how far they last do.
fn Day.seconds_until(self, clock_time: ClockTime) -> (Size, Size) {
  if clock_time.minutes == minutes_per_day { return (@span.size(), @span.size()) }

  shown = time.TimeOfDay.of(clock_time.minutes / 60, clock_time.minutes % 60, 0)
    else panic("it's before 24:00")
  (first, last) = match @zone.to_moment(zone.LocalTime { date: @date, time: shown }) {
    :unique(moment) => (moment, moment)
    :ambiguous(earlier, later) => (earlier, later)
    :skipped(before_jump, _) => {
      jump = @zone.next_change(before_jump) else panic("the clocks jump over this time")
      (jump, jump)
    }
  }

  // Some zones have gone back from 00:01 to 23:01, and the repeated hour is then the next day's.
  (first.seconds() - @span.start, min(last.seconds(), @span.end) - @span.start)
}
