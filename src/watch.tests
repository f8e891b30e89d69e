// These tests run `witness watch` with scripted probes. Each begins at 04:00 on Monday 2027-03-01,
// by the court's clock.
import exec { Script }
import json
import server/scenarios {
  HostProcess, main_host, move_clock, power_loss, read_file, run_command, set_disk_fault,
  start_command, wait, write_file,
}
import ./courts { CourtJson, TimingJson, district_court, faulty }
import ./evidence { Check }
import ./scenes { set_court, with_folder }

with scenarios

fn saying(line: Str) -> Script { Script { steps: [:sleep(200ms), :stdout("{line}\n")] } }

fn passing() -> Script { saying(`{"outcome": "passed"}`) }

fn failing() -> Script {
  saying(`{"outcome": "failed", "step": "upload", "note": "503"}`)
}

fn hanging() -> Script { Script { steps: [:sleep(24h)] } }

fn set_probes(east: Script, north: Script, west: Script) {
  Exec.register("reach", east, ["east"])
  Exec.register("reach", north, ["north"])
  Exec.register("reach", west, ["west"])
}

fn set_all(script: Script) { set_probes(script, script, script) }

fn start_watch() -> HostProcess { start_command("watch c --via reach") }

fn with_witness(settings: CourtJson = district_court, scene: fn(HostProcess)) {
  with_folder(settings, [], () => {
    set_all(passing())
    scene(start_watch())
  })
}

// Returns when each of today's periods begins, and its state, from the first that's known.
fn periods() -> List<Text> {
  lines = run_command("draft c").stdout.lines().filter(line => line.contains(" EST  "))
  lines[1..].map(line => "{line[..8]} {line.words().last() else panic("it has a state")}")
}

fn recorded() -> List<Check> {
  text = read_file("c/checks/2027-03-01.jsonl") else panic("there have been checks")
  text.lines().map(line => json.decode<Check>(line))
}

test "an outage is narrowed down by the faster checks" {
  with_witness(witness => {
    wait(5m + 5s)
    set_all(failing())
    wait(10m)
    set_all(passing())
    wait(5m)
    expect periods() == [
      "04:00:01 working",
      "04:04:40 unknown",
      "04:05:21 unavailable",
      "04:15:00 unknown",
      "04:15:10 working",
      "04:19:40 unknown",
    ]
    expect witness.stderr().count("failed at upload: 503\n") == 3
  })
}

test "the watch keeps to the court's own timing" {
  timing = TimingJson {
    check_every: 30,
    after_failure_every: 4,
    stay_alert_for: 10,
    probe_timeout: 5,
  }

  with_witness(CourtJson { ..district_court, timing }, witness => {
    wait(65s)
    set_all(failing())
    wait(30s)
    set_all(passing())
    wait(60s)
    expect periods() == [
      "04:00:01 working",
      "04:00:50 unknown",
      "04:01:11 unavailable",
      "04:01:34 unknown",
      "04:01:38 working",
      "04:02:20 unknown",
    ]

    set_all(hanging())
    wait(31s)
    expect witness.stderr().count("didn't answer in time") == 3
  })
}

test "probes that hang, crash or babble are no outage" {
  broken = each(
    hanging(),
    Script { ..failing(), code: 255 },
    Script { steps: failing().steps + hanging().steps },
    Script { runnable: false },
    saying("failed"),
    saying("x".repeat(100_000)),
  )
  with_witness(witness => {
    wait(2m + 5s)
    set_all(broken)
    wait(10m)
    expect periods() == ["04:00:01 working", "04:01:40 unknown"]
    expect witness.stderr().count("inconclusive: the probe") == 3
  })
}

test "probes that are all slow to answer aren't taken for a pause of the witness" {
  with_witness(_ => {
    set_all(Script { steps: [:sleep(8s)] + failing().steps })
    wait(70s)
    expect periods() == ["04:00:01 unavailable", "04:01:00 unknown"]
  })
}

test "one probe that fails is no outage, whichever it is" {
  odd_one = each("east", "north", "west")
  with_witness(_ => {
    Exec.register("reach", failing(), [odd_one])
    wait(65s)
    expect periods() == ["04:00:01 working", "04:01:00 unknown"]
    expect recorded().all(check => (check.outcome is :failed) == (check.probe == odd_one))
  })
}

test "a probe that hangs doesn't hold up the others" {
  with_witness(_ => {
    set_probes(hanging(), failing(), failing())
    wait(65s)
    expect periods() == ["04:00:01 unavailable", "04:01:00 unknown"]
  })
}

test "the witness's downtime is unknown, however it was stopped" {
  stop = each("term", "kill", "power")
  with_witness(witness => {
    set_all(failing())
    wait(65s)
    match stop {
      "term" => witness.signal(:term)
      "kill" => witness.signal(:kill)
      else => power_loss()
    }

    wait(5s)
    expect witness.exit_code() is not none
    _ = start_watch()
    wait(35s)
    expect periods()
      == ["04:00:01 unavailable", "04:01:00 unknown", "04:01:11 unavailable", "04:01:40 unknown"]
  })
}

// The first run's only checks are numbered 1, and the second run's saved ones begin at 2. So
// nothing but the runs' names keeps them from being joined across the downtime.
test "downtime is unknown even if the next run's numbers happen to carry on from the last one's" {
  with_witness(witness => {
    set_all(failing())
    wait(5s)
    witness.signal(:kill)
    wait(55s)
    _ = start_watch()
    wait(500ms)
    set_disk_fault(:full)
    wait(5s)
    set_disk_fault(:ok)
    wait(30s)
    expect recorded().filter(check => check.probe == "east").map(check => check.number)
      == [1, 2, 3, 4]
    expect periods() == ["04:01:11 unavailable", "04:01:31 unknown"]
  })
}

test "runs that begin at the same time by the clock still have their own names" {
  with_witness(first => {
    var witness = first
    for _ in 0..5 {
      wait(5s)
      witness.signal(:kill)
      move_clock(-5s)
      witness = start_watch()
    }

    expect Set.of(recorded().map(check => check.shift)).size == 5
  })
}

test "time that the witness slept through is unknown" {
  with_witness(_ => {
    set_all(failing())
    wait(65s)
    move_clock(20s)
    wait(35s)
    expect periods()
      == ["04:00:01 unavailable", "04:01:00 unknown", "04:01:27 unavailable", "04:01:57 unknown"]
  })
}

test "time that the witness went through twice is unknown" {
  with_witness(_ => {
    set_all(failing())
    wait(5m + 5s)
    move_clock(-3m)
    set_all(passing())
    wait(6m)
    expect periods()
      == ["04:00:01 unavailable", "04:02:00 unknown", "04:05:20 working", "04:07:40 unknown"]
  })
}

test "time whose checks couldn't be saved is unknown, and the watch goes on" {
  with_witness(witness => {
    set_all(failing())
    wait(65s)
    set_disk_fault(:full)
    wait(30s)
    set_disk_fault(:ok)
    wait(30s)
    expect periods()
      == ["04:00:01 unavailable", "04:01:00 unknown", "04:01:40 unavailable", "04:02:00 unknown"]
    expect witness.stderr().contains("a check wasn't recorded")
  })
}

test "a second witness in the same folder is refused" {
  with_witness(_ => {
    wait(1s)
    second = run_command("watch c --via reach")
    expect second.exit_code == 1 and second.stderr.contains("another witness")
  })
}

test "a clerk can rule and give a deadline while the watch runs" {
  with_witness(witness => {
    wait(1s)
    expect run_command("deadline c 2027-02-26").stdout.ends_with("2027-02-26, pending a ruling\n")
    expect run_command("rule c 2027-02-26 --extension granted --by A --reason B").exit_code == 0

    wait(2m)
    expect run_command("deadline c 2027-02-26").stdout.ends_with("03-01, pending its statement\n")
    expect run_command("deadline c 2027-02-26 --through 2027-02-26").stdout
      == "2027-02-26  moves to Monday 2027-03-01, pending its statement\n"
    expect witness.exit_code() is none
  })
}

// A long wait otherwise moves the clock in jumps, which the witness takes for its own downtime.
const every_second = 3600

// It's 23:00 on Sunday 2027-02-28 at this court, which is open every day.
const late_court = CourtJson {
  ..district_court,
  time_zone: "Pacific/Honolulu",
  open_on: ["mon", "tue", "wed", "thu", "fri", "sat", "sun"],
}

test "the watch issues the days that it missed, and then each day soon after midnight" {
  with_witness(late_court, witness => {
    wait(49m, every_second)
    set_all(failing())
    wait(15m, every_second)
    expect run_command("list c").stdout.lines().last() == "2027-02-27  undetermined"

    wait(3m)
    expect run_command("list c").stdout.lines().last() == "2027-02-28  may qualify"
    expect run_command("show c 2027-02-28").stdout.contains("end of day     0:10:59  unavailable\n")
    expect witness.stderr().count("issued ") == 4
  })
}

test "a broken court.json delays the statements, but not the checks" {
  with_witness(late_court, witness => {
    wait(55m, every_second)
    write_file("c/court.json", "\{")
    wait(15m, every_second)
    expect witness.stderr().contains("can't issue statements: court.json")

    set_court(CourtJson { ..late_court, holidays: ["2027-02-28"] })
    wait(1m)
    text = run_command("show c 2027-02-28").stdout
    expect text.contains("Finding: court closed\n") and text.contains("In all: 0:59:59 working")
  })
}

test "the watch goes on past days that are held back, and issues them once they're mended" {
  with_witness(late_court, witness => {
    wait(1s)
    write_file("c/checks/2027-02-23.jsonl", "")
    main_host().edit_disk(disk => disk.denied.push("c/checks/2027-02-23.jsonl"))
    set_court(CourtJson { ..late_court, first_day: "2027-02-22" })
    wait(1m)
    for day in [22, 23] {
      expect witness.stderr().count("2027-02-{day} is held back: \"c/checks/2027-02-23.jsonl\"")
        == 1
      expect read_file("c/statements/2027-02-{day}.txt") is none
    }

    expect witness.stderr().contains("issued 2027-02-24")

    main_host().edit_disk(disk => disk.denied.clear())
    wait(1m)
    for day in 22..=27 { expect witness.stderr().count("issued 2027-02-{day}") == 1 }
  })
}

fn court_disregarding(probe: Str) -> CourtJson {
  disregard = ["2027-02-26", "2027-03-01"].map(date => faulty(probe, date))
  CourtJson { ..district_court, disregard }
}

test "a mistyped probe delays its own day's statement, but not the others or the checks" {
  with_witness(court_disregarding("East"), witness => {
    wait(65s)
    expect witness.stderr().count("2027-02-26 is held back: court.json disregards") == 2
    expect witness.stderr().count("issued ") == 3

    set_court(court_disregarding("east"))
    wait(1m)
    expect witness.stderr().count("issued 2027-02-26") == 1
    expect periods() == ["04:00:01 working", "04:01:20 unknown"]
  })
}
