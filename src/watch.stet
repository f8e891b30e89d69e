// The running witness: a task for each probe, so that a slow one holds up no other, one for the
// pulse and one for the statements.
import cli
import codec
import io
import system
import tasks
import ./answer { Answer }
import ./clerk
import ./errors
import ./evidence { Outcome }
import ./office
import ./probe
import ./record
import ./schedule { Schedule }

shared port Duty = Schedule { pulse, begin, finish }

// Runs until the task is canceled.
pub fn run(folder: Path, via: cli.Setting) {
  // Two runs with the same name could be taken for one, and the downtime between them for duty.
  claim before Schedule.new(_, _, name, _) {
    last Random.bytes(count) returned drawn and count >= 8 and name == codec.hex(drawn)
  }

  settings = office.read_court(folder)
  _lock = io.lock("{folder}/watch.lock", 0s) catch io.Error { reason: :busy, .. } {
    fail errors.Refusal.already_watching
  }

  run_name = codec.hex(Random.bytes(8))
  timeout = Duration.from_seconds(settings.timing.probe_timeout)
  with Duty = Schedule.new(settings.timing, settings.probes.size, run_name, Clock.now()) {
    _ = tasks.all(
      () => keep_pulse(),
      () => keep_issuing(folder),
      () => tasks.map_index(settings.probes.size, index => {
        keep_checking(folder, via, index, settings.probes[index], timeout)
      }),
    )
  }
}

// Returns false if the task is canceled.
fn wait_for_next_second() -> Bool {
  tasks.sleep(Duration.from_ms(1000 - Clock.now().ms().floor_mod(1000))) is :woke
}

fn keep_pulse() {
  while wait_for_next_second() { Duty.pulse(Clock.now()) }
}

// Each round reads court.json again, so a holiday that has been added needs no restart.
fn keep_issuing(folder: Path) {
  loop {
    clerk.issue_due(folder, line => Log.line(system.unquoted_line(line)), log_held_back) catch e {
      if not tasks.is_canceled() { Log.line("can't issue statements: {e}") }
    }

    if tasks.sleep(1m) is not :woke { return }
  }
}

// A read that was cut short because the watch is stopping is no fault of the day's.
fn log_held_back(held: errors.HeldBack) {
  if not tasks.is_canceled() { Log.line(system.unquoted_line(held.text())) }
}

fn keep_checking(folder: Path, via: cli.Setting, index: Size, name: Str, timeout: Duration) {
  var last_outcome: Outcome? = none
  while wait_for_next_second() {
    ticket = Duty.begin(index, Clock.now()) else continue
    given = probe.ask(via, name, timeout)
    if tasks.is_canceled() { return }

    check = Duty.finish(ticket, name, given, Clock.now())
    if check.outcome != last_outcome {
      recorded = Answer { outcome: check.outcome, step: check.step, note: check.note }
      Log.line("{check.at} {system.unquoted_line("{name} {recorded}")}")
      last_outcome = check.outcome
    }

    // A check that's lost leaves its time unknown, and the disk may have room again for the next.
    record.add(folder, check) catch e {
      if not tasks.is_canceled() { Log.line("a check wasn't recorded: {e}") }
    }
  }
}
