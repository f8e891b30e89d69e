// Decides when each probe checks, and notices when the witness itself has been away.
import ./answer { Answer }
import ./court { Timing }
import ./evidence { Check }

// The witness reads its clock every second. A longer silence than this means that it was paused or
// asleep, or that the clock was moved.
const longest_silence = 3s

type Progress { last_began: Int? = none, checks: Size = 0 }

pub type Schedule {
  timing: Timing,
  run_name: Text,
  breaks: Size = 0,  // each one begins a new shift
  shift_began: Moment,
  last_pulse: Moment,
  last_failure: Int? = none,
  probes: List<Progress>,
}

// A check that has begun, and is waiting for its answer.
pub type Ticket { at: Moment, breaks: Size, number: Size }

// No other run of the witness may have the same `run_name`.
pub fn Schedule.new(timing: Timing, probes: Size, run_name: Str, now: Moment) -> Schedule {
  progress = List.filled(probes, Progress {})
  Schedule { timing, run_name, shift_began: now, last_pulse: now, probes: progress }
}

spec fn was_away(last_pulse: Moment, now: Moment) -> Bool {
  now < last_pulse or now > last_pulse + 3s
}

// Notes that the witness is running. Every method that's told the time does this first, since any
// task may be the first to wake after a pause.
pub fn Schedule.pulse(edit self, now: Moment) {
  claim @breaks == old @breaks + if was_away(old @last_pulse, now) { 1 } else { 0 }
  claim @last_pulse == now

  if not (0s <= now - @last_pulse <= longest_silence) {
    @breaks += 1
    @shift_began = now
    @last_failure = none
    for edit progress in @probes { progress = Progress {} }
  }

  @last_pulse = now
}

fn Schedule.is_alert(self, second: Int) -> Bool {
  @last_failure is some(failed) and second - failed <= @timing.stay_alert_for
}

// The probes take turns, evenly spaced, so that the first of them to meet an outage does so early.
// Its failure then brings the others forward, which narrows down when the outage began.
fn Schedule.is_due(self, probe: Size, second: Int) -> Bool {
  require probe < @probes.size
  claim if @probes[probe].last_began is some(last) and second > @shift_began.seconds() {
    (if second - last >= @timing.check_every { result })
      and (if @is_alert(second) and second - last >= @timing.after_failure_every { result })
  }

  // The witness was away for part of the second in which its shift began.
  if second <= @shift_began.seconds() { return false }

  last = @probes[probe].last_began else return true
  turn = probe * @timing.check_every / @probes.size
  latest_turn = second - (second - turn).floor_mod(@timing.check_every)
  latest_turn > last or (@is_alert(second) and second - last >= @timing.after_failure_every)
}

// Returns none unless it's time for this probe to check.
pub fn Schedule.begin(edit self, probe: Size, now: Moment) -> Ticket? {
  require probe < @probes.size
  claim @breaks == old @breaks + if was_away(old @last_pulse, now) { 1 } else { 0 }
  claim @last_pulse == now
  claim if result is some(ticket) {
    ticket.breaks == @breaks
      and not was_away(old @last_pulse, now)
      and ticket.at.seconds() == now.seconds()
  }

  // Each check takes its probe's next number, so that a lost one leaves a hole.
  claim if result is some(ticket) {
    ticket.number == (old @probes)[probe].checks + 1 and @probes[probe].checks == ticket.number
  }

  @pulse(now)
  second = now.seconds()
  if not @is_due(probe, second) { return none }

  number = @probes[probe].checks + 1
  @probes[probe] = Progress { last_began: second, checks: number }
  Ticket { at: Moment.from_seconds(second), breaks: @breaks, number }
}

// Returns the check to record. If the witness was away meanwhile, it can't tell when the probe ran.
pub fn Schedule.finish(edit self, ticket: Ticket, probe: Str, given: Answer, now: Moment) -> Check {
  require ticket.breaks <= @breaks
  claim result.outcome
    == if was_away(old @last_pulse, now) or ticket.breaks != old @breaks {
      :inconclusive
    } else {
      given.outcome
    }

  claim @breaks == old @breaks + if was_away(old @last_pulse, now) { 1 } else { 0 }
  claim @last_pulse == now
  claim result.at == ticket.at and result.number == ticket.number and result.probe == probe
  claim result.shift == "{@run_name}-{ticket.breaks}"

  @pulse(now)
  Answer { outcome, step, note } = if ticket.breaks == @breaks {
    given
  } else {
    Answer { outcome: :inconclusive, note: "the witness was paused, or its clock was moved" }
  }

  if outcome is :failed { @last_failure = now.seconds() }
  shift = "{@run_name}-{ticket.breaks}"
  Check { at: ticket.at, probe, outcome, step, note, shift, number: ticket.number }
}
