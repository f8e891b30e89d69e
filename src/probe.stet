// Reaches a remote probe, by running the operator's program with the probe's name.
import cli
import exec { RunResult }
import json
import printf
import ./answer { Answer }

const max_output_bytes = 1 << 16
const max_note_bytes = 200

pub fn ask(via: cli.Setting, name: Str, timeout: Duration) -> Answer {
  claim if result.outcome is not :inconclusive {
    last answer_in(ran) returned given
      and ran.status is :exited(0)
      and given.outcome == result.outcome
  }

  // A process that's left behind, such as ssh's shared connection, may keep the streams open.
  stop = exec.StopOptions { read_after: 1s }
  command: Command = "{via.setting()} {exec.any_argument(name)}"
  ran = exec.run(
    command,
    timeout: timeout,
    max_output_bytes: max_output_bytes,
    stop: stop,
  ) catch e {
    e.result
  }

  given = answer_in(ran)
  Answer { ..given, note: printf.replace_control_chars(given.note.first_bytes(max_note_bytes)) }
}

// Only a probe's own word counts. If the witness loses its network, every probe times out at once,
// and that mustn't look like an outage.
fn answer_in(ran: RunResult) -> Answer {
  claim if ran.status is not :exited(0) { result.outcome is :inconclusive }
  claim if result.outcome is not :inconclusive {
    json.decode<Answer>(ran.unchecked_output) == result
  }

  if ran.status is not :exited(0) {
    complaint = ran.error.utf8_lossy()
    details = if complaint.trim().lines().last() is some(line) { " ({line})" } else { "" }
    return Answer { outcome: :inconclusive, note: "the probe {trouble(ran.status)}{details}" }
  }

  json.decode<Answer>(ran.unchecked_output) catch _ {
    Answer { outcome: :inconclusive, note: "the probe's answer can't be understood" }
  }
}

fn trouble(status: exec.ExitStatus) -> Text {
  match status {
    :exited(code) => "exited with {code}"
    :killed(signal) => "was killed by signal {signal}"
    :timed_out => "didn't answer in time"
    :needs_terminal => "needed the terminal"
    :too_large => "printed too much"
    :canceled => "was stopped"
    :not_runnable => "couldn't be started: --via isn't a program"
    :failed(cause) => "couldn't be started: {cause}"
  }
}
