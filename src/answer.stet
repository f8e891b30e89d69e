// What a probe tells the witness about one check, as a line of JSON.
import json { Json }
import ./evidence { Outcome, Step }

pub data Answer { outcome: Outcome, step: Step? = none, note: Text = "" }

pub Answer is Json

pub Answer is Shown {
  fn text(self) -> Text {
    place = if @step is some(step) { " at {step.words}" } else { "" }
    "{@outcome.name}{place}" + if @note.is_empty() { "" } else { ": {@note}" }
  }
}
