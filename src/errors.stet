// Why a command refuses, or can't go on. main.stet gives each its exit code.
import io
import json
import time { Date }
import ./edition { Ruling }
import ./finding { Finding }

pub data BadSettings { problem: LogLine }

pub BadSettings is Shown {
  fn text(self) -> LogLine { @problem }
}

pub type Refusal =
  | before_first_day(Date)
  | not_begun(Date)
  | not_settled(Date)
  | not_issued(Date)
  | no_such_correction(Date, Size)
  | nothing_to_correct(Date)
  | not_undetermined(Date, Finding)
  | already_ruled(Date, Ruling)
  | no_deadline(Date)
  | already_watching

pub Refusal is Shown {
  fn text(self) -> Text {
    match self {
      :before_first_day(first) => "statements begin on {first}"
      :already_watching => "another witness is watching from this folder"
      :not_begun(date) => "{date} hasn't begun"
      :not_settled(date) => "by court.json, the checks for {date} aren't all in yet"
      :not_issued(date) => "no statement has been issued for {date}"
      :no_such_correction(date, number) => "the statement for {date} has no correction {number}"
      :nothing_to_correct(date) =>
        "the statement for {date} already agrees with court.json and the record"
      :not_undetermined(date, found) => "{date} isn't undetermined: {found.words}"
      :already_ruled(date, ruling) => "{date} already has that ruling: {ruling.words}"
      :no_deadline(due) => "no day from {due} on could be the deadline"
    }
  }
}

// Why one day can't be worked out. Unlike bad settings, it doesn't stop the work on any other.
pub type Obstacle = unreadable_checks(io.Error) | mistaken_names(Date, List<Text>)

pub Obstacle is Shown {
  fn text(self) -> Text {
    match self {
      :unreadable_checks(failure) => "{failure}"
      :mistaken_names(date, names) => {
        quoted = names.map(name => json.encode(name))
        "court.json disregards an unknown probe on {date}: {quoted.join(", ")}"
      }
    }
  }
}

// A day that's due, but can't be worked out until the cause is mended.
pub data HeldBack { date: Date, cause: Obstacle }

pub HeldBack is Shown {
  fn text(self) -> Text { "{@date} is held back: {@cause}" }
}
