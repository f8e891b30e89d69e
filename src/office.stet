// What the commands share: reading a court's folder, and working a day out from it.
import io
import json
import time { Date }
import ./court { Court }
import ./errors { BadSettings, Obstacle }
import ./record
import ./statement

pub fn read_court(folder: Path) -> Court {
  contents = io.read("{folder}/court.json") catch e { fail BadSettings { problem: "{e}" } }
  json.decode_strict<Court>(contents) catch e { fail BadSettings { problem: "court.json: {e}" } }
}

pub fn describe_day(folder: Path, settings: Court, date: Date) -> Text {
  // A check as far as max_gap outside the day can speak for its first or last second.
  checks = record.checks_near(folder, settings.day(date).span, settings.timing.max_gap) catch e {
    fail Obstacle.unreadable_checks(e)
  }

  names = settings.mistaken_names(date, checks)
  if not names.is_empty() { fail Obstacle.mistaken_names(date, names) }

  statement.describe(settings, date, checks)
}
