// These tests run the real main, at a court whose first day is Friday 2025-01-17.
import server/scenarios { CommandResult, main_host, move_clock, remove_file, run_command }
import ./courts { CourtJson, ThresholdJson, faulty }
import ./evidence { Check, Outcome }
import ./samples { checks_at, moment_of, moments_from }
import ./scenes {
  damage_to, edit_court, edit_file, output_of, refusal, run_at, set_court, with_folder,
}

with scenarios

const weekday_court = CourtJson {
  time_zone: "America/New_York",
  first_day: "2025-01-17",
  thresholds: [ThresholdJson { from: "23:00", until: "23:05", seconds: 120 }],
  probes: ["east", "north"],
}

// The same court, with a long weekend from the 18th to the 20th.
const holiday_court = CourtJson { ..weekday_court, holidays: ["2025-01-20"] }

// Both probes check three times from 23:00 to 23:05.
fn checks_on(day: Int, outcome: Outcome) -> List<Check> {
  moments = moments_from("2025-01-{day}T23:00:00-05:00", "2025-01-{day}T23:05:00-05:00", 150s)
  checks_at(moments, ["east", "north"], outcome)
}

// Runs a scene in which there are checks, but no statements yet.
fn with_january(scene: fn()) {
  outages = checks_on(17, :failed) + checks_on(20, :failed)
  checks = outages + checks_on(21, :inconclusive) + checks_on(22, :passed)
  with_folder(holiday_court, checks, scene)
}

// A digest covers a whole text, so this pins the day's statement word for word.
fn expect_digest(day: Int, digest: Str) {
  expect output_of("show c 2025-01-{day}").ends_with("{digest}\n")
}

// Friday is issued as undetermined, and corrected to "may qualify".
fn issue_through(last_day: Int) {
  set_court(CourtJson { ..holiday_court, disregard: [faulty("east", "2025-01-17")] })
  run_at("2025-01-18T05:06:00Z", "issue c")
  set_court(holiday_court)
  run_at(
    "2025-01-18T10:06:00Z",
    "correct c 2025-01-17 --by 'A. Clerk' --reason 'East was sound after all'",
  )
  expect_digest(17, "2e22776b987d5a0433e06778c16e2f68afc25c788b771dd3bf7c2a591f4fe879")
  for day in 18..=last_day { run_at("2025-01-{day + 1}T05:06:00Z", "issue c") }
}

fn ruling_on(day: Int, extension: Str, reason: Str) -> Text {
  "rule c 2025-01-{day} --extension {extension} --by 'A. Clerk' --reason \"{reason}\""
}

const long_weekend = """
  2025-01-17  may qualify (correction 1)
  2025-01-18  court closed
  2025-01-19  court closed
  2025-01-20  court closed
  """

test "a request goes from its due date, through a ruling, to its deadline" {
  with_january(() => {
    issue_through(22)
    expect_digest(22, "4f5283d8bd6cf8e1368eb87756c1034c59d1392481b88aa42b3be6abd4b8b30e")
    expect output_of("deadline c 2025-01-17") == """
      {long_weekend}
      2025-01-21  undetermined
      Deadline supported: Tuesday 2025-01-21, pending a ruling

      """

    denied = "2025-01-21  undetermined, extension denied (correction 1)\n"
    expect output_of(ruling_on(21, "denied", "No outage was shown")) == denied
    expect output_of("deadline c 2025-01-21") == "{denied}Deadline supported: Tuesday 2025-01-21\n"

    expect output_of(ruling_on(21, "granted", "The court's own notice"))
      == "2025-01-21  undetermined, extension granted (correction 2)\n"
    expect run_command(ruling_on(22, "granted", "Counsel asked"))
      == refusal("2025-01-22 isn't undetermined: does not qualify")
    expect run_command(ruling_on(17, "denied", "Counsel objected"))
      == refusal("2025-01-17 isn't undetermined: may qualify")
    expect output_of("deadline c 2025-01-17") == """
      {long_weekend}
      2025-01-21  undetermined, extension granted (correction 2)
      2025-01-22  does not qualify
      Deadline supported: Wednesday 2025-01-22

      """
  })
}

test "a day with no statement goes by the calendar, and never by its checks" {
  with_january(() => {
    issue_through(18)
    set_court(weekday_court)
    expect output_of("deadline c 2025-01-17") == """
      2025-01-17  may qualify (correction 1)
      2025-01-18  court closed
      2025-01-19  NOT ISSUED, court closed
      2025-01-20  NOT ISSUED
      Deadline supported: Monday 2025-01-20, pending its statement

      """
  })
}

test "a day whose ruling has lapsed is pending again, even if it has since become a holiday" {
  with_january(() => {
    edit_court(court => court.first_day = "2025-01-21")
    run_at("2025-01-22T05:06:00Z", "issue c")
    run_at("2025-01-22T10:06:00Z", ruling_on(21, "granted", "The court's own notice"))
    set_court(CourtJson { ..weekday_court, disregard: [faulty("east", "2025-01-21")] })
    run_at(
      "2025-01-22T15:06:00Z",
      "correct c 2025-01-21 --by 'A. Clerk' --reason 'East was faulty'",
    )
    expect_digest(21, "2858183f21d189e35d68eabcec328a03743f14063ed58d966f2bec0bc779a08b")

    edit_court(court => court.holidays = ["2025-01-20", "2025-01-21"])
    expect output_of("deadline c 2025-01-20") == """
      2025-01-20  NOT ISSUED, court closed
      2025-01-21  undetermined (correction 2)
      Deadline supported: Tuesday 2025-01-21, pending a ruling

      """
  })
}

test "a due date may be in the future, but not before the first day" {
  with_january(() => {
    expect output_of("deadline c 2028-12-31") == """
      2028-12-31  NOT ISSUED, court closed
      2029-01-01  NOT ISSUED
      Deadline supported: Monday 2029-01-01, pending its statement

      """
    expect run_command("deadline c 2025-01-16") == refusal("statements begin on 2025-01-17")
    expect run_command("deadline c 2025-02-30").exit_code == 2
  })
}

fn expect_no_deadline(due: Str) {
  expect run_command("deadline c {due}") == refusal("no day from {due} on could be the deadline")
}

test "at a court that's never open, only an issued day can be a deadline" {
  with_january(() => {
    set_court(CourtJson { ..weekday_court, open_on: [] })
    expect_no_deadline("2025-01-17")

    set_court(CourtJson { ..holiday_court, first_day: "2025-01-21" })
    run_at("2025-01-22T05:06:00Z", "issue c")
    set_court(CourtJson { ..weekday_court, open_on: [] })
    expect output_of("deadline c 2025-01-17").ends_with("Tuesday 2025-01-21, pending a ruling\n")
    expect_no_deadline("2025-01-22")

    _ = output_of(ruling_on(21, "granted", "A notice"))
    expect_no_deadline("2025-01-17")
  })
}

test "the last date of all can be a deadline, but can't be passed over" {
  with_january(() => {
    expect output_of("deadline c 9999-12-31")
      .ends_with("Friday 9999-12-31, pending its statement\n")
    edit_court(court => court.holidays = ["9999-12-31"])
    expect_no_deadline("9999-12-31")
  })
}

test "a damaged or unreadable day fails just the walks that reach it, and they print nothing" {
  with_january(() => {
    issue_through(22)
    edit_file("c/statements/2025-01-22.txt", "does not qualify", "may qualify")
    remove_file("c/statements/2025-01-18.txt")
    expect run_command("deadline c 2025-01-17") == damage_to("2025-01-18.txt")
    expect run_command("deadline c 2025-01-22") == damage_to("2025-01-22.txt")
    expect run_command("deadline c 2025-01-19").exit_code == 0

    main_host().edit_disk(disk => disk.denied.push("c/statements/2025-01-20.txt"))
    result = run_command("deadline c 2025-01-19")
    expect result.exit_code == 3 and result.stdout == ""
    expect run_command("deadline c 2025-01-21").exit_code == 0
  })
}

// ## Notices

// Runs a scene in which each day from 2025-01-16 to 2025-01-24 is issued, except the 19th. The 17th
// and the 23rd may qualify, and the clerk has granted an extension for the 21st and denied one for
// the 22nd.
fn with_nine_days(scene: fn()) {
  settings = CourtJson { ..holiday_court, first_day: "2025-01-16" }
  outages = checks_on(17, :failed) + checks_on(23, :failed)
  with_folder(settings, outages + checks_on(16, :passed) + checks_on(24, :passed), () => {
    for day in [16, 17, 18, 20, 21, 22, 23, 24] {
      set_court(CourtJson { ..settings, first_day: "2025-01-{day}" })
      run_at("2025-01-{day + 1}T05:06:00Z", "issue c")
    }

    set_court(settings)
    run_at("2025-01-22T15:00:00Z", ruling_on(21, "granted", "The help desk's log"))
    run_at("2025-01-23T15:00:00Z", ruling_on(22, "denied", "The help desk's log"))
    expect_digest(21, "a375b1eabf7e5a66e597bef40c9f8f3e714d1b9f38f6af32087d66d011b3f2df")
    expect_digest(22, "a3736b3984a5add915ffff79f7c2f399835cb1f3b711c182c9bda386853cface")
    expect_digest(24, "fd49af94a94648e017a08a670b1aa5d11f08f61bdd36aa062c7f5ef28e598478")
    scene()
  })
}

fn notice_for(first: Int, last: Int) -> Text {
  "deadline c 2025-01-{first} --through 2025-01-{last}"
}

test "a notice has a line for each due date, and a walk may go on past the last" {
  with_nine_days(() => {
    expect output_of(notice_for(16, 24)) == """
      2025-01-16  unchanged
      2025-01-17  moves to Wednesday 2025-01-22
      2025-01-18  moves to Wednesday 2025-01-22
      2025-01-19  moves to Wednesday 2025-01-22
      2025-01-20  moves to Wednesday 2025-01-22
      2025-01-21  moves to Wednesday 2025-01-22
      2025-01-22  unchanged
      2025-01-23  moves to Friday 2025-01-24
      2025-01-24  unchanged

      """
    expect output_of(notice_for(17, 17)) == "2025-01-17  moves to Wednesday 2025-01-22\n"
    expect output_of(notice_for(22, 23))
      == "2025-01-22  unchanged\n2025-01-23  moves to Friday 2025-01-24\n"
    expect output_of("deadline c 2025-01-21") == """
      2025-01-21  undetermined, extension granted (correction 1)
      2025-01-22  undetermined, extension denied (correction 1)
      Deadline supported: Wednesday 2025-01-22

      """
  })
}

test "a notice never gives an undecided or unissued day as final" {
  with_january(() => {
    issue_through(22)
    expect output_of(notice_for(20, 25)) == """
      2025-01-20  moves to Tuesday 2025-01-21, pending a ruling
      2025-01-21  unchanged, pending a ruling
      2025-01-22  unchanged
      2025-01-23  unchanged, pending its statement
      2025-01-24  unchanged, pending its statement
      2025-01-25  moves to Monday 2025-01-27, pending its statement

      """
  })
}

test "a notice has to end on a date, and no earlier than it begins" {
  with_nine_days(() => {
    expect run_command(notice_for(17, 16))
      == CommandResult { exit_code: 2, stderr: "witness: --through is before DATE (see --help)\n" }

    for last in ["2025-02-30", "soon", "''", ""] {
      result = run_command("deadline c 2025-01-17 --through {last}")
      expect result.exit_code == 2 and result.stdout == ""
    }
  })
}

test "a notice fails as its earliest failing due date does, and prints nothing" {
  with_nine_days(() => {
    expect run_command(notice_for(15, 17)) == refusal("statements begin on 2025-01-16")

    set_court(CourtJson { ..weekday_court, first_day: "2025-01-16", open_on: [] })
    expect run_command(notice_for(22, 27))
      == refusal("no day from 2025-01-25 on could be the deadline")

    edit_file("c/statements/2025-01-24.txt", "does not qualify", "may qualify")
    expect run_command(notice_for(22, 23)) == damage_to("2025-01-24.txt")
    expect run_command(notice_for(22, 27)) == damage_to("2025-01-24.txt")
    expect output_of(notice_for(21, 22))
      == "2025-01-21  moves to Wednesday 2025-01-22\n2025-01-22  unchanged\n"

    main_host().edit_disk(disk => disk.denied.push("c/statements/2025-01-18.txt"))
    result = run_command(notice_for(16, 27))
    expect result.exit_code == 3 and result.stdout == ""
    expect result == run_command("deadline c 2025-01-17")
    expect output_of(notice_for(19, 19)) == "2025-01-19  moves to Wednesday 2025-01-22\n"
  })
}

test "a notice may end on the last date of all, unless that's passed over" {
  with_january(() => {
    command = "deadline c 9999-12-30 --through 9999-12-31"
    expect output_of(command) == """
      9999-12-30  unchanged, pending its statement
      9999-12-31  unchanged, pending its statement

      """
    edit_court(court => court.holidays = ["9999-12-31"])
    expect run_command(command) == refusal("no day from 9999-12-31 on could be the deadline")
  })
}

test "a notice changes nothing, even where a copy is missing" {
  with_nine_days(() => {
    remove_file("c/copies/2025-01-17.txt")
    before = main_host().edit_disk(disk => (disk.files, disk.folders))
    _ = output_of(notice_for(16, 27))
    expect main_host().edit_disk(disk => (disk.files, disk.folders)) == before
  })
}

// ## A plain model
// It's written from the rules in README.md and NOTES.md, and must share no code with the witness.

type Workday = Int where 20 <= it <= 22
type Settings = as_usual | east_disregarded | on_holiday
type Action = issue | correct | grant | deny
type History = List<(Workday, Settings, Action)> where it.size <= 12
data InForce { made_under: Settings, number: Int, extension: Text? }

// Each of these is a different description of its day.
table finding_of(day: Int, settings: Settings) -> Str {
  _  | :on_holiday => "court closed"
  20 | :as_usual   => "may qualify"
  22 | :as_usual   => "does not qualify"
  _  | _           => "undetermined"
}

// Returns none if the action issues nothing.
fn text_after(action: Action, day: Int, settings: Settings, before: InForce?) -> InForce? {
  fresh = InForce { made_under: settings, number: 0, extension: none }
  text = before else return if action is :issue { fresh } else { none }
  if action is :issue { return none }
  if action is :correct {
    return if settings == text.made_under {
      none
    } else {
      InForce { ..fresh, number: text.number + 1 }
    }
  }

  extension: Text = if action is :grant { "granted" } else { "denied" }
  if finding_of(day, text.made_under) != "undetermined" or text.extension == extension {
    return none
  }

  InForce { ..text, number: text.number + 1, extension }
}

fn model_deadline(texts: Map<Int, InForce>, due: Int, closed: [Int]) -> Text {
  var words: Text = if closed.has(due) { "NOT ISSUED, court closed" } else { "NOT ISSUED" }
  var remark = ""
  if texts.get(due) is some(text) {
    words = finding_of(due, text.made_under)
    if text.extension is some(extension) { words += ", extension {extension}" }
    if text.number > 0 { remark = " (correction {text.number})" }
  }

  weekday = ["Sunday", "Monday", "Tuesday", "Wednesday", "Thursday"][due - 19]
  supported = "Deadline supported: {weekday} 2025-01-{due}"
  "2025-01-{due}  {words}{remark}\n" + match words {
    "does not qualify" | "undetermined, extension denied" => "{supported}\n"
    "undetermined" => "{supported}, pending a ruling\n"
    "NOT ISSUED" => "{supported}, pending its statement\n"
    else => model_deadline(texts, due + 1, closed)
  }
}

// Takes each due date's line from the end of the answer for that date alone.
fn model_notice(texts: Map<Int, InForce>, first: Int, last: Int, closed: [Int]) -> Text {
  var notice = ""
  for due in first..=last {
    (_, ending) = model_deadline(texts, due, closed).cut_text("Deadline supported: ")
    supported = ending else panic("every answer ends with a deadline")
    (_, on_due_date) = supported.cut_text("2025-01-{due}")
    notice += "2025-01-{due}  " + match on_due_date {
      some(remark) => "unchanged{remark}"
      none => "moves to {supported}"
    }
  }

  notice
}

// Makes this the only day that's due, and returns whether the action issued anything.
fn perform(action: Action, day: Int, settings: Settings) -> Bool {
  date = "2025-01-{day}"
  set_court(match settings {
    :as_usual => CourtJson { ..weekday_court, first_day: date }
    :east_disregarded => CourtJson {
      ..weekday_court,
      first_day: date,
      disregard: [faulty("east", date)],
    }
    :on_holiday => CourtJson { ..weekday_court, first_day: date, holidays: [date] }
  })

  move_clock(moment_of("2025-01-{day + 1}T12:00:00Z") - Clock.now())
  command = match action {
    :issue => "issue c"
    :correct => "correct c {date} --by A --reason B"
    :grant => ruling_on(day, "granted", "B")
    :deny => ruling_on(day, "denied", "B")
  }

  run_command(command).stdout != ""
}

test "after any history, every deadline and notice agrees with a plain model" (
  issued: [Settings?; 3],
  later: History,
  closed_day: Workday,
) {
  var history = List<(Workday, Settings, Action)>()
  for index, settings in issued {
    if settings is some(chosen) { history.push((20 + index, chosen, :issue)) }
  }

  with_january(() => {
    var texts = Map<Int, InForce>()
    for (day, settings, action) in history + later {
      next = text_after(action, day, settings, texts.get(day))
      expect perform(action, day, settings) == (next is not none)
      if next is some(text) { texts[day] = text }
    }

    set_court(CourtJson { ..weekday_court, holidays: ["2025-01-{closed_day}"] })
    for due in 19..=23 {
      expect output_of("deadline c 2025-01-{due}") == model_deadline(texts, due, [19, closed_day])
      for last in due..=23 {
        expect output_of(notice_for(due, last)) == model_notice(texts, due, last, [19, closed_day])
      }
    }
  })
}
