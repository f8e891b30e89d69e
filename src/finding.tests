import ./samples { states_from }

// Judges an open day by whether three seconds were lost, not counting its first two or its last.
fn judged(picture: Str, is_continuous: Bool) -> Finding {
  window = Window { start: 2, end: picture.size - 1, needed: 3, is_continuous }
  decide(states_from(picture), [window], true)
}

test judged {
  "++xxx+++", true  => :may_qualify
  "++++xxx+", true  => :may_qualify
  "++x+xx++", false => :may_qualify
  "++x+xx++", true  => :does_not_qualify
  "xxxx++xx", true  => :does_not_qualify
  "xxx+++xx", false => :does_not_qualify
  "++x.x+++", true  => :undetermined
  "++x+.+.+", false => :undetermined
  "++x+.+.+", true  => :does_not_qualify
  "........", true  => :undetermined
}

test "any one threshold is enough, but not on a day when the court is closed" {
  windows = [
    Window { start: 0, end: 6, needed: 4, is_continuous: false },
    Window { start: 4, end: 6, needed: 1, is_continuous: false },
  ]
  expect decide(states_from("+++++x"), windows, true) == :may_qualify
  expect decide(states_from("xxxxxx"), windows, false) == :court_closed
}

test "lost time is the longest stretch or the total" {
  seconds = states_from("xx.x+xxx+.")
  total = Window { start: 0, end: 10, needed: 1, is_continuous: false }
  longest = Window { ..total, is_continuous: true }
  expect total.lost_time(seconds, :confirmed) == 6 and total.lost_time(seconds, :at_worst) == 8
  expect longest.lost_time(seconds, :confirmed) == 3 and longest.lost_time(seconds, :at_worst) == 4
}
