// Decides from a day's states whether it may qualify for a deadline extension.
import ./timeline { State }

pub table Finding  | words: Str {
  may_qualify      | "may qualify"
  undetermined     | "undetermined"
  does_not_qualify | "does not qualify"
  court_closed     | "court closed"
}

// A court's threshold as it falls on one day. It's met if at least `needed` seconds were lost from
// `start` up to `end`, which count from the start of the day.
pub data Window { start: Size, end: Size, needed: Size, is_continuous: Bool } where start <= end

// Whether a sum of lost time leaves the unknown seconds out, or takes them all for an outage.
pub type Reckoning = confirmed | at_worst

fn counts_as_lost(state: State, reckoning: Reckoning) -> Bool {
  state is :unavailable or (state is :unknown and reckoning is :at_worst)
}

// The claims go by this definition, and not by counts_as_lost, which is the code that they check.
// If the two were one function, a slip in it would change the claims too, and they'd still be
// proved.
spec fn is_lost_by_definition(state: State, reckoning: Reckoning) -> Bool {
  match reckoning {
    :confirmed => state is :unavailable
    :at_worst => state is not :working
  }
}

spec fn all_lost(seconds: [State], start: Int, end: Int, reckoning: Reckoning) -> Bool {
  every at in start..end { is_lost_by_definition(seconds[at], reckoning) }
}

// At least `length` seconds of the window were lost, and on end if it's a continuous one.
spec fn has_lost(seconds: [State], window: Window, length: Int, reckoning: Reckoning) -> Bool {
  window.end <= seconds.size
    and if window.is_continuous {
      any first in window.start..=window.end - length {
        all_lost(seconds, first, first + length, reckoning)
      }
    } else {
      seconds[window.start..window.end].count(state => is_lost_by_definition(state, reckoning))
        >= length
    }
}

spec fn is_met(seconds: [State], window: Window, reckoning: Reckoning) -> Bool {
  has_lost(seconds, window, window.needed, reckoning)
}

// Returns the seconds that count toward the threshold: the longest stretch, or else the total.
pub fn Window.lost_time(self, seconds: [State], reckoning: Reckoning) -> Size {
  require @end <= seconds.size
  claim (result >= @needed) == is_met(seconds, self, reckoning)

  // A clerk quotes this figure, so it's exact: that much time was lost, and not a second more.
  claim has_lost(seconds, self, result, reckoning)
  claim not has_lost(seconds, self, result + 1, reckoning)

  if not @is_continuous {
    return seconds[@start..@end].count(state => counts_as_lost(state, reckoning))
  }

  var longest: Size = 0, run_start = @start
  for at in @start..@end {
    invariant @start <= run_start <= at and at - run_start <= longest
    invariant all_lost(seconds, run_start, at, reckoning)
    invariant run_start == @start or not is_lost_by_definition(seconds[run_start - 1], reckoning)

    if counts_as_lost(seconds[at], reckoning) {
      longest = max(longest, at + 1 - run_start)
    } else {
      run_start = at + 1
    }
  }

  longest
}

pub fn decide(seconds: [State], windows: [Window], is_open: Bool) -> Finding {
  require every window in windows { window.end <= seconds.size }
  claim (result is :court_closed) == not is_open
  claim (result is :may_qualify)
    == (is_open and any window in windows { is_met(seconds, window, :confirmed) })
  claim (result is :does_not_qualify)
    == (is_open and every window in windows { not is_met(seconds, window, :at_worst) })

  if not is_open { return :court_closed }
  if windows.any(window => window.lost_time(seconds, :confirmed) >= window.needed) {
    return :may_qualify
  }

  if windows.any(window => window.lost_time(seconds, :at_worst) >= window.needed) {
    return :undetermined
  }

  :does_not_qualify
}

// Whatever really happened in the unknown seconds, knowing it wouldn't have changed a finding for
// or against. So a gap in the record neither wins an extension nor costs anyone one.
pub proof fn gaps_decide_nothing(known: [State], truth: [State], windows: [Window]) {
  require truth.size == known.size
  require every at in 0..known.size { known[at] is :unknown or truth[at] == known[at] }
  require every window in windows { window.end <= known.size }
  claim if decide(known, windows, true) is not :undetermined {
    decide(truth, windows, true) == decide(known, windows, true)
  }

  prove every window in windows { is_bounded(known, truth, window) }
}

// What really happened lies between the two reckonings of what's known.
spec fn is_bounded(known: [State], truth: [State], window: Window) -> Bool {
  (if is_met(known, window, :confirmed) { is_met(truth, window, :confirmed) })
    and (if is_met(truth, window, :confirmed) { is_met(truth, window, :at_worst) })
    and (if is_met(truth, window, :at_worst) { is_met(known, window, :at_worst) })
}
