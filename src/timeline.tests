import ./samples { checks_from, states_from }

fn combined(required_probes: ProbeCount, pictures: [Str]) -> List<State> {
  var checks = List<Check>()
  for index, picture in pictures { checks.append(checks_from("probe {index}", picture)) }
  span = Span { start: 0, end: pictures[0].size }
  states(Evidence.of(checks), Standard { required_probes, max_gap: 4 }, span)
}

test "an outage lasts while the required number of probes agree" {
  pictures: [Str] = [
    "+.+.x.x.x.x.+.+",
    "+.+.+.x.x.+.+.+",
    "+.+.+.+.x.x.+.+",
  ]
  expect combined(2, pictures) == states_from("++++..xxxx..++.")
  expect combined(3, pictures) == states_from("++..........++.")
}

test "one probe can't make an outage, however often it fails" {
  expect combined(2, ["xxxxx", "+++++", "+++++"]) == states_from("++++.")
  expect combined(2, ["xxxxx", "?????", "?????"]) == states_from(".....")
}

test "enough failing probes make an outage even if as many pass" {
  expect combined(2, ["xx", "xx", "++", "++"]) == states_from("x.")
}

test "near a failure, time isn't working if enough probes didn't pass" {
  passing = "+.+.+.+.+.+.+.+"
  expect combined(2, [passing, passing, "......x", "?"]) == states_from("++.........+++.")
  expect combined(2, [passing, passing, "......x", passing]) == states_from("++++++++++++++.")
  expect combined(2, [passing, passing, "......?", "?"]) == states_from("++++++++++++++.")
  expect combined(1, [passing, "x.............x"]) == states_from(".....+++++.....")
}

test "a failure outside the span casts doubt on the seconds inside it" {
  found = Evidence.of(checks_from("a", "+++++++++++++++") + checks_from("b", "x.............x"))
  expect states(found, Standard { required_probes: 1, max_gap: 4 }, Span { start: 3, end: 12 })
    == states_from("..+++++..")
}

test "a restart in the middle of an outage is unknown" {
  expect combined(2, ["xxx|xxx", "xxx|xxx"]) == states_from("xx..xx.")
}

// Two probes have the first picture, and after the clock is set back, these have the second.
fn gone_through_twice(first: Str, again: Str, later_probes: Str) -> List<State> {
  checks = checks_from("a", first)
    + checks_from("b", first)
    + later_probes.words().list().flat_map(probe => checks_from(probe, again))
  span = Span { start: 0, end: first.size }
  states(Evidence.of(checks), Standard { required_probes: 2, max_gap: 4 }, span)
}

test "time that the clock went through twice is unknown, whatever was seen either time" {
  (first, expected) = each(("xxxxxxxxx", "xx.....x."), ("+++++++++", "++.....+."))
  again = each("|.+...+..", "|.x...x..", "|.?...?..", "|.+++++..")
  later_probes = each("a b", "c d", "c")

  // Two more probes that fail leave the passes on either side in doubt too.
  is_in_doubt = first.has('+') and again.has('x') and later_probes == "c d"
  expect gone_through_twice(first, again, later_probes)
    == states_from(if is_in_doubt { "........." } else { expected })
}

test "a day with no checks is one unknown period" {
  expect periods(combined(1, ["....."])) == [Period { state: :unknown, start: 0, end: 5 }]
}

test "periods are in order, and as long as they can be" (seconds: List<State>) {
  found = periods(seconds)
  expect found.flat_map(period => List.filled(period.end - period.start, period.state)) == seconds
  for i in 1..found.size { expect found[i - 1].state != found[i].state }
}
