import ./samples { checks_from }

fn draw(seen: [Bool]) -> Text {
  seen.map(is_seen => if is_seen { "#" } else { "." }).join("")
}

// Draws the seconds that a probe saw as failed, if its checks may be four seconds apart.
fn failing(picture: Str) -> Text {
  draw(sightings(checks_from("a", picture), :failed, 4, Span { start: 0, end: picture.size }))
}

test failing {
  ""        => ""
  ".x."     => "..."
  ".x..x."  => ".###.."
  "+.x.x.+" => "..##..."
  "x...x"   => "####."
  "x....x"  => "......"
  "x.?.x"   => "....."
  "x.!.x"   => "....."
  "x.x|x.x" => "##..##."
}

test "checks outside the span speak for the seconds inside it" {
  history = checks_from("a", "+...+...+")
  expect draw(sightings(history, :passed, 4, Span { start: 2, end: 6 })) == "####"
}

test "checks are sorted into their probes' histories" {
  (a, b) = (checks_from("a", "+.x"), checks_from("b", ".?"))
  expect Evidence.of([a[1], b[0], a[0]]).by_probe == Map.of_pairs([("a", a), ("b", b)])
}

test "a shift runs from its first check to its last, by any probe and in any order" {
  checks = checks_from("a", "..+.?|.x") + checks_from("b", ".?...|+")
  expect Evidence.of(checks).by_shift
    == Map.of_pairs([("0", Span { start: 1, end: 5 }), ("1", Span { start: 6, end: 8 })])
}

test "checks that alternate between two shifts aren't joined" {
  again = checks_from("a", "|+.+.+")
  evidence = Evidence.of(checks_from("a", "x.x.x.x") + again)
  for outcome in Outcome.all {
    expect draw(sightings(evidence.by_probe["a"], outcome, 4, Span { start: 0, end: 7 }))
      == "......."
  }
}
