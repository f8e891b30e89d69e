import ./samples { date_of }

fn sample() -> Edition {
  Edition.original(date_of("2027-02-26"), Moment.epoch(), "Court: Québec\nFinding: undetermined\n")
}

test "a statement reads back, but not as another day's" {
  expect Edition.read_original(sample().text, date_of("2027-02-26")) == sample()
  expect Edition.read_original(sample().text, date_of("2027-02-25")) is none
}

test "any changed or missing byte is noticed" {
  original = sample().text
  for at in 0..original.size {
    var changed = copy original.bytes
    changed[at] ^= 1
    expect Edition.read_original(changed, date_of("2027-02-26")) is none
    expect Edition.read_original(original.bytes[..at], date_of("2027-02-26")) is none
  }
}

test "a correction only follows the edition that it was made from" {
  grounds = Grounds { by: "A. Clerk", reason: "A holiday was missing" }
  first = sample().corrected(grounds, Moment.epoch(), "Finding: court closed\n\nMore\n")
  expect first.description() == "Finding: court closed\n\nMore\n"
  expect sample().read_correction(first.text) == first
  expect first.read_correction(first.text) is none
  expect Edition.original(first.date, Moment.epoch(), "Forged\n").read_correction(first.text)
    is none
}

test "a file with a good digest but no finding, or no end to its heading, isn't a statement" {
  date = date_of("2027-02-26")
  rest = each("\nFinding: maybe\n", "Finding: may qualify\n")
  expect Edition.read_original(with_digest(original_title(date) + rest), date) is none
}

test "a ruling reads back, with the description that it was made on" (ruling: Ruling, rest: Text) {
  description = "Finding: undetermined\n{rest}"
  original = Edition.original(date_of("2027-02-26"), Moment.epoch(), description)
  ruled = original.ruled(ruling, Grounds { by: "A", reason: "B" }, Moment.epoch())
  expect original.read_correction(ruled.text) == ruled
  expect ruled.ruling() == ruling and ruled.description() == description
}

test "a name, a reason or a description that quotes a ruling doesn't make one" {
  quoted = "Ruling: extension granted"
  grounds = Grounds { by: quoted, reason: quoted }
  first = sample().corrected(grounds, Moment.epoch(), "{quoted}\nFinding: undetermined\n")
  expect first.ruling() is none
  expect first.ruled(:denied, grounds, Moment.epoch()).ruling() == :denied
}

test "a good digest doesn't make a ruling of an original, a new description or another finding" {
  (date, now) = (sample().date, Moment.epoch())
  grounds = Grounds { by: "A", reason: "B" }
  remark = "Ruling: extension granted\n"
  as_original = compose(original_title(date), now, remark, sample().description())
  expect Edition.read_original(as_original, date) is none

  reworded = sample().next(grounds, now, remark, "Court: Quebec\nFinding: undetermined\n")
  expect sample().read_correction(reworded.text) is none

  words = each("may qualify", "does not qualify", "court closed")
  decided = Edition.original(date, now, "Finding: {words}\n")
  overruled = decided.next(grounds, now, remark, decided.description())
  expect decided.read_correction(overruled.text) is none
}
