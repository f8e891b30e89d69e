import ./samples { date_of }

fn sample() -> Edition {
  Edition.original(date_of("2027-02-26"), Moment.epoch(), "Finding: é\n")
}

test "a statement reads back, but not as another day's" {
  expect Edition.read(sample().text, date_of("2027-02-26")) == sample()
  expect Edition.read(sample().text, date_of("2027-02-25")) is none
}

test "any changed or missing byte is noticed" {
  original = sample().text
  for at in 0..original.size {
    var changed = copy original.bytes
    changed[at] ^= 1
    expect Edition.read(changed, date_of("2027-02-26")) is none
    expect Edition.read(original.bytes[..at], date_of("2027-02-26")) is none
  }
}
