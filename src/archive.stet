// The issued statements and their corrections, each in a file that's written once and never again.
//
// Each is saved in statements/ and then in copies/. Without the copy, a day whose latest file was
// lost would look as if that text had never been issued.
import io
import time { Date }
import ./edition { Edition }

pub type Damaged = lost_or_changed(file: Text) | disputed(file: Text)

pub Damaged is Shown {
  fn text(self) -> Text {
    match self {
      :lost_or_changed(file) => "{file} isn't as it was issued"
      :disputed(file) => "{file} and its copy differ, and either could be the one that was issued"
    }
  }
}

// `latest` has the number of each day's latest edition in either folder. `uncopied` has the days on
// which some edition had no copy when the archive was opened.
pub type Archive { folder: Path, latest: Map<Date, Size>, uncopied: Set<Date> }

fn file_name(date: Date, number: Size) -> Text {
  if number == 0 { "{date}.txt" } else { "{date}.correction-{number}.txt" }
}

fn parse_file_name(name: Str) -> (Date, Size)? {
  (day, correction) = (try name.strip_suffix(".txt")).cut_text(".correction-")
  number = try Size.of(try (correction else "0").to_int())
  (try Date.parse(day), number)
}

fn editions_in(folder: Path) -> List<(Date, Size)> {
  names = io.list_names(folder) catch io.Error { reason: :missing, .. } { [] }

  // A run that was killed may have left a file that a power cut could still take back.
  if not names.is_empty() { io.sync(folder) }

  names.filter_map(name => parse_file_name(name))
}

pub fn Archive.open(folder: Path) -> Archive {
  saved = editions_in("{folder}/statements")
  copied = editions_in("{folder}/copies")
  uncopied = Set.of(saved).difference(Set.of(copied)).map(((date, _)) => date)
  Archive { folder, latest: latest_of(saved + copied), uncopied: Set.of(uncopied) }
}

fn latest_of(found: [(Date, Size)]) -> Map<Date, Size> {
  claim every each in found { result.get(each.0) is some(highest) and highest >= each.1 }

  var latest = Map<Date, Size>()
  for (date, number) in found {
    edit highest = latest.get_or_insert(date, 0)
    highest = max(highest, number)
  }

  latest
}

// Holds off other runs that would add an edition, until the result is dropped.
pub fn lock(folder: Path) -> io.Lock {
  io.make_folders("{folder}/statements")
  io.make_folders("{folder}/copies")
  io.lock("{folder}/statements/")
}

pub fn Archive.dates(self) -> List<Date> { @latest.keys().sorted() }

pub fn Archive.has(self, date: Date) -> Bool { @latest.has(date) }

pub spec fn Archive.next_number(self, date: Date) -> Int {
  if @latest.get(date) is some(last) { last + 1 } else { 0 }
}

fn read_if_there(path: Path) -> List<u8>? {
  io.read(path) catch io.Error { reason: :missing, .. } { return none }
}

fn edition_after(earlier: [Edition], date: Date, contents: [u8]) -> Edition? {
  match earlier.last() {
    some(previous) => previous.read_correction(contents)
    none => Edition.read_original(contents, date)
  }
}

// Returns the day's editions from the original on, which is none of them if it has no statement.
pub fn Archive.editions(self, date: Date) -> List<Edition> {
  // None is left out, so an earlier text can't pass for the one in force.
  claim if succeeds {
    result.size == @next_number(date)
      and every number, each in result { each.date == date and each.number == number }
  }

  last = @latest.get(date) else return []
  var editions = List<Edition>()
  for number in 0..=last {
    file = file_name(date, number)
    contents = read_if_there("{@folder}/statements/{file}") else fail Damaged.lost_or_changed(file)
    found = edition_after(editions, date, contents) else fail Damaged.lost_or_changed(file)
    if read_if_there("{@folder}/copies/{file}") is some(copied) and copied != contents {
      is_copy_sound = edition_after(editions, date, copied) is not none
      if is_copy_sound { fail Damaged.disputed(file) }
      fail Damaged.lost_or_changed("copies/{file}")
    }

    editions.push(found)
  }

  editions
}

// A day gets one original, and after that only corrections, with no number skipped or used again.
pub fn Archive.add(edit self, issued: Edition) {
  proved require issued.number == @next_number(issued.date)

  file = file_name(issued.date, issued.number)
  io.save_new("{@folder}/statements/{file}", issued.text)
  @latest[issued.date] = issued.number
  io.save_new("{@folder}/copies/{file}", issued.text)
}

// Makes the copies that are missing, as after a crash between the two saves. A damaged day is left
// for `list` and `show` to report, since a copy would vouch for it.
pub fn Archive.complete_copies(self) {
  for date in @uncopied {
    editions = @editions(date) catch Damaged(_) { continue }
    for each in editions {
      path: Path = "{@folder}/copies/{file_name(date, each.number)}"
      if not io.exists(path) { io.save_new(path, each.text) }
    }
  }
}
