// The issued statements and their corrections, each in a file that's written once and never again.
import io
import time { Date }
import ./edition { Edition }

// A statement's file is missing, or isn't as it was issued.
pub data Damaged { file: Text }

// `latest` has the number of each day's latest edition, as of when the archive was opened.
pub type Archive { folder: Path, latest: Map<Date, Size> }

fn file_name(date: Date, number: Size) -> Text {
  if number == 0 { "{date}.txt" } else { "{date}.correction-{number}.txt" }
}

fn parse_file_name(name: Str) -> (Date, Size)? {
  (day, correction) = (try name.strip_suffix(".txt")).cut_text(".correction-")
  number = try Size.of(try (correction else "0").to_int())
  (try Date.parse(day), number)
}

pub fn Archive.open(court_folder: Path) -> Archive {
  folder: Path = "{court_folder}/statements"
  names = io.list_names(folder) catch io.Error { reason: :missing, .. } { [] }

  // A run that was killed may have left a statement that a power cut could still take back.
  if not names.is_empty() { io.sync(folder) }

  var latest = Map<Date, Size>()
  for (date, number) in names.filter_map(name => parse_file_name(name)) {
    edit highest = latest.get_or_insert(date, 0)
    highest = max(highest, number)
  }

  Archive { folder, latest }
}

// Holds off other runs that would add an edition, until the result is dropped.
pub fn lock(court_folder: Path) -> io.Lock {
  io.make_folders("{court_folder}/statements")
  io.lock("{court_folder}/statements/")
}

pub fn Archive.dates(self) -> List<Date> { @latest.keys().sorted() }

pub fn Archive.has(self, date: Date) -> Bool { @latest.has(date) }

// Returns the day's editions from the original on, which is none of them if it has no statement.
pub fn Archive.editions(self, date: Date) -> List<Edition> {
  last = @latest.get(date) else return []
  var editions = List<Edition>()
  for number in 0..=last {
    file = file_name(date, number)
    contents = io.read("{@folder}/{file}") catch io.Error { reason: :missing, .. } {
      fail Damaged { file }
    }

    found = match editions.last() {
      some(previous) => previous.read_correction(contents)
      none => Edition.read_original(contents, date)
    }

    editions.push(found else fail Damaged { file })
  }

  editions
}

pub fn Archive.add(self, issued: Edition) {
  io.save_new("{@folder}/{file_name(issued.date, issued.number)}", issued.text)
}
