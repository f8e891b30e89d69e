// The issued statements, each in a file that's written once and never again.
import io
import time { Date }
import ./edition { Edition }

// A statement's file isn't as it was issued.
pub data Damaged { file: Text }

// The days that had a statement when the archive was opened.
pub type Archive { folder: Path, issued: Set<Date> }

fn file_name(date: Date) -> Text { "{date}.txt" }

pub fn Archive.open(court_folder: Path) -> Archive {
  folder: Path = "{court_folder}/statements"
  names = io.list_names(folder) catch io.Error { reason: :missing, .. } { [] }

  // A run that was killed may have left a statement that a power cut could still take back.
  if not names.is_empty() { io.sync(folder) }

  Archive {
    folder,
    issued: Set.of(names.filter_map(name => Date.parse(try name.strip_suffix(".txt")))),
  }
}

// Holds off other runs that would add a statement, until the result is dropped.
pub fn lock(court_folder: Path) -> io.Lock {
  io.make_folders("{court_folder}/statements")
  io.lock("{court_folder}/statements/")
}

pub fn Archive.dates(self) -> List<Date> { @issued.keys().sorted() }

pub fn Archive.has(self, date: Date) -> Bool { @issued.has(date) }

pub fn Archive.read(self, date: Date) -> Edition {
  name = file_name(date)
  Edition.read(io.read("{@folder}/{name}"), date) else fail Damaged { file: name }
}

pub fn Archive.add(edit self, date: Date, statement: Edition) {
  io.save_new("{@folder}/{file_name(date)}", statement.text)
  @issued.add(date)
}
