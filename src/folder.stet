// The folder that a depot's records are kept in.
import io
import ./certification { Verdict }
import ./reports
import ./sheet { Sheet }
import ./sheet_file

// Makes the folder if it's new, and keeps other copies of the program out until the lock is
// dropped.
pub fn lock(folder: Path) -> io.Lock {
  io.make_folders(folder)
  io.lock("{folder}/", 0s)
}

pub fn load(folder: Path) -> Sheet {
  bytes = read_if_there("{folder}/sheet.json") else return Sheet.new()
  sheet_file.decode(bytes)
}

fn read_if_there(path: Path) -> List<u8>? {
  io.read(path) catch io.Error { reason: :missing, .. } { none }
}

pub fn save(folder: Path, depot: Sheet) { io.save("{folder}/sheet.json", sheet_file.encode(depot)) }

// A save can fail after the new file has taken the old one's place. This makes sure that the folder
// doesn't have the sheet that was `refused`, and writes nothing if it never got there.
pub fn take_back(folder: Path, refused: Sheet, kept: Sheet) {
  bytes = read_if_there("{folder}/sheet.json") else return
  if bytes == sheet_file.encode(refused).bytes { save(folder, kept) }
}

// Makes a lot's papers for printing match the sheet.
pub fn file_papers(folder: Path, depot: Sheet, verdicts: [Verdict], lot: Size) {
  file_paper(folder, "L{lot + 1}-dispatch-note", reports.dispatch_note(depot, verdicts, lot))
  file_paper(folder, "L{lot + 1}-premium", reports.premium_list(depot, lot))
}

// A paper that no longer stands is renamed and not removed, since it may already have been sent.
fn file_paper(folder: Path, name: Str, wanted: Text?) {
  path: Path = "{folder}/{name}.txt"
  is_filed = io.exists(path)
  if wanted is some(text) {
    if not is_filed or io.read(path) != text.bytes { io.save(path, text) }
  } else if is_filed {
    io.rename(path, "{folder}/canceled-{name}.txt")
  }
}
