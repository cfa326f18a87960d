// The folder that a depot's records are kept in.
import io
import ./sheet { Sheet }
import ./sheet_file

// Makes the folder if it's new, and keeps other copies of the program out until the lock is
// dropped.
pub fn lock(folder: Path) -> io.Lock {
  io.make_folders(folder)
  io.lock("{folder}/", 0s)
}

pub fn load(folder: Path) -> Sheet {
  bytes = io.read("{folder}/sheet.json") catch io.Error { reason: :missing, .. } {
    return Sheet.new()
  }

  sheet_file.decode(bytes)
}

pub fn save(folder: Path, depot: Sheet) { io.save("{folder}/sheet.json", sheet_file.encode(depot)) }
