// Locks the folder that a depot's records are kept in, and reads and guards its sheet.json.
import io
import ./sheet { Sheet }
import ./sheet_file

// Makes the folder if it's new, and keeps other copies of the program out until the lock is
// dropped.
pub fn lock(folder: Path) -> io.Lock {
  io.make_folders(folder)
  io.lock("{folder}/", 0s)
}

// What this run knows to be in sheet.json. Anything else there was put back or edited.
pub type Known {
  // What it last read or wrote.
  last: Frozen<List<u8>>? = none,
  // What a save that failed may have left in place of that.
  unsure: Frozen<List<u8>>? = none,
}

pub fn Known.is_missing(self) -> Bool { @last is none }

// Why the sheet in the folder can't be relied on, or changed.
pub type Trouble = replaced | unreadable(io.Error) | not_saved(io.Error) | maybe_saved(io.Error)

pub fn Trouble.explain(self) -> Text {
  match self {
    :replaced => "Not done. Quit and start again, as sheet.json has been replaced or edited."
    :unreadable(e) => "Not done, as the sheet can't be read: {e}"
    :not_saved(e) => "Not recorded, as it can't be saved: {e}"
    :maybe_saved(e) => "This may or may not be saved, so check it at the next start: {e}"
  }
}

pub data Loaded { sheet: Sheet, known: Known = Known {} }

pub fn load(folder: Path) -> Loaded {
  bytes = read_if_there("{folder}/sheet.json") else return Loaded { sheet: Sheet.new() }
  Loaded { sheet: sheet_file.decode(bytes), known: Known { last: Frozen.of(bytes) } }
}

pub fn read_if_there(path: Path) -> List<u8>? {
  io.read(path) catch io.Error { reason: :missing, .. } { none }
}

pub fn check_not_replaced(folder: Path, edit known: Known) {
  compare_with_file(folder, edit known) catch io.Error(e) { fail Trouble.unreadable(e) }
}

// A sheet that's merely missing hasn't been replaced.
fn compare_with_file(folder: Path, edit known: Known) {
  if read_if_there("{folder}/sheet.json") is some(bytes) and known.last?.value != bytes {
    if known.unsure?.value != bytes { fail Trouble.replaced }
    known.last = known.unsure
  }

  known.unsure = none
}

// Saves `next`, or else leaves the folder with `kept` if it can.
pub fn save_or_roll_back(folder: Path, next: Sheet, kept: Sheet, edit known: Known) {
  save(folder, next, edit known) catch io.Error(e) {
    roll_back(folder, kept, edit known) catch _ { fail Trouble.maybe_saved(e) }
    fail Trouble.not_saved(e)
  }
}

pub fn save(folder: Path, depot: Sheet, edit known: Known) {
  // It succeeds only once the disk has the file.
  claim if succeeds { io.save(durable: true) returned _ }

  // **It writes over no sheet but one that this run has read or written.**
  claim before io.save(_) {
    last read_if_there(_) returned found
      and (found is none or found == (old known).last?.value or found == (old known).unsure?.value)
  }

  bytes = Frozen.of(sheet_file.encode(depot).into_bytes())
  compare_with_file(folder, edit known)
  known.unsure = bytes
  io.save("{folder}/sheet.json", bytes.value)
  known = Known { last: bytes }
}

// A save can fail after the new file has taken the old one's place. This makes sure that the folder
// doesn't have the sheet that was refused, and writes nothing if it never got there.
fn roll_back(folder: Path, kept: Sheet, edit known: Known) {
  refused = known.unsure else return
  if read_if_there("{folder}/sheet.json") == refused.value { save(folder, kept, edit known) }
  known.unsure = none
}
