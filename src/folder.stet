// The folder that a depot's records are kept in.
import io
import unicode
import ./certification { Verdict }
import ./earnings { Payout }
import ./paper { Paper }
import ./reports
import ./sheet { Sheet }
import ./sheet_file
import ./slips

// Makes the folder if it's new, and keeps other copies of the program out until the lock is
// dropped.
pub fn lock(folder: Path) -> io.Lock {
  io.make_folders(folder)
  io.lock("{folder}/", 0s)
}

// What this run knows to be in sheet.json. Anything else there was put back or edited.
pub type Known {
  // What it last read or wrote.
  last: Frozen<List<u8>>? = none,
  // What a save that failed may have left in place of that.
  unsure: Frozen<List<u8>>? = none,
}

pub fn Known.new() -> Known { Known {} }

pub fn Known.is_missing(self) -> Bool { @last is none }

pub data Replaced {}

pub data Loaded { sheet: Sheet, known: Known = Known {} }

pub fn load(folder: Path) -> Loaded {
  bytes = read_if_there("{folder}/sheet.json") else return Loaded { sheet: Sheet.new() }
  Loaded { sheet: sheet_file.decode(bytes), known: Known { last: Frozen.of(bytes) } }
}

fn read_if_there(path: Path) -> List<u8>? {
  io.read(path) catch io.Error { reason: :missing, .. } { none }
}

// A sheet that's merely missing hasn't been replaced.
pub fn check_not_replaced(folder: Path, edit known: Known) {
  if read_if_there("{folder}/sheet.json") is some(bytes) and known.last?.value != bytes {
    if known.unsure?.value != bytes { fail Replaced {} }
    known.last = known.unsure
  }

  known.unsure = none
}

pub fn save(folder: Path, depot: Sheet, edit known: Known) {
  // It succeeds only once the disk has the file.
  claim if succeeds { io.save(durable: true) returned _ }

  // **It writes over no sheet but one that this run has read or written.**
  claim before io.save(_) {
    last read_if_there(_) returned found
      and (found is none or found == (old known).last?.value or found == (old known).unsure?.value)
  }

  bytes = Frozen.of(sheet_file.encode(depot).into_bytes())
  check_not_replaced(folder, edit known)
  known.unsure = bytes
  io.save("{folder}/sheet.json", bytes.value)
  known = Known { last: bytes }
}

// A save can fail after the new file has taken the old one's place. This makes sure that the folder
// doesn't have the sheet that was refused, and writes nothing if it never got there.
pub fn take_back(folder: Path, kept: Sheet, edit known: Known) {
  refused = known.unsure else return
  if read_if_there("{folder}/sheet.json") == refused.value { save(folder, kept, edit known) }
  known.unsure = none
}

// Makes a lot's dispatch note match the sheet.
pub fn file_note(folder: Path, depot: Sheet, verdicts: [Verdict], lot: Size) {
  file_paper(folder, :note(lot), reports.dispatch_note(depot, verdicts, lot))
}

// If it isn't `durable`, a power cut may leave it cut short until the next start writes it again.
pub fn file_premium_list(folder: Path, depot: Sheet, lot: Size, payout: Payout, durable: Bool) {
  wanted = reports.premium_list(depot, lot, payout)
  file_paper(folder, :premium_list(lot), wanted, durable)
}

// A list can't be written again once it's canceled, so it has to be on the disk by then. This waits
// just once, for lists that are about to be replaced by ones that aren't `durable`.
pub fn sync_premium_lists(folder: Path, lots: [Size]) {
  paths: List<Path> = lots.map(lot => path_of(folder, :premium_list(lot)))
  io.sync_all(paths)
}

// Makes a receipt match the sheet, from which undo may just have taken its payment.
pub fn file_receipt(folder: Path, depot: Sheet, at: Size) {
  wanted = if depot.payments.get(at) is some(payment) { slips.receipt(at, payment) } else { none }
  file_paper(folder, :receipt(at), wanted)
}

// A paper that no longer stands is renamed, and never removed or written over, since it may already
// have been sent. One that was only cut short has nothing to keep.
fn file_paper(folder: Path, paper: Paper, wanted: Text?, durable: Bool = true) {
  // **A paper is written only where there's none,** unless a premium list there is cut short.
  claim before io.save(_) {
    last read_if_there(_) returned none
      or io.rename_new returned _
      or (paper is :premium_list(_) and is_part_written returned true)
  }

  claim never uses files except [files.read, io.save, io.rename_new]

  path = path_of(folder, paper)
  if read_if_there(path) is some(filed) {
    if wanted is some(text) and filed == text.bytes { return }
    is_cut_short =
      paper is :premium_list(_) and wanted is some(text) and is_part_written(filed, text)
    if not is_cut_short { keep_as_canceled(folder, paper, durable) }
  }

  if wanted is some(text) { io.save(path, text, durable) }
}

fn keep_as_canceled(folder: Path, paper: Paper, durable: Bool) {
  var number = 1
  while io.exists("{folder}/{paper.canceled_name(number)}") { number += 1 }
  io.rename_new(path_of(folder, paper), "{folder}/{paper.canceled_name(number)}", durable)
}

fn path_of(folder: Path, paper: Paper) -> Path { "{folder}/{paper.file_name()}" }

// What didn't reach the disk is missing, or reads as zeros.
fn is_part_written(filed: [u8], whole: [u8]) -> Bool {
  filed.size <= whole.size and whole.starts_with(filed.cut(0).0)
}

// Writes a paper that isn't kept up to date, over the last of its name, and returns that name.
// `about` can be anything that was typed, so the name has just its words, or their end if they're
// long.
pub fn write_out(folder: Path, kind: Str, about: Str, text: Str) -> Text {
  words = unicode.split_where(
    about,
    char => char.is_space()
      or not unicode.is_printable(char)
      or unicode.is_punctuation_or_symbol(char),
  )
  name = "{kind}-{words.filter(word => not word.is_empty()).join("-").last_bytes(100)}.txt"
  io.save("{folder}/{name}", text)
  name
}
