// Writes the papers in the folder, and keeps them in step with the sheet.
import io
import unicode
import ./figures { Figures }
import ./folder { read_if_there }
import ./paper { Paper }
import ./positions
import ./reports
import ./sheet { Sheet }
import ./slips

// Whose papers may no longer match the sheet.
pub data Outdated {
  lots: List<Size>,
  // These have only had a farmer's name corrected, which changes no note.
  renamed_lots: List<Size> = [],
  payments: List<Size>,
}

pub fn Outdated.all(depot: Sheet) -> Outdated {
  Outdated { lots: depot.lot_positions(), payments: positions.up_to(depot.payments.size) }
}

pub fn Outdated.between(before: Sheet, after: Sheet) -> Outdated {
  payments = positions.up_to(max(before.payments.size, after.payments.size))
  Outdated {
    // A new lot's number can have papers already, if an older sheet was put back.
    lots: after.lot_positions().filter(
      lot => lot >= before.lots.size or after.lots[lot].dispatch() != before.lots[lot].dispatch()
    ),
    renamed_lots: after.lots_named_unlike(before),
    payments: payments.filter(at => after.payments.get(at) != before.payments.get(at)),
  }
}

// What couldn't be filed, and why.
pub type Unfiled =
  | lot_papers(lot: Size, io.Error)
  | renamed_lists(io.Error)
  | receipt(at: Size, io.Error)
  // Undo has taken its payment off the sheet, so a start will leave it alone.
  | undone_receipt(at: Size, io.Error)

pub fn Unfiled.explain(self) -> Text {
  trouble: Text = match self {
    :lot_papers(lot, e) => "L{lot + 1}'s papers are out of date until the next start: {e}"
    :renamed_lists(e) => "her premium lists are out of date until the next start: {e}"
    :receipt(at, e) => "{Paper.receipt(at)} is out of date until the next start: {e}"
    :undone_receipt(at, e) => "{Paper.receipt(at)} has to be removed by hand: {e}"
  }

  "The sheet is saved, but {trouble}"
}

// The sheet is saved by now, so a failure here undoes nothing, and the other papers are still
// filed.
pub fn bring_up_to_date(
  folder: Path,
  outdated: Outdated,
  depot: Sheet,
  figures: Figures,
) -> List<Unfiled> {
  file_lots(folder, outdated.lots, depot, figures)
    + file_renamed_lists(folder, outdated.renamed_lots, depot, figures)
    + file_receipts(folder, outdated.payments, depot)
}

fn file_lots(folder: Path, lots: [Size], depot: Sheet, figures: Figures) -> List<Unfiled> {
  var unfiled = List<Unfiled>()
  for lot in lots {
    {
      file_paper(folder, :note(lot), reports.dispatch_note(depot, figures.verdicts, lot))
      list = reports.premium_list(depot, lot, figures.earnings.payouts[lot].value)
      file_paper(folder, :premium_list(lot), list)
    } catch e {
      unfiled.push(:lot_papers(lot, e))
    }
  }

  unfiled
}

// One name can be on too many lists to wait for the disk at each, so a power cut may leave a new
// one cut short until the next start writes it again. An old one can't be written again once it's
// canceled, so this first waits for all of those at once.
fn file_renamed_lists(folder: Path, lots: [Size], depot: Sheet, figures: Figures) -> List<Unfiled> {
  io.sync_all(lots.map(lot => path_of(folder, :premium_list(lot)))) catch e {
    return [:renamed_lists(e)]
  }

  var unfiled = List<Unfiled>()
  for lot in lots {
    list = reports.premium_list(depot, lot, figures.earnings.payouts[lot].value)
    file_paper(folder, :premium_list(lot), list, durable: false) catch e {
      unfiled.push(:lot_papers(lot, e))
    }
  }

  unfiled
}

fn file_receipts(folder: Path, payments: [Size], depot: Sheet) -> List<Unfiled> {
  var unfiled = List<Unfiled>()
  for at in payments {
    wanted = if depot.payments.get(at) is some(payment) { slips.receipt(at, payment) } else { none }
    file_paper(folder, :receipt(at), wanted) catch e {
      unfiled.push(if at < depot.payments.size { :receipt(at, e) } else { :undone_receipt(at, e) })
    }
  }

  unfiled
}

// A paper that no longer stands is renamed, and never removed or written over, since it may already
// have been sent. One that was only cut short has nothing to keep.
fn file_paper(folder: Path, paper: Paper, wanted: Text?, durable: Bool = true) {
  // **A paper is written only where there's none,** unless a premium list there is cut short.
  claim before io.save(_) {
    last read_if_there(_) returned none
      or io.rename_new returned _
      or (paper is :premium_list(_) and is_part_written returned true)
  }

  claim never uses files except [files.read, io.save, io.rename_new]

  path = path_of(folder, paper)
  if read_if_there(path) is some(filed) {
    if wanted is some(text) and filed == text.bytes { return }
    is_cut_short =
      paper is :premium_list(_) and wanted is some(text) and is_part_written(filed, text)
    if not is_cut_short { keep_as_canceled(folder, paper, durable) }
  }

  if wanted is some(text) { io.save(path, text, durable) }
}

fn keep_as_canceled(folder: Path, paper: Paper, durable: Bool) {
  var number = 1
  while io.exists("{folder}/{paper.canceled_name(number)}") { number += 1 }
  io.rename_new(path_of(folder, paper), "{folder}/{paper.canceled_name(number)}", durable)
}

fn path_of(folder: Path, paper: Paper) -> Path { "{folder}/{paper.file_name()}" }

// What didn't reach the disk is missing, or reads as zeros.
fn is_part_written(filed: [u8], whole: [u8]) -> Bool {
  filed.size <= whole.size and whole.starts_with(filed.cut(0).0)
}

// Writes a paper that isn't kept up to date, over the last of its name, and returns that name.
// `about` can be anything that was typed, so the name has just its words, or their end if they're
// long.
pub fn write_out(folder: Path, kind: Str, about: Str, text: Str) -> Text {
  words = unicode.split_where(
    about,
    char => char.is_space()
      or not unicode.is_printable(char)
      or unicode.is_punctuation_or_symbol(char),
  )
  name = "{kind}-{words.filter(word => not word.is_empty()).join("-").last_bytes(100)}.txt"
  io.save("{folder}/{name}", text)
  name
}
