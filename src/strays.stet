// A stray is a receipt or a dispatch note whose payment or dispatch isn't on the sheet. It's a sign
// that the sheet is older than its papers.
import io
import unicode { format_table }
import ./paper { Paper }
import ./reports
import ./sheet { Sheet }
import ./slips

// Lists the receipts and then the notes that stand in the folder, but not on the sheet.
pub fn find(folder: Path, depot: Sheet) -> List<Paper> {
  papers = io.list_names(folder).filter_map(name => Paper.from_file_name(name))
  papers.filter(paper => is_stray(folder, depot, paper)).sorted_by(paper => paper.rank())
}

fn is_stray(folder: Path, depot: Sheet, paper: Paper) -> Bool {
  if paper is :premium_list(_) { return false }
  details = details_on(depot, paper) else return true

  // One that can't be read is reported when the papers are filed.
  filed = io.read("{folder}/{paper.file_name()}") catch _ { return false }
  has_other_details(filed.utf8_lossy(), details)
}

// The rows at a paper's top, each a label and a value. Returns none if the sheet has no payment or
// dispatch with its number.
fn details_on(depot: Sheet, paper: Paper) -> List<List<Text>>? {
  match paper {
    :receipt(at) => slips.payment_details(try depot.payments.get(at))
    :note(lot) => if lot < depot.lots.size { reports.dispatch_details(depot, lot) } else { none }
    :premium_list(_) => panic("a premium list is never a stray")
  }
}

// A number can be used again, so a paper with other details is for another payment or dispatch. One
// that only lacks some has been edited or cut short.
fn has_other_details(filed: Str, details: [List<Text>]) -> Bool {
  whole_lines = filed[..(filed.find_last('\n') else 0)].lines()
  details.any(row => {
    line = whole_lines.first_where(line => line.cut_text("  ").0 == row[0]) else return false
    line.words().list() != format_table([row], []).words().list()
  })
}
