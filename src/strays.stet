// A stray is a receipt or a dispatch note whose payment or dispatch isn't on the sheet. It's a sign
// that the sheet is older than its papers.
import unicode { format_table }
import ./reports
import ./sheet { Sheet }
import ./slips

// By the position of its payment or lot.
pub type Paper = receipt(Size) | note(Size)

pub Paper is Shown {
  fn text(self) -> Text {
    match self {
      :receipt(at) => "P{at + 1}'s receipt"
      :note(lot) => "L{lot + 1}'s dispatch note"
    }
  }
}

// Sorts the receipts before the notes, and each by number.
pub fn Paper.rank(self) -> (Int, Size) {
  match self {
    :receipt(at) => (0, at)
    :note(lot) => (1, lot)
  }
}

// Its file's name, without the .txt.
pub fn Paper.stem(self) -> Text {
  match self {
    :receipt(at) => "P{at + 1}-receipt"
    :note(lot) => "L{lot + 1}-dispatch-note"
  }
}

// Returns none for any other file, such as a paper that's canceled.
pub fn Paper.from_file_name(name: Str) -> Paper? {
  code = name.bytes.cut('-').0
  number = try Size.of(try code.slice(1, code.size)?.parse_digits(10))
  at = try Size.of(number - 1)
  [Paper.receipt(at), Paper.note(at)].first_where(paper => name == "{paper.stem()}.txt")
}

// The rows at its top, each a label and a value. Returns none if the sheet has no payment or
// dispatch with its number.
pub fn Paper.details_on(self, depot: Sheet) -> List<List<Text>>? {
  match self {
    :receipt(at) => slips.payment_details(try depot.payments.get(at))
    :note(lot) => if lot < depot.lots.size { reports.dispatch_details(depot, lot) } else { none }
  }
}

// A number can be used again, so a paper with other details is for another payment or dispatch. One
// that only lacks some has been edited or cut short.
pub fn has_other_details(filed: Str, details: [List<Text>]) -> Bool {
  whole_lines = filed[..(filed.find_last('\n') else 0)].lines()
  details.any(row => {
    line = whole_lines.first_where(line => line.cut_text("  ").0 == row[0]) else return false
    line.words().list() != format_table([row], []).words().list()
  })
}
