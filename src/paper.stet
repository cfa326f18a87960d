// The papers that are kept up to date in the folder, and what they're called.

// By the position of its payment or lot.
pub type Paper = receipt(Size) | note(Size) | premium_list(Size)

pub Paper is Shown {
  fn text(self) -> Text {
    match self {
      :receipt(at) => "P{at + 1}'s receipt"
      :note(lot) => "L{lot + 1}'s dispatch note"
      :premium_list(lot) => "L{lot + 1}'s premium list"
    }
  }
}

// Sorts the receipts, then the notes and then the premium lists, each by number.
pub fn Paper.rank(self) -> (Int, Size) {
  match self {
    :receipt(at) => (0, at)
    :note(lot) => (1, lot)
    :premium_list(lot) => (2, lot)
  }
}

pub fn Paper.file_name(self) -> Text {
  match self {
    :receipt(at) => "P{at + 1}-receipt.txt"
    :note(lot) => "L{lot + 1}-dispatch-note.txt"
    :premium_list(lot) => "L{lot + 1}-premium.txt"
  }
}

// The name that it's kept under once it no longer stands. `number` counts from 1.
pub fn Paper.canceled_name(self, number: Int) -> Text {
  if number == 1 { "canceled-{@file_name()}" } else { "canceled-{number}-{@file_name()}" }
}

// Returns none for any other file, such as a paper that's canceled.
pub fn Paper.from_file_name(name: Str) -> Paper? {
  code = name.bytes.cut('-').0
  number = try Size.of(try code.slice(1, code.size)?.parse_digits(10))
  at = try Size.of(number - 1)
  numbered: [Paper; 3] = [:receipt(at), :note(at), :premium_list(at)]
  numbered.first_where(paper => name == paper.file_name())
}

test "a paper is known by its file's name, but not once it's canceled" (at: u32) {
  paper = each(Paper.receipt(at), Paper.note(at), Paper.premium_list(at))
  expect Paper.from_file_name(paper.file_name()) == paper
  expect Paper.from_file_name(paper.canceled_name(each(1, 2))) is none
}
