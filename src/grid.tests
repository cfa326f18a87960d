// What the table shows, and how it fits the screen.
import system { FakeDisk }
import unicode
import ./desk { desk_with, down, empty_desk, page_down, right, shows }
import ./samples { delivery, two_stages }
import ./sheet { Sheet }

with Fs, Disk, FileInfo, FileControl = FakeDisk.new()

test "the table shows what each lot takes, and what's left" {
  var desk = desk_with(two_stages())
  screen = desk.press("")
  expect shows(screen, "D2 Kofi Boateng 100.00 12.5% yes 20.00 │ 80.00 ·")
  expect shows(screen, "D3 Yaw Owusu 50.00 8.0% no 0.00 │ · 50.00")
  expect shows(screen, "90.00 │ · 100.00") and shows(screen, "Taken in │ 200.00 150.00")
}

test "a lot shows a forecast until it's weighed, and then its two kinds of loss" {
  var desk = desk_with(two_stages())
  before = desk.press(right)
  expect shows(before, "Drying loss │ 7.57 ~0.27") and shows(before, "Weighed out │ 190.00 ~149.73")
  expect desk.press("w").contains("It took in 150.00 kg, and should dry to 149.73 kg.")

  after = desk.press("148\r7\r")
  expect shows(after, "Drying loss │ 7.57 1.08") and shows(after, "Unexplained loss │ 2.43 0.92")
  expect shows(desk.press("o"), "Stage │ weighed filling")
}

test "a lot's certification follows what's typed" {
  var desk = desk_with(two_stages())
  screen = desk.press("")
  expect shows(screen, "Certified │ yes no") and shows(screen, "L1 (lot) 190.00 7.5% yes")
  expect shows(desk.press("{right}{down}{down}0\r"), "Certified │ yes yes")
}

test "the largest weights are shown in full" {
  var desk = empty_desk()
  _ = desk.press("lnAma\r1000000\r0\ry\r\ranEsi\r1000000\r0\ry\r\ra")
  screen = desk.press("w0.01\r99.9\r")
  expect shows(screen, "1,000,000.00 0.0% yes 0.00 │ 1,000,000.00")
  expect shows(screen, "Drying loss │ -1,998,000,000.00")
}

test "namesakes can be told apart at 80 columns with three lots" {
  var desk = empty_desk()
  for number in ["0412", "0977"] {
    _ = desk.press("nAkosua Frimpong Mensah {number}\r62.5\r9\ry\r\r")
  }

  screen = desk.press("lll")
  expect shows(screen, "D1 Akosua Fr…nsah 0412 62.50")
    and shows(screen, "D2 Akosua Fr…nsah 0977 62.50")
  expect shows(desk.press("u"), "D1 Akosua Frimpong Mensah 0412 62.50")
}

test "at any width, a name is whole if it fits, or else keeps its start and its last five columns" {
  letter = each("a", "ɛ\u{301}", "李", "a李", "🇬🇭")
  names: List<Text> = List.filled_by(32, count => "K{letter.repeat(count)}{"z".repeat(count % 3)}")
  var depot = Sheet.new()
  for name in names { depot.add_delivery(delivery(name, 50, 8)) }
  var desk = desk_with(depot)
  for room in 12..=30 {
    desk.session.resize((room + 42, 60))
    rows = desk.press("").lines().filter(line => line.starts_with(" D"))
    for at, name in names {
      cell = rows[at].cut_text("  50.00").0[" D32 ".size..]
      expect unicode.display_width(cell) == room
      if unicode.display_width(name) <= room {
        expect cell.trim() == name
      } else {
        expect cell.trim().cut_text("…") is (start, some(end))
          and name.starts_with(start)
          and unicode.display_width(start) >= 4
          and name.ends_with(end)
          and unicode.display_width(end) >= 5
          and unicode.grapheme_start(name, name.size - end.size) == name.size - end.size
      }
    }
  }
}

test "the table scrolls to keep the cursor in sight" {
  var desk = desk_with(two_stages())
  for _ in 0..30 { _ = desk.press("nEsi\r1\r8\ry\r\rl") }
  screen = desk.press("")
  expect shows(screen, "D33 Esi") and shows(screen, "L31 L32") and not shows(screen, "D1")
  expect shows(desk.press("{page_down}{down}{right}"), "L1 (lot)")
}

test "the table is drawn at any size" {
  var desk = desk_with(two_stages())
  desk.session.resize((each(1, 30, 200), each(1, 8, 60)))
  expect not desk.press(down).is_blank()
}

test "h hides what's used up or sent, but not a cell that can still change" {
  var desk = desk_with(two_stages())
  screen = desk.press("dSefwi\rTema\r\r\rh")
  expect not shows(screen, "D1") and shows(screen, "D2") and shows(screen, "D3")
  expect shows(screen, "Stage │ filling")
  expect shows(desk.press("h"), "Stage │ sent filling") and desk.state.columns.selected() == 1
}
