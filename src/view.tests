import io
import system { FakeDisk }
import unicode
import ./cabinet { folder_contents, paper }
import ./certification
import ./desk {
  Desk, backspace, clear, delete, desk_with, down, empty_desk, escape, home, left, page_down,
  page_up, put_back, redraw, restarted, right, shift_tab, shows, undo, up,
}
import ./folder
import ./reports
import ./samples { delivery, passed_through, two_stages }
import ./sheet { Sheet }
import ./typist { any_keys }

with Fs, Disk, FileInfo, FileControl = FakeDisk.new()

test "a delivery is recorded, dated today" {
  var desk = empty_desk()
  expect desk.press("n Ama   Mensah \r62.5\r9\ry\r\r")
    .contains("D1 is 62.50 kg from Ama Mensah, who is new")
  delivery = desk.state.sheet.deliveries[0]
  expect delivery.is_certified and "{delivery.date}" == "2027-01-08"
}

test "a form returns to the field that's wrong, and Esc records nothing" {
  var desk = empty_desk()
  expect desk.press("nAma\r62,5\r9\ry\r\r").contains("Type a weight such as 62.5")
  expect desk.session.focused_name() == "weight"
  expect not desk.press(escape).contains("New delivery") and desk.state.sheet.deliveries.is_empty()
}

test "certification has to be answered" {
  var desk = empty_desk()
  expect desk.press("nAma\r62.5\r9\r\r\r").contains("Type y or n.")
}

test "the table shows what each lot takes, and what's left" {
  var desk = desk_with(two_stages())
  screen = desk.press("")
  expect shows(screen, "D2 Kofi Boateng 100.00 12.5% yes 20.00 │ 80.00 ·")
  expect shows(screen, "D3 Yaw Owusu 50.00 8.0% no 0.00 │ · 50.00")
  expect shows(screen, "90.00 │ · 100.00") and shows(screen, "Taken in │ 200.00 150.00")
}

test "namesakes can be told apart at 80 columns with three lots" {
  var desk = empty_desk()
  for number in ["0412", "0977"] {
    _ = desk.press("nAkosua Frimpong Mensah {number}\r62.5\r9\ry\r\r")
  }

  screen = desk.press("lll")
  expect shows(screen, "D1 Akosua Fr…nsah 0412 62.50")
    and shows(screen, "D2 Akosua Fr…nsah 0977 62.50")
  expect shows(desk.press("u"), "D1 Akosua Frimpong Mensah 0412 62.50")
}

test "at any width, a name is whole if it fits, or else keeps its start and its last five columns" {
  letter = each("a", "ɛ\u{301}", "李", "a李", "🇬🇭")
  names: List<Text> = List.filled_by(32, count => "K{letter.repeat(count)}{"z".repeat(count % 3)}")
  var depot = Sheet.new()
  for name in names { depot.add_delivery(delivery(name, 50, 8)) }
  var desk = desk_with(depot)
  for room in 12..=30 {
    desk.session.resize((room + 42, 60))
    rows = desk.press("").lines().filter(line => line.starts_with(" D"))
    for at, name in names {
      cell = rows[at].cut_text("  50.00").0[" D32 ".size..]
      expect unicode.display_width(cell) == room
      if unicode.display_width(name) <= room {
        expect cell.trim() == name
      } else {
        expect cell.trim().cut_text("…") is (start, some(end))
          and name.starts_with(start)
          and unicode.display_width(start) >= 4
          and name.ends_with(end)
          and unicode.display_width(end) >= 5
          and unicode.grapheme_start(name, name.size - end.size) == name.size - end.size
      }
    }
  }
}

test "the table scrolls to keep the cursor in sight" {
  var desk = desk_with(two_stages())
  for _ in 0..30 { _ = desk.press("nEsi\r1\r8\ry\r\rl") }
  screen = desk.press("")
  expect shows(screen, "D33 Esi") and shows(screen, "L31 L32") and not shows(screen, "D1")
  expect shows(desk.press("{page_down}{down}{right}"), "L1 (lot)")
}

test "Page Up and Page Down move by the rows that fit on the screen" {
  var desk = desk_with(two_stages())
  for _ in 0..30 { _ = desk.press("nEsi\r1\r8\ry\r\r") }
  expect shows(desk.press(home), "Rows 1-12 of 34")
  _ = desk.press("{page_down}{page_down}{page_up}")
  expect desk.state.rows.selected() == :delivery(12)
}

test "the table is drawn at any size" {
  var desk = desk_with(two_stages())
  desk.session.resize((each(1, 30, 200), each(1, 8, 60)))
  expect not desk.press(down).is_blank()
}

test "kilograms are typed into a cell, and Enter goes on to the next row" {
  var desk = desk_with(two_stages())
  expect shows(desk.press("{right}{down}12.55{backspace}"), "20.00 │ 80.00 12.5_")
  expect shows(desk.press("\r"), "7.50 │ 80.00 12.50")
  expect desk.state.rows.selected() == :delivery(2)
}

test "Page Down records what's typed in its own row, as an arrow does" {
  var desk = desk_with(two_stages())
  expect desk.press("{right}{down}5{page_down}").contains("L2 takes 5.00 kg from D2.")
  expect desk.state.rows.selected() == :lot(0)
  _ = desk.press("\r")
  expect desk.state.sheet.lots[1].kg_from(:lot(0)) == 100
}

// The keys are chosen from all that the screen listens for, so one that's added later is tried too.
test "whatever keys follow, an entry changes only the cell where it began" {
  var desk = desk_with(two_stages())
  _ = desk.press("{right}{down}{each("5", "0", "21")}")
  for _ in 0..2 {
    if desk.state.mode is not :typing(_) { break }
    events = desk.session.active_events()
    desk.session.send_event(events[each(0..events.size)])
    _ = desk.frame()
  }

  var rest = copy desk.state.sheet.value
  rest.set_draw(1, :delivery(1), none)
  expect rest.lots == two_stages().lots
}

test "an entry that's refused changes nothing, and the cursor stays on it" {
  (keys, message) = each(
    ("20.01", "D2 has only 20.00 kg to give."),
    ("-5", "Type a weight"),
    ("1,5", "Type a weight"),
    ("1l", "Type a weight"),
  )

  var desk = desk_with(two_stages())
  expect desk.press("{right}{down}{keys}\r").contains(message)
  expect desk.state.sheet.value == two_stages() and desk.state.rows.selected() == :delivery(1)
}

// D1, D2 and D3 hold 50, 60 and 70 kg, and the cursor is on D1 in the first of two empty lots.
fn unfilled_desk() -> Desk {
  var depot = Sheet.new()
  depot.add_delivery(delivery("Ama", 50, 7.5))
  depot.add_delivery(delivery("Kofi", 60, 7.5))
  depot.add_delivery(delivery("Esi", 70, 7.5))
  for _ in 0..2 { depot.add_lot() }
  desk_with(depot)
}

test "a refused cell stops the weights that follow it, until Esc" {
  (keys, reason) = each(
    (Text("55\r"), "D1 has only 50.00 kg to give."),
    ("1.234{down}", "Type a weight such as 62.5,"),
  )
  var desk = unfilled_desk()
  before = desk.state.sheet.value
  screen = desk.press("{keys}40\r30\rx")
  expect desk.state.sheet.value == before and desk.state.rows.selected() == :delivery(0)
  expect shows(screen, reason) and shows(screen, "Press Esc")

  expect not shows(desk.press(escape), "Press Esc")
  expect shows(desk.press("50\r40\r30\r"), "Taken in │ 120.00")
}

test "whatever a cell is refused for, no key but Esc changes the sheet, the cursor or the screen" {
  var desk = desk_with(two_stages())
  _ = desk.press("l{down}")
  events = desk.session.active_events().filter(event => event is not :key(:escape, _))
  before = desk.state.sheet.value

  // Too much, no weight, a lot that's closed, and a disk that's full.
  typed = each(Text("20.01"), "6o", "{left}{left}5", "5")
  if typed == "5" { Fs.free_bytes = 0 }
  screen = desk.press("{typed}{each("\r", "\t", down, left, page_up)}")
  Fs.free_bytes = 1_000_000
  cursor = (desk.state.rows.cursor, desk.state.columns.cursor)
  for event in events + [:key(:tab, :plain), :key(:function(5), :plain), :paste("5\r")] {
    desk.session.send_event(event)
    expect desk.frame().text() == screen and not desk.session.has_quit()
    expect (desk.state.rows.cursor, desk.state.columns.cursor) == cursor
    expect desk.state.sheet.value == before
  }
}

test "Tab in a cell acts as Right" {
  var desk = unfilled_desk()
  expect shows(desk.press("1\t2\r"), "D1 Ama 50.00 7.5% yes 47.00 │ 1.00 2.00")
}

test "a takes all that's left, and 0 or Delete clears a cell" {
  var desk = desk_with(two_stages())
  expect desk.press("{right}a").contains("D1 has nothing left.")
  expect shows(desk.press("{down}a"), "0.00 │ 80.00 20.00")
  expect shows(desk.press(each("0\r", delete)), "50.00 │ · ·")
}

test "an empty sheet says what to do first" {
  var desk = empty_desk()
  expect desk.press("5").contains("There's no delivery to work on.")
  expect desk.press("nAma\r62.5\r9\ry\r\r5").contains("Press l to begin one.")
}

test "a lot shows a forecast until it's weighed, and then its two kinds of loss" {
  var desk = desk_with(two_stages())
  before = desk.press(right)
  expect shows(before, "Drying loss │ 7.57 ~0.27") and shows(before, "Weighed out │ 190.00 ~149.73")
  expect desk.press("w").contains("It took in 150.00 kg, and should dry to 149.73 kg.")

  after = desk.press("148\r7\r")
  expect shows(after, "Drying loss │ 7.57 1.08") and shows(after, "Unexplained loss │ 2.43 0.92")
  expect shows(desk.press("o"), "Stage │ weighed filling")
}

test "a gain is called a gain, and the clerk is told if it costs the lot its certification" {
  var desk = desk_with(passed_through([]))
  expect desk.press("law1006\r7.5\r").lines().has("L1 has an unexplained gain of 6.00 kg.")
  expect desk.press("l{down}aw1010\r7.5\r").lines().has("L2 has an unexplained gain of 4.00 kg.")
  expect desk.press("w{clear}1010.01\r\r")
    .lines()
    .has("L2 has an unexplained gain of 4.01 kg, so it isn't certified.")
}

test "a lot that got wetter is said to have taken up water" {
  (weight, message) = each(
    ("100.54", "L1 took up 0.54 kg of water, and its unexplained loss is 0.00 kg."),
    ("100", "L1 took up 0.54 kg of water, and its unexplained loss is 0.54 kg."),
    ("100.80", "L1 has an unexplained gain of 0.26 kg."),
  )

  var desk = empty_desk()
  expect desk.press("nAma\r100\r7.5\ry\r\rlaw{weight}\r8\r").lines().has(message)
}

test "a weighing that's refused leaves its form open" {
  var desk = desk_with(two_stages())
  screen = desk.press("w{clear}99\r\r")
  expect screen.contains("Weigh L1") and screen.contains("L1 has already given 100.00 kg to lots.")
  expect desk.press("{escape}").contains("190.00")
  expect desk.press("lw").contains("L3 has nothing in it.")
}

test "a lot's certification follows what's typed" {
  var desk = desk_with(two_stages())
  screen = desk.press("")
  expect shows(screen, "Certified │ yes no") and shows(screen, "L1 (lot) 190.00 7.5% yes")
  expect shows(desk.press("{right}{down}{down}0\r"), "Certified │ yes yes")
}

test "Enter shows a lot's makeup, which scrolls, and Esc goes back" {
  var desk = desk_with(two_stages())
  desk.session.resize((80, 12))
  screen = desk.press("{right}\r")
  expect screen.contains("LOT L2") and not screen.contains("Total")
  expect shows(desk.press("{page_down}{page_down}"), "Total 138.500")
  expect shows(desk.press(escape), "Stage")
}

test "a lot is dispatched, its note is beside its makeup, and the dispatch can be canceled" {
  var desk = desk_with(two_stages())
  expect desk.press("d").contains("This sends the 90.00 kg")
  expect shows(desk.press("Sefwi\rTema\r\r\r"), "Stage │ sent filling")
  expect desk.press("w").contains("L1 has been dispatched. Cancel that first.")
  expect shows(desk.press("\r{right}"), "To Tema")
  expect shows(desk.press("qc"), "Stage │ weighed filling")
  expect desk.press("{right}d").contains("L2 hasn't been weighed yet.")
}

test "a premium is recorded on a dispatched lot, and keeps the dispatch from being canceled" {
  var desk = desk_with(two_stages())
  expect desk.press("p").contains("L1 hasn't been dispatched yet.")
  expect desk.press("dSefwi\rTema\r\r\rp1.234\r").contains("Type an amount")
  expect shows(desk.press("{clear}178\r\r{right}{right}"), "Ama Mensah 50.511 60.67% 108.00")
  expect desk.press("qc").contains("L1 has a premium. Set that to 0 first.")
  expect desk.press("p{clear}0\rc").contains("The dispatch of L1 is canceled.")
}

test "withdrawing a delivery's certification reaches the lots that it's in" {
  var desk = desk_with(two_stages())
  expect shows(desk.press("{right}{down}{down}e\r\r\r{clear}y\r\r"), "Certified │ yes yes")
  expect shows(desk.press("{home}e\r\r\r{clear}n\r\r"), "Certified │ no no")
}

test "a delivery that's struck out gives nothing until it's brought back" {
  var desk = desk_with(two_stages())
  expect desk.press("{right}nama mensah\r10\r8\ry\r\r").contains("from ama mensah.")
  expect shows(desk.press("x"), "yes struck │")
  expect desk.press("5\r").contains("D4 has only 0.00 kg to give.")
  expect desk.press("{escape}").contains("Move with the arrows")
  expect desk.press("e").contains("Press x to bring it back.")
  expect desk.press("x5\r").contains("L2 takes 5.00 kg from D4.")
}

test "a change that can't be saved isn't made, and can be tried again" {
  var desk = empty_desk()
  Fs.free_bytes = 0
  expect desk.press("nAma\r62.5\r9\ry\r\r").contains("Not recorded")
  expect desk.state.sheet.deliveries.is_empty()

  Fs.free_bytes = 1_000_000
  expect desk.press("\r").contains("D1 is 62.50 kg")
  expect folder.load(".").sheet == desk.state.sheet.value
}

test "a delivery that's called not recorded isn't there at the next start" {
  var desk = empty_desk()
  Fs.syncs_before_failure = 1  // The new file takes the old one's place, and then the disk fails.
  screen = desk.press("nAma\r62.5\r9\ry\r\r")
  expect folder.load(".").sheet.deliveries.is_empty() or not screen.contains("Not recorded")
}

test "wherever the disk fails, the file has the sheet that's shown, or the clerk is warned" {
  var desk = desk_with(two_stages())
  _ = desk.press("l{down}")
  fails_for_good = each(false, true)
  if fails_for_good {
    Fs.syncs_before_failure = each(0..4)
  } else {
    Fs.failing_calls = [each(0..40)]
  }

  screen = desk.press(each("nEsi\r10\r8\ry\r\r", "5\r", "u"))
  Fs.failing_calls = []
  expect folder.load(".").sheet == desk.state.sheet.value
    or (fails_for_good and screen.contains("may or may not"))
}

test "papers are filed for printing, and marked when they no longer stand" {
  var desk = desk_with(two_stages())
  _ = desk.press("dSefwi\rTema\r\r\rp178\r")
  expect shows(paper("L1-dispatch-note"), "Net weight 90.00 kg")
  expect shows(paper("L1-premium"), "Kofi Boateng 32.739 39.33% 70.00")

  _ = desk.press("p{clear}0\rc")
  expect io.list_names(".")
    == ["canceled-L1-dispatch-note.txt", "canceled-L1-premium.txt", "sheet.json"]
}

test "a premium list is kept as canceled when another amount replaces it" {
  var desk = desk_with(two_stages())
  _ = desk.press("dSefwi\rTema\r\r\rp178\rp{clear}200\r")
  expect shows(paper("L1-premium"), "GHS 200.00")
  expect shows(paper("canceled-L1-premium"), "GHS 178.00")
}

test "a new lot doesn't inherit the note of one that's no longer on the sheet" {
  io.save("./L3-dispatch-note.txt", "Status Certified")
  var desk = desk_with(two_stages())
  _ = desk.press("y\rl")
  expect io.list_names(".") == ["canceled-L3-dispatch-note.txt", "sheet.json"]
}

test "a paper that can't be written is reported, and is written at the next start" {
  var desk = desk_with(two_stages())
  io.make_folders("./L1-dispatch-note.txt")
  screen = desk.press("dSefwi\rTema\r\r\r")
  expect screen.contains("L1's papers are out of date") and shows(screen, "Stage │ sent filling")

  io.remove("./L1-dispatch-note.txt")
  _ = restarted()
  expect shows(paper("L1-dispatch-note"), "To Tema")
}

test "changes are undone one by one, in the file too, back to how the sheet was opened" {
  var desk = desk_with(two_stages())
  _ = desk.press("dSefwi\rTema\r\r\rl{down}5\r")
  expect desk.press("u").contains("Undone: L3 takes 5.00 kg from D2.")
  expect shows(desk.press("uu"), "Stage │ weighed filling")
  expect folder.load(".").sheet == two_stages() and not io.exists("./L1-dispatch-note.txt")
  expect desk.press("u").contains("There's nothing to undo.")
}

test "clearing a cell that's empty leaves nothing to undo" {
  var desk = desk_with(two_stages())
  _ = desk.press("{right}nEsi\r10\r8\ry\r\r0\r")
  expect desk.press("u").contains("Undone: D4 is 10.00 kg")
}

test "h hides what's used up or sent, but not a cell that can still change" {
  var desk = desk_with(two_stages())
  screen = desk.press("dSefwi\rTema\r\r\rh")
  expect not shows(screen, "D1") and shows(screen, "D2") and shows(screen, "D3")
  expect shows(screen, "Stage │ filling")
  expect shows(desk.press("h"), "Stage │ sent filling") and desk.state.columns.selected() == 1
}

test "? explains the keys" {
  var desk = empty_desk()
  expect desk.press("?").contains("Each column is a lot.")
}

test "whatever is typed, the sheet on the screen is the one in the file" (choices: List<u8>) {
  var desk = desk_with(two_stages())
  for choice in choices.first_items(60) { _ = desk.press(any_keys[choice % any_keys.size]) }
  expect reports_of(folder.load(".").sheet) == reports_of(desk.state.sheet.value)
  expect folder.load(".").sheet.payments == desk.state.sheet.payments
}

test "whatever is typed, a sheet that was put back and its papers are left alone" (
  before: List<u8>,
  after: List<u8>,
  was_missing: Bool,
) {
  if not was_missing { put_back(two_stages()) }
  var desk = restarted()
  for choice in before.first_items(30) { _ = desk.press(any_keys[choice % any_keys.size]) }
  put_back(samples.partly_paid())
  files = folder_contents()
  for choice in after.first_items(30) { _ = desk.press(any_keys[choice % any_keys.size]) }
  expect folder_contents() == files
}

fn reports_of(depot: Sheet) -> List<reports.Page> {
  depot.lot_positions().flat_map(lot => reports.pages(depot, certification.judge(depot), lot))
}

test "the largest weights are shown in full" {
  var desk = empty_desk()
  _ = desk.press("lnAma\r1000000\r0\ry\r\ranEsi\r1000000\r0\ry\r\ra")
  screen = desk.press("w0.01\r99.9\r")
  expect shows(screen, "1,000,000.00 0.0% yes 0.00 │ 1,000,000.00")
  expect shows(screen, "Drying loss │ -1,998,000,000.00")
}

test "redrawing with Ctrl-L keeps the last message" {
  var desk = empty_desk()
  screen = desk.press("l{redraw}")
  expect screen.contains("L1 is ready to fill.") and shows(screen, "Stage │ empty")
}

test "a date that doesn't exist leaves its form open" {
  var desk = empty_desk()
  screen = desk.press("nAma\r100\r7.5\ry\r{clear}2027-02-30\r")
  expect shows(screen, "New delivery") and shows(screen, "Type a date such as 2027-01-31.")
  expect desk.state.sheet.deliveries.is_empty()
  expect shows(desk.press("{clear}2027-02-28\r"), "D1 is 100.00 kg from Ama,")
  expect "{desk.state.sheet.deliveries[0].date}" == "2027-02-28"
}

test "a lot's row can't be corrected or struck out" {
  var desk = desk_with(samples.one_premium())
  expect shows(desk.press("{down}{down}{each("e", "x")}"), "That row is a lot, not a delivery.")
  expect desk.state.mode is :browsing and desk.state.sheet.value == samples.one_premium()
}

test "a dispatch starts with the last one's depot, and needs a buyer of its own" {
  var desk = desk_with(two_stages())
  screen = desk.press("dSefwi\rTema\r\r\r{right}w148\r7.5\rd")
  expect shows(screen, "Dispatch L2") and shows(screen, "From (depot) Sefwi │")
  expect shows(screen, "To (buyer) │")
  refused = desk.press("\r\r\r\r")
  expect shows(refused, "Dispatch L2") and shows(refused, "Type who the lot is going to.")
  expect not io.exists("./L2-dispatch-note.txt")
}

test "in the last lot Tab records a cell and stays there, and Shift-Tab does nothing" {
  (key, row) = each(("\t", "48.00 │ 2.00"), (shift_tab, "38.00 │ 12.00"))
  var desk = empty_desk()
  expect shows(desk.press("nAma\r50\r7.5\ry\r\rl1{key}2\r"), "D1 Ama 50.00 7.5% yes {row}")
}

const nobody_to_pay = "Nothing in this lot can be traced to a farmer."

test "a lot with nothing traced to a farmer takes no premium" {
  var desk = desk_with(samples.all_gain())
  expect shows(desk.press("{right}p"), nobody_to_pay) and desk.state.mode is :browsing
}

test "a premium that an edited file puts on such a lot is nobody's" {
  var depot = samples.all_gain()
  depot.set_premium(1, 100)
  var desk = desk_with(depot)
  list = paper("L2-premium")
  expect shows(list, nobody_to_pay) and not list.contains("_")
  expect shows(desk.press("f"), "Total for everyone 0.01 0.00 0.00 0.00")
}
