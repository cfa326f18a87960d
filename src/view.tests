// What the keys do in the table and in a cell, and when a message goes away.
import io
import system { FakeDisk }
import ./cabinet { folder_contents, paper }
import ./certification
import ./desk {
  Desk, backspace, clear, delete, desk_with, down, empty_desk, escape, home, left, page_down,
  page_up, put_back, redraw, restarted, right, shift_tab, shows, undo,
}
import ./folder
import ./reports
import ./samples { delivery, two_stages }
import ./sheet { Sheet }
import ./typist { any_keys }

with Fs, Disk, FileInfo, FileControl = FakeDisk.new()

test "Page Up and Page Down move by the rows that fit on the screen" {
  var desk = desk_with(two_stages())
  for _ in 0..30 { _ = desk.press("nEsi\r1\r8\ry\r\r") }
  expect shows(desk.press(home), "Rows 1-12 of 34")
  _ = desk.press("{page_down}{page_down}{page_up}")
  expect desk.state.rows.selected() == :delivery(12)
}

test "kilograms are typed into a cell, and Enter goes on to the next row" {
  var desk = desk_with(two_stages())
  expect shows(desk.press("{right}{down}12.55{backspace}"), "20.00 │ 80.00 12.5_")
  expect shows(desk.press("\r"), "7.50 │ 80.00 12.50")
  expect desk.state.rows.selected() == :delivery(2)
}

test "Page Down records what's typed in its own row, as an arrow does" {
  var desk = desk_with(two_stages())
  expect desk.press("{right}{down}5{page_down}").contains("L2 takes 5.00 kg from D2.")
  expect desk.state.rows.selected() == :lot(0)
  _ = desk.press("\r")
  expect desk.state.sheet.lots[1].kg_from(:lot(0)) == 100
}

// The keys are chosen from all that the screen listens for, so one that's added later is tried too.
test "whatever keys follow, an entry changes only the cell where it began" {
  var desk = desk_with(two_stages())
  _ = desk.press("{right}{down}{each("5", "0", "21")}")
  for _ in 0..2 {
    if desk.state.mode is not :typing(_) { break }
    events = desk.session.active_events()
    desk.session.send_event(events[each(0..events.size)])
    _ = desk.frame()
  }

  var rest = copy desk.state.sheet.value
  rest.set_draw(1, :delivery(1), none)
  expect rest.lots == two_stages().lots
}

test "an entry that's refused changes nothing, and the cursor stays on it" {
  (keys, message) = each(
    ("20.01", "D2 has only 20.00 kg to give."),
    ("-5", "Type a weight"),
    ("1,5", "Type a weight"),
    ("1l", "Type a weight"),
  )

  var desk = desk_with(two_stages())
  expect desk.press("{right}{down}{keys}\r").contains(message)
  expect desk.state.sheet.value == two_stages() and desk.state.rows.selected() == :delivery(1)
}

// D1, D2 and D3 hold 50, 60 and 70 kg, and the cursor is on D1 in the first of two empty lots.
fn unfilled_desk() -> Desk {
  var depot = Sheet.new()
  depot.add_delivery(delivery("Ama", 50, 7.5))
  depot.add_delivery(delivery("Kofi", 60, 7.5))
  depot.add_delivery(delivery("Esi", 70, 7.5))
  for _ in 0..2 { depot.add_lot() }
  desk_with(depot)
}

test "a refused cell stops the weights that follow it, until Esc" {
  (keys, reason) = each(
    (Text("55\r"), "D1 has only 50.00 kg to give."),
    ("1.234{down}", "Type a weight such as 62.5,"),
  )
  var desk = unfilled_desk()
  before = desk.state.sheet.value
  screen = desk.press("{keys}40\r30\rx")
  expect desk.state.sheet.value == before and desk.state.rows.selected() == :delivery(0)
  expect shows(screen, reason) and shows(screen, "Press Esc")

  expect not shows(desk.press(escape), "Press Esc")
  expect shows(desk.press("50\r40\r30\r"), "Taken in │ 120.00")
}

test "whatever a cell is refused for, no key but Esc changes the sheet, the cursor or the screen" {
  var desk = desk_with(two_stages())
  _ = desk.press("l{down}")
  events = desk.session.active_events().filter(event => event is not :key(:escape, _))
  before = desk.state.sheet.value

  // Too much, no weight, a lot that's closed, and a disk that's full.
  typed = each(Text("20.01"), "6o", "{left}{left}5", "5")
  if typed == "5" { Fs.free_bytes = 0 }
  screen = desk.press("{typed}{each("\r", "\t", down, left, page_up)}")
  Fs.free_bytes = 1_000_000
  cursor = (desk.state.rows.cursor, desk.state.columns.cursor)
  for event in events + [:key(:tab, :plain), :key(:function(5), :plain), :paste("5\r")] {
    desk.session.send_event(event)
    expect desk.frame().text() == screen and not desk.session.has_quit()
    expect (desk.state.rows.cursor, desk.state.columns.cursor) == cursor
    expect desk.state.sheet.value == before
  }
}

test "Tab in a cell acts as Right" {
  var desk = unfilled_desk()
  expect shows(desk.press("1\t2\r"), "D1 Ama 50.00 7.5% yes 47.00 │ 1.00 2.00")
}

test "a takes all that's left, and 0 or Delete clears a cell" {
  var desk = desk_with(two_stages())
  expect desk.press("{right}a").contains("D1 has nothing left.")
  expect shows(desk.press("{down}a"), "0.00 │ 80.00 20.00")
  expect shows(desk.press(each("0\r", delete)), "50.00 │ · ·")
}

test "an empty sheet says what to do first" {
  var desk = empty_desk()
  expect desk.press("5").contains("There's no delivery to work on.")
  expect desk.press("nAma\r62.5\r9\ry\r\r5").contains("Press l to begin one.")
}

test "Enter shows a lot's makeup, which scrolls, and Esc goes back" {
  var desk = desk_with(two_stages())
  desk.session.resize((80, 12))
  screen = desk.press("{right}\r")
  expect screen.contains("LOT L2") and not screen.contains("Total")
  expect shows(desk.press("{page_down}{page_down}"), "Total 138.500")
  expect shows(desk.press(escape), "Stage")
}

test "a delivery that's struck out gives nothing until it's brought back" {
  var desk = desk_with(two_stages())
  expect desk.press("{right}nama mensah\r10\r8\ry\r\r").contains("from ama mensah.")
  expect shows(desk.press("x"), "yes struck │")
  expect desk.press("5\r").contains("D4 has only 0.00 kg to give.")
  expect desk.press("{escape}").contains("Move with the arrows")
  expect desk.press("e").contains("Press x to bring it back.")
  expect desk.press("x5\r").contains("L2 takes 5.00 kg from D4.")
}

test "a change that can't be saved isn't made, and can be tried again" {
  var desk = empty_desk()
  Fs.free_bytes = 0
  expect desk.press("nAma\r62.5\r9\ry\r\r").contains("Not recorded")
  expect desk.state.sheet.deliveries.is_empty()

  Fs.free_bytes = 1_000_000
  expect desk.press("\r").contains("D1 is 62.50 kg")
  expect folder.load(".").sheet == desk.state.sheet.value
}

test "a delivery that's called not recorded isn't there at the next start" {
  var desk = empty_desk()
  Fs.syncs_before_failure = 1  // The new file takes the old one's place, and then the disk fails.
  screen = desk.press("nAma\r62.5\r9\ry\r\r")
  expect folder.load(".").sheet.deliveries.is_empty() or not screen.contains("Not recorded")
}

test "wherever the disk fails, the file has the sheet that's shown, or the clerk is warned" {
  var desk = desk_with(two_stages())
  _ = desk.press("l{down}")
  fails_for_good = each(false, true)
  if fails_for_good {
    Fs.syncs_before_failure = each(0..4)
  } else {
    Fs.failing_calls = [each(0..40)]
  }

  screen = desk.press(each("nEsi\r10\r8\ry\r\r", "5\r", "u"))
  Fs.failing_calls = []
  expect folder.load(".").sheet == desk.state.sheet.value
    or (fails_for_good and screen.contains("may or may not"))
}

test "papers are filed for printing, and marked when they no longer stand" {
  var desk = desk_with(two_stages())
  _ = desk.press("dSefwi\rTema\r\r\rp178\r")
  expect shows(paper("L1-dispatch-note"), "Net weight 90.00 kg")
  expect shows(paper("L1-premium"), "Kofi Boateng 32.739 39.33% 70.00")

  _ = desk.press("p{clear}0\rc")
  expect io.list_names(".")
    == ["canceled-L1-dispatch-note.txt", "canceled-L1-premium.txt", "sheet.json"]
}

test "a premium list is kept as canceled when another amount replaces it" {
  var desk = desk_with(two_stages())
  _ = desk.press("dSefwi\rTema\r\r\rp178\rp{clear}200\r")
  expect shows(paper("L1-premium"), "GHS 200.00")
  expect shows(paper("canceled-L1-premium"), "GHS 178.00")
}

test "a new lot doesn't inherit the note of one that's no longer on the sheet" {
  io.save("./L3-dispatch-note.txt", "Status Certified")
  var desk = desk_with(two_stages())
  _ = desk.press("y\rl")
  expect io.list_names(".") == ["canceled-L3-dispatch-note.txt", "sheet.json"]
}

test "a paper that can't be written is reported, and is written at the next start" {
  var desk = desk_with(two_stages())
  io.make_folders("./L1-dispatch-note.txt")
  screen = desk.press("dSefwi\rTema\r\r\r")
  expect screen.contains("L1's papers are out of date") and shows(screen, "Stage │ sent filling")

  io.remove("./L1-dispatch-note.txt")
  _ = restarted()
  expect shows(paper("L1-dispatch-note"), "To Tema")
}

test "changes are undone one by one, in the file too, back to how the sheet was opened" {
  var desk = desk_with(two_stages())
  _ = desk.press("dSefwi\rTema\r\r\rl{down}5\r")
  expect desk.press("u").contains("Undone: L3 takes 5.00 kg from D2.")
  expect shows(desk.press("uu"), "Stage │ weighed filling")
  expect folder.load(".").sheet == two_stages() and not io.exists("./L1-dispatch-note.txt")
  expect desk.press("u").contains("There's nothing to undo.")
}

test "clearing a cell that's empty leaves nothing to undo" {
  var desk = desk_with(two_stages())
  _ = desk.press("{right}nEsi\r10\r8\ry\r\r0\r")
  expect desk.press("u").contains("Undone: D4 is 10.00 kg")
}

test "? explains the keys" {
  var desk = empty_desk()
  expect desk.press("?").contains("Each column is a lot.")
}

test "whatever is typed, the sheet on the screen is the one in the file" (choices: List<u8>) {
  var desk = desk_with(two_stages())
  for choice in choices.first_items(60) { _ = desk.press(any_keys[choice % any_keys.size]) }
  expect reports_of(folder.load(".").sheet) == reports_of(desk.state.sheet.value)
  expect folder.load(".").sheet.payments == desk.state.sheet.payments
}

test "whatever is typed, a sheet that was put back and its papers are left alone" (
  before: List<u8>,
  after: List<u8>,
  was_missing: Bool,
) {
  if not was_missing { put_back(two_stages()) }
  var desk = restarted()
  for choice in before.first_items(30) { _ = desk.press(any_keys[choice % any_keys.size]) }
  put_back(samples.partly_paid())
  files = folder_contents()
  for choice in after.first_items(30) { _ = desk.press(any_keys[choice % any_keys.size]) }
  expect folder_contents() == files
}

fn reports_of(depot: Sheet) -> List<reports.Page> {
  depot.lot_positions().flat_map(lot => reports.pages(depot, certification.judge(depot), lot))
}

test "redrawing with Ctrl-L keeps the last message" {
  var desk = empty_desk()
  screen = desk.press("l{redraw}")
  expect screen.contains("L1 is ready to fill.") and shows(screen, "Stage │ empty")
}

test "in the last lot Tab records a cell and stays there, and Shift-Tab does nothing" {
  (key, row) = each(("\t", "48.00 │ 2.00"), (shift_tab, "38.00 │ 12.00"))
  var desk = empty_desk()
  expect shows(desk.press("nAma\r50\r7.5\ry\r\rl1{key}2\r"), "D1 Ama 50.00 7.5% yes {row}")
}
