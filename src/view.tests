// What the keys do in the table and in a cell, and when a message goes away.
import system { FakeDisk }
import ./desk {
  Desk, backspace, delete, desk_with, down, empty_desk, escape, home, left, page_down, page_up, pay,
  redraw, right, shift_tab, shows, undo,
}
import ./samples { delivery, one_premium, two_stages }
import ./sheet { Sheet }

with Fs, Disk, FileInfo, FileControl = FakeDisk.new()

test "Page Up and Page Down move by the rows that fit on the screen" {
  var desk = desk_with(two_stages())
  for _ in 0..30 { _ = desk.press("nEsi\r1\r8\ry\r\r") }
  expect shows(desk.press(home), "Rows 1-12 of 34")
  _ = desk.press("{page_down}{page_down}{page_up}")
  expect desk.state.rows.selected() == :delivery(12)
}

test "kilograms are typed into a cell, and Enter goes on to the next row" {
  var desk = desk_with(two_stages())
  expect shows(desk.press("{right}{down}12.55{backspace}"), "20.00 │ 80.00 12.5_")
  expect shows(desk.press("\r"), "7.50 │ 80.00 12.50")
  expect desk.state.rows.selected() == :delivery(2)
}

test "Page Down records what's typed in its own row, as an arrow does" {
  var desk = desk_with(two_stages())
  expect desk.press("{right}{down}5{page_down}").contains("L2 takes 5.00 kg from D2.")
  expect desk.state.rows.selected() == :lot(0)
  _ = desk.press("\r")
  expect desk.state.sheet.lots[1].kg_from(:lot(0)) == 100
}

// The keys are chosen from all that the screen listens for, so one that's added later is tried too.
test "whatever keys follow, an entry changes only the cell where it began" {
  var desk = desk_with(two_stages())
  _ = desk.press("{right}{down}{each("5", "0", "21")}")
  for _ in 0..2 {
    if desk.state.mode is not :typing(_) { break }
    events = desk.session.active_events()
    desk.session.send_event(events[each(0..events.size)])
    _ = desk.frame()
  }

  var rest = copy desk.state.sheet.value
  rest.set_draw(1, :delivery(1), none)
  expect rest.lots == two_stages().lots
}

test "an entry that's refused changes nothing, and the cursor stays on it" {
  (keys, message) = each(
    ("20.01", "D2 has only 20.00 kg to give."),
    ("-5", "Type a weight"),
    ("1,5", "Type a weight"),
    ("1l", "Type a weight"),
  )

  var desk = desk_with(two_stages())
  expect desk.press("{right}{down}{keys}\r").contains(message)
  expect desk.state.sheet.value == two_stages() and desk.state.rows.selected() == :delivery(1)
}

// D1, D2 and D3 hold 50, 60 and 70 kg, and the cursor is on D1 in the first of two empty lots.
fn unfilled_desk() -> Desk {
  var depot = Sheet.new()
  depot.add_delivery(delivery("Ama", 50, 7.5))
  depot.add_delivery(delivery("Kofi", 60, 7.5))
  depot.add_delivery(delivery("Esi", 70, 7.5))
  for _ in 0..2 { depot.add_lot() }
  desk_with(depot)
}

test "a refused cell stops the weights that follow it, until Esc" {
  (keys, reason) = each(
    (Text("55\r"), "D1 has only 50.00 kg to give."),
    ("1.234{down}", "Type a weight such as 62.5,"),
  )
  var desk = unfilled_desk()
  before = desk.state.sheet.value
  screen = desk.press("{keys}40\r30\rx")
  expect desk.state.sheet.value == before and desk.state.rows.selected() == :delivery(0)
  expect shows(screen, reason) and shows(screen, "Press Esc")

  expect not shows(desk.press(escape), "Press Esc")
  expect shows(desk.press("50\r40\r30\r"), "Taken in │ 120.00")
}

test "whatever a cell is refused for, no key but Esc changes the sheet, the cursor or the screen" {
  var desk = desk_with(two_stages())
  _ = desk.press("l{down}")
  events = desk.session.active_events().filter(event => event is not :key(:escape, _))
  before = desk.state.sheet.value

  // Too much, no weight, a lot that's closed, and a disk that's full.
  typed = each(Text("20.01"), "6o", "{left}{left}5", "5")
  if typed == "5" { Fs.free_bytes = 0 }
  screen = desk.press("{typed}{each("\r", "\t", down, left, page_up)}")
  Fs.free_bytes = 1_000_000
  cursor = (desk.state.rows.cursor, desk.state.columns.cursor)
  for event in events + [:key(:tab, :plain), :key(:function(5), :plain), :paste("5\r")] {
    desk.session.send_event(event)
    expect desk.frame().text() == screen and not desk.session.has_quit()
    expect (desk.state.rows.cursor, desk.state.columns.cursor) == cursor
    expect desk.state.sheet.value == before
  }
}

test "Tab in a cell acts as Right" {
  var desk = unfilled_desk()
  expect shows(desk.press("1\t2\r"), "D1 Ama 50.00 7.5% yes 47.00 │ 1.00 2.00")
}

test "a takes all that's left, and 0 or Delete clears a cell" {
  var desk = desk_with(two_stages())
  expect desk.press("{right}a").contains("D1 has nothing left.")
  expect shows(desk.press("{down}a"), "0.00 │ 80.00 20.00")
  expect shows(desk.press(each("0\r", delete)), "50.00 │ · ·")
}

test "an empty sheet says what to do first" {
  var desk = empty_desk()
  expect desk.press("5").contains("There's no delivery to work on.")
  expect desk.press("nAma\r62.5\r9\ry\r\r5").contains("Press l to begin one.")
}

test "Enter shows a lot's makeup, which scrolls, and Esc goes back" {
  var desk = desk_with(two_stages())
  desk.session.resize((80, 12))
  screen = desk.press("{right}\r")
  expect screen.contains("LOT L2") and not screen.contains("Total")
  expect shows(desk.press("{page_down}{page_down}"), "Total 138.500")
  expect shows(desk.press(escape), "Stage")
}

test "a delivery that's struck out gives nothing until it's brought back" {
  var desk = desk_with(two_stages())
  expect desk.press("{right}nama mensah\r10\r8\ry\r\r").contains("from ama mensah.")
  expect shows(desk.press("x"), "yes struck │")
  expect desk.press("5\r").contains("D4 has only 0.00 kg to give.")
  expect desk.press("{escape}").contains("Move with the arrows")
  expect desk.press("e").contains("Press x to bring it back.")
  expect desk.press("x5\r").contains("L2 takes 5.00 kg from D4.")
}

test "? explains the keys" {
  var desk = empty_desk()
  expect desk.press("?").contains("Each column is a lot.")
}

test "redrawing with Ctrl-L keeps the last message" {
  var desk = empty_desk()
  screen = desk.press("l{redraw}")
  expect screen.contains("L1 is ready to fill.") and shows(screen, "Stage │ empty")
}

test "in the last lot Tab records a cell and stays there, and Shift-Tab does nothing" {
  (key, row) = each(("\t", "48.00 │ 2.00"), (shift_tab, "38.00 │ 12.00"))
  var desk = empty_desk()
  expect shows(desk.press("nAma\r50\r7.5\ry\r\rl1{key}2\r"), "D1 Ama 50.00 7.5% yes {row}")
}

test "in the table, a key that does nothing leaves the last message showing" {
  var desk = desk_with(one_premium())
  _ = desk.press("f{pay}\r\r{escape}")
  screen = desk.press("l{each("", "x", "lu")}")
  listened_for = desk.session.active_events()
  for code in 0x20..0x7f {
    char = Char(u8(code))
    if not listened_for.has(:key(:char(char), :plain)) { expect desk.press("{char}") == screen }
  }

  // The cursor is at the top right, on a cell that's empty.
  for key in [Text("ɛ"), "\t", escape, undo, home, right, backspace] {
    expect desk.press(key) == screen
  }
}

test "a key that does something clears the last message" {
  var desk = desk_with(one_premium())
  _ = desk.press("f{pay}\r\r{escape}")
  expect not desk.press("l{each(down, left, "h", "5", "n", "f", "?")}").contains("ready to fill")
}

test "outside the table, any key clears the last message" {
  var desk = desk_with(one_premium())
  expect shows(desk.press("f{pay}\r\r"), "Ama is paid") and shows(desk.press(redraw), "Ama is paid")
  expect not shows(desk.press(each("k", left, escape)), "Ama is paid")
}

test "a message is shown even if the same key moves the cursor" {
  var desk = unfilled_desk()
  expect shows(desk.press("la"), "L3 takes 50.00 kg from D1.")
  expect desk.state.rows.selected() == :delivery(1)
}
