// Taking back a payment from the table, and the message that says so.
import io
import random
import system { FakeDisk }
import ./desk {
  Desk, backspace, cancel_payment, clear, desk_with, down, escape, home, left, pay, right, shows,
  undo,
}
import ./folder
import ./samples { one_premium }

with Fs, Disk, FileInfo, FileControl = FakeDisk.new()

const question = "Take back P1, of GHS 500.00 to Ama?"

// Ama has just been paid, and the clerk is back in the table.
fn just_paid_desk() -> Desk {
  var desk = desk_with(one_premium())
  _ = desk.press("f{pay}\r\r{escape}")
  desk
}

fn is_paid() -> Bool {
  folder.load(".").sheet.payments.size == 1 and io.exists("./P1-receipt.txt")
}

test "u asks before it takes back a payment, and F5 doesn't" {
  var desk = just_paid_desk()
  expect shows(desk.press(each("kusi\r", "u\r")), question) and is_paid()
  expect not shows(desk.press(each(Text(escape), "{clear}n\r", "{clear}y{escape}")), question)
  expect is_paid() and not desk.session.has_quit()

  expect shows(desk.press("uy\r"), "Undone: Ama is paid GHS 500.00.")
  expect folder.load(".").sheet == one_premium() and io.exists("./canceled-P1-receipt.txt")
  expect shows(desk.press("s"), "Undone: Ama is paid GHS 500.00.")

  expect shows(desk.press("f{pay}\r\r{undo}"), "Undone: Ama is paid GHS 500.00.")
  expect folder.load(".").sheet == one_premium()
}

// The keys are chosen from all that the table listens for, so one that's added later is tried too.
test "nothing that's typed in the table takes back a payment, if none of it is a y" {
  var rng = random.new(u64(each(0..100)))
  var desk = just_paid_desk()
  paid = desk.state.sheet.payments
  events =
    desk.session.active_events().filter(event => event is not :key(:char('y' | 'Y' | 'q'), _))
  for _ in 0..40 {
    desk.session.send_event(events[rng.below(events.size)])
    _ = desk.press(if rng.below(2) == 0 { escape } else { "" })
    expect desk.state.sheet.payments == paid and is_paid()
  }
}

test "in the table, a key that does nothing leaves the last message showing" {
  var desk = just_paid_desk()
  screen = desk.press("l{each("", "x", "lu")}")
  listened_for = desk.session.active_events()
  for code in 0x20..0x7f {
    char = Char(u8(code))
    if not listened_for.has(:key(:char(char), :plain)) { expect desk.press("{char}") == screen }
  }

  // The cursor is at the top right, on a cell that's empty.
  for key in [Text("ɛ"), "\t", escape, undo, home, right, backspace] {
    expect desk.press(key) == screen
  }
}

test "a key that does something clears the last message" {
  var desk = just_paid_desk()
  expect not desk.press("l{each(down, left, "h", "5", "n", "f", "?")}").contains("ready to fill")
}

test "u asks nothing before it brings back a canceled payment" {
  var desk = just_paid_desk()
  _ = desk.press("f{cancel_payment}\r{escape}")
  expect not io.exists("./P1-receipt.txt")
  expect shows(desk.press("u"), "Undone: P1,") and desk.state.mode is :browsing and is_paid()
  expect shows(desk.press("u"), question)
}
