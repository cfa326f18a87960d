// Undo in the table, and the question before it takes back a payment.
import io
import random
import system { FakeDisk }
import ./desk { Desk, cancel_payment, clear, desk_with, down, escape, pay, right, shows, undo }
import ./folder
import ./samples { one_premium, two_stages }

with Fs, Disk, FileInfo, FileControl = FakeDisk.new()

test "changes are undone one by one, in the file too, back to how the sheet was opened" {
  var desk = desk_with(two_stages())
  _ = desk.press("dSefwi\rTema\r\r\rl{down}5\r")
  expect desk.press("u").contains("Undone: L3 takes 5.00 kg from D2.")
  expect shows(desk.press("uu"), "Stage │ weighed filling")
  expect folder.load(".").sheet == two_stages() and not io.exists("./L1-dispatch-note.txt")
  expect desk.press("u").contains("There's nothing to undo.")
}

test "clearing a cell that's empty leaves nothing to undo" {
  var desk = desk_with(two_stages())
  _ = desk.press("{right}nEsi\r10\r8\ry\r\r0\r")
  expect desk.press("u").contains("Undone: D4 is 10.00 kg")
}

const question = "Take back P1, of GHS 500.00 to Ama?"

// Ama has just been paid, and the clerk is back in the table.
fn just_paid_desk() -> Desk {
  var desk = desk_with(one_premium())
  _ = desk.press("f{pay}\r\r{escape}")
  desk
}

fn is_paid() -> Bool {
  folder.load(".").sheet.payments.size == 1 and io.exists("./P1-receipt.txt")
}

test "u asks before it takes back a payment, and F5 doesn't" {
  var desk = just_paid_desk()
  expect shows(desk.press(each("kusi\r", "u\r")), question) and is_paid()
  expect not shows(desk.press(each(Text(escape), "{clear}n\r", "{clear}y{escape}")), question)
  expect is_paid() and not desk.session.has_quit()

  expect shows(desk.press("uy\r"), "Undone: Ama is paid GHS 500.00.")
  expect folder.load(".").sheet == one_premium() and io.exists("./canceled-P1-receipt.txt")
  expect shows(desk.press("s"), "Undone: Ama is paid GHS 500.00.")

  expect shows(desk.press("f{pay}\r\r{undo}"), "Undone: Ama is paid GHS 500.00.")
  expect folder.load(".").sheet == one_premium()
}

// The keys are chosen from all that the table listens for, so one that's added later is tried too.
test "nothing that's typed in the table takes back a payment, if none of it is a y" {
  var rng = random.new(u64(each(0..100)))
  var desk = just_paid_desk()
  paid = desk.state.sheet.payments
  events =
    desk.session.active_events().filter(event => event is not :key(:char('y' | 'Y' | 'q'), _))
  for _ in 0..40 {
    desk.session.send_event(events[rng.below(events.size)])
    _ = desk.press(if rng.below(2) == 0 { escape } else { "" })
    expect desk.state.sheet.payments == paid and is_paid()
  }
}

test "u asks nothing before it brings back a canceled payment" {
  var desk = just_paid_desk()
  _ = desk.press("f{cancel_payment}\r{escape}")
  expect not io.exists("./P1-receipt.txt")
  expect shows(desk.press("u"), "Undone: P1,") and desk.state.mode is :browsing and is_paid()
  expect shows(desk.press("u"), question)
}
