// Taking back a payment from the table, and the message that says so.
import io
import system { FakeDisk }
import ./app { App }
import ./desk { Desk, clear, escape, pay, shows, undo }
import ./folder
import ./samples { one_premium }

with Fs, Disk, FileInfo, FileControl = FakeDisk.new()

const question = "Take back P1, of GHS 500.00 to Ama?"

// Ama has just been paid, and the clerk is back in the table.
fn paid_desk() -> Desk {
  var desk = Desk { state: App.new(".", one_premium()) }
  _ = desk.press("f{pay}\r\r{escape}")
  desk
}

fn is_paid() -> Bool {
  folder.load(".").payments.size == 1 and io.exists("./P1-receipt.txt")
}

test "u asks before it takes back a payment, and F5 doesn't" {
  var desk = paid_desk()
  expect shows(desk.press(each("kusi\r", "u\r")), question) and is_paid()
  expect not shows(desk.press(each(Text(escape), "{clear}n\r", "{clear}y{escape}")), question)
  expect is_paid() and not desk.session.has_quit()

  expect shows(desk.press("uy\r"), "Undone: Ama is paid GHS 500.00.")
  expect folder.load(".") == one_premium() and io.exists("./canceled-P1-receipt.txt")
  expect shows(desk.press("s"), "Undone: Ama is paid GHS 500.00.")

  expect shows(desk.press("f{pay}\r\r{undo}"), "Undone: Ama is paid GHS 500.00.")
  expect folder.load(".") == one_premium()
}
