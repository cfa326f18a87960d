import io
import system { FakeDisk }
import ./desk {
  Desk, cancel_payment, clear, escape, folder_contents, listed, pay, put_back, restarted, shows,
}
import ./samples { one_premium }
import ./sheet { Sheet }

with Fs, Disk, FileInfo, FileControl = FakeDisk.new()

const older = "The sheet may be older than its papers"

// Makes these entries on the small sheet, and quits.
fn enter(keys: Str) {
  put_back(one_premium())
  var desk = restarted()
  _ = desk.press(keys)
}

fn undispatched() -> Sheet {
  var depot = one_premium()
  depot.set_premium(0, 0)
  depot.cancel_dispatch(0)
  depot
}

fn is_asking(desk: Desk) -> Bool { desk.state.mode is :filling(_) }

// The papers that the question names, in its order.
fn named(screen: Str) -> List<Text> {
  screen.lines()
    .flat_map(line => line.split_text("│").map(part => Text(part.trim())))
    .filter(part => part.contains("'s "))
}

test "a start asks about a receipt until its payment is on the sheet again" {
  enter("f{pay}\r\r")
  put_back(one_premium())
  files = folder_contents()
  var desk = restarted()
  screen = desk.press(each("", "\r", "l\r"))
  expect shows(screen, older) and shows(screen, "1 paper") and named(screen) == ["P1's receipt"]
  expect not desk.session.has_quit()
  _ = desk.press(each(Text("{clear}n\rl"), escape))
  expect desk.session.has_quit() and folder_contents() == files

  desk = restarted()
  expect listed(desk.press("y\rf"))[0] == "Ama 100.00 500.00 0.00 500.00"
  expect folder_contents() == files

  desk = restarted()
  expect is_asking(desk)
  _ = desk.press("y\rf{pay}\r\r")
  desk = restarted()
  expect not is_asking(desk) and shows(desk.press("f{cancel_payment}\r"), "is canceled.")
  expect not is_asking(restarted())
}

test "receipts are named before notes, and no paper changes before yes" {
  enter("f{pay}\r\rkofi{pay}\r\r")
  is_missing = each(true, false)
  if is_missing { io.remove("./sheet.json") } else { put_back(undispatched()) }
  files = folder_contents()
  var desk = restarted()
  screen = desk.press("")
  expect shows(screen, if is_missing { "The sheet is missing" } else { older })
  expect shows(screen, "3 papers")
  expect named(screen) == ["P1's receipt", "P2's receipt", "L1's dispatch note"]
  _ = desk.press("n\r")
  expect folder_contents() == files

  desk = restarted()
  _ = desk.press("y\r")
  expect io.exists("./canceled-L1-dispatch-note.txt") == not is_missing
}

test "a new, empty folder asks nothing" { expect not is_asking(restarted()) }
