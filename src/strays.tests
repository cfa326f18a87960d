import io
import random
import system { FakeDisk }
import ./cabinet { folder_contents, paper }
import ./desk {
  Desk, cancel_payment, clear, desk_with, escape, listed, pay, put_back, restarted, shows,
}
import ./samples { one_premium }
import ./sheet { Sheet }
import ./typist { any_entry }

with Fs, Disk, FileInfo, FileControl = FakeDisk.new()

const older = "The sheet may be older than its papers"

// Makes these entries on the small sheet, and quits.
fn enter(keys: Str) {
  var desk = desk_with(one_premium())
  _ = desk.press(keys)
}

fn undispatched() -> Sheet {
  var depot = one_premium()
  depot.set_premium(0, 0)
  depot.cancel_dispatch(0)
  depot
}

fn is_asking(desk: Desk) -> Bool { desk.state.mode is :filling(_) }

// The papers that the question names, in its order.
fn named(screen: Str) -> List<Text> {
  screen.lines()
    .flat_map(line => line.split_text("│").map(part => Text(part.trim())))
    .filter(part => part.contains("'s "))
}

test "a start asks about a receipt until its payment is on the sheet again" {
  enter("f{pay}\r\r")
  put_back(one_premium())
  files = folder_contents()
  var desk = restarted()
  screen = desk.press(each("", "\r", "l\r"))
  expect shows(screen, older) and shows(screen, "1 paper") and named(screen) == ["P1's receipt"]
  expect not desk.session.has_quit()
  _ = desk.press(each(Text("{clear}n\rl"), escape))
  expect desk.session.has_quit() and folder_contents() == files

  desk = restarted()
  expect listed(desk.press("y\rf"))[0] == "Ama 100.00 500.00 0.00 500.00"
  expect folder_contents() == files

  desk = restarted()
  expect is_asking(desk)
  _ = desk.press("y\rf{pay}\r\r")
  desk = restarted()
  expect not is_asking(desk) and shows(desk.press("f{cancel_payment}\r"), "is canceled.")
  expect not is_asking(restarted())
}

test "receipts are named before notes, and no paper changes before yes" {
  enter("f{pay}\r\rkofi{pay}\r\r")
  is_missing = each(true, false)
  if is_missing { io.remove("./sheet.json") } else { put_back(undispatched()) }
  files = folder_contents()
  var desk = restarted()
  screen = desk.press("")
  expect shows(screen, if is_missing { "The sheet is missing" } else { older })
  expect shows(screen, "3 papers")
  expect named(screen) == ["P1's receipt", "P2's receipt", "L1's dispatch note"]
  _ = desk.press("n\r")
  expect folder_contents() == files

  desk = restarted()
  _ = desk.press("y\r")
  expect io.exists("./canceled-L1-dispatch-note.txt") == not is_missing
}

test "a new, empty folder asks nothing" { expect not is_asking(restarted()) }

test "papers are named by number, and no other file counts" {
  for stem in [
    "P10-receipt", "P9-receipt", "L10-dispatch-note", "L2-dispatch-note", "L11-dispatch-note",
  ] {
    io.save("./{stem}.txt", "")
  }

  for stem in [
    "canceled-2-P1-receipt", "L1-premium", "P01-receipt", "P0-receipt", "L1-receipt",
    "P1-receipt copy", "-", "Ɛ1-receipt",
  ] {
    io.save("./{stem}.txt", "")
  }

  var desk = restarted()
  screen = desk.press("")
  expect named(screen) == ["P9's receipt", "P10's receipt", "L2's dispatch note"]
  expect shows(screen, "5 papers") and shows(screen, "and 2 more")
}

test "a paper that's only written on or cut short is replaced with no question" {
  enter("f{pay}\r\r")
  name = each("P1-receipt.txt", "L1-dispatch-note.txt")
  whole = io.read_text("./{name}")
  edits = ["Seen\n{whole}Signed", whole.replace("\n", "\r\n")]
    + List.filled_by(130, size => Text(whole[..size]))
  edited = edits[each(0..edits.size)]
  io.save("./{name}", edited)
  expect not is_asking(restarted())
  expect io.read_text("./{name}") == whole and io.read_text("./canceled-{name}") == edited
}

test "yes is refused if the right sheet was put back during the question" {
  enter("")
  var desk = desk_with(undispatched())
  put_back(one_premium())
  files = folder_contents()
  expect shows(desk.press("y\r"), "Quit and start again,") and folder_contents() == files
}

// Each payment and dispatch, worked out from the sheet and not from any paper.
fn events(depot: Sheet, counts_canceled: Bool) -> Set<Text> {
  var found = Set<Text>()
  for at, made in depot.payments {
    if made.is_canceled and not counts_canceled { continue }
    found.add("P{at} {made.name_on_receipt()} {made.amount}")
  }

  for at, lot in depot.lots {
    if lot.dispatch() is some(sent) { found.add("L{at} {sent.buyer}") }
  }

  found
}

test "whichever earlier sheet is put back, a start counts just the payments and dispatches it lacks" {
  var rng = random.new(u64(each(0..20)))
  var desk = desk_with(one_premium()), backups: List<Sheet> = [Sheet.new(), undispatched()]
  for _ in 0..40 {
    _ = desk.press(any_entry(edit rng))
    desk.leave_accounts()
    backups.push(desk.state.sheet.value)
  }

  (standing, files) = (events(desk.state.sheet.value, counts_canceled: false), folder_contents())
  for backup in backups {
    put_back(backup)
    before = folder_contents()
    desk = restarted()
    lacking = standing.difference(events(backup, counts_canceled: true)).size
    expect is_asking(desk) == (lacking > 0)
    if lacking > 0 {
      expect shows(desk.press(""), lacking.with_noun("paper", "papers"))
      expect folder_contents() == before
    } else {
      // That start has filed its own papers.
      for name in io.list_names(".") { io.remove("./{name}") }
      for name, text in files { io.save("./{name}", text) }
    }
  }
}

test "a receipt whose amount was edited brings the question once, and is kept as canceled" {
  enter("f{pay}\r\r")
  first = paper("P1-receipt")
  edited = first.replace("GHS 500.00", "GHS 600.00")
  io.save("./P1-receipt.txt", edited)
  var desk = restarted()
  screen = desk.press("")
  expect shows(screen, older) and named(screen) == ["P1's receipt"]
  _ = desk.press("y\r")
  expect paper("P1-receipt") == first
  expect paper("canceled-P1-receipt") == edited and not is_asking(restarted())
}
