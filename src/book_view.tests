import io
import system { FakeDisk }
import ./amounts { Premium }
import ./cabinet { paper }
import ./desk {
  cancel_payment, clear, desk_with, down, empty_desk, end, escape, left, listed, open_help,
  page_down, pay, restarted, right, shows, undo, write_out,
}
import ./folder
import ./samples { delivery, partly_paid, two_premiums }
import ./sheet { Sheet }

with Fs, Disk, FileInfo, FileControl = FakeDisk.new()

fn receipt_names() -> List<Text> { io.list_names(".").filter(name => name.contains("receipt")) }

test "f lists each farmer once, in order of name, and Esc goes back" {
  var desk = desk_with(two_premiums())
  expect shows(desk.press(""), "f farmers")
  screen = desk.press("f")
  expect listed(screen) == [
    "Ama Mensah 450.00 1,190.00 0.00 1,190.00",
    "Esi 50.00 0.00 0.00 0.00",
    "Kofi Boateng 100.00 310.00 0.00 310.00",
  ]
  expect shows(screen, "Total for everyone 600.00 1,500.00 0.00 1,500.00")
  expect shows(desk.press(escape), "Stage")
}

test "any part of a name narrows the list, and the totals still cover everyone" {
  var desk = desk_with(two_premiums())
  screen = desk.press("f{each("MENS", "ama  m", " a M")}")
  expect listed(screen) == ["Ama Mensah 450.00 1,190.00 0.00 1,190.00"]
  expect shows(screen, "Total for everyone 600.00 1,500.00 0.00 1,500.00")
  expect listed(desk.press(clear)).size == 3
}

test "no letter of a name runs a command" {
  var desk = desk_with(two_premiums())
  expect listed(desk.press("lfquaxcl")) == ["No farmer to show."]
  expect desk.state.sheet.lots.size == 3
}

test "a name is spelled as on her first delivery that isn't struck out" {
  var desk = empty_desk()
  expect listed(desk.press("nESI\r9\r8\ry\r\rxnEsi\r5\r8\ry\r\rnesi\r2\r8\ry\r\rf"))
    == ["Esi 7.00 0.00 0.00 0.00"]
}

test "a long list scrolls, and keeps the ends of long names" {
  var depot = Sheet.new()
  for number in 100..140 {
    depot.add_delivery(delivery("{"Akosua ".repeat(12)}{number}", 50, 8))
  }

  var desk = desk_with(depot)
  expect shows(desk.press("f"), "Akosua 100 50.00")
  screen = desk.press(page_down.repeat(3))
  expect shows(screen, "Akosua 139 50.00") and not shows(screen, "Akosua 100")
}

test "the accounts are drawn at any size" {
  var desk = desk_with(two_premiums())
  desk.session.resize((each(1, 30, 200), each(1, 8, 60)))
  expect not desk.press("f{page_down}").is_blank()
}

test "an overpaid farmer's line says so, and her excess hides nobody's due" {
  var depot = partly_paid()
  depot.set_premium(1, 800)
  depot.set_premium(0, 600)
  var desk = desk_with(depot)
  screen = desk.press("f")
  expect listed(screen) == [
    "Ama Mensah 450.00 1,154.00 1,000.00 154.00",
    "Esi 50.00 0.00 0.00 0.00",
    "Kofi Boateng 100.00 246.00 310.00 overpaid 64.00",
  ]
  expect shows(screen.replace("\n", " "), "everyone 600.00 1,400.00 1,310.00 154.00 overpaid 64.00")
}

test "the largest premiums add up" {
  var depot = two_premiums()
  for lot in 0..2 { depot.set_premium(lot, Premium.units(Int.max_value())) }
  var desk = desk_with(depot)
  desk.session.resize((120, 24))
  expect shows(desk.press("f"), "184,467,440,737,095,516.14 0.00 184,467,440,737,095,516.14")
  expect desk.press(pay).contains("That's more than a receipt can hold.")
}

const first_receipt = """
  RECEIPT FOR PAYMENT P1

  Date        2027-01-08
  Paid to     Ama Mensah
  Amount      GHS 1,000.00
  Still owed  GHS 190.00

  Received by ______________________

  """

test "a payment starts as all she's owed, may be less, and gets a receipt" {
  var desk = desk_with(two_premiums())
  screen = desk.press("f{pay}")
  expect shows(screen, "Amount (GHS) 1190.00") and shows(screen, "Ama Mensah is owed GHS 1,190.00.")
  expect desk.press("{clear}1190.01\r\r")
    .contains("That's more than the GHS 1,190.00 that she's owed.")
  expect desk.press("\t{clear}0\r\r").contains("Type an amount above 0")
  expect desk.state.sheet.payments.is_empty()

  expect desk.press("{clear}1000\r\r")
    .contains("Ama Mensah is paid GHS 1,000.00. Print P1-receipt.txt.")
  expect paper("P1-receipt") == first_receipt
  expect desk.press("kofi{pay}\r\r")
    .contains("Kofi Boateng is paid GHS 310.00. Print P2-receipt.txt.")
  expect desk.press(pay).contains("Kofi Boateng isn't owed anything.")
  screen_after = desk.press("{clear}{down}{pay}")
  expect screen_after.contains("Esi isn't owed anything.")
  expect shows(screen_after, "Total for everyone 600.00 1,500.00 1,310.00 190.00")
  expect folder.load(".").sheet == partly_paid()
}

test "the payment is to the farmer on the cursor's line, however the list is narrowed" {
  var desk = desk_with(two_premiums())
  expect shows(desk.press("fi{down}{pay}"), "Kofi Boateng is owed")
  _ = desk.press(escape)
  expect desk.press("z{pay}").contains("There's no farmer to work on.")
}

test "a higher premium is owed, and changes no receipt, even after a restart" {
  var desk = desk_with(partly_paid())
  _ = desk.press("{right}p{clear}800\r")
  for _ in 0..2 {
    lines = listed(desk.press("f"))
    expect lines[0] == "Ama Mensah 450.00 1,454.00 1,000.00 454.00"
    expect lines[2] == "Kofi Boateng 100.00 346.00 310.00 36.00"
    expect paper("P1-receipt") == first_receipt
    desk = restarted()
  }

  expect receipt_names() == ["P1-receipt.txt", "P2-receipt.txt"]
}

test "a payment blocks no correction, and stays with the name it was made to" {
  var desk = desk_with(partly_paid())
  second_receipt = paper("P2-receipt")
  _ = desk.press("p{clear}0\rc{right}p{clear}0\rc{down}e{clear}Kofi Badu\r\r\r\r\r")
  expect listed(desk.press("fkofi"))
    == ["Kofi Badu 100.00 0.00 0.00 0.00", "Kofi Boateng 0.00 0.00 310.00 overpaid 310.00"]
  expect desk.press("{down}{pay}")
    .contains("Kofi Boateng is overpaid by GHS 310.00, and can't be paid.")
  expect paper("P1-receipt") == first_receipt
  expect paper("P2-receipt") == second_receipt
}

test "undo takes back a payment, and keeps its receipt as canceled" {
  var desk = desk_with(two_premiums())
  screen = desk.press("f{pay}{clear}1000\r\r{undo}")
  expect screen.contains("Undone: Ama Mensah is paid")
    and listed(screen)[0].ends_with(" 0.00 1,190.00")
  expect folder.load(".").sheet == two_premiums() and receipt_names() == ["canceled-P1-receipt.txt"]
}

test "a payment that can't be saved isn't made, and has no receipt" {
  var desk = desk_with(two_premiums())
  Fs.free_bytes = 0
  expect desk.press("f{pay}\r\r").contains("Not recorded")
  expect desk.state.sheet.payments.is_empty() and receipt_names().is_empty()
}

test "a receipt that can't be written is reported, and is written at the next start" {
  var desk = desk_with(two_premiums())
  io.make_folders("./P1-receipt.txt")
  expect desk.press("f{pay}{clear}1000\r\r").contains("P1's receipt is out of date")
  io.remove("./P1-receipt.txt")
  _ = restarted()
  expect paper("P1-receipt") == first_receipt
}

test "a receipt that undo can't mark as canceled is reported" {
  var desk = desk_with(two_premiums())
  Fs.denied = ["canceled-P1-receipt.txt"]
  expect desk.press("f{pay}\r\r{undo}").contains("P1's receipt has to be removed by hand")
}

test "a canceled payment counts for nothing and keeps its number, and undo brings it back" {
  var desk = desk_with(partly_paid())
  second_receipt = paper("P2-receipt")
  screen = desk.press("f{cancel_payment}\r")
  expect screen.contains("P1, of GHS 1,000.00 to Ama Mensah, is canceled.")
  expect listed(screen)[0] == "Ama Mensah 450.00 1,190.00 0.00 1,190.00"
  expect receipt_names() == ["P2-receipt.txt", "canceled-P1-receipt.txt"]
  expect paper("canceled-P1-receipt") == first_receipt

  expect listed(desk.press(undo))[0] == "Ama Mensah 450.00 1,190.00 1,000.00 190.00"
  expect paper("P1-receipt") == first_receipt

  expect desk.press("{cancel_payment}\r{pay}\r\r")
    .contains("is paid GHS 1,190.00. Print P3-receipt.txt.")
  _ = restarted()
  expect receipt_names()
    == ["P2-receipt.txt", "P3-receipt.txt", "canceled-2-P1-receipt.txt", "canceled-P1-receipt.txt"]
  expect paper("P2-receipt") == second_receipt
}

test "any of her payments can be canceled from her line, and nobody else's" {
  var desk = desk_with(partly_paid())
  expect shows(desk.press("f{pay}\r\r{cancel_payment}"), "Payment number P3")
  expect desk.press("{clear}{each("P2", "P4", "P0", "")}\r").contains("one of her payments")
  expect desk.press("{clear}{each("p1", "1")}\r").contains("P1, of GHS 1,000.00")
  expect desk.press("{cancel_payment}{clear}P1\r").contains("P1 is already canceled.")
  _ = desk.press(escape)
  expect desk.press("{down}{cancel_payment}").contains("Esi has no payment to cancel.")
  expect shows(paper("P3-receipt"), "Still owed GHS 0.00")
}

test "the clerk is told when a lower premium overpays a farmer, and later shares make it good" {
  var desk = desk_with(partly_paid())
  expect not desk.press("{right}p{clear}800\r").contains("overpaid")
  screen = desk.press("{left}p{clear}600\r")
  expect screen.contains("Print L1-premium.txt.")
  expect screen.lines().has("1 farmer is overpaid, by GHS 64.00.")

  expect not desk.press("{right}p{clear}1500\r").contains("overpaid")
  lines = listed(desk.press("f"))
  expect lines[0].ends_with(" 1,000.00 770.00") and lines[2].ends_with(" 310.00 20.00")
  expect desk.press(undo).lines().has("1 farmer is overpaid, by GHS 64.00.")
}

test "the clerk is told of all the overpaid, but only when someone's excess grows" {
  var desk = desk_with(partly_paid())
  expect desk.press("p{clear}0\r").lines().has("2 farmers are overpaid, by GHS 810.00 in all.")
  expect not desk.press("p100\r").contains("overpaid") and not desk.press("l").contains("overpaid")
}

test "a paper that can't be written doesn't hide that a farmer is overpaid" {
  var desk = desk_with(partly_paid())
  Fs.denied = ["canceled-L1-premium.txt"]
  screen = desk.press("p{clear}900\r")
  expect screen.contains("out of date") and screen.contains("1 farmer is overpaid, by GHS 25.00.")
}

test "Enter opens her statement, and Esc goes back to the list as it was" {
  var desk = desk_with(two_premiums())
  screen = desk.press("fi{down}\r")
  expect shows(screen, "Farmer Kofi Boateng") and shows(screen, "L1 Tema warehouse 69.375 250.00")
  expect shows(desk.press(end), "Owed 310.00")
  expect listed(desk.press(escape)).size == 2
  expect shows(desk.press("\r"), "Farmer Kofi Boateng")
}

test "her statement follows a payment, a cancellation and an undo" {
  var desk = desk_with(two_premiums())
  _ = desk.press("f\r{pay}{clear}1000\r\r")
  expect shows(desk.press(end), "Owed 190.00")
  screen = desk.press("{cancel_payment}\r")
  expect shows(screen, "P1 2027-01-08 1,000.00 canceled") and shows(screen, "Paid 0.00")
  expect shows(desk.press(undo), "Paid 1,000.00")
}

test "undoing another change closes her statement, and leaves the cursor on her" {
  var desk = desk_with(two_premiums())
  _ = desk.press("nAbena\r9\r8\ry\r\rf{down}{down}\r")
  expect listed(desk.press(undo)).size == 3
  expect shows(desk.press("\r"), "Farmer Esi")
}

test "the payday list has a line to sign for everyone who's owed, however the list is narrowed" {
  var desk = desk_with(two_premiums())
  expect desk.press("fMENS{write_out}").contains("Print payday-2027-01-08.txt.")
  expect paper("payday-2027-01-08") == """
    PAYDAY LIST FOR 2027-01-08

    Farmer                  GHS  Received
    Ama Mensah         1,190.00  ____________
    Kofi Boateng         310.00  ____________
    Total cash needed  1,500.00

    """
}

test "the payday list leaves out the overpaid, and their excess lessens no cash" {
  var desk = desk_with(partly_paid())
  _ = desk.press("{right}p{clear}800\r{left}p{clear}600\rf{write_out}")
  list = paper("payday-2027-01-08")
  expect shows(list, "Ama Mensah 154.00") and not list.contains("Kofi")
  expect shows(list, "Total cash needed 154.00")
}

test "a statement is written out as it stands" {
  var desk = desk_with(two_premiums())
  expect desk.press("f\r{pay}{clear}1000\r\r{write_out}")
    .contains("Print statement-Ama-Mensah.txt.")
  text = paper("statement-Ama-Mensah")
  expect text.starts_with("FARMER'S STATEMENT") and shows(text, "Lost (unexplained) 2.775")
  expect text.ends_with(" 190.00\n")
}

test "any name makes a statement's file in the depot's own folder" {
  (farmer, file) = each(
    (Text("../Ɛsi O'fori / 0412"), Text("statement-Ɛsi-O-fori-0412.txt")),
    ("Ama\x1b\x00:*?", "statement-Ama.txt"),
    ("{"ɛ".repeat(300)} 0977", "statement-{"ɛ".repeat(47)}-0977.txt"),
  )

  var depot = Sheet.new()
  depot.add_delivery(delivery(farmer, 50, 8))
  var desk = desk_with(depot)
  _ = desk.press("f\r{write_out}")
  expect io.list_names(".") == ["sheet.json", file]
}

test "a paper that can't be written out is reported" {
  var desk = desk_with(two_premiums())
  Fs.free_bytes = 0
  expect desk.press("f{each("", "\r")}{write_out}").contains("It can't be written")
}

test "each key is on the screen and in the help, at 80 by 24" {
  var desk = desk_with(two_premiums())
  expect shows(
    desk.press("f").replace("\n", " "),
    "f2 pay f3 cancel payment f4 payday list f5 undo f6 correct name f1 help escape back",
  )
  expect shows(
    desk.press("\r").replace("\n", " "),
    "f2 pay f3 cancel payment f4 write out f5 undo f6 correct name f1 help escape back",
  )
  help = desk.press("{open_help}{end}")
  for key in ["f", "Enter", "Ctrl-U", "F1", "F2", "F3", "F4", "F5", "F6", "Esc"] {
    expect shows(help, key)
  }

  expect shows(desk.press(escape), "Farmer Ama Mensah")
}
