// Correcting a farmer's name from her line in the accounts.
import io
import system { FakeDisk }
import ./amounts { Weight }
import ./cabinet { paper }
import ./desk {
  Desk, clear, desk_with, down, end, escape, listed, pay, rename, restarted, right, shows, undo,
  write_out,
}
import ./folder
import ./samples { add_weighed_lot, delivery, partly_paid }
import ./sheet { Delivery, Name, Sheet }

with Fs, Disk, FileInfo, FileControl = FakeDisk.new()

fn sheet_of(brought: [(Name, Weight)]) -> Sheet {
  var depot = Sheet.new()
  for (farmer, weight) in brought { depot.add_delivery(delivery(farmer, weight, 7.5)) }
  depot
}

fn mistyped() -> Sheet {
  var depot = sheet_of([("Ama Mensa", 100), ("Kofi Boateng", 200), ("ama MENSA", 50)])
  depot.add_delivery(Delivery { ..delivery("Ama Mensa", 30, 7.5), is_struck_out: true })
  add_weighed_lot(edit depot, [(:delivery(0), 100), (:delivery(1), 200)], 300)
  depot
}

fn uncapitalized() -> Sheet { sheet_of([("abena ofori", 40), ("Kofi Boateng", 60)]) }

fn rename_to(name: Str) -> Text { "{rename}{clear}{name}\r" }

fn spellings(desk: Desk) -> List<Text> {
  desk.state.sheet.deliveries.map(brought => Text(brought.farmer))
}

fn at_cursor(desk: Desk) -> Text {
  desk.state.book?.selected()?.farmer else panic("the cursor is on a farmer")
}

fn canceled_papers() -> List<Text> {
  io.list_names(".").filter(name => name.starts_with("canceled"))
}

test "all of her deliveries take the name, even one that's struck out, also after a restart" {
  var desk = desk_with(mistyped())
  expect desk.press("f{rename}").words().list().join(" ").contains("Farmer Ama Mensa │")
  expect shows(desk.press("h\r"), "Ama Mensa is now Ama Mensah.")
  _ = desk.press(escape)
  for _ in 0..2 {
    expect spellings(desk) == ["Ama Mensah", "Kofi Boateng", "Ama Mensah", "Ama Mensah"]
    expect shows(desk.press(""), "D4 Ama Mensah 30.00 7.5% yes struck")
    expect desk.press("\r").count("D1 Ama Mensah") == 2
    expect listed(desk.press("qf"))
      == ["Ama Mensah 150.00 0.00 0.00 0.00", "Kofi Boateng 200.00 0.00 0.00 0.00"]
    desk = restarted()
  }
}

test "one undo puts back every spelling" {
  var desk = desk_with(mistyped())
  expect shows(desk.press("f{rename}h\r{undo}"), "Undone: Ama Mensa is now Ama Mensah.")
  expect spellings(desk) == ["Ama Mensa", "Kofi Boateng", "ama MENSA", "Ama Mensa"]
  expect folder.load(".").sheet == mistyped()
}

test "a later delivery under the old name is a new farmer's" {
  var desk = desk_with(mistyped())
  _ = desk.press("f{rename}h\r{escape}")
  expect desk.press("dSefwi\rTema\r\r\rp600\rnAma Mensa\r10\r7.5\ry\r\r")
    .contains("from Ama Mensa, who is new to this sheet.")
  expect listed(desk.press("f")) == [
    "Ama Mensa 10.00 0.00 0.00 0.00",
    "Ama Mensah 150.00 200.00 0.00 200.00",
    "Kofi Boateng 200.00 400.00 0.00 400.00",
  ]
}

test "a blank name is refused, capitals count, and the same name again leaves nothing to undo" {
  var desk = desk_with(uncapitalized())
  expect desk.press("f{rename_to(each("   ", "", "\u{a0}\u{200e}"))}")
    .contains("Type the farmer's name.")
  expect shows(desk.press("{clear}Abena Ofori\r"), "abena ofori is now Abena Ofori.")
  _ = desk.press("{rename}\r{undo}")
  expect spellings(desk) == ["abena ofori", "Kofi Boateng"]
}

test "Esc changes nothing, and nor does a name that can't be saved" {
  var desk = desk_with(mistyped())
  expect listed(desk.press("fama{rename}h{escape}")) == ["Ama Mensa 150.00 0.00 0.00 0.00"]
  Fs.free_bytes = 0
  expect desk.press("{rename}h\r").contains("Not recorded")
  expect desk.state.sheet.value == mistyped()
}

test "afterwards everyone is listed, with the cursor on her line" {
  var desk = desk_with(uncapitalized())
  screen = desk.press("f{rename_to("Abena Ofori")}abena{each("", "\r")}{rename_to("Yaa Ofori")}")
  expect listed(screen) == ["Kofi Boateng 60.00 0.00 0.00 0.00", "Yaa Ofori 40.00 0.00 0.00 0.00"]
  expect shows(screen, "Total for everyone 100.00") and at_cursor(desk) == "Yaa Ofori"
  expect desk.press("z{rename}").contains("There's no farmer to work on.")
}

test "her account and her premium lists follow her, and her notes and receipts stay as they are" {
  var desk = desk_with(partly_paid())
  fixed = ["L1-dispatch-note", "L2-dispatch-note", "P2-receipt"]
  filed = fixed.map(name => paper(name))
  _ = desk.press("fkofi{rename_to("Kofi Badu")}{rename_to("Akwasi Badu")}{escape}")
  for _ in 0..2 {
    expect listed(desk.press("f")) == [
      "Akwasi Badu 100.00 310.00 310.00 0.00",
      "Ama Mensah 450.00 1,190.00 1,000.00 190.00",
      "Esi 50.00 0.00 0.00 0.00",
    ]
    expect shows(desk.press("\r"), "L2 Takoradi port 22.200 60.00")
    expect shows(desk.press(end), "P2 2027-01-08 310.00")
    expect shows(paper("L2-premium"), "Akwasi Badu 22.200 12.00% 60.00")
    expect fixed.map(name => paper(name)) == filed
    expect canceled_papers() == [
      "canceled-2-L1-premium.txt", "canceled-2-L2-premium.txt", "canceled-L1-premium.txt",
      "canceled-L2-premium.txt",
    ]
    desk = restarted()
  }
}

test "a later receipt has the new name, and so has the note of a lot that's dispatched again" {
  var desk = desk_with(partly_paid())
  _ = desk.press("f{rename_to("Ama Badu")}{pay}\r\r{escape}")
  _ = desk.press("{right}p{clear}0\rcd\rTema\r\r\r")
  _ = restarted()
  expect shows(paper("P1-receipt"), "Ama Mensah") and shows(paper("P3-receipt"), "Ama Badu")
  expect shows(paper("L1-dispatch-note"), "D1 Ama Mensah")
  expect shows(paper("L2-dispatch-note"), "D1 Ama Badu")
}

test "undo closes an open statement, and leaves the cursor on the same farmer" {
  var desk = desk_with(partly_paid())
  expect listed(desk.press("fkofi{rename_to("Yaw")}yaw\r{undo}")).size == 3
  expect at_cursor(desk) == "Kofi Boateng"
  expect listed(desk.press("{rename_to("Badu")}{down}\r{undo}")).size == 3
  expect at_cursor(desk) == "Esi" and folder.load(".").sheet == partly_paid()
}

test "another's statement stays open at the undo of a name that was only on a payment" {
  var depot = partly_paid()
  depot.pay(samples.payment("Adwoa", 5, 5))
  var desk = desk_with(depot)
  screen = desk.press("f{rename_to("Abena")}kofi\r{undo}")
  expect shows(screen, "Undone: Adwoa is now Abena.") and shows(screen, "Farmer Kofi Boateng")
}

fn two_amas() -> Sheet {
  sheet_of([("Ama Mensah", 300), ("Kofi Boateng", 100), ("Ama Mensa", 100)])
}

test "two farmers are joined only after yes, and one undo parts them" {
  var desk = desk_with(two_amas())
  expect desk.press("f{rename_to("ama mensah")}").contains("Join Ama Mensa to Ama Mensah?")
  screen = desk.press(each("\r", "yaw\r"))
  expect screen.contains("Type y or n.") and screen.contains("Join Ama Mensa to Ama Mensah?")
  expect listed(desk.press("{clear}{each(Text("n\r"), "y{escape}")}")).size == 3
  expect desk.state.sheet.value == two_amas()

  expect listed(desk.press("{rename_to("ama mensah")}y\r"))
    == ["Ama Mensah 400.00 0.00 0.00 0.00", "Kofi Boateng 100.00 0.00 0.00 0.00"]
  expect spellings(desk) == ["Ama Mensah", "Kofi Boateng", "ama mensah"]
  statement = desk.press("\r")
  expect shows(statement, "D1 2027-01-08 300.00") and shows(statement, "D3 2027-01-08 100.00")
  expect listed(desk.press(undo)).size == 3 and folder.load(".").sheet == two_amas()
}

fn lines_to_sign(name: Str) -> List<Text> {
  paper(name)
    .lines()
    .filter_map(line => (try line.strip_suffix("____________")).words().list().join(" "))
}

test "a joined farmer signs once, whether the premium came before the join or after" {
  var depot = two_amas()
  add_weighed_lot(edit depot, [(:delivery(0), 300), (:delivery(1), 100), (:delivery(2), 100)], 500)
  var desk = desk_with(depot)
  var entries: List<Text> = ["f{rename_to("ama mensah")}y\r{escape}", "dSefwi\rTema\r\r\rp1000\r"]
  if each(false, true) { entries.reverse() }
  for keys in entries + ["f{write_out}"] { _ = desk.press(keys) }
  expect lines_to_sign("L1-premium")
    == ["Ama Mensah 370.000 80.00% 800.00", "Kofi Boateng 92.500 20.00% 200.00"]
  expect lines_to_sign("payday-2027-01-08") == ["Ama Mensah 800.00", "Kofi Boateng 200.00"]
}

test "the question is asked however the other's name is spaced, and whether or not she's in sight" {
  var desk = desk_with(two_amas())
  expect desk.press("fkofi{rename_to(each(" AMA   Mensah ", "Ama\u{a0}Men\u{200e}sah"))}")
    .contains("Join Kofi Boateng to Ama Mensah?")
}

test "a farmer with only a canceled payment is asked about, and a name that's struck out isn't" {
  var depot = partly_paid()
  depot.pay(samples.payment("Adwoa", 5, 5))
  depot.cancel_payment(2)
  var desk = desk_with(depot)
  expect shows(desk.press("fesi{rename_to("Yaw")}"), "Esi is now Yaw.")
  expect desk.press(rename_to("adwoa")).contains("Join Yaw to Adwoa?")
}

test "a farmer with only a payment can be joined to the one who has her deliveries now" {
  var depot = partly_paid()
  depot.pay(samples.payment("Adwoa", 90, 90))
  var desk = desk_with(depot)
  expect listed(desk.press("f{rename_to("AMA MENSAH")}y\r"))[0]
    == "Ama Mensah 450.00 1,190.00 1,090.00 100.00"
  expect listed(desk.press("\r{undo}"))[0] == "Adwoa 0.00 0.00 90.00 overpaid 90.00"
  expect canceled_papers().is_empty()
}

test "the clerk is told when a join takes an odd pesewa from a farmer who has had it" {
  var depot = sheet_of([("Kofi", 100), ("Ama Mensah", 100), ("Ama Mensa", 100)])
  add_weighed_lot(edit depot, [(:delivery(0), 100), (:delivery(1), 100), (:delivery(2), 100)], 300)
  var desk = desk_with(depot)
  screen = desk.press("dSefwi\rTema\r\r\rp100\rfkofi{pay}\r\r{clear}{rename}h\ry\r")
  expect listed(screen)
    == ["Ama Mensah 200.00 66.67 0.00 66.67", "Kofi 100.00 33.33 33.34 overpaid 0.01"]
  expect shows(screen, "1 farmer is overpaid, by GHS 0.01.")
}

test "parting two farmers is reported just if it leaves one more overpaid" {
  var desk = desk_with(partly_paid())
  _ = desk.press("p{clear}900\r")
  expect not desk.press("fkofi{rename_to("Kofi Badu")}").contains("overpaid, by")
  expect not desk.press("{rename_to("Ama Mensah")}y\r").contains("overpaid")
  expect shows(desk.press(undo), "1 farmer is overpaid, by GHS 25.00.")

  _ = desk.press(escape)
  screen = desk.press("p{clear}0\rfkofi{rename_to("Ama Mensah")}y\r{undo}")
  expect screen.contains("overpaid 810.00") and not screen.contains("overpaid, by")
}

test "a power cut just afterwards loses neither the name, nor her premium list, nor the earlier one" {
  var desk = desk_with(partly_paid())
  earlier = paper("L1-premium")
  _ = desk.press("fkofi{rename_to("Kofi Badu")}")
  later = paper("L1-premium")
  Disk.restart(each(0..100))
  expect spellings(restarted())[1] == "Kofi Badu"
  expect paper("L1-premium") == later and paper("canceled-L1-premium") == earlier
}

test "a premium list that can't be replaced is reported, and is replaced at the next start" {
  var desk = desk_with(partly_paid())
  Fs.denied = ["canceled-L1-premium.txt"]
  expect desk.press("fkofi{rename_to("Kofi Badu")}").contains("L1's papers are out of date")
  Fs.denied = []
  _ = restarted()
  expect shows(paper("L1-premium"), "Kofi Badu")
}

test "only her own premium lists are replaced, and undo brings back what they first said" {
  var depot = sheet_of([("Ama", 100), ("Kofi", 100)])
  for at in 0..2 {
    add_weighed_lot(edit depot, [(:delivery(at), 100)], 100)
    depot.dispatch(at, sheet.Dispatch { ..samples.to_tema(), premium: 500 })
  }

  var desk = desk_with(depot)
  (amas, kofis) = (paper("L1-premium"), paper("L2-premium"))
  _ = desk.press("f{rename_to("Ama Badu")}")
  expect canceled_papers() == ["canceled-L1-premium.txt"] and paper("L2-premium") == kofis
  _ = desk.press(undo)
  expect canceled_papers() == ["canceled-2-L1-premium.txt", "canceled-L1-premium.txt"]
  expect shows(paper("canceled-2-L1-premium"), "Ama Badu")
  expect paper("L1-premium") == amas and paper("L2-premium") == kofis
}
