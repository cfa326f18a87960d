// Filling in the forms for a delivery, a weighing, a dispatch and a premium.
import io
import system { FakeDisk }
import ./cabinet { paper }
import ./desk { clear, desk_with, down, empty_desk, escape, home, right, shows }
import ./samples { delivery, passed_through, two_stages }

with Fs, Disk, FileInfo, FileControl = FakeDisk.new()

test "a delivery is recorded, dated today" {
  var desk = empty_desk()
  expect desk.press("n Ama   Mensah \r62.5\r9\ry\r\r")
    .contains("D1 is 62.50 kg from Ama Mensah, who is new")
  delivery = desk.state.sheet.deliveries[0]
  expect delivery.is_certified and "{delivery.date}" == "2027-01-08"
}

test "a form returns to the field that's wrong, and Esc records nothing" {
  var desk = empty_desk()
  expect desk.press("nAma\r62,5\r9\ry\r\r").contains("Type a weight such as 62.5")
  expect desk.session.focused_name() == "weight"
  expect not desk.press(escape).contains("New delivery") and desk.state.sheet.deliveries.is_empty()
}

test "certification has to be answered" {
  var desk = empty_desk()
  expect desk.press("nAma\r62.5\r9\r\r\r").contains("Type y or n.")
}

test "a date that doesn't exist leaves its form open" {
  var desk = empty_desk()
  screen = desk.press("nAma\r100\r7.5\ry\r{clear}2027-02-30\r")
  expect shows(screen, "New delivery") and shows(screen, "Type a date such as 2027-01-31.")
  expect desk.state.sheet.deliveries.is_empty()
  expect shows(desk.press("{clear}2027-02-28\r"), "D1 is 100.00 kg from Ama,")
  expect "{desk.state.sheet.deliveries[0].date}" == "2027-02-28"
}

test "withdrawing a delivery's certification reaches the lots that it's in" {
  var desk = desk_with(two_stages())
  expect shows(desk.press("{right}{down}{down}e\r\r\r{clear}y\r\r"), "Certified │ yes yes")
  expect shows(desk.press("{home}e\r\r\r{clear}n\r\r"), "Certified │ no no")
}

test "a lot's row can't be corrected or struck out" {
  var desk = desk_with(samples.one_premium())
  expect shows(desk.press("{down}{down}{each("e", "x")}"), "That row is a lot, not a delivery.")
  expect desk.state.mode is :browsing and desk.state.sheet.value == samples.one_premium()
}

test "a gain is called a gain, and the clerk is told if it costs the lot its certification" {
  var desk = desk_with(passed_through([]))
  expect desk.press("law1006\r7.5\r").lines().has("L1 has an unexplained gain of 6.00 kg.")
  expect desk.press("l{down}aw1010\r7.5\r").lines().has("L2 has an unexplained gain of 4.00 kg.")
  expect desk.press("w{clear}1010.01\r\r")
    .lines()
    .has("L2 has an unexplained gain of 4.01 kg, so it isn't certified.")
}

test "a lot that got wetter is said to have taken up water" {
  (weight, message) = each(
    ("100.54", "L1 took up 0.54 kg of water, and its unexplained loss is 0.00 kg."),
    ("100", "L1 took up 0.54 kg of water, and its unexplained loss is 0.54 kg."),
    ("100.80", "L1 has an unexplained gain of 0.26 kg."),
  )

  var desk = empty_desk()
  expect desk.press("nAma\r100\r7.5\ry\r\rlaw{weight}\r8\r").lines().has(message)
}

test "a weighing that's refused leaves its form open" {
  var desk = desk_with(two_stages())
  screen = desk.press("w{clear}99\r\r")
  expect screen.contains("Weigh L1") and screen.contains("L1 has already given 100.00 kg to lots.")
  expect desk.press("{escape}").contains("190.00")
  expect desk.press("lw").contains("L3 has nothing in it.")
}

test "a lot is dispatched, its note is beside its makeup, and the dispatch can be canceled" {
  var desk = desk_with(two_stages())
  expect desk.press("d").contains("This sends the 90.00 kg")
  expect shows(desk.press("Sefwi\rTema\r\r\r"), "Stage │ sent filling")
  expect desk.press("w").contains("L1 has been dispatched. Cancel that first.")
  expect shows(desk.press("\r{right}"), "To Tema")
  expect shows(desk.press("qc"), "Stage │ weighed filling")
  expect desk.press("{right}d").contains("L2 hasn't been weighed yet.")
}

test "a dispatch starts with the last one's depot, and needs a buyer of its own" {
  var desk = desk_with(two_stages())
  screen = desk.press("dSefwi\rTema\r\r\r{right}w148\r7.5\rd")
  expect shows(screen, "Dispatch L2") and shows(screen, "From (depot) Sefwi │")
  expect shows(screen, "To (buyer) │")
  refused = desk.press("\r\r\r\r")
  expect shows(refused, "Dispatch L2") and shows(refused, "Type who the lot is going to.")
  expect not io.exists("./L2-dispatch-note.txt")
}

test "a premium is recorded on a dispatched lot, and keeps the dispatch from being canceled" {
  var desk = desk_with(two_stages())
  expect desk.press("p").contains("L1 hasn't been dispatched yet.")
  expect desk.press("dSefwi\rTema\r\r\rp1.234\r").contains("Type an amount")
  expect shows(desk.press("{clear}178\r\r{right}{right}"), "Ama Mensah 50.511 60.67% 108.00")
  expect desk.press("qc").contains("L1 has a premium. Set that to 0 first.")
  expect desk.press("p{clear}0\rc").contains("The dispatch of L1 is canceled.")
}

const untraced = "Nothing in this lot can be traced to a farmer."

test "a lot with nothing traced to a farmer takes no premium" {
  var desk = desk_with(samples.all_gain())
  expect shows(desk.press("{right}p"), untraced) and desk.state.mode is :browsing
}

test "a premium that an edited file puts on such a lot is nobody's" {
  var depot = samples.all_gain()
  depot.set_premium(1, 100)
  var desk = desk_with(depot)
  list = paper("L2-premium")
  expect shows(list, untraced) and not list.contains("_")
  expect shows(desk.press("f"), "Total for everyone 0.01 0.00 0.00 0.00")
}
