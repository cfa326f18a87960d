import system { FakeDisk }
import ./amounts { Premium }
import ./app { App }
import ./desk { Desk, clear, escape, page_down, shows }
import ./samples { delivery, partly_paid, two_premiums }
import ./sheet { Sheet }

with Fs, Disk, FileInfo, FileControl = FakeDisk.new()

fn sample_desk() -> Desk { Desk { state: App.new(".", two_premiums()) } }

// The lines between the headings and the totals, with single spaces.
fn listed(screen: Str) -> List<Text> {
  lines = screen.lines().map(line => line.words().list().join(" "))
  end = lines.find_where(line => line.starts_with("─")) else panic("the list ends in a rule")
  lines[3..end].filter(line => not line.is_empty())
}

test "f lists each farmer once, in order of name, and Esc goes back" {
  var desk = sample_desk()
  expect shows(desk.press(""), "f farmers")
  screen = desk.press("f")
  expect listed(screen) == [
    "Ama Mensah 450.00 1,190.00 0.00 1,190.00",
    "Esi 50.00 0.00 0.00 0.00",
    "Kofi Boateng 100.00 310.00 0.00 310.00",
  ]
  expect shows(screen, "Total for everyone 600.00 1,500.00 0.00 1,500.00")
  expect shows(desk.press(escape), "Stage")
}

test "any part of a name narrows the list, and the totals still cover everyone" {
  var desk = sample_desk()
  screen = desk.press("f{each("MENS", "ama  m", " a M")}")
  expect listed(screen) == ["Ama Mensah 450.00 1,190.00 0.00 1,190.00"]
  expect shows(screen, "Total for everyone 600.00 1,500.00 0.00 1,500.00")
  expect listed(desk.press(clear)).size == 3
}

test "no letter of a name runs a command" {
  var desk = sample_desk()
  expect listed(desk.press("lfquaxcl")) == ["No farmer to show."]
  expect desk.state.sheet.lots.size == 3
}

test "a name is spelled as on her first delivery that isn't struck out" {
  var desk = Desk { state: App.new(".", Sheet.new()) }
  expect listed(desk.press("nESI\r9\r8\ry\r\rxnEsi\r5\r8\ry\r\rnesi\r2\r8\ry\r\rf"))
    == ["Esi 7.00 0.00 0.00 0.00"]
}

test "a long list scrolls, and keeps the ends of long names" {
  var depot = Sheet.new()
  for number in 100..140 {
    depot.add_delivery(delivery("{"Akosua ".repeat(12)}{number}", 50, 8))
  }

  var desk = Desk { state: App.new(".", depot) }
  expect shows(desk.press("f"), "Akosua 100 50.00")
  screen = desk.press(page_down.repeat(3))
  expect shows(screen, "Akosua 139 50.00") and not shows(screen, "Akosua 100")
}

test "the accounts are drawn at any size" {
  var desk = sample_desk()
  desk.session.resize((each(1, 30, 200), each(1, 8, 60)))
  expect not desk.press("f{page_down}").is_blank()
}

test "an overpaid farmer's line says so, and her excess hides nobody's due" {
  var depot = partly_paid()
  depot.set_premium(1, 800)
  depot.set_premium(0, 600)
  var desk = Desk { state: App.new(".", depot) }
  screen = desk.press("f")
  expect listed(screen) == [
    "Ama Mensah 450.00 1,154.00 1,000.00 154.00",
    "Esi 50.00 0.00 0.00 0.00",
    "Kofi Boateng 100.00 246.00 310.00 overpaid 64.00",
  ]
  expect shows(screen.replace("\n", " "), "everyone 600.00 1,400.00 1,310.00 154.00 overpaid 64.00")
}

test "the largest premiums add up" {
  var depot = two_premiums()
  for lot in 0..2 { depot.set_premium(lot, Premium.units(Int.max_value())) }
  var desk = Desk { state: App.new(".", depot) }
  desk.session.resize((120, 24))
  expect shows(desk.press("f"), "184,467,440,737,095,516.14 0.00 184,467,440,737,095,516.14")
}
