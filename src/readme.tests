// The example in README.md, typed as it's given there.
import system { FakeDisk }
import ./cabinet { folder_contents }
import ./desk { empty_desk, escape, home, listed, pay, shows }

with Fs, Disk, FileInfo, FileControl = FakeDisk.new()

const page: Str = embed "../README.md"

test "the example goes from a delivery to a paid farmer, and shows the table that it makes" {
  var desk = empty_desk()
  _ = desk.press("nAma Mensah\r120\r10\ry\r\rnKofi Boateng\r80\r12.5\ry\r\r")
  _ = desk.press("l{home}120\r80\r")
  drawn = desk.press("w190\r7.5\r").lines().filter(line => line.contains("│") or line.contains("─"))
  expect page.contains("```\n{drawn.join("\n")}\n```")

  _ = desk.press("dSefwi depot\rTema warehouse\rGT 4821-26\r\rp1000\r")
  expect listed(desk.press("f"))
    == ["Ama Mensah 120.00 606.74 0.00 606.74", "Kofi Boateng 80.00 393.26 0.00 393.26"]
  expect shows(desk.press("{pay}\r\r"), "Ama Mensah is paid GHS 606.74. Print P1-receipt.txt.")
  _ = desk.press(escape)
  _ = desk.press("q")
  expect desk.session.has_quit()
  expect folder_contents().keys()
    == ["L1-dispatch-note.txt", "L1-premium.txt", "P1-receipt.txt", "sheet.json"]
}
