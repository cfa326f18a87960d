// A sheet that's put back while the program is open.
import io
import system { FakeDisk }
import ./cabinet { folder_contents }
import ./desk { desk_with, pay, put_back, restarted, shows, write_out }
import ./folder
import ./samples { delivery, one_premium }
import ./sheet { Sheet }
import ./sheet_file

with Fs, Disk, FileInfo, FileControl = FakeDisk.new()

const refusal = "Quit and start again"

fn with_esi() -> Sheet {
  var depot = one_premium()
  depot.add_delivery(delivery("Esi", 70, 7.5))
  depot
}

test "a delivery, a payment and undo are refused until the program starts again" {
  var desk = desk_with(one_premium())
  _ = desk.press("l")
  put_back(with_esi())
  files = folder_contents()
  expect desk.press(each(Text("nYaw\r10\r7.5\ry\r\r"), "f{pay}\r\r", "u")).contains(refusal)
  expect folder_contents() == files

  desk = restarted()
  screen = desk.press("nYaw\r10\r7.5\ry\r\r")
  expect shows(screen, "D3 Esi 70.00") and shows(screen, "D4 Yaw 10.00")
}

test "an entry is refused if the only difference is Kojo for Kofi" {
  var desk = desk_with(one_premium())
  _ = desk.press(each("", "l"))
  io.save("./sheet.json", io.read_text("./sheet.json").replace("Kofi", "Kojo"))
  expect desk.press("l").contains(refusal) and folder.load(".").sheet.deliveries[1].farmer == "Kojo"
}

test "after an exact copy is put back, or the sheet is removed, an entry is saved with the rest" {
  var desk = desk_with(one_premium())
  _ = desk.press("l")
  bytes = io.read("./sheet.json")
  io.remove("./sheet.json")
  if each(false, true) { io.save("./sheet.json", bytes) }
  expect shows(desk.press("l"), "L3 is ready to fill.")
  expect folder.load(".").sheet == desk.state.sheet.value
}

test "wherever the disk fails, before a sheet is put back or after, that sheet isn't written over" {
  var desk = desk_with(one_premium())
  Fs.failing_calls = [each(0..80)]
  _ = desk.press("l")
  bytes = sheet_file.encode(with_esi()).bytes
  Fs.write_file("sheet.json", bytes)
  _ = desk.press("ll")
  expect Fs.files.get("sheet.json") == bytes
}

test "what a failed save leaves in the file isn't taken for a sheet that was put back" {
  // The line break is something that this run wouldn't write.
  io.save("./sheet.json", "{sheet_file.encode(one_premium())}\n")
  var desk = restarted()
  if each(false, true) {
    Fs.syncs_before_failure = each(0..4)
  } else {
    Fs.failing_calls = [each(0..40), each(0..40)]
  }

  _ = desk.press("ll")
  Fs.syncs_before_failure = none
  Fs.failing_calls = []
  expect desk.press("l").contains("is ready to fill.")
  expect folder.load(".").sheet == desk.state.sheet.value
}

test "with a folder in the sheet's place, nothing is recorded or written out" {
  var desk = desk_with(one_premium())
  io.remove("./sheet.json")
  io.make_folders("./sheet.json")
  expect desk.press("l").contains("Not recorded, as it can't be saved")
  expect desk.state.sheet.lots.size == 1
  expect desk.press("f{write_out}").contains("Not done, as the sheet can't be read")
  expect not io.list_names(".").any(name => name.starts_with("payday"))
}
