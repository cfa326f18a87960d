// Saving the sheet, on a disk that fails or in a folder where another has been put back.
import io
import system { FakeDisk }
import ./cabinet { folder_contents }
import ./certification
import ./desk { desk_with, down, empty_desk, pay, put_back, restarted, shows, write_out }
import ./folder
import ./reports
import ./samples { delivery, one_premium, two_stages }
import ./sheet { Sheet }
import ./sheet_file
import ./typist { any_keys }

with Fs, Disk, FileInfo, FileControl = FakeDisk.new()

test "a change that can't be saved isn't made, and can be tried again" {
  var desk = empty_desk()
  Fs.free_bytes = 0
  expect desk.press("nAma\r62.5\r9\ry\r\r").contains("Not recorded")
  expect desk.state.sheet.deliveries.is_empty()

  Fs.free_bytes = 1_000_000
  expect desk.press("\r").contains("D1 is 62.50 kg")
  expect folder.load(".").sheet == desk.state.sheet.value
}

test "a delivery that's called not recorded isn't there at the next start" {
  var desk = empty_desk()
  Fs.syncs_before_failure = 1  // The new file takes the old one's place, and then the disk fails.
  screen = desk.press("nAma\r62.5\r9\ry\r\r")
  expect folder.load(".").sheet.deliveries.is_empty() or not screen.contains("Not recorded")
}

test "wherever the disk fails, the file has the sheet that's shown, or the clerk is warned" {
  var desk = desk_with(two_stages())
  _ = desk.press("l{down}")
  fails_for_good = each(false, true)
  if fails_for_good {
    Fs.syncs_before_failure = each(0..4)
  } else {
    Fs.failing_calls = [each(0..40)]
  }

  screen = desk.press(each("nEsi\r10\r8\ry\r\r", "5\r", "u"))
  Fs.failing_calls = []
  expect folder.load(".").sheet == desk.state.sheet.value
    or (fails_for_good and screen.contains("may or may not"))
}

fn reports_of(depot: Sheet) -> List<reports.Page> {
  depot.lot_positions().flat_map(lot => reports.pages(depot, certification.judge(depot), lot))
}

test "whatever is typed, the sheet on the screen is the one in the file" (choices: List<u8>) {
  var desk = desk_with(two_stages())
  for choice in choices.first_items(60) { _ = desk.press(any_keys[choice % any_keys.size]) }
  expect reports_of(folder.load(".").sheet) == reports_of(desk.state.sheet.value)
  expect folder.load(".").sheet.payments == desk.state.sheet.payments
}

const refusal = "Quit and start again"

fn with_esi() -> Sheet {
  var depot = one_premium()
  depot.add_delivery(delivery("Esi", 70, 7.5))
  depot
}

test "a delivery, a payment and undo are refused until the program starts again" {
  var desk = desk_with(one_premium())
  _ = desk.press("l")
  put_back(with_esi())
  files = folder_contents()
  expect desk.press(each(Text("nYaw\r10\r7.5\ry\r\r"), "f{pay}\r\r", "u")).contains(refusal)
  expect folder_contents() == files

  desk = restarted()
  screen = desk.press("nYaw\r10\r7.5\ry\r\r")
  expect shows(screen, "D3 Esi 70.00") and shows(screen, "D4 Yaw 10.00")
}

test "an entry is refused if the only difference is Kojo for Kofi" {
  var desk = desk_with(one_premium())
  _ = desk.press(each("", "l"))
  io.save("./sheet.json", io.read_text("./sheet.json").replace("Kofi", "Kojo"))
  expect desk.press("l").contains(refusal) and folder.load(".").sheet.deliveries[1].farmer == "Kojo"
}

test "after an exact copy is put back, or the sheet is removed, an entry is saved with the rest" {
  var desk = desk_with(one_premium())
  _ = desk.press("l")
  bytes = io.read("./sheet.json")
  io.remove("./sheet.json")
  if each(false, true) { io.save("./sheet.json", bytes) }
  expect shows(desk.press("l"), "L3 is ready to fill.")
  expect folder.load(".").sheet == desk.state.sheet.value
}

test "wherever the disk fails, before a sheet is put back or after, that sheet isn't written over" {
  var desk = desk_with(one_premium())
  Fs.failing_calls = [each(0..80)]
  _ = desk.press("l")
  bytes = sheet_file.encode(with_esi()).bytes
  Fs.write_file("sheet.json", bytes)
  _ = desk.press("ll")
  expect Fs.files.get("sheet.json") == bytes
}

test "what a failed save leaves in the file isn't taken for a sheet that was put back" {
  // The line break is something that this run wouldn't write.
  io.save("./sheet.json", "{sheet_file.encode(one_premium())}\n")
  var desk = restarted()
  if each(false, true) {
    Fs.syncs_before_failure = each(0..4)
  } else {
    Fs.failing_calls = [each(0..40), each(0..40)]
  }

  _ = desk.press("ll")
  Fs.syncs_before_failure = none
  Fs.failing_calls = []
  expect desk.press("l").contains("is ready to fill.")
  expect folder.load(".").sheet == desk.state.sheet.value
}

test "with a folder in the sheet's place, nothing is recorded or written out" {
  var desk = desk_with(one_premium())
  io.remove("./sheet.json")
  io.make_folders("./sheet.json")
  expect desk.press("l").contains("Not recorded, as it can't be saved")
  expect desk.state.sheet.lots.size == 1
  expect desk.press("f{write_out}").contains("Not done, as the sheet can't be read")
  expect not io.list_names(".").any(name => name.starts_with("payday"))
}

test "whatever is typed, a sheet that was put back and its papers are left alone" (
  before: List<u8>,
  after: List<u8>,
  was_missing: Bool,
) {
  if not was_missing { put_back(two_stages()) }
  var desk = restarted()
  for choice in before.first_items(30) { _ = desk.press(any_keys[choice % any_keys.size]) }
  put_back(samples.partly_paid())
  files = folder_contents()
  for choice in after.first_items(30) { _ = desk.press(any_keys[choice % any_keys.size]) }
  expect folder_contents() == files
}
