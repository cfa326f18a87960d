// No paper that was filed is ever lost.
import io
import system { FakeDisk }
import ./app { App }
import ./desk { Desk, clear, pay, rename, shows, undo }
import ./folder
import ./samples { one_premium }

with Fs, Disk, FileInfo, FileControl = FakeDisk.new()

fn sample_desk() -> Desk { Desk { state: App.new(".", one_premium()) } }

fn restarted() -> Desk { Desk { state: App.new(".", folder.load(".")) } }

fn paper(name: Str) -> Text { io.read_text("./{name}.txt") }

test "a paper that's canceled doesn't take the place of the one before" {
  var desk = sample_desk()
  _ = desk.press("p{clear}800\rf{rename} Mensah\r{pay}\r\r{undo}")
  desk = restarted()
  _ = desk.press("fkofi{pay}\r\r{undo}")

  expect shows(paper("canceled-L1-premium"), "GHS 1,000.00")
  expect shows(paper("canceled-2-L1-premium"), "Ama 92.500 50.00% 400.00")
  expect paper("canceled-P1-receipt").contains("Ama Mensah\nAmount      GHS 400.00")
  expect paper("canceled-2-P1-receipt").contains("Kofi\nAmount      GHS 400.00")

  names = io.list_names(".")
  expect restarted().state.mode is :browsing and io.list_names(".") == names
}

test "a canceled paper takes the lowest number that's free" {
  var desk = sample_desk()
  _ = desk.press("p{clear}900\rp{clear}800\rp{clear}700\r")
  taken_away = each("canceled-L1-premium", "canceled-2-L1-premium")
  io.remove("./{taken_away}.txt")
  _ = desk.press("p{clear}600\rp{clear}500\r")
  expect shows(paper(taken_away), "GHS 700.00")
  expect shows(paper("canceled-3-L1-premium"), "GHS 800.00")
  expect shows(paper("canceled-4-L1-premium"), "GHS 600.00")
}

test "a premium list that's only cut short is written over" {
  var desk = sample_desk()
  _ = desk.press("p{clear}800\r")
  (names, whole) = (io.list_names("."), paper("L1-premium"))
  io.save("./L1-premium.txt", whole[..each(0, 50)] + each("", "\x00\x00"))
  _ = restarted()
  expect io.list_names(".") == names and paper("L1-premium") == whole
}
