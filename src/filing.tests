// Papers follow the sheet, and none that was filed is ever lost.
import io
import random
import system { FakeDisk }
import ./cabinet { all_papers, paper }
import ./desk { clear, desk_with, pay, rename, restarted, shows, undo }
import ./samples { one_premium, two_stages }
import ./typist { any_entry }

with Fs, Disk, FileInfo, FileControl = FakeDisk.new()

test "papers are filed for printing, and marked when they no longer stand" {
  var desk = desk_with(two_stages())
  _ = desk.press("dSefwi\rTema\r\r\rp178\r")
  expect shows(paper("L1-dispatch-note"), "Net weight 90.00 kg")
  expect shows(paper("L1-premium"), "Kofi Boateng 32.739 39.33% 70.00")

  _ = desk.press("p{clear}0\rc")
  expect io.list_names(".")
    == ["canceled-L1-dispatch-note.txt", "canceled-L1-premium.txt", "sheet.json"]
}

test "a premium list is kept as canceled when another amount replaces it" {
  var desk = desk_with(two_stages())
  _ = desk.press("dSefwi\rTema\r\r\rp178\rp{clear}200\r")
  expect shows(paper("L1-premium"), "GHS 200.00")
  expect shows(paper("canceled-L1-premium"), "GHS 178.00")
}

test "a new lot doesn't inherit the note of one that's no longer on the sheet" {
  io.save("./L3-dispatch-note.txt", "Status Certified")
  var desk = desk_with(two_stages())
  _ = desk.press("y\rl")
  expect io.list_names(".") == ["canceled-L3-dispatch-note.txt", "sheet.json"]
}

test "a paper that can't be written is reported, and is written at the next start" {
  var desk = desk_with(two_stages())
  io.make_folders("./L1-dispatch-note.txt")
  screen = desk.press("dSefwi\rTema\r\r\r")
  expect screen.contains("L1's papers are out of date") and shows(screen, "Stage │ sent filling")

  io.remove("./L1-dispatch-note.txt")
  _ = restarted()
  expect shows(paper("L1-dispatch-note"), "To Tema")
}

test "a paper that's canceled doesn't take the place of the one before" {
  var desk = desk_with(one_premium())
  _ = desk.press("p{clear}800\rf{rename} Mensah\r{pay}\r\r{undo}")
  desk = restarted()
  _ = desk.press("fkofi{pay}\r\r{undo}")

  expect shows(paper("canceled-L1-premium"), "GHS 1,000.00")
  expect shows(paper("canceled-2-L1-premium"), "Ama 92.500 50.00% 400.00")
  expect paper("canceled-P1-receipt").contains("Ama Mensah\nAmount      GHS 400.00")
  expect paper("canceled-2-P1-receipt").contains("Kofi\nAmount      GHS 400.00")

  names = io.list_names(".")
  expect restarted().state.mode is :browsing and io.list_names(".") == names
}

test "a canceled paper takes the lowest number that's free" {
  var desk = desk_with(one_premium())
  _ = desk.press("p{clear}900\rp{clear}800\rp{clear}700\r")
  taken_away = each("canceled-L1-premium", "canceled-2-L1-premium")
  io.remove("./{taken_away}.txt")
  _ = desk.press("p{clear}600\rp{clear}500\r")
  expect shows(paper(taken_away), "GHS 700.00")
  expect shows(paper("canceled-3-L1-premium"), "GHS 800.00")
  expect shows(paper("canceled-4-L1-premium"), "GHS 600.00")
}

test "a premium list that's only cut short is written over" {
  var desk = desk_with(one_premium())
  _ = desk.press("p{clear}800\r")
  (names, whole) = (io.list_names("."), paper("L1-premium"))
  io.save("./L1-premium.txt", whole[..each(0, 50)] + each("", "\x00\x00"))
  _ = restarted()
  expect io.list_names(".") == names and paper("L1-premium") == whole
}

test "a power cut after two changes of name doesn't lose the list from between them" {
  var desk = desk_with(one_premium())
  _ = desk.press("f{rename} Mensa\r")
  between = paper("L1-premium")
  _ = desk.press("{rename}h\r")
  Disk.restart(each(0..50))
  _ = restarted()
  expect paper("canceled-2-L1-premium") == between
}

test "every paper that was ever filed is still there, whatever the entries and power cuts" {
  var rng = random.new(u64(each(0..20)))
  var desk = desk_with(one_premium())
  var filed = Set.of(all_papers().values())
  for _ in 0..60 {
    if rng.below(6) == 0 {
      Disk.restart(rng.below(1000))
      desk = restarted()
    } else {
      _ = desk.press(any_entry(edit rng))
      desk.leave_accounts()
    }

    now = Set.of(all_papers().values())
    expect filed.difference(now).is_empty()
    filed = now
  }
}
