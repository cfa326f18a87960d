// These tests run the real main on a simulated machine.
import extra/tui
import server/scenarios {
  HostProcess, becomes_true, read_file, run_command, start_command, write_file,
}
import ./desk { escape, interrupt, pay, shows }

const record_ama = "nAma\r62.5\r9\ry\r\r"

fn screen(clerk: HostProcess) -> Text {
  var pane = tui.Pane.new(80, 24, 0)
  _ = pane.push(clerk.terminal_output().bytes)
  pane.frame(0).text()
}

// Types the keys, and waits for the screen to show the text.
fn press(clerk: HostProcess, keys: Str, expected: Str) {
  clerk.type_text(keys)
  expect becomes_true(5s, () => screen(clerk).contains(expected))
}

fn start(arguments: Str = "") -> HostProcess {
  clerk = start_command(arguments, has_terminal: true)
  press(clerk, "", "Cocoa lot blending sheet")
  clerk
}

test "what the sheet shows is still there after a kill" with scenarios {
  scenarios.run(main, autostart: false, () => {
    first = start("season")
    press(first, "{record_ama}l40\r", "L1 takes 40.00 kg from D1.")
    first.signal(:kill)
    _ = first.wait_for_exit(1s)

    second = start("season")
    press(second, "", "22.50")
    second.type_text("q")
    expect second.wait_for_exit(1s) == 0 and read_file("season/sheet.json") is not none
  })
}

test "a second copy is kept out, so it can't give the same cocoa away again" with scenarios {
  scenarios.run(main, autostart: false, () => {
    first = start()
    second = start_command("", has_terminal: true)
    press(first, record_ama, "D1 is 62.50 kg")
    expect second.wait_for_exit(1s) == 1 and screen(second).contains("open in another window")
  })
}

// The built program saved this, and it has every part of the format.
const saved_sheet: [u8] = embed "golden/sheet.json"

test "a sheet that was saved earlier opens, and its papers are filed" with scenarios {
  scenarios.run(main, autostart: false, () => {
    write_file("depot/sheet.json", saved_sheet)
    press(start(), "\r", "Combined into L2")
    expect read_file("depot/L1-premium.txt") is some(list)
      and list.contains("Ɛsi Ofori  83.250  100.00%  178.50")
  })
}

// The program filed these when it listed every trace, and allowed 1% of gain at each stage.
const older_folder = embed "golden/older/"

test "an older paper that's now worded differently is replaced once, and kept as canceled"
    with scenarios {
  new_words = Map<Text, Text>.of_pairs([
    ("L3-dispatch-note.txt", "Traces of 2 deliveries"),
    ("L3-premium.txt", "2 farmers with nothing due"),
    ("L5-dispatch-note.txt", "Not certified: L5 weighed out with more"),
  ])

  scenarios.run(main, autostart: false, () => {
    for (name, bytes) in older_folder { write_file("depot/{name}", bytes) }
    for _ in 0..2 {
      clerk = start()
      clerk.type_text("q")
      expect clerk.wait_for_exit(1s) == 0
      for (name, bytes) in older_folder {
        (standing, canceled) = (read_file("depot/{name}"), read_file("depot/canceled-{name}"))
        if new_words.get(name) is some(words) {
          expect standing is some(text) and text.contains(words) and canceled == bytes.utf8_lossy()
        } else {
          expect standing == bytes.utf8_lossy() and canceled is none
        }
      }
    }
  })
}

test "no or Esc at the question about a missing sheet quits, and writes none" with scenarios {
  scenarios.run(main, autostart: false, () => {
    write_file("depot/P1-receipt.txt", "RECEIPT")
    clerk = start()
    press(clerk, "", "The sheet is missing")
    clerk.type_text(each("n\r", escape))
    expect clerk.wait_for_exit(1s) == 0
    expect read_file("depot/sheet.json") is none and read_file("depot/P1-receipt.txt") == "RECEIPT"
  })
}

test "a damaged sheet is left as it is" with scenarios {
  scenarios.run(main, autostart: false, () => {
    write_file("depot/sheet.json", `{"deliveries":[`)
    result = run_command("")
    expect result.exit_code == 1 and result.stderr.contains("sheet.json is damaged")
    expect read_file("depot/sheet.json") == `{"deliveries":[`
  })
}

test "Ctrl-C isn't a success" with scenarios {
  scenarios.run(main, autostart: false, () => {
    clerk = start()
    clerk.type_text(interrupt)
    expect clerk.wait_for_exit(1s) == 130
  })
}

test "Ctrl-C quits from a refused cell" with scenarios {
  scenarios.run(main, autostart: false, () => {
    clerk = start()
    press(clerk, "{record_ama}l70\r", "Press Esc")
    clerk.type_text(interrupt)
    expect clerk.wait_for_exit(1s) == 130
  })
}

test "the terminal is put back after q or SIGTERM" with scenarios {
  scenarios.run(main, autostart: false, () => {
    clerk = start()
    if each(true, false) { clerk.type_text("q") } else { clerk.signal(:term) }
    expect clerk.wait_for_exit(6s) is not none and clerk.terminal_output().contains("\x1b[?1049l")
  })
}

test "it says so if there's no terminal" with scenarios {
  scenarios.run(main, autostart: false, () => {
    result = run_command("")
    expect result.exit_code == 1 and result.stderr.contains("can't use the terminal")
  })
}

test "after a crash or a failing disk, a payment has a receipt just if it's on the sheet"
    with scenarios {
  scenarios.run(main, autostart: false, () => {
    write_file("depot/sheet.json", saved_sheet)
    var was_shown = false
    simulate(() => {
      first = start_command("", has_terminal: true)
      first.type_text("f{pay}\r\r")
      was_shown = becomes_true(10s, () => screen(first).contains("is paid GHS 178.50"))
      first.signal(:kill)
      _ = first.wait_for_exit(10s)
    })

    second = start()
    press(second, "f", "Total for everyone")
    is_paid = shows(screen(second), "178.50 178.50 0.00")
    expect is_paid or not was_shown
    expect is_paid == (read_file("depot/P1-receipt.txt") is not none)
  })
}

test "a crash or a failing disk at any moment leaves a sheet that can be opened" with scenarios {
  scenarios.run(main, autostart: false, () => {
    first = start()
    press(first, "{record_ama}law60\r7\r", "is unexplained")
    first.type_text("q")
    expect first.wait_for_exit(1s) == 0

    var was_shown = false
    simulate(() => {
      second = start_command("", has_terminal: true)
      second.type_text("dSefwi\rTema\r\r\r")
      was_shown = becomes_true(10s, () => screen(second).contains("is dispatched to Tema"))
      second.signal(:kill)
      _ = second.wait_for_exit(10s)
    })

    third = start()
    press(third, "", "Ama")
    is_sent = screen(third).contains("sent")
    expect is_sent or not was_shown
    expect is_sent == (read_file("depot/L1-dispatch-note.txt") is not none)
  })
}
