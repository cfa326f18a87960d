// Runs the view with no terminal, in a Session.
import io
import extra/term_ui as ui
import extra/tui
import ./app { App }
import ./samples { today }
import ./sheet { Sheet }
import ./sheet_file
import ./view

// What a terminal sends for each key.
pub const up = "\x1b[A"
pub const down = "\x1b[B"
pub const left = "\x1b[D"
pub const right = "\x1b[C"
pub const home = "\x1b[H"
pub const end = "\x1b[F"
pub const page_up = "\x1b[5~"
pub const page_down = "\x1b[6~"
pub const shift_tab = "\x1b[Z"
pub const backspace = "\x7f"
pub const delete = "\x1b[3~"
pub const escape = "\x1b"
pub const interrupt = "\x03"         // Ctrl-C
pub const redraw = "\x0c"            // Ctrl-L
pub const clear = "\x15"             // Ctrl-U empties a field.
pub const open_help = "\x1bOP"       // F1
pub const pay = "\x1bOQ"             // F2
pub const cancel_payment = "\x1bOR"  // F3
pub const write_out = "\x1bOS"       // F4
pub const undo = "\x1b[15~"          // F5
pub const rename = "\x1b[17~"        // F6

pub data Desk { state: App, session: ui.Session = ui.Session.new((80, 24)) }

// Starts the program on what's in the folder.
pub fn restarted(path: Path = ".") -> Desk { Desk { state: App.open(path) } }

// Starts the program on a folder that has this sheet.
pub fn desk_with(depot: Sheet, path: Path = ".") -> Desk {
  put_back(depot, path)
  restarted(path)
}

// Starts the program on a new folder, which has no sheet yet.
pub fn empty_desk() -> Desk { restarted() }

// Copies a sheet into the folder, as the clerk might from a backup.
pub fn put_back(depot: Sheet, path: Path = ".") {
  io.save("{path}/sheet.json", sheet_file.encode(depot))
}

// Types the keys, and returns the text on the screen.
pub fn Desk.press(edit self, keys: Str) -> Text {
  @session.send_keys(keys)
  @frame().text()
}

// Goes back to the table, if the accounts are open.
pub fn Desk.leave_accounts(edit self) {
  while @state.book is not none { _ = @press(escape) }
}

pub fn Desk.frame(edit self) -> tui.Frame {
  @session.render((edit provider) => with ui.View = edit provider {
    view.show(edit @state, today())
  })
}

// Says whether a line of the screen has these words in a row, however they're spaced.
pub fn shows(screen: Str, words: Str) -> Bool {
  screen.lines().any(line => " {line.words().list().join(" ")} ".contains(" {words} "))
}

// The lines between the accounts' headings and the totals, with single spaces.
pub fn listed(screen: Str) -> List<Text> {
  lines = screen.lines().map(line => line.words().list().join(" "))
  rule = lines.find_where(line => line.starts_with("─")) else panic("the list ends in a rule")
  lines[3..rule].filter(line => not line.is_empty())
}
