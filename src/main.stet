// cocoa [FOLDER]
//
// Shows a depot's blending sheet on the terminal until the clerk quits.
import cli
import io
import screen_io { ScreenIo }
import system
import terminal
import time
import extra/term_ui as ui
import ./app { App }
import ./filing
import ./folder
import ./sheet_file
import ./view

// Blends cocoa deliveries into lots. The records are kept in FOLDER, or in ./depot if it's left
// out.
data Options { folder: cli.File? }

Options is cli.Cli { folder as "FOLDER" }

// Nothing else changes a file, so there's no way around the claims on saving and filing.
claim never uses files except [
  files.read,
  io.sync_all,
  folder.lock,
  folder.save,
  filing.file_paper,
  filing.write_out,
]

// How long the program has to finish after a signal such as SIGTERM.
const time_to_stop = 5s

// Takes over the terminal, runs the view until it ends, and then puts the terminal back.
fn run_on_screen(edit app: App) -> ui.Ending {
  // With the mouse off, the terminal can select text as usual.
  options = ui.Options { uses_mouse: false }
  (ending, received) = terminal.full_screen(time_to_stop, screen => with ScreenIo = screen.io() {
    ui.run(edit app, options, (edit draft, edit provider) => with ui.View = edit provider {
      view.show(edit draft, time.date(Clock.now()))  // Ghana keeps UTC all year.
    })
  })

  // If a signal stopped the program, it exits by that signal once main has returned.
  if received is some(signal) { Signals.exit_with_signal(signal) }
  ending
}

fn main() -> u8 {
  options = cli.read<Options>("cocoa") catch e { return cli.report(e) }
  path: Path = options.folder?.path() else "depot"
  _lock = folder.lock(path) catch e {
    if e.reason is :busy {
      return io.report(1, "cocoa: that sheet is open in another window")
    }

    return io.report(1, "cocoa: can't open the folder: {e}")
  }

  var app = App.open(path) catch e {
    return match e {
      io.Error(error) => io.report(1, "cocoa: can't read the sheet: {error}")
      sheet_file.Damaged(damage) =>
        io.report(1, "cocoa: sheet.json is damaged: {system.unquoted_line(damage.reason)}")
    }
  }

  ending = run_on_screen(edit app) catch e {
    return io.report(1, "cocoa: can't use the terminal: {e}")
  }

  match ending {
    :quit => 0
    :interrupted => 130  // as a shell reports Ctrl-C
  }
}
