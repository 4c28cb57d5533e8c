// loft FOLDER
//
// Opens the sail in FOLDER on the terminal, until the sailmaker quits.
import cli
import io
import screen_io { ScreenIo }
import terminal
import extra/term_ui as ui
import ./folder { Folder }
import ./ledger
import ./view
import ./window { Window }

// Rule 6: Files are changed only through a folder that's held open, since its name may pass to
// another sail.
claim never uses files except [
  files.read,
  io.make_folders,
  io.Folder.open_to_edit,
  io.Folder.lock,
  io.Folder.save,
  io.Folder.rename_new,
  io.Folder.remove,
]

// Draws a sail and lays out its cloth panels. The sail and its panel list are saved in FOLDER.
data Options { folder: cli.File }

Options is cli.Cli { folder as "FOLDER" }

// How long the program has to finish after a signal such as SIGTERM.
const time_to_stop = 5s

// Takes over the terminal, runs the view until it ends, and then puts the terminal back.
fn run_on_screen(edit window: Window, folder: Folder) -> ui.Ending {
  options = ui.Options { uses_mouse: false, uses_alt: false }
  (ending, received) = terminal.full_screen(time_to_stop, screen => with ScreenIo = screen.io() {
    ui.run(edit window, options, (edit next, edit provider) => with ui.View = edit provider {
      view.show(edit next, folder)
    })
  })

  // If a signal stopped the program, it exits by that signal once main has returned.
  if received is some(signal) { Signals.exit_with_signal(signal) }
  ending
}

fn finish(edit window: Window, folder: Folder, ending: ui.Ending) -> u8 {
  window.close(folder, ending) catch e {
    if ending is :quit { return io.report(1, "loft: can't remove the draft: {e}") }

    Console.print(ledger.to_json(window.app.plan.design))
    return io.report(1, "loft: can't keep your changes, so the design is printed above: {e}")
  }

  if ending is :quit { 0 } else { 130 }  // as a shell reports Ctrl-C
}

fn main() -> u8 {
  options = cli.read<Options>("loft") catch e { return cli.report(e) }
  path = options.folder.path()
  io.make_folders(path) catch e { return io.report(1, "loft: {e}") }
  folder = Folder.open(path) catch e { return io.report(1, "loft: {e}") }

  // Two copies of the program would save over each other's work.
  _lock = folder.lock() catch e {
    if e.reason is :busy { return io.report(1, "loft: that sail is already open") }
    return io.report(1, "loft: {e}")
  }

  var window = Window.open(folder) catch e { return io.report(1, "loft: {e.message}") }
  ending = run_on_screen(edit window, folder) catch e {
    return io.report(1, "loft: can't use the terminal: {e}")
  }

  finish(edit window, folder, ending)
}
