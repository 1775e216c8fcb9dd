// plain FILE
//
// Edits a text on the terminal until the user quits.
import cli
import io
import screen_io { ScreenIo }
import terminal
import extra/term_ui as ui
import ./app { App }
import ./document { Document }
import ./style
import ./view

// Edits the text in FILE.
data Options { file: cli.File }

Options is cli.Cli { file as "FILE" }

// How long the program has to finish after a signal such as SIGTERM.
const time_to_stop = 5s

// Takes over the terminal, runs the view until it ends, and then puts the terminal back.
fn run_on_screen(edit state: App) -> ui.Ending {
  // Without the mouse, the terminal's own selecting and copying still work.
  options = ui.Options { uses_mouse: false }
  (ending, received) = terminal.full_screen(time_to_stop, screen => with ScreenIo = screen.io() {
    ui.run(edit state, options, (edit draft, edit provider) => with ui.View = edit provider {
      view.show(edit draft)
    })
  })

  // If a signal stopped the program, it exits by that signal once main has returned.
  if received is some(signal) { Signals.exit_with_signal(signal) }
  ending
}

fn main() -> u8 {
  options = cli.read<Options>("plain") catch e { return cli.report(e) }
  text = io.read_text(options.file.path()) catch e { return io.report(1, "plain: {e}") }
  var state = App.new(Document.new(text, Frozen.of(style.built_in())))
  ending = run_on_screen(edit state) catch e {
    return io.report(1, "plain: can't use the terminal: {e}")
  }

  if ending is :quit { 0 } else { 1 }
}
