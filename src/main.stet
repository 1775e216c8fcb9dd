// plain [--style STYLE] FILE
//
// Edits a text on the terminal until the user quits.
import cli
import io
import screen_io { ScreenIo }
import system
import terminal
import extra/term_ui as ui
import ./app { App }
import ./storage
import ./style { Style }
import ./view

// Edits the guidance in FILE, and marks long sentences, jargon and likely passives.
data Options {
  file: cli.File,
  style: cli.File?,  // the house style to use, in place of the built-in one
}

Options is cli.Cli { file as "FILE", style as "-s --style STYLE" }

type Failure { message: LogLine }

// How long the program has to finish after a signal such as SIGTERM.
const time_to_stop = 5s

// Takes over the terminal, runs the view until it ends, and then puts the terminal back.
fn run_on_screen(edit state: App) -> ui.Ending {
  // Without the mouse, the terminal's own selecting and copying still work.
  options = ui.Options { uses_mouse: false }
  (ending, received) = terminal.full_screen(time_to_stop, screen => with ScreenIo = screen.io() {
    ui.run(edit state, options, (edit draft, edit provider) => with ui.View = edit provider {
      view.show(edit draft)
    })
  })

  // If a signal stopped the program, it exits by that signal once main has returned.
  if received is some(signal) { Signals.exit_with_signal(signal) }
  ending
}

fn load_style(file: cli.File?) -> Style {
  named = file else return style.built_in()
  text = io.read_text(named.path()) catch e {
    fail Failure { message: "can't read the house style: {e}" }
  }

  style.parse(text) catch bad {
    fail Failure {
      message: "{named}, line {bad.number}: {system.unquoted_line(bad.problem.message)}",
    }
  }
}

fn load(options: Options) -> App {
  file = options.file
  house = Frozen.of(load_style(options.style))
  (store, draft) = {
    // Otherwise a mistyped folder would only be noticed at the first save.
    if not io.exists("{file.setting().parent_folder()}") { fail io.error(file.path(), :missing) }
    storage.open(file.path(), house)
  } catch e {
    message: LogLine = match e {
      io.Error(problem) => "can't open {problem}"
      storage.Damaged(:not_utf8) => "{file} isn't UTF-8 text"
      storage.Damaged(:review(detail)) =>
        "the .review.json file beside {file} is damaged: {system.unquoted_line(detail)}"
    }

    fail Failure { message }
  }

  App.new(store, draft)
}

fn main() -> u8 {
  options = cli.read<Options>("plain") catch e { return cli.report(e) }
  var state = load(options) catch failure { return io.report(1, "plain: {failure.message}") }
  ending = run_on_screen(edit state) catch e {
    return io.report(1, "plain: can't use the terminal: {e}")
  }

  if ending is :quit { 0 } else { 1 }
}
