// plain [--style STYLE] FILE
//
// Edits a text on the terminal until the user quits.
import cli
import io
import printf
import screen_io { ScreenIo }
import system
import terminal
import extra/term_ui as ui
import ./app { App }
import ./storage
import ./style { Style }
import ./view

// Edits the guidance in FILE, and marks long sentences, jargon and likely passives.
data Options {
  file: cli.File,
  style: cli.File?,  // the house style to use, in place of the built-in one
}

Options is cli.Cli { file as "FILE", style as "-s --style STYLE" }

type Failure { message: LogLine }

// How long the program has to finish after a signal such as SIGTERM.
const time_to_stop = 5s

// Takes over the terminal, runs the view until it ends, and then puts the terminal back.
fn run_on_screen(edit state: App) -> ui.Ending {
  // Without the mouse, the terminal's own selecting and copying still work.
  options = ui.Options { uses_mouse: false }
  (ending, received) = terminal.full_screen(time_to_stop, screen => with ScreenIo = screen.io() {
    ui.run(edit state, options, (edit draft, edit provider) => with ui.View = edit provider {
      view.show(edit draft)
    })
  })

  // If a signal stopped the program, it exits by that signal once main has returned.
  if received is some(signal) { Signals.exit_with_signal(signal) }
  ending
}

fn load_style(file: cli.File?) -> Style {
  named = file else return style.built_in()
  text = io.read_text(named.path()) catch e {
    fail Failure { message: "can't read the house style: {e}" }
  }

  style.parse(text) catch bad {
    fail Failure {
      message: "{named}, line {bad.number}: {system.unquoted_line(bad.problem.message)}",
    }
  }
}

fn load(options: Options) -> App {
  file = options.file
  house = Frozen.of(load_style(options.style))
  {
    // Otherwise a mistyped folder would only be noticed at the first save.
    if not io.exists("{file.setting().parent_folder()}") { fail io.error(file.path(), :missing) }
    (store, draft) = storage.open(file.path(), house)
    var state = App.new(store, draft)
    rescued = state.store.rescued_copies().map(path => path.display())
    if not rescued.is_empty() {
      state.notice = "An interrupted session left its unsaved work in {rescued.join(", ")}"
    }

    state
  } catch e {
    message: LogLine = match e {
      io.Error(problem) => "can't open {problem}"
      storage.Damaged(:not_utf8) => "{file} isn't UTF-8 text"
      storage.Damaged(:review(detail)) =>
        "the .review.json file beside {file} is damaged: {system.unquoted_line(detail)}"
    }

    fail Failure { message }
  }
}

fn rescue(state: App) {
  path = state.store.rescue(state.pad.draft) catch e {
    for line in state.pad.draft.text.lines() { Console.print(printf.replace_control_chars(line)) }
    return Log.line("plain: can't save your work, so it's printed above: {e}")
  }

  Log.line("plain: your unsaved work is in {path.display()}")
}

fn main() -> u8 {
  options = cli.read<Options>("plain") catch e { return cli.report(e) }
  var state = load(options) catch failure { return io.report(1, "plain: {failure.message}") }
  ending: ui.Ending = run_on_screen(edit state) catch e {
    Log.line("plain: can't use the terminal: {e}")
    :interrupted
  }

  if ending is :quit { return 0 }
  if state.has_unsaved() { rescue(state) }
  1
}
