// keyboard LAYOUT SAMPLE
//
// Edits a Hebrew and English keyboard layout, and shows how well it types a sample of writing.
import cli
import io
import screen_io { ScreenIo }
import terminal
import extra/term_ui as ui
import ./app { App }
import ./layout { Layout }
import ./plain_table
import ./sample
import ./view

// Edits a Hebrew and English keyboard layout, and shows how well it types a sample of writing.
data Options {
  layout: cli.File,  // the layout's table, which starts as the standard one if it doesn't exist
  sample: cli.File,  // UTF-8 text, with a message on each line
}

Options is cli.Cli { layout as "LAYOUT", sample as "SAMPLE" }

// How long the program has to finish after a signal such as SIGTERM.
const time_to_stop = 5s

// Takes over the terminal, runs the view until it ends, and then puts the terminal back.
fn run_on_screen(edit state: view.State) -> ui.Ending {
  (ending, received) = terminal.full_screen(time_to_stop, screen => with ScreenIo = screen.io() {
    ui.run(edit state, (edit draft, edit provider) => with ui.View = edit provider {
      view.show(edit draft)
    })
  })

  // If a signal stopped the program, it exits by that signal once main has returned.
  if received is some(signal) { Signals.exit_with_signal(signal) }
  ending
}

fn load_layout(path: Path) -> Layout? {
  text = io.read_text(path) catch io.Error { reason: :missing, .. } { return none }
  plain_table.parse(text)
}

fn load(options: Options) -> App {
  layout = load_layout(options.layout.path()) else plain_table.standard()
  App(layout, sample.split_messages(io.read_text(options.sample.path())))
}

fn main() -> u8 {
  options = cli.read<Options>("keyboard") catch e { return cli.report(e) }
  app = load(options) catch e { return io.report(1, "keyboard: {e}") }
  var state = view.State(app)
  ending = run_on_screen(edit state) catch e {
    return io.report(1, "keyboard: can't use the terminal: {e}")
  }

  match ending {
    :quit => 0
    :interrupted => 130  // as a shell reports Ctrl-C
  }
}
