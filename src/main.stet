// keyboard LAYOUT SAMPLE [KNOWN]
//
// Edits a Hebrew and English keyboard layout, and shows how well it types a sample of writing.
import cli
import io
import screen_io { ScreenIo }
import terminal
import extra/term_ui as ui
import extra/tui
import ./known_file
import ./layout { Layout }
import ./layout_file { LayoutFile }
import ./plain_table
import ./replay
import ./sample
import ./view

// Edits a Hebrew and English keyboard layout, and shows how well it types a sample of writing.
data Options {
  layout: cli.File,  // the layout's table, which starts as the known one if it doesn't exist
  sample: cli.File,  // UTF-8 text, with a message on each line
  known: cli.File?,  // the table of the layout that the team knows, if that isn't the standard one
}

Options is cli.Cli { layout as "LAYOUT", sample as "SAMPLE", known as "KNOWN" }

// How long the program has to finish after a signal such as SIGTERM. It notices one only when it
// has retyped the sample for each edit that's waiting, and a sample may be of any size.
const time_to_stop = forever

// `ui.run` draws only when it has dealt with every key that it has read, which is too late to say
// that one of them will take a while.
fn draw_now(take state: view.State) {
  var session = ui.Session.new(ScreenIo.size())
  var display = tui.Display.new(tui.Modes { palette: ScreenIo.palette() })
  frame = session.render((edit provider) => with ui.View = edit provider { view.show(edit state) })
  _ = ScreenIo.draw(display.draw(frame))
  ui.repaint()
}

// Takes over the terminal, runs the view until it ends, and then puts the terminal back. Once the
// view has run, its state is in `last_state`, even if the terminal can't be put back.
fn run_on_screen(inputs: Inputs, edit last_state: view.State?) -> ui.Ending {
  (ending, received) = terminal.full_screen(time_to_stop, screen => with ScreenIo = screen.io() {
    var state = inputs.first_state()
    options = ui.Options { uses_alt: view.uses_alt }
    outcome = ui.run(
      edit state,
      options,
      (edit draft, edit provider) => with ui.View = edit provider {
        view.show_and_plan(edit draft, busy => draw_now(busy))
      },
    )

    last_state = state
    outcome
  })

  // If a signal stopped the program, it exits by that signal once main has returned.
  if received is some(signal) { Signals.exit_with_signal(signal) }
  ending
}

data Inputs { file: LayoutFile, known: Layout, messages: List<Text> }

fn Inputs.first_state(self) -> view.State {
  claim result.app.replay.texts() == @messages

  view.State(@file, @known, @messages)
}

fn load(options: Options) -> Inputs {
  claim if succeeds {
    any io.read_text(path, _) returned text {
      path == options.sample.path() and sample.are_lines_of(result.messages, text)
    }
  }

  // This comes first, so that a mistake is reported with the file's name if it's also the layout's.
  known = match options.known {
    some(table) => known_file.load(table.path())
    none => plain_table.standard()
  }

  file = LayoutFile.open(options.layout.path(), known)
  Inputs { file, known, messages: sample.split_messages(io.read_text(options.sample.path())) }
}

fn print_unsaved_edits(edit last_state: view.State?) {
  edit state = last_state else return
  state.look_at_file_again()
  if not state.has_unsaved_edits() { return }
  Console.print(plain_table.format(state.app.replay.layout))
  Log.line("keyboard: the layout wasn't saved, so it's printed above")
}

pub fn main() -> u8 {
  // No timer kills the program after a signal, since it may yet have an unsaved layout to print.
  // A resize (:winch) never stops it.
  claim before Signals.catch(these, _, ms) { these.has(:winch) or ms >= forever.ms() }

  // Typing the sample takes a while, and until the terminal is taken over it edits what's pressed.
  claim before replay.Replay.new(_, _) { Terminal.set_input_mode called }

  options = cli.read<Options>("keyboard") catch e { return cli.report(e) }
  inputs = load(options) catch e { return io.report(1, "keyboard: {e}") }
  var state: view.State? = none
  ending = run_on_screen(inputs, edit state) catch e {
    print_unsaved_edits(edit state)
    return io.report(1, "keyboard: can't use the terminal: {e}")
  }

  if ending is :quit { return 0 }
  print_unsaved_edits(edit state)
  130  // as a shell reports Ctrl-C
}
