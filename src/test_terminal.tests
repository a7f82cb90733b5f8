// Types into the real main on a simulated machine, for tests that run inside `scenarios.run`.
import extra/tui
import server/scenarios { HostProcess, becomes_true, start_command }

pub fn start_designer(layout_name: Str = "layout.txt") -> HostProcess {
  designer = start_command("{layout_name} sample.txt", has_terminal: true)
  press(designer, "", "Effort")
  designer
}

pub fn frame_of(designer: HostProcess) -> tui.Frame {
  var pane = tui.Pane.new(80, 24, 0)
  _ = pane.push(designer.terminal_output().bytes)
  pane.frame(0)
}

pub fn shows(designer: HostProcess, text: Str) -> Bool { frame_of(designer).text().contains(text) }

// The keys arrive together, with no pause between them.
pub fn press(designer: HostProcess, keys: Str, expected: Str) {
  designer.type_text(keys)
  expect becomes_true(5s, () => shows(designer, expected))
}

// Returns what the program printed once it had left its screen.
pub fn printed(designer: HostProcess) -> Text {
  (_, after) = designer.terminal_output().cut_text("\x1b[?1049l")
  (after else "").replace("\r\n", "\n")
}
