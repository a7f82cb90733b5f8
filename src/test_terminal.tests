// Types into the real main on a simulated machine, for tests that say `with scenarios`.
import extra/tui
import server/scenarios { HostProcess, becomes_true, start_command, wait }
import ./main as program

const end_of_frame = "\x1b[?2026l"

// Runs the scene on a machine that has this sample, and no layout file.
pub fn on_sample(sample: Str, scene: fn()) {
  scenarios.run(program.main, autostart: false, files: [("sample.txt", sample)], scene)
}

pub fn start_designer(layout_name: Str = "layout.txt") -> HostProcess {
  designer = start_command("{layout_name} sample.txt", has_terminal: true)
  press(designer, "", "Effort")
  designer
}

pub fn frame_of(designer: HostProcess) -> tui.Frame {
  var pane = tui.Pane.new(80, 24, 0)
  _ = pane.push(designer.terminal_output().bytes)
  pane.frame(0)
}

pub fn shows(designer: HostProcess, text: Str) -> Bool { frame_of(designer).text().contains(text) }

// The keys arrive together, with no pause between them.
pub fn press(designer: HostProcess, keys: Str, expected: Str) {
  designer.type_text(keys)
  expect becomes_true(5s, () => shows(designer, expected))
}

// Returns the text of each frame that the keys lead to, including those that don't stay up.
pub fn frames_after(designer: HostProcess, keys: Str) -> List<Text> {
  earlier = designer.terminal_output()
  designer.type_text(keys)
  wait(1s)

  var pane = tui.Pane.new(80, 24, 0), frames = List<Text>()
  _ = pane.push(earlier.bytes)
  for drawn in designer.terminal_output()[earlier.size..].split_text(end_of_frame) {
    if drawn.is_empty() { continue }
    _ = pane.push((drawn + end_of_frame).bytes)
    frames.push(pane.frame(0).text())
  }

  frames
}

// Returns what the program printed once it had left its screen.
pub fn printed(designer: HostProcess) -> Text {
  (_, after) = designer.terminal_output().cut_text("\x1b[?1049l")
  (after else "").replace("\r\n", "\n")
}
