// Types into the built program, PROGRAM, on a terminal of its own, and checks what it draws,
// saves and prints. Each scene sets up its own files, so they can run in any order.
import exec
import file_details
import io
import settings
import tasks
import unix
import extra/tui

const team_text: Str = embed "../example/team.txt"
const standard_table: Str = embed "../src/standard.txt"

const escape = "\x1b"
const down = "\x1b[B"
const delete = "\x1b[3~"
const ctrl_c = "\x03"

// About a megabyte. Each mixed line takes two switches, and the Hebrew lines take one between them
// all.
fn mixed_sample() -> Text {
  "\u{5db}\u{5df}, queue.push(café)\n".repeat(50_000) + "\u{5db}\u{5df}\n".repeat(50_000)
}

// The mixed lines are impossible on this layout.
fn table_with_alef_for_q() -> Text {
  single_spaced_lines(standard_table).replace("\nQ no q Q", "\nQ no alef Q")
}

fn single_spaced_lines(text: Str) -> Text {
  text.lines().map(line => line.words().list().join(" ")).join("\n")
}

// Without a table, there's no layout file.
fn set_up(sample: Str, table: Str? = none) {
  io.save("sample.txt", sample)
  io.remove("layout.txt")
  if table is some(text) { io.save("layout.txt", text) }
}

// One run of the program. `screen` is a terminal emulator that its output is played on.
type Designer { child: exec.Child, screen: tui.Pane }

fn Designer.start(has_known: Bool = false) -> Designer {
  program = settings.program("PROGRAM") else panic("PROGRAM isn't set")
  options = exec.Start {
    input: :terminal,
    output: :terminal,
    rows: 24,
    columns: 80,
    input_permit: exec.any_input(),
  }

  started = if has_known {
    exec.start("{program} layout.txt sample.txt layout.txt", options)
  } else {
    exec.start("{program} layout.txt sample.txt", options)
  }

  :started(child) = take started else panic("it didn't start")
  Designer { child, screen: tui.Pane.new(80, 24, 0) }
}

fn Designer.next_output(self, max_silence: Duration) -> List<u8>? {
  terminal = Exec.stream(@child, :input) else panic("it has no terminal")
  tasks.limit_waits(max_silence, () => terminal.next())
}

fn Designer.wait_for(edit self, text: Str, max_silence: Duration = 10s) {
  while not @screen.frame(0).text().contains(text) {
    output = @next_output(max_silence) catch _ { none }
    _ = @screen.push(output else panic("it didn't show {text}, but {@screen.frame(0).text()}"))
  }
}

fn Designer.type_text(self, keys: Str) {
  terminal = Exec.stream(@child, :input) else panic("it has no terminal")
  terminal.add(keys.bytes)
}

fn Designer.type_slowly(self, keys: [Str]) {
  for key in keys {
    _ = tasks.sleep(100ms)
    @type_text(key)
  }
}

fn Designer.press(edit self, keys: Str, expected: Str) {
  @type_text(keys)
  @wait_for(expected)
}

fn Designer.signal_after(self, delay: Duration, signal: unix.SignalKind) {
  _ = tasks.sleep(delay)
  if Exec.signal(@child, signal, false) is not :done { panic("it couldn't be signaled") }
}

// Returns the rest of the output, which has to be read since the program can't end while the
// terminal's buffer is full.
fn Designer.wait_for_end(self, expected: exec.StopResult) -> Text {
  var output = List<u8>()
  while @next_output(120s) is some(more) { output.append(more) }
  ending = exec.wait_for_end(@child)
  if ending != expected { panic("it ended with {ending}, and not {expected}") }
  single_spaced_lines(output.utf8_lossy())
}

fn Designer.quit_with(self, keys: Str, exit_code: u8 = 0) {
  @type_text(keys)
  _ = @wait_for_end(:exited(exit_code))
}

fn edit_and_save() {
  set_up(mixed_sample())
  var designer = Designer.start()
  designer.wait_for("Switches 100,001")
  designer.press("\r\u{5d0}\r", "Impossible: q")
  designer.press("s", "all saved")
  designer.quit_with("q")

  saved = single_spaced_lines(io.read_text("layout.txt"))
  if saved != table_with_alef_for_q() { panic("the edit wasn't saved") }
}

// The file that's being edited is also the known layout, which stays as it was at the start.
fn plan_and_save() {
  set_up(mixed_sample(), table_with_alef_for_q())
  var designer = Designer.start(has_known: true)
  designer.wait_for("Impossible: q")
  designer.press("5", "Nothing has changed.")
  designer.press("4a2\r", "unsaved edits")
  designer.press("s5", "all saved")
  designer.wait_for("2 cells changed, on 2 keys")
  designer.wait_for("in the 50,000 messages that both can type")
  designer.quit_with("q")
}

// The second run opens the file that the first one saved. The lock is gone by then, so there too
// one l locks English and not Hebrew.
fn lock_and_plan() {
  set_up(mixed_sample(), table_with_alef_for_q())
  for _ in 0..2 {
    var designer = Designer.start()
    designer.wait_for("Impossible: q")
    designer.press("4l", "English is locked.")
    designer.press("a440\r", "No swap of unpinned keys")
    designer.quit_with("sq")
  }
}

// Each p retypes the sample. The pause makes that as slow as a far larger sample would.
fn stop_while_busy() {
  set_up(mixed_sample())
  var designer = Designer.start()
  designer.wait_for("Switches 100,001")
  designer.press("{down}\r\u{5d0}\r", "W in en: alef")
  designer.type_text(down + "p".repeat(8))
  designer.signal_after(200ms, :term)
  designer.signal_after(200ms, :stop)
  designer.signal_after(7s, :cont)

  printed = designer.wait_for_end(:killed(15))
  if not printed.contains("W no alef W") { panic("the unsaved layout wasn't printed") }
}

fn stop_during_plan() {
  set_up(team_text.repeat(800))
  var designer = Designer.start()
  designer.wait_for("2,476,805")
  designer.press("4a12\r", "Making a plan…")
  designer.signal_after(0s, :term)

  printed = designer.wait_for_end(:killed(15))
  if not ["E no k", "O no j", "J no e", "K no o"].all(row => printed.contains("\n{row} ")) {
    panic("the planned layout wasn't printed")
  }

  if io.exists("layout.txt") { panic("a file was made") }
}

// Nobody writes to the pipe, so reading it would never end.
fn quit_with_pipe_for_file() {
  set_up(team_text)
  var designer = Designer.start()
  designer.wait_for("3,101")
  designer.press("{delete}s", "all saved")
  io.remove("layout.txt")
  file_details.make_pipe("layout.txt", 0o600)
  designer.press("q", "Save your edits before you quit?")
  designer.quit_with("d")
}

fn press_keys_during_plans() {
  set_up(team_text.repeat(800))
  var designer = Designer.start()
  designer.wait_for("2,476,805")
  designer.press("4a440\r", "Making a plan…")
  designer.type_slowly([escape, "u", "s"])
  designer.wait_for("all saved", max_silence: 60s)
  designer.wait_for("2,476,805 (+458,400)")
  if io.read_text("layout.txt") != standard_table { panic("the plan wasn't undone") }

  designer.type_slowly(["a12", "\r", "\r", "\r"])
  designer.wait_for("2,340,805")
  designer.press("5", "12 cells changed, on 4 keys")
  designer.quit_with("qd")
}

// Returns how long it took from the start until the screen showed what's expected.
fn time_start(delay: Duration, keys: Str, expected: Str) -> Duration {
  started_at = Clock.monotonic()
  var designer = Designer.start()
  _ = tasks.sleep(delay)
  designer.type_text(keys)
  designer.wait_for(expected, max_silence: 60s)
  time_taken = Clock.monotonic() - started_at
  designer.quit_with(ctrl_c, exit_code: 130)
  time_taken
}

// Nearly all of the start goes on typing the sample, so the keys come in the middle of that.
fn press_keys_during_start() {
  set_up(team_text.repeat(6500), standard_table)
  time_to_start = time_start(0s, "", "Effort")
  _ = time_start(time_to_start / 2, "\rz\r", "Q in en: z")
}

fn main() {
  edit_and_save()
  plan_and_save()
  lock_and_plan()
  stop_while_busy()
  stop_during_plan()
  quit_with_pipe_for_file()
  press_keys_during_plans()
  press_keys_during_start()
}
