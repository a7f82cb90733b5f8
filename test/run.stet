// Types into the built program, PROGRAM, on a terminal of its own, and checks what it draws,
// saves and prints. Each sample is about a megabyte, or more.
import exec
import io
import net
import settings
import tasks
import unix
import extra/tui

const team_text: Str = embed "../example/team.txt"
const standard_table: Str = embed "../src/standard.txt"

// Plays the program's output on `screen`, which is a terminal emulator, until that shows `text`.
fn wait_for(terminal: net.Conn, edit screen: tui.Pane, text: Str, max_silence: Duration = 10s) {
  while not screen.frame(0).text().contains(text) {
    output = tasks.limit_waits(max_silence, () => terminal.next()) catch _ { none }
    _ = screen.push(output else panic("it didn't show {text}, but {screen.frame(0).text()}"))
  }
}

fn start(has_known: Bool = false) -> exec.Child {
  program = settings.program("PROGRAM") else panic("PROGRAM isn't set")
  options = exec.Start {
    input: :terminal,
    output: :terminal,
    rows: 24,
    columns: 80,
    input_permit: exec.any_input(),
  }

  started = if has_known {
    exec.start("{program} layout.txt sample.txt layout.txt", options)
  } else {
    exec.start("{program} layout.txt sample.txt", options)
  }

  :started(child) = take started else panic("it didn't start")
  child
}

// Returns the rest of the output. The program can't end while the terminal's buffer is full.
fn read_to_end(terminal: net.Conn) -> Text {
  var output = List<u8>()
  while tasks.limit_waits(120s, () => terminal.next()) is some(more) { output.append(more) }
  output.utf8_lossy()
}

fn signal_after(delay: Duration, child: exec.Child, signal: unix.SignalKind) {
  _ = tasks.sleep(delay)
  if Exec.signal(child, signal, false) is not :done { panic("it couldn't be signaled") }
}

fn single_spaced(text: Str) -> Text { text.words().list().join(" ") }

fn edit_and_save() {
  child = start()
  terminal = Exec.stream(child, :input) else panic("it has no terminal")
  var screen = tui.Pane.new(80, 24, 0)
  wait_for(terminal, edit screen, "Switches 100,001")
  terminal.add("\r\u{5d0}\r".bytes)
  wait_for(terminal, edit screen, "Impossible: q")
  terminal.add("s".bytes)
  wait_for(terminal, edit screen, "all saved")
  terminal.add("q".bytes)

  _ = read_to_end(terminal)
  if not exec.wait_for_end(child) is :exited(0) { panic("it didn't end cleanly") }

  saved = single_spaced(io.read_text("layout.txt"))
  if not saved.contains("Q no alef Q") { panic("the edit wasn't saved") }
}

// The file that's being edited is also the known layout, which stays as it was at the start.
fn plan_and_save() {
  child = start(has_known: true)
  terminal = Exec.stream(child, :input) else panic("it has no terminal")
  var screen = tui.Pane.new(80, 24, 0)
  wait_for(terminal, edit screen, "Impossible: q")
  terminal.add("5".bytes)
  wait_for(terminal, edit screen, "Nothing has changed.")
  terminal.add("4a2\r".bytes)
  wait_for(terminal, edit screen, "unsaved edits")
  terminal.add("s5".bytes)
  wait_for(terminal, edit screen, "all saved")
  wait_for(terminal, edit screen, "2 cells changed, on 2 keys")
  wait_for(terminal, edit screen, "in the 50,000 messages that both can type")
  terminal.add("q".bytes)

  _ = read_to_end(terminal)
  if not exec.wait_for_end(child) is :exited(0) { panic("it didn't end cleanly") }
}

// The lock is gone when the program starts again, so there one l locks English and not Hebrew.
fn lock_and_plan() {
  for _ in 0..2 {
    child = start()
    terminal = Exec.stream(child, :input) else panic("it has no terminal")
    var screen = tui.Pane.new(80, 24, 0)
    wait_for(terminal, edit screen, "Impossible: q")
    terminal.add("4l".bytes)
    wait_for(terminal, edit screen, "English is locked.")
    terminal.add("a440\r".bytes)
    wait_for(terminal, edit screen, "No swap of unpinned keys")
    terminal.add("sq".bytes)

    _ = read_to_end(terminal)
    if not exec.wait_for_end(child) is :exited(0) { panic("it didn't end cleanly") }
  }
}

// Each p retypes the sample. The pause makes that as slow as a far larger sample would.
fn stop_while_busy() {
  child = start()
  terminal = Exec.stream(child, :input) else panic("it has no terminal")
  var screen = tui.Pane.new(80, 24, 0)
  wait_for(terminal, edit screen, "Switches 100,001")
  terminal.add("\x1b[B\r\u{5d0}\r".bytes)
  wait_for(terminal, edit screen, "W in en: alef")
  terminal.add(("\x1b[B" + "p".repeat(8)).bytes)
  signal_after(200ms, child, :term)
  signal_after(200ms, child, :stop)
  signal_after(7s, child, :cont)

  printed = single_spaced(read_to_end(terminal))
  if not printed.contains("W no alef W") { panic("the unsaved layout wasn't printed") }
  if not exec.wait_for_end(child) is :killed(15) { panic("it didn't end by the signal") }
}

fn press_slowly(terminal: net.Conn, keys: [Str]) {
  for key in keys {
    _ = tasks.sleep(100ms)
    terminal.add(key.bytes)
  }
}

fn press_keys_during_plans() {
  child = start()
  terminal = Exec.stream(child, :input) else panic("it has no terminal")
  var screen = tui.Pane.new(80, 24, 0)
  wait_for(terminal, edit screen, "2,476,805")
  terminal.add("4a440\r".bytes)
  wait_for(terminal, edit screen, "Making a plan…")
  press_slowly(terminal, ["\x1b", "u", "s"])
  wait_for(terminal, edit screen, "all saved", max_silence: 60s)
  wait_for(terminal, edit screen, "2,476,805 (+458,400)")
  if io.read_text("layout.txt") != standard_table { panic("the plan wasn't undone") }

  press_slowly(terminal, ["a12", "\r", "\r", "\r"])
  wait_for(terminal, edit screen, "2,340,805")
  terminal.add("5".bytes)
  wait_for(terminal, edit screen, "12 cells changed, on 4 keys")
  terminal.add("qd".bytes)

  _ = read_to_end(terminal)
  if not exec.wait_for_end(child) is :exited(0) { panic("it didn't end cleanly") }
}

// Returns how long it took from the start until the screen showed what's expected.
fn press_keys_during_start(delay: Duration, keys: Str, expected: Str) -> Duration {
  started_at = Clock.monotonic()
  child = start()
  terminal = Exec.stream(child, :input) else panic("it has no terminal")
  var screen = tui.Pane.new(80, 24, 0)
  _ = tasks.sleep(delay)
  terminal.add(keys.bytes)
  wait_for(terminal, edit screen, expected, max_silence: 60s)
  time_taken = Clock.monotonic() - started_at
  terminal.add("\x03".bytes)

  _ = read_to_end(terminal)
  if not exec.wait_for_end(child) is :exited(130) { panic("it didn't end by Ctrl-C") }
  time_taken
}

fn main() {
  // Each mixed line takes two switches, and the Hebrew lines take one between them all.
  mixed = "\u{5db}\u{5df}, queue.push(café)\n".repeat(50_000)
  io.save("sample.txt", mixed + "\u{5db}\u{5df}\n".repeat(50_000))
  stop_while_busy()
  edit_and_save()
  plan_and_save()
  lock_and_plan()

  io.remove("layout.txt")
  io.save("sample.txt", team_text.repeat(800))
  press_keys_during_plans()

  // Nearly all of the start goes on typing the sample, so the keys come in the middle of that.
  io.save("sample.txt", team_text.repeat(6500))
  time_to_start = press_keys_during_start(0s, "", "Effort")
  _ = press_keys_during_start(time_to_start / 2, "\rz\r", "Q in en: z")
}
