import system { FakeDisk }
import unicode
import ./helpers { layout_of }
import ./plain_table { standard }
import ./sample
import ./test_keys { backspace, down, end, escape, right }
import ./test_screen { Screen, standard_screen }

with Fs, Disk, FileInfo, FileControl = FakeDisk.new()

test "s saves the table, which opens as it was" {
  var screen = standard_screen()
  expect screen.press("").contains("new layout")
  expect screen.press("p\rshin\r").contains("unsaved edits")
  expect screen.press("s").contains("all saved")
  expect LayoutFile.open("layout.txt").layout == screen.state.app.replay.layout
  expect screen.press("us").contains("all saved")
}

test "a table that was opened is saved over without a question" {
  var screen = Screen(layout_of(["Q en a"]), [])
  expect screen.press("\rb\rs").contains("all saved")
  expect LayoutFile.open("layout.txt").layout == layout_of(["Q en b"])
}

test "saving on the way out still asks about someone else's change" {
  var screen = standard_screen()
  io.save("layout.txt", "theirs")
  expect screen.press("pqs").contains("Someone else") and not screen.session.has_quit()
  expect Fs.files["layout.txt"] == "theirs"
}

test "a layout that someone else has saved over counts as unsaved once a save is refused" {
  var screen = standard_screen()
  _ = screen.press("ps")
  io.save("layout.txt", "theirs")
  expect screen.press("s").contains("Someone else")
  expect screen.press(escape).contains("unsaved edits")
  expect screen.press("q").contains("Save your edits") and not screen.session.has_quit()

  _ = screen.press("s")
  expect screen.press("r").contains("all saved")
  expect LayoutFile.open("layout.txt").layout.is_pinned(:q)
}

test "quitting with unsaved edits asks first" {
  (answer, quits, saves) = each(("s", true, true), ("d", true, false), (escape, false, false))
  var screen = standard_screen()
  expect screen.press("pq").contains("Save your edits") and not screen.session.has_quit()
  _ = screen.press(answer)
  expect screen.session.has_quit() == quits and Fs.files.has("layout.txt") == saves
}

test "a save that fails is reported, keeps the old file, and doesn't quit" {
  var screen = standard_screen()
  _ = screen.press("s")
  Fs.free_bytes = 0
  expect screen.press("pqs").contains("layout.txt") and not screen.session.has_quit()
  expect screen.press(escape).contains("unsaved edits")
  expect Fs.files["layout.txt"] == plain_table.format(standard())
}

test "a save that replaces the file and then fails leaves the layout unsaved, even after an undo" {
  var screen = standard_screen()
  _ = screen.press("s")
  Fs.syncs_before_failure = 1  // The new table is synced, but not its name.
  expect screen.press("ps").contains("Not saved")
  expect LayoutFile.open("layout.txt").layout.is_pinned(:q)

  Fs.syncs_before_failure = none
  _ = screen.press(escape)
  expect screen.press("u").contains("unsaved edits")
  expect screen.press("q").contains("Save your edits")

  // The failed save isn't taken for someone else's change.
  _ = screen.press("s")
  expect screen.session.has_quit() and LayoutFile.open("layout.txt").layout == standard()
}

test "counts have commas, and line numbers don't" {
  (keys, expected) = each(
    ("1", "in 1,500 of 2,700 messages"),
    ("4", "in 1,500 of 2,700 messages"),
    ("3", "\n— 1,200 1501 no available key"),
    ("2{end}", "\n2700 ✗ —"),
  )
  messages = sample.split_messages("a\n".repeat(1500) + "—\n".repeat(1200))
  var screen = Screen(standard(), messages)
  expect screen.press(keys).contains(expected)
}

type Choices = List<u8> where it.size <= 60

test "no keys at any size put a Hebrew character on the screen" (
  choices: Choices,
  columns: u8,
  rows: u8,
) {
  set_time_limit(120s)
  keys = [
    "1",
    "2",
    "3",
    "4",
    "5",
    "\r",
    escape,
    backspace,
    "a",
    "l",
    "x",
    "p",
    "u",
    "s",
    "\u{5d0}",
    "\u{5bc}",
    down,
    right,
  ]
  var screen = Screen(standard(), ["\u{5d1}\u{5bc} quick fox\n", "\u{5f0}\u{fb2a}"])
  screen.session.resize((columns, rows))
  for choice in choices {
    text = screen.press(keys[choice % keys.size])
    expect not has_hebrew(text)
  }
}

test "every page gives Hebrew by name" {
  (keys, expected) = each(
    ("1", "Q in en: bet"),
    ("1", "Impossible: tav"),
    ("\r\u{5d0}\u{5b8}", "alefqamats"),
    ("2", "dead-dagesh bet"),
    ("2{down}", "because of: tav"),
    ("3", "tav 1 2 Q in he is out of reach"),
    ("4", "Q (bet)"),
    ("4a\u{5d0}", "alef"),
    ("5", "` in he+altgr (geresh to --)"),
  )
  layout = layout_of(["Q en bet", "W en dead-dagesh", "Q he tav"])
  var screen = Screen(layout, ["\u{5d1}\u{5bc}", "\u{5ea}"])
  text = screen.press(keys)
  expect text.contains(expected) and not has_hebrew(text)
}

test "a failed save gives a Hebrew file name by its letters' names" {
  var screen = Screen { state: State(LayoutFile.open("\u{5d0}\u{5d1}.txt"), standard(), []) }
  Fs.free_bytes = 0
  text = screen.press("s")
  expect text.contains("⟨alef bet⟩") and not has_hebrew(text)
}

fn has_hebrew(text: Str) -> Bool {
  text.char_list().any(char => unicode.script(char) is :hebrew)
}
