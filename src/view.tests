import random
import system { FakeDisk }
import unicode
import ./helpers { layout_of, team_sample }
import ./plain_table { standard }
import ./sample
import ./test_keys { backspace, delete, down, end, escape, left, page_down, page_up, right, up }
import ./test_screen { Screen, standard_screen }

with Fs, Disk, FileInfo, FileControl = FakeDisk.new()

test "the first screen has the table, the totals and the finger load" {
  var screen = standard_screen()
  expect screen.press("").contains(
    each(
      "T t T -- -- alef T -- --",
      "Effort 32",
      "Switches 2",
      "L little 50%",
      "Every message",
      "delete clear",
    )
  )
}

test "the cursor stays in view, and stops at the table's corner" {
  var screen = Screen(layout_of(["RAlt he+both tav", "` en x"]), [])
  screen.session.resize(each((80, 24), (30, 16), (200, 80)))
  _ = screen.press(down.repeat(60) + right.repeat(9))
  expect screen.highlighted() == "tav"
  _ = screen.press("{page_up}{left}".repeat(9))
  expect screen.highlighted() == "x"
}

test "each movement key takes the cursor its own way" {
  (keys, cell) = each(
    (up, "Tab in en:"),
    (down, "W in en:"),
    (right, "Q in en+shift:"),
    (right.repeat(5) + left, "Q in he:"),
    (page_up, "4 in en:"),
    (page_down, "[ in en:"),
  )
  var screen = standard_screen()
  expect screen.press(keys).contains(cell)
}

test "Delete and Backspace clear the cursor's cell" {
  var screen = standard_screen()
  expect screen.press(right + each(delete, backspace)).contains("\nQ q -- -- -- / Q")
}

test "a marked cell is underlined until Escape lets it go" {
  var screen = standard_screen()
  _ = screen.press("x{down}")
  expect screen.words_where(style => style.underline) == "1 Layout q"
  _ = screen.press(escape)
  _ = screen.press("x")
  expect screen.words_where(style => style.underline) == "1 Layout w"
  expect screen.state.app.replay.layout == standard()
}

test "a character on a layer that can't be reached is impossible" {
  var screen = Screen(layout_of(["Q en+shift alef"]), ["\u{5d0}"])
  expect screen.press(right)
    .contains(each("Impossible: alef", "alef (unavailable", "0 of 1 message"))
}

test "clearing a cell retypes the sample, and a lost message doesn't look like a saving" {
  var screen = standard_screen()
  text = screen.press(backspace)
  expect text.contains("Impossible: q") and text.contains("1 of 2") and not text.contains("(-")
  expect screen.press("u").contains("Effort 32")
}

// The sample has two q's, which take an effort of 5 each on Q, and 1 on D.
test "an exchange shows what it saved" {
  var screen = standard_screen()
  expect screen.press("x" + down.repeat(16)).contains("exchanges this cell with Q in en")
  expect screen.press("x").contains(each("D in en: q", "Effort 24 (-8)"))
  expect screen.press("u").contains(each("D in en: d", "Effort 32 (+8)"))
}

test "a mark lasts through a swap, and the exchange then goes ahead" {
  var screen = Screen(standard(), team_sample())
  text = screen.press("x4\r1")
  expect text.contains("Effort 3,005") and text.contains("x exchanges this cell with Q in en.")
  expect screen.press("{down}x").contains("Effort 3,009 (+4)")
  expect screen.press("5").contains("8 cells changed, on 4 keys")
}

test "exchanging a cell with itself lets the mark go, and leaves nothing to undo" {
  var screen = Screen(standard(), team_sample())
  text = screen.press("pxx")
  expect text.contains("\nQ pin q Q") and not text.contains("x exchanges")
  undone = screen.press("u")
  expect undone.contains("\nQ q Q") and undone.lines()[0].ends_with("new layout")
}

test "a cell takes a character or a name" {
  (typed, name) =
    each(("q", "q"), (" ", "space"), ("\u{5dd}", "final-mem"), ("dead-tilde", "dead-tilde"))
  var screen = standard_screen()
  expect screen.press("{right}\r{typed}").contains("│ {name} │")
  expect screen.press("\r").contains("Q in en+shift: {name} (")
}

test "an unknown name is refused, and Escape leaves the cell alone" {
  var screen = standard_screen()
  expect screen.press("\rfinal").contains("final-kaf final-mem")
  expect screen.press("\r").contains("That isn't one character")
  expect screen.press("-n").contains("final-nun")
  expect not screen.press(escape).contains("Assign")
    and screen.state.app.replay.layout == standard()
}

test "an empty name is refused, and -- then clears the cell" {
  var screen = Screen(standard(), team_sample())
  text = screen.press("\r\r")
  expect text.contains("Assign Q in en")
  expect text.contains("That isn't one character or a known name.")
  changes = screen.press("--\r5")
  expect changes.contains("1 cell changed") and changes.contains("─\nQ in en (q to --)\n")
}

test "p pins a key, and unpins it" {
  var screen = standard_screen()
  expect screen.press("p").contains("Q pin q Q")
  expect screen.press("p").contains("Q q Q")
}

test "s saves the table, which opens as it was" {
  var screen = standard_screen()
  expect screen.press("").contains("new layout")
  expect screen.press("p\rshin\r").contains("unsaved edits")
  expect screen.press("s").contains("all saved")
  expect LayoutFile.open("layout.txt").layout == screen.state.app.replay.layout
  expect screen.press("us").contains("all saved")
}

test "a table that was opened is saved over without a question" {
  var screen = Screen(layout_of(["Q en a"]), [])
  expect screen.press("\rb\rs").contains("all saved")
  expect LayoutFile.open("layout.txt").layout == layout_of(["Q en b"])
}

fn save_first_lines(count: Int) {
  io.save("layout.txt", plain_table.format(standard()).lines()[..count].join("\n") + "\n")
}

test "a table that was cut short says so until a save works" {
  notice = "\n3 keys weren't in the file, first LAlt\n"
  save_first_lines(53)
  var screen = Screen.open(["a\n"])
  expect screen.press("").contains(notice)
  expect screen.press("\rb\r").contains(notice)

  Fs.free_bytes = 0
  expect screen.press("s").contains("Not saved")
  expect screen.press(escape).contains(notice)

  Fs.free_bytes = 1_000_000
  expect not screen.press("s").contains("in the file")
  screen = Screen.open(["a\n"])
  expect not screen.press("").contains("in the file")
}

test "one key that's left out is named, and a new layout leaves none out" {
  var screen = standard_screen()
  expect not screen.press("").contains("in the file")
  save_first_lines(55)
  screen = Screen.open([])
  expect screen.press("").contains("\n1 key wasn't in the file: RAlt\n")
}

test "whichever lines a table has, in any order, the keys that it lacks are reported" {
  lines = plain_table.format(standard()).lines().map(line => "{line}\n")
  var rng = random.new(9)
  for lost_count in 0..lines.size {
    var rows = copy lines[1..]
    rng.shuffle(edit rows)
    rows.truncate(rows.size - lost_count)
    io.save("layout.txt", lines[0] + rows.join("\n"))  // A blank line isn't a key's.

    first = lines.first_where(line => line != lines[0] and not rows.has(line))?.cut(' ').0
    expected: Text = match first {
      none => ""
      some(key) if lost_count == 1 => "1 key wasn't in the file: {key}"
      some(key) => "{lost_count} keys weren't in the file, first {key}"
    }

    var screen = Screen.open([])
    notices = screen.press("").lines().filter(line => line.contains("in the file")).join("\n")
    expect notices == expected
  }
}

test "saving on the way out still asks about someone else's change" {
  var screen = standard_screen()
  io.save("layout.txt", "theirs")
  expect screen.press("pqs").contains("Someone else") and not screen.session.has_quit()
  expect Fs.files["layout.txt"] == "theirs"
}

test "a layout that someone else has saved over counts as unsaved once a save is refused" {
  var screen = standard_screen()
  _ = screen.press("ps")
  io.save("layout.txt", "theirs")
  expect screen.press("s").contains("Someone else")
  expect screen.press(escape).contains("unsaved edits")
  expect screen.press("q").contains("Save your edits") and not screen.session.has_quit()

  _ = screen.press("s")
  expect screen.press("r").contains("all saved")
  expect LayoutFile.open("layout.txt").layout.is_pinned(:q)
}

test "quitting with unsaved edits asks first" {
  (answer, quits, saves) = each(("s", true, true), ("d", true, false), (escape, false, false))
  var screen = standard_screen()
  expect screen.press("pq").contains("Save your edits") and not screen.session.has_quit()
  _ = screen.press(answer)
  expect screen.session.has_quit() == quits and Fs.files.has("layout.txt") == saves
}

test "a save that fails is reported, keeps the old file, and doesn't quit" {
  var screen = standard_screen()
  _ = screen.press("s")
  Fs.free_bytes = 0
  expect screen.press("pqs").contains("layout.txt") and not screen.session.has_quit()
  expect screen.press(escape).contains("unsaved edits")
  expect Fs.files["layout.txt"] == plain_table.format(standard())
}

test "a save that replaces the file and then fails leaves the layout unsaved, even after an undo" {
  var screen = standard_screen()
  _ = screen.press("s")
  Fs.syncs_before_failure = 1  // The new table is synced, but not its name.
  expect screen.press("ps").contains("Not saved")
  expect LayoutFile.open("layout.txt").layout.is_pinned(:q)

  Fs.syncs_before_failure = none
  _ = screen.press(escape)
  expect screen.press("u").contains("unsaved edits")
  expect screen.press("q").contains("Save your edits")

  // The failed save isn't taken for someone else's change.
  _ = screen.press("s")
  expect screen.session.has_quit() and LayoutFile.open("layout.txt").layout == standard()
}

test "each thing that's impossible has its reason" {
  layout = layout_of(["Caps en Switch", "F en a", "J he b", "K en+altgr c"])
  var screen = Screen(layout, ["ba", "cdd"])
  expect screen.press("2").contains("needs a switch back")
  expect screen.press(down).contains("because of: c d")
  expect screen.press("3").contains("""
    1 message needs a switch back to English, first on line 1.
    Character Times Line Why
    d 2 2 no available key types it
    c 1 2 K in en+altgr is out of reach
    """)
}

test "the Impossible page says that all can be typed just when it can" {
  (message, is_possible) = each(("ab", true), ("ba", false), ("c", false))
  var screen = Screen(layout_of(["Caps en Switch", "F en a", "J he b"]), [message])
  expect screen.press("3").contains("Every message can be typed.") == is_possible
}

test "stranded messages are counted, and the first one's line is given" {
  var screen = Screen(layout_of(["Caps en Switch", "F en a", "J he b"]), ["a", "ba", "b", "ba"])
  expect screen.press("3").contains("2 messages need a switch back to English, first on line 2.")
}

test "counts have commas, and line numbers don't" {
  (keys, expected) = each(
    ("1", "in 1,500 of 2,700 messages"),
    ("4", "in 1,500 of 2,700 messages"),
    ("3", "\n— 1,200 1501 no available key"),
    ("2{end}", "\n2700 ✗ —"),
  )
  messages = sample.split_messages("a\n".repeat(1500) + "—\n".repeat(1200))
  var screen = Screen(standard(), messages)
  expect screen.press(keys).contains(expected)
}

type Choices = List<u8> where it.size <= 60

test "no keys at any size put a Hebrew character on the screen" (
  choices: Choices,
  columns: u8,
  rows: u8,
) {
  set_time_limit(120s)
  keys = [
    "1",
    "2",
    "3",
    "4",
    "5",
    "\r",
    escape,
    backspace,
    "a",
    "l",
    "x",
    "p",
    "u",
    "s",
    "\u{5d0}",
    "\u{5bc}",
    down,
    right,
  ]
  var screen = Screen(standard(), ["\u{5d1}\u{5bc} quick fox\n", "\u{5f0}\u{fb2a}"])
  screen.session.resize((columns, rows))
  for choice in choices {
    text = screen.press(keys[choice % keys.size])
    expect not has_hebrew(text)
  }
}

test "every page gives Hebrew by name" {
  (keys, expected) = each(
    ("1", "Q in en: bet"),
    ("1", "Impossible: tav"),
    ("\r\u{5d0}\u{5b8}", "alefqamats"),
    ("2", "dead-dagesh bet"),
    ("2{down}", "because of: tav"),
    ("3", "tav 1 2 Q in he is out of reach"),
    ("4", "Q (bet)"),
    ("4a\u{5d0}", "alef"),
    ("5", "` in he+altgr (geresh to --)"),
  )
  layout = layout_of(["Q en bet", "W en dead-dagesh", "Q he tav"])
  var screen = Screen(layout, ["\u{5d1}\u{5bc}", "\u{5ea}"])
  text = screen.press(keys)
  expect text.contains(expected) and not has_hebrew(text)
}

test "a failed save gives a Hebrew file name by its letters' names" {
  var screen = Screen { state: State(LayoutFile.open("\u{5d0}\u{5d1}.txt"), standard(), []) }
  Fs.free_bytes = 0
  text = screen.press("s")
  expect text.contains("⟨alef bet⟩") and not has_hebrew(text)
}

fn has_hebrew(text: Str) -> Bool {
  text.char_list().any(char => unicode.script(char) is :hebrew)
}
