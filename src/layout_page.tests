import io
import random
import system { FakeDisk }
import ./helpers { layout_of, team_sample }
import ./plain_table { standard }
import ./test_keys { backspace, delete, down, escape, left, page_down, page_up, right, up }
import ./test_screen { Screen, standard_screen }

with Fs, Disk, FileInfo, FileControl = FakeDisk.new()

test "the first screen has the table, the totals and the finger load" {
  var screen = standard_screen()
  expect screen.press("").contains(
    each(
      "T t T -- -- alef T -- --",
      "Effort 32",
      "Switches 2",
      "L little 50%",
      "Every message",
      "delete clear",
    )
  )
}

test "the cursor stays in view, and stops at the table's corner" {
  var screen = Screen(layout_of(["RAlt he+both tav", "` en x"]), [])
  screen.session.resize(each((80, 24), (30, 16), (200, 80)))
  _ = screen.press(down.repeat(60) + right.repeat(9))
  expect screen.highlighted() == "tav"
  _ = screen.press("{page_up}{left}".repeat(9))
  expect screen.highlighted() == "x"
}

test "each movement key takes the cursor its own way" {
  (keys, cell) = each(
    (up, "Tab in en:"),
    (down, "W in en:"),
    (right, "Q in en+shift:"),
    (right.repeat(5) + left, "Q in he:"),
    (page_up, "4 in en:"),
    (page_down, "[ in en:"),
  )
  var screen = standard_screen()
  expect screen.press(keys).contains(cell)
}

test "Delete and Backspace clear the cursor's cell" {
  var screen = standard_screen()
  expect screen.press(right + each(delete, backspace)).contains("\nQ q -- -- -- / Q")
}

test "a character on a layer that can't be reached is impossible" {
  var screen = Screen(layout_of(["Q en+shift alef"]), ["\u{5d0}"])
  expect screen.press(right)
    .contains(each("Impossible: alef", "alef (unavailable", "0 of 1 message"))
}

test "clearing a cell retypes the sample, and a lost message doesn't look like a saving" {
  var screen = standard_screen()
  text = screen.press(backspace)
  expect text.contains("Impossible: q") and text.contains("1 of 2") and not text.contains("(-")
  expect screen.press("u").contains("Effort 32")
}

test "a cell takes a character or a name" {
  (typed, name) =
    each(("q", "q"), (" ", "space"), ("\u{5dd}", "final-mem"), ("dead-tilde", "dead-tilde"))
  var screen = standard_screen()
  expect screen.press("{right}\r{typed}").contains("│ {name} │")
  expect screen.press("\r").contains("Q in en+shift: {name} (")
}

test "an unknown name is refused, and Escape leaves the cell alone" {
  var screen = standard_screen()
  expect screen.press("\rfinal").contains("final-kaf final-mem")
  expect screen.press("\r").contains("That isn't one character")
  expect screen.press("-n").contains("final-nun")
  expect not screen.press(escape).contains("Assign")
    and screen.state.app.replay.layout == standard()
}

test "an empty name is refused, and -- then clears the cell" {
  var screen = Screen(standard(), team_sample())
  text = screen.press("\r\r")
  expect text.contains("Assign Q in en")
  expect text.contains("That isn't one character or a known name.")
  changes = screen.press("--\r5")
  expect changes.contains("1 cell changed") and changes.contains("─\nQ in en (q to --)\n")
}

test "p pins a key, and unpins it" {
  var screen = standard_screen()
  expect screen.press("p").contains("Q pin q Q")
  expect screen.press("p").contains("Q q Q")
}

test "a marked cell is underlined until Escape lets it go" {
  var screen = standard_screen()
  _ = screen.press("x{down}")
  expect screen.words_where(style => style.underline) == "1 Layout q"
  _ = screen.press(escape)
  _ = screen.press("x")
  expect screen.words_where(style => style.underline) == "1 Layout w"
  expect screen.state.app.replay.layout == standard()
}

// The sample has two q's, which take an effort of 5 each on Q, and 1 on D.
test "an exchange shows what it saved" {
  var screen = standard_screen()
  expect screen.press("x" + down.repeat(16)).contains("exchanges this cell with Q in en")
  expect screen.press("x").contains(each("D in en: q", "Effort 24 (-8)"))
  expect screen.press("u").contains(each("D in en: d", "Effort 32 (+8)"))
}

test "a mark lasts through a swap, and the exchange then goes ahead" {
  var screen = Screen(standard(), team_sample())
  text = screen.press("x4\r1")
  expect text.contains("Effort 3,005") and text.contains("x exchanges this cell with Q in en.")
  expect screen.press("{down}x").contains("Effort 3,009 (+4)")
  expect screen.press("5").contains("8 cells changed, on 4 keys")
}

test "exchanging a cell with itself lets the mark go, and leaves nothing to undo" {
  var screen = Screen(standard(), team_sample())
  text = screen.press("pxx")
  expect text.contains("\nQ pin q Q") and not text.contains("x exchanges")
  undone = screen.press("u")
  expect undone.contains("\nQ q Q") and undone.lines()[0].ends_with("new layout")
}

fn save_first_lines(count: Int) {
  io.save("layout.txt", plain_table.format(standard()).lines()[..count].join("\n") + "\n")
}

test "a table that was cut short says so until a save works" {
  notice = "\n3 keys weren't in the file, first LAlt\n"
  save_first_lines(53)
  var screen = Screen.open(["a\n"])
  expect screen.press("").contains(notice)
  expect screen.press("\rb\r").contains(notice)

  Fs.free_bytes = 0
  expect screen.press("s").contains("Not saved")
  expect screen.press(escape).contains(notice)

  Fs.free_bytes = 1_000_000
  expect not screen.press("s").contains("in the file")
  screen = Screen.open(["a\n"])
  expect not screen.press("").contains("in the file")
}

test "one key that's left out is named, and a new layout leaves none out" {
  var screen = standard_screen()
  expect not screen.press("").contains("in the file")
  save_first_lines(55)
  screen = Screen.open([])
  expect screen.press("").contains("\n1 key wasn't in the file: RAlt\n")
}

test "whichever lines a table has, in any order, the keys that it lacks are reported" {
  lines = plain_table.format(standard()).lines().map(line => "{line}\n")
  var rng = random.new(9)
  for lost_count in 0..lines.size {
    var rows = copy lines[1..]
    rng.shuffle(edit rows)
    rows.truncate(rows.size - lost_count)
    io.save("layout.txt", lines[0] + rows.join("\n"))  // A blank line isn't a key's.

    first = lines.first_where(line => line != lines[0] and not rows.has(line))?.cut(' ').0
    expected: Text = match first {
      none => ""
      some(key) if lost_count == 1 => "1 key wasn't in the file: {key}"
      some(key) => "{lost_count} keys weren't in the file, first {key}"
    }

    var screen = Screen.open([])
    notices = screen.press("").lines().filter(line => line.contains("in the file")).join("\n")
    expect notices == expected
  }
}
