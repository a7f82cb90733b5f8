import system { FakeDisk }
import ./helpers { layout_of }
import ./test_keys { backspace, down, right }
import ./test_screen { Screen }

with Fs, Disk, FileInfo, FileControl = FakeDisk.new()

// Each layer of T has its own digit, and each key on the way to a layer is the only one.
fn chained_layout() -> Layout {
  var layout = layout_of([
    "Q en Switch",
    "W en Shift",
    "E en+shift AltGr",
    "W he AltGr",
    "E he+altgr Shift",
    "R he+both dead-dagesh",
  ])
  for column, digit in "01234567".char_list() {
    layout.assign(:t, layers[column], :character(digit))
  }

  layout
}

test "the cells that no keys lead to are struck out in red, after each edit" {
  (keys, expected) = each(
    ("", "2 5"),
    (backspace, "AltGr Shift dead-dagesh 2 4 5 6 7"),
    ("{down}{backspace}", "AltGr 1 2 3 5"),
    ("{down}{down}{right}{backspace}", "2 3 5"),
    ("{down}{down}{right.repeat(6)}{backspace}", "dead-dagesh 2 5 7"),
    ("{backspace}u", "2 5"),
  )
  var screen = Screen(chained_layout(), [])
  _ = screen.press(keys)
  expect screen.words_where(style => style.strike) == expected
  expect screen.words_where(style => style.color is :red) == expected
}

test "the line under the table says whether the cursor's cell is available" {
  column = each(0..8)
  var screen = Screen(chained_layout(), ["0337"])
  note = match column {
    2 | 5 => "unavailable"
    else => "4 presses"
  }

  expect screen.press(down.repeat(4) + right.repeat(column)).contains(": {column} ({note}")
}

test "each column is under its own layer's heading" {
  var screen = Screen(chained_layout(), [])
  lines = screen.frame().text().lines().map(line => "{line}")
  row = lines.first_where(line => line.starts_with("T ")) else panic("T is in view")
  for column, level in ["base", "shift", "altgr", "both", "base", "shift", "altgr", "both"] {
    left = row.find_bytes("{column}") else panic("every layer is in view")
    expect lines[2][left..].starts_with(level)
  }

  expect lines[1].find_bytes("English") == row.find('0')
  expect lines[1].find_bytes("Hebrew") == row.find('4')
}

test "a name of up to 20 characters is shown whole" {
  var screen = Screen(layout_of(["Q en final-pe-with-dagesh"]), [])
  expect screen.highlighted() == "final-pe-with-dagesh"
}
