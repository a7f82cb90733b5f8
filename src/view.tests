// What holds on every page: how numbers are written, and that Hebrew appears by name.
import system { FakeDisk }
import unicode
import ./helpers { layout_of }
import ./plain_table { standard }
import ./sample
import ./test_keys { backspace, down, end, escape, right }
import ./test_screen { Screen }

with Fs, Disk, FileInfo, FileControl = FakeDisk.new()

test "counts have commas, and line numbers don't" {
  (keys, expected) = each(
    ("1", "in 1,500 of 2,700 messages"),
    ("4", "in 1,500 of 2,700 messages"),
    ("3", "\n— 1,200 1501 no available key"),
    ("2{end}", "\n2700 ✗ —"),
  )
  messages = sample.split_messages("a\n".repeat(1500) + "—\n".repeat(1200))
  var screen = Screen(standard(), messages)
  expect screen.press(keys).contains(expected)
}

type Choices = List<u8> where it.size <= 60

test "no keys at any size put a Hebrew character on the screen" (
  choices: Choices,
  columns: u8,
  rows: u8,
) {
  set_time_limit(120s)
  keys = [
    "1",
    "2",
    "3",
    "4",
    "5",
    "\r",
    escape,
    backspace,
    "a",
    "l",
    "x",
    "p",
    "u",
    "s",
    "\u{5d0}",
    "\u{5bc}",
    down,
    right,
  ]
  var screen = Screen(standard(), ["\u{5d1}\u{5bc} quick fox\n", "\u{5f0}\u{fb2a}"])
  screen.session.resize((columns, rows))
  for choice in choices {
    text = screen.press(keys[choice % keys.size])
    expect not has_hebrew(text)
  }
}

test "every page gives Hebrew by name" {
  (keys, expected) = each(
    ("1", "Q in en: bet"),
    ("1", "Impossible: tav"),
    ("\r\u{5d0}\u{5b8}", "alefqamats"),
    ("2", "dead-dagesh bet"),
    ("2{down}", "because of: tav"),
    ("3", "tav 1 2 Q in he is out of reach"),
    ("4", "Q (bet)"),
    ("4a\u{5d0}", "alef"),
    ("5", "` in he+altgr (geresh to --)"),
  )
  layout = layout_of(["Q en bet", "W en dead-dagesh", "Q he tav"])
  var screen = Screen(layout, ["\u{5d1}\u{5bc}", "\u{5ea}"])
  text = screen.press(keys)
  expect text.contains(expected) and not has_hebrew(text)
}

test "a failed save gives a Hebrew file name by its letters' names" {
  file = LayoutFile.open("\u{5d0}\u{5d1}.txt", standard())
  var screen = Screen { state: State(file, standard(), []) }
  Fs.free_bytes = 0
  text = screen.press("s")
  expect text.contains("⟨alef bet⟩") and not has_hebrew(text)
}

fn has_hebrew(text: Str) -> Bool {
  text.char_list().any(char => unicode.script(char) is :hebrew)
}
