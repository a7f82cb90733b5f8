import system { FakeDisk }
import ./plain_table { standard }
import ./test_screen { Screen, down, right, standard_screen }

with Fs, Disk, FileInfo, FileControl = FakeDisk.new()

test "a message's keys are shown above what they type" {
  var screen = standard_screen()
  expect screen.press("2").contains("qq ⟨alef⟩")
  expect screen.press("").contains("Q Q Space Caps T Enter\nq q space Switch alef enter")
  expect screen.press(down).contains("1 stroke, effort 1 awkward\nF\nf")
}

test "a long sequence scrolls, and remembers the switches that are out of sight" {
  var screen = Screen(standard(), ["\u{5d0}".repeat(199) + "\u{5ea}"])
  expect screen.press("2").contains("…\nalef")
  expect screen.press(right.repeat(30)).contains("(from stroke 201) awkward\n,\ntav")
  expect screen.press("\x1b[D").contains("(from stroke 193)")
}

test "a sequence that an edit has shortened is still in view" {
  var screen = Screen(standard(), ["é".repeat(6)])
  expect screen.press("2{right}1\ré\r2").contains("Q Q Q Q Q Q")
}

test "just the awkward strokes are underlined" {
  var screen = Screen(standard(), ["fy1Aj\n"])
  _ = screen.press("2")
  expect screen.words_where(style => style == awkward_style) == "awkward Y 1 Enter"
}

test "the list marks each message that can't be typed" {
  var screen = Screen(standard(), ["a\n", "ñ\n", "b"])
  expect screen.press("2").contains("\n1 a\n2 ✗ ñ\n3 b\n")
}

test "an empty sample has no sequence" {
  var screen = Screen(standard(), [])
  expect screen.press("2{down}{right}").contains("The sample is empty.")
}
