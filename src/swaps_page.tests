import system { FakeDisk }
import ./helpers { layout_of }
import ./plain_table { standard }
import ./test_screen { Screen, down, standard_screen }

with Fs, Disk, FileInfo, FileControl = FakeDisk.new()

test "a suggested swap can be taken, and isn't offered once its key is pinned" {
  var screen = standard_screen()
  expect screen.press("4").contains("English Q (q Q) D (d D) 8")
  expect screen.press("\r").contains("Effort 24 (-8)")
  text = screen.press("u1p4")
  expect text.contains("Hebrew T (alef T) D (gimel D) 2") and not text.contains("(q Q)")
}

// Every other key is pinned, which leaves two easy keys and two hard ones.
fn on_four_keys(cells: [Str]) -> Layout {
  var layout = layout_of(cells)
  for key in Key.all { layout.set_pinned(key, not key is :equals | :q | :f | :l) }
  layout
}

test "Enter takes the selected swap, and no other" {
  (row, described, cells) = each(
    (0, "English = (a) F (empty) 24", ["F en a", "Q en b", "Q he alef"]),
    (1, "English Q (b) L (empty) 6", ["= en a", "L en b", "Q he alef"]),
    (2, "Hebrew Q (alef) F (empty) 4", ["= en a", "Q en b", "F he alef"]),
  )
  layout = on_four_keys(["= en a", "Q en b", "Q he alef", "Caps en Switch"])
  var screen = Screen(layout, ["aaabb\u{5d0}"])
  _ = screen.press("4" + down.repeat(row))
  expect screen.highlighted().words().list().join(" ") == described

  text = screen.press("\r")
  expect screen.state.app.replay.layout
    == on_four_keys([cells[0], cells[1], cells[2], "Caps en Switch"])
  expect not text.contains(described)

  // The selection goes back to the best swap that's left.
  expect screen.highlighted().words().list().join(" ") == text.lines()[2]
}

test "ten swaps are listed if that many would help" {
  var screen = Screen(standard(), ["the quick brown fox 1234567890 \u{5d8}\u{5e0}\u{5e4}"])
  rows = screen.press("4").lines().count(line => line.words().first() is some("English" | "Hebrew"))
  expect rows == 10
}

test "with nothing to suggest, Enter does nothing" {
  var screen = Screen(standard(), ["f"])
  expect screen.press("4\r").contains("No swap of unpinned keys")
  expect screen.state.app.replay.layout == standard()
}
