import system { FakeDisk }
import ./board { Key }
import ./helpers { layout_of, pin_all_but, team_sample }
import ./layout { layers }
import ./plain_table { standard }
import ./test_keys { down, right }
import ./test_screen { Screen, standard_screen, suggestions_in }

with Fs, Disk, FileInfo, FileControl = FakeDisk.new()

// The key's cells on all eight layers.
fn row_of(screen: Screen, key: Key) -> Text {
  layers.map(layer => names.of_action(screen.state.app.replay.layout.action(key, layer))).join(" ")
}

test "a suggested swap can be taken, and isn't offered once its key is pinned" {
  var screen = standard_screen()
  expect screen.press("4").contains("English Q (q Q) D (d D) 8")
  expect screen.press("\r").contains("Effort 24 (-8)")
  text = screen.press("u1p4")
  expect text.contains("Hebrew T (alef) D (gimel) 2") and not text.contains("(q Q)")
}

test "Enter takes the selected swap, and no other" {
  (row, described, cells) = each(
    (0, "English = (a) F (empty) 24", ["F en a", "Q en b", "Q he alef"]),
    (1, "English Q (b) L (empty) 6", ["= en a", "L en b", "Q he alef"]),
    (2, "Hebrew Q (alef) F (empty) 4", ["= en a", "Q en b", "F he alef"]),
  )
  free_keys: List<Key> = [:equals, :q, :f, :l]  // Two are hard to press, and two are easy.
  layout = pin_all_but(layout_of(["= en a", "Q en b", "Q he alef", "Caps en Switch"]), free_keys)
  var screen = Screen(layout, ["aaabb\u{5d0}"])
  _ = screen.press("4" + down.repeat(row))
  expect screen.highlighted() == described

  text = screen.press("\r")
  expect screen.state.app.replay.layout
    == pin_all_but(layout_of([cells[0], cells[1], cells[2], "Caps en Switch"]), free_keys)
  expect not text.contains(described)

  // The selection goes back to the best swap that's left.
  expect screen.highlighted() == text.lines()[2]
}

test "ten swaps are listed if that many would help" {
  var screen = Screen(standard(), ["the quick brown fox 1234567890 \u{5d8}\u{5e0}\u{5e4}"])
  rows = screen.press("4").lines().count(line => line.words().first() is some("English" | "Hebrew"))
  expect rows == 10
}

test "with nothing to suggest, Enter does nothing" {
  var screen = Screen(standard(), ["f"])
  expect screen.press("4\r").contains("No swap of unpinned keys")
  expect screen.state.app.replay.layout == standard()
}

test "an English swap takes the capitals along in Hebrew" {
  var screen = Screen(standard(), team_sample())
  expect screen.press("5").contains("Nothing has changed.")
  expect suggestions_in(screen.press("4"))[0] == "English E (e E) J (j J) 96"
  text = screen.press("\r5")
  expect row_of(screen, :e) == "j J -- -- qof J qamats --"
  expect row_of(screen, :j) == "e E -- -- het E hiriq --"
  expect text.contains(
    each(
      "6 cells changed, on 2 keys",
      "Effort 3,101 3,005",
      "in the 17 messages that both can type",
      """
        ─
        E in en (e to j)
        E in en+shift (E to J)
        E in he+shift (E to J)
        J in en (j to e)
        J in en+shift (J to E)
        J in he+shift (J to E)
        """,
    )
  )
  expect screen.press("u").contains("Nothing has changed.")
}

test "a Hebrew swap leaves the capitals where they are" {
  var screen = Screen(pin_all_but(standard(), [:u, :f]), ["\u{5d5}".repeat(4) + "\n"])
  expect suggestions_in(screen.press("4")) == ["Hebrew U (vav holam) F (kaf) 8"]
  expect screen.press("\r5").contains(each("4 cells changed", "Effort 24 16"))
  expect row_of(screen, :u) == "u U -- -- kaf U -- --"
  expect row_of(screen, :f) == "f F -- -- vav F holam --"
}

test "a digit moves in both languages, and the Hebrew letter in its way moves too" {
  var screen = Screen(pin_all_but(standard(), [:four, :d]), ["44\n"])
  expect suggestions_in(screen.press("4")) == ["English 4 (4 $ shekel) D (d D gimel) 8"]
  expect screen.press("\r5").contains("12 cells changed")
  expect row_of(screen, :d) == "4 $ shekel -- 4 $ shekel --"
  expect row_of(screen, :four) == "d D -- -- gimel D -- --"
}

test "a modifier isn't moved to a key that would have to be held to reach its own cell" {
  var layout = pin_all_but(standard(), [:f, :right_alt])
  layout.assign(:right_alt, layers[0], :empty)
  var screen = Screen(layout, ["\u{5d0}\u{5b8}\n"])
  expect suggestions_in(screen.press("4")) == ["Hebrew F (kaf) RAlt (AltGr) 2"]

  _ = screen.press("1{down.repeat(17)}{right.repeat(2)}\r€\r{right.repeat(4)}\r€\r")
  expect row_of(screen, :f) == "f F € -- kaf F € --"
  expect screen.press("4").contains("No swap of unpinned keys")
}

test "a long list of what would move is given whole, on a second row if need be" {
  var layout = pin_all_but(standard(), [:four, :backtick])
  var screen = Screen(layout, ["```"])
  expect suggestions_in(screen.press("4"))
    == ["English ` (` ~ dead-grave ; geresh) 4 (4 $ shekel) 12"]

  for column in [3, 7] { layout.assign(:four, layers[column], :character('\u{fb43}')) }
  layout.assign(:backtick, layers[3], :accent('\u{5bc}'))
  screen = Screen(layout, ["```"])
  expect screen.press("4")
    .replace("\n", " ")
    .contains(
      "English ` (` ~ dead-grave dead-dagesh ; geresh) 4 (4 $ shekel final-pe-with-dagesh) 12"
    )
}

test "a list that's wider than the whole screen is given whole too" {
  var layout = pin_all_but(standard(), [:backtick, :f])
  for layer in layers { layout.assign(:f, layer, :character('\u{fb43}')) }
  var screen = Screen(layout, ["```"])
  listed = List<Text>.filled(4, "final-pe-with-dagesh").join(" ")
  expect screen.press("4").replace("\n", " ").contains("F ({listed}) 24")
}
