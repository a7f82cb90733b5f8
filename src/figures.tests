import system { FakeDisk }
import ./helpers { layout_of }
import ./plain_table { standard }
import ./test_screen { Screen }

with Fs, Disk, FileInfo, FileControl = FakeDisk.new()

// The figures' six lines, without their bars.
fn figures_in(text: Str) -> Text {
  lines = text.lines()
  top = lines.find_where(line => line.starts_with("Effort")) else panic("the figures are in view")
  lines[top..top + 6].map(line => line.words().filter(word => word.is_ascii()).join(" ")).join("\n")
}

test "each figure has its own number, on the Layout page and the Swaps page" {
  // These are RShift+A Y Y Y Enter, and Caps T Caps F S S S S S D D O O O O O O K K K K K K K.
  effort = (8 + 3 * 5 + 7) + (5 + 3 + 5 + 1 + 5 * 2 + 2 * 1 + 6 * 4 + 7 * 1)
  var screen =
    Screen(standard(), ["Ayyy\n", "\u{5d0}fsssssddooooookkkkkkk", "\u{5f0}\u{5f1} \u{5f1}"])
  expect figures_in(screen.press(each("1", "4"))) == """
    Effort {effort} L little 10% R little 7%
    Strokes 29 L ring 17% R ring 20%
    Awkward 4 L middle 7% R middle 23%
    Switches 2 L index 7% R index 10%
    in 2 of 3 messages L thumb 0% R thumb 0%
    Impossible: yiddish-vav-yod yiddish-double-vav
    """
}

test "each figure has its own change, which is green if it fell and red if it rose" {
  // The edit turns Caps 5 6 Caps F Caps 5 6 into Q F Q.
  layout = layout_of(["Caps en Switch", "Caps he Switch", "5 he dead-acute", "6 he e", "F en f"])
  var screen = Screen(layout, ["éfé"])
  text = screen.press("\ré\r")
  for figure in ["Effort 11 (-29)", "Strokes 3 (-5)", "Awkward 0 (-4)", "Switches 0 (-3)"] {
    expect text.contains(figure)
  }

  expect screen.words_where(style => style.color is :green).starts_with("(-29) (-5) (-4) (-3)")
  _ = screen.press("u")
  expect screen.words_where(style => style.color is :red) == "(+29) (+5) (+4) (+3)"
  expect not figures_in(screen.press("p")).contains("(")
}

test "a bar is as full as its finger is busy, next to the busiest" {
  var screen = Screen(standard(), ["ffff  s"])
  lines = screen.press("").lines().filter(line => line.contains("% ")).map(line => "{line}")
  bars = lines.flat_map(line => line.words().filter(word => not word.is_ascii()))
  expect bars.map(bar => bar.count("█")) == [0, 0, 2, 0, 0, 0, 8, 0, 0, 4]
}

test "a missing switch is named beside the figures" {
  var screen = Screen(layout_of(["Caps en Switch", "F en a", "J he b"]), ["ba", "c"])
  expect screen.press("").contains("Impossible: (no switch back to English) c\n")
}

test "no change is shown if an edit trades one impossible message for another" {
  var screen = Screen(standard(), ["qq", "ñ"])
  text = figures_in(screen.press("\rñ\r"))
  expect text.contains("Impossible: q") and not text.contains("(")
}
