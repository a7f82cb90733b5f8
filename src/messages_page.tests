import random
import system { FakeDisk }
import ./helpers { stroke_of, team_sample }
import ./layout { Layer }
import ./model
import ./plain_table { standard }
import ./sample
import ./test_keys { down, left, right }
import ./test_screen { Screen, standard_screen }

with Fs, Disk, FileInfo, FileControl = FakeDisk.new()

test "a message's keys are shown above what they type" {
  var screen = standard_screen()
  expect screen.press("2").contains("qq ⟨alef⟩")
  expect screen.press("").contains("Q Q Space Caps T Enter\nq q space Switch alef enter")
  expect screen.press(down)
    .contains("2 strokes, effort 6, starts in Hebrew awkward\nCaps F\nSwitch f")
}

test "a long sequence scrolls, and remembers the switches that are out of sight" {
  var screen = Screen(standard(), ["\u{5d0}".repeat(199) + "\u{5ea}"])
  expect screen.press("2").contains("…\nalef")
  expect screen.press(right.repeat(30)).contains("(from stroke 201) awkward\n,\ntav")
  expect screen.press(left).contains("(from stroke 193)")
}

test "the strokes that were scrolled past are counted with commas" {
  var screen = Screen(standard(), ["f".repeat(1010)])
  expect screen.press("2" + right.repeat(125)).contains("(from stroke 1,001)")
}

test "a sequence that an edit has shortened is still in view" {
  var screen = Screen(standard(), ["é".repeat(6)])
  expect screen.press("2{right}1\ré\r2").contains("Q Q Q Q Q Q")
}

test "just the awkward strokes are underlined" {
  var screen = Screen(standard(), ["fy1Aj\n"])
  _ = screen.press("2")
  expect screen.words_where(style => style == awkward_style) == "awkward Y 1 Enter"
}

test "the list marks each message that can't be typed" {
  var screen = Screen(standard(), ["a\n", "ñ\n", "b"])
  expect screen.press("2").contains("\n1 a\n2 ✗ ñ\n3 b\n")
}

test "an empty sample has no sequence" {
  var screen = Screen(standard(), [])
  expect screen.press("2{down}{right}").contains("The sample is empty.")
}

test "a blank line is a message of Enter alone, however it ends" {
  var screen = Screen(standard(), sample.split_messages("\n\r\n\n"))
  figures = ["Effort 21 ", "Strokes 3 ", "Awkward 3 ", "Switches 0 ", "in 3 of 3 messages"]
  expect has_all(screen.press(""), figures)
  expect screen.press("2").contains("1 stroke, effort 7, starts in English awkward\nEnter\nenter\n")
}

// The keys that are in view, which are on every other line below the sequence's heading.
fn keys_in_view(edit screen: Screen) -> List<Text> {
  rows = screen.frame().runs()
  rule = rows.find_where(row => row.any(run => run.text.contains("─"))) else panic("there's a rule")
  is_keys = [styles.heading, awkward_style]
  runs = rows[rule + 2..].flat_map(row => row.filter(run => is_keys.has(run.style)))
  runs
    .flat_map(run => run.text.words().map(word => "{word}"))
    .filter(word => not word[0] is 'a'..='z')  // These are in the help at the bottom.
}

test "a typist who follows the keys on the screen, in order, types the possible messages" {
  set_time_limit(120s)
  var rng = random.new(7), typed_count = 0, hebrew_count = 0
  for _ in 0..150 {
    layout = model.random_layout(edit rng)
    texts = model.random_sample(edit rng)
    (impossible_lines, least) = model.type_sample(layout, texts)
    var screen = Screen(layout, texts), keyboard = model.Keyboard { layout }, total = 0
    for index, text in texts {
      screen.session.resize((80, 60))
      page = screen.press(if index == 0 { "2" } else { down })
      expect page.contains("starts in") != impossible_lines.has(index + 1)
      if impossible_lines.has(index + 1) { continue }

      start = if keyboard.is_hebrew { "Hebrew" } else { "English" }
      screen.session.resize((30 + rng.below(30), 60))  // The keys wrap at this width.
      strokes = keys_in_view(edit screen).map(keys => stroke_of(keys))
      (typed, effort) = keyboard.play(strokes) else panic("the keys can be pressed")
      expect typed == text and page.contains("effort {effort}, starts in {start} ")
      total += effort
      if strokes.size > 3 { typed_count += 1 }
      if start == "Hebrew" { hebrew_count += 1 }
    }

    expect total == least
  }

  expect typed_count > 10 and hebrew_count > 10
}

test "scrolling either way skips no stroke, however few fit" {
  var screen = Screen(standard(), ["The Quick1234567890ABDFG\n"])
  screen.session.resize(each((30, 10), (20, 14), (12, 24), (80, 9), (80, 24)))
  expected = "LShift+T H E Space RShift+Q U I C K 1 2 3 4 5 6 7 8 9 0 RShift+A LShift+B LShift+D "
    + "LShift+F LShift+G Enter"
  _ = screen.press("2")

  var forward = List<Text>(), backward = List<Text>()
  for _ in 0..25 {
    for keys in keys_in_view(edit screen) { forward.push_unique(keys) }
    _ = screen.press(right)
  }

  for _ in 0..25 {
    for keys in keys_in_view(edit screen).reversed() { backward.push_unique(keys) }
    _ = screen.press(left)
  }

  expect forward.join(" ") == expected
  expect backward.reversed().join(" ") == expected
}

test "a sequence ends in an ellipsis just if there's more of it" {
  count = each(197..=203)
  var screen = Screen(standard(), ["f".repeat(count)])
  expect screen.press("2").contains("F…") == (count > 200)
  expect keys_in_view(edit screen).size == min(count, 200)
}

test "the next message's sequence is shown from its start" {
  var screen = Screen(standard(), ["a".repeat(20), "the quick brown fox jumps"])
  text = screen.press("2{right}{down}")
  expect text.contains("2 the quick brown fox jumps\n") and text.contains("awkward\nT H E Space")
}

const shalom = "\u{5e9}\u{5dc}\u{5d5}\u{5dd}\n"
const ken = "\u{5db}\u{5df}.\n"

fn has_all(page: Str, parts: [Str]) -> Bool { parts.all(part => page.contains(part)) }

test "a run of Hebrew messages takes one switch" {
  var screen = Screen(standard(), sample.split_messages(shalom.repeat(10)))
  expect has_all(screen.press(""), ["Effort 185 ", "Strokes 51 ", "Switches 1 "])
  expect screen.press("2").contains("\n6 strokes, effort 23, starts in English awkward\n")
  expect screen.press(down)
    .contains("\n5 strokes, effort 18, starts in Hebrew awkward\nA K U O Enter\nshin lamed vav")
}

test "an English message after a Hebrew one starts with a switch" {
  var screen = Screen(standard(), [shalom, "hello\n"])
  expect has_all(screen.press(""), ["Effort 49 ", "Switches 2 "])
  expect screen.press("2{down}")
    .contains("starts in Hebrew awkward\nCaps H E L L O Enter\nSwitch h e l l o enter\n")
}

test "a message takes a dearer sequence if that saves more later" {
  var screen = Screen(standard(), [ken])
  expect screen.press("2").contains("effort 21, starts in English awkward\nCaps F I / Enter\n")

  screen = Screen(standard(), [ken, "ok\n"])
  expect screen.press("").contains("Effort 37 ")
  expect screen.press("2").contains("effort 25, starts in English awkward\nCaps F I Caps . Enter\n")
  expect screen.press(down).contains("effort 12, starts in English awkward\nO K Enter\n")
}

test "the language carries past an impossible message" {
  var screen = Screen(standard(), [shalom, "ok 🎉\n", shalom])
  expect has_all(screen.press(""), ["in 2 of 3 messages", "Effort 41 ", "Switches 1 "])
  expect screen.press("2{down}{down}").contains("starts in Hebrew")
}

fn with_no_way_back() -> Layout {
  var layout = standard()
  layout.assign(:caps, Layer { language: :hebrew, level: :base }, :empty)
  layout
}

test "with no way back to English, the order of the messages matters" {
  var screen = Screen(with_no_way_back(), [shalom, "hello\n", shalom])
  expect has_all(screen.press(""), ["in 2 of 3 messages", "Effort 41 "])
  expect screen.press("2{down}").contains("This message needs a switch back to English.")
  expect screen.press("3").contains("1 message needs a switch back to English, first on line 2.")

  screen = Screen(with_no_way_back(), ["hello\n", shalom])
  expect has_all(screen.press(""), ["Every message can be typed.", "Effort 44 "])
}

test "a message stays in English, at any cost, if a later one couldn't be typed otherwise" {
  // In Hebrew, each slash would take an effort of 1, and not 5.
  var layout = with_no_way_back()
  layout.assign(:f, Layer { language: :hebrew, level: :base }, :character('/'))
  var screen = Screen(layout, ["/////\n", "/////\n", "a\n"])
  expect has_all(screen.press(""), ["Every message can be typed.", "Effort 74 ", "Switches 0 "])
}

test "the example's figures" {
  var screen = Screen(standard(), team_sample())
  expect has_all(screen.press(""), ["in 17 of 19 messages", "Effort 3,101 ", "Switches 27 "])
}
