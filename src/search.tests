import random
import ./helpers { layout_of }
import ./layout { Layout }
import ./model
import ./plain_table { standard }

fn from_english(layout: Layout, text: Str) -> List<Stroke>? {
  (repertoire, chars) = (Repertoire(layout), text.char_list())
  end = try cheaper_language(efforts_after(repertoire, first_efforts, chars))
  cheapest_sequence(repertoire, first_efforts, chars, end).strokes
}

fn keys_of(strokes: [Stroke]) -> Text { strokes.map(stroke => stroke.label()).join(" ") }

fn keys_for(layout: Layout, text: Str) -> Text? { keys_of(try from_english(layout, text)) }

test "Shift is held by the other hand" {
  expect keys_for(standard(), "A:") == "RShift+A LShift+;"
  expect keys_for(Layout.blank(), "") == ""
}

test "a capital between Hebrew letters needs no switch, but a small letter needs two" {
  expect keys_for(standard(), "\u{5d0}A\u{5d0}") == "Caps T RShift+A T"
  expect keys_for(standard(), "\u{5d0}a\u{5d0}") == "Caps T Caps A Caps T"
}

test "a switch is made early if that pays off" {
  layout = layout_of(["Caps en Switch", "R en .", "F he .", "J he alef"])
  expect keys_for(layout, ".") == "R"
  expect keys_for(layout, ".\u{5d0}") == "Caps F J"
}

test "a text starts in whichever language is cheaper overall, and ends in the one that's asked for" {
  (before, end, start, keys, effort) = each(
    ([some(0), none], Language.hebrew, Language.english, "Caps J", 6),
    ([some(10), some(14)], Language.hebrew, Language.hebrew, "J", 15),
    ([some(10), some(16)], Language.hebrew, Language.english, "Caps J", 16),
    ([none, some(7)], Language.english, Language.hebrew, "Caps R", 15),
  )
  repertoire = Repertoire(layout_of(["Caps en Switch", "Caps he Switch", "R en .", "J he ."]))
  sequence = cheapest_sequence(repertoire, before, ['.'], end)
  expect sequence.start == start and keys_of(sequence.strokes) == keys
  expect efforts_after(repertoire, before, ['.'])[Int(end)] == effort
}

test "an accent key comes before its letter, and a plain point after it" {
  expect keys_for(standard(), "É") == "RAlt+' LShift+E"
  expect keys_for(standard(), "\u{5d1}\u{5bc}\u{5b8}") == "Caps RAlt+S C RAlt+E"
}

test "text that only looks the same doesn't count" {
  expect keys_for(standard(), "e\u{301}") is none
}

test "an accent doesn't wait through a switch" {
  expect keys_for(layout_of(["F en dead-acute", "Caps en Switch", "J he e"]), "é") is none
}

test "with no way back to English, the order of the characters matters" {
  layout = layout_of(["Caps en Switch", "F en a", "J he alef"])
  expect keys_for(layout, "a\u{5d0}") == "F Caps J"
  expect keys_for(layout, "\u{5d0}a") is none
}

test "the search matches a typist who tries everything" {
  set_time_limit(120s)
  var rng = random.new(1), possible_count = 0
  for _ in 0..5000 {
    layout = model.random_layout(edit rng)
    text = model.random_text(edit rng)
    least = model.least_effort(layout, text)
    if text.char_list() is [char] {
      expect Repertoire(layout).is_available(Piece { char }) == (least is not none)
    }

    if from_english(layout, text) is some(strokes) {
      var keyboard = model.Keyboard { layout }
      expect least is some(effort) and keyboard.play(strokes) == (text, effort)
      possible_count += 1
    } else {
      expect least is none
    }
  }

  // Both answers have to be common for this to mean much.
  expect 1000 < possible_count < 4000
}
