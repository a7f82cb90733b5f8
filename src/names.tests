expect of_char('a') == "a" and of_char('é') == "é" and of_char(' ') == "space"
expect of_char('\u{5d0}') == "alef" and of_char('\u{5da}') == "final-kaf"
expect of_char('\u{1f600}') == "U+1F600" and of_char('\x1b') == "U+001B"
expect of_char('\u{627}') == "U+0627" and of_char('\u{61f}') == "U+061F"
expect of_char('λ') == "λ" and of_char('ж') == "ж" and of_char('\u{ad}') == "U+00AD"
expect of_action(:accent('\u{5bc}')) == "dead-dagesh"

test "every Hebrew character has a name in Latin letters" {
  for code in 0..0x10000 {
    if Char.of(u32(code)) is some(char) and unicode.script(char) is :hebrew {
      expect of_char(char).bytes.all(byte => byte is 'a'..='z' | '-')
    }
  }
}

test "every character's name is one word, which reads back as that character" {
  set_time_limit(120s)
  for code in 0..=0x10ffff {
    char = Char.of(u32(code)) else continue
    name = of_char(char)
    expect name.words().count() == 1 and parse_action(name) == :character(char)
  }
}

test "an action's name reads back as that action" (action: Action) {
  expect parse_action(of_action(action)) == action
}

test "a character can be given as itself, by name or by code" {
  expect parse_action(each("\u{5d0}", "alef", "ALEF", "U+05D0", "u+5d0")) == :character('\u{5d0}')
  expect parse_action("A") == :character('A')
}

test "other words are refused" {
  word = each("", "ab", "dead-", "dead-a", "dead-alef", "U+", "U+D800", "U+110000", "U+100000041")
  expect parse_action(word) is none
}

test "Hebrew in running text is spelled out in the order that it's typed" {
  expect spell("\u{5db}\u{5df}, x[0] \u{5dc}\u{5d0}") == "⟨kaf final-nun⟩, x[0] ⟨lamed alef⟩"
  expect spell("") == ""
}

expect matching("Acu") == ["acute", "dead-acute"]
expect matching("shi").first_items(3) == ["shin", "Shift", "shin-dot"]

// These are the first two fields of Unicode's own list, for Hebrew and the named Latin accents.
const unicode_names: Str = embed "golden/unicode_names.txt"

test "each letter, point and accent has its own name from Unicode, and not a neighbor's" {
  left_out: List<Str> = ["hebrew", "letter", "point", "punctuation", "mark", "ligature"]
  for line in unicode_names.lines() {
    (code, some(official)) = line.cut(';') else panic("each line has a name")
    char = parse_code("U+{code}") else panic("each line has a code")
    lowered = official.trim_suffix(" OR MAPIQ").lower_ascii()
    words = lowered.words().filter(word => not left_out.has(word))
    expect of_char(char) == if words[0] == "combining" { "{words[1]}" } else { words.join("-") }
    expect spell("a{char}") == "a⟨{of_char(char)}⟩"
  }
}

expect "\t\n\u{a0}\u{200c}\u{200d}\u{200e}\u{200f}₪".char_list()
    .map(char => of_char(char))
    .join(" ")
  == "tab enter nbsp zwnj zwj lrm rlm shekel"

test "every accent key's name reads back as that key" {
  for code in 0..0x600 {
    if Char.of(u32(code)) is some(char) and Accent.of(char) is some(accent) {
      name = of_action(:accent(accent))
      expect name.is_ascii() and parse_action(name) == :accent(accent)
    }
  }
}
