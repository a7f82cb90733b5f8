// How characters and actions are written, on the screen and in a saved table. Each is one word with
// nothing invisible or right-to-left in it, since a terminal would reorder the columns around that.
import unicode
import ./layout { Accent, Action }

// The Hebrew names are shortened from Unicode's.
const name_list: Str = embed "names.txt"
const named: List<(Char, Text)> = name_list.lines().map(line => parse_listed_name(line))
const name_by_char: Map<Char, Text> = Map.of_pairs(named)
const char_by_name: Map<Text, Char> = Map.of(named, ((char, name)) => (name, char))

const accent_prefix = "dead-"

fn parse_listed_name(line: Str) -> (Char, Text) {
  (code, some(name)) = line.cut(' ') else panic("each line of names.txt has a name")
  (parse_code(code) else panic("each line of names.txt starts with a code"), name)
}

fn parse_code(word: Str) -> Char? {
  lowered = word.lower_ascii()
  digits = try lowered.strip_prefix("u+")
  Char.of(try u32.of(try digits.parse_digits(16)))
}

fn shows_as_itself(char: Char) -> Bool {
  unicode.script(char) is :common | :latin | :greek | :cyrillic
    and not char is '\u{590}'..='\u{8ff}'  // Arabic's punctuation is "common", but right-to-left.
    and unicode.is_printable(char)
    and unicode.char_width(char) == 1
    and not unicode.is_default_ignorable(char)
}

pub fn of_char(char: Char) -> Text {
  if name_by_char.get(char) is some(name) { return name }
  if shows_as_itself(char) { "{char}" } else { "U+{Int(char).hex(4).upper_ascii()}" }
}

pub fn of_action(action: Action) -> Text {
  match action {
    :empty => "--"
    :character(char) => of_char(char)
    :accent(accent) => accent_prefix + of_char(accent)
    :shift => "Shift"
    :altgr => "AltGr"
    :switch => "Switch"
  }
}

// Writes running text, with brackets around each run of names, as in "merged, ⟨tav vav dalet he⟩".
pub fn spell(text: Str) -> Text {
  var spelled = "", is_in_brackets = false
  for char in text.chars {
    is_named = not shows_as_itself(char)
    if is_named {
      spelled.add(if is_in_brackets { " " } else { "⟨" })
      spelled.add(of_char(char))
    } else {
      if is_in_brackets { spelled.add("⟩") }
      spelled.push_char(char)
    }

    is_in_brackets = is_named
  }

  if is_in_brackets { spelled.add("⟩") }
  spelled
}

fn parse_char(word: Str) -> Char? {
  if word.char_list() is [char] { return char }
  if char_by_name.get(word.lower_ascii()) is some(char) { return char }
  parse_code(word)
}

// Reads what `of_action` writes, with names in either case. Any character also stands for itself.
pub fn parse_action(word: Str) -> Action? {
  lowered = word.lower_ascii()
  if lowered.strip_prefix(accent_prefix) is some(accent) {
    return :accent(try Accent.of(try parse_char(accent)))
  }

  match lowered {
    "--" => :empty
    "shift" => :shift
    "altgr" => :altgr
    "switch" => :switch
    else => :character(try parse_char(word))
  }
}

// The names of actions that have `part` in them, with those that start with it first.
pub fn matching(part: Str) -> List<Text> {
  var actions: List<Action> = [:shift, :altgr, :switch]
  actions += named.map(((char, _)) => Action.character(char))
  actions += named.filter_map(((char, _)) => Accent.of(char)).map(accent => Action.accent(accent))

  lowered = part.lower_ascii()
  actions
    .map(action => of_action(action))
    .filter(name => name.lower_ascii().contains(lowered))
    .sorted_by(name => (not name.lower_ascii().starts_with(lowered), name.size))
}
