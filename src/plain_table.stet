// A layout as it's saved: a heading, and a line of words for each key.
import unicode
import ./board { Key }
import ./layout { Layout, layers }
import ./names

pub table Problem | message: LogLine {
  wrong_heading   | "expected the heading: key pin en en+shift en+altgr en+both, and the same for he"
  wrong_width     | "expected a key, yes or no, and a cell for each of the 8 layers"
  unknown_key     | "there's no such key"
  repeated_key    | "this key already has a line"
  unknown_pin     | "the pin has to be yes or no"
  unknown_action  | "a cell isn't one character, a known name or --"
}

pub data Mistake { line_number: Int, problem: Problem }

pub Mistake is Shown {
  fn text(self) -> LogLine { "line {@line_number} of the layout: {@problem.message}" }
}

// `absent_keys` had no line, and are in the table's usual order.
pub data Parsed { layout: Layout, absent_keys: List<Key> }

const heading: List<Text> = ["key", "pin"] + layers.map(layer => layer.label())

const standard_table: Str = embed "standard.txt"

// US QWERTY and the usual Israeli layout, with a few accents and points under AltGr.
pub fn standard() -> Layout {
  parse(standard_table).layout catch _ { panic("standard.txt is a valid table") }
}

fn row_of(layout: Layout, key: Key) -> List<Text> {
  start: List<Text> = [key.label, if layout.is_pinned(key) { "yes" } else { "no" }]
  start + layers.map(layer => names.of_action(layout.action(key, layer)))
}

pub fn format(layout: Layout) -> Text {
  unicode.format_table([heading] + Key.all.map(key => row_of(layout, key)), [])
}

// Returns the key that the row is for.
fn read_row(edit layout: Layout, words: [Str]) -> Key {
  if words.size != heading.size { fail Problem.wrong_width }
  key = Key.all.first_where(key => key.label == words[0]) else fail Problem.unknown_key
  if not words[1] is "yes" | "no" { fail Problem.unknown_pin }
  layout.set_pinned(key, words[1] == "yes")
  for column, word in words[2..] {
    layout.assign(key, layers[column], names.parse_action(word) else fail Problem.unknown_action)
  }

  key
}

// Keys may come in any order, and one that's left out is empty.
pub fn parse(text: Str) -> Parsed {
  lines = text.trim_prefix("\u{feff}").lines()
  if not (lines.first() is some(first) and first.words().list().join(" ") == heading.join(" ")) {
    fail Mistake { line_number: 1, problem: :wrong_heading }
  }

  var layout = Layout.blank(), seen = List<Key>()
  for index in 1..lines.size {
    if lines[index].is_blank() { continue }
    line_number = index + 1
    key = read_row(edit layout, lines[index].words().list()) catch problem {
      fail Mistake { line_number, problem }
    }

    if seen.has(key) { fail Mistake { line_number, problem: :repeated_key } }
    seen.push(key)
  }

  Parsed { layout, absent_keys: Key.all.filter(key => not seen.has(key)) }
}
