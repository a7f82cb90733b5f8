// Samples and layouts that many tests use.
import ./board { Key, Stroke }
import ./layout { Layout, layers }
import ./names
import ./plain_table { standard }
import ./sample

pub const team_text: Str = embed "../example/team.txt"
pub const small_text = "quick \u{5d0}\u{5d5}\ntop —\n"

pub fn team_sample() -> List<Text> { sample.split_messages(team_text) }

// Builds a layout from cells such as "F en+shift alef".
pub fn layout_of(cells: [Str]) -> Layout {
  var layout = Layout.blank()
  for cell in cells {
    [key, layer, action] = cell.words().list() else panic("a cell is three words")
    layout.assign(
      key_of(key),
      layers.first_where(column => column.label() == layer) else panic("no such layer"),
      names.parse_action(action) else panic("no such action"),
    )
  }

  layout
}

pub fn pin_all_but(take layout: Layout, free_keys: [Key]) -> Layout {
  for key in Key.all { layout.set_pinned(key, not free_keys.has(key)) }
  layout
}

pub fn with_q_pinned() -> Layout {
  var layout = standard()
  layout.set_pinned(:q, true)
  layout
}

pub fn single_spaced(text: Str) -> Text { text.words().list().join(" ") }

// Reads a stroke such as "RAlt+LShift+J".
pub fn stroke_of(label: Str) -> Stroke {
  match label.split('+').map(part => key_of(part)) {
    [key] => Stroke { key }
    [first, key] => Stroke { held: :one(first), key }
    [first, second, key] => Stroke { held: :two(first, second), key }
    else => panic("a stroke has one to three keys")
  }
}

fn key_of(label: Str) -> Key {
  Key.all.first_where(key => key.label == label) else panic("no such key")
}
