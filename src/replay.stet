// Retypes every message on a layout, and counts what that took.
part replay_figures

import ./board { Finger, Key, Stroke }
import ./following { moved_stroke }
import ./layout { Cell, Language, Layout, Swap, all_cells }
import ./repertoire { Repertoire }
import ./search { effort_of }
import ./sequences { are_complete, are_exact, are_unbeaten, cheapest_sequences, total_effort }
import ./typing { Piece, Sequence, action_of, can_type, is_available, language_after }

pub type Outcome =
  | typed(Sequence)
  | lacks(List<Char>)  // Has an item for each time that such a character occurs.
  | stranded           // Every character is available, but there's no way back to English.

pub data Message { text: Text, outcome: Outcome }

pub fn Message.is_possible(self) -> Bool { @outcome is :typed(_) }

// How many times each stroke was made in each language.
pub type Usage = Map<(Language, Stroke), Int>

// These cover only the messages that could be typed.
pub data Totals {
  effort: Int = 0,
  strokes: Int = 0,
  awkward: Int = 0,
  switches: Int = 0,
  presses: Map<Key, Int> = Map(),  // Holding a key counts as pressing it.
}

pub fn Totals.load_on(self, finger: Finger) -> Int {
  @presses.entry_list().filter(entry => entry.key.finger == finger).sum(entry => entry.value)
}

// A character that can't be typed. If it's in the table at all, `cell` says where.
pub data Missing { char: Char, count: Int, first_line: Int, cell: Cell? }

pub type Replay {
  pub readonly layout: Layout,
  pub readonly messages: List<Message>,
  pub readonly usage: Usage,
  pub readonly totals: Totals,
  pub readonly missing: List<Missing>,  // The commonest comes first.
  pub readonly impossible_lines: List<Int>,
  pub readonly stranded_lines: List<Int>,
  pub readonly available_cells: Set<Cell>,
}
  claim are_exact(@layout, sequences_of(@messages), texts_of(@messages))
  claim are_unbeaten(@layout, sequences_of(@messages), texts_of(@messages), @totals.effort)
  claim are_complete(@layout, sequences_of(@messages), texts_of(@messages))
  claim every cell: Cell { @available_cells.has(cell) == is_available(@layout, cell) }
  claim every message in @messages { message.blames_fairly(@layout) }
  claim every missing in @missing { missing.is_true_of(@layout) }
  claim every total: Total {
    @totals.get(total) == Figure.total(total).of_messages(@layout, @messages)
  }
  claim every figure: Figure {
    figure.of_usage(@layout, @usage.entry_list()) == figure.of_messages(@layout, @messages)
  }

pub spec fn Message.sequence(self) -> Sequence? {
  if @outcome is :typed(sequence) { sequence } else { none }
}

pub spec fn sequences_of(messages: [Message]) -> [Sequence?] {
  messages.map(message => message.sequence())
}

pub spec fn texts_of(messages: [Message]) -> [Text] { messages.map(message => message.text) }

spec fn Message.blames_fairly(self, layout: Layout) -> Bool {
  :lacks(chars) = @outcome else return true
  every char in chars { @text.char_list().has(char) and not can_type(layout, [char]) }
}

spec fn Missing.is_true_of(self, layout: Layout) -> Bool {
  if can_type(layout, [@char]) { return false }
  cell = @cell else return true
  layout.at(cell) == :character(@char)
}

pub fn Replay.new(layout: Layout, texts: [Text]) -> Replay {
  claim result.layout == layout and result.texts() == texts

  repertoire = Repertoire(layout)
  messages = retype(repertoire, texts)
  usage = count_usage(layout, messages)
  proof effort_is_total(layout, messages)
  Replay {
    layout,
    usage,
    totals: add_up(layout, usage),
    missing: list_missing(layout, messages),
    impossible_lines: lines_where(messages, message => not message.is_possible()),
    stranded_lines: lines_where(messages, message => message.outcome is :stranded),
    available_cells: repertoire.available_cells(),
    messages,
  }
}

pub fn Replay.texts(self) -> List<Text> { @messages.map(message => message.text) }

fn retype(repertoire: Repertoire, texts: [Text]) -> List<Message> {
  claim texts_of(result) == texts and are_exact(repertoire.layout, sequences_of(result), texts)
  claim are_unbeaten(
    repertoire.layout,
    sequences_of(result),
    texts,
    total_effort(sequences_of(result)),
  )
  claim are_complete(repertoire.layout, sequences_of(result), texts)
  claim every message in result { message.blames_fairly(repertoire.layout) }

  sequences = cheapest_sequences(repertoire, texts)
  spec chosen = sequences
  var messages = List<Message>()
  for index, found in take sequences {
    invariant messages.size == index and every at in 0..index {
      messages[at].text == texts[at]
        and messages[at].sequence() == chosen[at]
        and messages[at].blames_fairly(repertoire.layout)
    }

    outcome: Outcome = match take found {
      some(sequence) => :typed(sequence)
      none => why_impossible(repertoire, texts[index])
    }

    messages.push(Message { text: texts[index], outcome })
  }

  prove sequences_of(messages) == chosen
  messages
}

fn why_impossible(repertoire: Repertoire, text: Str) -> Outcome {
  claim not result is :typed(_)
    and Message { text, outcome: result }.blames_fairly(repertoire.layout)

  lacking = unavailable_chars(repertoire, text.char_list())
  if lacking.is_empty() { :stranded } else { :lacks(lacking) }
}

fn unavailable_chars(repertoire: Repertoire, chars: [Char]) -> List<Char> {
  claim every char in result { chars.has(char) and not can_type(repertoire.layout, [char]) }

  var lacking = List<Char>()
  for at, char in chars {
    if repertoire.is_available(Piece { char }) { continue }
    if at > 0 and repertoire.is_available(Piece { char: chars[at - 1], mark: char }) { continue }
    lacking.push(char)
  }

  lacking
}

fn count_usage(layout: Layout, messages: [Message]) -> Usage {
  claim every figure: Figure {
    figure.of_usage(layout, result.entry_list()) == figure.of_messages(layout, messages)
  }

  var usage: Usage = Map()
  for index, message in messages {
    invariant every figure: Figure {
      figure.of_usage(layout, usage.entry_list()) == figure.of_messages(layout, messages[..index])
    }

    :typed(Sequence { start, strokes }) = message.outcome else continue
    var language = start
    for at, stroke in strokes {
      invariant language == language_after(layout, start, strokes[..at])
      invariant every figure: Figure {
        figure.of_usage(layout, usage.entry_list())
          == figure.of_messages(layout, messages[..index])
            + figure.of_sequence(layout, start, strokes[..at])
      }

      count_stroke(edit usage, language, stroke)
      if action_of(layout, language, stroke) is :switch { language = language.other() }
    }
  }

  usage
}

fn count_stroke(edit usage: Usage, language: Language, stroke: Stroke) {
  claim every figure: Figure, layout: Layout {
    figure.of_usage(layout, usage.entry_list())
      == figure.of_usage(layout, (old usage).entry_list())
        + figure.of_stroke(layout, language, stroke)
  }

  usage.get_or_insert((language, stroke), 0) += 1
}

fn add_up(layout: Layout, usage: Usage) -> Totals {
  claim every total: Total {
    result.get(total) == Figure.total(total).of_usage(layout, usage.entry_list())
  }

  var totals = Totals {}
  entries = usage.entry_list()
  for index, entry in entries {
    // Each total is its figure for the strokes that have been added so far.
    invariant every total: Total {
      totals.get(total) == Figure.total(total).of_usage(layout, entries[..index])
    }

    (language, stroke) = entry.key
    totals.add(layout, language, stroke, entry.value)
  }

  totals
}

fn Totals.add(edit self, layout: Layout, language: Language, stroke: Stroke, count: Int) {
  claim every total: Total {
    @get(total) == (old self).get(total) + count * total.of_stroke(layout, language, stroke)
  }

  @effort += count * stroke.effort()
  @strokes += count
  if stroke.is_awkward() { @awkward += count }
  if action_of(layout, language, stroke) is :switch { @switches += count }

  keys = stroke.keys()
  for index, key in keys {
    invariant every other: Key {
      (@presses.get(other) else 0)
        == ((old @presses).get(other) else 0) + count * keys[..index].count_of(other)
    }

    @presses.get_or_insert(key, 0) += count
  }
}

fn list_missing(layout: Layout, messages: [Message]) -> List<Missing> {
  proved require every message in messages { message.blames_fairly(layout) }
  claim every missing in result { missing.is_true_of(layout) }

  var by_char = Map<Char, Missing>()
  for index, message in messages {
    invariant every _, listed in by_char { listed.is_true_of(layout) }

    :lacks(chars) = message.outcome else continue
    for char in chars {
      invariant every _, listed in by_char { listed.is_true_of(layout) }

      edit missing = by_char.get_or_insert_by(char, () => {
        Missing { char, count: 0, first_line: index + 1, cell: find_cell(layout, char) }
      })

      missing.count += 1
    }
  }

  by_char.values().sorted_by(missing => -missing.count)
}

fn find_cell(layout: Layout, char: Char) -> Cell? {
  claim if result is some(cell) { layout.at(cell) == :character(char) }

  all_cells.first_where(cell => layout.at(cell) == :character(char))
}

fn lines_where(messages: [Message], matches: fn(Message) -> Bool) -> List<Int> {
  var lines = List<Int>()
  for index, message in messages {
    if matches(message) { lines.push(index + 1) }
  }

  lines
}
