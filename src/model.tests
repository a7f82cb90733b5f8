// A slow model of a typist, written from README.md. It tries every chord of a few keys, one press
// at a time, and shares no rules with the search.
import random
import ./board { Key, Stroke }
import ./layout { Action, Language, Layer, Layout, Level, layers }

// Two of these share a finger, so that they can clash.
table Spot | key: Key | finger: Int | effort: Int {
  f        | :f       | 1           | 1
  b        | :b       | 1           | 5
  j        | :j       | 2           | 1
  l        | :l       | 3           | 2
  equals   | :equals  | 4           | 9
}

pub const keys: List<Key> = Spot.all.map(spot => spot.key)

const letters = ['e', 'é', '\u{5d1}', '\u{5bc}', ' ']

const other_actions: List<Action> = [
  :switch,
  :shift,
  :altgr,
  :accent('\u{301}'),
  :accent('\u{5bc}'),
]

const actions = other_actions + letters.map(letter => Action.character(letter))

data Typist { is_hebrew: Bool = false, accent: Char? = none, typed: Text = "" }

fn chord_effort(chord: [Spot]) -> Int {
  has_clash = Set.of(chord.map(spot => spot.finger)).size < chord.size
  chord.sum(spot => spot.effort) + if has_clash { 6 } else { 0 }
}

fn with_accent(accent: Char, char: Char) -> Text {
  match (accent, char) {
    ('\u{301}', 'e') => "é"
    ('\u{301}', ' ') => "´"
    (_, ' ') => "{accent}"
    else => "{char}{accent}"
  }
}

fn press(layout: Layout, typist: Typist, chord: [Spot]) -> Typist? {
  if Set.of(chord).size < chord.size { return none }
  language: Language = if typist.is_hebrew { :hebrew } else { :english }
  var level = 0
  for spot in chord[..chord.size - 1] {
    match layout.action(spot.key, Layer { language, level: Level.all[level] }) {
      :shift if level % 2 == 0 => level += 1
      :altgr if level < 2 => level += 2
      else => return none
    }
  }

  match layout.action(chord[chord.size - 1].key, Layer { language, level: Level.all[level] }) {
    :character(char) => {
      added = if typist.accent is some(accent) { with_accent(accent, char) } else { "{char}" }
      Typist { is_hebrew: typist.is_hebrew, typed: typist.typed + added }
    }
    :accent(accent) if typist.accent is none => Typist { ..typist, accent }
    :switch if typist.accent is none => Typist { ..typist, is_hebrew: not typist.is_hebrew }
    else => none
  }
}

fn all_chords() -> List<List<Spot>> {
  var chords = List<List<Spot>>()
  for a in Spot.all {
    chords.push([a])
    for b in Spot.all {
      chords.push([a, b])
      for c in Spot.all { chords.push([a, b, c]) }
    }
  }

  chords
}

const every_chord = all_chords()

// `earlier` and the result give the least effort that leaves a typist between two messages.
fn type_message(layout: Layout, earlier: Map<Typist, Int>, text: Str) -> Map<Typist, Int> {
  var best = copy earlier, waiting = earlier.keys()
  while waiting.pop() is some(typist) {
    for chord in every_chord {
      next = press(layout, typist, chord) else continue
      effort = best[typist] + chord_effort(chord)
      if text.starts_with(next.typed) and not (best.get(next) is some(least) and least <= effort) {
        best[next] = effort
        waiting.push(next)
      }
    }
  }

  var finished = Map<Typist, Int>()
  for is_hebrew in [false, true] {
    if best.get(Typist { is_hebrew, typed: text }) is some(effort) {
      finished[Typist { is_hebrew }] = effort
    }
  }

  finished
}

// Returns the lines that are impossible, and the least effort that types the others in order.
pub fn type_sample(layout: Layout, texts: [Text]) -> (List<Int>, Int) {
  var typists = Map.of_pairs([(Typist {}, 0)]), impossible_lines = List<Int>()
  for index, text in texts {
    finished = type_message(layout, typists, text)
    if finished.is_empty() { impossible_lines.push(index + 1) } else { typists = finished }
  }

  (impossible_lines, typists.values().min() else panic("some typist gets to the end"))
}

pub fn least_effort(layout: Layout, text: Str) -> Int? {
  (impossible_lines, effort) = type_sample(layout, [text])
  if impossible_lines.is_empty() { effort } else { none }
}

// A keyboard that starts in English, and stays in whatever language it's left in.
pub data Keyboard { layout: Layout, is_hebrew: Bool = false }

// Returns what the strokes type, and their effort.
pub fn Keyboard.play(edit self, strokes: [Stroke]) -> (Text, Int)? {
  var typist = Typist { is_hebrew: @is_hebrew }, effort = 0
  for stroke in strokes {
    var chord = List<Spot>()
    for key in stroke.keys() {
      chord.push(try Spot.all.first_where(spot => spot.key == key))
    }

    typist = try press(@layout, typist, chord)
    effort += chord_effort(chord)
  }

  @is_hebrew = typist.is_hebrew
  if typist.accent is none { (typist.typed, effort) } else { none }
}

// Fills most cells of the model's keys, so that layers often depend on each other.
pub fn random_layout(edit rng: random.Rng) -> Layout {
  var layout = Layout.blank()
  for spot in Spot.all {
    for layer in layers {
      if rng.below(5) > 0 {
        layout.assign(spot.key, layer, actions[rng.below(actions.size)])
      }
    }
  }

  layout
}

pub fn random_text(edit rng: random.Rng) -> Text {
  var text = ""
  for _ in 0..rng.below(7) { text.push_char(letters[rng.below(letters.size)]) }
  text
}

pub fn random_sample(edit rng: random.Rng) -> List<Text> {
  var texts = List<Text>()
  for _ in 0..rng.below(7) { texts.push(random_text(edit rng)) }
  texts
}
