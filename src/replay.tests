import random
import ./helpers { layout_of }
import ./layout { Layer, layers }
import ./model
import ./plain_table { standard }

test "the totals for two messages, worked out by hand" {
  // These are RShift+A Y Enter, and Caps T Caps F.
  totals = Replay(standard(), ["Ay\n", "\u{5d0}f"]).totals
  expect totals.effort == (8 + 5 + 7) + (5 + 3 + 5 + 1)
  expect (totals.strokes, totals.awkward, totals.switches) == (7, 2, 2)
  expect Finger.all.map(finger => totals.load_on(finger)) == [3, 0, 0, 2, 0, 2, 0, 0, 1, 0]
}

test "an accent key doesn't reach from one message into the next" {
  layout = layout_of(["F en bet", "J en dead-dagesh", "K en enter"])
  expect Replay(layout, ["\u{5d1}\n", "\u{5bc}\n"]).impossible_lines == [2]
}

test "an empty sample takes no effort" { expect Replay(standard(), []).totals == Totals {} }

test "a message that lacks a character gets no sequence, and isn't counted" {
  replay = Replay(layout_of(["F en a", "J en+shift b"]), ["a", "ac", "bab", "b"])
  cell = Cell { key: :j, layer: Layer { language: :english, level: :shift } }
  expect replay.impossible_lines == [2, 3, 4] and replay.totals.effort == 1
  expect replay.missing == [
    Missing { char: 'b', count: 3, first_line: 3, cell },
    Missing { char: 'c', count: 1, first_line: 2, cell: none },
  ]
}

test "an accent key gives a letter one point, and not a second" {
  replay = Replay(layout_of(["F en bet", "J en dead-dagesh"]), ["\u{5d1}\u{5bc}\u{5bc}"])
  expect replay.messages[0].outcome == :lacks(['\u{5bc}'])
}

test "a switch that only goes one way strands the typist" {
  replay = Replay(layout_of(["Caps en Switch", "F en a", "J he b"]), ["ab", "ba"])
  expect replay.stranded_lines == [2] and replay.impossible_lines == [2] and replay.missing == []
}

test "a sample is typed as it would be by a typist who tries everything" {
  set_time_limit(120s)
  var rng = random.new(10), hebrew_count = 0, stranded_count = 0
  for _ in 0..2000 {
    layout = model.random_layout(edit rng)
    texts = model.random_sample(edit rng)
    replay = Replay(layout, texts)
    expect (replay.impossible_lines, replay.totals.effort) == model.type_sample(layout, texts)

    var keyboard = model.Keyboard { layout }, total = 0
    for message in replay.messages {
      :typed(sequence) = message.outcome else continue
      expect (sequence.start is :hebrew) == keyboard.is_hebrew
      if keyboard.is_hebrew { hebrew_count += 1 }
      (typed, effort) = keyboard.play(sequence.strokes) else panic("the keys can be pressed")
      expect typed == message.text
      total += effort
    }

    expect total == replay.totals.effort
    stranded_count += replay.stranded_lines.count(line => {
      model.least_effort(layout, texts[line - 1]) is not none
    })
  }

  // Both have to be common: starting in Hebrew, and being impossible only because of what's above.
  expect hebrew_count > 100 and stranded_count > 20
}

test "a message is only called stranded if a way back to English would mend it" {
  var rng = random.new(2), stranded_count = 0
  for _ in 0..1000 {
    var layout = model.random_layout(edit rng)
    texts = model.random_sample(edit rng)
    before = Replay(layout, texts)
    if before.stranded_lines.is_empty() { continue }
    stranded_count += 1
    layout.assign(:caps, Layer { language: :hebrew, level: :base }, :switch)
    expect Replay(layout, texts).impossible_lines
      == before.impossible_lines.filter(line => not before.stranded_lines.has(line))
  }

  expect stranded_count > 0
}

test "a key for each character that's blamed, and a way back to English, mend any message" {
  var rng = random.new(6), mended_count = 0
  spare_keys: List<Key> = [:q, :w, :e, :r, :t]
  for _ in 0..500 {
    var layout = model.random_layout(edit rng)
    texts = [model.random_text(edit rng), model.random_text(edit rng)]
    for index, missing in Replay(layout, texts).missing {
      layout.assign(spare_keys[index], layers[0], :character(missing.char))
      mended_count += 1
    }

    layout.assign(:caps, Layer { language: :hebrew, level: :base }, :switch)
    expect Replay(layout, texts).impossible_lines == []
  }

  expect mended_count > 100
}
