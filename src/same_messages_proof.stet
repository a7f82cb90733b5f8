// Why two layouts can type the same messages if the same things are available in each language,
// whichever keys they're on.
import ./board { Stroke }
import ./layout { Action, Cell, Language, Layer, Layout }
import ./sequences { are_complete, are_exact, leave_out_the_same }
import ./typing {
  Sequence, action_of, after_sequences, after_stroke, after_strokes, is_available, language_after,
  leads_to, level_of, types,
}

// Whatever is available on `a` is available on `b`, in the same language.
pub spec fn is_matched(a: Layout, b: Layout) -> Bool {
  every cell: Cell {
    if a.at(cell) != :empty and is_available(a, cell) {
      has_match(b, cell.layer.language, a.at(cell))
    }
  }
}

pub spec fn has_match(layout: Layout, language: Language, action: Action) -> Bool {
  any stroke: Stroke { action_of(layout, language, stroke) == action }
}

pub proof fn available_cell_is_a_match(layout: Layout, cell: Cell) {
  claim if is_available(layout, cell) { has_match(layout, cell.layer.language, layout.at(cell)) }
}

spec fn can_enter(layout: Layout, language: Language) -> Bool {
  language is :english or has_match(layout, :english, :switch)
}

proof fn stroke_has_a_match(a: Layout, b: Layout, language: Language, stroke: Stroke) {
  require is_matched(a, b) and can_enter(a, language) and action_of(a, language, stroke) != :empty
  claim has_match(b, language, action_of(a, language, stroke))

  if level_of(a, language, stroke) is some(level) {
    cell = Cell { key: stroke.key, layer: Layer { language, level } }

    // An English cell needs no strokes before it, and a Hebrew one needs just the switch.
    if language is :hebrew {
      prove every switch: Stroke {
        if action_of(a, :english, switch) == :switch { is_available(a, cell) }
      } by {
        prove leads_to(a, [switch], stroke, cell)
      }
    }
  }
}

spec fn can_repeat(a: Layout, b: Layout, from: Language, strokes: [Stroke]) -> Bool {
  any other: [Stroke] {
    other.size == strokes.size and after_strokes(b, from, other) == after_strokes(a, from, strokes)
  }
}

proof fn strokes_have_a_match(a: Layout, b: Layout, from: Language, strokes: [Stroke]) {
  require is_matched(a, b) and can_enter(a, from)
  claim if after_strokes(a, from, strokes) is some(typed) {
    can_enter(a, typed.language) and can_repeat(a, b, from, strokes)
  }

  if strokes.size > 0 and after_strokes(a, from, strokes) is not none {
    (start, last) = (strokes[..strokes.size - 1], strokes[strokes.size - 1])
    strokes_have_a_match(a, b, from, start)
    if after_strokes(a, from, start) is some(typed) {
      stroke_has_a_match(a, b, typed.language, last)
      prove every other: [Stroke], stroke: Stroke {
        if other.size == start.size
            and after_strokes(b, from, other) == typed
            and action_of(b, typed.language, stroke) == action_of(a, typed.language, last) {
          can_repeat(a, b, from, strokes)
        }
      } by {
        // A stroke matters only by its action, and not by its keys.
        prove after_stroke(b, typed, stroke) == after_stroke(a, typed, last)
        prove after_strokes(b, from, other + [stroke]) == after_strokes(a, from, strokes)
      }
    }
  }
}

// After sequences for the same messages as `earlier`, some strokes type the next message on
// `layout`.
spec fn can_go_on(layout: Layout, from: Language, earlier: [Sequence?], texts: [Text]) -> Bool {
  earlier.size < texts.size and any other: [Sequence?], strokes: [Stroke] {
    leave_out_the_same(other, earlier)
      and after_sequences(layout, from, other, texts[..earlier.size]) is some(language)
      and types(layout, language, strokes, texts[earlier.size].char_list())
  }
}

proof fn message_has_a_match(
  a: Layout,
  b: Layout,
  from: Language,
  sequences: [Sequence?],
  texts: [Text],
  at: Int,
) {
  require is_matched(a, b) and can_enter(a, from)
  require after_sequences(a, from, sequences, texts) is not none
  require 0 <= at < sequences.size and sequences[at] is not none
  claim can_go_on(b, from, sequences[..at], texts)

  if sequences[0] is some(first) {
    strokes_have_a_match(a, b, from, first.strokes)
    next = language_after(a, from, first.strokes)
    if at > 0 {
      message_has_a_match(a, b, next, sequences[1..], texts[1..], at - 1)
    }

    prove every strokes: [Stroke] {
      if strokes.size == first.strokes.size
          and after_strokes(b, from, strokes) == after_strokes(a, from, first.strokes) {
        can_go_on(b, from, sequences[..at], texts)
      }
    } by {
      // These strokes type the first message on `b`, which is the one that's wanted or comes before
      // it.
      prove types(b, from, strokes, texts[0].char_list())
      if at > 0 {
        put_first(b, from, next, Sequence { start: from, strokes }, sequences[..at], texts)
      }
    }
  } else {
    message_has_a_match(a, b, from, sequences[1..], texts[1..], at - 1)
    put_first(b, from, from, none, sequences[..at], texts)
  }
}

proof fn put_first(
  layout: Layout,
  from: Language,
  next: Language,
  first: Sequence?,
  earlier: [Sequence?],
  texts: [Text],
) {
  require 0 < earlier.size < texts.size and (first is none) == (earlier[0] is none)
  require after_sequences(layout, from, [first], texts[..1]) == next
  require can_go_on(layout, next, earlier[1..], texts[1..])
  claim can_go_on(layout, from, earlier, texts)

  prove every rest: [Sequence?], strokes: [Stroke] {
    if leave_out_the_same(rest, earlier[1..])
        and after_sequences(layout, next, rest, texts[1..][..earlier.size - 1]) is some(language)
        and types(layout, language, strokes, texts[earlier.size].char_list()) {
      can_go_on(layout, from, earlier, texts)
    }
  } by {
    prove leave_out_the_same([first] + rest, earlier)
  }
}

// The first `count` messages are possible on both layouts, or on neither. Earlier messages come
// first, so each one is settled by what both layouts made of those above it.
pub proof fn same_messages_are_possible(
  a: Layout,
  b: Layout,
  on_a: [Sequence?],
  on_b: [Sequence?],
  texts: [Text],
  count: Int,
) {
  require is_matched(a, b) and is_matched(b, a) and 0 <= count <= texts.size
  require are_exact(a, on_a, texts) and are_complete(a, on_a, texts)
  require are_exact(b, on_b, texts) and are_complete(b, on_b, texts)
  claim leave_out_the_same(on_a[..count], on_b[..count])

  if count > 0 {
    at = count - 1
    same_messages_are_possible(a, b, on_a, on_b, texts, at)
    if on_a[at] is not none {
      message_has_a_match(a, b, :english, on_a, texts, at)
    } else if on_b[at] is not none {
      message_has_a_match(b, a, :english, on_b, texts, at)
    }
  }
}
