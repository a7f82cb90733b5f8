// The key sequences for a whole sample, which is one text that's typed from top to bottom. In a
// list of them, none stands for a message that's left out.
import ./board { Stroke }
import ./layout { Layout }
import ./search { effort_of }
import ./typing { Sequence, after_sequences, types }

pub spec fn total_effort(sequences: [Sequence?]) -> Int {
  sequences.sum(sequence => if sequence is some(typed) { effort_of(typed.strokes) } else { 0 })
}

spec fn leave_out_the_same(a: [Sequence?], b: [Sequence?]) -> Bool {
  a.size == b.size and every index in 0..a.size { (a[index] is none) == (b[index] is none) }
}

// Pressing the sequences in order, from English, types just their messages.
pub spec fn are_exact(layout: Layout, sequences: [Sequence?], texts: [Text]) -> Bool {
  after_sequences(layout, :english, sequences, texts) is not none
}

// No way of typing the same messages in order takes less than `effort`.
pub spec fn are_unbeaten(
  layout: Layout,
  sequences: [Sequence?],
  texts: [Text],
  effort: Int,
) -> Bool {
  every other: [Sequence?] {
    if leave_out_the_same(other, sequences) and are_exact(layout, other, texts) {
      effort <= total_effort(other)
    }
  }
}

// A message has a sequence if some way of typing the possible ones before it lets it be typed.
pub spec fn are_complete(layout: Layout, sequences: [Sequence?], texts: [Text]) -> Bool {
  sequences.size == texts.size and every earlier: [Sequence?], strokes: [Stroke] {
    at = earlier.size
    if at < texts.size
        and leave_out_the_same(earlier, sequences[..at])
        and after_sequences(layout, :english, earlier, texts[..at]) is some(language)
        and types(layout, language, strokes, texts[at].char_list()) {
      sequences[at] is not none
    }
  }
}
