// The key sequences for a whole sample, which is one text that's typed from top to bottom. In a
// list of them, none stands for a message that's left out.
import ./board { Stroke }
import ./layout { Layout }
import ./repertoire { Repertoire }
import ./search {
  Efforts, cheaper_language, cheapest_sequence, effort_of, efforts_after, first_efforts,
}
import ./typing { Sequence, after_sequences, types }

pub spec fn total_effort(sequences: [Sequence?]) -> Int {
  sequences.sum(sequence => if sequence is some(typed) { effort_of(typed.strokes) } else { 0 })
}

spec fn leave_out_the_same(a: [Sequence?], b: [Sequence?]) -> Bool {
  a.size == b.size and every index in 0..a.size { (a[index] is none) == (b[index] is none) }
}

// Pressing the sequences in order, from English, types just their messages.
pub spec fn are_exact(layout: Layout, sequences: [Sequence?], texts: [Text]) -> Bool {
  after_sequences(layout, :english, sequences, texts) is not none
}

// No way of typing the same messages in order takes less than `effort`.
pub spec fn are_unbeaten(
  layout: Layout,
  sequences: [Sequence?],
  texts: [Text],
  effort: Int,
) -> Bool {
  every other: [Sequence?] {
    if leave_out_the_same(other, sequences) and are_exact(layout, other, texts) {
      effort <= total_effort(other)
    }
  }
}

// A message has a sequence if some way of typing the possible ones before it lets it be typed.
pub spec fn are_complete(layout: Layout, sequences: [Sequence?], texts: [Text]) -> Bool {
  sequences.size == texts.size and every earlier: [Sequence?], strokes: [Stroke] {
    at = earlier.size
    if at < texts.size
        and leave_out_the_same(earlier, sequences[..at])
        and after_sequences(layout, :english, earlier, texts[..at]) is some(language)
        and types(layout, language, strokes, texts[at].char_list()) {
      sequences[at] is not none
    }
  }
}

// A message may take a dearer sequence if that saves more later, so none is chosen until the end of
// the sample is known. This goes down the sample for the efforts, and back up it for the sequences.
pub fn cheapest_sequences(repertoire: Repertoire, texts: [Text]) -> List<Sequence?> {
  claim are_exact(repertoire.layout, result, texts)
  claim are_unbeaten(repertoire.layout, result, texts, total_effort(result))
  claim are_complete(repertoire.layout, result, texts)

  // `before` has the efforts that come before each message, or none if the message is impossible.
  var before = List<Efforts?>(), efforts = first_efforts
  for text in texts {
    after = efforts_after(repertoire, efforts, text.char_list())
    if cheaper_language(after) is none {
      before.push(none)
    } else {
      before.push(efforts)
      efforts = after
    }
  }

  var language = cheaper_language(efforts) else panic("the possible messages can be typed")
  var sequences = List<Sequence?>.filled(texts.size, none)
  for index in reverse 0..texts.size {
    earlier = before[index] else continue
    sequence = cheapest_sequence(repertoire, earlier, texts[index].char_list(), language)
    language = sequence.start
    sequences[index] = sequence
  }

  sequences
}
