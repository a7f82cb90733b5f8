// The key sequences for a whole sample, which is one text that's typed from top to bottom. In a
// list of them, none stands for a message that's left out.
part sequences_proof

import ./board { Stroke }
import ./layout { Language, Layout }
import ./repertoire { Repertoire }
import ./search {
  Efforts, at_most, cheaper_language, cheapest_sequence, effort_of, efforts_after, first_efforts,
  is_floor, least_ready, plus,
}
import ./typing { Sequence, after_sequences, language_after, types }

pub spec fn total_effort(sequences: [Sequence?]) -> Int {
  sequences.sum(sequence => if sequence is some(typed) { effort_of(typed.strokes) } else { 0 })
}

pub spec fn leave_out_the_same(a: [Sequence?], b: [Sequence?]) -> Bool {
  a.size == b.size and every index in 0..a.size { (a[index] is none) == (b[index] is none) }
}

// Pressing the sequences in order, from English, types just their messages.
pub spec fn are_exact(layout: Layout, sequences: [Sequence?], texts: [Text]) -> Bool {
  after_sequences(layout, :english, sequences, texts) is not none
}

// No way of typing the same messages in order takes less than `effort`.
pub spec fn are_unbeaten(
  layout: Layout,
  sequences: [Sequence?],
  texts: [Text],
  effort: Int,
) -> Bool {
  every other: [Sequence?] {
    if leave_out_the_same(other, sequences) and are_exact(layout, other, texts) {
      effort <= total_effort(other)
    }
  }
}

// A message has a sequence if some way of typing the possible ones before it lets it be typed.
pub spec fn are_complete(layout: Layout, sequences: [Sequence?], texts: [Text]) -> Bool {
  sequences.size == texts.size and every earlier: [Sequence?], strokes: [Stroke] {
    at = earlier.size
    if at < texts.size
        and leave_out_the_same(earlier, sequences[..at])
        and after_sequences(layout, :english, earlier, texts[..at]) is some(language)
        and types(layout, language, strokes, texts[at].char_list()) {
      sequences[at] is not none
    }
  }
}

// A message may take a dearer sequence if that saves more later, so none is chosen until the end of
// the sample is known. This goes down the sample for the efforts, and back up it for the sequences.
pub fn cheapest_sequences(repertoire: Repertoire, texts: [Text]) -> List<Sequence?> {
  claim are_exact(repertoire.layout, result, texts)
  claim are_unbeaten(repertoire.layout, result, texts, total_effort(result))
  claim are_complete(repertoire.layout, result, texts)

  (efforts, is_possible) = survey(repertoire, texts)
  end = cheaper_language(efforts[texts.size]) else panic("the possible messages can be typed")
  var sequences = List<Sequence?>.filled(texts.size, none), language = end
  for index in reverse 0..texts.size {
    // The sequences so far are for the possible messages below, and finish a cheapest way to `end`.
    invariant every at in 0..texts.size {
      (sequences[at] is not none) == (at >= index and is_possible[at])
    }

    invariant after_sequences(repertoire.layout, language, sequences[index..], texts[index..])
      == end
    invariant efforts[texts.size][Int(end)]
      == plus(efforts[index][Int(language)], total_effort(sequences[index..]))

    if is_possible[index] {
      sequence = cheapest_sequence(repertoire, efforts[index], texts[index].char_list(), language)
      language = sequence.start
      sequences[index] = sequence
    }
  }

  // The way back up leads to English, since only that has an effort before the first message.
  prove language is :english
  proof none_are_cheaper(repertoire, texts, efforts, is_possible, sequences)
  proof none_are_missed(repertoire, texts, efforts, is_possible, sequences)
  sequences
}

// Returns the efforts before each message and after the last, and which messages are possible.
fn survey(repertoire: Repertoire, texts: [Text]) -> (List<Efforts>, List<Bool>) {
  claim is_survey(repertoire, texts, result.0, result.1)
  claim every at in 0..texts.size {
    if result.1[at] {
      result.0[at + 1] == efforts_after(repertoire, result.0[at], texts[at].char_list())
    }
  }

  var efforts = List.filled(texts.size + 1, first_efforts)
  var is_possible = List.filled(texts.size, false)
  for index, text in texts {
    after = efforts_after(repertoire, efforts[index], text.char_list())
    is_possible[index] = cheaper_language(after) is not none
    efforts[index + 1] = if is_possible[index] { after } else { efforts[index] }
  }

  (efforts, is_possible)
}
