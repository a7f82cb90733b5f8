// Why no way of typing the sample is cheaper than the one that's found, or types more of it.
part of sequences

// The efforts carry past an impossible message.
spec fn is_step(
  repertoire: Repertoire,
  before: Efforts,
  text: Text,
  is_possible: Bool,
  after: Efforts,
) -> Bool {
  if is_possible { return is_floor(repertoire, before, text.char_list(), after) }
  is_floor(repertoire, before, text.char_list(), [none, none]) and after == before
}

spec fn is_survey(
  repertoire: Repertoire,
  texts: [Text],
  efforts: [Efforts],
  is_possible: [Bool],
) -> Bool {
  efforts.size == texts.size + 1
    and is_possible.size == texts.size
    and efforts[0] == first_efforts
    and every at in 0..texts.size {
      is_step(repertoire, efforts[at], texts[at], is_possible[at], efforts[at + 1])
    }
}

// The sequences are for the messages from `first` on, and leave out just the impossible ones.
spec fn are_for_possible(sequences: [Sequence?], is_possible: [Bool], first: Int) -> Bool {
  0 <= first
    and first + sequences.size <= is_possible.size
    and every at in 0..sequences.size { (sequences[at] is not none) == is_possible[first + at] }
}

proof fn no_part_is_cheaper(
  repertoire: Repertoire,
  texts: [Text],
  efforts: [Efforts],
  is_possible: [Bool],
  first: Int,
  from: Language,
  other: [Sequence?],
) {
  require is_survey(repertoire, texts, efforts, is_possible)
  require are_for_possible(other, is_possible, first)
  claim if after_sequences(repertoire.layout, from, other, texts[first..first + other.size])
      is some(end) {
    at_most(
      least_ready(repertoire, efforts[first + other.size], end),
      plus(least_ready(repertoire, efforts[first], from), total_effort(other)),
    )
  }

  if other.size > 0 {
    prove is_step(repertoire, efforts[first], texts[first], is_possible[first], efforts[first + 1])
    if other[0] is some(sequence) {
      next = language_after(repertoire.layout, from, sequence.strokes)
      no_part_is_cheaper(repertoire, texts, efforts, is_possible, first + 1, next, other[1..])
    } else {
      no_part_is_cheaper(repertoire, texts, efforts, is_possible, first + 1, from, other[1..])
    }
  }
}

proof fn none_are_cheaper(
  repertoire: Repertoire,
  texts: [Text],
  efforts: [Efforts],
  is_possible: [Bool],
  found: [Sequence?],
) {
  require is_survey(repertoire, texts, efforts, is_possible)
  require found.size == texts.size and are_for_possible(found, is_possible, 0)
  require cheaper_language(efforts[texts.size]) is some(end)
    and efforts[texts.size][Int(end)] == total_effort(found)
  claim are_unbeaten(repertoire.layout, found, texts, total_effort(found))

  prove every other: [Sequence?] {
    if leave_out_the_same(other, found) and are_exact(repertoire.layout, other, texts) {
      total_effort(found) <= total_effort(other)
    }
  } by {
    no_part_is_cheaper(repertoire, texts, efforts, is_possible, 0, :english, other)
  }
}

proof fn none_are_missed(
  repertoire: Repertoire,
  texts: [Text],
  efforts: [Efforts],
  is_possible: [Bool],
  found: [Sequence?],
) {
  require is_survey(repertoire, texts, efforts, is_possible)
  require found.size == texts.size and are_for_possible(found, is_possible, 0)
  claim are_complete(repertoire.layout, found, texts)

  prove every earlier: [Sequence?], strokes: [Stroke] {
    if earlier.size < texts.size
        and leave_out_the_same(earlier, found[..earlier.size])
        and after_sequences(repertoire.layout, :english, earlier, texts[..earlier.size])
          is some(language)
        and types(repertoire.layout, language, strokes, texts[earlier.size].char_list()) {
      found[earlier.size] is not none
    }
  } by {
    no_part_is_cheaper(repertoire, texts, efforts, is_possible, 0, :english, earlier)
  }
}
