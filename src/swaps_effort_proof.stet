// Why a swap saves at least what it says. The present sequences, once they follow their keys, are
// one way of typing the same messages, and the sample's new total is beaten by none.
part of swaps

// Every present stroke can follow the swap, and together they save what the suggestion says.
pub spec fn Suggestion.is_counted_for(self, replay: Replay) -> Bool {
  @saving > 0
    and @saving == Figure.saving(@swap).of_usage(replay.layout, replay.usage.entry_list())
    and Figure.blocked(@swap).of_usage(replay.layout, replay.usage.entry_list()) == 0
}

spec fn moved_strokes(layout: Layout, swap: Swap, from: Language, strokes: [Stroke]) -> [Stroke] {
  claim result.size == strokes.size

  last = strokes.last() else return []
  start = strokes[..strokes.size - 1]
  moved = moved_stroke(layout, swap, language_after(layout, from, start), last) else last
  moved_strokes(layout, swap, from, start) + [moved]
}

spec fn moved_sequence(layout: Layout, swap: Swap, message: Message) -> Sequence? {
  :typed(sequence) = message.outcome else return none
  Sequence { ..sequence, strokes: moved_strokes(layout, swap, sequence.start, sequence.strokes) }
}

spec fn moved_sequences(layout: Layout, swap: Swap, messages: [Message]) -> [Sequence?] {
  messages.map(message => moved_sequence(layout, swap, message))
}

proof fn strokes_follow(layout: Layout, swap: Swap, from: Language, strokes: [Stroke]) {
  claim Figure.blocked(swap).of_sequence(layout, from, strokes) >= 0
  claim effort_of(moved_strokes(layout, swap, from, strokes))
    == effort_of(strokes) - Figure.saving(swap).of_sequence(layout, from, strokes)
  claim if after_strokes(layout, from, strokes) is some(typed)
      and Figure.blocked(swap).of_sequence(layout, from, strokes) == 0 {
    after_strokes(layout.swapped(swap), from, moved_strokes(layout, swap, from, strokes)) == typed
  }

  if strokes.last() is some(last) {
    start = strokes[..strokes.size - 1]
    strokes_follow(layout, swap, from, start)
    if after_strokes(layout, from, start) is some(typed)
        and after_stroke(layout, typed, last) is some(next)
        and moved_stroke(layout, swap, typed.language, last) is some(moved) {
      prove after_stroke(layout.swapped(swap), typed, moved) == next
      prove moved_strokes(layout, swap, from, strokes)
        == moved_strokes(layout, swap, from, start) + [moved]
    }
  }
}

proof fn messages_follow(layout: Layout, swap: Swap, from: Language, messages: [Message]) {
  claim Figure.blocked(swap).of_messages(layout, messages) >= 0
  claim total_effort(moved_sequences(layout, swap, messages))
    == total_effort(sequences_of(messages)) - Figure.saving(swap).of_messages(layout, messages)
  claim if after_sequences(layout, from, sequences_of(messages), texts_of(messages)) is some(end)
      and Figure.blocked(swap).of_messages(layout, messages) == 0 {
    moved = moved_sequences(layout, swap, messages)
    after_sequences(layout.swapped(swap), from, moved, texts_of(messages)) == end
  }

  if messages.first() is some(first) {
    rest = messages[1..]
    prove moved_sequences(layout, swap, messages)
      == [moved_sequence(layout, swap, first)] + moved_sequences(layout, swap, rest)
    prove sequences_of(messages) == [first.sequence()] + sequences_of(rest)
    prove texts_of(messages)[1..] == texts_of(rest)
    prove every figure: Figure {
      figure.of_messages(layout, messages)
        == figure.of_message(layout, first) + figure.of_messages(layout, rest)
    }

    if first.outcome is :typed(sequence) {
      strokes_follow(layout, swap, sequence.start, sequence.strokes)
      messages_follow(layout, swap, language_after(layout, from, sequence.strokes), rest)
    } else {
      messages_follow(layout, swap, from, rest)
    }
  }
}

pub proof fn swap_saves_what_it_says(before: Replay, suggestion: Suggestion, after: Replay) {
  require suggestion.is_counted_for(before) and keeps_possible_messages(before, after)
  require after.layout == before.layout.swapped(suggestion.swap)
  claim after.totals.effort <= before.totals.effort - suggestion.saving

  moved = moved_sequences(before.layout, suggestion.swap, before.messages)
  messages_follow(before.layout, suggestion.swap, :english, before.messages)
  effort_is_total(before.layout, before.messages)

  // So the moved sequences are among those that can't beat the new total.
  prove leave_out_the_same(moved, sequences_of(after.messages))
}
