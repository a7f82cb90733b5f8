// What each figure means, counted a stroke at a time. The code counts like strokes together.
part of replay

// One of the numbers in `Totals`.
pub spec type Total = effort | strokes | awkward | switches | presses(Key)

// Anything that's a sum over strokes. A replay's usage is proved to give each figure as its
// messages would, which is why both the totals and the suggestions can be worked out from it.
pub spec type Figure =
  | total(Total)
  | saving(Swap)   // What the strokes would save by following their keys.
  | blocked(Swap)  // How many of them couldn't follow.

spec fn Total.of_stroke(self, layout: Layout, language: Language, stroke: Stroke) -> Int {
  match self {
    :effort => stroke.effort()
    :strokes => 1
    :awkward => if stroke.is_awkward() { 1 } else { 0 }
    :switches => if action_of(layout, language, stroke) is :switch { 1 } else { 0 }
    :presses(key) => stroke.keys().count_of(key)
  }
}

pub spec fn Figure.of_stroke(self, layout: Layout, language: Language, stroke: Stroke) -> Int {
  match self {
    :total(total) => total.of_stroke(layout, language, stroke)
    :saving(swap) =>
      stroke.effort() - (moved_stroke(layout, swap, language, stroke) else stroke).effort()
    :blocked(swap) => if moved_stroke(layout, swap, language, stroke) is none { 1 } else { 0 }
  }
}

pub spec fn Figure.of_sequence(self, layout: Layout, from: Language, strokes: [Stroke]) -> Int {
  last = strokes.last() else return 0
  start = strokes[..strokes.size - 1]
  @of_sequence(layout, from, start) + @of_stroke(layout, language_after(layout, from, start), last)
}

pub spec fn Figure.of_message(self, layout: Layout, message: Message) -> Int {
  :typed(sequence) = message.outcome else return 0
  @of_sequence(layout, sequence.start, sequence.strokes)
}

pub spec fn Figure.of_messages(self, layout: Layout, messages: [Message]) -> Int {
  messages.sum(message => @of_message(layout, message))
}

pub spec fn Figure.of_usage(
  self,
  layout: Layout,
  usage: [MapEntry<(Language, Stroke), Int>],
) -> Int {
  usage.sum(entry => entry.value * @of_stroke(layout, entry.key.0, entry.key.1))
}

spec fn Totals.get(self, total: Total) -> Int {
  match total {
    :effort => @effort
    :strokes => @strokes
    :awkward => @awkward
    :switches => @switches
    :presses(key) => @presses.get(key) else 0
  }
}

// The effort that's shown is the one that the search keeps down.
pub proof fn effort_is_total(layout: Layout, messages: [Message]) {
  claim Figure.total(:effort).of_messages(layout, messages) == total_effort(sequences_of(messages))

  if messages.last() is some(last) {
    earlier = messages[..messages.size - 1]
    effort_is_total(layout, earlier)
    if last.outcome is :typed(sequence) { effort_is_sum(layout, sequence.start, sequence.strokes) }
  }
}

proof fn effort_is_sum(layout: Layout, from: Language, strokes: [Stroke]) {
  claim Figure.total(:effort).of_sequence(layout, from, strokes) == effort_of(strokes)
}
