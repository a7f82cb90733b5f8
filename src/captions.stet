// Lays out a key sequence for the screen. Each stroke's keys go above what they do.
import ./board { Stroke }
import ./layout { Action, Layout }
import ./names
import ./typing { Sequence, action_of, language_after }

pub data Caption { stroke: Stroke, action: Action, keys: Text, name: Text, left: Int, top: Int }

spec fn Caption.is_of(self, layout: Layout, sequence: Sequence, at: Int) -> Bool {
  sequence.strokes.get(at) == @stroke
    and @action
      == action_of(layout, language_after(layout, sequence.start, sequence.strokes[..at]), @stroke)
    and @keys == @stroke.label()
    and @name == names.of_action(@action)
}

spec fn Caption.right(self) -> Int { @left + max(@keys.char_count(), @name.char_count()) }

spec fn Caption.follows(self, before: Caption) -> Bool {
  (@top == before.top and @left > before.right()) or (@top == before.top + 2 and @left == 0)
}

// The last column is kept for an ellipsis. Even a tiny screen gets one caption.
spec fn Caption.is_within(self, columns: Int, rows: Int) -> Bool {
  (@left == 0 or (@left > 0 and @right() < columns)) and (@top == 0 or 0 < @top <= rows - 2)
}

// Gives as many strokes as fit, starting at `first`.
pub fn lay_out(
  layout: Layout,
  sequence: Sequence,
  first: Size,
  columns: Size,
  rows: Size,
) -> List<Caption> {
  require first <= sequence.strokes.size

  // No stroke is skipped, repeated or changed, and each is named in the language that it's made in.
  claim first + result.size <= sequence.strokes.size
  claim result.size > 0 or first == sequence.strokes.size
  claim every index, caption in result { caption.is_of(layout, sequence, first + index) }

  // They read in order, and none hides another or runs off the screen for want of wrapping.
  claim every index in 1..result.size { result[index].follows(result[index - 1]) }
  claim every caption in result { caption.is_within(columns, rows) }

  var captions = List<Caption>(), language = sequence.start, left = 0, top = 0
  for at, stroke in sequence.strokes {
    invariant language == language_after(layout, sequence.start, sequence.strokes[..at])
    invariant captions.size == max(at - first, 0)
    invariant if captions.last() is some(last) {
      left == last.right() + 1 and top == last.top
    } else {
      left == 0 and top == 0
    }

    action = action_of(layout, language, stroke)
    if action is :switch { language = language.other() }
    if at < first { continue }

    (keys, name) = (stroke.label(), names.of_action(action))
    width = max(keys.char_count(), name.char_count())
    if left > 0 and left + width >= columns {
      if top + 4 > rows { break }
      (left, top) = (0, top + 2)
    }

    captions.push(Caption { stroke, action, keys, name, left, top })
    left += width + 1
  }

  captions
}
