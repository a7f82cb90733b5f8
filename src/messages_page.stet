// The page that lists the sample's messages, and shows the key sequence for one of them.
import extra/term_ui as ui
import extra/tui { Frame, Style }
import ./captions { Caption, lay_out }
import ./layout { Layout }
import ./names
import ./replay { Message, Replay }
import ./styles
import ./typing { Sequence }

// A message may be far too long to spell out for every frame.
const preview_bytes = 1000
const strokes_per_scroll = 8
const awkward_style = Style { ..styles.notice, underline: true }

pub data Position { message: Size = 0, first_stroke: Size = 0 }

pub fn show(replay: Replay, edit position: Position) {
  selected = ui.list("messages", replay.messages.size, position.message, index => {
    show_preview(index + 1, replay.messages[index])
  })

  if selected != position.message { position = Position { message: selected } }

  ui.separator()
  ui.column(height: :fill, () => {
    message = replay.messages.get(selected) else return ui.text("The sample is empty.")
    match message.outcome {
      :typed(sequence) => show_sequence(replay.layout, sequence, edit position.first_stroke)
      :lacks(chars) => {
        lacking = Set.of(chars).map(char => names.of_char(char)).join(" ")
        ui.text("No key sequence types this message, because of: {lacking}", style: styles.bad)
      }
      :stranded => ui.text("This message needs a switch back to English.", style: styles.bad)
    }
  })
}

fn show_preview(line_number: Int, message: Message) {
  text = names.spell(message.text.trim_suffix("\n").first_bytes(preview_bytes))
  (mark, style) = if message.is_possible() { (" ", styles.plain) } else { ("✗", styles.bad) }
  ui.label("{line_number}".pad_start(3) + " {mark} {text}", style: style)
}

fn show_sequence(layout: Layout, sequence: Sequence, edit first: Size) {
  strokes = sequence.strokes
  if first >= strokes.size { first = 0 }  // An edit has shortened the sequence.

  effort = strokes.sum(stroke => stroke.effort())
  count = strokes.size.with_noun("stroke", "strokes")
  heading = "{count}, effort {effort.with_commas()}, starts in {sequence.start.label}"
  ui.row(gap: 1, () => {
    ui.label(heading, style: styles.heading)
    if first > 0 { ui.label("(from stroke {(first + 1).with_commas()})") }
    ui.spacer()
    ui.label("awkward", style: awkward_style)
  })

  ui.with_size((columns, rows) => show_strokes(layout, sequence, edit first, columns, rows))
}

// A small screen scrolls by fewer strokes, so that none is passed over unseen.
fn show_strokes(layout: Layout, sequence: Sequence, edit first: Size, columns: Size, rows: Size) {
  count = sequence.strokes.size
  shown = lay_out(layout, sequence, first, columns, rows)
  has_more = first + shown.size < count
  ui.canvas((edit frame) => draw_captions(edit frame, shown, has_more))

  if first > 0 and ui.is_pressed(:left, help: "earlier strokes") {
    var start: Size = max(first - strokes_per_scroll, 0)
    while start + lay_out(layout, sequence, start, columns, rows).size < first { start += 1 }
    first = start
  }

  // The help for Right stays at the end. If it went, Left might count on a row that it then lost.
  next = first + min(strokes_per_scroll, shown.size)
  if (first > 0 or next < count) and ui.is_pressed(:right, help: "later strokes") {
    if next < count { first = next }
  }
}

fn draw_captions(edit frame: Frame, shown: [Caption], has_more: Bool) {
  for caption in shown {
    keys_style = if caption.stroke.is_awkward() { awkward_style } else { styles.heading }
    name_style = if caption.action is :character(_) { styles.muted } else { styles.special }
    frame.put(caption.left, caption.top, caption.keys, keys_style)
    frame.put(caption.left, caption.top + 1, caption.name, name_style)
  }

  if has_more and shown.last() is some(last) {
    frame.put(frame.columns - 1, last.top, "…", styles.plain)
  }
}
