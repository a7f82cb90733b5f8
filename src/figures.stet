// Shows what it took to type the sample: the totals, each finger's load, and what was impossible.
import extra/term_ui as ui
import ./app { App }
import ./board { Finger }
import ./names
import ./replay { Replay, Totals }
import ./styles

const fingers_per_hand = 5

pub fn show(app: App) {
  totals = app.replay.totals
  ui.row(height: :fixed(fingers_per_hand), gap: 2, () => {
    ui.column(width: :fixed(32), () => show_totals(app))
    ui.column(width: :fill, () => show_hand("L", Finger.all[..fingers_per_hand], totals))
    ui.column(width: :fill, () => show_hand("R", Finger.all[fingers_per_hand..], totals))
  })

  show_impossible(app.replay)
}

fn show_totals(app: App) {
  totals = app.replay.totals
  earlier = app.earlier_totals
  show_total("Effort", totals.effort, earlier?.effort)
  show_total("Strokes", totals.strokes, earlier?.strokes)
  show_total("Awkward", totals.awkward, earlier?.awkward)
  show_total("Switches", totals.switches, earlier?.switches)

  count = app.replay.messages.size
  typed_count = (count - app.replay.impossible_lines.size).with_commas()
  ui.label("in {typed_count} of {count.with_noun("message", "messages")}", style: styles.muted)
}

fn show_total(title: Str, value: Int, earlier: Int?) {
  ui.row(gap: 1, () => {
    ui.label(title.pad_end(9) + value.with_commas())
    before = earlier else return
    if value > before {
      ui.label("(+{(value - before).with_commas()})", style: styles.bad)
    }

    if value < before {
      ui.label("(-{(before - value).with_commas()})", style: styles.good)
    }
  })
}

// The busiest finger fills its bar.
fn show_hand(hand: Str, fingers: [Finger], totals: Totals) {
  loads = Finger.all.map(finger => totals.load_on(finger))
  busiest = loads.max() else panic("there are fingers")
  for finger in fingers {
    load = loads[Int(finger)]
    percent = if load == 0 { 0.0 } else { 100.0 * F64(load) / F64(loads.sum()) }
    ui.row(gap: 1, () => {
      ui.label("{hand} {finger.label.pad_end(6)} {percent.to_fixed(0).pad_start(3)}%")
      ui.progress_bar(load, max(busiest, 1), style: styles.special)
    })
  }
}

fn show_impossible(replay: Replay) {
  if replay.impossible_lines.is_empty() {
    return ui.label("Every message can be typed.", style: styles.good)
  }

  var causes = replay.missing.map(missing => names.of_char(missing.char))
  if not replay.stranded_lines.is_empty() { causes.insert(0, "(no switch back to English)") }
  ui.label("Impossible: {causes.join(" ")}", style: styles.bad)
}
