// The page that says what in the sample can't be typed, and why.
import unicode
import extra/term_ui as ui
import ./names
import ./replay { Missing, Replay }
import ./styles

pub fn show(replay: Replay) {
  if replay.impossible_lines.is_empty() {
    ui.text("Every message can be typed.", style: styles.good)
  }

  if replay.stranded_lines.first() is some(line) {
    count = replay.stranded_lines.size.with_noun("message needs", "messages need")
    ui.text("{count} a switch back to English, first on line {line}.", style: styles.bad)
  }

  if not replay.missing.is_empty() {
    ui.label(columns("Character", "Times", "Line", "Why"), style: styles.heading)
  }

  ui.scroll_list("missing", replay.missing.size, index => ui.label(describe(replay.missing[index])))
}

fn describe(missing: Missing) -> Text {
  why = match missing.cell {
    some(cell) => "{cell.label()} is out of reach"
    none => "no available key types it"
  }

  columns(names.of_char(missing.char), missing.count.with_commas(), "{missing.first_line}", why)
}

fn columns(name: Str, count: Str, line: Str, why: Str) -> Text {
  "{unicode.pad_end(name, 26)} {count.pad_start(9)} {line.pad_start(7)}  {why}"
}
