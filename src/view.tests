// A Session runs the view with no terminal.
import extra/tui
import ./helpers { layout_of }
import ./plain_table { standard }

const down = "\x1b[B"
const right = "\x1b[C"

type Screen { app: App, session: ui.Session = ui.Session.new((80, 24)) }

fn standard_screen() -> Screen { Screen { app: App(standard(), ["qq \u{5d0}\n", "f"]) } }

fn Screen.frame(edit self) -> tui.Frame {
  @session.render((edit provider) => with ui.View = edit provider { show(edit @app) })
}

// Returns what's then on the screen, with each run of spaces made into one.
fn Screen.press(edit self, keys: Str) -> Text {
  @session.send_keys(keys)
  @frame().text().lines().map(line => line.words().list().join(" ")).join("\n")
}

fn Screen.highlighted(edit self) -> Text { ui.highlighted_text(@frame()).trim() }

test "the first screen has the table, the totals and the finger load" {
  var screen = standard_screen()
  expect screen.press("").contains(
    each("T t T -- -- alef T -- --", "Effort 27", "Switches 1", "L little 43%", "Every message")
  )
}

test "the cursor stays in view, and stops at the table's corner" {
  var screen = Screen { app: App(layout_of(["RAlt he+both tav", "` en x"]), []) }
  screen.session.resize(each((80, 24), (30, 16), (200, 80)))
  _ = screen.press(down.repeat(60) + right.repeat(9))
  expect screen.highlighted() == "tav"
  _ = screen.press("\x1b[5~\x1b[D".repeat(9))
  expect screen.highlighted() == "x"
}

test "a character on a layer that can't be reached is impossible" {
  var screen = Screen { app: App(layout_of(["Q en+shift alef"]), ["\u{5d0}"]) }
  expect screen.press(right)
    .contains(each("Impossible: alef", "alef (unavailable", "0 of 1 message"))
}
