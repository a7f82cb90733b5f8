// Runs the whole view with no terminal, for each page's tests. They have to provide a disk.
import io
import extra/term_ui as ui
import extra/tui
import ./board { Key }
import ./helpers { single_spaced }
import ./layout { Layout, layers }
import ./layout_file { LayoutFile }
import ./names
import ./plain_table { standard }
import ./view

pub data Screen { state: view.State, session: ui.Session = ui.Session.new((80, 24)) }

// The standard layout starts with no file, as it does for a new designer.
pub fn Screen.new(layout: Layout, messages: [Text]) -> Screen {
  if layout != standard() { io.save("layout.txt", plain_table.format(layout)) }
  Screen.open(messages)
}

pub fn Screen.open(messages: [Text], known: Layout = standard()) -> Screen {
  Screen { state: view.State(LayoutFile.open("layout.txt", known), known, messages) }
}

// What the file holds, or the standard layout if there's no file.
pub fn saved_layout() -> Layout { LayoutFile.open("layout.txt", standard()).layout }

pub fn standard_screen() -> Screen { Screen(standard(), ["qq \u{5d0}\n", "f"]) }

pub fn Screen.frame(edit self) -> tui.Frame {
  @session.render((edit provider) => with ui.View = edit provider {
    view.show_and_plan(edit @state, _ => {})
  })
}

// Returns what's then on the screen, with each run of spaces made into one.
pub fn Screen.press(edit self, keys: Str) -> Text {
  @session.send_keys(keys, uses_alt: view.uses_alt)
  @frame().text().lines().map(line => single_spaced(line)).join("\n")
}

pub fn Screen.highlighted(edit self) -> Text { single_spaced(ui.highlighted_text(@frame())) }

// The words that are drawn in a matching style, in reading order.
pub fn Screen.words_where(edit self, matches: fn(tui.Style) -> Bool) -> Text {
  runs = @frame().runs().flat_map(row => row.filter(run => matches(run.style)))
  single_spaced(runs.map(run => run.text).join(" "))
}

// The rows of the Swaps page's list.
pub fn suggestions_in(text: Str) -> List<Text> {
  rows = text.lines().filter(line => line.words().first() is some("English" | "Hebrew"))
  rows.filter(row => not row.ends_with(" is locked.")).map(row => "{row}")
}

// What these keys type in English, with nothing held.
pub fn Screen.english_of(self, keys: [Key]) -> Text {
  keys.map(key => names.of_action(@state.app.replay.layout.action(key, layers[0]))).join("")
}
