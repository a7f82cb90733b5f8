import io
import random
import system { FakeDisk }
import ./board { Key }
import ./helpers { layout_of, team_sample }
import ./known_file
import ./layout { Action, Layout, layers }
import ./plain_table { standard }
import ./test_keys { backspace, down, end, right }
import ./test_screen { Screen, standard_screen }

with Fs, Disk, FileInfo, FileControl = FakeDisk.new()

// The rows of the list, without its scroll bar.
fn listed_in(text: Str) -> List<Text> {
  text.lines().filter(line => line.contains(" to ")).map(line => "{line.cut_last(')').0})")
}

test "an edit is listed until it's undone, and a pin isn't a change" {
  var screen = standard_screen()
  expect screen.press("p5").lines()[1] == "Nothing has changed."
  text = screen.press("1{right}{backspace}5")
  expect text.lines()[1] == "1 cell changed, on 1 key"
  expect listed_in(text) == ["Q in en+shift (Q to --)"]
  expect screen.press("u").lines()[1] == "Nothing has changed."
}

test "a saved edit is still a change, even if the known layout came from the same file" {
  var known = standard()
  known.assign(:j, layers[0], :character('e'))
  io.save("layout.txt", plain_table.format(known))
  var screen = Screen.open([], known)
  expect screen.press("5").contains("Nothing has changed.")
  expect screen.press("1{right}{backspace}s5")
    .contains(each("all saved", "1 cell changed, on 1 key"))
}

test "the list has just the cells that differ, in the table's order" {
  var rng = random.new(11)
  actions: List<Action> = [:empty, :shift, :character('e'), :character('\u{5d0}')]
  for round in 0..20 {
    var layout = standard(), expected = List<Text>()
    for key in Key.all {
      for layer in layers {
        if rng.below(100) > round { continue }
        held = names.of_action(layout.action(key, layer))
        layout.assign(key, layer, actions[rng.below(actions.size)])
        holds = names.of_action(layout.action(key, layer))
        if held != holds {
          expected.push("{key.label} in {layer.label()} ({held} to {holds})")
        }
      }
    }

    io.save("layout.txt", plain_table.format(layout))
    var screen = Screen.open([])
    screen.session.resize((80, 200))
    expect listed_in(screen.press("5")) == expected
  }
}

test "a long list scrolls to its end" {
  var screen = Screen(Layout.blank(), [])
  expect listed_in(screen.press("5"))[0] == "` in en (` to --)"
  expect listed_in(screen.press(down))[0] == "` in en+shift (~ to --)"
  expect listed_in(screen.press(end)).last() == "RAlt in he+shift (AltGr to --)"
}

test "a lost message and a gained one are left out of both layouts' figures" {
  var layout = standard()
  layout.assign(:quote, layers[2], :empty)
  layout.assign(:g, layers[2], :character('\u{1f389}'))
  var screen = Screen(layout, team_sample())
  expect screen.press("").contains(each("Effort 3,000", "in 17 of 19 messages"))
  expect screen.press("5").contains(
    each(
      "2 cells changed, on 2 keys",
      "Effort 2,920 2,920",
      """
        in the 16 messages that both can type
        Lost: 1 message, first on line 10
        Gained: 1 message, first on line 17
        """,
    )
  )
}

test "each figure is given for both layouts, and follows an edit and its undo" {
  // The edit turns Caps 5 6 Caps F Caps 5 6 into Q F Q.
  known = layout_of(["Caps en Switch", "Caps he Switch", "5 he dead-acute", "6 he e", "F en f"])
  var screen = Screen.open(["éfé"], known)
  expect screen.press("5").contains("Effort 40 40")
  text = screen.press("1\ré\r5")
  expect text.contains("""
    Known Now
    Effort 40 11
    Strokes 8 3
    Awkward 4 0
    Switches 3 0
    in the 1 message that both can type
    """)
  expect not text.contains("Lost") and not text.contains("Gained")
  expect screen.press("u").contains("Effort 40 40")
}

test "lost messages are counted with commas, and their first line has none" {
  var screen = Screen(standard(), List<Text>.filled(1500, "a") + List<Text>.filled(1200, "q"))
  text = screen.press("{backspace}5")
  expect text.contains("in the 1,500 messages that both can type")
  expect text.contains("Lost: 1,200 messages, first on line 1501") and not text.contains("Gained")
}

test "a saved layout can be the known one, for a new layout or for itself" {
  var screen = Screen(standard(), team_sample())
  expect screen.press("4\rs").contains("all saved")
  io.rename("layout.txt", "mine.txt")
  known = known_file.load("mine.txt")
  screen = Screen.open(team_sample(), known)
  expect screen.press("").contains(each("new layout", "Effort 3,005"))
  expect screen.state.app.replay.layout.action(:j, layers[0]) == :character('e')
  expect screen.press("5").contains("Nothing has changed.")

  io.rename("mine.txt", "layout.txt")
  screen = Screen.open(team_sample(), known_file.load("layout.txt"))
  expect screen.press("{right}{backspace}s5")
    .contains(each("all saved", "1 cell changed, on 1 key"))
}
