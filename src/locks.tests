// Locking a language: on the Swaps page, and what it leaves of the suggestions and plans.
import random
import system { FakeDisk }
import ./changes { changed_cells }
import ./helpers { layout_of, pin_all_but, team_sample }
import ./layout { Language, Swap }
import ./model
import ./plain_table { standard }
import ./plans { plan }
import ./replay { Replay }
import ./swap_model
import ./swaps { Suggestion, suggest }
import ./test_keys { backspace, down, right }
import ./test_screen { Screen, standard_screen, suggestions_in }

with Fs, Disk, FileInfo, FileControl = FakeDisk.new()

fn changed_labels(screen: Screen) -> List<Text> {
  changed_cells(standard(), screen.state.app.replay.layout).map(cell => cell.label())
}

test "l locks English, then Hebrew, and then lifts the lock" {
  var screen = Screen(standard(), team_sample())
  at_first = screen.press("4")
  expect suggestions_in(at_first).count(row => row.starts_with("Hebrew")) == 5
  expect at_first.contains("l lock") and not at_first.contains("locked")

  text = screen.press("l")
  rows = suggestions_in(text)
  expect text.contains("English is locked.") and text.lines()[0].ends_with("new layout")
  expect rows.size >= 8 and rows.all(row => row.starts_with("Hebrew")) and rows[0].ends_with(" 46")

  next = screen.press("l")
  expect next.contains("Hebrew is locked.") and not next.contains("English is locked.")
  expect screen.press("l") == at_first
}

test "l selects the first row, which Enter then takes" {
  var screen = Screen(standard(), team_sample())
  screen.session.resize((80, each(24, 14)))
  _ = screen.press("4" + down.repeat(7))
  _ = screen.press("l")
  expect screen.highlighted() == "Hebrew U (vav holam) D (gimel) 46"
  expect screen.press("\r").contains(each("Effort 3,055 (-46)", "English is locked."))
}

test "l locks nothing on another page, or in the plan's dialog" {
  var screen = standard_screen()
  _ = screen.press(each("1l", "2l", "3l", "5l", "4al"))
  expect screen.state.app.locked is none
}

test "a lock lasts through a plan that doesn't fit, one that does, and its undo" {
  var screen = Screen(standard(), team_sample())
  expect screen.press("4la").contains("English is locked.")
  expect screen.press("1\r").contains(each("No swap fits.", "English is locked."))
  expect screen.press("a2\r").contains(each("Effort 3,055", "English is locked."))
  expect screen.press("5").contains("─\nD in he (gimel to he)\nV in he (he to gimel)\n")
  expect changed_labels(screen).size == 2
  expect screen.press("u4").contains(each("Effort 3,101", "English is locked."))
}

test "a locked language can be edited by hand, and the lock isn't saved" {
  var screen = Screen(standard(), team_sample())
  expect screen.press("4l1{right}{backspace}5").contains("1 cell changed, on 1 key")
  expect changed_labels(screen) == ["Q in en+shift"]
  expect screen.press("s4").contains(each("all saved", "English is locked."))
  _ = screen.press("q")
  expect screen.session.has_quit()

  screen = Screen.open(team_sample())
  expect not screen.press("4").contains("locked") and changed_labels(screen) == ["Q in en+shift"]
}

test "a lock isn't an edit, so u undoes the one before it, even in the locked language" {
  var screen = Screen(standard(), team_sample())
  expect screen.press("4\rsl").contains(each("all saved", "Effort 3,005 (-96)"))
  expect screen.press("u").contains("English is locked.") and changed_labels(screen) == []
}

test "an empty list says so if the lock is why" {
  (message, locks, language) =
    each(("hello\n", "l", "English"), ("\u{5e9}\u{5dc}\u{5d5}\u{5dd}\n", "ll", "Hebrew"))
  var screen = Screen(standard(), [message])
  expect suggestions_in(screen.press("4")).size > 0
  expect screen.press(locks)
    .contains("\nNo swap of unpinned keys that leaves {language} alone was found to save effort.\n")
}

test "with no lock, an empty list blames only the pins" {
  var screen = Screen(standard(), ["hello\n"])
  expect suggestions_in(screen.press("4")).size == 4
  screen = Screen(pin_all_but(standard(), []), ["hello\n"])
  expect screen.press("4").contains("\nNo swap of unpinned keys was found to save effort.\n")
}

test "an empty list gives just the conditions that the search was under" {
  set_time_limit(120s)
  message = each("f", "hello", "[[[", "\u{5e9}\u{5dc}\u{5d5}\u{5dd}", "hi \u{5d5}")
  layout =
    each(standard(), pin_all_but(standard(), []), pin_all_but(standard(), [:left_bracket, :comma]))
  var screen = Screen(layout, [message])
  _ = screen.press(each("4", "4a440\r"))

  for condition in [" that leaves English alone", " that leaves Hebrew alone", ""] {
    text = screen.press("l")
    excuses = text.lines().filter(line => line.starts_with("No swap")).join("\n")
    expected = "No swap of unpinned keys{condition} was found to save effort."
    expect excuses == if suggestions_in(text).is_empty() { expected } else { "" }
  }
}

test "each lock leaves the other language's swap of the same two keys" {
  (english, hebrew) = ("English [ ([ \{) , (, <) 6", "Hebrew [ (] }) , (tav >) 4")
  var screen = Screen(pin_all_but(standard(), [:left_bracket, :comma]), ["[[[\n", "\u{5e9}]]\n"])
  text = screen.press("4")
  expect text.contains("Effort 47") and suggestions_in(text) == [english, hebrew]
  expect suggestions_in(screen.press("l")) == [hebrew]
  expect suggestions_in(screen.press("l")) == [english]

  planned = screen.press("a440\r")
  expect planned.contains("Effort 41") and planned.contains("Hebrew is locked.")
  expect suggestions_in(planned) == []
  expect changed_labels(screen) == ["[ in en", "[ in en+shift", ", in en", ", in en+shift"]
}

test "with a language locked, swaps follow the model, leave it alone and do no harm" {
  set_time_limit(120s)
  locked = each(Language.all)
  var rng = random.new(15), tried_count = 0
  for _ in 0..1500 {
    before = Replay(swap_model.random_layout(edit rng), model.random_sample(edit rng))
    suggestions = suggest(before, locked)
    expect suggestions == swap_model.suggestions(before, locked)
    for suggestion in suggestions {
      tried_count += 1
      after = Replay(before.layout.swapped(suggestion.swap), before.texts())
      expect swap_model.is_left_alone(before.layout, after.layout, locked)
      expect swap_model.is_harmless(before, after)
    }
  }

  expect tried_count > 100
}

test "with Hebrew locked, an English swap is left out if a shared cell would change Hebrew" {
  (key, level): (Str, Str) = (each("=", "F"), each("+shift", "+altgr", "+both"))
  layout = layout_of(["= en a", "{key} en{level} x", "{key} he{level} x"])
  replay = Replay(pin_all_but(layout, [:equals, :f]), ["a"])
  expect suggest(replay, none).size == 1 and suggest(replay, :hebrew) == []
}

test "with Hebrew locked, a shared cell may be traded for the same thing" {
  layout = layout_of(["= en a", "= he a", "F en b", "F he a"])
  replay = Replay(pin_all_but(layout, [:equals, :f]), ["a"])
  swap = Swap { language: :english, first: :equals, second: :f }
  expect suggest(replay, :hebrew) == [Suggestion { swap, saving: 9 - 1 }]
}

test "with English locked, no English swap is suggested, even one that changes only Hebrew" {
  layout = layout_of(["Caps en Switch", "= en a", "= he alef", "F en a", "F he a"])
  replay = Replay(pin_all_but(layout, [:equals, :f]), ["\u{5d0}"])
  expect suggest(replay, none).size == 1 and suggest(replay, :english) == []
}

test "a plan for Hebrew alone leaves the English swaps for later" {
  var screen = Screen(standard(), team_sample())
  expect screen.press("4la6\r").contains("Effort 3,013 (-88)")
  expect screen.press("5").contains("6 cells changed, on 4 keys")
  expect changed_labels(screen).all(label => label.contains(" in he"))

  text = screen.press("u4a440\r")
  expect screen.state.app.replay.totals.effort < 2920
  expect changed_labels(screen).all(label => label.contains(" in he"))
  expect suggestions_in(text) == [] and text.contains("English is locked.")
  expect suggestions_in(screen.press("ll"))[0].starts_with("English E (e E) J (j J)")
}

test "a swap that was taken before the lock stays, and counts toward a plan's limit" {
  var screen = Screen(standard(), team_sample())
  expect screen.press("4\rla8\r").contains("Effort 2,959")
  expect screen.press("5").contains("8 cells changed, on 4 keys")
  expect screen.english_of([:j]) == "e"
}

test "changed cells in the locked language count toward the limit" {
  known = layout_of(["Caps en Switch", "= he alef"])
  start = Replay(layout_of(["Caps en Switch", "= he alef", "Q en a"]), ["\u{5d0}"])
  expect plan(start, known, 2, :english) is none
  expect plan(start, known, 3, :english) is not none
}

test "with Hebrew locked, a plan moves no letter or digit of the standard layout" {
  planned =
    plan(Replay(standard(), team_sample()), standard(), 440, :hebrew) else panic("swaps fit")
  for cell in changed_cells(standard(), planned.layout) {
    expect cell.layer.language is :english
    expect standard().at(cell) is not :character('a'..='z' | 'A'..='Z' | '0'..='9')
  }
}
