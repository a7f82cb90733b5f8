import io
import system { FakeDisk }
import ./board { Key }
import ./helpers { layout_of, team_sample }
import ./layout { Layer }
import ./names
import ./plain_table { standard }
import ./test_keys { down, escape }
import ./test_screen { Screen, saved_layout, standard_screen }

with Fs, Disk, FileInfo, FileControl = FakeDisk.new()

const dalet = "\u{5d3}"
const final_kaf = "\u{5da}"
const gimel = "\u{5d2}"
const pe = "\u{5e4}"
const resh = "\u{5e8}"
const samekh = "\u{5e1}"
const shin = "\u{5e9}"
const vav = "\u{5d5}"

test "the letter commands work with the computer's keyboard in Hebrew" {
  var screen = Screen(standard(), team_sample())
  expect screen.press("\r{dalet}\r").contains("Q in en: dalet") and not Fs.files.has("layout.txt")
  expect screen.press(dalet).contains("all saved")
  expect screen.press(pe).contains("\nQ pin dalet")
  expect screen.press(vav).contains("\nQ dalet")
  expect screen.press(samekh).contains("x exchanges this cell with Q in en.")
  expect screen.press("{escape}4{final_kaf}").contains("English is locked.")
  expect screen.press(shin).contains("Make a plan")
  expect screen.press("{escape}1{pe}/").contains("Save your edits before you quit?")
  _ = screen.press(gimel)
  expect screen.session.has_quit() and not saved_layout().is_pinned(:q)
}

test "resh replaces someone else's change" {
  var screen = standard_screen()
  io.save("layout.txt", "theirs")
  expect screen.press("p{dalet}").contains("Someone else")
  expect screen.press(resh).contains("all saved")
  expect saved_layout().is_pinned(:q)
}

// What a letter's key types in Hebrew, by the standard table.
fn in_hebrew(letter: Char) -> Text {
  english = Layer { language: :english, level: :base }
  hebrew = Layer { language: :hebrew, level: :base }
  layout = standard()
  key = Key.all.first_where(key => layout.action(key, english) == :character(letter))
  :character(typed) = layout.action(key else panic("no such key"), hebrew) else panic("no letter")
  "{typed}"
}

// The open layout has nothing on its Hebrew layers, so it can't be what makes a command work.
fn outcome(earlier_keys: Str, key: Str) -> (Text, Bool, Text) {
  io.remove("layout.txt")
  var screen = Screen(layout_of(["Q en a", "W en b"]), ["aab"])
  _ = screen.press("p")
  io.save("layout.txt", "theirs")
  _ = screen.press(earlier_keys)
  (screen.press(key), screen.session.has_quit(), io.read_text("layout.txt"))
}

test "outside a text box, every letter's key does the same in Hebrew as in English" {
  run_as_written()
  set_time_limit(120s)
  earlier_keys = each("1", "2", "3", "4", "5", "x{down}", "q", "s")
  for letter in "abcdefghijklmnopqrstuvwxyz".chars {
    expect outcome(earlier_keys, in_hebrew(letter)) == outcome(earlier_keys, "{letter}")
  }
}

test "in a text box, whatever a letter's key types in Hebrew is text" {
  dialog = each("\r", "4a")
  for letter in "abcdefghijklmnopqrstuvwxyz".chars {
    typed = in_hebrew(letter)
    (text, has_quit, file) = outcome(dialog, typed)
    expect text.contains("│ {names.of_char(typed.char_list()[0])} ")
    expect not has_quit and file == "theirs"
  }
}
