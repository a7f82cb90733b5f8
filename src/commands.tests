import io
import system { FakeDisk }
import ./helpers { team_sample }
import ./layout_file { LayoutFile }
import ./plain_table { standard }
import ./test_screen { Screen, standard_screen }

with Fs, Disk, FileInfo, FileControl = FakeDisk.new()

const dalet = "\u{5d3}"
const final_kaf = "\u{5da}"
const gimel = "\u{5d2}"
const pe = "\u{5e4}"
const resh = "\u{5e8}"
const samekh = "\u{5e1}"
const shin = "\u{5e9}"
const vav = "\u{5d5}"

test "the letter commands work with the computer's keyboard in Hebrew" {
  var screen = Screen(standard(), team_sample())
  expect screen.press("\r{dalet}\r").contains("Q in en: dalet") and not Fs.files.has("layout.txt")
  expect screen.press(dalet).contains("all saved")
  expect screen.press(pe).contains("\nQ pin dalet")
  expect screen.press(vav).contains("\nQ dalet")
  expect screen.press(samekh).contains("x exchanges this cell with Q in en.")
  expect screen.press("\x1b4{final_kaf}").contains("English is locked.")
  expect screen.press(shin).contains("Make a plan")
  expect screen.press("\x1b1{pe}/").contains("Save your edits before you quit?")
  _ = screen.press(gimel)
  expect screen.session.has_quit() and not LayoutFile.open("layout.txt").layout.is_pinned(:q)
}

test "resh replaces someone else's change" {
  var screen = standard_screen()
  io.save("layout.txt", "theirs")
  expect screen.press("p{dalet}").contains("Someone else")
  expect screen.press(resh).contains("all saved")
  expect LayoutFile.open("layout.txt").layout.is_pinned(:q)
}
