import system { FakeDisk }
import ./helpers { layout_of }
import ./test_keys { down }
import ./test_screen { Screen }

with Fs, Disk, FileInfo, FileControl = FakeDisk.new()

test "each thing that's impossible has its reason" {
  layout = layout_of(["Caps en Switch", "F en a", "J he b", "K en+altgr c"])
  var screen = Screen(layout, ["ba", "cdd"])
  expect screen.press("2").contains("needs a switch back")
  expect screen.press(down).contains("because of: c d")
  expect screen.press("3").contains("""
    1 message needs a switch back to English, first on line 1.
    Character Times Line Why
    d 2 2 no available key types it
    c 1 2 K in en+altgr is out of reach
    """)
}

test "the Impossible page says that all can be typed just when it can" {
  (message, is_possible) = each(("ab", true), ("ba", false), ("c", false))
  var screen = Screen(layout_of(["Caps en Switch", "F en a", "J he b"]), [message])
  expect screen.press("3").contains("Every message can be typed.") == is_possible
}

test "stranded messages are counted, and the first one's line is given" {
  var screen = Screen(layout_of(["Caps en Switch", "F en a", "J he b"]), ["a", "ba", "b", "ba"])
  expect screen.press("3").contains("2 messages need a switch back to English, first on line 2.")
}
