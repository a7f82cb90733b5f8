import system { FakeDisk }
import ./test_screen { standard_screen }

with Fs, Disk, FileInfo, FileControl = FakeDisk.new()

test "a suggested swap can be taken, and isn't offered once its key is pinned" {
  var screen = standard_screen()
  expect screen.press("4").contains("English Q (q Q) D (d D) 8")
  expect screen.press("\r").contains("Effort 19 (-8)")
  text = screen.press("u1p4")
  expect text.contains("T (alef T)") and not text.contains("(q Q)")
}
