// Opening the layout's file and saving it. stopping.tests has what happens on the way out.
import io
import sim
import system { FakeDisk, FakeLog }
import ./helpers { layout_of }
import ./layout_file { ChangedElsewhere, LayoutFile }
import ./plain_table { standard }
import ./test_keys { escape }
import ./test_screen { Screen, saved_layout, standard_screen }

with Fs, Disk, FileInfo, FileControl = FakeDisk.new(), Log = FakeLog.new()

test "s saves the table, which opens as it was" {
  var screen = standard_screen()
  expect screen.press("").contains("new layout")
  expect screen.press("p\rshin\r").contains("unsaved edits")
  expect screen.press("s").contains("all saved")
  expect saved_layout() == screen.state.app.replay.layout
  expect screen.press("us").contains("all saved")
}

test "a table that was opened is saved over without a question" {
  var screen = Screen(layout_of(["Q en a"]), [])
  expect screen.press("\rb\rs").contains("all saved")
  expect saved_layout() == layout_of(["Q en b"])
}

test "a file that can't be read isn't taken for a new layout" {
  io.save("layout.txt", plain_table.format(layout_of(["F en a"])))
  Fs.denied.push("layout.txt")
  expect LayoutFile.open("layout.txt", standard()) fails io.Error { reason: :denied, .. }
}

test "whatever fails during a save, the file has the old layout or the new one" {
  (earlier, later) = (layout_of(["F en a"]), layout_of(["F he alef"]))
  io.save("layout.txt", plain_table.format(earlier))
  simulate(() => sim.with_crashes(() => {
    var file = LayoutFile.open("layout.txt", standard()) catch _ { return }
    file.save(later) catch _ { return }
    Log.line("saved")
  }))

  Disk.restart(Sim.below(9))
  found = saved_layout()
  expect found == later or (found == earlier and not Log.lines.has("saved"))
}

test "after a failed save, the designer isn't told that the file has a layout that it hasn't" {
  (earlier, later) = (layout_of(["F en a"]), layout_of(["F he alef"]))
  io.save("layout.txt", plain_table.format(earlier))
  var file = LayoutFile.open("layout.txt", standard())
  simulate(() => file.save(later) catch _ {})

  found = saved_layout()
  expect [earlier, later].all(layout => found == layout or not file.holds(layout))
}

test "a save that fails is reported, keeps the old file, and doesn't quit" {
  var screen = standard_screen()
  _ = screen.press("s")
  Fs.free_bytes = 0
  expect screen.press("pqs").contains("layout.txt") and not screen.session.has_quit()
  expect screen.press(escape).contains("unsaved edits")
  expect Fs.files["layout.txt"] == plain_table.format(standard())
}

test "a save that replaces the file and then fails leaves the layout unsaved, even after an undo" {
  var screen = standard_screen()
  _ = screen.press("s")
  Fs.syncs_before_failure = 1  // The new table is synced, but not its name.
  expect screen.press("ps").contains("Not saved")
  expect saved_layout().is_pinned(:q)

  Fs.syncs_before_failure = none
  _ = screen.press(escape)
  expect screen.press("u").contains("unsaved edits")
  expect screen.press("q").contains("Save your edits")

  // The failed save isn't taken for someone else's change.
  _ = screen.press("s")
  expect screen.session.has_quit() and saved_layout() == standard()
}

test "a save stops only for a change that it would lose" {
  (earlier, later) = (layout_of(["F en a"]), layout_of(["F he alef"]))
  if each(true, false) { io.save("layout.txt", plain_table.format(earlier)) }
  var file = LayoutFile.open("layout.txt", standard())

  io.save("layout.txt", "someone's notes")
  expect file.save(later) fails ChangedElsewhere {}
  expect Fs.files["layout.txt"] == "someone's notes" and not file.holds(later)

  if each(true, false) {
    io.remove("layout.txt")
  } else {
    io.save("layout.txt", plain_table.format(later))
  }

  file.save(later)
  expect saved_layout() == later and file.holds(later)
}

test "a layout that someone else has saved over counts as unsaved once a save is refused" {
  var screen = standard_screen()
  _ = screen.press("ps")
  io.save("layout.txt", "theirs")
  expect screen.press("s").contains("Someone else")
  expect screen.press(escape).contains("unsaved edits")
  expect screen.press("q").contains("Save your edits") and not screen.session.has_quit()

  _ = screen.press("s")
  expect screen.press("r").contains("all saved")
  expect saved_layout().is_pinned(:q)
}
