import sim
import system { FakeDisk, FakeLog }
import ./helpers { layout_of }

with Fs, Disk, FileInfo, FileControl = FakeDisk.new(), Log = FakeLog.new()

test "whatever fails during a save, the file has the old layout or the new one" {
  (earlier, later) = (layout_of(["F en a"]), layout_of(["F he alef"]))
  io.save("layout.txt", plain_table.format(earlier))
  simulate(() => sim.with_crashes(() => {
    var file = LayoutFile.open("layout.txt") catch _ { return }
    file.save(later) catch _ { return }
    Log.line("saved")
  }))

  Disk.restart(Sim.below(9))
  found = LayoutFile.open("layout.txt").layout
  expect found == later or (found == earlier and not Log.lines.has("saved"))
}

test "after a failed save, the designer isn't told that the file has a layout that it hasn't" {
  (earlier, later) = (layout_of(["F en a"]), layout_of(["F he alef"]))
  io.save("layout.txt", plain_table.format(earlier))
  var file = LayoutFile.open("layout.txt")
  simulate(() => file.save(later) catch _ {})

  found = LayoutFile.open("layout.txt").layout
  expect [earlier, later].all(layout => found == layout or not file.holds(layout))
}

test "a save stops only for a change that it would lose" {
  (earlier, later) = (layout_of(["F en a"]), layout_of(["F he alef"]))
  if each(true, false) { io.save("layout.txt", plain_table.format(earlier)) }
  var file = LayoutFile.open("layout.txt")

  io.save("layout.txt", "someone's notes")
  expect file.save(later) fails ChangedElsewhere {}
  expect Fs.files["layout.txt"] == "someone's notes" and not file.holds(later)

  if each(true, false) {
    io.remove("layout.txt")
  } else {
    io.save("layout.txt", plain_table.format(later))
  }

  file.save(later)
  expect LayoutFile.open("layout.txt").layout == later and file.holds(later)
}

test "a file that can't be read isn't taken for a new layout" {
  io.save("layout.txt", plain_table.format(layout_of(["F en a"])))
  Fs.denied.push("layout.txt")
  expect LayoutFile.open("layout.txt") fails io.Error { reason: :denied, .. }
}
