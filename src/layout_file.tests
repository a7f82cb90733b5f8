import sim
import system { FakeDisk, FakeLog }
import ./helpers { layout_of }

with Fs, Disk, FileInfo, FileControl = FakeDisk.new(), Log = FakeLog.new()

test "whatever fails during a save, the file has the old layout or the new one" {
  (earlier, later) = (layout_of(["F en a"]), layout_of(["F he alef"]))
  io.save("layout.txt", plain_table.format(earlier))
  simulate(() => sim.with_crashes(() => {
    var file = LayoutFile.open("layout.txt") catch _ { return }
    file.save(later) catch _ { return }
    Log.line("saved")
  }))

  Disk.restart(Sim.below(9))
  found = LayoutFile.open("layout.txt").layout
  expect found == later or (found == earlier and not Log.lines.has("saved"))
}
