// The command line, the files that it names, the exit codes, and putting the terminal back. These
// tests run the real main on a fake terminal. Time is simulated, so waiting takes no time.
import sockets { FakeSignals }
import system { FakeDisk, FakeEnv, FakeLog, FakeStdin, FakeStdout }
import unix { FakeTerminal }
import ./layout { layers }
import ./test_keys { ctrl_c }
import ./test_screen { saved_layout }

fn disk_with_sample() -> FakeDisk {
  var disk = FakeDisk.new()
  disk.files["sample.txt"] = copy "hi\n".bytes
  disk
}

with Env = FakeEnv { vars: Map(), arguments: ["layout.txt", "sample.txt"] },
  Fs, Disk, FileInfo, FileControl = disk_with_sample(),
  Log = FakeLog.new(),
  Signals = FakeSignals.new(),
  Stdin = FakeStdin { input: [], stays_open: true },
  Stdout, Console = FakeStdout.new(),
  Terminal = FakeTerminal.new()

test "q quits, and the terminal is put back" {
  // If the q were lost, the program would rightly keep running.
  run_as_written()
  Stdin.after(2s, "q")
  expect main() == 0 and Terminal.mode is :normal
  expect Stdout.out.contains("Effort")
}

test "Ctrl-C isn't a success" {
  run_as_written()
  Stdin.after(1s, ctrl_c)
  expect main() == 130
}

test "the terminal is put back after SIGTERM" {
  run_as_written()  // If the signal were lost, the program would rightly keep running.
  Signals.after(1s, :term)
  _ = main()
  expect Terminal.mode is :normal and Signals.exit_signal == :term
}

test "it says so if there's no terminal" {
  Terminal.attached = false
  expect main() == 1 and Log.lines.any(line => line.contains("can't use the terminal"))
}

test "a file that isn't a layout is reported, and left alone" {
  run_as_written()
  Fs.files["layout.txt"] = copy "shopping list".bytes
  expect main() == 1 and Fs.files["layout.txt"] == "shopping list"
  expect Log.lines.any(line => line.contains("line 1 of the layout: expected the heading"))
}

test "a sample that isn't UTF-8 is refused" {
  run_as_written()
  Fs.files["sample.txt"] = [0xf9, 0xec, 0xe5, 0xed]
  expect main() == 1 and Log.lines.any(line => line.contains("UTF-8"))
}

test "a missing sample is reported by name, and no file is made" {
  run_as_written()
  Env.arguments = ["layout.txt", "nope"]
  expect main() == 1 and Log.lines == [`keyboard: "nope": no such file or folder`]
  expect Fs.files.keys() == ["sample.txt"]
}

test "one argument is too few and four are too many, and no file is made" {
  run_as_written()
  Env.arguments = ["layout.txt"]
  if each(true, false) { Env.arguments += ["sample.txt", "known.txt", "more.txt"] }
  expect main() == 2 and Fs.files.keys() == ["sample.txt"]
}

test "a new layout starts as the known one, with its pins" {
  run_as_written()
  var known = plain_table.standard()
  known.assign(:j, layers[0], :character('e'))
  known.set_pinned(:j, true)
  known.set_pinned(:caps, false)
  io.save("known.txt", plain_table.format(known))
  Env.arguments.push("known.txt")
  Stdin.after(1s, "sq")
  expect main() == 0 and saved_layout() == known
}

test "a known layout that's missing, has a mistake or leaves a key out is refused by name" {
  run_as_written()
  table = plain_table.format(plain_table.standard())
  name: Text = each("known.txt", "layout.txt")
  reason = match each(0..4) {
    0 => "no such file"
    1 => {
      Fs.files[name] = copy table.replace("qof", "kof").bytes
      "line 18 of the layout: a cell isn't"
    }
    2 => {
      Fs.files[name] = copy (table.lines()[..55].join("\n") + "\n").bytes
      "no line for the key RAlt"
    }
    else => {
      Fs.files[name] = [0xf9]
      "UTF-8"
    }
  }

  Env.arguments.push(name)
  expect main() == 1 and Stdout.out.is_empty()
  expect Log.lines.any(line => line.contains(name) and line.contains(reason))
}
