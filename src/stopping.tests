// What becomes of the layout when the designer stops, by q, Ctrl-C or a signal.
import server/scenarios { HostProcess, main_host, read_file, remove_file, wait, write_file }
import ./helpers { with_q_pinned }
import ./layout { layers }
import ./plain_table { format, standard }
import ./test_keys { ctrl_c, delete, escape }
import ./test_terminal { on_sample, press, printed, shows, start_designer }

const question = "Save your edits before you quit?"

fn table_without_q() -> Text {
  var layout = standard()
  layout.assign(:q, layers[0], :empty)
  format(layout)
}

test "quitting with unsaved edits asks first" with scenarios {
  (answer, quits, saves) = each(("s", true, true), ("d", true, false), (escape, false, false))
  on_sample("hi\n", () => {
    designer = start_designer()
    press(designer, "pq", question)
    expect designer.wait_for_exit(5s) is none
    designer.type_text(answer)
    expect (designer.wait_for_exit(5s) is not none) == quits
    expect (read_file("layout.txt") is not none) == saves
  })
}

test "saving on the way out still asks about someone else's change" with scenarios {
  on_sample("hi\n", () => {
    designer = start_designer()
    write_file("layout.txt", "theirs")
    press(designer, "pqs", "Someone else")
    expect designer.wait_for_exit(5s) is none and read_file("layout.txt") == "theirs"
  })
}

test "edits that Ctrl-C would lose are printed as a table" with scenarios {
  on_sample("hi\n", () => {
    designer = start_designer()
    designer.type_text("p{ctrl_c}")
    expect designer.wait_for_exit(5s) == 130 and printed(designer).contains(format(with_q_pinned()))
  })
}

test "edits that a signal would lose are printed too, but saved ones aren't" with scenarios {
  (keys, is_printed) = each(("p", true), ("ps", false))
  on_sample("hi\n", () => {
    designer = start_designer()
    press(designer, keys, if is_printed { "unsaved edits" } else { "all saved" })
    designer.signal(:term)
    expect designer.wait_for_exit(5s) is not none
    expect designer.terminal_output().contains("key     pin") == is_printed
    expect (read_file("layout.txt") is none) == is_printed
  })
}

test "q asks if someone else has saved over my layout" with scenarios {
  on_sample("hi\n", () => {
    (first, second) = (start_designer(), start_designer())
    press(first, "{delete}s", "all saved")
    press(second, "ps", "Someone else")
    press(second, "r", "all saved")
    theirs = read_file("layout.txt")

    press(first, "q", question)
    expect read_file("layout.txt") == theirs and theirs != table_without_q()
    press(first, escape, "unsaved edits")
    press(first, "s", "Someone else has changed")
    press(first, "r", "all saved")
    expect read_file("layout.txt") == table_without_q()
    first.type_text("q")
    expect first.wait_for_exit(5s) == 0
  })
}

test "q asks if my file was deleted, and s writes it again" with scenarios {
  on_sample("hi\n", () => {
    designer = start_designer()
    press(designer, "{delete}s", "all saved")
    remove_file("layout.txt")
    press(designer, "q", question)
    designer.type_text("s")
    expect designer.wait_for_exit(5s) == 0 and read_file("layout.txt") == table_without_q()
  })
}

test "q asks if a folder has taken my file's place, and s says why it can't save" with scenarios {
  on_sample("hi\n", () => {
    designer = start_designer()
    press(designer, "{delete}s", "all saved")
    remove_file("layout.txt")
    write_file("layout.txt/inside.txt", "")
    press(designer, "q", question)
    press(designer, "s", "it's a folder")
    expect designer.wait_for_exit(5s) is none
  })
}

test "Ctrl-C prints my layout if its file was deleted, and makes no file" with scenarios {
  on_sample("hi\n", () => {
    designer = start_designer()
    press(designer, "{delete}s", "all saved")
    remove_file("layout.txt")
    designer.type_text(ctrl_c)
    expect designer.wait_for_exit(5s) == 130 and printed(designer).contains(table_without_q())
    expect read_file("layout.txt") is none
  })
}

test "q quits at once if the file is as I saved it" with scenarios {
  on_sample("hi\n", () => {
    designer = start_designer()
    press(designer, "{delete}s", "all saved")
    designer.type_text("q")
    expect designer.wait_for_exit(5s) == 0
  })
}

test "q quits at once if I only opened the file, whatever became of it" with scenarios {
  is_deleted = each(true, false)
  on_sample("hi\n", () => {
    write_file("layout.txt", table_without_q())
    designer = start_designer()
    if is_deleted { remove_file("layout.txt") } else { write_file("layout.txt", "theirs") }
    designer.type_text("q")
    expect designer.wait_for_exit(5s) == 0
  })
}

// A blank line leaves the same layout in the file, but not the same bytes.
type Mishap = replaced | blank_line_added | cut_short | deleted | unreadable | put_back
type Stop = quit | ctrl_c | sigint | sigterm
type Step = pin | save | mishap(Mishap) | stop(Stop)
type Steps = List<Step> where it.size <= 10

// What the designer knows. `last_saved` is none until they save.
data Model { table: Text, last_saved: Text? = none, has_seen_loss: Bool = false }

fn set_readable(is_readable: Bool) {
  main_host().edit_disk(disk => {
    disk.denied = if is_readable { [] } else { ["layout.txt"] }
  })
}

fn file_now() -> List<u8>? {
  main_host().edit_disk(disk => disk.files.get("layout.txt").map(bytes => copy bytes))
}

fn Model.suffer(self, mishap: Mishap) {
  table = @last_saved else format(standard())
  set_readable(true)
  match mishap {
    :replaced => write_file("layout.txt", table.replace("qof", "tav"))
    :blank_line_added => write_file("layout.txt", table + "\n")
    :cut_short => write_file("layout.txt", table.trim_end())
    :deleted => if file_now() is not none { remove_file("layout.txt") }
    :unreadable => set_readable(false)
    :put_back => write_file("layout.txt", table)
  }
}

// Returns whether the program has ended.
fn Model.stop(edit self, designer: HostProcess, stop: Stop) -> Bool {
  before = file_now()
  is_readable = main_host().edit_disk(disk => disk.denied.is_empty())
  if @last_saved is some(saved) and not (is_readable and before == copy saved.bytes) {
    @has_seen_loss = true
  }

  is_unsaved = @has_seen_loss or @table != (@last_saved else format(standard()))
  match stop {
    :quit => designer.type_text("q")
    :ctrl_c => designer.type_text(ctrl_c)
    :sigint => designer.signal(:int)
    :sigterm => designer.signal(:term)
  }

  has_ended = designer.wait_for_exit(5s) is not none
  expect has_ended == not (stop is :quit and is_unsaved) and file_now() == before
  if has_ended {
    expect printed(designer).contains(@table) == is_unsaved
  } else {
    expect shows(designer, question)
    press(designer, escape, "unsaved edits")
  }

  has_ended
}

test "stopping asks or prints just when my layout isn't safe in its file" (
  saves_first: Bool,
  steps: Steps,
  last: Stop,
) with scenarios {
  set_time_limit(120s)
  on_sample("hi\n", () => {
    designer = start_designer()
    var layout = standard(), model = Model { table: format(standard()) }
    start: List<Step> = if saves_first { [:save] } else { [] }
    for step in start + steps + [:stop(last)] {
      match step {
        :pin => {
          designer.type_text("p")
          layout.set_pinned(:q, not layout.is_pinned(:q))
          model.table = format(layout)
        }
        :save => {
          set_readable(true)
          designer.type_text("sr")  // The r does nothing unless there's a change to replace.
          model = Model { table: model.table, last_saved: model.table }
        }
        :mishap(mishap) => model.suffer(mishap)
        :stop(stop) => if model.stop(designer, stop) { return }
      }

      wait(1s)
    }
  })
}
