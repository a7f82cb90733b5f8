// What becomes of a saved layout when the designer stops, and its file has changed meanwhile.
import server/scenarios { read_file, remove_file, write_file }
import ./layout { layers }
import ./main as program
import ./plain_table { format, standard }
import ./test_terminal { press, printed, start_designer }

const delete = "\x1b[3~"
const question = "Save your edits before you quit?"

fn table_without_q() -> Text {
  var layout = standard()
  layout.assign(:q, layers[0], :empty)
  format(layout)
}

fn on_small_sample(scene: fn()) {
  scenarios.run(program.main, autostart: false, files: [("sample.txt", "hi\n")], scene)
}

test "q asks if someone else has saved over my layout" with scenarios {
  on_small_sample(() => {
    (first, second) = (start_designer(), start_designer())
    press(first, "{delete}s", "all saved")
    press(second, "ps", "Someone else")
    press(second, "r", "all saved")
    theirs = read_file("layout.txt")

    press(first, "q", question)
    expect read_file("layout.txt") == theirs and theirs != table_without_q()
    press(first, "\x1b", "unsaved edits")
    press(first, "s", "Someone else has changed")
    press(first, "r", "all saved")
    expect read_file("layout.txt") == table_without_q()
    first.type_text("q")
    expect first.wait_for_exit(5s) == 0
  })
}

test "q asks if my file was deleted, and s writes it again" with scenarios {
  on_small_sample(() => {
    designer = start_designer()
    press(designer, "{delete}s", "all saved")
    remove_file("layout.txt")
    press(designer, "q", question)
    designer.type_text("s")
    expect designer.wait_for_exit(5s) == 0 and read_file("layout.txt") == table_without_q()
  })
}

test "Ctrl-C prints my layout if its file was deleted, and makes no file" with scenarios {
  on_small_sample(() => {
    designer = start_designer()
    press(designer, "{delete}s", "all saved")
    remove_file("layout.txt")
    designer.type_text("\x03")
    expect designer.wait_for_exit(5s) == 130 and printed(designer).contains(table_without_q())
    expect read_file("layout.txt") is none
  })
}

test "q quits at once if the file is as I saved it" with scenarios {
  on_small_sample(() => {
    designer = start_designer()
    press(designer, "{delete}s", "all saved")
    designer.type_text("q")
    expect designer.wait_for_exit(5s) == 0
  })
}

test "q quits at once if I only opened the file, whatever became of it" with scenarios {
  is_deleted = each(true, false)
  on_small_sample(() => {
    write_file("layout.txt", table_without_q())
    designer = start_designer()
    if is_deleted { remove_file("layout.txt") } else { write_file("layout.txt", "theirs") }
    designer.type_text("q")
    expect designer.wait_for_exit(5s) == 0
  })
}
