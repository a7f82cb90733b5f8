// Keys that are pressed while the program is busy reach it together, as they do in these tests.
import server/scenarios { read_file }
import ./helpers { team_text }
import ./layout { Layout }
import ./main as program
import ./plain_table { format, standard }
import ./test_screen { down }
import ./test_terminal { press, printed, shows, start_designer }

fn with_q_pinned() -> Layout {
  var layout = standard()
  layout.set_pinned(:q, true)
  layout
}

fn on_team_sample(scene: fn()) {
  scenarios.run(program.main, autostart: false, files: [("sample.txt", team_text)], scene)
}

test "a plan is undone by a u that comes right after Escape" with scenarios {
  on_team_sample(() => {
    designer = start_designer()
    press(designer, "4a440\r\x1bus", "all saved")
    expect shows(designer, "3,101") and read_file("layout.txt") == format(standard())
  })
}

test "an assignment is canceled by an Escape that has more keys behind it" with scenarios {
  on_team_sample(() => {
    designer = start_designer()
    press(designer, "p\rz\x1b{down}\r", "Assign W in en")
    press(designer, "\x1bs", "all saved")
    expect read_file("layout.txt") == format(with_q_pinned())
  })
}

test "an exchange is canceled by an Escape that has more keys behind it" with scenarios {
  on_team_sample(() => {
    designer = start_designer()
    press(designer, "px\x1b{down}{down}xs", "all saved")
    expect shows(designer, "x exchanges this cell with E in en.")
    expect read_file("layout.txt") == format(with_q_pinned())
  })
}

test "Ctrl-C counts right after Escape" with scenarios {
  on_team_sample(() => {
    designer = start_designer()
    designer.type_text("p\x1b\x03")
    expect designer.wait_for_exit(5s) == 130
    expect printed(designer).contains(format(with_q_pinned()))
  })
}
