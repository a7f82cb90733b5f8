// Keys that are pressed while the program is busy reach it together, as they do in these tests.
import server/scenarios { read_file, wait }
import ./helpers { team_text }
import ./layout { Layout }
import ./main as program
import ./plain_table { format, standard }
import ./test_screen { down, right }
import ./test_terminal { frame_of, frames_after, press, printed, shows, start_designer }

fn with_q_pinned() -> Layout {
  var layout = standard()
  layout.set_pinned(:q, true)
  layout
}

fn on_team_sample(scene: fn()) {
  scenarios.run(program.main, autostart: false, files: [("sample.txt", team_text)], scene)
}

test "a plan is undone by a u that comes right after Escape" with scenarios {
  on_team_sample(() => {
    designer = start_designer()
    press(designer, "4a440\r\x1bus", "all saved")
    expect shows(designer, "3,101") and read_file("layout.txt") == format(standard())
  })
}

test "an assignment is canceled by an Escape that has more keys behind it" with scenarios {
  on_team_sample(() => {
    designer = start_designer()
    press(designer, "p\rz\x1b{down}\r", "Assign W in en")
    press(designer, "\x1bs", "all saved")
    expect read_file("layout.txt") == format(with_q_pinned())
  })
}

test "an exchange is canceled by an Escape that has more keys behind it" with scenarios {
  on_team_sample(() => {
    designer = start_designer()
    press(designer, "px\x1b{down}{down}xs", "all saved")
    expect shows(designer, "x exchanges this cell with E in en.")
    expect read_file("layout.txt") == format(with_q_pinned())
  })
}

test "Ctrl-C counts right after Escape" with scenarios {
  on_team_sample(() => {
    designer = start_designer()
    designer.type_text("p\x1b\x03")
    expect designer.wait_for_exit(5s) == 130
    expect printed(designer).contains(format(with_q_pinned()))
  })
}

test "the page says that it's making a plan, and more Enters meanwhile take no swap"
    with scenarios {
  enters = each("\r", "\r\r\r")
  on_team_sample(() => {
    designer = start_designer()
    press(designer, "4a12", "Make a plan")
    frames = frames_after(designer, enters)
    expect frames[0].contains("Making a plan…") and frames[0].contains("3,101")
    expect not frames[0].contains("Make a plan") and not frames[0].contains("cancel")
    expect shows(designer, "2,931 (-170)") and not shows(designer, "Making a plan")
    press(designer, "5", "12 cells changed, on 4 keys")
  })
}

// Each is a few keys, so that a short list of them gets as far as a plan or a saved edit.
const phrases: List<List<Text>> = [
  ["1"],
  ["2"],
  ["3"],
  ["4"],
  ["5"],
  ["\r"],
  ["\r", "z"],
  ["\r", "\u{5d3}", "\r"],
  ["4", "a", "6", "\r"],
  ["4", "a", "1", "\r"],
  ["a"],
  ["d"],
  ["l"],
  ["p"],
  ["q"],
  ["s"],
  ["u"],
  ["x"],
  ["\u{5d5}"],
  ["\x7f"],
  ["\x1b[3~"],
  ["\x1b[6~"],
  [down],
  [right],
  ["\x1b[<0;20;4M"],  // a click
  ["\x03"],
]

data Turn { starts_with_escape: Bool, phrase: u8 }
type Turns = List<Turn> where it.size <= 12

fn keys_of(turn: Turn) -> List<Text> {
  phrase = phrases[turn.phrase % phrases.size]
  if turn.starts_with_escape { ["\x1b"] + phrase } else { phrase }
}

test "keys that arrive together do just what they would one at a time" (turns: Turns)
    with scenarios {
  set_time_limit(120s)
  files: [(Str, [u8])] = [("sample.txt", "quick \u{5d0}\u{5d5}\ntop —\n")]
  scenarios.run(program.main, autostart: false, files: files, () => {
    (hasty, patient) = (start_designer("hasty.txt"), start_designer("patient.txt"))
    keys = turns.flat_map(turn => keys_of(turn))
    hasty.type_text(keys.join(""))
    for key in keys {
      patient.type_text(key)
      wait(1s)
    }

    expect frame_of(hasty).runs() == frame_of(patient).runs()
    expect hasty.exit_code() == patient.exit_code() and printed(hasty) == printed(patient)
    expect read_file("hasty.txt") == read_file("patient.txt")
  })
}
