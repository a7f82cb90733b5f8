// Keys that are pressed while the program is busy reach it together, as they do in these tests.
import server/scenarios { read_file, wait }
import ./helpers { small_text, team_text, with_q_pinned }
import ./plain_table { format, standard }
import ./test_keys { backspace, click, ctrl_c, delete, down, escape, page_down, right }
import ./test_terminal { frame_of, on_sample, press, printed, shows, start_designer }

test "a plan is undone by a u that comes right after Escape" with scenarios {
  on_sample(team_text, () => {
    designer = start_designer()
    press(designer, "4a440\r{escape}us", "all saved")
    expect shows(designer, "3,101") and read_file("layout.txt") == format(standard())
  })
}

test "an assignment is canceled by an Escape that has more keys behind it" with scenarios {
  on_sample(team_text, () => {
    designer = start_designer()
    press(designer, "p\rz{escape}{down}\r", "Assign W in en")
    press(designer, "{escape}s", "all saved")
    expect read_file("layout.txt") == format(with_q_pinned())
  })
}

test "an exchange is canceled by an Escape that has more keys behind it" with scenarios {
  on_sample(team_text, () => {
    designer = start_designer()
    press(designer, "px{escape}{down}{down}xs", "all saved")
    expect shows(designer, "x exchanges this cell with E in en.")
    expect read_file("layout.txt") == format(with_q_pinned())
  })
}

test "Ctrl-C counts right after Escape" with scenarios {
  on_sample(team_text, () => {
    designer = start_designer()
    designer.type_text("p{escape}{ctrl_c}")
    expect designer.wait_for_exit(5s) == 130
    expect printed(designer).contains(format(with_q_pinned()))
  })
}

// Each is a few keys, so that a short list of them gets as far as a plan or a saved edit.
const phrases: List<List<Text>> = [
  ["1"],
  ["2"],
  ["3"],
  ["4"],
  ["5"],
  ["\r"],
  ["\r", "z"],
  ["\r", "\u{5d3}", "\r"],
  ["4", "a", "6", "\r"],
  ["4", "a", "1", "\r"],
  ["a"],
  ["d"],
  ["l"],
  ["p"],
  ["q"],
  ["s"],
  ["u"],
  ["x"],
  ["\u{5d5}"],
  [backspace],
  [delete],
  [page_down],
  [down],
  [right],
  [click],
  [ctrl_c],
]

data Turn { starts_with_escape: Bool, phrase: u8 }
type Turns = List<Turn> where it.size <= 12

fn keys_of(turn: Turn) -> List<Text> {
  phrase = phrases[turn.phrase % phrases.size]
  if turn.starts_with_escape { [escape] + phrase } else { phrase }
}

test "keys that arrive together do just what they would one at a time" (turns: Turns)
    with scenarios {
  set_time_limit(120s)
  on_sample(small_text, () => {
    (hasty, patient) = (start_designer("hasty.txt"), start_designer("patient.txt"))
    keys = turns.flat_map(turn => keys_of(turn))
    hasty.type_text(keys.join(""))
    for key in keys {
      patient.type_text(key)
      wait(1s)
    }

    expect frame_of(hasty).runs() == frame_of(patient).runs()
    expect hasty.exit_code() == patient.exit_code() and printed(hasty) == printed(patient)
    expect read_file("hasty.txt") == read_file("patient.txt")
  })
}
