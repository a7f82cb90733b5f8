// Keys that are pressed while the program is busy reach it together, as they do in these tests.
import server/scenarios { read_file, wait }
import ./helpers { team_text, with_q_pinned }
import ./plain_table { format, standard }
import ./test_keys { backspace, click, ctrl_c, delete, down, escape, page_down, right }
import ./test_terminal { frame_of, frames_after, on_sample, press, printed, shows, start_designer }

const small_sample = "quick \u{5d0}\u{5d5}\ntop —\n"

test "a plan is undone by a u that comes right after Escape" with scenarios {
  on_sample(team_text, () => {
    designer = start_designer()
    press(designer, "4a440\r{escape}us", "all saved")
    expect shows(designer, "3,101") and read_file("layout.txt") == format(standard())
  })
}

test "an assignment is canceled by an Escape that has more keys behind it" with scenarios {
  on_sample(team_text, () => {
    designer = start_designer()
    press(designer, "p\rz{escape}{down}\r", "Assign W in en")
    press(designer, "{escape}s", "all saved")
    expect read_file("layout.txt") == format(with_q_pinned())
  })
}

test "an exchange is canceled by an Escape that has more keys behind it" with scenarios {
  on_sample(team_text, () => {
    designer = start_designer()
    press(designer, "px{escape}{down}{down}xs", "all saved")
    expect shows(designer, "x exchanges this cell with E in en.")
    expect read_file("layout.txt") == format(with_q_pinned())
  })
}

test "Ctrl-C counts right after Escape" with scenarios {
  on_sample(team_text, () => {
    designer = start_designer()
    designer.type_text("p{escape}{ctrl_c}")
    expect designer.wait_for_exit(5s) == 130
    expect printed(designer).contains(format(with_q_pinned()))
  })
}

test "the page says that it's making a plan, and more Enters meanwhile take no swap"
    with scenarios {
  enters = each("\r", "\r\r\r")
  on_sample(team_text, () => {
    designer = start_designer()
    press(designer, "4a12", "Make a plan")
    frames = frames_after(designer, enters)
    expect frames[0].contains("Making a plan…") and frames[0].contains("3,101")
    expect not frames[0].contains("Make a plan") and not frames[0].contains("cancel")
    expect shows(designer, "2,931 (-170)") and not shows(designer, "Making a plan")
    press(designer, "5", "12 cells changed, on 4 keys")
  })
}

// Each is a few keys, so that a short list of them gets as far as a plan or a saved edit.
const phrases: List<List<Text>> = [
  ["1"],
  ["2"],
  ["3"],
  ["4"],
  ["5"],
  ["\r"],
  ["\r", "z"],
  ["\r", "\u{5d3}", "\r"],
  ["4", "a", "6", "\r"],
  ["4", "a", "1", "\r"],
  ["a"],
  ["d"],
  ["l"],
  ["p"],
  ["q"],
  ["s"],
  ["u"],
  ["x"],
  ["\u{5d5}"],
  [backspace],
  [delete],
  [page_down],
  [down],
  [right],
  [click],
  [ctrl_c],
]

data Turn { starts_with_escape: Bool, phrase: u8 }
type Turns = List<Turn> where it.size <= 12

fn keys_of(turn: Turn) -> List<Text> {
  phrase = phrases[turn.phrase % phrases.size]
  if turn.starts_with_escape { [escape] + phrase } else { phrase }
}

test "keys that arrive together do just what they would one at a time" (turns: Turns)
    with scenarios {
  set_time_limit(120s)
  on_sample(small_sample, () => {
    (hasty, patient) = (start_designer("hasty.txt"), start_designer("patient.txt"))
    keys = turns.flat_map(turn => keys_of(turn))
    hasty.type_text(keys.join(""))
    for key in keys {
      patient.type_text(key)
      wait(1s)
    }

    expect frame_of(hasty).runs() == frame_of(patient).runs()
    expect hasty.exit_code() == patient.exit_code() and printed(hasty) == printed(patient)
    expect read_file("hasty.txt") == read_file("patient.txt")
  })
}

type Limit = Int where 0 <= it <= 20
type SwapsStep = plan(Limit, extra_enters: Bool) | enter | other_key(u8) | click
type SwapsSteps = List<SwapsStep> where it.size <= 10

test "every plan is announced, and Enter swaps only if it's offered and another key came first" (
  steps: SwapsSteps,
) with scenarios {
  set_time_limit(120s)
  other_keys: List<Text> = [down, escape, "l", "u", "s", "z", "4", "14", "a{escape}"]
  on_sample(small_sample, () => {
    designer = start_designer()
    press(designer, "4", "enter swap")
    var is_after_plan = false
    for step in steps {
      before = frame_of(designer).text()
      match step {
        :plan(limit, extra_enters) => {
          frames = frames_after(designer, "a{limit}\r" + if extra_enters { "\r\r" } else { "" })
          busy = frames.filter(frame => frame.contains("Making a plan…"))
          expect not busy.is_empty() and not shows(designer, "Making a plan")
          expect busy.all(frame => not frame.contains("cancel") and not frame.contains("enter"))
          is_after_plan = true
        }
        :enter => {
          _ = frames_after(designer, "\r")
          expect (frame_of(designer).text() != before) == before.contains("enter swap")
        }
        :other_key(choice) => {
          _ = frames_after(designer, other_keys[choice % other_keys.size])
          is_after_plan = false
        }
        :click => _ = frames_after(designer, click)
      }

      has_suggestions = shows(designer, "Saves at least")
      expect shows(designer, "enter swap") == (has_suggestions and not is_after_plan)
    }
  })
}
