// What the Swaps page says while a plan is being made, and offers after it. Only the real main
// draws that frame, so these are scenarios, and can't share the disk of plans.tests.
import server/scenarios
import ./helpers { small_text, team_text }
import ./test_keys { click, down, escape }
import ./test_terminal { frame_of, frames_after, on_sample, press, shows, start_designer }

test "the page says that it's making a plan, and more Enters meanwhile take no swap"
    with scenarios {
  enters = each("\r", "\r\r\r")
  on_sample(team_text, () => {
    designer = start_designer()
    press(designer, "4a12", "Make a plan")
    frames = frames_after(designer, enters)
    expect frames[0].contains("Making a plan…") and frames[0].contains("3,101")
    expect not frames[0].contains("Make a plan") and not frames[0].contains("cancel")
    expect shows(designer, "2,931 (-170)") and not shows(designer, "Making a plan")
    press(designer, "5", "12 cells changed, on 4 keys")
  })
}

type Limit = Int where 0 <= it <= 20
type SwapsStep = plan(Limit, extra_enters: Bool) | enter | other_key(u8) | click
type SwapsSteps = List<SwapsStep> where it.size <= 10

test "every plan is announced, and Enter swaps only if it's offered and another key came first" (
  steps: SwapsSteps,
) with scenarios {
  set_time_limit(120s)
  other_keys: List<Text> = [down, escape, "l", "u", "s", "z", "4", "14", "a{escape}"]
  on_sample(small_text, () => {
    designer = start_designer()
    press(designer, "4", "enter swap")
    var is_after_plan = false
    for step in steps {
      before = frame_of(designer).text()
      match step {
        :plan(limit, extra_enters) => {
          frames = frames_after(designer, "a{limit}\r" + if extra_enters { "\r\r" } else { "" })
          busy = frames.filter(frame => frame.contains("Making a plan…"))
          expect not busy.is_empty() and not shows(designer, "Making a plan")
          expect busy.all(frame => not frame.contains("cancel") and not frame.contains("enter"))
          is_after_plan = true
        }
        :enter => {
          _ = frames_after(designer, "\r")
          expect (frame_of(designer).text() != before) == before.contains("enter swap")
        }
        :other_key(choice) => {
          _ = frames_after(designer, other_keys[choice % other_keys.size])
          is_after_plan = false
        }
        :click => _ = frames_after(designer, click)
      }

      has_suggestions = shows(designer, "Saves at least")
      expect shows(designer, "enter swap") == (has_suggestions and not is_after_plan)
    }
  })
}
