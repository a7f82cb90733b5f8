// Which plan is made, and asking for one on the Swaps page. locks.tests has plans under a lock.
import random
import system { FakeDisk }
import ./board { Key }
import ./helpers { layout_of, team_sample }
import ./layout { layers }
import ./model
import ./plain_table { standard }
import ./swap_model
import ./swaps { suggest }
import ./test_keys { escape, paste, up }
import ./test_screen { Screen }

with Fs, Disk, FileInfo, FileControl = FakeDisk.new()

fn count_changed(known: Layout, layout: Layout) -> Int {
  Key.all.sum(key => layers.count(layer => known.action(key, layer) != layout.action(key, layer)))
}

// In a tie, this takes the swap that comes first, as `plan` happens to.
fn plain_plan(start: Replay, known: Layout, max_changed: Int, locked: Language?) -> Layout {
  var replay = copy start
  loop {
    fitting = swap_model.allowed_savings(replay, locked).filter(((swap, _)) => {
      count_changed(known, swap_model.swapped(replay.layout, swap)) <= max_changed
        and swap_model.keeps_availability(replay, swap)
    })

    best = fitting.min_by(((_, saving)) => -saving) else return replay.layout
    replay = Replay(swap_model.swapped(replay.layout, best.0), start.texts())
  }
}

test "a plan follows the model, lowers the effort, keeps to its limit and does no harm" {
  set_time_limit(120s)
  locked: Language? = each(none, :english, :hebrew)
  var rng = random.new(14), planned_count = 0
  for _ in 0..1000 {
    start = Replay(swap_model.random_layout(edit rng), model.random_sample(edit rng))
    var known = copy start.layout
    for _ in 0..rng.below(4) {
      known.assign(model.keys[rng.below(5)], layers[rng.below(8)], :empty)
    }

    max_changed = rng.below(40)

    planned = plan(start, known, max_changed, locked)
    expect (planned?.layout else start.layout) == plain_plan(start, known, max_changed, locked)
    after = planned else continue
    planned_count += 1
    expect after.totals.effort < start.totals.effort
    expect count_changed(known, after.layout) <= max_changed
    expect swap_model.is_harmless(start, after)
    expect swap_model.is_left_alone(start.layout, after.layout, locked)
  }

  expect planned_count > if locked is none { 200 } else { 50 }
}

test "a plan takes a swap that isn't among those shown, if only that one fits" {
  start = Replay(standard(), team_sample())
  planned = plan(start, standard(), 2, none) else panic("two Hebrew letters can be swapped")
  expect count_changed(standard(), planned.layout) == 2
  expect suggest(start, none).all(shown => standard().swapped(shown.swap) != planned.layout)
}

test "a layout that's over the limit gets a plan only if one swap brings it within" {
  known = layout_of(["F en a", "J en b"])
  expect plan(Replay(layout_of(["= en a", "J en b"]), ["ab"]), known, 0, none)?.layout == known
  expect plan(Replay(layout_of(["= en a", "Q en b"]), ["ab"]), known, 0, none) is none
}

test "with no real limit, capitals and digits stay together and nothing is left to suggest" {
  planned = plan(Replay(standard(), team_sample()), standard(), 440, none) else panic("swaps fit")
  expect planned.totals.effort < 2550 and suggest(planned, none) == []
  for char in "ABCDEFGHIJKLMNOPQRSTUVWXYZ0123456789".chars {
    keys = Key.all.filter(key => {
      layers.count(layer => planned.layout.action(key, layer) == :character(char)) == 2
    })

    expect keys.size == 1
  }
}

test "a plan for six cells is the best swap" {
  var screen = Screen(standard(), team_sample())
  expect not screen.press("4a6\r").contains("No swap fits.")
  expect screen.state.app.replay.layout
    == standard().swapped(Swap { language: :english, first: :e, second: :j })
}

test "the change in the totals is for the whole plan" {
  var screen = Screen(standard(), team_sample())
  expect screen.press("4a12\r").contains("Effort 2,931 (-170)")
  expect screen.press("5").contains("12 cells changed, on 4 keys")
  expect screen.english_of([:e, :o, :j, :k]) == "kjeo"
}

test "one u undoes a whole plan, whose limit may be of any size" {
  var screen = Screen(standard(), team_sample())
  expect screen.press("4a{each("440", "9".repeat(30))}\r").contains("No swap of unpinned keys")
  expect screen.state.app.replay.totals.effort < 2550
  expect screen.press("u").contains("Effort 3,101") and screen.state.app.replay.layout == standard()
}

test "earlier edits count toward a plan's limit" {
  var screen = Screen(standard(), team_sample())
  expect screen.press("4\ra").contains("6 so far")
  expect screen.press("6\r").contains(each("No swap fits.", "Effort 3,005 (-96)"))
  expect screen.press("a12\r").contains("Effort 2,931 (-74)")
}

test "a limit that isn't a whole number is refused, and Escape cancels" {
  var screen = Screen(standard(), team_sample())
  typed = each("-1", "ten", "", "6.5", "6x", "+6", "qus")
  expect screen.press("4a{typed}\r").contains("That isn't a whole number.")
  text = screen.press(escape)
  expect not text.contains("Make a plan") and not text.contains("No swap fits.")
  expect screen.state.app.replay.layout == standard() and not screen.session.has_quit()
  expect screen.press("a6\r").contains("Effort 3,005")
}

test "if no swap fits, the page says so until the next key, and there's nothing to undo" {
  var screen = Screen(standard(), team_sample())
  text = screen.press("p4a{each(0, 1)}\r")
  expect text.contains("No swap fits.") and not text.contains("Make a plan")
  expect screen.press("").contains("No swap fits.")
  expect changed_cells(standard(), screen.state.app.replay.layout) == []
  expect not screen.press("u").contains("No swap fits.")
  expect screen.state.app.replay.layout == standard()
}

test "after a plan, Enter does nothing and isn't offered until another key is pressed" {
  var screen = Screen(standard(), team_sample())
  unfit = screen.press("4a1\r")
  expect unfit.contains("No swap fits.") and unfit.contains("Effort 3,101")
  expect screen.press("\r") == unfit

  planned = screen.press("a12\r")
  expect planned.contains("Effort 2,931") and not planned.contains("enter swap")
  expect screen.press("\r") == planned

  expect screen.press(up).contains("enter swap")
  expect screen.highlighted() == "English T (t T) D (d D) 46"
  expect screen.press("\r").contains("Effort 2,885")
}

test "a limit may start with a zero, and a paste after the plan doesn't bring Enter back" {
  var screen = Screen(standard(), team_sample())
  expect screen.press("4a012\r").contains("Effort 2,931 (-170)")
  text = screen.press(paste("abc") + "\r")
  expect text.contains("Effort 2,931") and not text.contains("enter swap")
}

test "a paste takes away the notice that no swap fits, and doesn't bring Enter back" {
  var screen = Screen(standard(), team_sample())
  expect screen.press("4a1\r").contains("No swap fits.")
  text = screen.press(paste("abc") + "\r")
  expect text.contains("Effort 3,101") and not text.contains("enter swap")
  expect not text.contains("No swap fits.")
}
