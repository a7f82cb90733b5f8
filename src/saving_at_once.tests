// Two copies of the real main save side by side, on a simulated machine. That has its own disk, so
// this can't go in saving.tests, which provides one.
import server/scenarios { becomes_true, read_file }
import ./test_terminal { on_sample, press, shows, start_designer }

fn file_has(text: Str) -> Bool {
  read_file("layout.txt") is some(table) and table.contains(text)
}

test "when two designers save at once, one is asked before replacing the other's" with scenarios {
  on_sample("hi\n", () => {
    chars: List<Text> = ["ß", "ñ"]
    designers = chars.map(_ => start_designer())
    for index, designer in designers { press(designer, "\r{chars[index]}\r", "unsaved edits") }
    for designer in designers { designer.type_text("s") }
    expect becomes_true(5s, () => designers.any(designer => shows(designer, "Someone else")))

    (winner, loser) = if shows(designers[0], "Someone else") { (1, 0) } else { (0, 1) }
    press(designers[winner], "", "all saved")
    expect file_has(chars[winner]) and not file_has(chars[loser])
    press(designers[loser], "r", "all saved")
    expect file_has(chars[loser]) and not file_has(chars[winner])
  })
}
