import ./plain_table { standard }

type Step = move(i8, i8) | assign(Action) | pin | exchange | undo

const messages: List<Text> = ["quick `É`\n", "\u{5d0} ~"]

test "the figures follow every edit, and undo leads back to the start" (steps: List<Step>) {
  var app = App(standard(), messages)
  for step in steps {
    match step {
      :move(rows, columns) => app.move_cursor(rows, columns)
      :assign(action) => app.assign(action)
      :pin => app.toggle_pin()
      :exchange => app.mark_or_exchange()
      :undo => app.undo()
    }

    expect app.replay.value == Replay(app.replay.layout, messages)
  }

  for _ in steps { app.undo() }
  expect app.replay.layout == standard()
}
