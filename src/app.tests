import random
import ./plain_table { standard }

type Step = move(i8, i8) | assign(Action) | pin | exchange | undo | lock

const messages: List<Text> = ["quick `É`\n", "\u{5d0} ~"]

fn App.apply(edit self, step: Step) {
  match step {
    :move(rows, columns) => @move_cursor(rows, columns)
    :assign(action) => @assign(action)
    :pin => @toggle_pin()
    :exchange => @mark_or_exchange()
    :undo => @undo()
    :lock => @cycle_lock()
  }
}

test "the figures follow every edit, and undo leads back to the start" (steps: List<Step>) {
  set_time_limit(120s)
  var app = App(standard(), standard(), messages)
  for step in steps {
    app.apply(step)
    expect app.replay.value == Replay(app.replay.layout, messages)
    expect app.suggest_swaps() == suggest(app.replay, app.locked)
    expect app.compare_with_known().value == compare(Replay(standard(), messages), app.replay)
  }

  for _ in steps { app.undo() }
  expect app.replay.layout == standard()
}

// A session as README.md describes it, on a plain list of cells and a plain list of pins.
data Table { cells: List<Action>, pins: List<Bool> }

fn table_of(layout: Layout) -> Table {
  Table {
    cells: Key.all.flat_map(key => layers.map(layer => layout.action(key, layer))),
    pins: Key.all.map(key => layout.is_pinned(key)),
  }
}

data PlainSession {
  table: Table,
  row: Int,
  column: Int = 0,
  marked: Int? = none,
  past: List<Table> = [],
  lock_presses: Int = 0,
}

fn PlainSession.apply(edit self, step: Step) {
  (before, here) = (copy @table, @row * 8 + @column)
  match step {
    :move(rows, columns) =>
      (@row, @column) = ((@row + rows).clamp(0, 54), (@column + columns).clamp(0, 7))
    :assign(action) => @table.cells[here] = action
    :pin => @table.pins[@row] = not @table.pins[@row]
    :exchange => if @marked.take() is some(there) {
      @table.cells.swap(here, there)
    } else {
      @marked = here
    }
    :undo => if @past.pop() is some(earlier) { @table = earlier }
    :lock => @lock_presses += 1
  }

  if step != :undo and @table != before { @past.push(before) }
}

test "each edit and undo does what it would to a plain table" {
  set_time_limit(120s)
  var app = App(standard(), standard(), messages), rng = random.new(8)
  var plain = PlainSession { table: table_of(standard()), row: Int(Key.q) }
  for _ in 0..400 {
    move = Step.move(i8(rng.below(61) - 30), i8(rng.below(9) - 4))
    steps: List<Step> = [move, :assign(:empty), :assign(:shift), :pin, :exchange, :undo, :lock]
    step = steps[rng.below(steps.size)]
    app.apply(step)
    plain.apply(step)
    expect table_of(app.replay.layout) == plain.table
    expect app.cursor == Cell { key: Key.all[plain.row], layer: layers[plain.column] }
    expect (app.locked?.label else "none") == ["none", "English", "Hebrew"][plain.lock_presses % 3]
  }
}
