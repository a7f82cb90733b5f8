// How a layout differs from the one that the team knows.
import ./layout { Cell, Layout, all_cells }
import ./replay { Replay, Totals }

// They come by key in the table's order, and then by layer.
pub fn changed_cells(known: Layout, layout: Layout) -> List<Cell> {
  claim every cell: Cell { result.has(cell) == (known.at(cell) != layout.at(cell)) }

  all_cells.filter(cell => known.at(cell) != layout.at(cell))
}

// Both totals are for a sample of just the messages that both layouts can type.
pub data Comparison {
  common_count: Int,
  known: Totals,
  now: Totals,
  lost_lines: List<Int>,    // Only the known layout can type these.
  gained_lines: List<Int>,  // Only the present one can type these.
}

// The two replays have to be of the same sample.
pub fn compare(known: Replay, now: Replay) -> Comparison {
  var common = List<Text>(), lost_lines = List<Int>(), gained_lines = List<Int>()
  for index, message in now.messages {
    match (known.messages[index].is_possible(), message.is_possible()) {
      (true, true) => common.push(message.text)
      (true, false) => lost_lines.push(index + 1)
      (false, true) => gained_lines.push(index + 1)
      (false, false) => {}
    }
  }

  // Leaving a message out can move the switches around it, so its effort can't just be subtracted.
  Comparison {
    common_count: common.size,
    known: if lost_lines.is_empty() { known.totals } else { Replay(known.layout, common).totals },
    now: if gained_lines.is_empty() { now.totals } else { Replay(now.layout, common).totals },
    lost_lines,
    gained_lines,
  }
}
