// How a layout differs from the one that the team knows.
import ./layout { Cell, Layout, all_cells, all_cells_are_in_order }
import ./replay { Replay, Totals }

// They come by key in the table's order, and then by layer.
pub fn changed_cells(known: Layout, layout: Layout) -> List<Cell> {
  claim every cell: Cell { result.has(cell) == (known.at(cell) != layout.at(cell)) }
  claim every later in 1..result.size { result[later - 1].position() < result[later].position() }

  proof all_cells_are_in_order()
  all_cells.filter(cell => known.at(cell) != layout.at(cell))
}

// Both totals are for a sample of just the messages that both layouts can type.
pub data Comparison {
  common_count: Int,
  known: Totals,
  now: Totals,
  lost_lines: List<Int>,    // Only the known layout can type these.
  gained_lines: List<Int>,  // Only the present one can type these.
}

// Those of the first `count` messages that both can type, in order.
spec fn common_texts(known: Replay, now: Replay, count: Int) -> [Text] {
  if not 0 < count <= min(known.messages.size, now.messages.size) { return [] }
  earlier = common_texts(known, now, count - 1)
  (before, after) = (known.messages[count - 1], now.messages[count - 1])
  if before.outcome is :typed(_) and after.outcome is :typed(_) {
    earlier + [after.text]
  } else {
    earlier
  }
}

// `one` can type the message on this line, and `other` can't.
spec fn only_types(one: Replay, other: Replay, line: Int) -> Bool {
  1 <= line <= min(one.messages.size, other.messages.size)
    and one.messages[line - 1].outcome is :typed(_)
    and not other.messages[line - 1].outcome is :typed(_)
}

// The totals are for a sample of just `common`. If `own` types no other message, they may be its
// own.
spec fn are_for(totals: Totals, own: Replay, other: Replay, common: [Text]) -> Bool {
  (identical(totals, own.totals) and every line: Int { not only_types(own, other, line) })
    or any retyped: Replay {
      retyped.layout == own.layout
        and retyped.texts() == common
        and identical(totals, retyped.totals)
    }
}

pub spec fn Comparison.is_of(self, known: Replay, now: Replay) -> Bool {
  common = common_texts(known, now, now.messages.size)
  @common_count == common.size
    and are_for(@known, known, now, common)
    and are_for(@now, now, known, common)
    and every line: Int {
      @lost_lines.has(line) == only_types(known, now, line)
        and @gained_lines.has(line) == only_types(now, known, line)
    }
}

pub fn compare(known: Replay, now: Replay) -> Comparison {
  proved require known.texts() == now.texts()
  claim result.is_of(known, now)

  var common = List<Text>(), lost_lines = List<Int>(), gained_lines = List<Int>()
  for index, message in now.messages {
    invariant common == common_texts(known, now, index)
    invariant every line: Int {
      lost_lines.has(line) == (line <= index and only_types(known, now, line))
        and gained_lines.has(line) == (line <= index and only_types(now, known, line))
    }

    match (known.messages[index].is_possible(), message.is_possible()) {
      (true, true) => common.push(message.text)
      (true, false) => lost_lines.push(index + 1)
      (false, true) => gained_lines.push(index + 1)
      (false, false) => {}
    }
  }

  // Leaving a message out can move the switches around it, so its effort can't just be subtracted.
  Comparison {
    common_count: common.size,
    known: if lost_lines.is_empty() { known.totals } else { Replay(known.layout, common).totals },
    now: if gained_lines.is_empty() { now.totals } else { Replay(now.layout, common).totals },
    lost_lines,
    gained_lines,
  }
}
