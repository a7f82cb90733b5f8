import random
import ./helpers { layout_of }
import ./model

test "a switch that only a lost message needed isn't counted" {
  cells: List<Str> = ["Caps en Switch", "Caps he Switch", "F en a"]
  texts: List<Text> = ["a", "\u{5d0}", "a"]
  known = Replay(layout_of(cells + ["F he alef"]), texts)
  comparison = compare(known, Replay(layout_of(cells), texts))
  expect known.totals.switches == 2
  expect (comparison.known.switches, comparison.known.effort, comparison.lost_lines) == (0, 2, [2])
}

test "two layouts are compared as a typist would, on just the messages that both can type" {
  set_time_limit(120s)
  var rng = random.new(12), seen = Set<(Bool, Bool)>()
  for _ in 0..500 {
    (known, now) = (model.random_layout(edit rng), model.random_layout(edit rng))
    texts = model.random_sample(edit rng)
    (not_known, not_now) = (model.type_sample(known, texts).0, model.type_sample(now, texts).0)
    var common = List<Text>()
    for index, text in texts {
      if not (not_known + not_now).has(index + 1) { common.push(text) }
    }

    comparison = compare(Replay(known, texts), Replay(now, texts))
    expect comparison == Comparison {
      common_count: common.size,
      known: Replay(known, common).totals,
      now: Replay(now, common).totals,
      lost_lines: not_now.filter(line => not not_known.has(line)),
      gained_lines: not_known.filter(line => not not_now.has(line)),
    }

    // No message becomes impossible because others were left out.
    expect model.type_sample(known, common) == ([], comparison.known.effort)
    expect model.type_sample(now, common) == ([], comparison.now.effort)
    seen.add((comparison.lost_lines.is_empty(), comparison.gained_lines.is_empty()))
  }

  expect seen.size == 4
}
