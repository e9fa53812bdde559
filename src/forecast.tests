fn group(when_routed: List<WorkerName>, in_time: List<WorkerName>, reads: Size) -> Group {
  Group { fresh: Freshness { when_routed, in_time }, reads }
}

test "a paused copy's reads move to the copies that were fresh enough, or else are left over" {
  groups = [group(["a", "b", "c"], [], 10), group(["a"], [], 5), group([], [], 2)]
  forecast = preview(groups, ["a", "b", "c"], ["a"])
  expect forecast.reads == 17 and forecast.moved == 9
  expect forecast.before
    == Spread { on_copies: Map.of_pairs([("a", 9), ("b", 3), ("c", 3)]), left_over: 2 }
  expect forecast.after == Spread { on_copies: Map.of_pairs([("b", 5), ("c", 5)]), left_over: 7 }
}

test "reads that the same copies could take are shared evenly, however else they differ" {
  groups = each(
    [group(["b", "c"], ["b", "c"], 1), group(["b", "c"], ["a", "b", "c"], 1)],
    [group(["a"], ["a", "b", "c"], 1), group([], ["a", "b", "c"], 1)],
  )

  expect spread(groups, ["b", "c"]) == Spread { on_copies: Map.of_pairs([("b", 1), ("c", 1)]) }
}

type Subset = [Bool; 4]

fn names_in(subset: Subset) -> List<WorkerName> {
  all: List<WorkerName> = ["a", "b", "c", "d"]
  all.filter(name => subset[Int(name[0] - 'a')])
}

test "what a plan moves is what the other workers gain, and none of them loses any" (
  counts: List<(Subset, Subset, u8)>,
  serving: Subset,
  plan: Subset,
) {
  groups = counts.map(((fresh, in_time, reads)) => group(names_in(fresh), names_in(in_time), reads))
  Forecast { moved, before, after, .. } = preview(groups, names_in(serving), names_in(plan))

  others = names_in(serving).filter(name => not names_in(plan).has(name))
  var gains = others.map(name => after.on_copy(name) - before.on_copy(name))
  gains.push(after.left_over - before.left_over)
  expect gains.all(gain => gain >= 0) and gains.sum() == moved
}
