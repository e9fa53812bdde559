test "a read is remembered for a minute" {
  var history = History()
  start = Clock.monotonic()
  for after in [0s, 500ms, 30s] { history.count_read(["east"], start + after) }
  history.count_read([], start + 30s)

  later = [Group { fresh: ["east"], reads: 1 }, Group { fresh: [], reads: 1 }]
  expect history.recent_reads(start + 59s) == [Group { fresh: ["east"], reads: 3 }, later[1]]
  expect history.recent_reads(start + 60s) == later
  expect history.recent_reads(start + 90s).is_empty()

  history.count_read([], start + 1h)
  expect history.seconds.size() == 1
}

test "a paused copy's reads move to the copies that were fresh enough, or else are left over" {
  groups = [
    Group { fresh: ["a", "b", "c"], reads: 10 },
    Group { fresh: ["a"], reads: 5 },
    Group { fresh: [], reads: 2 },
  ]

  forecast = preview(groups, ["a", "b", "c"], ["a"])
  expect forecast.reads == 17 and forecast.moved == 9
  expect forecast.before
    == Spread { on_copies: Map.of_pairs([("a", 9), ("b", 3), ("c", 3)]), left_over: 2 }
  expect forecast.after == Spread { on_copies: Map.of_pairs([("b", 5), ("c", 5)]), left_over: 7 }
}

type Subset = [Bool; 4]

fn names_in(subset: Subset) -> List<WorkerName> {
  all: List<WorkerName> = ["a", "b", "c", "d"]
  all.filter(name => subset[Int(name[0] - 'a')])
}

test "what a plan moves is what the other workers gain, and none of them loses any" (
  counts: List<(Subset, u8)>,
  serving: Subset,
  plan: Subset,
) {
  groups = counts.map(((fresh, reads)) => Group { fresh: names_in(fresh), reads })
  Forecast { moved, before, after, .. } = preview(groups, names_in(serving), names_in(plan))

  others = names_in(serving).filter(name => not names_in(plan).has(name))
  var gains = others.map(name => after.on_copy(name) - before.on_copy(name))
  gains.push(after.left_over - before.left_over)
  expect gains.all(gain => gain >= 0) and gains.sum() == moved
}

// Each read comes so many tenths of a second after the one before.
test "every read of the last 59 seconds is counted, and none that's a minute old" (
  reads: List<(Subset, u8)>,
  later: u8,
) {
  var history = History(), now = Clock.monotonic(), times = List<(Subset, MonotonicTime)>()
  for (fresh, gap) in reads {
    now = now + 100ms * Int(gap)
    history.count_read(names_in(fresh), now)
    times.push((fresh, now))
  }

  now = now + 250ms * Int(later)
  groups = history.recent_reads(now)
  for (fresh, _) in reads {
    ages = times.filter(it => it.0 == fresh).map(it => now - it.1)
    counted = groups.filter(group => group.fresh == names_in(fresh)).sum(group => group.reads)
    expect ages.count(age => age <= 59s) <= counted <= ages.count(age => age < 1m)
  }
}
