const copies: List<WorkerName> = ["a", "b", "c", "d", "east", "west"]

// A read that's routed as it arrives.
fn History.add_read(edit self, id: RequestId, fresh: List<WorkerName>, now: MonotonicTime) {
  @note_arrival(id, now)
  @note_routing(id, Need { position: 10 }, fresh, now)
}

fn set_of(names: [WorkerName]) -> CopySet {
  CopySet.of(names.filter_map(name => copies.find(name)))
}

fn group(when_routed: List<WorkerName>, in_time: List<WorkerName>, reads: Size) -> Group {
  Group { fresh: Freshness { when_routed: set_of(when_routed), in_time: set_of(in_time) }, reads }
}

// The recent reads, with one group for each way that the copies stood.
fn History.totals(self, now: MonotonicTime) -> List<Group> {
  var totals = Map<Freshness, Size>()
  for Group { fresh, reads } in @recent_reads(now) { totals.get_or_insert(fresh, 0) += reads }
  totals.map((fresh, reads) => Group { fresh, reads })
}

test "a read is remembered for a minute" {
  var history = History(100ms, copies, 1_000)
  start = Clock.monotonic()
  for id, after in [0s, 500ms, 30s] { history.add_read(id, ["east"], start + after) }
  history.add_read(3, [], start + 30s)

  later = [group(["east"], [], 1), group([], [], 1)]
  expect Set.of(history.totals(start + 59s)) == Set.of([group(["east"], [], 3), later[1]])
  expect Set.of(history.totals(start + 60s)) == Set.of(later)
  expect history.recent_reads(start + 90s).is_empty()

  history.add_read(4, [], start + 1h)
  expect history.seconds.size() == 1
}

type Subset = [Bool; 4]

fn names_in(subset: Subset) -> List<WorkerName> {
  all: List<WorkerName> = ["a", "b", "c", "d"]
  all.filter(name => subset[Int(name[0] - 'a')])
}

// Each read comes so many tenths of a second after the one before.
test "every read of the last 59 seconds is counted, and none that's a minute old" (
  reads: List<(Subset, u8)>,
  later: u8,
  wait_seconds: u8,
  max_followed: u8,
) {
  var history = History(1s * Int(wait_seconds), copies, max_followed), now = Clock.monotonic()
  var times = List<(Subset, MonotonicTime)>()
  for id, (fresh, gap) in reads {
    now = now + 100ms * Int(gap)
    history.add_read(id, names_in(fresh), now)
    times.push((fresh, now))
    expect history.followed.size() <= max_followed and history.progress.size() <= max_followed
  }

  now = now + 250ms * Int(later)
  groups = history.recent_reads(now)
  for (fresh, _) in reads {
    ages = times.filter(it => it.0 == fresh).map(it => now - it.1)
    counted =
      groups.filter(it => it.fresh.when_routed == set_of(names_in(fresh))).sum(it => it.reads)
    expect ages.count(age => age <= 59s) <= counted <= ages.count(age => age < 1m)
  }
}

test "a copy counts up to the very end of the wait, which runs from the read's arrival" {
  var history = History(100ms, copies, 1_000)
  start = Clock.monotonic()
  history.note_arrival(1, start)
  history.note_routing(1, Need { position: 10 }, [], start + 60ms)
  history.note_position("east", 10, start + 100ms)
  history.note_position("west", 10, start + 100ms + 1us)
  expect history.recent_reads(start + 1s) == [group([], ["east"], 1)]
}

test "when too many reads are followed, the oldest are counted as they stand" {
  var history = History(1h, copies, 2)
  now = Clock.monotonic()
  for id in 1..=5 { history.add_read(id, [], now) }
  history.note_position("east", 10, now)
  expect history.totals(now) == [group([], [], 3), group([], ["east"], 2)]
}

test "nothing is kept of a read that ends unrouted, or of positions that no read can use" {
  var history = History(100ms, copies, 1_000)
  start = Clock.monotonic()
  history.note_arrival(1, start)
  for position in [1, 2, 3, 2, 1] { history.note_position("east", u64(position), start) }
  expect history.standings.size == 3

  if each(false, true) { history.note_position("east", 0, start + 1s) }
  history.note_end(1)
  history.note_position("east", none, start + 1s)
  expect history.followed.is_empty() and history.progress.is_empty()
  expect history.standings.is_empty() and history.recent_reads(start + 1s).is_empty()
}
