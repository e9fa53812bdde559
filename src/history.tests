const copies: List<WorkerName> = ["a", "b", "c", "d", "east", "west"]

// A read that's routed as it arrives.
fn History.add_read(edit self, id: RequestId, fresh: List<WorkerName>, now: MonotonicTime) {
  @note_arrival(id, now)
  @note_routing(id, Need { position: 10 }, fresh, now)
}

fn set_of(names: [WorkerName]) -> CopySet {
  CopySet.of(names.filter_map(name => copies.find(name)))
}

fn group(when_routed: List<WorkerName>, in_time: List<WorkerName>, reads: Size) -> Group {
  Group { fresh: Freshness { when_routed: set_of(when_routed), in_time: set_of(in_time) }, reads }
}

// The recent reads, with one group for each way that the copies stood.
fn History.totals(self, now: MonotonicTime) -> List<Group> {
  var totals = Map<Freshness, Size>()
  for Group { fresh, reads } in @recent_reads(now) { totals.get_or_insert(fresh, 0) += reads }
  totals.map((fresh, reads) => Group { fresh, reads })
}

test "a read is remembered for a minute" {
  var history = History(100ms, copies)
  start = Clock.monotonic()
  for id, after in [0s, 500ms, 30s] { history.add_read(id, ["east"], start + after) }
  history.add_read(3, [], start + 30s)

  later = [group(["east"], [], 1), group([], [], 1)]
  expect Set.of(history.totals(start + 59s)) == Set.of([group(["east"], [], 3), later[1]])
  expect Set.of(history.totals(start + 60s)) == Set.of(later)
  expect history.recent_reads(start + 90s).is_empty()

  history.add_read(4, [], start + 1h)
  expect history.seconds.size() == 1
}

type Subset = [Bool; 4]

fn names_in(subset: Subset) -> List<WorkerName> {
  all: List<WorkerName> = ["a", "b", "c", "d"]
  all.filter(name => subset[Int(name[0] - 'a')])
}

// Each read comes so many tenths of a second after the one before.
test "every read of the last 59 seconds is counted, and none that's a minute old" (
  reads: List<(Subset, u8)>,
  later: u8,
  wait_seconds: u8,
  max_followed: u8,
) {
  var history = History { ..History(1s * Int(wait_seconds), copies), max_followed }
  var now = Clock.monotonic()
  var times = List<(Subset, MonotonicTime)>()
  for id, (fresh, gap) in reads {
    now = now + 100ms * Int(gap)
    history.add_read(id, names_in(fresh), now)
    times.push((fresh, now))
    expect history.followed.size() <= max_followed and history.progress.size() <= max_followed
  }

  now = now + 250ms * Int(later)
  groups = history.recent_reads(now)
  for (fresh, _) in reads {
    ages = times.filter(it => it.0 == fresh).map(it => now - it.1)
    counted =
      groups.filter(it => it.fresh.when_routed == set_of(names_in(fresh))).sum(it => it.reads)
    expect ages.count(age => age <= 59s) <= counted <= ages.count(age => age < 1m)
  }
}

test "a copy counts up to the very end of the wait, which runs from the read's arrival" {
  var history = History(100ms, copies)
  start = Clock.monotonic()
  history.note_arrival(1, start)
  history.note_routing(1, Need { position: 10 }, [], start + 60ms)
  history.note_position("east", 10, start + 100ms)
  history.note_position("west", 10, start + 100ms + 1us)
  expect history.recent_reads(start + 1s) == [group([], ["east"], 1)]
}

test "when too many reads are followed, the oldest are counted as they stand" {
  var history = History { ..History(1h, copies), max_followed: 2 }
  now = Clock.monotonic()
  for id in 1..=5 { history.add_read(id, [], now) }
  history.note_position("east", 10, now)
  expect history.totals(now) == [group([], [], 3), group([], ["east"], 2)]
}

test "nothing is kept of a read that ends unrouted, or of positions that no read can use" {
  var history = History(100ms, copies)
  start = Clock.monotonic()
  history.note_arrival(1, start)
  for position in [1, 2, 3, 2, 1] { history.note_position("east", u64(position), start) }
  expect history.standings.size == 3

  if each(false, true) { history.note_position("east", 0, start + 1s) }
  history.note_end(1)
  history.note_position("east", none, start + 1s)
  expect history.followed.is_empty() and history.progress.is_empty()
  expect history.standings.is_empty() and history.recent_reads(start + 1s).is_empty()
}

// ## Estimates

// Each read comes so many milliseconds after the one before, and the room may change first.
test "the counts keep to their room, and lose no read" (reads: List<(Subset, u8, u16?)>) {
  var history = History(0s, copies), now = Clock.monotonic()
  for id, (fresh, gap, room) in reads.first_items(200) {
    now = now + 1ms * Int(gap)
    before = history.group_count
    if room is some(bytes) { history.set_room(bytes / 16, now) }
    history.add_read(id, names_in(fresh), now)

    // Each second keeps at least one group, and room that has gone is given up bit by bit.
    expect history.group_count <= max(max(history.max_groups, history.seconds.size()), before)
    groups = history.recent_reads(now)
    expect groups.sum(it => it.reads) == id + 1
    expect groups.size == history.group_count + history.progress.size()
  }
}

test "the history gives up room that's taken away, even if no more reads come" {
  var history = History(1h, copies)
  start = Clock.monotonic()
  history.max_followed = 100
  for id in 0..300 {
    fresh = copies.filter(name => ((id >> (copies.find(name) else 0)) & 1) == 1)
    history.add_read(id, fresh, start + 10ms * id)
  }

  for _ in 0..100 { history.set_room(2_000, start + 3s) }
  expect history.followed.size() == 10 and history.group_count <= 10
  expect history.recent_reads(start + 3s).sum(it => it.reads) == 300

  history.add_read(300, [], start + 2m)
  expect history.group_count == 0
}

// The copies take turns at being fresh, for one read or for many, with room for few of the groups.
test "an estimate favors no copy for its name, or for when its reads came" {
  many = List.filled_by(20, number => WorkerName("c{number.zero_pad(2)}"))
  var history = History { ..History(0s, many), max_groups: 800 }
  start = Clock.monotonic()
  reads_in_turn = each(1, 10, 1_000)
  for id in 0..20_000 {
    first = id / reads_in_turn
    fresh = [first, first + 1 + Random.below(9), first + 10 + Random.below(10)]
    history.add_read(id, fresh.map(number => many[number % 20]), start + 100us * id)
  }

  groups = history.recent_reads(start + 2s)
  expect history.group_count <= 800
  shares = forecast.spread(groups, List.filled_by(20, number => CopyNumber(number)))
  expect shares.on_copies.values().all(share => 750 <= share <= 1_250)
}
