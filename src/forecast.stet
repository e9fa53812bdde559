// Works out where the last minute's reads would go if some copies were paused.
import ./names { WorkerName }

// The copies that were fresh enough for a read, in order of name, whether or not they were paused.
pub data Freshness {
  when_routed: List<WorkerName>,
  in_time: List<WorkerName>,  // at any point in the wait that began with the read's arrival
}

// Some reads that the same copies were fresh enough for.
pub data Group { fresh: Freshness, reads: Size }

// Where some reads would go. The main worker is left with those that no copy could serve.
pub data Spread { on_copies: Map<WorkerName, Int> = Map(), left_over: Int = 0 }

pub fn Spread.on_copy(self, name: WorkerName) -> Int { @on_copies.get(name) else 0 }

spec fn Group.left_over(self, serving: [WorkerName]) -> Int {
  has_copy = any name in serving { @fresh.when_routed.has(name) or @fresh.in_time.has(name) }
  if has_copy { 0 } else { @reads }
}

// Groups with the same candidates are shared as one, or each would round toward the first copy.
data Pools { by_candidates: Map<List<WorkerName>, Int> = Map(), left_over: Int = 0 }

fn pool(groups: [Group], serving: [WorkerName]) -> Pools {
  claim result.by_candidates.values().sum() + result.left_over == groups.sum(group => group.reads)
  claim result.left_over == groups.sum(group => group.left_over(serving))
  claim every candidates, _ in result.by_candidates {
    any name in candidates { serving.has(name) }
  }

  var pools = Pools {}
  for group in groups {
    // A read only waits if no serving copy is fresh enough already.
    Freshness { when_routed, in_time } = group.fresh
    candidates = if when_routed.any(name => serving.has(name)) { when_routed } else { in_time }
    if candidates.any(name => serving.has(name)) {
      pools.by_candidates.get_or_insert(candidates, 0) += group.reads
    } else {
      pools.left_over += group.reads
    }
  }

  pools
}

// Shares the reads evenly among the serving copies that were fresh enough for them.
pub fn spread(groups: [Group], serving: [WorkerName]) -> Spread {
  // Every read is counted once, and none on a copy that isn't serving.
  claim result.on_copies.values().sum() + result.left_over == groups.sum(group => group.reads)
  claim every name, _ in result.on_copies { serving.has(name) }

  // The main worker is left with just those that no serving copy was fresh enough for in time.
  claim result.left_over == groups.sum(group => group.left_over(serving))

  pools = pool(groups, serving)
  var shares = Spread { left_over: pools.left_over }
  entries = pools.by_candidates.entry_list()
  for done, entry in entries {
    invariant shares.on_copies.values().sum() == entries[..done].sum(it => it.value)

    takers = entry.key.filter(name => serving.has(name))
    var left = entry.value
    for index, name in takers {
      invariant shares.on_copies.values().sum() + left
        == entries[..done].sum(it => it.value) + entry.value
      invariant index < takers.size or left == 0

      share = left.ceil_div(takers.size - index)
      shares.on_copies.get_or_insert(name, 0) += share
      left -= share
    }
  }

  shares
}

pub data Forecast {
  reads: Int,
  moved: Int,  // the reads that would leave the copies in the plan
  before: Spread,
  after: Spread,
}

// Both sides are worked out from who is serving now, and not from where the reads really went. So
// a copy is credited with the reads that it has just taken over from one that was paused.
pub fn preview(groups: [Group], serving: [WorkerName], plan: [WorkerName]) -> Forecast {
  claim every name in plan { result.after.on_copy(name) == 0 }

  before = spread(groups, serving)
  Forecast {
    reads: groups.sum(group => group.reads),
    moved: serving.filter(name => plan.has(name)).sum(name => before.on_copy(name)),
    before,
    after: spread(groups, serving.filter(name => not plan.has(name))),
  }
}
