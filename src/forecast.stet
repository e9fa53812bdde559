// Works out where the last minute's reads would go if some copies were paused.
import big { Integer }
import ./apportion
import ./copy_set { CopySet }
import ./names { CopyNumber }

// The copies that were fresh enough for a read, whether or not they were paused.
pub data Freshness {
  when_routed: CopySet,
  in_time: CopySet,  // at any point in the wait that began with the read's arrival
}

// Some reads that the same copies were fresh enough for.
pub data Group { fresh: Freshness, reads: Size }

// Where some reads would go. The main worker is left with those that no copy could serve.
pub data Spread { on_copies: Map<CopyNumber, Int> = Map(), left_over: Int = 0 }

pub fn Spread.on_copy(self, number: CopyNumber) -> Int { @on_copies.get(number) else 0 }

spec fn Group.left_over(self, serving: [CopyNumber]) -> Int {
  has_copy = any number in serving { @fresh.when_routed.has(number) or @fresh.in_time.has(number) }
  if has_copy { 0 } else { @reads }
}

// For each number of takers, how many reads each serving copy shares among that many.
data Tally { by_takers: Map<Size, List<Int>> = Map(), left_over: Int = 0 }

fn tally(groups: [Group], serving: [CopyNumber]) -> Tally {
  claim result.left_over == groups.sum(group => group.left_over(serving))

  var counted = Tally {}
  for group in groups {
    // A read only waits if no serving copy is fresh enough already.
    Freshness { when_routed, in_time } = group.fresh
    candidates = if serving.any(number => when_routed.has(number)) { when_routed } else { in_time }
    takers = serving.count(number => candidates.has(number))
    if takers == 0 {
      counted.left_over += group.reads
      continue
    }

    edit reads = counted.by_takers.get_or_insert_by(takers, () => List.filled(serving.size, 0))
    for index, number in serving {
      if candidates.has(number) { reads[index] += group.reads }
    }
  }

  counted
}

// Each copy's exact share, as the top of a fraction. The bottom is the same for all of them, and
// with many copies it's too large for an Int.
fn Tally.weights(self, copies: Size) -> List<Integer> {
  var tops = List.filled(copies, Integer.from_int(0)), bottom = Integer.from_int(1)
  for takers, reads in @by_takers {
    for index in 0..copies {
      tops[index] = tops[index].mul_int(takers).add(bottom.mul_int(reads[index]))
    }

    bottom = bottom.mul_int(takers)
  }

  tops
}

// Shares the reads evenly among the serving copies that were fresh enough for them. Only each
// copy's total is rounded, since errors would pile up if each group's were.
pub fn spread(groups: [Group], serving: [CopyNumber]) -> Spread {
  // Every read is counted once, and none on a copy that isn't serving.
  claim result.on_copies.values().sum() + result.left_over == groups.sum(group => group.reads)
  claim every number, _ in result.on_copies { serving.has(number) }

  // The main worker is left with just those that no serving copy was fresh enough for in time.
  claim result.left_over == groups.sum(group => group.left_over(serving))

  counted = tally(groups, serving)
  var shares = Spread { left_over: counted.left_over }
  on_copies = groups.sum(group => group.reads) - counted.left_over
  if on_copies == 0 { return shares }

  rounded = apportion.split(on_copies, counted.weights(serving.size))
  for index, number in serving {
    invariant shares.on_copies.values().sum() == rounded[..index].sum()

    shares.on_copies.get_or_insert(number, 0) += rounded[index]
  }

  shares
}

pub data Forecast {
  reads: Int,
  moved: Int,  // the reads that would leave the copies in the plan
  before: Spread,
  after: Spread,
}

// Both sides are worked out from who is serving now, and not from where the reads really went. So
// a copy is credited with the reads that it has just taken over from one that was paused.
pub fn preview(groups: [Group], serving: [CopyNumber], plan: [CopyNumber]) -> Forecast {
  claim every number in plan { result.after.on_copy(number) == 0 }

  // All that the main worker gains is counted as moved, however the plan's shares were rounded.
  claim result.moved >= result.after.left_over - result.before.left_over

  before = spread(groups, serving)
  after = spread(groups, serving.filter(number => not plan.has(number)))
  on_plan = serving.filter(number => plan.has(number)).sum(number => before.on_copy(number))
  Forecast {
    reads: groups.sum(group => group.reads),
    moved: max(on_plan, after.left_over - before.left_over),
    before,
    after,
  }
}
