const a = 0
const b = 1
const c = 2
const d = 3

fn group(when_routed: List<CopyNumber>, in_time: List<CopyNumber>, reads: Size) -> Group {
  Group {
    fresh: Freshness { when_routed: CopySet.of(when_routed), in_time: CopySet.of(in_time) },
    reads,
  }
}

test "a paused copy's reads move to the copies that were fresh enough, or else are left over" {
  groups = [group([a, b, c], [], 10), group([a], [], 5), group([], [], 2)]
  forecast = preview(groups, [a, b, c], [a])
  expect forecast.reads == 17 and forecast.moved == 9
  expect forecast.before
    == Spread { on_copies: Map.of_pairs([(a, 9), (b, 3), (c, 3)]), left_over: 2 }
  expect forecast.after == Spread { on_copies: Map.of_pairs([(b, 5), (c, 5)]), left_over: 7 }
}

test "reads that the same copies could take are shared evenly, however else they differ" {
  groups = each(
    [group([b, c], [b, c], 1), group([b, c], [a, b, c], 1)],
    [group([a], [a, b, c], 1), group([], [a, b, c], 1)],
  )

  expect spread(groups, [b, c]) == Spread { on_copies: Map.of_pairs([(b, 1), (c, 1)]) }
}

test "a read that's left over by a plan counts as moved, even if its copies' shares round down" {
  groups = [group([a, b], [], 1), group([c, d], [], 1)]
  Forecast { moved, before, after, .. } = preview(groups, [a, b, c, d], [c, d])
  expect before.on_copies.values() == [1, 1, 0, 0] and after.on_copies.values() == [1, 0]
  expect moved == 1 and after.left_over == 1
}

test "equal shares are found to be equal, however many copies there are" {
  // Each copy shares a read with the next one, another with the next two, and so on in a circle.
  copies = List.filled_by(60, number => CopyNumber(number))
  var groups = [group(copies, [], 7)] + List<Group>()
  for first in 0..60 {
    for size in 1..60 {
      groups.push(group((copies + copies)[first..][..size], [], 1))
    }
  }

  expect spread(groups, copies).on_copies.values() == List.filled(7, 60) + List.filled(53, 59)
}

type Subset = [Bool; 8]

fn copies_in(subset: Subset) -> List<CopyNumber> {
  List.filled_by(8, number => CopyNumber(number)).filter(number => subset[number])
}

test "what a plan moves is what the other workers gain, and only rounding takes any from them" (
  counts: List<(Subset, Subset, u8)>,
  serving: Subset,
  plan: Subset,
) {
  groups =
    counts.map(((fresh, in_time, reads)) => group(copies_in(fresh), copies_in(in_time), reads))
  Forecast { moved, before, after, .. } = preview(groups, copies_in(serving), copies_in(plan))

  others = copies_in(serving).filter(number => not copies_in(plan).has(number))
  gains = others.map(number => after.on_copy(number) - before.on_copy(number))
  to_main = after.left_over - before.left_over
  expect to_main >= 0 and max(gains.sum(), 0) + to_main == moved
  for index, number in others {
    exact = exact_share(groups, copies_in(serving), number)
    was_rounded_up = before.on_copy(number) * parts_per_read > exact
    expect gains[index] >= if was_rounded_up { -1 } else { 0 }
  }
}

const parts_per_read = 840  // Any number of copies up to eight divides this.

// README.md's words: how many parts of a read one copy would have.
fn exact_share(groups: [Group], serving: [CopyNumber], number: CopyNumber) -> Int {
  groups.sum(it => {
    at_once = serving.filter(other => it.fresh.when_routed.has(other))
    in_time = serving.filter(other => it.fresh.in_time.has(other))
    takers = if at_once.is_empty() { in_time } else { at_once }
    if takers.has(number) { it.reads * parts_per_read / takers.size } else { 0 }
  })
}

fn expect_even(shares: Spread, groups: [Group], serving: [CopyNumber]) {
  for index, number in serving {
    exact = exact_share(groups, serving, number)
    expect (shares.on_copy(number) * parts_per_read - exact).abs() < parts_per_read
    for later in serving[index..].filter(it => exact_share(groups, serving, it) == exact) {
      expect shares.on_copy(number) >= shares.on_copy(later)
    }
  }
}

test "each share is within one read of the exact one, and equal ones round toward the first name" (
  counts: List<(Subset, Subset, u8)>,
  serving: Subset,
  plan: Subset,
) {
  groups =
    counts.map(((fresh, in_time, reads)) => group(copies_in(fresh), copies_in(in_time), reads))
  Forecast { before, after, .. } = preview(groups, copies_in(serving), copies_in(plan))
  expect_even(before, groups, copies_in(serving))
  expect_even(after, groups, copies_in(serving).filter(number => not copies_in(plan).has(number)))
}
