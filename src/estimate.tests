import ./copy_set { CopySet }
import ./forecast { Freshness }

// Only one copy was fresh enough for these reads.
fn group(number: Size, reads: Size) -> Group {
  Group { fresh: Freshness { when_routed: CopySet.of([number]), in_time: CopySet.of([]) }, reads }
}

test "two groups or more always become fewer, and the commonest of three or more is left alone" (
  counts: List<u8>,
) {
  groups = List.filled_by(counts.size, number => group(number, Int(counts[number]) + 1))
  commonest = group(counts.size, 1_000)
  merged = merge_rarest(groups + [commonest])
  expect merged.size <= max(groups.size, 1)
  if groups.size != 1 { expect merged.has(commonest) }
}

test "on average, each group keeps the reads that it had, wherever its copy comes by name" {
  counts = each([1, 1, 1, 1], [1, 3, 9, 9], [9, 9, 3, 1])
  groups = List.filled_by(4, number => group(number, counts[number]))
  merged = List.filled_by(4_000, _ => merge_rarest(groups)).flat_map(it => it)
  for Group { fresh, reads } in groups {
    kept = merged.filter(it => it.fresh == fresh).sum(it => it.reads)
    expect (kept - 4_000 * reads).abs() < 600
  }
}
