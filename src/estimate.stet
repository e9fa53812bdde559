// Makes the counts behind a preview smaller, when there's no room to keep them exactly.
import ./forecast { Group }

// Pairs off the rarer half of the groups. Each pair is counted as one of the two, which is drawn in
// proportion to their reads. So on average no group, and no copy, gains or loses any.
pub fn merge_rarest(take groups: List<Group>) -> List<Group> {
  // No read is lost, and no copy is made fresher than it was for some read.
  claim result.sum(group => group.reads) == (old groups).sum(group => group.reads)
  claim every group in result {
    any source in old groups { source.fresh == group.fresh }
  }

  // Alike groups come together, so that merging them changes less.
  var left = groups.sorted_by(group => (-group.reads, group.fresh.when_routed))
  var merged = List<Group>()
  for _ in 0..(groups.size + 2) / 4 {
    first = left.pop() else panic("there are two for each pair")
    second = left.pop() else panic("there are two for each pair")
    reads = first.reads + second.reads
    fresh = if Random.below(reads) < first.reads { first.fresh } else { second.fresh }
    merged.push(Group { fresh, reads })
  }

  left + merged
}
