// Works out where the last minute's reads would go if some copies were paused.
import shared_state { Queue, Visitor }
import ./names { WorkerName }

const window = 1m

// Some reads that the same copies were fresh enough for, whether or not those were paused.
pub data Group { fresh: List<WorkerName>, reads: Size }

// Reads are counted by the second, so that a busy relay keeps no more than a quiet one.
data Second { start: MonotonicTime, reads: Map<List<WorkerName>, Size> = Map() }

pub type History { seconds: Queue<Second> = Queue() }

pub fn History.new() -> History { History {} }

pub fn History.visit_tables(edit self, edit visitor: Visitor) { @seconds.visit(edit visitor) }

pub fn History.count_read(edit self, fresh: List<WorkerName>, now: MonotonicTime) {
  if edit @seconds.get_to_edit(@seconds.size() - 1) is some(latest) and now - latest.start < 1s {
    latest.reads.get_or_insert(fresh, 0) += 1
    return
  }

  while @seconds.first() is some(oldest) and now - oldest.start >= window { @seconds.pop_front() }
  @seconds.push_back(Second { start: now, reads: Map.of_pairs([(fresh, 1)]) })
}

pub fn History.recent_reads(self, now: MonotonicTime) -> List<Group> {
  var totals = Map<List<WorkerName>, Size>()
  @seconds.each(second => if now - second.start < window {
    for fresh, reads in second.reads { totals.get_or_insert(fresh, 0) += reads }
  })

  totals.map((fresh, reads) => Group { fresh, reads })
}

// Where some reads would go. The main worker is left with those that no copy could serve.
pub data Spread { on_copies: Map<WorkerName, Int> = Map(), left_over: Int = 0 }

pub fn Spread.on_copy(self, name: WorkerName) -> Int { @on_copies.get(name) else 0 }

// Shares each group evenly among the serving copies that were fresh enough for it.
pub fn spread(groups: [Group], serving: [WorkerName]) -> Spread {
  // Every read is counted once, and none on a copy that isn't serving.
  claim result.on_copies.values().sum() + result.left_over == groups.sum(group => group.reads)
  claim every name, _ in result.on_copies { serving.has(name) }

  var shares = Spread {}
  for group in groups {
    takers = group.fresh.filter(name => serving.has(name))
    var left: Int = group.reads
    for index, name in takers {
      share = left.ceil_div(takers.size - index)
      shares.on_copies.get_or_insert(name, 0) += share
      left -= share
    }

    shares.left_over += left
  }

  shares
}

pub data Forecast {
  reads: Int,
  moved: Int,  // the reads that would leave the copies in the plan
  before: Spread,
  after: Spread,
}

// Both sides are worked out from who is serving now, and not from where the reads really went. So
// a copy is credited with the reads that it has just taken over from one that was paused.
pub fn preview(groups: [Group], serving: [WorkerName], plan: [WorkerName]) -> Forecast {
  claim every name in plan { result.after.on_copy(name) == 0 }

  before = spread(groups, serving)
  Forecast {
    reads: groups.sum(group => group.reads),
    moved: serving.filter(name => plan.has(name)).sum(name => before.on_copy(name)),
    before,
    after: spread(groups, serving.filter(name => not plan.has(name))),
  }
}
