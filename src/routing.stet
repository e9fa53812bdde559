// Decides where a request goes.
import ./marks { Need, Source }
import ./names { Position, RequestId, WorkerName }

// A copy that's connected.
pub data Candidate {
  name: WorkerName,
  position: Position,
  is_paused: Bool = false,
  load: Int = 0,                // how many requests it has yet to answer
  last_request: RequestId = 0,  // the latest request that it was given
}

pub type Route = to_copy(WorkerName) | to_main | wait | nowhere

pub fn Candidate.is_fresh_enough(self, need: Need) -> Bool {
  need.is_met_by(Source { position: @position, is_main: false })
}

spec fn can_serve(candidate: Candidate, need: Need) -> Bool {
  not candidate.is_paused and not need.is_main_only and candidate.position >= need.position
}

// The main worker's reports aren't consulted. It's never behind a copy, but its last report may be.
pub fn choose(copies: [Candidate], has_main: Bool, need: Need, may_wait: Bool) -> Route {
  // A copy that's paused or too far behind is never chosen, and any other is better than none.
  claim if result is :to_copy(name) {
    any each in copies { each.name == name and can_serve(each, need) }
  }

  claim (result is :to_copy(_)) == any each in copies { can_serve(each, need) }

  // A request waits only while it has time, and only for a copy that it could use on catching up.
  spec has_hope = may_wait and not need.is_main_only and any each in copies { not each.is_paused }
  claim if result is not :to_copy(_) {
    result == if has_hope { Route.wait } else if has_main { Route.to_main } else { Route.nowhere }
  }

  serving = copies.filter(candidate => not candidate.is_paused)
  fresh = serving.filter(candidate => candidate.is_fresh_enough(need))
  if fresh.min_by(candidate => (candidate.load, candidate.last_request)) is some(best) {
    return :to_copy(best.name)
  }

  if may_wait and not need.is_main_only and not serving.is_empty() { return :wait }
  if has_main { :to_main } else { :nowhere }
}
