// Makes one caller's requests take turns at each table. Otherwise a slow read from a lagging copy
// could be answered after a later write or read, and show its caller the past. A handover stands in
// two callers' lines, as a write in each.
import ./names { RequestId, TableName }

// A request holds its tables only while it's running. If one that's waiting did, a read of `orders`
// and `users` that waited for a write to `orders` would hold up reads of `users`.
type Stage = in_line | waiting_for_copy | running

data Place {
  id: RequestId,
  is_write: Bool,
  tables: Frozen<Set<TableName>>,
  stage: Stage = :in_line,
}

fn Place.is_running(self) -> Bool { @stage is :running }

fn Place.overlaps(self, other: Place) -> Bool {
  claim result == share_a_table(self, other)

  @tables.has_any(other.tables)
}

spec fn share_a_table(first: Place, second: Place) -> Bool {
  any name in first.tables.value { second.tables.has(name) }
}

// One caller's unfinished requests, in order of arrival.
pub type Turns { places: List<Place> = [] }
  // No two requests run on the same table at once.
  claim every i in 0..@places.size, j in 0..@places.size {
    if i != j and @places[i].is_running() and @places[j].is_running() {
      not share_a_table(@places[i], @places[j])
    }
  }

pub fn Turns.new() -> Turns { Turns {} }

pub fn Turns.is_empty(self) -> Bool { @places.is_empty() }

// The last in line is this request, and it's there for just these tables.
pub spec fn Turns.ends_with(self, id: RequestId, tables: [TableName]) -> Bool {
  @places.last() is some(place)
    and place.id == id
    and every name: TableName { place.tables.has(name) == tables.has(name) }
}

pub spec fn Turns.is_running(self, id: RequestId) -> Bool {
  any place in @places { place.id == id and place.is_running() }
}

spec fn Turns.others_still_run(self, before: Turns, id: RequestId) -> Bool {
  every other: RequestId {
    other == id or @is_running(other) == before.is_running(other)
  }
}

pub fn Turns.join(edit self, id: RequestId, is_write: Bool, tables: [TableName]) {
  claim @ends_with(id, tables)
  claim identical(@places[..@places.size - 1], old @places[..])

  @places.push(Place { id, is_write, tables: Frozen.of(Set.of(tables)) })
}

fn Turns.index_of(self, id: RequestId) -> Size {
  @places.find_where(place => place.id == id) else panic("the request has joined")
}

// Whether a request that's waiting keeps a later one off its tables. It does once it's first in
// line for all of them, or else it might never find them free at the same time. But a read may
// still pass while it waits for a write or for a copy, since those may be about other tables.
fn Turns.goes_before(self, index: Size, later_is_write: Bool) -> Bool {
  require index < @places.size

  place = @places[index]
  if @places[..index].any(earlier => earlier.overlaps(place)) { return false }
  if later_is_write { return true }
  place.stage is not :waiting_for_copy
    and not @places.any(other => other.is_write and other.is_running() and other.overlaps(place))
}

pub fn Turns.holds_back(self, id: RequestId, later_is_write: Bool) -> Bool {
  @goes_before(@index_of(id), later_is_write)
}

fn Turns.is_held_up(self, index: Size, holds_back_elsewhere: fn(RequestId, Bool) -> Bool) -> Bool {
  require index < @places.size

  // A request is never held up by one that's about other tables.
  claim if result {
    any i in 0..@places.size { i != index and share_a_table(@places[i], @places[index]) }
  }

  // It always waits for one that's running on any of its tables.
  claim result or every i in 0..@places.size {
    i == index or not @places[i].is_running() or not share_a_table(@places[i], @places[index])
  }

  place = @places[index]
  for i, other in @places {
    if i != index and other.is_running() and other.overlaps(place) { return true }
  }

  for i in 0..index {
    if @places[i].overlaps(place)
        and @goes_before(i, place.is_write)
        and holds_back_elsewhere(@places[i].id, place.is_write) {
      return true
    }
  }

  false
}

// A waiting request holds this one back only if it would in any other line that it stands in too.
pub fn Turns.may_start(
  self,
  id: RequestId,
  holds_back_elsewhere: fn(RequestId, Bool) -> Bool,
) -> Bool {
  not @is_held_up(@index_of(id), holds_back_elsewhere)
}

pub fn Turns.start(edit self, id: RequestId) {
  claim @is_running(id) and @others_still_run(old self, id)

  index = @index_of(id)
  if @is_held_up(index, (_, _) => false) { panic("a request starts only when its tables are free") }
  @places[index].stage = :running
}

// A read has had its turn, and has found no copy that's fresh enough. `stop` ends this.
pub fn Turns.wait_for_copy(edit self, id: RequestId) {
  claim @others_still_run(old self, id)

  index = @index_of(id)
  @places[index].stage = :waiting_for_copy
}

// The request keeps its place, so that it can be tried again.
pub fn Turns.stop(edit self, id: RequestId) {
  claim @others_still_run(old self, id)

  index = @index_of(id)
  @places[index].stage = :in_line
}

pub fn Turns.leave(edit self, id: RequestId) {
  claim @others_still_run(old self, id)

  _ = @places.remove(@index_of(id))
}
