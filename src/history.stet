// Keeps count of the last minute's reads, and of which copies could have served them. To learn
// that, it follows each read for as long as the read might have waited, even once it has been
// answered.
import shared_state { Queue, Table, Visitor }
import ./copy_set { CopySet }
import ./estimate
import ./forecast { Freshness, Group }
import ./marks { Need, Source }
import ./names { CopyNumber, Position, RequestId, WorkerName }

const window = 1m
const every_read: RequestId = Int.max_value()

// Reads are counted by the second, in a group for each way that the copies stood.
data Second { start: MonotonicTime, reads: Table<Freshness, Size> = Table() }

fn Second.visit_tables(edit self, edit visitor: Visitor) { @reads.visit(edit visitor) }

fn Second.add_groups_to(self, edit groups: List<Group>) {
  @reads.each((fresh, reads) => groups.push(Group { fresh, reads }))
}

// A position that a copy is at. Once it has gone back or left, that only counts for the reads that
// had arrived by then.
data Standing { number: CopyNumber, position: Position, last_read: RequestId = every_read }
type Standings = Frozen<List<Standing>>

// A read as it was first routed. `second` is the start of the Second that it belongs to.
data Routing { second: MonotonicTime, need: Need, fresh: CopySet }

// A read is counted once it has been routed and its wait has run out, in either order.
type Progress = arrived | routed(Routing) | overdue(Standings)

data Arrival { id: RequestId, at: MonotonicTime }

pub type History {
  wait: Duration,
  numbers: Frozen<Map<WorkerName, CopyNumber>>,
  max_followed: Int = Int.max_value(),
  max_groups: Int = Int.max_value(),
  group_count: Size = 0,  // in all of the seconds
  seconds: Queue<Second> = Queue(),
  followed: Queue<Arrival> = Queue(),
  progress: Table<RequestId, Progress> = Table(),
  standings: Standings = Frozen.of([]),
}

pub fn History.new(wait: Duration, copies: [WorkerName]) -> History {
  var numbers = Map<WorkerName, CopyNumber>()
  for number, name in copies { numbers[name] = number }
  History { wait, numbers: Frozen.of(numbers) }
}

fn History.number_of(self, name: WorkerName) -> CopyNumber {
  @numbers.get(name) else panic("only a copy that has a token can connect")
}

pub fn History.visit_tables(edit self, edit visitor: Visitor) {
  @seconds.visit_with_rows(edit visitor, Second.visit_tables)
  @followed.visit(edit visitor)
  @progress.visit(edit visitor)
}

// The followed reads may take about this many bytes, and so may the counts. Past that, the oldest
// reads' waits are cut short, and the counts become estimates.
pub fn History.set_room(edit self, bytes: Int, now: MonotonicTime) {
  set_size = 8 * @numbers.size.ceil_div(64)
  @max_followed = bytes / (176 + set_size)  // as measured
  @max_groups = bytes / (184 + 2 * set_size)
  @end_waits(now)
  @keep_to_max_groups()
}

// ## Reads

pub fn History.note_arrival(edit self, id: RequestId, now: MonotonicTime) {
  @followed.push_back(Arrival { id, at: now })
  @progress.put(id, :arrived)
  @end_waits(now)
}

// Call this once for each read, with the copies that are fresh enough for it just now.
pub fn History.note_routing(
  edit self,
  id: RequestId,
  need: Need,
  fresh: [WorkerName],
  now: MonotonicTime,
) {
  numbers = CopySet.of(fresh.map(name => @number_of(name)))
  routing = Routing { second: @current_second(now), need, fresh: numbers }
  if @progress.at(id) is :overdue(standings) {
    @count(id, routing, standings)
  } else {
    @progress.put(id, :routed(routing))
  }
}

// A read that ends without being routed isn't counted.
pub fn History.note_end(edit self, id: RequestId) {
  if @progress.get(id) is some(:arrived | :overdue(_)) { @progress.remove(id) }
}

fn History.current_second(edit self, now: MonotonicTime) -> MonotonicTime {
  if @seconds.get(@seconds.size() - 1) is some(latest) and now - latest.start < 1s {
    return latest.start
  }

  while @seconds.first() is some(oldest) and now - oldest.start >= window {
    @group_count -= oldest.reads.size()
    @seconds.pop_front()
  }

  @seconds.push_back(Second { start: now })
  now
}

// There's no timer, so this has to run before each change to the standings.
fn History.end_waits(edit self, now: MonotonicTime) {
  // If the room has shrunk, this catches up over many calls, so that none of them is slow.
  most = max(@max_followed, @followed.size() - 2)
  while @followed.first() is some(Arrival { id, at })
      and (now - at > @wait or @followed.size() > most) {
    @followed.pop_front()
    progress = @progress.get(id) else continue
    if progress is :routed(routing) {
      @count(id, routing, @standings)
    } else {
      @progress.put(id, :overdue(@standings))
    }
  }
}

fn History.count(edit self, id: RequestId, routing: Routing, standings: Standings) {
  @progress.remove(id)
  for index in reverse 0..@seconds.size() {
    if @seconds.get(index)?.start == routing.second {
      edit second = @seconds.get_to_edit(index) else panic("it was just found")
      edit reads = second.reads.get_or_insert(freshness(id, routing, standings), 0)
      if reads == 0 { @group_count += 1 }
      reads += 1
      break
    }
  }

  @keep_to_max_groups()
}

// Shrinks only the largest second, which makes up for one more group. If the room has shrunk, later
// calls do the rest.
fn History.keep_to_max_groups(edit self) {
  if @group_count <= @max_groups { return }
  sizes = List.filled_by(@seconds.size(), index => @seconds.get(index)?.reads.size() else 0)
  index = sizes.find_max_by(size => size) else panic("there's a group")
  edit second = @seconds.get_to_edit(index) else panic("it was just found")
  var groups = List<Group>()
  second.add_groups_to(edit groups)
  second.reads = Table()  // A new one gives the memory back.
  for Group { fresh, reads } in estimate.merge_rarest(groups) { second.reads.put(fresh, reads) }
  @group_count -= sizes[index] - second.reads.size()
}

fn freshness(id: RequestId, routing: Routing, standings: [Standing]) -> Freshness {
  in_time = standings.filter_map(standing => {
    source = Source { position: standing.position, is_main: false }
    if id <= standing.last_read and routing.need.is_met_by(source) { standing.number } else { none }
  })

  Freshness { when_routed: routing.fresh, in_time: CopySet.of(in_time) }
}

// A read that's still being followed is judged by what the copies have reported so far.
pub fn History.recent_reads(self, now: MonotonicTime) -> List<Group> {
  var groups = List<Group>()
  @seconds.each(second => if now - second.start < window { second.add_groups_to(edit groups) })
  @progress.each(
    (id, progress) => if progress is :routed(routing) and now - routing.second < window {
      groups.push(Group { fresh: freshness(id, routing, @standings), reads: 1 })
    }
  )

  groups
}

// ## Copies

// The position is none if the copy has left.
pub fn History.note_position(edit self, name: WorkerName, position: Position?, now: MonotonicTime) {
  @end_waits(now)
  number = @number_of(name)
  oldest = @followed.first()?.id else every_read
  latest = @followed.get(@followed.size() - 1)?.id else 0
  @standings.edit_value(standings => {
    for edit standing in standings {
      if standing.number == number { standing.last_read = min(standing.last_read, latest) }
    }

    standings.retain(it => it.last_read >= oldest)
    if position is some(reached) {
      // This counts for every read that the copy's lower positions did.
      standings.retain(it => it.number != number or it.position > reached)
      standings.push(Standing { number, position: reached })
    }
  })
}
