// The workers that are connected, what they've reported, and the requests that are under way.
// Nothing here waits, and none of it outlives a restart.
import shared_state { KeyQueue, SharedState, Table, Tx, Visitor }
import tasks
import ./history { History }
import ./marks { Handover, Need, Source }
import ./names { Caller, main_worker, Position, RequestId, TableName, WorkerName }
import ./refusal { Refusal }
import ./routing { Candidate, Route }
import ./state { State }
import ./stretches { Stretch, Stretches }
import ./turns { Turns }

pub shared port Board = SharedState<Switchboard>

pub const routes_changed = tasks.Notify.new()
pub const turn_ended = tasks.Notify.new()     // derived from a caller
pub const work_added = tasks.Notify.new()     // derived from a worker's name
pub const attempt_ended = tasks.Notify.new()  // derived from a request's id

// A query or its result. The relay never looks inside one.
pub type Payload = Frozen<List<u8>>

pub type Kind = read | write
pub data Request { kind: Kind, caller: Caller, tables: List<TableName>, query: Payload }

// What a worker is sent.
pub data Job { id: RequestId, kind: Kind, position: Position, query: Payload }

// `sent_at` is where the worker was when it was sent the job.
pub data Answer { worker: WorkerName, position: Position, sent_at: Position, body: Payload }

pub fn Answer.source(self) -> Source {
  Source { position: @position, is_main: @worker == main_worker, sent_at: @sent_at }
}

// A worker's result, or why the relay couldn't keep it.
pub type Body = kept(Payload) | dropped(Refusal)

// How one attempt at a request ended. It's lost if its worker left, or was paused before it was
// sent.
pub type Outcome = answered(Answer) | dropped(Refusal) | lost

type Stage =
  | waiting
  | assigned(WorkerName)
  | ended(Outcome)
  | abandoned  // The main worker is still running this write, but its caller has stopped waiting.

data Entry {
  request: Request,
  stage: Stage = :waiting,
  tried: List<WorkerName> = [],
  need: Need = Need {},   // a read's, when it was last routed
  sent_at: Position = 0,  // where its worker was when it was last sent
}

// A table's name is kept in the request, and again in its caller's line.
fn Entry.size_if_abandoned(self) -> Int { 700 + @request.tables.sum(name => 2 * (32 + name.size)) }

data Worker {
  position: Position,
  last_request: RequestId = 0,
  unsent: KeyQueue<RequestId> = KeyQueue(),
  unanswered: KeyQueue<RequestId> = KeyQueue(),  // These have been sent.
}

fn Worker.visit_tables(edit self, edit visitor: Visitor) {
  @unsent.visit(edit visitor)
  @unanswered.visit(edit visitor)
}

fn Worker.load(self) -> Int { @unsent.size() + @unanswered.size() }

pub type Switchboard {
  next_id: RequestId,
  workers: Table<WorkerName, Worker> = Table(),
  entries: Table<RequestId, Entry> = Table(),
  handovers: Table<RequestId, Handover> = Table(),
  turns: Table<Caller, Turns> = Table(),
  pub readonly abandoned_size: Int = 0,  // about how much memory the abandoned writes hold
  pub readonly stretches: Stretches = Stretches(),
  pub readonly history: History,
}

fn Switchboard.visit_tables(edit self, edit visitor: Visitor) {
  @workers.visit_with_rows(edit visitor, Worker.visit_tables)
  @entries.visit(edit visitor)
  @handovers.visit(edit visitor)
  @turns.visit(edit visitor)
  @stretches.visit_tables(edit visitor)
  @history.visit_tables(edit visitor)
}

// Ids count up from the time of day. So if a worker sends an old answer after the relay has
// restarted, it isn't taken for the answer to someone else's request.
pub fn new(now: Moment, take history: History) -> SharedState<Switchboard> {
  shared_state.new(Switchboard { next_id: now.micros(), history }, Switchboard.visit_tables)
}

pub fn Switchboard.set_room_for_history(edit self, bytes: Int, now: MonotonicTime) {
  @history.set_room(bytes, now)
}

// ## Workers

// Returns false if that worker is already connected.
pub fn Switchboard.join(
  edit self,
  edit tx: Tx,
  name: WorkerName,
  position: Position,
  now: MonotonicTime,
) -> Bool {
  if @workers.has(name) { return false }
  @workers.put(name, Worker { position })
  @announce_position(edit tx, name, now)
  true
}

// Call this whenever a worker has joined, moved or left.
fn Switchboard.announce_position(edit self, edit tx: Tx, name: WorkerName, now: MonotonicTime) {
  if name != main_worker { @history.note_position(name, @position(name), now) }
  tx.wake_all(routes_changed)
}

spec fn Switchboard.awaits_worker(self, id: RequestId) -> Bool {
  @entries.get(id) is some(entry) and entry.stage is :assigned(_) | :abandoned
}

pub fn Switchboard.leave(edit self, edit tx: Tx, name: WorkerName, now: MonotonicTime) {
  // No request is left waiting for it, whether its job was queued or had been sent.
  claim @position(name) is none
  claim if (old self).workers.get(name) is some(worker) {
    (every id in worker.unsent.keys() { not @awaits_worker(id) })
      and every id in worker.unanswered.keys() { not @awaits_worker(id) }
  }

  worker = @workers.get(name) else return
  ids = worker.unanswered.keys() + worker.unsent.keys()
  @workers.remove(name)
  @lose_attempts(edit tx, ids)
  @announce_position(edit tx, name, now)
}

// The latest report counts even if it's lower, since a copy may be restored from a backup.
pub fn Switchboard.report(
  edit self,
  edit tx: Tx,
  name: WorkerName,
  position: Position,
  now: MonotonicTime,
) {
  claim @position(name) == position

  if position == @workers.at(name).position { return }
  @workers.at_to_edit(name).position = position
  @announce_position(edit tx, name, now)
}

pub fn Switchboard.report_quiet(
  edit self,
  edit tx: Tx,
  name: WorkerName,
  tables: [TableName],
  stretch: Stretch,
) {
  // It moves no worker and touches no request, and counts only up to its sender's position.
  claim identical(self, Switchboard { ..old self, stretches: @stretches })
  claim every table_name: TableName, change: Position {
    if @stretches.hide(table_name, change) and not (old self).stretches.hide(table_name, change) {
      tables.has(table_name) and stretch.hides(change) and change <= @workers.at(name).position
    }
  }

  @stretches.note(tables, stretch, reached: @workers.at(name).position)
  tx.wake_all(routes_changed)
}

// Returns none for a worker that isn't connected.
pub fn Switchboard.position(self, name: WorkerName) -> Position? { @workers.get(name)?.position }

pub fn Switchboard.has_main(self) -> Bool { @workers.has(main_worker) }

// The furthest point that any connected worker has reached.
pub fn Switchboard.head(self) -> Position {
  @workers.keys().map(name => @workers.at(name).position).max() else 0
}

// How many requests a worker has been given and hasn't answered.
pub fn Switchboard.load(self, name: WorkerName) -> Int { @workers.get(name)?.load() else 0 }

// Whether a request is still waiting for a job that this worker was sent. A read that has timed out
// has been closed, though its worker still owes the answer.
pub fn Switchboard.is_awaited(self, name: WorkerName) -> Bool {
  worker = @workers.get(name) else return false
  worker.unanswered.keys().any(id => @entries.has(id))
}

// The copies that are connected, in order of name.
pub fn Switchboard.copies(self, saved: State) -> List<Candidate> {
  claim every each in result {
    each.name != main_worker
      and @position(each.name) == each.position
      and each.is_paused == saved.is_paused(each.name)
  }

  claim every name in @workers.keys() {
    name == main_worker or any each in result { each.name == name }
  }

  @workers.keys().filter(name => name != main_worker).sorted().map(name => {
    worker = @workers.at(name)
    Candidate {
      name,
      position: worker.position,
      is_paused: saved.is_paused(name),
      load: worker.load(),
      last_request: worker.last_request,
    }
  })
}

// ## A request, as its caller's task sees it

pub fn Switchboard.open(edit self, take request: Request, now: MonotonicTime) -> RequestId {
  // It lines up with its caller's other requests, for every table that it lists and no other.
  claim @turns.get(request.caller) is some(line) and line.ends_with(result, request.tables)
  claim @entries.get(result) is some(entry) and identical(entry.request, request)

  id = @next_id
  @next_id += 1
  @turns.get_or_insert(request.caller, Turns()).join(id, request.kind is :write, request.tables)
  if request.kind is :read { @history.note_arrival(id, now) }
  @entries.put(id, Entry { request })
  id
}

// What a read would need if it were routed now.
pub fn Switchboard.need(self, saved: State, request: Request) -> Need {
  saved.marks.need(request.caller, request.tables, @stretches)
}

spec fn Switchboard.holds_its_tables(self, id: RequestId) -> Bool {
  @entries.get(id) is some(entry)
    and @turns.get(entry.request.caller) is some(line)
    and line.is_running(id)
}

pub fn Switchboard.is_turn_of(self, id: RequestId) -> Bool {
  @may_start(@entries.at(id).request.caller, id)
}

// While a handover waits for a write under one name, it mustn't hold up reads of its other tables
// under the other. So it holds a later request back only if it would in both of its lines.
fn Switchboard.may_start(self, caller: Caller, id: RequestId) -> Bool {
  @turns.at(caller).may_start(id, (earlier, is_write) => {
    handover = @handovers.get(earlier) else return true
    other = if caller == handover.old_name { handover.new_name } else { handover.old_name }
    @turns.at(other).holds_back(earlier, is_write)
  })
}

// This copy is connected, isn't paused, hasn't had the read yet, and has reported a position at
// which each of the read's tables has all that its caller has written or seen.
spec fn Switchboard.copy_can_serve(self, saved: State, entry: Entry, name: WorkerName) -> Bool {
  name != main_worker
    and not saved.is_paused(name)
    and not entry.tried.has(name)
    and @position(name) is some(position)
    and every table_name in entry.request.tables {
      position >= saved.marks.earliest(entry.request.caller, table_name, @stretches)
        and not saved.marks.mark(entry.request.caller, table_name).is_in_doubt
    }
}

// No worker gets a read twice, so one that crashes its workers can't go round forever.
pub fn Switchboard.route(self, saved: State, id: RequestId, may_wait: Bool) -> Route {
  // A read goes to a copy just when one can serve it.
  claim if result is :to_copy(name) {
    @copy_can_serve(saved, @entries.at(id), name)
  } else {
    every name in @workers.keys() { not @copy_can_serve(saved, @entries.at(id), name) }
  }

  claim may_wait or result is not :wait

  entry = @entries.at(id)
  copies = @copies(saved).filter(candidate => not entry.tried.has(candidate.name))
  has_main = @has_main() and not entry.tried.has(main_worker)
  routing.choose(copies, has_main, @need(saved, entry.request), may_wait)
}

// Gives a read to a worker, unless it has to wait or has nowhere to go. It has to be the read's
// turn.
pub fn Switchboard.dispatch_read(
  edit self,
  edit tx: Tx,
  saved: State,
  id: RequestId,
  may_wait: Bool,
  now: MonotonicTime,
) -> Route {
  claim result == (old self).route(saved, id, may_wait)
  claim if result is :to_copy(name) { @workers.at(name).unsent.has(id) }
  claim if result is :to_main { @workers.at(main_worker).unsent.has(id) }
  claim if result is :to_copy(_) | :to_main { @holds_its_tables(id) }

  // The read keeps the need that it was routed by.
  claim if result is :to_copy(_) | :to_main {
    @entries.at(id).need == (old self).need(saved, (old self).entries.at(id).request)
  }

  route = @route(saved, id, may_wait)
  need = @need(saved, @entries.at(id).request)
  if route is not :wait and @entries.at(id).tried.is_empty() { @count_read(saved, id, need, now) }
  name = match route {
    :to_copy(name) => name
    :to_main => main_worker
    :wait => {
      @wait_for_copy(edit tx, id)
      return route
    }
    :nowhere => return route
  }

  @entries.at_to_edit(id).need = need
  @take_turn(id)
  @assign(edit tx, id, name)
  route
}

fn Switchboard.wait_for_copy(edit self, edit tx: Tx, id: RequestId) {
  caller = @entries.at(id).request.caller
  @turns.at_to_edit(caller).wait_for_copy(id)
  tx.wake_all(turn_ended.derive_from_text(caller))
}

fn Switchboard.count_read(edit self, saved: State, id: RequestId, need: Need, now: MonotonicTime) {
  fresh = @copies(saved).filter(candidate => candidate.is_fresh_enough(need))
  @history.note_routing(id, need, fresh.map(candidate => candidate.name), now)
}

// Gives a write to the main worker, or returns false if that isn't connected. The write has to have
// taken its turn.
pub fn Switchboard.dispatch_write(edit self, edit tx: Tx, id: RequestId) -> Bool {
  claim before Switchboard.assign(_, _, _, name) { name == main_worker }
  claim result == (old self).has_main()
  claim if result { @workers.at(main_worker).unsent.has(id) }

  if not @has_main() { return false }
  @assign(edit tx, id, main_worker)
  true
}

pub fn Switchboard.take_turn(edit self, id: RequestId) {
  claim @holds_its_tables(id)

  if not @is_turn_of(id) { panic("a request starts only in its turn") }
  @turns.at_to_edit(@entries.at(id).request.caller).start(id)
}

fn Switchboard.assign(edit self, edit tx: Tx, id: RequestId, name: WorkerName) {
  edit entry = @entries.at_to_edit(id)
  entry.stage = :assigned(name)
  entry.tried.push(name)

  edit worker = @workers.at_to_edit(name)
  worker.unsent.push_back(id)
  worker.last_request = id
  tx.wake_all(work_added.derive_from_text(name))
}

pub fn Switchboard.has_outcome(self, id: RequestId) -> Bool { @entries.at(id).stage is :ended(_) }

pub fn Switchboard.outcome(self, id: RequestId) -> Outcome? {
  if @entries.at(id).stage is :ended(outcome) { outcome } else { none }
}

// Puts a read back in line after an attempt, or a wait for a copy, has ended.
pub fn Switchboard.retry(edit self, edit tx: Tx, id: RequestId) {
  edit entry = @entries.at_to_edit(id)
  entry.stage = :waiting
  @turns.at_to_edit(entry.request.caller).stop(id)
  tx.wake_all(turn_ended.derive_from_text(entry.request.caller))
}

// Ends a request at any stage. It's safe to repeat.
pub fn Switchboard.close(edit self, edit tx: Tx, id: RequestId) {
  // A write that has been sent keeps its tables. Any other request is gone, and so is its job if
  // that was still queued, so it can't be sent after its caller has stopped waiting.
  claim if (old self).entries.get(id) is some(entry) and entry.stage is :assigned(name) {
    if entry.request.kind is :write and (old self).workers.at(name).unanswered.has(id) {
      @awaits_worker(id) and identical(@turns, old @turns)
    } else {
      not @entries.has(id) and not @workers.at(name).unsent.has(id)
    }
  }

  entry = @entries.get(id) else return
  match entry.stage {
    :waiting | :ended(_) => {}
    :abandoned => return
    :assigned(name) => {
      // A write that has been sent keeps its tables until the main worker is done with it.
      // Otherwise a read could settle the caller's doubt just before the write took effect.
      if entry.request.kind is :write and @workers.at(name).unanswered.has(id) {
        // Apps that hang up can leave many of these behind, so the query isn't kept.
        @abandoned_size += entry.size_if_abandoned()
        request = Request { ..entry.request, query: Frozen.of([]) }
        @entries.put(id, Entry { request, stage: :abandoned })
        return
      }

      @workers.at_to_edit(name).unsent.remove(id)
    }
  }

  @remove(edit tx, id)
}

fn Switchboard.remove(edit self, edit tx: Tx, id: RequestId) {
  caller = @entries.at(id).request.caller
  @entries.remove(id)
  @history.note_end(id)
  @leave_line(edit tx, caller, id)
}

fn Switchboard.leave_line(edit self, edit tx: Tx, caller: Caller, id: RequestId) {
  @turns.at_to_edit(caller).leave(id)
  if @turns.at(caller).is_empty() { @turns.remove(caller) }
  tx.wake_all(turn_ended.derive_from_text(caller))
}

// ## A handover

// No worker has been given anything, and nothing has been counted for a preview.
spec fn Switchboard.has_same_work_as(self, before: Switchboard) -> Bool {
  identical(@workers, before.workers)
    and identical(@entries, before.entries)
    and identical(@history, before.history)
}

// It joins both names' lines at once, so that any two requests are in the same order everywhere.
pub fn Switchboard.open_handover(edit self, take handover: Handover) -> RequestId {
  require handover.old_name != handover.new_name

  claim every caller in [handover.old_name, handover.new_name] {
    @turns.get(caller) is some(line) and line.ends_with(result, handover.tables)
  }

  claim @handovers.get(result) is some(kept) and identical(kept, handover)
  claim @has_same_work_as(old self)

  id = @next_id
  @next_id += 1
  @turns.get_or_insert(handover.old_name, Turns()).join(id, true, handover.tables)
  @turns.get_or_insert(handover.new_name, Turns()).join(id, true, handover.tables)
  @handovers.put(id, handover)
  id
}

// Returns a name under which it isn't the handover's turn, if there is one.
pub fn Switchboard.handover_waits_for(self, id: RequestId) -> Caller? {
  Handover { old_name, new_name, .. } = @handovers.at(id)
  if not @may_start(old_name, id) { return old_name }
  if not @may_start(new_name, id) { return new_name }
  none
}

// It takes both turns or neither, or else two handovers could each wait for what the other holds.
pub fn Switchboard.start_handover(edit self, id: RequestId) {
  claim every caller in [@handovers.at(id).old_name, @handovers.at(id).new_name] {
    @turns.get(caller) is some(line) and line.is_running(id)
  }

  claim @has_same_work_as(old self)

  if @handover_waits_for(id) is not none { panic("a handover starts only in its turn") }
  Handover { old_name, new_name, .. } = @handovers.at(id)
  @turns.at_to_edit(old_name).start(id)
  @turns.at_to_edit(new_name).start(id)
}

// It's safe to repeat.
pub fn Switchboard.close_handover(edit self, edit tx: Tx, id: RequestId) {
  claim @has_same_work_as(old self)

  handover = copy (@handovers.get(id) else return)
  @leave_line(edit tx, handover.old_name, id)
  @leave_line(edit tx, handover.new_name, id)
  @handovers.remove(id)
}

// ## A request, as its worker's tasks see it

pub fn Switchboard.has_work_for(self, name: WorkerName) -> Bool {
  not @workers.at(name).unsent.is_empty()
}

// Every job that's sent to a worker comes from here.
pub fn Switchboard.take_job(edit self, edit tx: Tx, saved: State, name: WorkerName) -> Job? {
  // A paused copy gets nothing, not even what was queued for it before the pause.
  claim if saved.is_paused(name) { result is none }

  // A job leaves the queue as it's sent, and its worker then owes the answer.
  claim if result is some(job) {
    not @workers.at(name).unsent.has(job.id) and @workers.at(name).unanswered.has(job.id)
  }

  // Its answer will be judged by where the worker is now.
  claim if result is some(job) { @entries.at(job.id).sent_at == @position(name) }

  // A read's job carries the need that it was routed by, whatever has been reported since.
  // A write's carries its caller's whole mark.
  claim if result is some(job) {
    entry = (old self).entries.at(job.id)
    job.position == match entry.request.kind {
      :read => entry.need.position
      :write => saved.marks.latest(entry.request.caller, entry.request.tables)
    }
  }

  if saved.is_paused(name) {
    @recall(edit tx, name)
    return none
  }

  edit worker = @workers.at_to_edit(name)
  id = try worker.unsent.pop_front()
  worker.unanswered.push_back(id)
  @entries.at_to_edit(id).sent_at = worker.position
  Entry { request, need, .. } = @entries.at(id)
  position = match request.kind {
    :read => need.position
    :write => saved.marks.latest(request.caller, request.tables)
  }

  Job { id, kind: request.kind, position, query: request.query }
}

// Takes back the requests that a worker hasn't been sent yet.
pub fn Switchboard.recall(edit self, edit tx: Tx, name: WorkerName) {
  claim if (old self).workers.get(name) is some(worker) {
    not @has_work_for(name) and every id in worker.unsent.keys() { not @awaits_worker(id) }
  }

  edit worker = @workers.get_to_edit(name) else return
  ids = replace(edit worker.unsent, KeyQueue()).keys()
  @lose_attempts(edit tx, ids)
}

fn Switchboard.lose_attempts(edit self, edit tx: Tx, ids: [RequestId]) {
  claim every id in ids { not @awaits_worker(id) }
  claim identical(@workers, old @workers)

  for id in ids { @end_attempt(edit tx, id, :lost) }
}

// Returns false if the worker doesn't owe this answer.
pub fn Switchboard.answer(
  edit self,
  edit tx: Tx,
  name: WorkerName,
  id: RequestId,
  position: Position,
  body: Body,
  now: MonotonicTime,
) -> Bool {
  // An answer can only raise its worker's position, and one that isn't owed changes nothing.
  claim result == (old self).workers.at(name).unanswered.has(id)
  claim if result {
    @position(name) == max(position, (old self).workers.at(name).position)
  } else {
    identical(self, old self)
  }

  if not @workers.at(name).unanswered.has(id) { return false }
  @workers.at_to_edit(name).unanswered.remove(id)

  // An answer may come from a snapshot that's older than the worker's last report.
  @report(edit tx, name, max(position, @workers.at(name).position), now)

  sent_at = @entries.get(id)?.sent_at else return true  // It's a read that has been closed.
  outcome: Outcome = match body {
    :kept(bytes) => :answered(Answer { worker: name, position, sent_at, body: bytes })
    :dropped(refusal) => :dropped(refusal)
  }

  @end_attempt(edit tx, id, outcome)
  true
}

fn Switchboard.end_attempt(edit self, edit tx: Tx, id: RequestId, take outcome: Outcome) {
  claim not @awaits_worker(id)
  claim every other: RequestId {
    other == id or identical(@entries.get(other), (old self).entries.get(other))
  }

  claim identical(@workers, old @workers)

  edit entry = @entries.get_to_edit(id) else return  // It's a read that has been closed.
  if entry.stage is :abandoned {
    @abandoned_size -= entry.size_if_abandoned()
    return @remove(edit tx, id)
  }

  entry.stage = :ended(outcome)
  tx.wake_all(attempt_ended.derive(id))
}
