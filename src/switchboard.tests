fn empty_board() -> Switchboard {
  Switchboard { next_id: 1, history: History(100ms, ["east"]) }
}

fn board_with(edit tx: Tx, workers: [WorkerName]) -> Switchboard {
  var board = empty_board()
  for name in workers { expect board.join(edit tx, name, 10, Clock.monotonic()) }
  board
}

fn Switchboard.open_read(edit self, caller: Caller) -> RequestId {
  @open(
    Request { kind: :read, caller, tables: ["orders"], query: Frozen.of([]) },
    Clock.monotonic(),
  )
}

test "an answer counts only from the worker that owes it, and only once" {
  var tx = Tx.for_test(), board = board_with(edit tx, ["main", "east"])
  id = board.open_read("ann")
  expect board.dispatch_read(edit tx, State(), id, true, Clock.monotonic()) == :to_copy("east")
  expect not board.answer(edit tx, "east", id, 12, :dropped(:too_large), Clock.monotonic())

  expect board.take_job(edit tx, State(), "east")?.id == id
  expect not board.answer(edit tx, "main", id, 12, :dropped(:too_large), Clock.monotonic())
  expect board.answer(edit tx, "east", id, 12, :kept(Frozen.of([])), Clock.monotonic())
  expect not board.answer(edit tx, "east", id, 12, :dropped(:too_large), Clock.monotonic())
  expect board.outcome(id) is some(:answered(Answer { worker: "east", position: 12, .. }))
  expect board.position("east") == 12
}

test "a read that was queued for a copy goes elsewhere once the copy is paused" {
  var tx = Tx.for_test(), board = board_with(edit tx, ["main", "east"]), saved = State()
  id = board.open_read("ann")
  expect board.dispatch_read(edit tx, saved, id, true, Clock.monotonic()) == :to_copy("east")

  saved.pause("east", Moment.epoch())
  expect board.take_job(edit tx, saved, "east") is none
  expect board.outcome(id) is some(:lost) and board.load("east") == 0
  board.retry(edit tx, id)
  expect board.dispatch_read(edit tx, saved, id, true, Clock.monotonic()) == :to_main
}

test "a read that's closed at any stage leaves nothing behind" {
  var tx = Tx.for_test(), board = board_with(edit tx, ["east"])
  stage = each(0..3)
  id = board.open_read("ann")
  if stage >= 1 {
    _ = board.dispatch_read(edit tx, State(), id, true, Clock.monotonic())
  }

  if stage >= 2 { _ = board.take_job(edit tx, State(), "east") }

  for _ in 0..2 { board.close(edit tx, id) }
  expect board.answer(edit tx, "east", id, 10, :dropped(:too_large), Clock.monotonic())
    == (stage == 2)
  expect board.entries.is_empty() and board.turns.is_empty() and board.load("east") == 0
}

test "a write that's given up after it was sent keeps its tables, and not its query" {
  var tx = Tx.for_test(), board = board_with(edit tx, ["main"])
  write = Request { kind: :write, caller: "ann", tables: ["orders"], query: Frozen.of(['w']) }
  id = board.open(write, Clock.monotonic())
  board.take_turn(id)
  expect board.dispatch_write(edit tx, id) and board.take_job(edit tx, State(), "main")?.id == id

  board.close(edit tx, id)
  expect board.entries.at(id).request.query.is_empty() and board.abandoned_size > 0
  next_id = board.open_read("ann")
  expect not board.is_turn_of(next_id)
}

// ## The switchboard against a model

table Tables | names: Str {
  orders     | "orders"
  users      | "users"
  both       | "users,orders"
}

type Database = main | east

// A number picks among the requests that are open, or the answers that a worker owes.
type Step =
  | open(Kind, Tables)
  | give_up(u8)
  | send(Database)
  | answer(Database, u8)
  | join_or_leave(Database)
  | pause_or_resume

data Sent { id: RequestId, kind: Kind, tables: Tables, to: Database }

// Plays one caller's requests and two workers, and keeps plain lists of what each has been told.
data Trial {
  board: Switchboard,
  saved: State = State(),
  open: List<(RequestId, Kind, Tables)> = [],
  handed_over: List<RequestId> = [],  // the open requests that are waiting for a worker
  sent: List<Sent> = [],
  owed: List<Sent> = [],
}

fn Database.worker(self) -> WorkerName {
  if self is :main { "main" } else { "east" }
}

fn Trial.close(edit self, edit tx: Tx, id: RequestId) {
  for _ in 0..2 { @board.close(edit tx, id) }  // as a cleanup that's interrupted does
  @open.retain(request => request.0 != id)
  @handed_over.retain(other => other != id)
}

// Does for one request what its task would, and returns whether there was anything to do.
fn Trial.run_task(edit self, edit tx: Tx, id: RequestId, kind: Kind) -> Bool {
  if @handed_over.has(id) {
    outcome = @board.outcome(id) else return false
    @handed_over.retain(other => other != id)
    if kind is :read and outcome is :lost { @board.retry(edit tx, id) } else { @close(edit tx, id) }
    return true
  }

  if not @board.is_turn_of(id) { return false }
  has_worker = match kind {
    :read => @board.dispatch_read(edit tx, @saved, id, false, Clock.monotonic()) is not :nowhere
    :write => {
      @board.take_turn(id)
      @board.dispatch_write(edit tx, id)
    }
  }

  if has_worker { @handed_over.push(id) } else { @close(edit tx, id) }
  true
}

fn Trial.run_tasks(edit self, edit tx: Tx) {
  var index = 0
  while index < @open.size {
    (id, kind, _) = @open[index]
    index = if @run_task(edit tx, id, kind) { 0 } else { index + 1 }
  }
}

fn Trial.is_open(self, id: RequestId) -> Bool { @open.any(request => request.0 == id) }

fn Trial.send(edit self, edit tx: Tx, to: Database) {
  if @board.position(to.worker()) is none { return }
  job = @board.take_job(edit tx, @saved, to.worker()) else return
  expect @is_open(job.id) and not @saved.is_paused(to.worker())

  (id, kind, tables) = @open.first_where(request => request.0 == job.id) else panic("it's open")
  expect job.kind == kind and (kind is :read or to is :main)
  expect not @sent.any(earlier => earlier.id == id and earlier.to == to)

  // Only a read that its caller has given up may still be running on one of these tables.
  for other in @owed.filter(other => other.kind is :write or @is_open(other.id)) {
    expect other.tables != tables and other.tables is not :both and tables is not :both
  }

  @sent.push(Sent { id, kind, tables, to })
  @owed.push(Sent { id, kind, tables, to })
}

fn Trial.answer(edit self, edit tx: Tx, from: Database, pick: Int) {
  jobs = @owed.filter(job => job.to == from)
  if jobs.is_empty() { return }
  job = jobs[pick % jobs.size]
  expect @board.answer(edit tx, from.worker(), job.id, 10, :kept(Frozen.of([])), Clock.monotonic())
  @owed.retain(other => other != job)
}

fn Trial.leave(edit self, edit tx: Tx, database: Database) {
  @board.leave(edit tx, database.worker(), Clock.monotonic())
  @owed.retain(job => job.to != database)
}

fn Trial.play(edit self, edit tx: Tx, step: Step) {
  match step {
    :open(kind, tables) => {
      names = tables.names.split(',').filter_map(name => TableName.of(name))
      id = @board.open(
        Request { kind, caller: "ann", tables: names, query: Frozen.of([]) },
        Clock.monotonic(),
      )
      @open.push((id, kind, tables))
    }
    :give_up(pick) => if not @open.is_empty() { @close(edit tx, @open[pick % @open.size].0) }
    :send(database) => @send(edit tx, database)
    :answer(database, pick) => @answer(edit tx, database, pick)
    :join_or_leave(database) => if not @board.join(
      edit tx,
      database.worker(),
      10,
      Clock.monotonic(),
    ) {
      @leave(edit tx, database)
    }
    :pause_or_resume => if @saved.is_paused("east") {
      @saved.resume("east")
    } else {
      @saved.pause("east", Moment.epoch())
    }
  }

  @run_tasks(edit tx)

  // The workers' loads are the answers that they owe, and the jobs that open requests have queued.
  queued = @handed_over.count(id => not @owed.any(job => job.id == id))
  expect @board.load("main") + @board.load("east") == @owed.size + queued
}

test "no job is sent twice, late or out of turn, and no request is forgotten" (steps: List<Step>) {
  var tx = Tx.for_test(), trial = Trial { board: board_with(edit tx, ["main", "east"]) }
  for step in steps { trial.play(edit tx, step) }

  // Once the workers have gone, every request ends without having to time out.
  for database in Database.all { trial.leave(edit tx, database) }
  trial.run_tasks(edit tx)
  expect trial.open.is_empty()
  expect trial.board.entries.is_empty() and trial.board.turns.is_empty()
  expect trial.board.abandoned_size == 0
}

// ## Nobody waits for ever

table Span | tables: Str {
  a        | "a"
  b        | "b"
  c        | "c"
  ab       | "a,b"
  bc       | "b,c"
  abc      | "a,b,c"
}

fn Span.overlaps(self, other: Span) -> Bool {
  @tables.split(',').any(name => other.tables.contains(name))
}

data Ask { kind: Kind, span: Span }
type Asks = List<Ask> where it.size <= 6

// One caller's requests, each of which starts as soon as it may.
data Traffic {
  board: Switchboard = empty_board(),
  waiting: List<(RequestId, Ask)> = [],
  running: List<(RequestId, Ask)> = [],
}

fn Traffic.start_all(edit self) {
  // The latest go first, since nothing says which task is woken first.
  while @waiting.find_last_where(((id, _)) => @board.is_turn_of(id)) is some(index) {
    request = @waiting.remove(index)
    @board.take_turn(request.0)
    @running.push(request)
  }
}

fn Traffic.open(edit self, ask: Ask) {
  tables = ask.span.tables.split(',').filter_map(name => TableName.of(name))
  id = @board.open(
    Request { kind: ask.kind, caller: "ann", tables, query: Frozen.of([]) },
    Clock.monotonic(),
  )
  @waiting.push((id, ask))
  @start_all()
}

fn Traffic.finish(edit self, index: Size) -> Ask {
  var tx = Tx.for_test()
  (id, ask) = @running.remove(index)
  @board.close(edit tx, id)
  @start_all()
  ask
}

// Each connection repeats its request. Whichever has run the longest finishes next.
test "every request gets its turn, however many more keep coming" (connections: Asks) {
  var traffic = Traffic {}
  for ask in connections { traffic.open(ask) }

  for _ in 0..3 {
    waiting = traffic.waiting.map(request => request.0)
    for _ in 0..connections.size * connections.size {
      ask = traffic.finish(0)
      traffic.open(ask)
    }

    expect not traffic.waiting.any(request => waiting.has(request.0))
  }
}

// A number picks a request that finishes. At the end, the writes that are running get stuck.
test "a write that's stuck holds up no read of other tables" (steps: List<(Ask, u8?)>) {
  var traffic = Traffic {}
  for (ask, pick) in steps {
    traffic.open(ask)
    if pick is some(number) { _ = traffic.finish(number % traffic.running.size) }
  }

  stuck = traffic.running.filter(((_, ask)) => ask.kind is :write)
  while traffic.running.find_where(request => not stuck.has(request)) is some(index) {
    _ = traffic.finish(index)
  }

  for (_, ask) in traffic.waiting {
    expect ask.kind is :write or stuck.any(((_, write)) => write.span.overlaps(ask.span))
  }
}

// ## Handovers among other requests

type Person = ann | bo | cy

fn Person.caller(self) -> Caller { Caller.of(@name) else panic("it's a name") }

// A handover is to one of the two other people.
type Verb = request(Kind) | handover(to_next: Bool)

data Errand { verb: Verb, person: Person, span: Span }
type Errands = List<Errand> where it.size <= 6

fn Errand.people(self) -> List<Person> {
  :handover(to_next) = @verb else return [@person]
  [@person, Person.all[(Int(@person) + if to_next { 1 } else { 2 }) % 3]]
}

fn Errand.clashes_with(self, other: Errand) -> Bool {
  @span.overlaps(other.span) and @people().any(person => other.people().has(person))
}

// Several callers' requests and handovers, each of which starts as soon as it may.
data Crowd {
  board: Switchboard = empty_board(),
  waiting: List<(RequestId, Errand)> = [],
  running: List<(RequestId, Errand)> = [],
}

fn Crowd.is_turn_of(self, id: RequestId, errand: Errand) -> Bool {
  match errand.verb {
    :request(_) => @board.is_turn_of(id)
    :handover(_) => @board.handover_waits_for(id) is none
  }
}

fn Crowd.start_all(edit self) {
  while @waiting.find_last_where(((id, errand)) => @is_turn_of(id, errand)) is some(index) {
    (id, errand) = @waiting.remove(index)
    expect not @running.any(((_, other)) => other.clashes_with(errand))
    match errand.verb {
      :request(_) => @board.take_turn(id)
      :handover(_) => @board.start_handover(id)
    }

    @running.push((id, errand))
  }
}

fn Crowd.open(edit self, errand: Errand) {
  tables = errand.span.tables.split(',').filter_map(name => TableName.of(name))
  callers = errand.people().map(person => person.caller())
  id = match errand.verb {
    :request(kind) => @board.open(
      Request { kind, caller: callers[0], tables, query: Frozen.of([]) },
      Clock.monotonic(),
    )
    :handover(_) =>
      @board.open_handover(Handover { old_name: callers[0], new_name: callers[1], tables })
  }

  @waiting.push((id, errand))
  @start_all()
}

fn Crowd.finish(edit self, index: Size) -> Errand {
  var tx = Tx.for_test()
  (id, errand) = @running.remove(index)
  match errand.verb {
    :request(_) => @board.close(edit tx, id)
    :handover(_) => for _ in 0..2 { @board.close_handover(edit tx, id) }
  }

  @start_all()
  errand
}

test "handovers and requests all get their turns, and leave nothing behind" (connections: Errands) {
  var crowd = Crowd {}
  for errand in connections { crowd.open(errand) }

  for _ in 0..3 {
    waiting = crowd.waiting.map(it => it.0)
    for _ in 0..connections.size * connections.size {
      errand = crowd.finish(0)
      crowd.open(errand)
    }

    expect not crowd.waiting.any(it => waiting.has(it.0))
  }

  for _ in connections { _ = crowd.finish(0) }
  expect crowd.board.handovers.is_empty() and crowd.board.turns.is_empty()
}

test "a write that's stuck holds up no read of other tables or callers by way of a handover" (
  steps: List<(Errand, u8?)>,
) {
  var crowd = Crowd {}
  for (errand, pick) in steps {
    crowd.open(errand)
    if pick is some(number) { _ = crowd.finish(number % crowd.running.size) }
  }

  stuck = crowd.running.filter(((_, errand)) => errand.verb is :request(:write))
  while crowd.running.find_where(it => not stuck.has(it)) is some(index) { _ = crowd.finish(index) }

  for (_, errand) in crowd.waiting.filter(it => it.1.verb is :request(:read)) {
    expect stuck.any(((_, write)) => write.clashes_with(errand))
  }
}
