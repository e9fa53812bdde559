// The workers that are connected. Nothing here waits, and none of it outlives a restart.
import shared_state { SharedState, Table, Visitor }
import ./names { Position, WorkerName }

pub shared port Board = SharedState<Switchboard>

data Worker { position: Position }

pub type Switchboard { workers: Table<WorkerName, Worker> = Table() }

fn Switchboard.visit_tables(edit self, edit visitor: Visitor) { @workers.visit(edit visitor) }

pub fn new() -> SharedState<Switchboard> {
  shared_state.new(Switchboard {}, Switchboard.visit_tables)
}

// ## Workers

// Returns false if that worker is already connected.
pub fn Switchboard.join(edit self, name: WorkerName, position: Position) -> Bool {
  if @workers.has(name) { return false }
  @workers.put(name, Worker { position })
  true
}

pub fn Switchboard.leave(edit self, name: WorkerName) { @workers.remove(name) }

// The latest report counts even if it's lower, since a copy may be restored from a backup.
pub fn Switchboard.report(edit self, name: WorkerName, position: Position) {
  @workers.at_to_edit(name).position = position
}

// Returns none for a worker that isn't connected.
pub fn Switchboard.position(self, name: WorkerName) -> Position? { @workers.get(name)?.position }

// The furthest point that any connected worker has reached.
pub fn Switchboard.head(self) -> Position {
  @workers.keys().map(name => @workers.at(name).position).max() else 0
}
