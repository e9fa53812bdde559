// What the relay keeps on disk.
import server/saved_state
import server/store
import ./names { WorkerName }

data Pause { since: Moment }

pub type State { pauses: store.Table<WorkerName, Pause> = store.Table() }

pub State is store.Tables

pub const database = saved_state.Database<State>.new()

pub State is saved_state.Stored {
  fn rules(_before: State, _after: State, edit _tx: saved_state.Tx) {}
}

pub fn State.is_paused(self, name: WorkerName) -> Bool { @pauses.has(name) }

pub fn State.pause(edit self, name: WorkerName, now: Moment) {
  claim @is_paused(name)

  if not @pauses.has(name) { @pauses.insert(name, Pause { since: now }) }
}

pub fn State.resume(edit self, name: WorkerName) { @pauses.remove(name) }
