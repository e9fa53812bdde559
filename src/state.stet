// What the relay keeps on disk.
import server/saved_state
import server/store
import ./marks { Marks }
import ./names { WorkerName }

data Pause { since: Moment }

pub type State {
  pub marks: Marks = Marks(),
  pauses: store.Table<WorkerName, Pause> = store.Table(),
}

pub State is store.Tables

pub const database = saved_state.Database<State>.new()

pub State is saved_state.Stored {
  fn rules(before: State, after: State, edit tx: saved_state.Tx) {
    only_forward = after.marks.only_moved_forward(before.marks)
    kept_only_forward = tx.keeps_rule("a mark is never removed or moved back", only_forward)
    proved require kept_only_forward
  }
}

pub fn State.new() -> State { State {} }

pub fn State.is_paused(self, name: WorkerName) -> Bool { @pauses.has(name) }

spec fn State.has_same_other_pauses(self, before: State, name: WorkerName) -> Bool {
  every other: WorkerName {
    other == name or @is_paused(other) == before.is_paused(other)
  }
}

pub fn State.pause(edit self, name: WorkerName, now: Moment) {
  claim @is_paused(name) and @has_same_other_pauses(old self, name)

  if not @pauses.has(name) { @pauses.insert(name, Pause { since: now }) }
}

pub fn State.resume(edit self, name: WorkerName) {
  claim not @is_paused(name) and @has_same_other_pauses(old self, name)

  @pauses.remove(name)
}
