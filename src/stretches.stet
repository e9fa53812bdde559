// The part of the log in which each table is known not to have changed, as workers have reported.
import shared_state { Table, Visitor }
import ./names { Position, TableName }

const max_tables = 1_024

// A table is the same at every position from `from` to `to`, inclusive.
pub data Stretch { from: Position, to: Position }

pub fn Stretch.has(self, position: Position) -> Bool { @from <= position <= @to }

// A change at some position makes a table differ there from the position before.
pub spec fn Stretch.hides(self, change: Position) -> Bool { @from < change <= @to }

// Two that only lie side by side aren't joined, since the table may have changed between them.
fn Stretch.combined_with(self, other: Stretch) -> Stretch {
  if other.to < @from { return self }
  if @to < other.from { return other }
  Stretch { from: min(@from, other.from), to: max(@to, other.to) }
}

pub type Stretches { by_table: Table<TableName, Stretch> = Table() }

pub fn Stretches.new() -> Stretches { Stretches {} }

pub fn Stretches.visit_tables(edit self, edit visitor: Visitor) { @by_table.visit(edit visitor) }

pub fn Stretches.get(self, name: TableName) -> Stretch? { @by_table.get(name) }

pub spec fn Stretches.hide(self, name: TableName, change: Position) -> Bool {
  @get(name) is some(stretch) and stretch.hides(change)
}

// The earliest position at which a table is known to be the same as at this one.
pub fn Stretches.start(self, name: TableName, position: Position) -> Position {
  if @get(name) is some(stretch) and stretch.has(position) { stretch.from } else { position }
}

// The tables that have a stretch, in byte order.
pub fn Stretches.list(self) -> List<(TableName, Stretch)> {
  @by_table.keys().sorted().map(name => (name, @by_table.at(name)))
}

// Takes in a report from a worker that's at `reached`, and so can't know of any later position.
pub fn Stretches.note(edit self, tables: [TableName], reported: Stretch, reached: Position) {
  // A stretch never hides a change unless a report about its table did, from a worker that had it.
  claim every name: TableName, change: Position {
    if @hide(name, change) {
      (old self).hide(name, change)
        or (tables.has(name) and reported.hides(change) and change <= reached)
    }
  }

  claim every name: TableName { tables.has(name) or @get(name) == (old self).get(name) }

  stretch = Stretch { from: reported.from, to: min(reported.to, reached) }
  if stretch.to <= stretch.from { return }
  for name in tables {
    if @get(name) is some(known) {
      @by_table.put(name, known.combined_with(stretch))
    } else if @by_table.size() < max_tables {
      @by_table.put(name, stretch)
    }
  }
}
