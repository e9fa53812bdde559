// What each caller has written and seen, table by table, and so how fresh its next read has to be.
import server/store
import ./names { Caller, Position, TableName }
import ./stretches { Stretch, Stretches }

// The latest point at which one caller has written or seen one table.
pub data Mark {
  position: Position = 0,

  // A write has begun, and its position isn't known, so no copy can be trusted to have it.
  is_in_doubt: Bool = false,
}

// The point in the log that an answer came from.
pub data Source {
  position: Position,
  is_main: Bool,
  sent_at: Position = 0,  // where its worker was when it was sent the job
}

// How fresh an answer has to be.
pub data Need { position: Position = 0, is_main_only: Bool = false }

pub fn Need.is_met_by(self, source: Source) -> Bool {
  source.position >= @position and (source.is_main or not @is_main_only)
}

pub type Marks { rows: store.Table<(Caller, TableName), Mark> = store.Table() }

pub Marks is store.Tables

pub fn Marks.new() -> Marks { Marks {} }

pub fn Marks.only_moved_forward(self, before: Marks) -> Bool {
  @rows.all_changes(before.rows, (_, old_mark, new_mark) => {
    new_mark is some(mark) and mark.position >= (old_mark?.position else 0)
  })
}

pub spec fn Marks.mark(self, caller: Caller, table_name: TableName) -> Mark {
  @rows.row((caller, table_name)) else Mark {}
}

pub spec fn Marks.has(self, caller: Caller, table_name: TableName) -> Bool {
  @rows.row((caller, table_name)) is not none
}

fn Marks.get(self, caller: Caller, table_name: TableName) -> Mark {
  @rows.get((caller, table_name)) else Mark {}
}

pub fn Marks.count(self) -> Size { @rows.size() }

pub fn Marks.has_all(self, caller: Caller, tables: [TableName]) -> Bool {
  claim result == every name in tables { @has(caller, name) }

  tables.all(name => @rows.has((caller, name)))
}

pub fn Marks.latest(self, caller: Caller, tables: [TableName]) -> Position {
  claim every name in tables { @mark(caller, name).position <= result }
  claim result == 0 or any name in tables { @mark(caller, name).position == result }

  var latest: Position = 0
  for name in tables { latest = max(latest, @get(caller, name).position) }
  latest
}

// The earliest position at which this table is known to be as its caller has written or seen it.
pub spec fn Marks.earliest(
  self,
  caller: Caller,
  name: TableName,
  stretches: Stretches,
) -> Position {
  mark = @mark(caller, name)
  stretch = stretches.get(name) else return mark.position
  is_within = stretch.from <= mark.position and mark.position <= stretch.to
  if is_within and not mark.is_in_doubt { stretch.from } else { mark.position }
}

pub fn Marks.need(self, caller: Caller, tables: [TableName], stretches: Stretches) -> Need {
  // A read needs all that its caller has written or seen in these tables, and nothing more.
  claim every name in tables { @earliest(caller, name, stretches) <= result.position }
  claim result.position == 0
    or any name in tables { @earliest(caller, name, stretches) == result.position }
  claim result.is_main_only == any name in tables { @mark(caller, name).is_in_doubt }

  var need = Need {}
  for name in tables {
    mark = @get(caller, name)
    position = if mark.is_in_doubt { mark.position } else { stretches.start(name, mark.position) }
    need.position = max(need.position, position)
    if mark.is_in_doubt { need.is_main_only = true }
  }

  need
}

// This is saved before a write is sent, in case its answer never arrives or can't be saved. Returns
// the write's own doubts, which are the tables that no earlier write has left in doubt.
pub fn Marks.begin_write(
  edit self,
  caller: Caller,
  tables: [TableName],
) -> ignorable List<TableName> {
  claim every name: TableName {
    result.has(name) == (tables.has(name) and not (old self).mark(caller, name).is_in_doubt)
  }

  claim every who: Caller, name: TableName {
    @mark(who, name)
      == if who == caller and tables.has(name) {
        Mark { position: (old self).mark(who, name).position, is_in_doubt: true }
      } else {
        (old self).mark(who, name)
      }
  }

  own_doubts = tables.filter(name => not @get(caller, name).is_in_doubt)
  for name in tables {
    @rows.put((caller, name), Mark { ..@get(caller, name), is_in_doubt: true })
  }

  own_doubts
}

// The main worker has every write that has ended by the time it's sent a job. But an answer from
// before that point, as a failed query's may be, says nothing of where an earlier write is.
fn Mark.after_answer(self, source: Source, is_own_doubt: Bool) -> Mark {
  claim result.position == max(@position, source.position)
  claim result.is_in_doubt
    == (@is_in_doubt
      and (not source.is_main or (source.position < source.sent_at and not is_own_doubt)))

  is_settled = source.is_main and (is_own_doubt or source.position >= source.sent_at)
  Mark { position: max(@position, source.position), is_in_doubt: @is_in_doubt and not is_settled }
}

// Remembers the answer to a read or a write. No write of the caller's to these tables may still be
// running. For a write, `own_doubts` is what `begin_write` returned.
pub fn Marks.record(
  edit self,
  caller: Caller,
  tables: [TableName],
  source: Source,
  own_doubts: [TableName] = [],
) {
  claim every who: Caller, name: TableName {
    @mark(who, name)
      == if who == caller and tables.has(name) {
        (old self).mark(who, name).after_answer(source, own_doubts.has(name))
      } else {
        (old self).mark(who, name)
      }
  }

  for name in tables {
    @rows.put((caller, name), @get(caller, name).after_answer(source, own_doubts.has(name)))
  }
}

pub fn Marks.would_change(
  self,
  caller: Caller,
  tables: [TableName],
  source: Source,
  own_doubts: [TableName],
) -> Bool {
  // It's safe to skip `record` when this is false.
  claim result == any name in tables {
    @mark(caller, name).after_answer(source, own_doubts.has(name)) != @mark(caller, name)
  }

  tables.any(name => {
    mark = @get(caller, name)
    mark.after_answer(source, own_doubts.has(name)) != mark
  })
}

// ## Handovers

// An app's word that two callers are one person.
pub data Handover { old_name: Caller, new_name: Caller, tables: List<TableName> }

// A plain copy could move a mark back or clear its doubt, and so hide what the new name has done.
fn Mark.combined_with(self, other: Mark) -> Mark {
  claim result.position == max(@position, other.position)
  claim result.is_in_doubt == (@is_in_doubt or other.is_in_doubt)

  Mark { position: max(@position, other.position), is_in_doubt: @is_in_doubt or other.is_in_doubt }
}

// Neither name may have a request running on these tables. An answer from the main worker could
// otherwise settle the new name's doubt without having the old name's write.
pub fn Marks.hand_over(edit self, handover: Handover) {
  // Only the new name's marks on the listed tables change, and only where the old name has one.
  claim every who: Caller, name: TableName {
    @rows.row((who, name))
      == if who == handover.new_name
          and handover.tables.has(name)
          and (old self).has(handover.old_name, name) {
            some((old self).mark(who, name).combined_with((old self).mark(handover.old_name, name)))
          } else {
            (old self).rows.row((who, name))
          }
  }

  Handover { old_name, new_name, tables } = handover
  for name in tables {
    given = @rows.get((old_name, name)) else continue
    @rows.put((new_name, name), @get(new_name, name).combined_with(given))
  }
}

pub fn Marks.would_gain_by(self, handover: Handover) -> Bool {
  claim result == any name in handover.tables {
    @has(handover.old_name, name) and not @has(handover.new_name, name)
  }

  Handover { old_name, new_name, tables } = handover
  tables.any(name => @rows.has((old_name, name)) and not @rows.has((new_name, name)))
}

// The new name has all that the old name has written or seen in these tables, doubts included.
pub spec fn Marks.is_handed_over(self, handover: Handover) -> Bool {
  every name in handover.tables {
    given = @mark(handover.old_name, name)
    mark = @mark(handover.new_name, name)
    mark.position >= given.position and (mark.is_in_doubt or not given.is_in_doubt)
  }
}

pub fn Marks.would_change_by(self, handover: Handover) -> Bool {
  // It's safe to skip `hand_over` when this is false.
  claim result == (@would_gain_by(handover) or not @is_handed_over(handover))

  Handover { old_name, new_name, tables } = handover
  @would_gain_by(handover) or tables.any(name => {
    mark = @get(new_name, name)
    mark.combined_with(@get(old_name, name)) != mark
  })
}

// ## The harm that must never happen

// Once a caller has had an answer about a table, no earlier answer about it will do, unless both
// lie in that table's stretch.
pub fn the_past_is_refused(
  edit marks: Marks,
  stretches: Stretches,
  caller: Caller,
  seen_tables: [TableName],
  seen: Source,
  read_tables: [TableName],
  offered: Source,
) -> Bool {
  claim result

  marks.record(caller, seen_tables, seen)
  is_past = offered.position < seen.position and read_tables.any(name => {
    seen_tables.has(name)
      and not (stretches.get(name) is some(it)
        and it.has(offered.position)
        and it.has(seen.position))
  })

  not (is_past and marks.need(caller, read_tables, stretches).is_met_by(offered))
}

// A write whose outcome is unknown really happened at `happened_at`, which the main worker had
// reached when it was sent the caller's next job. Whatever that job is, and wherever it's answered
// from, no copy is then trusted with a position from before the write.
pub fn an_unknown_write_is_never_missed(
  edit marks: Marks,
  caller: Caller,
  written: TableName,
  happened_at: Position,
  next_is_write: Bool,
  next_tables: [TableName],
  next_answer: Source,
  copy_at: Position,
) -> Bool {
  claim result

  if next_answer.is_main and next_answer.sent_at < happened_at { return true }
  marks.begin_write(caller, [written])
  own_doubts = if next_is_write { marks.begin_write(caller, next_tables) } else { List() }
  marks.record(caller, next_tables, next_answer, own_doubts)
  offered = Source { position: copy_at, is_main: false }
  copy_at >= happened_at or not marks.need(caller, [written], Stretches()).is_met_by(offered)
}

// What a worker at `reached` said of some tables.
pub data Report { tables: List<TableName>, stretch: Stretch, reached: Position }

// A table changed at `change`. Whatever true reports come in, in any order, a caller who has
// written or seen that change is never given the table from before it.
pub fn a_change_is_never_missed(
  edit marks: Marks,
  changed: TableName,
  change: Position,
  reports: [Report],
  caller: Caller,
  seen_tables: [TableName],
  seen: Source,
  read_tables: [TableName],
  offered: Source,
) -> Bool {
  claim result

  var stretches = Stretches()
  for Report { tables, stretch, reached } in reports {
    invariant not stretches.hide(changed, change)

    is_false = tables.has(changed) and stretch.from < change <= min(stretch.to, reached)
    if not is_false { stretches.note(tables, stretch, reached) }
  }

  marks.record(caller, seen_tables, seen)
  is_missed = seen_tables.has(changed)
    and read_tables.has(changed)
    and offered.position < change <= seen.position
  not (is_missed and marks.need(caller, read_tables, stretches).is_met_by(offered))
}

// Even a false report settles no doubt, asks no more of a read than its marks, and leaves a read of
// other tables alone.
pub fn a_report_hinders_no_read(
  marks: Marks,
  edit stretches: Stretches,
  report: Report,
  caller: Caller,
  tables: [TableName],
) -> Bool {
  claim result

  before = marks.need(caller, tables, stretches)
  stretches.note(report.tables, report.stretch, report.reached)
  after = marks.need(caller, tables, stretches)
  after.is_main_only == before.is_main_only
    and after.position <= marks.latest(caller, tables)
    and (after == before or tables.any(name => report.tables.has(name)))
}

pub proof fn without_reports_a_read_needs_its_marks(
  marks: Marks,
  caller: Caller,
  tables: [TableName],
) {
  claim marks.need(caller, tables, Stretches()).position == marks.latest(caller, tables)
}

// A write asks nothing more of a read of other tables, or of another caller's read, either while it
// runs or afterward.
pub fn a_write_leaves_other_reads_alone(
  edit marks: Marks,
  stretches: Stretches,
  writer: Caller,
  written: [TableName],
  source: Source,
  reader: Caller,
  read_tables: [TableName],
) -> Bool {
  claim result

  if reader == writer and read_tables.any(name => written.has(name)) { return true }
  before = marks.need(reader, read_tables, stretches)
  own_doubts = marks.begin_write(writer, written)
  during = marks.need(reader, read_tables, stretches)
  marks.record(writer, written, source, own_doubts)
  during == before and marks.need(reader, read_tables, stretches) == before
}

// After a handover, no answer will do for the new name that would have been the past for it, or for
// the old name in one of the listed tables. That holds whatever the stretches are by then.
pub fn a_handover_hides_nothing(
  edit marks: Marks,
  handover: Handover,
  stretches: Stretches,
  name: TableName,
  offered: Source,
) -> Bool {
  claim result

  Handover { old_name, new_name, tables } = handover
  is_past = not marks.need(new_name, [name], stretches).is_met_by(offered)
    or (tables.has(name) and not marks.need(old_name, [name], stretches).is_met_by(offered))
  marks.hand_over(handover)
  not (is_past and marks.need(new_name, [name], stretches).is_met_by(offered))
}

// A handover asks nothing more or less of another caller's read, or of a read of other tables.
pub fn a_handover_leaves_other_reads_alone(
  edit marks: Marks,
  handover: Handover,
  stretches: Stretches,
  reader: Caller,
  read_tables: [TableName],
) -> Bool {
  claim result

  is_affected = reader == handover.new_name and read_tables.any(name => handover.tables.has(name))
  before = marks.need(reader, read_tables, stretches)
  marks.hand_over(handover)
  is_affected or marks.need(reader, read_tables, stretches) == before
}
