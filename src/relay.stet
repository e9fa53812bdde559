// Carries one request from its caller to a worker and back, or one handover to the disk. This is
// the part that waits.
import shared_state
import tasks
import server/rules
import server/saved_state
import ./config { Timing }
import ./marks { Handover, Marks, Need, Source }
import ./memory
import ./names { Caller, main_worker, RequestId, TableName }
import ./refusal { Refusal }
import ./state { database, State }
import ./switchboard { Answer, attempt_ended, Board, Outcome, Request, routes_changed, turn_ended }

// However a request ends, even in a panic, this is dropped and the request gives up its turn.
unique type Ticket { id: RequestId } cleanup close(id)

fn close(id: RequestId) {
  shared_state.change(Board, (board, tx) => board.close(edit tx, id))
}

fn open(request: Request) -> Ticket {
  // Only a request that needs a new mark is refused.
  claim if fails {
    any saved_state.Database<State>.state returned saved {
      any name in request.tables { not saved.marks.has(request.caller, name) }
    }
  }

  // New marks stop while there's still memory to serve the callers that the relay knows.
  if not memory.has_room_for_marks(database.state().marks.count())
      and not database.state().marks.has_all(request.caller, request.tables) {
    fail Refusal.full
  }

  room = memory.room_for_history(database.state().marks.count())
  now = Clock.monotonic()
  id = shared_state.change(Board, (board, _) => {
    board.set_room_for_history(room, now)
    board.open(request, now)
  })

  Ticket { id }
}

// ## Reads

// Wakes `answered` once only the save is left.
pub fn run_read(request: Request, timing: Timing, answered: tasks.Notify) -> Answer {
  // Nothing is shown to a caller until it has been checked against the need that the read was last
  // routed by, and remembered.
  claim if succeeds {
    last dispatch_read(_, request, _, _) returned need
      and last is_fresh_enough(need, result) returned true
  }

  claim if succeeds { remember(request, result, _) returned _ }
  claim before remember(_, _, _) { close never called }

  // A read has no doubts of its own to settle.
  claim before remember(_, _, own_doubts) { own_doubts.is_empty() }

  ticket = open(request)
  stop_waiting_at = Clock.monotonic() + timing.wait
  loop {
    need = dispatch_read(ticket.id, request, stop_waiting_at, timing)
    outcome = wait_for_outcome(ticket.id, timing) else fail Refusal.timeout
    match outcome {
      :answered(answer) => {
        if is_fresh_enough(need, answer) {
          answered.wake_all()
          remember(request, answer, own_doubts: [])
          return answer
        }

        Log.line("worker {answer.worker} answered from {answer.position}, which is too early")
      }
      :dropped(refusal) => fail refusal
      :lost => {}
    }

    shared_state.change(Board, (board, tx) => board.retry(edit tx, ticket.id))
  }
}

// Returns the read's need, once it has its turn and has been given to a worker.
fn dispatch_read(
  id: RequestId,
  request: Request,
  stop_waiting_at: MonotonicTime,
  timing: Timing,
) -> Need {
  // An answer meets that need just if it would do for every table that the request lists.
  claim if succeeds {
    last saved_state.Database<State>.state returned saved
      and last switchboard.Switchboard.need(board, _, _) returned _
      and every source: Source {
        result.is_met_by(source) == every name in request.tables {
          source.position >= saved.marks.earliest(request.caller, name, board.stretches)
            and (source.is_main or not saved.marks.mark(request.caller, name).is_in_doubt)
        }
      }
  }

  loop {
    // No other task runs between the end of this wait and the change, so the turn can't be lost.
    wait_for_turn(id, request, timing)
    saved = database.state()
    now = Clock.monotonic()
    patience = stop_waiting_at - now
    (need, route) = shared_state.change(
      Board,
      (board, tx) => (
        board.need(saved, request),
        board.dispatch_read(edit tx, saved, id, may_wait: patience > 0s, now: now),
      ),
    )

    match route {
      :to_copy(_) | :to_main => return need
      :nowhere => fail Refusal.unavailable
      :wait => _ = routes_changed.wait_until(patience, () => not has_to_wait(id))
    }

    if tasks.is_canceled() { fail Refusal.timeout }
    shared_state.change(Board, (board, tx) => board.retry(edit tx, id))
  }
}

fn has_to_wait(id: RequestId) -> Bool {
  saved = database.state()
  shared_state.read(Board, board => board.route(saved, id, may_wait: true) is :wait)
}

// The request has held its tables since it was routed, so its marks haven't moved. A stretch may
// have been replaced, but what it said is still true.
fn is_fresh_enough(need: Need, answer: Answer) -> Bool {
  claim result
    == (answer.position >= need.position
      and (answer.worker == main_worker or not need.is_main_only))

  need.is_met_by(answer.source())
}

// ## Writes

// Wakes `answered` once only the last save is left.
pub fn run_write(request: Request, timing: Timing, answered: tasks.Notify) -> Answer {
  // A write is handed over at most once, and only after the disk says that it may have happened.
  claim dispatch_write.calls.size <= 1
  claim before dispatch_write(_) { save_doubt(request) returned _ }

  // It takes its turn first, so that no read beside it can settle the doubt too soon.
  claim before save_doubt(_) { switchboard.Switchboard.take_turn returned _ }
  claim before remember(_, _, _) { close never called }

  // From then on, its caller is never told that it didn't happen.
  claim if fails and dispatch_write(_) returned true { fails Refusal.unknown }

  // The answer that confirms it is the one that the relay tries to remember.
  claim if succeeds { remember(request, result, _) called }

  // Its own doubts are the ones that it saved.
  claim before remember(_, _, own_doubts) {
    last save_doubt(request) returned saved and saved == own_doubts
  }

  ticket = open(request)
  wait_for_turn(ticket.id, request, timing)
  if not shared_state.read(Board, board => board.has_main()) { fail Refusal.unavailable }
  if not memory.has_room_for_write(shared_state.read(Board, board => board.abandoned_size)) {
    fail Refusal.try_later
  }

  shared_state.change(Board, (board, _) => board.take_turn(ticket.id))

  own_doubts = save_doubt(request)
  if not dispatch_write(ticket.id) { fail Refusal.unavailable }
  some(:answered(answer)) = wait_for_outcome(ticket.id, timing) else fail Refusal.unknown
  answered.wake_all()

  // If this can't be saved, the doubt stays, and sends the caller's next read to the main worker.
  remember(request, answer, own_doubts) catch _ {}
  answer
}

// Returns the tables that no earlier write had left in doubt.
fn save_doubt(request: Request) -> List<TableName> {
  // Every table that the write lists is saved as in doubt.
  claim if succeeds { save_marks returned _ }
  claim if succeeds {
    any Marks.begin_write(marks) returned _ {
      every name in request.tables { marks.mark(request.caller, name).is_in_doubt }
    }
  }

  save_marks(marks => marks.begin_write(request.caller, request.tables))
}

fn dispatch_write(id: RequestId) -> Bool {
  shared_state.change(Board, (board, tx) => board.dispatch_write(edit tx, id))
}

// ## Steps that reads and writes share

fn wait_for_turn(id: RequestId, request: Request, timing: Timing) {
  has_turn = turn_ended.derive_from_text(request.caller)
    .wait_until(timing.timeout, () => shared_state.read(Board, board => board.is_turn_of(id)))
  if not has_turn { fail Refusal.busy }
}

// Returns none if the worker takes too long, or the app hangs up.
fn wait_for_outcome(id: RequestId, timing: Timing) -> Outcome? {
  _ = attempt_ended.derive(id)
    .wait_until(timing.timeout, () => shared_state.read(Board, board => board.has_outcome(id)))
  shared_state.read(Board, board => board.outcome(id))
}

spec fn has_seen(marks: Marks, request: Request, answer: Answer) -> Bool {
  every name in request.tables { marks.mark(request.caller, name).position >= answer.position }
}

spec fn was_on_disk(request: Request, answer: Answer) -> Bool {
  any saved_state.Database<State>.state returned saved { has_seen(saved.marks, request, answer) }
}

spec fn was_saved(request: Request, answer: Answer) -> Bool {
  save_marks returned _ and any Marks.record(marks) returned _ { has_seen(marks, request, answer) }
}

// Returns once the caller's marks are on disk. Most of a quiet table's answers don't move them.
fn remember(request: Request, answer: Answer, own_doubts: [TableName]) {
  // Every table's mark had reached the answer already, or else it's moved there and saved.
  claim if succeeds { was_on_disk(request, answer) or was_saved(request, answer) }

  source = answer.source()
  Request { caller, tables, .. } = request
  if not database.state().marks.would_change(caller, tables, source, own_doubts) { return }
  save_marks(marks => marks.record(caller, tables, source, own_doubts))
}

fn save_marks<T: Copy + Owned>(make_edit: pure fn(edit Marks) -> T uses nothing) -> T {
  claim if succeeds { saved_state.Database.change returned _ }

  database.change(rules.no_caller(), (state, _) => make_edit(edit state.marks)) catch e {
    Log.line("can't save a caller's marks: {e}")
    fail Refusal.storage
  }
}

// ## Handovers

unique type HandoverTicket { id: RequestId } cleanup close_handover(id)

fn close_handover(id: RequestId) {
  shared_state.change(Board, (board, tx) => board.close_handover(edit tx, id))
}

// Returns once the new name's marks are on disk.
pub fn run_handover(handover: Handover, timing: Timing) {
  // The marks are read and saved only while it has both names' turns.
  claim if succeeds and handover.old_name != handover.new_name {
    save_handover(handover) returned _
  }

  claim before save_handover(_) {
    switchboard.Switchboard.start_handover returned _ and close_handover never called
  }

  if handover.old_name == handover.new_name { return }
  ticket = HandoverTicket {
    id: shared_state.change(Board, (board, _) => board.open_handover(handover)),
  }

  take_both_turns(ticket.id, timing)
  save_handover(handover)
}

// The marks aren't known until its turn, since the requests that it waits for may add some.
fn save_handover(handover: Handover) {
  // The new name had all of the old name's marks already, or else it's given them and they're
  // saved.
  claim if succeeds {
    (any saved_state.Database<State>.state returned saved { saved.marks.is_handed_over(handover) })
      or (save_marks returned _
        and any Marks.hand_over(marks) returned _ { marks.is_handed_over(handover) })
  }

  // It's refused as full only if it would add a mark, and then nothing is saved.
  claim if fails Refusal.full {
    save_marks never called and any saved_state.Database<State>.state returned saved {
      saved.marks.would_gain_by(handover)
    }
  }

  if database.state().marks.would_gain_by(handover)
      and not memory.has_room_for_marks(database.state().marks.count()) {
    fail Refusal.full
  }

  if not database.state().marks.would_change_by(handover) { return }
  save_marks(marks => marks.hand_over(handover))
}

fn take_both_turns(id: RequestId, timing: Timing) {
  give_up_at = Clock.monotonic() + timing.timeout
  while handover_waits_for(id) is some(caller) {
    has_moved_on = turn_ended.derive_from_text(caller)
      .wait_until(give_up_at - Clock.monotonic(), () => handover_waits_for(id) != caller)
    if not has_moved_on { fail Refusal.busy }
  }

  shared_state.change(Board, (board, _) => board.start_handover(id))
}

fn handover_waits_for(id: RequestId) -> Caller? {
  shared_state.read(Board, board => board.handover_waits_for(id))
}
