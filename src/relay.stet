// Carries one request from its caller to a worker and back. This is the part that waits.
import shared_state
import tasks
import server/config as server_config
import server/rules
import ./config { Timing }
import ./names { RequestId }
import ./refusal { Refusal }
import ./state { database }
import ./switchboard { Answer, attempt_ended, Board, Outcome, Request, routes_changed, turn_ended }

// However a request ends, even in a panic, this is dropped and the request gives up its turn.
unique type Ticket { id: RequestId } cleanup close(id)

fn close(id: RequestId) {
  shared_state.change(Board, (board, tx) => board.close(edit tx, id))
}

fn open(request: Request) -> Ticket {
  // New marks stop while there's still memory to serve the callers that the relay knows.
  if not server_config.has_memory_for_growth()
      and not database.state().marks.has_all(request.caller, request.tables) {
    fail Refusal.full
  }

  Ticket { id: shared_state.change(Board, (board, _) => board.open(request)) }
}

pub fn run_read(request: Request, timing: Timing) -> Answer {
  // Nothing is shown to a caller until it has been checked against their marks, and remembered.
  claim if succeeds { last is_fresh_enough(request, result) returned true }
  claim if succeeds { remember(request, result) returned _ }

  ticket = open(request)
  stop_waiting_at = Clock.monotonic() + timing.wait
  loop {
    dispatch_read(ticket.id, request, stop_waiting_at, timing)
    outcome = wait_for_outcome(ticket.id, timing) else fail Refusal.timeout
    match outcome {
      :answered(answer) => {
        if is_fresh_enough(request, answer) {
          remember(request, answer)
          return answer
        }

        Log.line("worker {answer.worker} answered from {answer.position}, which is too early")
      }
      :too_large => fail Refusal.too_large
      :lost => {}
    }

    shared_state.change(Board, (board, tx) => board.retry(edit tx, ticket.id))
  }
}

// Returns once the read has its turn and has been given to a worker.
fn dispatch_read(id: RequestId, request: Request, stop_waiting_at: MonotonicTime, timing: Timing) {
  loop {
    // No other task runs between the end of this wait and the change, so the turn can't be lost.
    wait_for_turn(id, request, timing)
    saved = database.state()
    patience = stop_waiting_at - Clock.monotonic()
    route = shared_state.change(
      Board,
      (board, tx) => board.dispatch_read(edit tx, saved, id, may_wait: patience > 0s),
    )

    match route {
      :to_copy(_) | :to_main => return
      :nowhere => fail Refusal.unavailable
      :wait => _ = routes_changed.wait_until(patience, () => not has_to_wait(id))
    }

    if tasks.is_canceled() { fail Refusal.unavailable }
  }
}

fn has_to_wait(id: RequestId) -> Bool {
  saved = database.state()
  shared_state.read(Board, board => board.route(saved, id, may_wait: true) is :wait)
}

fn wait_for_turn(id: RequestId, request: Request, timing: Timing) {
  has_turn = turn_ended.derive_from_text(request.caller)
    .wait_until(timing.timeout, () => shared_state.read(Board, board => board.is_turn_of(id)))
  if not has_turn { fail Refusal.busy }
}

// Returns none if the worker takes too long.
fn wait_for_outcome(id: RequestId, timing: Timing) -> Outcome? {
  _ = attempt_ended.derive(id)
    .wait_until(timing.timeout, () => shared_state.read(Board, board => board.has_outcome(id)))
  shared_state.read(Board, board => board.outcome(id))
}

// The request holds its tables, so its marks can't move between this check and its reply.
fn is_fresh_enough(request: Request, answer: Answer) -> Bool {
  request.need(database.state()).is_met_by(answer.source())
}

// Returns once the caller's marks are on disk. Most of a quiet table's answers don't move them.
fn remember(request: Request, answer: Answer) {
  source = answer.source()
  if not database.state().marks.would_change(request.caller, request.tables, source) { return }
  database.change(
    rules.no_caller(),
    (state, _) => state.marks.record(request.caller, request.tables, source),
  ) catch e {
    Log.line("can't save what a caller has seen: {e}")
    fail Refusal.storage
  }
}
