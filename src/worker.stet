// The connection of the main worker or a copy.
import net
import shared_state
import tasks
import server/listener
import server/saved_state
import ./config { Config }
import ./memory
import ./names { Position, RequestId, TableName, WorkerName }
import ./protocol
import ./refusal { Refusal }
import ./state { database, State }
import ./stretches { Stretch }
import ./switchboard { Board, Body, Job }

const max_line_size = 1 << 20
const max_answer_prefix_size = 64  // enough for ANSWER, an id and a position

// However the connection ends, even in a panic, this is dropped and the worker leaves.
unique type Member { name: WorkerName } cleanup leave(name)

fn leave(name: WorkerName) {
  shared_state.change(Board, (board, tx) => board.leave(edit tx, name, Clock.monotonic()))
  Log.line("worker {name} left")
}

pub fn serve(
  edit connection: listener.Connection,
  name: WorkerName,
  position: Position,
  config: Config,
) {
  now = Clock.monotonic()
  if not shared_state.change(Board, (board, tx) => board.join(edit tx, name, position, now)) {
    fail Refusal.taken
  }

  member = Member { name }
  Log.line("worker {name} joined at {position}")

  connection.idle_timeout = config.timing.silence
  connection.send("OK\n")
  connection.flush()

  // A separate task sends, so that answers are still read while the worker is slow to take a job.
  socket = connection.socket
  tasks.cancel_when(
    () => read_messages(edit connection, member.name),
    () => send_jobs(socket, name),
  )
}

// Returns when the connection can't be written to, or this task is canceled.
fn send_jobs(socket: net.Conn, name: WorkerName) {
  // A worker is sent only what has just been taken from its own queue.
  claim before protocol.job_line(job) {
    last take_job(name) returned some(taken) and identical(taken, job)
  }

  work_added = switchboard.work_added.derive_from_text(name)
  while work_added.wait_until(
    forever,
    () => shared_state.read(Board, board => board.has_work_for(name)),
  ) {
    job = take_job(name) else continue
    socket.add(protocol.job_line(job)) catch _ { return }
  }
}

fn take_job(name: WorkerName) -> Job? {
  // The pauses are read again for each job.
  claim before switchboard.Switchboard.take_job(_, _, saved, worker) {
    worker == name
      and last saved_state.Database<State>.state returned latest
      and identical(latest.value, saved)
  }

  saved = database.state()
  shared_state.change(Board, (board, tx) => board.take_job(edit tx, saved, name))
}

fn read_messages(edit connection: listener.Connection, name: WorkerName) {
  loop {
    connection.mark_idle()
    line = connection.read_line(max_line_size) catch :too_long {
      drop_result(name, connection.buffered(), :too_large)
      connection.skip_line()
      continue
    }

    if not memory.has_room_for_result(line.size) and not protocol.is_quiet_report(line) {
      drop_result(name, line, :try_later)
      continue
    }

    message = protocol.parse_worker_message(line) else fail Refusal.bad
    match message {
      :at(position) => report(name, position)
      :quiet(tables, stretch) => report_quiet(name, tables, stretch)
      :answer(id, position, body) => pass_on_answer(name, id, position, :kept(body))
    }
  }
}

fn report(name: WorkerName, position: Position) {
  shared_state.change(
    Board,
    (board, tx) => board.report(edit tx, name, position, Clock.monotonic()),
  )
}

fn report_quiet(name: WorkerName, tables: [TableName], stretch: Stretch) {
  // Marks and doubts are saved, so a report can't change them.
  claim saved_state.Database.change never called

  shared_state.change(Board, (board, tx) => board.report_quiet(edit tx, name, tables, stretch))
}

// Only that one request fails. If the worker were dropped, the read would move on to the next, and
// have them all dropped in turn.
fn drop_result(name: WorkerName, line: [u8], refusal: Refusal) {
  start = line.first_items(max_answer_prefix_size)
  some(:answer(id, position, _)) = protocol.parse_worker_message(start) else fail Refusal.too_long
  pass_on_answer(name, id, position, :dropped(refusal))
}

fn pass_on_answer(name: WorkerName, id: RequestId, position: Position, body: Body) {
  was_owed = shared_state.change(
    Board,
    (board, tx) => board.answer(edit tx, name, id, position, body, Clock.monotonic()),
  )
  if not was_owed { fail Refusal.bad }
}
