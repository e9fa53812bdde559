// The connection of the main worker or a copy.
import shared_state
import server/listener
import ./config { Config }
import ./names { Position, WorkerName }
import ./protocol
import ./refusal { Refusal }
import ./switchboard { Board }

const max_line_size = 1 << 20

// However the connection ends, even in a panic, this is dropped and the worker leaves.
unique type Member { name: WorkerName } cleanup leave(name)

fn leave(name: WorkerName) {
  shared_state.change(Board, (board, tx) => board.leave(edit tx, name))
  Log.line("worker {name} left")
}

pub fn serve(
  edit connection: listener.Connection,
  name: WorkerName,
  position: Position,
  config: Config,
) {
  if not shared_state.change(Board, (board, tx) => board.join(edit tx, name, position)) {
    fail Refusal.taken
  }

  member = Member { name }
  Log.line("worker {name} joined at {position}")

  connection.idle_timeout = config.timing.silence
  connection.send("OK\n")
  read_messages(edit connection, member.name)
}

fn read_messages(edit connection: listener.Connection, name: WorkerName) {
  loop {
    connection.mark_idle()
    line = connection.read_line(max_line_size)
    message = protocol.parse_worker_message(line) else fail Refusal.bad
    match message {
      :at(position) =>
        shared_state.change(Board, (board, tx) => board.report(edit tx, name, position))
    }
  }
}
