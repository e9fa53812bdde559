// An app's connection. It carries one request at a time, for any of the app's callers.
import net
import tasks
import server/listener
import ./config { Timing }
import ./memory
import ./protocol { AppCommand }
import ./refusal { Refusal }
import ./relay
import ./switchboard { Answer }

const max_line_size = 64 << 10

// An app that closes only its sending side looks like one that has gone, so it gets this long.
const grace = 1s

type Reply = answer(Answer) | ok | refused(Refusal)

pub fn serve(edit connection: listener.Connection, timing: Timing) {
  connection.send("OK\n")
  socket = connection.socket
  answered = tasks.Notify.new()
  loop {
    connection.mark_idle()
    line = connection.read_line(max_line_size)
    command = protocol.parse_app_command(line) else fail Refusal.bad
    connection.flush()  // An earlier reply mustn't wait for this request.

    // A wait that's canceled ends its request just as a timeout does.
    (reply, was_canceled) = tasks.cancel_when(
      () => (
        run(command, timing, answered) catch refusal { Reply.refused(refusal) },
        tasks.is_canceled(),
      ),
      () => wait_for_hang_up(socket, answered),
    )

    match reply {
      :answer(answer) => send_answer(edit connection, answer)
      :ok => connection.send("OK\n")
      :refused(refusal) => connection.send(refusal.line())
    }

    // A shutdown cancels the whole task, and then the next read ends the connection.
    if was_canceled and not tasks.is_canceled() { return }
  }
}

// A request that's answered in time gets its reply, however long its marks then take to save.
fn wait_for_hang_up(socket: net.Conn, answered: tasks.Notify) {
  if answered.wait(grace) is :woke {
    _ = tasks.sleep(forever)
  } else {
    _ = Net.wait_for_close(socket)
  }
}

fn run(command: AppCommand, timing: Timing, answered: tasks.Notify) -> Reply {
  if listener.is_stopping() { fail Refusal.try_later }
  match command {
    :request(request) => match request.kind {
      :read => :answer(relay.run_read(request, timing, answered))
      :write => :answer(relay.run_write(request, timing, answered))
    }
    :handover(handover) => {
      relay.run_handover(handover, timing)
      :ok
    }
  }
}

// A large result is sent from where it is, so that it counts as under way until the app has it.
fn send_answer(edit connection: listener.Connection, answer: Answer) {
  prefix = protocol.answer_prefix(answer)
  if answer.body.size <= memory.max_small_result_size {
    return connection.send(concat([prefix, answer.body.value, "\n"]))
  }

  connection.send(prefix)
  connection.flush()
  connection.send(answer.body.value)
  connection.send("\n")
}
