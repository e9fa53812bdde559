// An app's connection. It carries one request at a time, for any of the app's callers.
import server/listener
import ./config { Timing }
import ./memory
import ./protocol { AppCommand }
import ./refusal { Refusal }
import ./relay
import ./switchboard { Answer }

const max_line_size = 64 << 10

type Reply = answer(Answer) | ok

pub fn serve(edit connection: listener.Connection, timing: Timing) {
  connection.send("OK\n")
  loop {
    connection.mark_idle()
    line = connection.read_line(max_line_size)
    command = protocol.parse_app_command(line) else fail Refusal.bad
    connection.flush()  // An earlier reply mustn't wait for this request.
    reply = run(command, timing) catch refusal {
      connection.send(refusal.line())
      continue
    }

    match reply {
      :answer(answer) => send_answer(edit connection, answer)
      :ok => connection.send("OK\n")
    }
  }
}

fn run(command: AppCommand, timing: Timing) -> Reply {
  if listener.is_stopping() { fail Refusal.try_later }
  match command {
    :request(request) => match request.kind {
      :read => :answer(relay.run_read(request, timing))
      :write => :answer(relay.run_write(request, timing))
    }
    :handover(handover) => {
      relay.run_handover(handover, timing)
      :ok
    }
  }
}

// A large result is sent from where it is, so that it counts as under way until the app has it.
fn send_answer(edit connection: listener.Connection, answer: Answer) {
  prefix = protocol.answer_prefix(answer)
  if answer.body.size <= memory.max_small_result_size {
    return connection.send(concat([prefix, answer.body.value, "\n"]))
  }

  connection.send(prefix)
  connection.flush()
  connection.send(answer.body.value)
  connection.send("\n")
}
