// An app's connection. It carries one request at a time, for any of the app's callers.
import server/listener
import ./config { Timing }
import ./protocol
import ./refusal { Refusal }
import ./relay
import ./switchboard { Request }

const max_line_size = 64 << 10

pub fn serve(edit connection: listener.Connection, timing: Timing) {
  connection.send("OK\n")
  loop {
    connection.mark_idle()
    line = connection.read_line(max_line_size)
    request = protocol.parse_request(line) else fail Refusal.bad
    connection.flush()  // An earlier reply mustn't wait for this request.
    connection.send(respond(request, timing) catch refusal { refusal.line().into_bytes() })
  }
}

fn respond(request: Request, timing: Timing) -> List<u8> {
  if listener.is_stopping() { fail Refusal.try_later }
  protocol.answer_line(match request.kind {
    :read => relay.run_read(request, timing)
    :write => relay.run_write(request, timing)
  })
}
