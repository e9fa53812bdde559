// An administrator's connection.
import server/listener
import server/rules
import ./config { Config }
import ./names { WorkerName }
import ./protocol { AdminCommand }
import ./refusal { Refusal }
import ./state { database }

const max_line_size = 64 << 10

pub fn serve(edit connection: listener.Connection, config: Config) {
  connection.send("OK\n")
  loop {
    connection.mark_idle()
    line = connection.read_line(max_line_size)
    command = protocol.parse_admin_command(line) else return connection.send(Refusal.bad.line())
    connection.send(run(command, config) catch refusal { refusal.line() })
  }
}

fn run(command: AdminCommand, config: Config) -> Text {
  match command {
    :pause(name) => set_paused(name, true, config)
    :resume(name) => set_paused(name, false, config)
  }
}

// A copy needn't be connected, since it may be stopped for its maintenance.
fn set_paused(name: WorkerName, is_paused: Bool, config: Config) -> Text {
  if not config.copies.has(name) { fail Refusal.no_such_copy }
  database.change(rules.no_caller(), (state, tx) => {
    tx.allow_when_full()
    if is_paused { state.pause(name, tx.now) } else { state.resume(name) }
  }) catch e {
    Log.line("can't save a pause or its end: {e}")
    fail Refusal.storage
  }

  "OK\n"
}
