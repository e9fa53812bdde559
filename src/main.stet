// relay --listen HOST:PORT
//
// Sends each read to a database copy that's fresh enough for its caller. README.md has the
// protocol.

import cli
import net
import system
import tasks
import server/listener
import server/saved_state
import ./admin
import ./config { Config, Timing }
import ./history { History }
import ./memory
import ./protocol
import ./state { database }
import ./switchboard { Board }
import ./talk
import ./worker

// Only an administrator's command ends a pause, and jobs are written out in just one place.
claim never uses state.State.resume except [admin.set_paused]
claim never uses protocol.job_line except [worker.send_jobs]

data Options is cli.Cli {
  listen: net.Address,      // where apps, workers and administrators connect
  wait: Duration = 100ms,   // how long a read waits for a copy to catch up
  timeout: Duration = 30s,  // how long a request waits for its turn, and then for an answer
  silence: Duration = 10s,  // how long a worker may say nothing before it's dropped
}

fn run_listener(address: net.Address, relay_config: Config) {
  has_listened = listener.serve(
    address.host,
    address.port,
    talk.options,
    port => Console.line("listening on {address.line_with_port(port)}"),
    connection => talk.handle_connection(edit connection, relay_config),
    talk.send_goodbye,
  )
  if not has_listened { tasks.quit(1) }
}

// The exit code is 2 for a bad setting or too little memory, 3 if the data is in use, 4 if it's
// damaged, and 1 for any other failure.
fn main() {
  system.private_file_modes()  // so that this machine's other users can't read what it saves
  Options { listen: address, wait, timeout, silence } = cli.read<Options>("relay")
  relay_config =
    config.load(Timing { wait, timeout, silence }, talk.options.effective_max_connections())
  reads = History(wait, relay_config.copies)
  with saved_state.Store = database.open(), Board = switchboard.new(Clock.now(), reads) {
    memory.check_room_to_serve()
    database.upkeep().run(() => run_listener(address, relay_config))
  }
}
