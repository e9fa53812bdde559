// Signs each connection in, and hands it to the module for its role.
import net
import server/auth_throttle
import server/config as server_config { Tokens }
import server/listener
import server/slots
import ./admin
import ./app
import ./config { Config }
import ./names { WorkerName }
import ./protocol
import ./refusal { Refusal }
import ./worker

const max_greeting_size = 1_024

pub const options: listener.Options = listener.Options {
  files_per_connection: 0,
  memory_per_connection: 2 << 20,  // the largest result, and its reply
  idle_timeout: 10m,
  request_read_timeout: 30s,

  // Workers stay connected during the delay, so that the requests under way can finish.
  shutdown_delay: 2s,
  shutdown_timeout: 8s,
}

pub fn handle_connection(edit connection: listener.Connection, config: Config) {
  connection.mark_idle()
  line = connection.read_line(max_greeting_size)
  sign_in_and_serve(edit connection, line, config) catch Refusal(refusal) {
    connection.send(refusal.line())
  }
}

fn sign_in_and_serve(edit connection: listener.Connection, line: [u8], config: Config) {
  greeting = protocol.parse_greeting(line) else fail Refusal.bad

  // Apps and administrators share the connections that aren't kept for workers.
  clients = slots.Limit { name: "clients", max_per_key: config.max_clients }
  match greeting {
    :app(token) => {
      _ = verify(connection, token, config.app_tokens)
      apps = slots.Limit { name: "apps", max_per_key: config.max_apps }
      in_slot(clients, () => in_slot(apps, () => app.serve(edit connection, config.timing)))
    }
    :admin(token) => {
      _ = verify(connection, token, config.admin_tokens)
      in_slot(clients, () => admin.serve(edit connection, config))
    }
    :worker(token, position) => {
      name = WorkerName.of(verify(connection, token, config.worker_tokens))
        else panic("the workers' names were checked at startup")
      worker.serve(edit connection, name, position, config)
    }
  }
}

fn in_slot(limit: slots.Limit, serve: fn() fails listener.EndReason | Refusal) {
  slots.try_run(limit, "all", serve) else fail Refusal.try_later
}

// Returns the name that the token belongs to.
fn verify(connection: listener.Connection, token: Str, tokens: Tokens) -> Text {
  match auth_throttle.verify_token_text(connection.socket, token, tokens) {
    :valid(name) => name
    :invalid => fail Refusal.denied
    :try_later => fail Refusal.try_later
  }
}

pub fn send_goodbye(socket: net.Conn, reason: listener.EndReason) {
  match reason {
    :full => _ = Net.write(socket, Refusal.try_later.line())
    :too_long => _ = Net.write(socket, Refusal.too_long.line())
    :draining | :idle | :stopped(_) | :closed | :aborted => {}
  }
}
