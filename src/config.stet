// What the relay was told at startup: who may connect, and how long to wait for things.
import server/config as server_config { Tokens }
import ./names { main_worker, WorkerName }

pub data Timing {
  wait: Duration,     // how long a read waits for a copy to catch up
  timeout: Duration,  // how long a request waits for its turn, and then for an answer
  silence: Duration,  // how long a worker may say nothing before it's dropped
}

pub data Config {
  timing: Timing,
  app_tokens: Tokens,
  admin_tokens: Tokens,
  worker_tokens: Tokens,
  copies: List<WorkerName>,  // every copy that has a token, in order of name
  max_clients: Int,          // how many of the connections may be apps' or administrators'
  max_apps: Int,             // how many of those may be apps'
}

// Apps leave these for administrators, and for whoever is signing in.
const spare_connections = 2

pub fn load(timing: Timing, max_connections: Int) -> Config {
  if timing.timeout <= 0s or timing.silence <= 0s {
    fail server_config.exit_error(2, "--timeout and --silence have to be more than 0")
  }

  worker_tokens = server_config.tokens_from_env("WORKER_TOKENS")
  if not worker_tokens.has(main_worker) {
    fail server_config.exit_error(2, "WORKER_TOKENS needs a token for main")
  }

  var copies = List<WorkerName>()
  for text in worker_tokens.names() {
    name = WorkerName.of(text)
      else fail server_config.exit_error(2, "WORKER_TOKENS has a bad name: {text}")
    if name != main_worker { copies.push(name) }
  }

  max_clients = max_connections - worker_tokens.names().size
  max_apps = max_clients - spare_connections
  if max_apps < 1 {
    fail server_config.exit_error(
      2,
      "STET_MEMORY or the limit on open files leaves no room for apps",
    )
  }

  app_tokens = server_config.tokens_from_env("APP_TOKENS")
  admin_tokens = server_config.tokens_from_env("ADMIN_TOKENS")
  Config { timing, app_tokens, admin_tokens, worker_tokens, copies, max_clients, max_apps }
}
