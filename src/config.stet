// Who may connect, as the relay was told at startup.
import server/config as server_config { Tokens }
import ./names { main_worker, WorkerName }

pub data Config {
  admin_tokens: Tokens,
  worker_tokens: Tokens,
  copies: List<WorkerName>,  // every copy that has a token, in order of name
}

pub fn load() -> Config {
  worker_tokens = server_config.tokens_from_env("WORKER_TOKENS")
  if not worker_tokens.has(main_worker) {
    fail server_config.exit_error(2, "WORKER_TOKENS needs a token for main")
  }

  var copies = List<WorkerName>()
  for text in worker_tokens.names() {
    name = WorkerName.of(text)
      else fail server_config.exit_error(2, "WORKER_TOKENS has a bad name: {text}")
    if name != main_worker { copies.push(name) }
  }

  Config { admin_tokens: server_config.tokens_from_env("ADMIN_TOKENS"), worker_tokens, copies }
}
