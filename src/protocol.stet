// Parses the lines that clients send. Each parser returns none for a line that isn't valid.
import ./names { Position, WorkerName }

// The first line of a connection.
pub type Greeting = admin(token: Text) | worker(token: Text, position: Position)

pub type WorkerMessage = at(Position)

pub type AdminCommand = pause(WorkerName) | resume(WorkerName) | status

pub fn parse_greeting(line: [u8]) -> Greeting? {
  match (try line.utf8()).words().list() {
    ["ADMIN", token] => :admin(token)
    ["WORKER", token, position] => :worker(token, try position.to_u64())
    else => none
  }
}

pub fn parse_admin_command(line: [u8]) -> AdminCommand? {
  match (try line.utf8()).words().list() {
    ["PAUSE", name] => :pause(try WorkerName.of(name))
    ["RESUME", name] => :resume(try WorkerName.of(name))
    ["STATUS"] => :status
    else => none
  }
}

pub fn parse_worker_message(line: [u8]) -> WorkerMessage? {
  :at(try (try line.strip_prefix("AT ")).to_u64())
}
