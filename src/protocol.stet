// Parses the lines that clients send. Each parser returns none for a line that isn't valid.
import ./names { WorkerName }

// The first line of a connection.
pub type Greeting = admin(token: Text)

pub type AdminCommand = pause(WorkerName) | resume(WorkerName)

pub fn parse_greeting(line: [u8]) -> Greeting? {
  match (try line.utf8()).words().list() {
    ["ADMIN", token] => :admin(token)
    else => none
  }
}

pub fn parse_admin_command(line: [u8]) -> AdminCommand? {
  match (try line.utf8()).words().list() {
    ["PAUSE", name] => :pause(try WorkerName.of(name))
    ["RESUME", name] => :resume(try WorkerName.of(name))
    else => none
  }
}
