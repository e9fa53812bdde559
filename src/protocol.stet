// The lines that the relay reads and sends. Each parser returns none for a line that isn't valid.
import ./marks { Handover }
import ./names { Caller, Position, RequestId, TableName, WorkerName }
import ./stretches { Stretch }
import ./switchboard { Answer, Job, Kind, Payload, Request }

const max_tables = 256  // in one request, handover or report
const quiet_prefix = "QUIET "

// The first line of a connection.
pub type Greeting = app(token: Text) | admin(token: Text) | worker(token: Text, position: Position)

pub type AppCommand = request(Request) | handover(Handover)

pub type WorkerMessage =
  | at(Position)
  | quiet(tables: List<TableName>, stretch: Stretch)
  | answer(id: RequestId, position: Position, body: Payload)

pub type AdminCommand =
  | pause(WorkerName)
  | resume(WorkerName)
  | status
  | tables
  | preview(List<WorkerName>)

pub fn parse_greeting(line: [u8]) -> Greeting? {
  match (try line.utf8()).words().list() {
    ["APP", token] => :app(token)
    ["ADMIN", token] => :admin(token)
    ["WORKER", token, position] => :worker(token, try position.to_u64())
    else => none
  }
}

pub fn parse_admin_command(line: [u8]) -> AdminCommand? {
  match (try line.utf8()).words().list() {
    ["PAUSE", name] => :pause(try WorkerName.of(name))
    ["RESUME", name] => :resume(try WorkerName.of(name))
    ["STATUS"] => :status
    ["TABLES"] => :tables
    ["PREVIEW", list] => :preview(try parse_worker_names(list))
    else => none
  }
}

fn parse_worker_names(list: Str) -> List<WorkerName>? {
  var workers = List<WorkerName>()
  for name in list.split(',') { workers.push(try WorkerName.of(name)) }
  workers
}

pub fn parse_worker_message(line: [u8]) -> WorkerMessage? {
  if line.strip_prefix("AT ") is some(position) { return :at(try position.to_u64()) }
  if line.strip_prefix(quiet_prefix) is some(report) { return parse_quiet(report) }
  (id, after_id) = (try line.strip_prefix("ANSWER ")).cut(' ')
  (position, body) = (try after_id).cut(' ')
  :answer(try id.to_int(), try position.to_u64(), Frozen.of(copy (body else [])))
}

pub fn is_quiet_report(line: [u8]) -> Bool { line.starts_with(quiet_prefix) }

fn parse_quiet(report: [u8]) -> WorkerMessage? {
  (from, after_from) = report.cut(' ')
  (to, tables) = (try after_from).cut(' ')
  stretch = Stretch { from: try from.to_u64(), to: try to.to_u64() }
  if stretch.from > stretch.to { return none }
  :quiet(try parse_tables(try (try tables).utf8()), stretch)
}

table verb_for(kind: Kind) -> Str {
  :read  => "READ"
  :write => "WRITE"
}

pub fn parse_app_command(line: [u8]) -> AppCommand? {
  if line.strip_prefix("HANDOVER ") is some(rest) { return :handover(try parse_handover(rest)) }
  :request(try parse_request(line))
}

fn parse_handover(rest: [u8]) -> Handover? {
  (old_name, after_old_name) = (try rest.utf8()).cut(' ')
  (new_name, tables) = (try after_old_name).cut(' ')
  Handover {
    old_name: try Caller.of(old_name),
    new_name: try Caller.of(new_name),
    tables: try parse_tables(try tables),
  }
}

fn parse_request(line: [u8]) -> Request? {
  (verb, after_verb) = line.cut(' ')
  (caller, after_caller) = (try after_verb).cut(' ')
  (tables, after_tables) = (try after_caller).cut(' ')
  query = try after_tables
  if query.is_empty() { return none }
  Request {
    kind: try Kind.all.first_where(kind => verb == verb_for(kind)),
    caller: try Caller.of(try caller.utf8()),
    tables: try parse_tables(try tables.utf8()),
    query: Frozen.of(copy query),
  }
}

// As in SQL, `Orders` and `orders` are the same table.
fn parse_tables(list: Str) -> List<TableName>? {
  // No table is left out.
  claim if result is some(tables) {
    every name in list.split(',') {
      any each in tables { each == name.lower_ascii() }
    }
  }

  var tables = List<TableName>()
  for name in list.split(',') {
    tables.push_unique(try TableName.of(name.lower_ascii()))
    if tables.size > max_tables { return none }
  }

  tables
}

pub fn job_line(job: Job) -> List<u8> {
  concat(["{verb_for(job.kind)} {job.id} {job.position} ", job.query.value, "\n"])
}

// What comes before the result in a reply.
pub fn answer_prefix(answer: Answer) -> Text { "OK {answer.worker} {answer.position} " }
