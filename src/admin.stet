// An administrator's connection.
import shared_state
import server/listener
import server/rules
import server/saved_state
import ./config { Config }
import ./forecast { Forecast, Spread }
import ./names { CopyNumber, main_worker, WorkerName }
import ./protocol { AdminCommand }
import ./refusal { Refusal }
import ./state { database, State }
import ./switchboard { Board, Switchboard }

const max_line_size = 64 << 10

pub fn serve(edit connection: listener.Connection, config: Config) {
  connection.send("OK\n")
  loop {
    connection.mark_idle()
    line = connection.read_line(max_line_size)
    command = protocol.parse_admin_command(line) else fail Refusal.bad
    connection.send(run(command, config) catch refusal { refusal.line() })
  }
}

fn run(command: AdminCommand, config: Config) -> Text {
  match command {
    :pause(name) => set_paused(name, true, config)
    :resume(name) => set_paused(name, false, config)
    :preview(plan) => listing(preview(plan, config))
    :tables => listing(shared_state.read(Board, board => {
      board.stretches.list().map(((name, stretch)) => "{name} from={stretch.from} to={stretch.to}")
    }))
    :status => {
      saved = database.state()
      listing(shared_state.read(Board, board => {
        all_workers(config).map(name => status_line(board, saved, name))
      }))
    }
  }
}

fn all_workers(config: Config) -> List<WorkerName> { [main_worker] + config.copies }

fn listing(lines: [Text]) -> Text { "OK {lines.size}\n{lines.map(line => "{line}\n").join("")}" }

// A copy that's draining has been paused, and a caller is still waiting for one of its answers.
type Condition = serving | draining | paused | offline

fn condition(board: Switchboard, saved: State, name: WorkerName) -> Condition {
  if saved.is_paused(name) {
    return if board.is_awaited(name) { :draining } else { :paused }
  }

  if board.position(name) is none { :offline } else { :serving }
}

fn status_line(board: Switchboard, saved: State, name: WorkerName) -> Text {
  summary = "{name} {condition(board, saved, name).name}"
  position = board.position(name) else return summary
  "{summary} position={position} lag={board.head() - position} load={board.load(name)}"
}

// A copy needn't be connected, since it may be stopped for its maintenance.
fn set_paused(name: WorkerName, is_paused: Bool, config: Config) -> Text {
  // The change may use the store's reserve. No test can show that, since a simulated shortage of
  // memory or disk leaves no reserve.
  claim before State.pause(_, _, _) { saved_state.Tx.allow_when_full called }
  claim before State.resume(_, _) { saved_state.Tx.allow_when_full called }

  if not config.copies.has(name) { fail Refusal.no_such_copy }
  database.change(rules.no_caller(), (state, tx) => {
    tx.allow_when_full()
    if is_paused { state.pause(name, tx.now) } else { state.resume(name) }
  }) catch e {
    Log.line("can't save a pause or its end: {e}")
    fail Refusal.storage
  }

  saved = database.state()
  shared_state.change(Board, (board, tx) => {
    if saved.is_paused(name) { board.recall(edit tx, name) }
    tx.wake_all(switchboard.routes_changed)
    "OK {condition(board, saved, name).name}\n"
  })
}

// Returns a summary, and then a line for each worker.
fn preview(plan: [WorkerName], config: Config) -> List<Text> {
  claim shared_state.change never called
  claim saved_state.Database.change never called

  if not plan.all(name => config.copies.has(name)) { fail Refusal.no_such_copy }
  saved = database.state()
  now = Clock.monotonic()
  (groups, copies, has_main) = shared_state.read(
    Board,
    board => (board.history.recent_reads(now), board.copies(saved), board.has_main()),
  )

  serving = copies.filter(candidate => not candidate.is_paused).map(candidate => candidate.name)
  Forecast { reads, moved, before, after } =
    forecast.preview(groups, numbers_of(serving, config), numbers_of(plan, config))

  // Without the main worker, a read that no copy can serve is refused.
  left_over = after.left_over - before.left_over
  fallback = if has_main {
    "to_main={left_over} refused=0"
  } else {
    "to_main=0 refused={left_over}"
  }

  summary = "reads={reads} moved={moved} to_copies={moved - left_over} {fallback}"

  var lines: List<Text> = [
    summary,
    "{main_worker} before={on_main(before, has_main)} after={on_main(after, has_main)}",
  ]

  for number, name in config.copies {
    lines.push("{name} before={before.on_copy(number)} after={after.on_copy(number)}")
  }

  lines
}

fn numbers_of(copies: [WorkerName], config: Config) -> List<CopyNumber> {
  copies.map(name => config.copies.find(name) else panic("it has a token"))
}

fn on_main(spread: Spread, has_main: Bool) -> Int {
  if has_main { spread.left_over } else { 0 }
}
