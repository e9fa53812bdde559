// These tests run the real main on a simulated network, disk and clock.
import runtime
import tasks
import server/scenarios {
  checkpoint, kill, power_loss, send_sigterm, set_disk_fault, start, stored_rows, wait, write_bytes,
  write_bytes_until,
}

with scenarios

const worker_tokens =
  "main:main-token-0123456789,east:east-token-0123456789,west:west-token-0123456789"

// The wait is longer than the default, since each step of a scene takes up to 100 ms.
const usual_options = "--wait=1s"

fn with_relay(options: Str = usual_options, scene: fn()) {
  scenarios.run(
    main,
    settings: [
      "--listen=127.0.0.1:8090",
      "APP_TOKENS=shop:app-token-0123456789",
      "ADMIN_TOKENS=dba:admin-token-0123456789",
      "WORKER_TOKENS={worker_tokens}",
    ] + options.words().list(),
    scene,
  )
}

// Sends a line on the named connection, which stays open, and returns the reply.
fn ask(connection: Str, line: Str) -> Text {
  write_bytes(connection, "{line}\n", 1s).bytes().utf8_lossy().trim_end()
}

fn sign_in_admin() { expect ask("admin", "ADMIN admin-token-0123456789") == "OK" }

// A worker's connection has the worker's name.
fn join(name: Str, position: Int) {
  expect ask(name, "WORKER {name}-token-0123456789 {position}") == "OK"
}

// Sends a line without waiting for a reply.
fn tell(connection: Str, line: Str) {
  expect write_bytes(connection, "{line}\n", 1ms).bytes() == ""
}

fn status() -> List<Text> { ask("admin", "STATUS").lines().map(line => "{line}") }

// Returns what has arrived on a connection, or arrives within a moment.
fn receive(connection: Str) -> Text {
  write_bytes(connection, "", 10ms).bytes().utf8_lossy().trim_end()
}

fn sign_in_app(connection: Str) { expect ask(connection, "APP app-token-0123456789") == "OK" }

// Runs a scene with an administrator, two app connections, the main worker at 100 and east at 80.
fn with_cluster(options: Str = usual_options, scene: fn()) {
  with_relay(options, () => {
    connect_cluster()
    scene()
  })
}

fn connect_cluster() {
  sign_in_admin()
  for connection in ["app", "other"] { sign_in_app(connection) }
  join("main", 100)
  join("east", 80)
}

// Checks that a worker has been sent just this job, whose id is left out, and returns the id.
fn expect_job(worker: Str, expected: Str) -> Text {
  line = receive(worker)
  id = line.words().get(1) else "none"
  expect line.replace(" {id} ", " ") == expected
  id
}

// Plays a worker that answers one job, which it has to have been sent already.
fn serve(worker: Str, job: Str, position: Int) {
  tell(worker, "ANSWER {expect_job(worker, job)} {position} rows")
}

// Checks that a read goes straight to that worker, and that it needs that position.
fn expect_read(caller_and_tables: Str, worker: Str, needs: Int, at: Int) {
  tell("app", "READ {caller_and_tables} q")
  serve(worker, "READ {needs} q", at)
  expect receive("app") == "OK {worker} {at} rows"
}

// ## Signing in and pausing

test "nothing runs without the right token" {
  with_relay(() => {
    (greeting, refusal) = each(
      ("ADMIN wrong", "ERR denied\n"),
      ("ADMIN east-token-0123456789", "ERR denied\n"),
      ("WORKER admin-token-0123456789 5", "ERR denied\n"),
      ("APP admin-token-0123456789", "ERR denied\n"),
      ("PAUSE east", "ERR bad\n"),
    )
    reply = write_bytes("stranger", "{greeting}\nPAUSE east\n", 1s)
    expect reply.bytes() == refusal and reply.is_closed()
    expect stored_rows("pauses").is_empty()
  })
}

test "the relay won't start with settings that it couldn't work with" {
  (workers, option) = each(
    ("east:east-token-0123456789", "--wait=1s"),
    ("{worker_tokens},é:other-token-0123456789", "--wait=1s"),
    (worker_tokens, "--timeout=0s"),
    (worker_tokens, "--silence=0s"),
  )

  settings = ["APP_TOKENS=\{\}", "ADMIN_TOKENS=\{\}", "WORKER_TOKENS={workers}"]
  scenarios.run(main, autostart: false, settings: settings.map(it => it[..]), () => {
    ended = scenarios.run_command("--listen=127.0.0.1:8090 {option}")
    expect ended.exit_code == 2
    expect ended.stderr.contains(
      if option == "--wait=1s" { "WORKER_TOKENS" } else { "more than 0" }
    )
  })
}

test "only a copy that has a token can be paused" {
  with_relay(() => {
    sign_in_admin()
    expect ask("admin", "PAUSE main") == "ERR no_such_copy"
    expect ask("admin", "PAUSE north") == "ERR no_such_copy"
    expect ask("admin", "RESUME north") == "ERR no_such_copy"
  })
}

test "a pause is saved until the copy is resumed" {
  with_relay(() => {
    sign_in_admin()
    for _ in 0..2 { expect ask("admin", "PAUSE east") == "OK paused" }
    power_loss()
    start([])
    expect stored_rows("pauses").size == 1

    scenarios.close("admin")
    sign_in_admin()
    expect ask("admin", "RESUME east") == "OK offline"
    expect stored_rows("pauses").is_empty()
  })
}

test "resuming one copy leaves another paused" {
  with_cluster(() => {
    for name in ["east", "west"] { expect ask("admin", "PAUSE {name}") == "OK paused" }
    expect ask("admin", "RESUME west") == "OK offline"
    expect_read("ann orders", "main", needs: 0, at: 100)
  })
}

test "a pause or a resume that can't be saved is refused" {
  with_cluster(() => {
    expect ask("admin", "PAUSE west") == "OK paused"
    set_disk_fault(:error)
    expect ask("admin", each("PAUSE east", "RESUME west")) == "ERR storage"
  })
}

// ## Workers

test "the status shows how far each worker has got" {
  with_relay(() => {
    sign_in_admin()
    join("main", 100)
    join("east", 80)
    tell("east", "AT 95")
    expect status() == [
      "OK 3",
      "main serving position=100 lag=0 load=0",
      "east serving position=95 lag=5 load=0",
      "west offline",
    ]

    for name in ["east", "west"] { expect ask("admin", "PAUSE {name}") == "OK paused" }
    expect status()[2..] == ["east paused position=95 lag=5 load=0", "west paused"]
  })
}

test "a worker has one connection at a time" {
  with_relay(() => {
    join("main", 100)
    expect ask("second", "WORKER main-token-0123456789 100") == "ERR taken"
    scenarios.close("main")
    wait(10ms)
    join("main", 100)
  })
}

test "a worker that falls silent or sends nonsense is dropped" {
  with_relay(() => {
    sign_in_admin()
    for name in ["main", "east", "west"] { join(name, 100) }
    expect ask("west", each("AT -1", "AT 18446744073709551616", "AT", "STATUS")) == "ERR bad"
    wait(6s)
    tell("main", "AT 100")
    wait(6s)
    expect status()[1..]
      == ["main serving position=100 lag=0 load=0", "east offline", "west offline"]
  })
}

// ## Reads

test "a read goes to a copy, and its query and result pass through untouched" {
  with_cluster(() => {
    tell("app", "READ ann orders SELECT  'é', 1")
    id = expect_job("east", "READ 0 SELECT  'é', 1")
    _ = write_bytes("east", concat(["ANSWER {id} 80 a  ", [255], "\n"]), 1ms)
    expect write_bytes("app", "", 1s).bytes() == concat(["OK east 80 a  ", [255], "\n"])
  })
}

test "a caller who has seen a table isn't sent to a copy that's further back" {
  with_cluster(() => {
    expect_read("ann orders", "east", needs: 0, at: 90)
    join("west", 85)
    for _ in 0..2 { expect_read("ann Orders", "east", needs: 90, at: 90) }
    expect_read("ann users", "west", needs: 0, at: 85)
    expect_read("bo orders", "east", needs: 0, at: 90)
  })
}

test "an answer can raise its worker's position, but only a report can lower it" {
  with_cluster(() => {
    expect_read("ann orders", "east", needs: 0, at: 90)
    expect status()[2] == "east serving position=90 lag=10 load=0"
    expect_read("bo orders", "east", needs: 0, at: 70)
    expect status()[2] == "east serving position=90 lag=10 load=0"
    expect_read("ann orders", "east", needs: 90, at: 90)

    tell("east", "AT 70")
    expect status()[2] == "east serving position=70 lag=30 load=0"
  })
}

test "a read waits briefly for a copy to catch up, and otherwise uses the main worker" {
  with_cluster(() => {
    expect_read("ann orders", "east", needs: 0, at: 90)
    tell("east", "AT 70")

    tell("app", "READ ann orders q")
    expect receive("main") == "" and receive("east") == ""
    if each(true, false) {
      serve_after("east", "AT 90", "READ 90 q", 90)
      expect receive("app") == "OK east 90 rows"
    } else {
      wait(1s)
      serve("main", "READ 90 q", 100)
      expect receive("app") == "OK main 100 rows"
    }
  })
}

// Plays a worker whose line gets it a job at once.
fn serve_after(worker: Str, line: Str, job: Str, position: Int) {
  sent = write_bytes(worker, "{line}\n", 10ms).bytes().utf8_lossy().trim_end()
  id = sent.words().get(1) else "none"
  expect sent.replace(" {id} ", " ") == job
  tell(worker, "ANSWER {id} {position} rows")
}

test "a paused copy finishes its reads, and gets no more until it's resumed" {
  with_cluster(() => {
    tell("app", "READ ann orders q")
    id = expect_job("east", "READ 0 q")
    expect ask("admin", "PAUSE east") == "OK draining"
    tell("east", "ANSWER {id} 80 rows")
    expect receive("app") == "OK east 80 rows"
    expect ask("admin", "PAUSE east") == "OK paused"
    expect_read("bo orders", "main", needs: 0, at: 100)

    scenarios.close("east")
    wait(10ms)
    join("east", 100)
    expect_read("cy orders", "main", needs: 0, at: 100)
    expect receive("east") == ""

    expect ask("admin", "RESUME east") == "OK serving"
    expect_read("bo orders", "east", needs: 100, at: 100)
  })
}

test "a paused copy stops draining once each of its reads is answered or has timed out" {
  with_copies(["east"], "--timeout=2s", () => {
    tell("app", "READ ann orders q")
    ann_id = expect_job("east", "READ 0 q")
    wait(1s)
    tell("other", "READ bo orders q")
    bo_id = expect_job("east", "READ 0 q")
    expect ask("admin", "PAUSE east") == "OK draining"

    wait(800ms)
    expect receive("app") == "ERR timeout"
    expect ask("admin", "PAUSE east") == "OK draining"
    tell("east", "ANSWER {bo_id} 100 rows")
    expect receive("other") == "OK east 100 rows"
    expect ask("admin", "PAUSE east") == "OK paused"
    expect status()[2] == "east paused position=100 lag=0 load=1"

    tell("east", "ANSWER {ann_id} 105 rows")
    expect receive("app") == "" and receive("other") == ""
    expect status()[2] == "east paused position=105 lag=0 load=0"
  })
}

test "a read moves on if its copy leaves" {
  with_cluster(() => {
    tell("app", "READ ann orders q")
    _ = expect_job("east", "READ 0 q")
    scenarios.close("east")
    serve("main", "READ 0 q", 100)
    expect receive("app") == "OK main 100 rows"
  })
}

test "an answer from the past is never shown, even from the main worker" {
  with_cluster(() => {
    expect_read("ann orders", "east", needs: 0, at: 90)
    tell("app", "READ ann orders q")
    serve("east", "READ 90 q", 89)
    serve("main", "READ 90 q", 89)
    expect receive("app") == "ERR unavailable"
  })
}

test "an answer is checked against every table of its read, and remembered for each" {
  with_cluster(() => {
    (seen, asked) = each(("a,b,c,d", "d"), ("a,b,c,d", "c,x"), ("d", "a,b,c,d"), ("c", "a,b,c,d"))
    expect_read("ann {seen}", "east", needs: 0, at: 90)

    tell("app", "READ ann {asked} q")
    serve("east", "READ 90 q", 89)
    serve("main", "READ 90 q", 100)
    expect receive("app") == "OK main 100 rows"
  })
}

test "an answer is remembered even if it's no news for the read's first table" {
  with_cluster(() => {
    expect_read("ann users", "east", needs: 0, at: 90)
    expect_read("ann users,orders", "east", needs: 90, at: 90)
    expect_read("ann orders", "east", needs: 90, at: 90)
  })
}

// ## Writes

fn expect_write(caller_and_tables: Str, needs: Int, at: Int) {
  tell("app", "WRITE {caller_and_tables} w")
  serve("main", "WRITE {needs} w", at)
  expect receive("app") == "OK main {at} rows"
}

// Checks that a read waits for a copy, and then goes to the main worker.
fn expect_fallback(caller_and_tables: Str, needs: Int, at: Int) {
  tell("app", "READ {caller_and_tables} q")
  expect receive("main") == ""
  wait(1s)
  serve("main", "READ {needs} q", at)
  expect receive("app") == "OK main {at} rows"
}

test "a caller reads their own write, and other tables and callers still use the copy" {
  with_cluster(() => {
    expect_write("ann orders", needs: 0, at: 101)
    expect_read("ann users", "east", needs: 0, at: 80)
    expect_read("bo orders", "east", needs: 0, at: 80)
    expect_fallback("ann orders", needs: 101, at: 101)

    tell("east", "AT 101")
    expect_read("ann orders,users", "east", needs: 101, at: 101)
  })
}

test "a write that's still running holds up only its caller's requests for its tables" {
  with_cluster(() => {
    sign_in_app("writer")
    tell("writer", "WRITE ann orders w")
    id = expect_job("main", "WRITE 0 w")
    tell("other", "READ ann orders,users q")
    expect receive("east") == "" and receive("main") == ""

    expect_read("ann users", "east", needs: 0, at: 80)
    expect_read("bo orders", "east", needs: 0, at: 80)

    tell("east", "AT 101")
    tell("main", "ANSWER {id} 101 done")
    expect receive("writer") == "OK main 101 done"
    serve("east", "READ 101 q", 101)
    expect receive("other") == "OK east 101 rows"
  })
}

test "a write doesn't overtake its caller's slow read of the same table" {
  with_cluster(() => {
    tell("app", "READ ann orders q")
    id = expect_job("east", "READ 0 q")
    tell("other", "WRITE ann orders w")
    expect receive("main") == ""

    tell("east", "ANSWER {id} 80 rows")
    expect receive("app") == "OK east 80 rows"
    serve("main", "WRITE 80 w", 101)
    expect receive("other") == "OK main 101 rows"
  })
}

// Starts one of ann's requests, and returns the worker that has it, and the job's id.
fn begin_request(connection: Str, verb: Str, tables: Str) -> (Text, Text) {
  tell(connection, "{verb} ann {tables} q")
  worker = if verb == "WRITE" { "main" } else { "east" }
  (worker, expect_job(worker, "{verb} 0 q"))
}

test "a request waits for its caller's earlier one, wherever they list the table that they share" {
  with_cluster(() => {
    (first_verb, second_verb) = each(("WRITE", "READ"), ("READ", "WRITE"), ("READ", "READ"))
    (first_tables, second_tables) =
      each(("orders", "users,orders"), ("users,orders", "orders"), ("a,b,orders", "c,d,orders"))
    (worker, id) = begin_request("app", first_verb, first_tables)
    tell("other", "{second_verb} ann {second_tables} q")
    wait(2s)
    expect receive("main") == "" and receive("east") == ""

    serve_line = "ANSWER {id} 80 rows"
    next_worker = if second_verb == "WRITE" { "main" } else { "east" }
    if worker == next_worker {
      serve_after(worker, serve_line, "{second_verb} 80 q", 101)
    } else {
      tell(worker, serve_line)
      serve(next_worker, "{second_verb} 80 q", 101)
    }

    expect receive("app") == "OK {worker} 80 rows"
    expect receive("other") == "OK {next_worker} 101 rows"
  })
}

test "a write to two tables isn't kept waiting by later reads that take turns at them" {
  with_cluster(() => {
    (_, orders_id) = begin_request("app", "READ", "orders")
    (_, users_id) = begin_request("other", "READ", "users")
    sign_in_app("both")
    tell("both", "WRITE ann orders,users w")

    // One read passes, while the write still has an earlier one to wait for.
    tell("east", "ANSWER {orders_id} 80 rows")
    expect receive("app") == "OK east 80 rows"
    tell("app", "READ ann orders passes")
    passing_id = expect_job("east", "READ 80 passes")

    tell("east", "ANSWER {users_id} 80 rows")
    expect receive("other") == "OK east 80 rows"
    tell("other", "READ ann users later")
    expect receive("east") == ""

    tell("east", "ANSWER {passing_id} 80 rows")
    tell("east", "AT 101")
    serve("main", "WRITE 80 w", 101)
    expect receive("both") == "OK main 101 rows"
    serve("east", "READ 101 later", 101)
  })
}

test "a read keeps its tables until what it saw is on disk" {
  with_cluster(() => {
    (_, id) = begin_request("app", "READ", "orders")
    tell("other", "READ ann orders q")
    set_disk_fault(:slow(1s))
    tell("east", "ANSWER {id} 90 rows")
    expect receive("app") == "" and receive("east") == ""

    wait(1s)
    expect receive("app") == "OK east 90 rows"
    serve("east", "READ 90 q", 90)
    expect receive("other") == "OK east 90 rows"
  })
}

test "a read that waits for a copy lets reads of its other tables pass, until its wait is over" {
  with_cluster(() => {
    expect_write("ann orders", needs: 0, at: 101)
    sign_in_app("both")
    tell("both", "READ ann orders,users,stock both")
    (_, id) = begin_request("other", "READ", "users")

    wait(1s)
    tell("app", "READ ann stock later")
    expect receive("east") == "" and receive("main") == ""

    tell("east", "ANSWER {id} 80 rows")
    serve("main", "READ 101 both", 101)
    expect receive("both") == "OK main 101 rows"
  })
}

test "a read that has to wait again gives up its tables meanwhile" {
  with_cluster(() => {
    join("west", 80)
    expect_write("ann orders", needs: 0, at: 101)
    tell("east", "AT 101")
    tell("app", "READ ann orders,users q")
    _ = expect_job("east", "READ 101 q")
    tell("other", "READ ann users q")

    scenarios.close("east")
    serve("west", "READ 0 q", 80)
    expect receive("other") == "OK west 80 rows"
  })
}

test "a read's reply doesn't wait for a write that was sent behind it" {
  with_cluster(() => {
    tell("app", "READ ann users q\nWRITE ann orders w")
    serve("east", "READ 0 q", 80)
    expect receive("app") == "OK east 80 rows"
    serve("main", "WRITE 0 w", 101)
    expect receive("app") == "OK main 101 rows"
  })
}

test "a write that's refused after waiting for its turn leaves nothing in doubt" {
  with_cluster(() => {
    (_, id) = begin_request("app", "READ", "orders")
    tell("other", "WRITE ann orders w")
    scenarios.close("main")
    tell("east", "ANSWER {id} 80 rows")
    expect receive("app") == "OK east 80 rows" and receive("other") == "ERR unavailable"
    expect_read("ann orders", "east", needs: 80, at: 80)
  })
}

test "a write is confirmed even from an earlier position, and its mark stays where it was" {
  with_cluster(() => {
    expect_read("ann orders", "east", needs: 0, at: 110)
    expect_write("ann orders", needs: 110, at: 101)
    expect_read("ann orders", "east", needs: 110, at: 110)
  })
}

test "a write doesn't hold up reads of other tables on the main worker either" {
  with_cluster(() => {
    expect ask("admin", "PAUSE east") == "OK paused"
    (_, id) = begin_request("other", "WRITE", "orders,stock")
    expect_read("ann users,prices", "main", needs: 0, at: 100)

    tell("main", "ANSWER {id} 101 done")
    expect receive("other") == "OK main 101 done"
  })
}

test "without the main worker, writes are refused and copies still serve reads" {
  with_cluster(() => {
    scenarios.close("main")
    wait(10ms)
    expect ask("app", "WRITE ann orders w") == "ERR unavailable"
    expect_read("ann orders", "east", needs: 0, at: 80)
  })
}

test "a write whose answer is lost isn't sent again, and no copy is trusted to have it" {
  with_cluster(() => {
    tell("app", "WRITE ann orders w")
    _ = expect_job("main", "WRITE 0 w")
    scenarios.close("main")
    expect receive("app") == "ERR unknown"
    expect ask("app", "READ ann orders q") == "ERR unavailable"
    expect_read("ann users", "east", needs: 0, at: 80)

    join("main", 101)
    expect_read("ann orders", "main", needs: 0, at: 101)
    tell("east", "AT 101")
    expect_read("ann orders", "east", needs: 101, at: 101)
  })
}

test "a write covers every table that it lists, whether or not its answer arrives" {
  with_cluster(() => {
    name = each("a", "c", "d")
    expect_write("ann a,b,c,d", needs: 0, at: 101)
    expect_fallback("ann x,{name}", needs: 101, at: 101)

    tell("app", "WRITE bo a,b,c,d w")
    _ = expect_job("main", "WRITE 0 w")
    scenarios.close("main")
    expect receive("app") == "ERR unknown"
    expect ask("app", "READ bo x,{name} q") == "ERR unavailable"
  })
}

// Lets time pass while both workers keep reporting.
fn wait_with_heartbeats(time: Duration) {
  for _ in 0..time.seconds() {
    tell("main", "AT 100")
    tell("east", "AT 80")
    wait(1s)
  }
}

test "a write that times out keeps its tables until the main worker is done with it" {
  with_cluster(() => {
    tell("app", "WRITE ann orders w")
    id = expect_job("main", "WRITE 0 w")
    wait_with_heartbeats(31s)
    expect receive("app") == "ERR unknown"

    tell("app", "READ ann orders q")
    wait_with_heartbeats(31s)
    expect receive("app") == "ERR busy"

    tell("main", "ANSWER {id} 101 done")
    expect_read("ann orders", "main", needs: 0, at: 101)
  })
}

test "a read that times out frees its tables, and its late answer goes nowhere" {
  with_cluster(() => {
    tell("app", "READ ann orders q")
    id = expect_job("east", "READ 0 q")
    wait_with_heartbeats(31s)
    expect receive("app") == "ERR timeout"

    expect_write("ann orders", needs: 0, at: 101)
    tell("east", "ANSWER {id} 80 rows")
    expect receive("app") == ""
  })
}

test "a write that has timed out frees its tables when the main worker leaves, and stays in doubt" {
  with_cluster("--timeout=2s", () => {
    _ = begin_request("app", "WRITE", "orders")
    wait(2s)
    expect receive("app") == "ERR unknown"

    scenarios.close("main")
    wait(10ms)
    join("main", 101)
    expect_read("ann orders", "main", needs: 0, at: 101)
  })
}

test "a write is remembered even if its app hangs up first" {
  with_cluster(() => {
    tell("other", "WRITE ann orders w")
    scenarios.close("other")
    serve("main", "WRITE 0 w", 101)
    expect_fallback("ann orders", needs: 101, at: 101)
  })
}

// ## Apps that hang up

test "a write that's waiting for its turn is never sent once its app has hung up" {
  with_cluster(() => {
    (_, id) = begin_request("app", "WRITE", "t,u")
    tell("other", "WRITE ann t,v SET x=1")
    scenarios.close("other")
    wait(2s)
    tell("main", "ANSWER {id} 101 done")
    expect receive("app") == "OK main 101 done" and receive("main") == ""
    expect_read("ann v", "east", needs: 0, at: 80)
  })
}

type Obstacle = turn | disk | queue

// The write is held up for so long. Its app hangs up after `patience`, if that comes first.
test "a write is sent just if its app is still there, or it isn't yet a second old" {
  with_cluster(() => {
    obstacle = each(Obstacle.all)
    (patience, held_for, is_sent) =
      each((0s, 900ms, true), (0s, 1100ms, false), (2s, 2100ms, false), (1h, 2100ms, true))
    (_, id) = begin_request("app", "READ", if obstacle is :turn { "orders" } else { "users" })
    if obstacle is :disk { set_disk_fault(:slow(held_for)) }
    if obstacle is :queue { clog("main") }

    tell("other", "WRITE ann orders first\nWRITE ann stock later")
    wait(min(patience, held_for))
    if patience < held_for {
      scenarios.close("other")
      wait(held_for - patience)
    }

    tell("east", "ANSWER {id} 80 rows")
    jobs = write_bytes_until("main", "", 5s, _ => false).bytes()
    expect jobs.contains(" first\n") == is_sent and not jobs.contains("later")
  })
}

test "a request that's answered within the second is saved, even if its app has hung up" {
  with_cluster(() => {
    (worker, id) = begin_request("other", each("READ", "WRITE"), "orders")
    scenarios.close("other")

    // Its save has to wait behind another.
    set_disk_fault(:slow(2s))
    expect write_bytes("admin", "PAUSE west\n", 1ms).bytes() == ""
    tell(worker, "ANSWER {id} 90 rows")
    wait(5s)
    set_disk_fault(:ok)
    tell("east", "AT 90")
    expect_read("ann orders", "east", needs: 90, at: 90)
  })
}

test "a write that was sent keeps its tables and its doubt after its app has hung up" {
  with_cluster(() => {
    (_, id) = begin_request("other", "WRITE", "orders")
    scenarios.close("other")
    wait(2s)
    tell("app", "READ ann orders q")
    expect receive("main") == "" and receive("east") == ""
    serve_after("main", "ANSWER {id} 101 done", "READ 0 q", 101)
    expect receive("app") == "OK main 101 rows"
  })
}

test "a paused copy stops draining once the app that it was reading for has hung up" {
  with_cluster(() => {
    _ = begin_request("app", "READ", "orders")
    scenarios.close("app")
    expect ask("admin", "PAUSE east") == "OK draining"
    wait(1s)
    expect ask("admin", "PAUSE east") == "OK paused"
  })
}

// ## Queries that fail

// Runs a scene in which ann's write to `orders` got `unknown`. The main worker has dialed in again
// at 201, and east is at 150.
fn with_unknown_write(scene: fn()) {
  with_relay("--wait=1s --silence=1h", () => {
    connect_shop(main_at: 200)
    _ = begin_request("app", "WRITE", "orders")
    scenarios.close("main")
    expect receive("app") == "ERR unknown"
    join("main", 201)
    scene()
  })
}

// Checks that a request goes straight to the main worker, whose error from 0 is passed on.
fn expect_failure(verb: Str, caller_and_tables: Str) {
  tell("app", "{verb} {caller_and_tables} q")
  tell("main", "ANSWER {expect_job("main", "{verb} 0 q")} 0 syntax error")
  expect receive("app") == "OK main 0 syntax error"
}

test "a write that fails settles its own doubt, and not an earlier write's" {
  with_unknown_write(() => {
    expect_failure("WRITE", "ann orders,users")
    if each(false, true) {
      kill()
      start([])
      hang_up_everyone()
      connect_shop(main_at: 201)
    }

    expect_read("ann users", "east", needs: 0, at: 150)
    expect_read("ann orders", "main", needs: 0, at: 201)
    tell("east", "AT 201")
    expect_read("ann orders", "east", needs: 201, at: 201)
  })
}

test "an answer is judged by where the main worker was when it was sent that job" {
  with_unknown_write(() => {
    tell("east", "AT 210")
    tell("app", "READ ann orders q")
    id = expect_job("main", "READ 0 q")
    (report, at, next_worker) = each((210, 201, "east"), (190, 200, "main"))
    for line in ["AT {report}", "ANSWER {id} {at} rows"] { tell("main", line) }
    expect receive("app") == "OK main {at} rows"
    expect_read("ann orders", next_worker, needs: at, at: 210)
  })
}

test "a read that fails settles no doubt" {
  with_unknown_write(() => {
    for _ in 0..2 { expect_failure("READ", "ann orders") }
    expect_write("ann orders", needs: 0, at: 202)
    tell("east", "AT 202")
    expect_read("ann orders", "east", needs: 202, at: 202)
  })
}

// ## How long a read waits

// Leaves ann's read waiting for a copy to reach 101, which east hasn't.
fn begin_waiting_read() {
  expect_write("ann orders", needs: 0, at: 101)
  tell("app", "READ ann orders q")
  expect receive("main") == "" and receive("east") == ""
}

test "a waiting read goes to a fresh copy as soon as that's resumed" {
  with_cluster(() => {
    join("west", 101)
    expect ask("admin", "PAUSE west") == "OK paused"
    begin_waiting_read()
    expect ask("admin", "RESUME west") == "OK serving"
    serve("west", "READ 101 q", 101)
    expect receive("app") == "OK west 101 rows"
  })
}

test "a waiting read goes to a fresh copy as soon as that dials in" {
  with_cluster(() => {
    begin_waiting_read()
    ["OK", "READ", id, "101", "q"] = ask("west", "WORKER west-token-0123456789 101").words().list()
      else panic("west wasn't sent the read")
    tell("west", "ANSWER {id} 101 rows")
    expect receive("app") == "OK west 101 rows"
  })
}

test "a waiting read goes to a copy as soon as another answer shows that it has caught up" {
  with_cluster(() => {
    tell("other", "READ bo orders q")
    id = expect_job("east", "READ 0 q")
    begin_waiting_read()
    serve_after("east", "ANSWER {id} 101 rows", "READ 101 q", 101)
    expect receive("app") == "OK east 101 rows"
  })
}

test "a read stops waiting as soon as the last copy leaves or is paused" {
  with_cluster(() => {
    begin_waiting_read()
    if each(false, true) {
      expect ask("admin", "PAUSE east") == "OK paused"
    } else {
      scenarios.close("east")
    }

    serve("main", "READ 101 q", 101)
    expect receive("app") == "OK main 101 rows"
  })
}

test "a waiting read is refused as soon as no worker is left" {
  with_cluster(() => {
    begin_waiting_read()
    for name in ["main", "east"] { scenarios.close(name) }
    expect receive("app") == "ERR unavailable"
  })
}

test "a read's wait doesn't start again after a report or a failed attempt" {
  with_cluster("--wait=2s", () => {
    join("west", 80)
    begin_waiting_read()
    wait(500ms)
    tell("east", "AT 90")
    wait(500ms)

    // West takes the read and fails it, which leaves east, still behind.
    id = ask("west", "AT 101").words().get(1) else panic("west wasn't sent the read")
    if each(false, true) { tell("west", "ANSWER {id} 100 rows") } else { scenarios.close("west") }
    wait(500ms)
    expect receive("main") == ""

    wait(500ms)
    serve("main", "READ 101 q", 101)
    expect receive("app") == "OK main 101 rows"
  })
}

test "by default, a read waits 100 ms for a copy" {
  with_cluster("", () => {
    expect_write("ann orders", needs: 0, at: 101)
    began = Clock.monotonic()
    tell("app", "READ ann orders q")
    expect write_bytes("main", "", 1m).bytes().ends_with(" 101 q\n")

    // That step returned 100 ms after the job came, and a scene's steps add a few more.
    expect 100ms <= Clock.monotonic() - began - 100ms < 110ms
  })
}

test "by default, a request times out after 30 seconds" {
  with_cluster("--silence=1h", () => {
    tell("app", "READ ann orders q")
    wait(29.9s)
    expect receive("app") == ""
    wait(100ms)
    expect receive("app") == "ERR timeout"
  })
}

test "by default, a worker may be silent for 10 seconds" {
  with_relay("", () => {
    sign_in_admin()
    join("main", 100)
    wait(9.5s)
    expect status()[1] == "main serving position=100 lag=0 load=0"
    wait(500ms)
    expect status()[1] == "main offline"
  })
}

// ## Jobs that are queued for a worker

// Sends a worker more than its connection holds, so that later jobs stay in the relay's queue until
// the scene reads from it.
fn clog(worker: Str) {
  verb = if worker == "main" { "WRITE" } else { "READ" }
  for index in 0..3 {
    sign_in_app("clog-{index}")
    tell("clog-{index}", "{verb} clog-{index} logs {"x".repeat(60_000)}")
  }
}

test "a queued read moves on as soon as its copy leaves or is paused" {
  with_cluster(() => {
    clog("east")
    tell("app", "READ ann orders queued")
    expect status()[2] == "east serving position=80 lag=20 load=4"

    is_paused = each(false, true)
    if is_paused {
      expect ask("admin", "PAUSE east") == "OK draining"
    } else {
      scenarios.close("east")
    }

    job = receive("main").lines().first_where(line => line.ends_with(" queued")) else "none"
    tell("main", "ANSWER {job.words().get(1) else "none"} 100 rows")
    expect receive("app") == "OK main 100 rows"
    if is_paused { expect not receive("east").contains("queued") }
  })
}

test "a queued write ends as soon as the main worker leaves, and isn't sent when it's back" {
  with_cluster(() => {
    clog("main")
    tell("app", "WRITE ann orders queued")
    scenarios.close("main")
    expect receive("app") == "ERR unknown"

    join("main", 100)
    expect_read("ann orders", "main", needs: 0, at: 100)
  })
}

test "a write that times out in the queue is never sent, and frees its tables" {
  with_cluster("--timeout=2s", () => {
    clog("main")
    tell("app", "WRITE ann orders queued")
    wait(2s)
    expect receive("app") == "ERR unknown"
    jobs = receive("main")
    expect jobs.starts_with("WRITE ") and not jobs.contains("queued")
    expect_read("ann orders", "main", needs: 0, at: 100)
  })
}

// ## Previews

fn preview(plan: Str) -> List<Text> { ask("admin", "PREVIEW {plan}").lines().map(line => "{line}") }

// West is fresh enough for both of ann's reads and both of bo's, and east only for bo's.
fn read_from_both_copies() {
  join("west", 101)
  expect_write("ann orders", needs: 0, at: 101)
  for _ in 0..2 { expect_read("ann orders", "west", needs: 101, at: 101) }
  expect_read("bo orders", "east", needs: 0, at: 80)
  expect_read("bo users", "west", needs: 0, at: 101)
}

test "a preview shows where a copy's reads would go, and pauses nothing" {
  with_cluster(() => {
    read_from_both_copies()
    before = status()
    expect preview("west") == [
      "OK 4",
      "reads=4 moved=3 to_copies=1 to_main=2 refused=0",
      "main before=0 after=2",
      "east before=1 after=2",
      "west before=3 after=0",
    ]
    expect preview("east")[1] == "reads=4 moved=1 to_copies=1 to_main=0 refused=0"
    expect preview("east,west,east")[1] == "reads=4 moved=4 to_copies=0 to_main=4 refused=0"
    expect preview("east,main") == ["ERR no_such_copy"]
    expect status() == before

    wait(1m)
    expect preview("west")[1] == "reads=0 moved=0 to_copies=0 to_main=0 refused=0"
  })
}

test "a preview allows for a pause that has just begun, and for a missing main worker" {
  with_cluster(() => {
    read_from_both_copies()
    expect ask("admin", "PAUSE east") == "OK paused"
    expect preview("east")[1] == "reads=4 moved=0 to_copies=0 to_main=0 refused=0"
    expect preview("west")[1] == "reads=4 moved=4 to_copies=0 to_main=4 refused=0"

    scenarios.close("main")
    wait(10ms)
    expect preview("west")[1..3]
      == ["reads=4 moved=4 to_copies=0 to_main=0 refused=4", "main before=0 after=0"]
  })
}

test "a preview counts a read once, however long it waited and however often it was sent" {
  with_cluster(() => {
    expect_write("ann orders", needs: 0, at: 101)
    expect_fallback("ann orders", needs: 101, at: 101)
    tell("app", "READ bo orders q")
    _ = expect_job("east", "READ 0 q")
    scenarios.close("east")
    serve("main", "READ 0 q", 101)
    expect preview("west")[1..3]
      == ["reads=2 moved=0 to_copies=0 to_main=0 refused=0", "main before=2 after=2"]
  })
}

test "a preview counts reads that were refused or timed out, and no writes" {
  with_cluster("--timeout=2s", () => {
    _ = begin_request("app", "READ", "orders")
    wait(2s)
    expect receive("app") == "ERR timeout"
    expect_write("bo orders", needs: 0, at: 101)

    for name in ["main", "east"] { scenarios.close(name) }
    wait(10ms)
    expect ask("app", "READ cy orders q") == "ERR unavailable"
    expect preview("east")[1].starts_with("reads=2 ")
  })
}

test "a preview credits a resumed copy with the reads that it could have served while paused" {
  with_cluster(() => {
    expect ask("admin", "PAUSE east") == "OK paused"
    expect_read("ann orders", "main", needs: 0, at: 100)
    expect ask("admin", "RESUME east") == "OK serving"
    expect preview("east")[1] == "reads=1 moved=1 to_copies=0 to_main=1 refused=0"
  })
}

// Runs a scene with the main worker and these copies at 100. North has a token if it's among them.
fn with_copies(copies: [Str], options: Str = "", scene: fn()) {
  north = if copies.has("north") { ",north:north-token-0123456789" } else { "" }
  with_relay("--wait=1s --silence=1h WORKER_TOKENS={worker_tokens}{north} {options}", () => {
    sign_in_admin()
    for connection in ["app", "other"] { sign_in_app(connection) }
    join("main", 100)
    for name in copies { join(name, 100) }
    scene()
  })
}

// Ann reads her own write from east, which is the only copy that has it so far.
fn read_from_east_alone(at: Int) {
  expect_write("ann orders", needs: 0, at: 101)
  tell("east", "AT 101")
  expect_read("ann orders", "east", needs: 101, at: at)
}

const moved_to_west: List<Text> = [
  "OK 4",
  "reads=1 moved=1 to_copies=1 to_main=0 refused=0",
  "main before=0 after=0",
  "east before=1 after=0",
  "west before=0 after=1",
]

test "a preview counts on a copy that caught up within the wait, even after the answer" {
  with_copies(["east", "west"], () => {
    read_from_east_alone(at: 101)
    expect preview("east")[1] == "reads=1 moved=1 to_copies=0 to_main=1 refused=0"
    tell("west", "AT 101")
    wait(each(0s, 5s))

    expect preview("east") == moved_to_west
    expect preview("west")[1] == "reads=1 moved=0 to_copies=0 to_main=0 refused=0"
    expect preview("west")[3] == "east before=1 after=1"
    expect preview("east,west")[1] == "reads=1 moved=1 to_copies=0 to_main=1 refused=0"
  })
}

test "a preview doesn't count on a copy that caught up too late" {
  with_copies(["east", "west"], () => {
    read_from_east_alone(at: 101)
    wait(2s)
    tell("west", "AT 101")
    expect preview("east")[1..3]
      == ["reads=1 moved=1 to_copies=0 to_main=1 refused=0", "main before=0 after=1"]
  })
}

test "a preview counts on a copy that dialed in with what the read needed, and not what it saw" {
  with_copies(["east"], () => {
    read_from_east_alone(at: 105)
    join("west", 101)
    expect preview("east") == moved_to_west
  })
}

test "a preview shares reads evenly among the copies that caught up" {
  with_copies(["east", "west", "north"], () => {
    read_from_east_alone(at: 101)
    expect_read("ann orders", "east", needs: 101, at: 101)
    for name in ["west", "north"] { tell(name, "AT 101") }
    expect preview("east") == [
      "OK 5",
      "reads=2 moved=2 to_copies=2 to_main=0 refused=0",
      "main before=0 after=0",
      "east before=2 after=0",
      "north before=0 after=1",
      "west before=0 after=1",
    ]
  })
}

test "a preview shares reads evenly among copies that were fresh enough equally often" {
  copies = List.filled_by(8, index => "c0{index + 1}")
  tokens = (["main"] + copies).map(name => "{name}:{name}-token-0123456789").join(",")
  with_relay("--wait=0s --silence=1h WORKER_TOKENS={tokens}", () => {
    sign_in_admin()
    sign_in_app("app")
    for name in ["main"] + copies { join(name, 100) }
    expect_write("ann t", needs: 0, at: 200)

    for choice in 0..256 {
      fresh = copies.filter(name => ((choice >> (name[2] - '1')) & 1) == 1)
      if fresh.size != 4 { continue }
      for name in copies {
        tell(name, if fresh.has(name) { "AT 200" } else { "AT 100" })
      }

      tell("app", "READ ann t q")
      for name in fresh {
        for id in send_and_take_jobs(name, "", "READ") { tell(name, "ANSWER {id} 200 rows") }
      }

      expect receive("app").ends_with(" 200 rows")
    }

    expect preview("c08")[1..]
      == ["reads=70 moved=8 to_copies=8 to_main=0 refused=0", "main before=0 after=0"]
        + copies[..6].map(name => "{name} before=9 after=10")
        + ["c07 before=8 after=10", "c08 before=8 after=0"]
  })
}

test "a preview leaves a read that was in doubt with the main worker" {
  with_copies(["east", "west"], () => {
    _ = begin_request("app", "WRITE", "orders")
    scenarios.close("main")
    expect receive("app") == "ERR unknown"
    join("main", 101)
    expect_read("ann orders", "main", needs: 0, at: 101)
    for name in ["east", "west"] { tell(name, "AT 101") }
    expect preview("east")[1..3]
      == ["reads=1 moved=0 to_copies=0 to_main=0 refused=0", "main before=1 after=1"]
  })
}

// ## Reports of quiet tables

// Runs a scene in which ann has seen `orders` and `products` at 200, where the main worker is. East
// is at 150.
fn with_lagging_copy(scene: fn()) {
  with_relay("--wait=1s --silence=1h", () => {
    sign_in_admin()
    sign_in_app("app")
    join("main", 200)
    expect_read("ann orders,products", "main", needs: 0, at: 200)
    wait(2s)
    join("east", 150)
    scene()
  })
}

// Checks every byte of the reply to TABLES.
fn expect_stretches(reply: Str) { expect write_bytes("admin", "TABLES\n", 1s).bytes() == reply }

test "a lagging copy serves a table that hasn't changed, and no other, until a restart" {
  with_lagging_copy(() => {
    tell("main", "QUIET 100 200 Products")
    expect_read("ann products", "east", needs: 100, at: 150)
    for tables in ["orders", "orders,products"] {
      expect_fallback("ann {tables}", needs: 200, at: 200)
    }

    kill()
    start([])
    for connection in ["admin", "app", "main", "east"] { scenarios.close(connection) }
    sign_in_admin()
    sign_in_app("app")
    join("main", 200)
    join("east", 150)
    expect_stretches("OK 0\n")
    expect_fallback("ann products", needs: 200, at: 200)
  })
}

test "a copy has to have reached the start of the stretch" {
  with_lagging_copy(() => {
    tell("main", "QUIET 151 200 products")
    expect_fallback("ann products", needs: 151, at: 200)
    tell("main", "QUIET 150 151 products")
    expect_stretches("OK 1\nproducts from=150 to=200\n")
    expect_read("ann products", "east", needs: 150, at: 150)
  })
}

test "a waiting read goes to a copy as soon as a report makes it fresh enough" {
  with_lagging_copy(() => {
    tell("main", "QUIET 100 199 products")
    tell("app", "READ ann products q")
    wait(200ms)
    expect receive("main") == "" and receive("east") == ""

    tell("main", "QUIET 199 200 products")
    serve("east", "READ 100 q", 150)
    expect receive("app") == "OK east 150 rows"
    expect preview("east")[1] == "reads=2 moved=1 to_copies=0 to_main=1 refused=0"
  })
}

test "an answer is judged by its job's need, and a read that moves on gets a new one" {
  with_lagging_copy(() => {
    tell("main", "QUIET 100 200 products")
    tell("app", "READ ann products q")
    id = expect_job("east", "READ 100 q")
    for line in ["AT 220", "QUIET 210 220 products"] { tell("main", line) }

    if each(true, false) {
      tell("east", "ANSWER {id} 150 rows")
      expect receive("app") == "OK east 150 rows"
      expect_fallback("ann products", needs: 200, at: 220)
    } else {
      tell("east", "ANSWER {id} 99 rows")
      expect receive("app") == ""
      serve("main", "READ 200 q", 220)
      expect receive("app") == "OK main 220 rows"
    }
  })
}

test "a later report doesn't excuse an answer from before its job's need" {
  with_lagging_copy(() => {
    tell("main", "QUIET 150 200 products")
    tell("app", "READ ann products q")
    id = expect_job("east", "READ 150 q")
    tell("main", "QUIET 100 150 products")
    tell("east", "ANSWER {id} 149 rows")
    serve("main", "READ 100 q", 200)
    expect receive("app") == "OK main 200 rows"
  })
}

test "a queued job carries the need that its read was routed by" {
  with_lagging_copy(() => {
    tell("main", "QUIET 100 200 products")
    clog("east")
    tell("app", "READ ann products queued")
    for line in ["AT 220", each("QUIET 210 220 products", "QUIET 50 100 products")] {
      tell("main", line)
    }

    job = receive("east").lines().first_where(line => line.ends_with(" queued")) else "none"
    ["READ", id, "100", _] = job.words().list() else panic("east was sent {job}")
    tell("east", "ANSWER {id} 100 rows")
    expect receive("app") == "OK east 100 rows"
  })
}

test "a report settles no doubt, and a write's job still carries the whole mark" {
  with_lagging_copy(() => {
    tell("app", "WRITE ann products w")
    _ = expect_job("main", "WRITE 200 w")
    scenarios.close("main")
    expect receive("app") == "ERR unknown"

    join("main", 200)
    tell("main", "QUIET 100 200 products")
    expect_read("ann products", "main", needs: 200, at: 200)
    expect_read("ann products", "east", needs: 100, at: 150)
    expect_write("ann products", needs: 200, at: 201)
  })
}

test "a preview judges each read by the need that it had, and not by later reports" {
  with_lagging_copy(() => {
    join("west", 200)
    tell("main", "QUIET 100 200 products")
    expect_read("ann products", "east", needs: 100, at: 150)
    expect_read("ann products", "west", needs: 100, at: 200)
    expect_read("ann orders", "west", needs: 200, at: 200)

    for line in each("", "QUIET 100 200 orders", "AT 220;QUIET 210 220 products").split(';') {
      if line != "" { tell("main", line) }
    }

    expect preview("west") == [
      "OK 4",
      "reads=4 moved=2 to_copies=1 to_main=1 refused=0",
      "main before=1 after=2",
      "east before=1 after=2",
      "west before=2 after=0",
    ]
  })
}

test "a preview counts on a copy that reached the start of the stretch within the wait" {
  with_lagging_copy(() => {
    join("west", 200)
    tell("main", "QUIET 160 200 products")
    expect_read("ann products", "west", needs: 160, at: 200)
    expect preview("west")[1] == "reads=2 moved=1 to_copies=0 to_main=1 refused=0"
    tell("east", "AT 160")
    expect preview("west")[1] == "reads=2 moved=1 to_copies=1 to_main=0 refused=0"
  })
}

test "a report counts only up to its sender's position, and outlasts its connection" {
  with_lagging_copy(() => {
    for report in ["100 120 products", "121 140 products"] { tell("main", "QUIET {report}") }
    expect ask("admin", "PAUSE east") == "OK paused"
    for report in ["90 110 users,products", "130 900 products", "170 180 stock", "150 160 users"] {
      tell("east", "QUIET {report}")
    }

    stretches = "OK 2\nproducts from=121 to=150\nusers from=90 to=110\n"
    expect_stretches(stretches)
    expect status()[2] == "east paused position=150 lag=50 load=0"

    scenarios.close("east")
    wait(10ms)
    expect_stretches(stretches)
  })
}

test "stretches are listed in byte order of their lower-case names" {
  with_lagging_copy(() => {
    tell("main", "QUIET 7 7 one-position")
    tell("main", "QUIET 1 2 B,a9,_,a10,A")
    lines = ["_", "a", "a10", "a9", "b"].map(name => "{name} from=1 to=2\n")
    expect_stretches("OK 5\n{lines.join("")}")
  })
}

test "a malformed report ends its connection, and records nothing" {
  with_lagging_copy(() => {
    too_many = List.filled_by(257, index => "t{index}").join(",")
    report = each("200 100 products", "100 200", "100 200 products,", "100 200 {too_many}")
    reply = write_bytes("main", "QUIET {report}\n", 1s)
    expect reply.bytes() == "ERR bad\n" and reply.is_closed()
    expect_stretches("OK 0\n")
  })
}

// This shortage is past the 75% at which no row can be added, even a request's. The relay stays
// below that, and test/run.py adds new stretches while the marks are full.
test "when memory is too short for a large result, a long report is still read" {
  with_lagging_copy(() => {
    tell("main", "QUIET 90 100 products")
    runtime.simulate_memory_shortage(true)
    tables = "products,".repeat(8_000)
    expect write_bytes("main", "QUIET 100 200 {tables}products\n", 1s).bytes() == ""
    expect_stretches("OK 1\nproducts from=90 to=200\n")
    expect ask("main", "QUIET 100 200 {tables}") == "ERR bad"
  })
}

// ## Handovers

fn connect_shop(main_at: Int) {
  sign_in_admin()
  for connection in ["app", "other"] { sign_in_app(connection) }
  join("main", main_at)
  join("east", 150)
}

// Runs a scene in which a guest has written to `baskets` at 201. East is at 150.
fn with_guest(options: Str = "", scene: fn()) {
  with_relay("--wait=1s --silence=1h {options}", () => {
    connect_shop(main_at: 200)
    expect_write("guest baskets", needs: 0, at: 201)
    scene()
  })
}

fn hand_over(names_and_tables: Str) {
  expect write_bytes("app", "HANDOVER {names_and_tables}\n", 1s).bytes() == "OK\n"
}

test "after a handover, both names read the guest's write, and no worker or preview knows of it" {
  with_guest(() => {
    hand_over("guest ann Baskets")
    expect receive("main") == "" and receive("east") == ""
    expect preview("east")[1] == "reads=0 moved=0 to_copies=0 to_main=0 refused=0"
    for caller in ["ann", "guest"] { expect_fallback("{caller} baskets", needs: 201, at: 201) }
    expect_read("bo baskets", "east", needs: 0, at: 150)
  })
}

test "a handover covers only the listed tables on which the old name has a mark" {
  with_guest(() => {
    expect_read("guest products", "east", needs: 0, at: 150)
    hand_over("guest ann products,stock")
    expect_read("ann products", "east", needs: 150, at: 150)
    for name in ["stock", "baskets"] { expect_read("ann {name}", "east", needs: 0, at: 150) }
  })
}

test "a handover doesn't tie the names together" {
  with_guest(() => {
    expect_read("ann baskets", "east", needs: 0, at: 150)
    hand_over("guest ann baskets")
    tell("east", "AT 201")
    expect_write("guest baskets", needs: 201, at: 202)
    expect_read("ann baskets", "east", needs: 201, at: 201)

    expect_write("ann baskets", needs: 201, at: 203)
    expect_fallback("guest baskets", needs: 202, at: 203)
  })
}

test "a handover needs no worker, and outlasts a restart" {
  with_guest(() => {
    for name in ["main", "east"] { scenarios.close(name) }
    wait(10ms)
    hand_over("guest ann baskets")
    if each(false, true) { power_loss() } else { kill() }
    start([])
    for connection in ["admin", "app", "other"] { scenarios.close(connection) }
    connect_shop(main_at: 201)
    expect_fallback("ann baskets", needs: 201, at: 201)
  })
}

// Leaves a caller's table in doubt, with both workers at 202.
fn lose_write(caller_and_tables: Str) {
  tell("app", "WRITE {caller_and_tables} w")
  _ = expect_job("main", "WRITE 0 w")
  scenarios.close("main")
  expect receive("app") == "ERR unknown"
  join("main", 202)
  tell("east", "AT 202")
}

test "a doubt is handed over, and each name settles its own" {
  with_guest(() => {
    lose_write("guest orders")
    hand_over("guest ann orders")
    expect_read("ann orders", "main", needs: 0, at: 202)
    expect_read("ann orders", "east", needs: 202, at: 202)
    expect_read("guest orders", "main", needs: 0, at: 202)
  })
}

test "the whole mark is handed over, even if a read needs only the start of its stretch" {
  with_guest(() => {
    for line in ["AT 220", "QUIET 201 220 baskets"] { tell("main", line) }
    expect_fallback("guest baskets", needs: 201, at: 220)
    tell("east", "AT 205")
    hand_over("guest ann baskets")
    expect_read("ann baskets", "east", needs: 201, at: 205)
    expect_write("ann baskets", needs: 220, at: 221)
  })
}

test "a malformed handover ends its connection, and one with nothing to do changes nothing" {
  with_guest(() => {
    too_many = List.filled_by(256, index => "t{index}").join(",") + ",baskets"
    for tables in ["", " baskets,", " baskets now", " {too_many}"] {
      sign_in_app("bad")
      reply = write_bytes("bad", "HANDOVER guest ann{tables}\n", 1s)
      expect reply.bytes() == "ERR bad\n" and reply.is_closed()
      scenarios.close("bad")
    }

    for names in ["guest guest", "nobody ann"] { hand_over("{names} baskets") }
    expect_read("ann baskets", "east", needs: 0, at: 150)
  })
}

test "a handover doesn't hide the new name's own later write" {
  with_guest(() => {
    expect_write("ann baskets", needs: 0, at: 210)
    tell("east", "AT 201")
    hand_over("guest ann baskets")
    expect_fallback("ann baskets", needs: 210, at: 210)
    expect_read("guest baskets", "east", needs: 201, at: 201)
  })
}

test "a handover doesn't settle the new name's own doubt" {
  with_guest(() => {
    lose_write("ann baskets")
    hand_over("guest ann baskets")
    expect_read("ann baskets", "main", needs: 201, at: 202)
    expect_read("guest baskets", "east", needs: 201, at: 202)
  })
}

// ## Handovers that wait, or are refused

test "a handover waits for the old name's write, and passes on its position" {
  with_guest(() => {
    tell("other", "WRITE guest orders w")
    id = expect_job("main", "WRITE 0 w")
    tell("app", "HANDOVER guest ann orders")
    wait(2s)
    expect receive("app") == ""

    tell("main", "ANSWER {id} 202 done")
    expect receive("other") == "OK main 202 done" and receive("app") == "OK"
    expect_fallback("ann orders", needs: 202, at: 202)
  })
}

test "a handover waits for the new name's read, whose answer then can't settle the doubt" {
  with_guest(() => {
    tell("other", "READ ann orders q")
    id = expect_job("east", "READ 0 q")
    lose_write("guest orders")
    scenarios.close("east")
    expect id == expect_job("main", "READ 0 q")
    tell("app", "HANDOVER guest ann orders")
    wait(2s)
    expect receive("app") == ""

    tell("main", "ANSWER {id} 202 rows")
    expect receive("other") == "OK main 202 rows" and receive("app") == "OK"
    join("east", 202)
    expect_read("ann orders", "main", needs: 202, at: 202)
  })
}

test "a write that passes a waiting handover is handed over too, and the next one has to wait" {
  with_guest(() => {
    for connection in ["passing", "later"] { sign_in_app(connection) }
    (_, read_id) = begin_request("other", "READ", "baskets")
    tell("app", "HANDOVER guest ann baskets")
    tell("passing", "WRITE guest baskets w")
    write_id = expect_job("main", "WRITE 201 w")

    tell("east", "ANSWER {read_id} 150 rows")
    expect receive("other") == "OK east 150 rows"
    tell("later", "WRITE ann baskets w")
    expect receive("main") == "" and receive("app") == ""

    tell("main", "ANSWER {write_id} 202 done")
    expect receive("passing") == "OK main 202 done" and receive("app") == "OK"
    serve("main", "WRITE 202 w", 203)
    expect receive("later") == "OK main 203 rows"
  })
}

test "a handover that waits for a write holds up neither name's reads of its other tables" {
  with_guest(() => {
    for connection in ["writer", "sign-in"] { sign_in_app(connection) }
    tell("writer", "WRITE {each("guest", "ann")} orders w")
    id = expect_job("main", "WRITE 0 w")
    tell("sign-in", "HANDOVER guest ann orders,users")
    expect_read("ann users", "east", needs: 0, at: 150)
    expect_read("guest users", "east", needs: 0, at: 160)
    hand_over("guest ann baskets")

    tell("main", "ANSWER {id} 202 done")
    expect receive("sign-in") == "OK"
    expect_read("ann users", "east", needs: 160, at: 160)
  })
}

test "a handover isn't confirmed, and keeps its tables, until its marks are on disk" {
  with_guest(() => {
    tell("east", "AT 201")
    set_disk_fault(:slow(1s))
    tell("app", "HANDOVER guest ann baskets")
    tell("other", "READ ann baskets q")
    expect receive("app") == "" and receive("east") == ""

    wait(1s)
    expect receive("app") == "OK"
    serve("east", "READ 201 q", 201)
  })
}

test "a handover gets busy behind a write that has timed out, and changes nothing" {
  with_guest("--timeout=2s", () => {
    tell("other", "WRITE guest orders w")
    id = expect_job("main", "WRITE 0 w")
    wait(2s)
    expect receive("other") == "ERR unknown"
    hand_over("guest guest orders")

    tell("app", "HANDOVER guest ann baskets,orders")
    wait(2s)
    expect receive("app") == "ERR busy"
    tell("main", "ANSWER {id} 202 done")
    expect_read("ann baskets,orders", "east", needs: 0, at: 150)
  })
}

test "a handover has one timeout for both of its turns" {
  with_guest("--timeout=2s", () => {
    sign_in_app("writer")
    tell("writer", "WRITE ann orders w")
    _ = expect_job("main", "WRITE 0 w")
    tell("other", "READ guest orders q")
    id = expect_job("east", "READ 0 q")

    tell("app", "HANDOVER guest ann orders")
    wait(1500ms)
    tell("east", "ANSWER {id} 150 rows")
    expect receive("app") == ""
    wait(500ms)
    expect receive("app") == "ERR busy"
  })
}

test "a handover that can't be saved changes nothing, and one that needs no save still works" {
  with_guest(() => {
    hand_over("guest bo baskets")
    set_disk_fault(:full)
    expect ask("app", "HANDOVER guest ann baskets") == "ERR storage"
    for names in ["guest bo", "nobody ann"] { hand_over("{names} baskets") }

    set_disk_fault(:ok)
    expect_read("ann baskets", "east", needs: 0, at: 150)
  })
}

// test/run.py hands over to a known caller while the marks are full.
test "a handover gets full if the request that it waited for gave it a mark to add" {
  with_guest(() => {
    sign_in_app("writer")
    tell("other", "READ guest orders q")
    read_id = expect_job("east", "READ 0 q")
    tell("writer", "WRITE ann users w")
    _ = expect_job("main", "WRITE 0 w")
    tell("app", "HANDOVER guest ann orders,users")
    tell("east", "ANSWER {read_id} 150 rows")
    expect receive("other") == "OK east 150 rows"

    runtime.simulate_memory_shortage(true)
    scenarios.close("main")
    expect receive("app") == "ERR full"
    runtime.simulate_memory_shortage(false)
    expect_read("ann orders", "east", needs: 0, at: 150)
  })
}

// ## Failures

fn hang_up_everyone() {
  for connection in ["admin", "app", "other", "main", "east"] { scenarios.close(connection) }

  wait(10ms)
}

test "marks, doubts and pauses all survive a power failure" {
  with_cluster(() => {
    expect_write("ann orders", needs: 0, at: 101)
    expect_read("bo orders", "east", needs: 0, at: 80)
    expect ask("admin", "PAUSE west") == "OK paused"
    tell("app", "WRITE cy orders w")
    _ = expect_job("main", "WRITE 0 w")

    power_loss()
    start([])
    hang_up_everyone()
    connect_cluster()
    join("west", 200)

    expect_fallback("ann orders", needs: 101, at: 102)
    expect_read("ann users", "east", needs: 0, at: 80)
    expect_read("bo orders", "east", needs: 80, at: 80)
    expect_read("cy orders", "main", needs: 0, at: 102)
  })
}

test "an answer to a job from before a restart isn't given to another caller" {
  with_cluster(() => {
    tell("app", "READ ann orders q")
    old_id = expect_job("east", "READ 0 q")
    kill()
    start([])
    hang_up_everyone()
    connect_cluster()

    tell("app", "READ bo orders q")
    _ = expect_job("east", "READ 0 q")
    expect ask("east", "ANSWER {old_id} 80 for ann") == "ERR bad"
    serve("main", "READ 0 q", 100)
    expect receive("app") == "OK main 100 rows"
  })
}

test "on a full disk, nothing is written or shown that can't be remembered" {
  with_cluster(() => {
    expect_read("ann orders", "east", needs: 0, at: 80)
    set_disk_fault(:full)
    expect ask("app", "WRITE ann users w") == "ERR storage"
    expect receive("main") == ""

    expect_read("ann orders", "east", needs: 80, at: 80)
    tell("app", "READ ann orders q")
    serve("east", "READ 80 q", 81)
    expect receive("app") == "ERR storage"

    set_disk_fault(:ok)
    expect_write("ann users", needs: 0, at: 101)
  })
}

test "a write is confirmed even if its position can't be saved, and stays in doubt" {
  with_cluster(() => {
    tell("app", "WRITE ann orders w")
    id = expect_job("main", "WRITE 0 w")
    set_disk_fault(:full)
    tell("main", "ANSWER {id} 101 done")
    expect receive("app") == "OK main 101 done"

    set_disk_fault(:ok)
    expect_read("ann orders", "main", needs: 0, at: 101)
  })
}

test "a write that's still being saved when the main worker dials in again is sent to it once" {
  with_cluster(() => {
    set_disk_fault(:slow(1s))
    tell("app", "WRITE ann orders w")
    scenarios.close("main")
    wait(10ms)
    join("main", 100)

    expect serve_any("main", 101)
    wait(2s)
    expect receive("app") == "OK main 101 rows" and receive("main") == ""
  })
}

test "a write that's still being saved when the main worker leaves is refused, and never sent" {
  with_cluster(() => {
    set_disk_fault(:slow(1s))
    tell("app", "WRITE ann orders w")
    scenarios.close("main")
    wait(2s)
    expect receive("app") == "ERR unavailable"

    set_disk_fault(:ok)
    join("main", 100)
    expect receive("main") == ""
  })
}

test "a result that's too large fails only its own request" {
  with_cluster(() => {
    (verb, refusal) = each(("READ", "ERR too_large"), ("WRITE", "ERR unknown"))
    (worker, id) = begin_request("app", verb, "orders")
    _ = write_bytes(worker, "ANSWER {id} 80 {"x".repeat(1 << 20)}\n", 1s)
    expect receive("app") == refusal

    // The write has happened, so no copy is trusted to have it.
    expect_read("ann orders", worker, needs: 0, at: 101)
  })
}

test "when memory is short, a large result fails only its own request" {
  with_cluster(() => {
    (verb, refusal) = each(("READ", "ERR try_later"), ("WRITE", "ERR unknown"))
    (worker, id) = begin_request("app", verb, "orders")
    runtime.simulate_memory_shortage(true)
    _ = write_bytes(worker, "ANSWER {id} 80 {"x".repeat(64 << 10)}\n", 1s)
    expect receive("app") == refusal
    expect ask("app", "READ bo orders q") == "ERR full"

    runtime.simulate_memory_shortage(false)
    expect_read("ann orders", worker, needs: 0, at: 101)
  })
}

test "a relay that's short of memory from the start exits, and loses nothing" {
  with_cluster(() => {
    expect_read("ann orders", "east", needs: 0, at: 80)
    kill()
    runtime.simulate_memory_shortage(true)
    ended = scenarios.run_command("--listen=127.0.0.1:8090")
    expect ended.exit_code == 2 and ended.stdout == "" and ended.stderr.contains("STET_MEMORY")

    runtime.simulate_memory_shortage(false)
    start([])
    hang_up_everyone()
    connect_cluster()
    expect_read("ann orders", "east", needs: 80, at: 80)
  })
}

test "a malformed line ends an app's or an administrator's connection" {
  with_cluster(() => {
    (connection, line) = each(("app", "READ ann orders"), ("app", "PAUSE east"), ("admin", "PAUSE"))
    reply = write_bytes(connection, "{line}\n", 1s)
    expect reply.bytes() == "ERR bad\n" and reply.is_closed()
  })
}

// Answers a worker's next job if one comes, and returns whether it did.
fn serve_any(worker: Str, position: Int) -> Bool {
  job = write_bytes(worker, "", 2s).bytes().utf8_lossy()
  id = job.words().get(1) else return false
  _ = write_bytes(worker, "ANSWER {id} {position} rows\n", 1ms)
  true
}

// This runs many times, with a crash, a power loss or a bad disk at each step in turn.
test "whatever fails, what was written, seen or paused isn't forgotten" {
  with_cluster(() => {
    (was_written, read_reply, pause_reply) = simulate(() => {
      (_, was_served) =
        tasks.all(() => ask("app", "WRITE ann orders w"), () => serve_any("main", 101))
      (reply, _) = tasks.all(() => ask("other", "READ bo orders q"), () => serve_any("east", 90))
      (was_served, reply, ask("admin", "PAUSE west"))
    })

    hang_up_everyone()
    wait(10s)  // A write that's still waiting for a slow disk would go to the next main worker.
    connect_cluster()
    if pause_reply == "OK paused" { expect status()[3] == "west paused" }

    // East is back at 80, so these have to reach the main worker.
    for (caller, is_ahead) in [("ann", was_written), ("bo", read_reply == "OK east 90 rows")] {
      if not is_ahead { continue }
      tell("app", "READ {caller} orders q")
      expect serve_any("main", 101)
      expect receive("app") == "OK main 101 rows"
    }
  })
}

test "whatever fails, a handover that was confirmed isn't forgotten" {
  with_guest(() => {
    reply = simulate(() => ask("app", "HANDOVER guest ann baskets"))
    hang_up_everyone()
    wait(10s)
    connect_shop(main_at: 201)

    // One that wasn't confirmed can be sent again.
    if reply != "OK" { hand_over("guest ann baskets") }
    expect_fallback("ann baskets", needs: 201, at: 201)
  })
}

test "a shutdown lets a write finish, and refuses new requests" {
  with_cluster(() => {
    since = checkpoint()
    tell("app", "WRITE ann orders w")
    id = expect_job("main", "WRITE 0 w")
    _ = tasks.all(send_sigterm, () => {
      wait(500ms)
      expect ask("other", "READ bo orders q") == "ERR try_later"
      expect ask("other", "HANDOVER bo cy orders") == "ERR try_later"
      tell("main", "ANSWER {id} 101 done")
      expect receive("app") == "OK main 101 done"
    })

    expect since.exit_codes() == [0]
  })
}

test "a shutdown tells a caller that their unanswered write may have happened" {
  with_cluster(() => {
    tell("app", "WRITE ann orders w")
    _ = expect_job("main", "WRITE 0 w")
    send_sigterm()
    expect receive("app") == "ERR unknown"
  })
}

test "a shutdown doesn't wait for ever for a read that's being saved" {
  with_cluster(() => {
    (_, id) = begin_request("app", "READ", "orders")
    set_disk_fault(:slow(1h))
    tell("east", "ANSWER {id} 90 rows")
    began = Clock.monotonic()
    send_sigterm()
    expect Clock.monotonic() - began < 10s
    expect receive("app") == "ERR storage"
  })
}

// ## The relay against a model

type Person = ann | bo
type Replica = east | west

table Tables | names: Str {
  orders     | "orders"
  users      | "users"
  both       | "orders,users"
}

fn Tables.overlaps(self, other: Tables) -> Bool { self == other or self is :both or other is :both }

table Length | positions: Int {
  nothing    | 0
  short      | 1
  medium     | 12
  long       | 30
}

type Offset = Int where -2 <= it <= 1

// A report is the main worker's unless it names a copy, and ends so far from the end of the log.
// A query that fails is answered from so far behind its worker, or else from as early as it can be.
type Action =
  | quiet(Replica?, Tables, Length, Offset)
  | write(Person, Tables)
  | lose_write(Person, Tables)
  | fail_write(Person, Tables, Length?)
  | read(Person, Tables)
  | fail_read(Person, Tables, Length?)
  | hand_over(from: Person, to: Person, tables: Tables)
  | catch_up(Replica)
  | pause(Replica)
  | resume(Replica)
  | restart

type Actions = List<Action> where it.size <= 20

// The spec's words, with every answer kept in a list.
data Model {
  log: Int = 100,
  positions: [Int; 2] = [80, 90],
  paused: [Bool; 2] = [false, false],
  answers: List<(Person, Tables, Int)> = [],
  doubts: List<(Person, Text)> = [],
  lost_writes: List<(Person, Tables, Int)> = [],  // These really happened, at those positions.
  changes: List<(Tables, Int)> = [],
  stretches: Map<Text, List<Int>> = Map(),  // every position in each
}

fn Model.latest(self, person: Person, tables: Tables) -> Int {
  @answers.filter(((who, seen, _)) => who == person and seen.overlaps(tables)).map(it => it.2).max()
    else 0
}

fn Tables.each_alone(self) -> List<Tables> {
  [Tables.orders, Tables.users].filter(it => @overlaps(it))
}

fn Model.need(self, person: Person, tables: Tables) -> Int {
  needs = tables.each_alone().map(one => {
    mark = @latest(person, one)
    stretch = @stretches.get(one.names) else return mark
    if @doubts.has((person, "{one.names}")) or not stretch.has(mark) { return mark }
    stretch.min() else panic("it has the mark")
  })

  needs.max() else panic("there's a table")
}

// Where these tables last changed, at or before a position.
fn Model.last_change(self, tables: Tables, position: Int) -> Int {
  @changes
      .filter(((changed, at)) => changed.overlaps(tables) and at <= position)
      .map(it => it.1)
      .max()
    else 0
}

// Sends a report, which is true as far as its sender has got.
fn Model.send_quiet(edit self, sender: Replica?, tables: Tables, length: Length, to: Int) {
  reached = if sender is some(replica) { @positions[Int(replica)] } else { @log }
  from = max(to - length.positions, @last_change(tables, min(to, reached)))
  tell(sender?.name else "main", "QUIET {from} {to} {tables.names}")

  counted = List.filled_by(to - from + 1, step => from + step).filter(it => it <= reached)
  if counted.size <= 1 { return }
  for name in tables.names.split(',') {
    edit kept = @stretches.get_or_insert(name, [])
    if counted.any(it => kept.has(it)) {
      kept.extend(counted)
    } else if kept.all(it => it < from) {
      kept = counted
    }
  }
}

fn Model.readers(self, person: Person, tables: Tables) -> List<(Text, Int)> {
  is_in_doubt = tables.names.split(',').any(name => @doubts.has((person, "{name}")))
  fresh = Replica.all.filter(it => {
    not is_in_doubt and not @paused[Int(it)] and @positions[Int(it)] >= @need(person, tables)
  })

  if fresh.is_empty() {
    [("main", @log)]
  } else {
    fresh.map(it => ("{it.name}", @positions[Int(it)]))
  }
}

fn Model.note_answer(edit self, person: Person, tables: Tables, worker: Str, position: Int) {
  @answers.push((person, tables, position))
  if worker != "main" or position < @log { return }
  @doubts.retain(((who, name)) => who != person or not tables.names.contains(name))
}

// The new name inherits the old one's answers and doubts, and keeps its own.
fn Model.note_handover(edit self, from: Person, to: Person, tables: Tables) {
  for one in tables.each_alone() {
    answers = @answers.filter(((who, seen, _)) => who == from and seen.overlaps(one))
    for (_, _, position) in answers { @answers.push((to, one, position)) }
    if @doubts.has((from, "{one.names}")) { @doubts.push((to, one.names)) }
    writes = @lost_writes.filter(((who, written, _)) => who == from and written.overlaps(one))
    for (_, _, position) in writes { @lost_writes.push((to, one, position)) }
  }
}

fn Model.connect(self) {
  sign_in_admin()
  sign_in_app("app")
  join("main", @log)
  for replica in Replica.all { join(replica.name, @positions[Int(replica)]) }
}

fn Model.check_read(edit self, person: Person, tables: Tables, behind: Length?) {
  readers = @readers(person, tables)
  tell("app", "READ {person.name} {tables.names} q")
  if readers[0].0 == "main" { wait(1s) }

  jobs = readers.map(((worker, _)) => receive(worker))
  expect jobs.count(job => job != "") == 1
  index = jobs.find_where(job => job != "") else panic("there's one")
  (worker, position) = readers[index]
  id = jobs[index].words().get(1) else "none"
  expect jobs[index] == "READ {id} {@need(person, tables)} q"

  answered_at = max(position - (behind?.positions else position), @need(person, tables))
  tell(worker, "ANSWER {id} {answered_at} rows")
  expect receive("app") == "OK {worker} {answered_at} rows"

  // Whatever the stretches were, it has every change that the caller has written or seen.
  for one in tables.each_alone() { expect position >= @last_change(one, @latest(person, one)) }
  for (who, written, at) in @lost_writes {
    if who == person and written.overlaps(tables) { expect position >= at }
  }

  @note_answer(person, tables, worker, answered_at)
}

fn Model.check(edit self, action: Action) {
  match action {
    :read(person, tables) => @check_read(person, tables, behind: Length.nothing)
    :fail_read(person, tables, behind) => @check_read(person, tables, behind)
    :write(person, tables) => {
      @log += 1
      @changes.push((tables, @log))
      expect_write("{person.name} {tables.names}", needs: @latest(person, tables), at: @log)
      @note_answer(person, tables, "main", @log)
    }
    :lose_write(person, tables) => {
      @log += 1
      @changes.push((tables, @log))
      tell("app", "WRITE {person.name} {tables.names} w")
      _ = expect_job("main", "WRITE {@latest(person, tables)} w")
      scenarios.close("main")
      expect receive("app") == "ERR unknown"
      join("main", @log)
      for name in tables.names.split(',') { @doubts.push((person, name)) }
      @lost_writes.push((person, tables, @log))
    }
    :fail_write(person, tables, behind) => {
      at = @log - (behind?.positions else @log)
      expect_write("{person.name} {tables.names}", needs: @latest(person, tables), at: at)
      @note_answer(person, tables, "main", at)
    }
    :hand_over(from, to, tables) => {
      hand_over("{from.name} {to.name} {tables.names}")
      @note_handover(from, to, tables)
    }
    :quiet(sender, tables, length, offset) => @send_quiet(sender, tables, length, @log + offset)
    :catch_up(replica) => @positions[Int(replica)] = @log
    :pause(replica) => {
      expect ask("admin", "PAUSE {replica.name}") == "OK paused"
      @paused[Int(replica)] = true
    }
    :resume(replica) => {
      expect ask("admin", "RESUME {replica.name}") == "OK serving"
      @paused[Int(replica)] = false
    }
    :restart => {
      power_loss()
      start([])
      for connection in ["admin", "app", "main", "east", "west"] { scenarios.close(connection) }
      @stretches.clear()
      @connect()
    }
  }

  // This also checks that no worker has been sent anything else.
  tell("main", "AT {@log}")
  for replica in Replica.all { tell(replica.name, "AT {@positions[Int(replica)]}") }
}

test "every read goes where a plain list of past answers says it may" (actions: Actions) {
  check_against_model(actions)
}

// Ann has seen `users`, which has never changed, further on than any copy. So most reports matter.
test "a read goes where that list says it may, when its caller starts ahead of the copies" (
  actions: Actions,
) {
  writes: List<Action> = [:write(:ann, :orders), :catch_up(:west), :write(:bo, :orders)]
  check_against_model(writes + [Action.write(:ann, :orders), :read(:ann, :both)] + actions)
}

test "no read misses a write whose outcome is unknown, whatever is answered afterward" (
  actions: Actions,
) {
  writes: List<Action> = [:lose_write(:ann, :orders), :lose_write(:bo, :both)]
  check_against_model(writes + actions)
}

fn check_against_model(actions: [Action]) {
  with_relay(() => {
    var model = Model {}
    model.connect()
    for action in actions { model.check(action) }
    for person in Person.all {
      for tables in Tables.all { model.check(:read(person, tables)) }
    }
  })
}

// ## Previews against a model

type Level = Int where 0 <= it <= 2  // how far past 100 a position is
type Seconds = Int where 0 <= it <= 4

// One of these happens each second.
type Event =
  | read(needs: Level, held_for: Seconds)  // It waits that long for its caller's write.
  | report(Replica, Level)                 // A copy that's offline dials in.
  | answer(Replica, Level)
  | leave(Replica)
  | pause_or_resume(Replica)

type Events = List<Event> where it.size <= 12

data Copies { levels: [Level?; 2] = [0, 0], paused: [Bool; 2] = [false, false] }

fn Copies.fresh(self, needs: Level) -> List<Replica> {
  Replica.all.filter(it => @levels[Int(it)] is some(level) and level >= needs)
}

fn Copies.serving(self) -> List<Replica> { @fresh(0).filter(it => not @paused[Int(it)]) }

data PastRead { arrived: Size, has_turn: Size, needs: Level, write_id: Text }

// The ticket's words, with every read, and how the copies stood in every second. The wait is 2.5 s.
data Diary { seconds: List<Copies> = [], reads: List<PastRead> = [] }

// Returns none if the read hasn't been routed yet.
fn Diary.copies_when_routed(self, read: PastRead) -> Copies? {
  for second in read.has_turn..@seconds.size {
    copies = @seconds[second]
    can_go = copies.serving().any(it => copies.fresh(read.needs).has(it))
    if can_go or copies.serving().is_empty() or second >= read.arrived + 2 { return copies }
  }

  none
}

// For each read that has been routed, the copies that would share it.
fn Diary.takers(self, serving: [Replica]) -> List<List<Replica>> {
  @reads.filter_map(read => {
    at_once = (try @copies_when_routed(read)).fresh(read.needs).filter(it => serving.has(it))
    in_time = serving.filter(it => {
      @seconds[read.arrived..].first_items(3).any(copies => copies.fresh(read.needs).has(it))
    })

    if at_once.is_empty() { in_time } else { at_once }
  })
}

// Sends a line, and returns the ids of the jobs of one kind that the worker has been sent.
fn send_and_take_jobs(worker: Str, line: Str, verb: Str) -> List<Text> {
  jobs = write_bytes(worker, line, 10ms).bytes().utf8_lossy()
  jobs.lines().filter_map(job => "{(try job.strip_prefix("{verb} ")).cut(' ').0}")
}

fn Diary.play(edit self, edit owed: [List<Text>; 2], event: Event) {
  now = @seconds.size
  var copies = @seconds.last() else Copies {}
  match event {
    :read(needs, held_for) => {
      tell("writer-{now}", "WRITE user-{now} orders w")
      write_id = send_and_take_jobs("main", "", "WRITE")[0]
      tell("reader-{now}", "READ user-{now} orders q")
      @reads.push(PastRead { arrived: now, has_turn: now + held_for, needs, write_id })
    }
    :report(replica, level) => {
      is_offline = copies.levels[Int(replica)] is none
      verb = if is_offline { "WORKER {replica.name}-token-0123456789" } else { "AT" }
      owed[Int(replica)] += send_and_take_jobs(replica.name, "{verb} {100 + level}\n", "READ")
      copies.levels[Int(replica)] = level
    }
    :answer(replica, level) => if copies.levels[Int(replica)] is some(before) {
      owed[Int(replica)] += send_and_take_jobs(replica.name, "", "READ")
      if owed[Int(replica)].pop() is some(id) {
        line = "ANSWER {id} {100 + level} rows\n"
        owed[Int(replica)] += send_and_take_jobs(replica.name, line, "READ")
        copies.levels[Int(replica)] = max(before, level)
      }
    }
    :leave(replica) => if copies.levels[Int(replica)].take() is not none {
      scenarios.close(replica.name)
      owed[Int(replica)] = []
    }
    :pause_or_resume(replica) => {
      verb = if copies.paused[Int(replica)] { "RESUME" } else { "PAUSE" }
      expect ask("admin", "{verb} {replica.name}").starts_with("OK ")
      copies.paused[Int(replica)] = not copies.paused[Int(replica)]
    }
  }

  wait(1ms)
  for read in @reads.filter(read => read.has_turn == now) {
    _ = write_bytes("main", "ANSWER {read.write_id} {100 + read.needs} done\n", 1ms)
  }

  @seconds.push(copies)
}

// Checks each worker's `before` or `after`. A read that several copies could take may go to any.
fn Diary.check_shares(self, lines: [Text], side: Str, serving: [Replica]) {
  takers = @takers(serving)
  shares = lines[2..].filter_map(line => (try line.cut_text("{side}=").1).cut(' ').0.to_int())
  expect lines[1].starts_with("reads={takers.size} ") and shares.sum() == takers.size
  expect shares[0] == takers.count(it => it.is_empty())
  for replica in Replica.all {
    share = shares[1 + Int(replica)]
    expect takers.count(it => it == [replica]) <= share <= takers.count(it => it.has(replica))
  }
}

test "a preview gives each read to the copies that a diary says could have had it" (
  events: Events,
) {
  with_copies(["east", "west"], "--wait=2500ms", () => {
    for second, event in events {
      if event is :read(_, _) {
        for role in ["writer", "reader"] { sign_in_app("{role}-{second}") }
      }
    }

    var diary = Diary {}, owed = [List<Text>(), List<Text>()]
    for event in events {
      began = Clock.monotonic()
      diary.play(edit owed, event)
      wait(began + 750ms - Clock.monotonic())

      plan = Replica.all[diary.seconds.size % 2]
      lines = preview(plan.name)
      serving = diary.seconds[diary.seconds.size - 1].serving()
      diary.check_shares(lines, "before", serving)
      diary.check_shares(lines, "after", serving.filter(it => it != plan))
      wait(began + 1s - Clock.monotonic())
    }
  })
}

// ## Draining, as the apps see it

// One of these happens each second. A number picks among the answers that east owes.
type DrainStep = read | answer(u8) | pause_or_resume | dial_in_again | nothing
type DrainSteps = List<DrainStep> where it.size <= 12

test "a paused copy is draining just while an app is waiting for it" (steps: DrainSteps) {
  with_copies(["east"], "--timeout=2500ms", () => {
    for second, step in steps {
      if step is :read { sign_in_app("reader-{second}") }
    }

    var is_paused = false, owed = List<Text>(), waiting_apps = List<Text>()
    for second, step in steps {
      began = Clock.monotonic()
      match step {
        :read => {
          tell("reader-{second}", "READ user-{second} orders q")
          jobs = send_and_take_jobs("east", "", "READ")
          expect jobs.size == if is_paused { 0 } else { 1 }
          owed += jobs
          if not is_paused { waiting_apps.push("reader-{second}") }
        }
        :answer(pick) => if not owed.is_empty() {
          tell("east", "ANSWER {owed.remove(pick % owed.size)} 100 rows")
        }
        :pause_or_resume => {
          is_paused = not is_paused
          expect ask("admin", if is_paused { "PAUSE east" } else { "RESUME east" })
            .starts_with("OK ")
        }
        :dial_in_again => {
          scenarios.close("east")
          wait(10ms)
          join("east", 100)
          owed = []
          waiting_apps = []  // They wait for the main worker now.
        }
        :nothing => {}
      }

      wait(began + 550ms - Clock.monotonic())
      waiting_apps = waiting_apps.filter(app => receive(app) == "")
      when_paused = if waiting_apps.is_empty() { "paused" } else { "draining" }
      condition = if is_paused { when_paused } else { "serving" }
      expect status()[2] == "east {condition} position=100 lag=0 load={owed.size}"
      if is_paused { expect ask("admin", "PAUSE east") == "OK {condition}" }
      wait(began + 1s - Clock.monotonic())
    }
  })
}

// ## Many requests at once

// Plays a worker until `finish`. The log grows by one each millisecond, and the worker is `lag`
// behind. It takes `delay` to answer, from the point where it was when the job came. Only the main
// worker can report quiet tables, since it alone is sent the writes.
fn play_worker(
  name: Str,
  lag: Duration,
  delay: Duration,
  begin: MonotonicTime,
  finish: MonotonicTime,
  reports_quiet: Bool = false,
) {
  var output = "", changed_at = Map.of(["orders", "users"], it => ("{it}", 0))
  while Clock.monotonic() < finish {
    jobs = write_bytes_until(name, output, 50ms, reply => reply.bytes().ends_with("\n"))
    position = 1_000 + (Clock.monotonic() - begin - lag).ms()
    output = "AT {position}\n"
    for job in jobs.bytes().utf8_lossy().lines() {
      [verb, id, _, query] = job.words().list() else panic("not a job")
      output.add("ANSWER {id} {position} {query}\n")
      if verb == "WRITE" {
        for written in query.cut('-').0.split(',') { changed_at[written] = position }
      }
    }

    if reports_quiet {
      for quiet, since in changed_at { output.add("QUIET {since} {position} {quiet}\n") }
    }

    wait(delay)
  }
}

data Observation { at: MonotonicTime, is_write: Bool, tables: Tables, worker: Text, position: Int }

// Sends one of ann's requests after another on a connection.
fn play_app(index: Int) -> List<Observation> {
  List.filled_by(4, step => {
    verb = if (index + step) % 4 == 0 { "WRITE" } else { "READ" }
    tables = Tables.all[(index + step) % 3]
    query = "{tables.names}-{index}-{step}"
    line = "{verb} ann {tables.names} {query}\n"
    reply = write_bytes_until("app-{index}", line, 10s, it => it.bytes().ends_with("\n"))

    text = reply.bytes().utf8_lossy()
    ["OK", worker, position, body] = text.words().list() else panic("refused: {text}")
    expect body == query and (verb == "READ" or worker == "main")
    Observation {
      at: Clock.monotonic(),
      is_write: verb == "WRITE",
      tables,
      worker,
      position: position.to_int() else panic("no position"),
    }
  })
}

// With `only: []` there are no faults, and just the order of the relay's tasks changes.
fn play_everyone(reports_quiet: Bool) -> List<Observation> {
  for name in ["main", "east", "west"] { join(name, 0) }
  for index in 0..4 { sign_in_app("app-{index}") }
  begin = Clock.monotonic()
  finish = begin + 6s
  (seen, _, _, _) = simulate(
    only: [],
    () => tasks.all(
      () => tasks.map_index(4, play_app).flat_map(it => it),
      () => play_worker("main", 0s, 20ms, begin, finish, reports_quiet),
      () => play_worker("east", 400ms, 250ms, begin, finish),
      () => play_worker("west", 100ms, 60ms, begin, finish),
    ),
  )

  expect seen.any(it => it.worker != "main")
  seen
}

test "a caller with several connections never sees a table go back" {
  set_time_limit(120s)
  with_relay(() => {
    seen = play_everyone(reports_quiet: false)
    for earlier in seen {
      for later in seen.filter(it => it.at > earlier.at and it.tables.overlaps(earlier.tables)) {
        expect later.position >= earlier.position
      }
    }
  })
}

test "a caller with several connections never sees a change undone, while reports come in" {
  set_time_limit(120s)
  with_relay(() => {
    seen = play_everyone(reports_quiet: true)
    for one in Tables.both.each_alone() {
      answers = seen.filter(it => it.tables.overlaps(one))
      for change in answers.filter(it => it.is_write) {
        for earlier in answers.filter(it => it.position >= change.position) {
          expect answers.all(later => later.at <= earlier.at or later.position >= change.position)
        }
      }
    }
  })
}

test "a read that races a write and a pause is served in one order or another" {
  with_cluster(() => {
    _ = simulate(
      only: [],
      () => tasks.all(
        () => tell("app", "READ ann orders q"),
        () => tell("other", "WRITE ann orders w"),
        () => ask("admin", "PAUSE east"),
      ),
    )

    // Only one of the two has been sent, and the pause knows whether east has it.
    if status()[2].starts_with("east draining") {
      expect receive("main") == ""
      serve("east", "READ 0 q", 80)
      serve("main", "WRITE 80 w", 101)
      expect receive("app") == "OK east 80 rows"
    } else {
      for position in [101, 102] { expect serve_any("main", position) }
      expect [receive("app"), receive("other")].sorted() == ["OK main 101 rows", "OK main 102 rows"]
    }

    expect receive("east") == ""
  })
}

test "a read that races a report and a write never misses the write" {
  with_lagging_copy(() => {
    sign_in_app("other")
    join("west", 200)
    expect ask("admin", "PAUSE west") == "OK paused"
    _ = simulate(
      only: [],
      () => tasks.all(
        () => tell("other", "WRITE ann products w"),
        () => tell("app", "READ ann products q"),
        () => tell("west", "QUIET 100 200 products"),
      ),
    )

    if status()[2].ends_with("load=1") {
      expect receive("main") == ""
      serve("east", "READ 100 q", 150)
      serve("main", "WRITE 200 w", 201)
      expect receive("app") == "OK east 150 rows"
    } else {
      serve("main", "WRITE 200 w", 201)
      wait(1s)
      serve("main", "READ 201 q", 201)
      expect receive("app") == "OK main 201 rows"
    }

    expect receive("other") == "OK main 201 rows" and receive("east") == ""
  })
}

test "handovers that race in a circle all finish, and pass on at least what each name had" {
  with_guest(() => {
    sign_in_app("third")
    expect_write("ann orders", needs: 0, at: 202)
    expect_write("bo users", needs: 0, at: 203)
    (first, second, third) = simulate(
      only: [],
      () => tasks.all(
        () => ask("app", "HANDOVER guest ann baskets,orders,users"),
        () => ask("other", "HANDOVER ann bo users,orders,baskets"),
        () => ask("third", "HANDOVER bo guest orders,users,baskets"),
      ),
    )

    expect [first, second, third].all(reply => reply == "OK")
    expect_fallback("ann baskets", needs: 201, at: 203)
    expect_fallback("bo orders", needs: 202, at: 203)
    expect_fallback("guest users", needs: 203, at: 203)
  })
}

test "a handover that races both names' requests is confirmed before them both, or after" {
  with_guest(() => {
    for connection in ["writer", "reader"] { sign_in_app(connection) }
    _ = simulate(
      only: [],
      () => tasks.all(
        () => tell("other", "HANDOVER guest ann baskets"),
        () => tell("writer", "WRITE guest baskets w"),
        () => tell("reader", "READ ann baskets q"),
      ),
    )

    if receive("other") == "OK" {
      serve("main", "WRITE 201 w", 202)
      wait(1s)
      serve("main", "READ 201 q", 202)
      expect receive("reader") == "OK main 202 rows" and receive("east") == ""
    } else {
      serve("east", "READ 0 q", 150)
      expect receive("reader") == "OK east 150 rows" and receive("other") == ""
      serve("main", "WRITE 201 w", 202)
      expect receive("other") == "OK"
      expect_fallback("ann baskets", needs: 202, at: 202)
    }
  })
}
