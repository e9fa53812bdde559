// These tests run the real main on a simulated network, disk and clock.
import server/scenarios { power_loss, start, stored_rows, wait, write_bytes }

with scenarios

fn with_relay(scene: fn()) {
  scenarios.run(
    main,
    settings: [
      "--listen", "127.0.0.1:8090", "ADMIN_TOKENS=dba:admin-token-0123456789",
      "WORKER_TOKENS=main:main-token-0123456789,east:east-token-0123456789,west:west-token-0123456789",
    ],
    scene,
  )
}

// Sends a line on the named connection, which stays open, and returns the reply.
fn ask(connection: Str, line: Str) -> Text {
  write_bytes(connection, "{line}\n", 1s).bytes().utf8_lossy().trim_end()
}

fn sign_in_admin() { expect ask("admin", "ADMIN admin-token-0123456789") == "OK" }

// A worker's connection has the worker's name.
fn join(name: Str, position: Int) {
  expect ask(name, "WORKER {name}-token-0123456789 {position}") == "OK"
}

// Sends a line without waiting for a reply.
fn tell(connection: Str, line: Str) {
  expect write_bytes(connection, "{line}\n", 1ms).bytes() == ""
}

fn status() -> List<Text> { ask("admin", "STATUS").lines().map(line => "{line}") }

// ## Signing in and pausing

test "nothing runs without the right token" {
  with_relay(() => {
    (greeting, refusal) = each(
      ("ADMIN wrong", "ERR denied\n"),
      ("ADMIN east-token-0123456789", "ERR denied\n"),
      ("WORKER admin-token-0123456789 5", "ERR denied\n"),
      ("PAUSE east", "ERR bad\n"),
    )
    reply = write_bytes("stranger", "{greeting}\nPAUSE east\n", 1s)
    expect reply.bytes() == refusal and reply.is_closed()
    expect stored_rows("pauses").is_empty()
  })
}

test "only a copy that has a token can be paused" {
  with_relay(() => {
    sign_in_admin()
    expect ask("admin", "PAUSE main") == "ERR no_such_copy"
    expect ask("admin", "PAUSE north") == "ERR no_such_copy"
    expect ask("admin", "RESUME north") == "ERR no_such_copy"
  })
}

test "a pause is saved until the copy is resumed" {
  with_relay(() => {
    sign_in_admin()
    for _ in 0..2 { expect ask("admin", "PAUSE east") == "OK" }
    power_loss()
    start([])
    expect stored_rows("pauses").size == 1

    scenarios.close("admin")
    sign_in_admin()
    expect ask("admin", "RESUME east") == "OK"
    expect stored_rows("pauses").is_empty()
  })
}

// ## Workers

test "the status shows how far each worker has got" {
  with_relay(() => {
    sign_in_admin()
    join("main", 100)
    join("east", 80)
    tell("east", "AT 95")
    expect status() == [
      "OK 3",
      "main serving position=100 lag=0",
      "east serving position=95 lag=5",
      "west offline",
    ]

    for name in ["east", "west"] { expect ask("admin", "PAUSE {name}") == "OK" }
    expect status()[2..] == ["east paused position=95 lag=5", "west paused"]
  })
}

test "a worker has one connection at a time" {
  with_relay(() => {
    join("main", 100)
    expect ask("second", "WORKER main-token-0123456789 100") == "ERR taken"
    scenarios.close("main")
    wait(10ms)
    join("main", 100)
  })
}

test "a worker that falls silent or sends nonsense is dropped" {
  with_relay(() => {
    sign_in_admin()
    for name in ["main", "east", "west"] { join(name, 100) }
    expect ask("west", each("AT -1", "AT 18446744073709551616", "AT", "STATUS")) == "ERR bad"
    wait(6s)
    tell("main", "AT 100")
    wait(6s)
    expect status()[1..] == ["main serving position=100 lag=0", "east offline", "west offline"]
  })
}
