// These tests run the real main on a simulated network, disk and clock.
import server/scenarios { power_loss, start, stored_rows, write_bytes }

with scenarios

fn with_relay(scene: fn()) {
  scenarios.run(
    main,
    settings: [
      "--listen", "127.0.0.1:8090", "ADMIN_TOKENS=dba:admin-token-0123456789",
      "WORKER_TOKENS=main:main-token-0123456789,east:east-token-0123456789,west:west-token-0123456789",
    ],
    scene,
  )
}

// Sends a line on the named connection, which stays open, and returns the reply.
fn ask(connection: Str, line: Str) -> Text {
  write_bytes(connection, "{line}\n", 1s).bytes().utf8_lossy().trim_end()
}

fn sign_in_admin() { expect ask("admin", "ADMIN admin-token-0123456789") == "OK" }

test "nothing runs without the right token" {
  with_relay(() => {
    (greeting, refusal) = each(
      ("ADMIN wrong", "ERR denied\n"),
      ("ADMIN east-token-0123456789", "ERR denied\n"),
      ("PAUSE east", "ERR bad\n"),
    )
    reply = write_bytes("stranger", "{greeting}\nPAUSE east\n", 1s)
    expect reply.bytes() == refusal and reply.is_closed()
    expect stored_rows("pauses").is_empty()
  })
}

test "only a copy that has a token can be paused" {
  with_relay(() => {
    sign_in_admin()
    expect ask("admin", "PAUSE main") == "ERR no_such_copy"
    expect ask("admin", "PAUSE north") == "ERR no_such_copy"
    expect ask("admin", "RESUME north") == "ERR no_such_copy"
  })
}

test "a pause is saved until the copy is resumed" {
  with_relay(() => {
    sign_in_admin()
    for _ in 0..2 { expect ask("admin", "PAUSE east") == "OK" }
    power_loss()
    start([])
    expect stored_rows("pauses").size == 1

    scenarios.close("admin")
    sign_in_admin()
    expect ask("admin", "RESUME east") == "OK"
    expect stored_rows("pauses").is_empty()
  })
}
