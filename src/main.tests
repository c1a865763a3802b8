// These tests run the real main on a simulated network, disk and clock.
import server/scenarios { checkpoint, power_loss, send_sigterm, set_disk_fault, start, write_bytes }

with scenarios

fn with_server(scenario: fn()) {
  scenarios.run(main, settings: ["--listen", "127.0.0.1:8090"], scenario)
}

// Sends a request on the named connection, which stays open. Returns the reply, which is empty if
// there wasn't one.
fn send(connection: Str, request: Str) -> Text {
  write_bytes(connection, "{request}\n", 10s).bytes().utf8_lossy().trim_end()
}

// Expects the server to answer this and hang up.
fn expect_goodbye(connection: Str, request: Str, goodbye: Str) {
  reply = write_bytes(connection, "{request}\n", 10s)
  expect reply.bytes().utf8_lossy().trim_end() == goodbye
  expect reply.is_closed()
}

test "a screen's latest allowance survives a power failure" {
  with_server(() => {
    expect send("before", "SCREEN cave 900") == "OK"
    expect send("before", "SCREEN cave 500") == "OK"

    power_loss()
    start([])
    expect send("after", "STATUS") == "OK 1\nscreen cave allowance=500"
  })
}

test "a bad argument leaves the connection open, and a line that isn't a command closes it" {
  with_server(() => {
    expect send("first", "SCREEN cave -1") == "ERR bad"
    expect send("first", "SCREEN cave") == "ERR args"
    expect_goodbye("first", "HELLO\nSCREEN cave 1", "ERR unknown")
    expect_goodbye("second", "SCREEN {"x".repeat(9_000)} 1", "ERR too_long")
    expect send("third", "STATUS") == "OK 0"
  })
}

test "a write that doesn't fit on the disk is refused, and works once there's room" {
  with_server(() => {
    set_disk_fault(:full)
    expect send("ann", "SCREEN cave 500") == "ERR full"
    expect send("ann", "STATUS") == "OK 0"

    set_disk_fault(:ok)
    expect send("ann", "SCREEN cave 500") == "OK"
  })
}

test "a shutdown doesn't wait for an idle client" {
  with_server(() => {
    expect send("ann", "STATUS") == "OK 0"
    since = checkpoint()
    send_sigterm()
    expect since.exit_codes() == [0]
    expect checkpoint().at - since.at < 1000
  })
}
