// These tests run the real main on a simulated network, disk and clock.
import server/scenarios { checkpoint, send_sigterm, write_bytes }

with scenarios

fn with_server(scenario: fn()) {
  scenarios.run(main, settings: ["--listen", "127.0.0.1:8090"], scenario)
}

// Sends a request on the named connection, which stays open. Returns the reply, which is empty if
// there wasn't one.
fn send(connection: Str, request: Str) -> Text {
  write_bytes(connection, "{request}\n", 10s).bytes().utf8_lossy().trim_end()
}

test "a book needs an id, a call number and a title" {
  with_server(() => {
    expect send("desk", "BOOK b1 520 SAG | Cosmos") == "OK"
    expect send("desk", "BOOK b2") == "ERR bad"
    expect send("desk", "BOOK b2 520 SAG") == "ERR bad"
    expect send("desk", "BOOK b2 | Cosmos") == "ERR bad"
    expect send("desk", "BOOK b/2 520 SAG | Cosmos") == "ERR bad"
  })
}

test "a line that isn't a command closes the connection, and the lines after it aren't run" {
  with_server(() => {
    reply = write_bytes("stranger", "HELLO\nBOOK b1 520 SAG | Cosmos\n", 1s)
    expect reply.bytes() == "ERR unknown\n"
    expect reply.is_closed()
  })
}

test "a line that's too long is refused" {
  with_server(() => {
    expect send("desk", "BOOK b1 {"x".repeat(2000)}") == "ERR long"
  })
}

test "a shutdown doesn't wait for an idle client" {
  with_server(() => {
    expect send("desk", "BOOK b1 520 SAG | Cosmos") == "OK"
    since = checkpoint()
    send_sigterm()
    expect since.exit_codes() == [0]
    expect checkpoint().at - since.at < 1000
  })
}
