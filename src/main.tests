// Connections, tokens, and starting and stopping. The scenes for every other subject are in
// scenes/.
import server/scenarios { checkpoint, send_sigterm, start, write_bytes }
import ./scenes/helpers { send }

with scenarios

pub fn with_server(scenario: fn()) {
  scenarios.run(main, settings: ["--listen", "127.0.0.1:8090"], scenario)
}

test "a line that isn't a command closes the connection, and the lines after it aren't run" {
  with_server(() => {
    reply = write_bytes("stranger", "HELLO\nBOOK b1 520 SAG | Cosmos\n", 1s)
    expect reply.bytes() == "ERR unknown\n"
    expect reply.is_closed()
  })
}

test "a line that's too long is refused" {
  with_server(() => {
    expect send("desk", "BOOK b1 {"x".repeat(2000)}") == "ERR long"
  })
}

test "with TOKENS set, a connection has to begin with a token" {
  token = "0123456789abcdef0123456789abcdef"
  scenarios.run(main, settings: ["--listen", "0.0.0.0:8090", "TOKENS=desk:{token}"], () => {
    reply = write_bytes("stranger", "{each("TOKEN guess\n", "")}SHELF A 100 | 599\n", 1s)
    expect reply.bytes() == "ERR token\n"
    expect reply.is_closed()
    expect send("desk", "TOKEN {token}\nSHELVES") == "OK\nOK 0"
  })
}

test "without TOKENS, it won't listen to other machines" {
  scenarios.run(main, autostart: false, settings: ["--listen", "0.0.0.0:8090"], () => {
    since = checkpoint()
    start([])
    expect since.exit_codes() == [2]
  })
}

test "a shutdown doesn't wait for an idle client" {
  with_server(() => {
    expect send("desk", "BOOK b1 520 SAG | Cosmos") == "OK"
    since = checkpoint()
    send_sigterm()
    expect since.exit_codes() == [0]
    expect checkpoint().at - since.at < 1000
  })
}
