// Connections, tokens, and starting and stopping. The scenes for every other subject are in
// scenes/.
import server/scenarios { checkpoint, send_sigterm, start, write_bytes }
import ./scenes/helpers { send, with_books }

with scenarios

pub fn with_server(scenario: fn()) {
  scenarios.run(main, settings: ["--listen", "127.0.0.1:8090"], scenario)
}

test "a line that isn't a command closes the connection, and the lines after it aren't run" {
  with_server(() => {
    reply = write_bytes("stranger", "HELLO\nBOOK b1 520 SAG | Cosmos\n", 1s)
    expect reply.bytes() == "ERR unknown\n"
    expect reply.is_closed()
  })
}

// Sends the lines with a carriage return and a line feed after each, and returns the whole reply.
fn send_with_returns(lines: [Str]) -> Text {
  write_bytes("terminal", "{lines.join("\r\n")}\r\n", 10s).bytes().utf8_lossy()
}

test "a line may end with a carriage return and a line feed" {
  with_books(7, () => {
    expect send_with_returns(["LOAN b1"]) == "OK\n"
    expect send_with_returns(["SWEEP B"]) == "OK\n"
    expect send_with_returns(["[", "c1", "]", "DONE"]) == "OK scanned\n"
    expect send_with_returns(["FIND c1"]) == "OK 1\nfound c1 | 201 | C1 | on B\n"
    expect send_with_returns(["FIND b1"]) == "OK 1\non-loan b1 | 101 | T1\n"
  })
}

test "a line that's too long is refused" {
  with_server(() => {
    expect send("desk", "BOOK b1 {"x".repeat(2000)}") == "ERR long"
  })
}

test "with TOKENS set, a connection has to begin with a token" {
  token = "0123456789abcdef0123456789abcdef"
  scenarios.run(main, settings: ["--listen", "0.0.0.0:8090", "TOKENS=desk:{token}"], () => {
    reply = write_bytes("stranger", "{each("TOKEN guess\n", "")}SHELF A 100 | 599\n", 1s)
    expect reply.bytes() == "ERR token\n"
    expect reply.is_closed()
    expect send("desk", "TOKEN {token}\nSHELVES") == "OK\nOK 0"
  })
}

test "without TOKENS, it won't listen to other machines" {
  scenarios.run(main, autostart: false, settings: ["--listen", "0.0.0.0:8090"], () => {
    since = checkpoint()
    start([])
    expect since.exit_codes() == [2]
  })
}

test "a shutdown doesn't wait for an idle client" {
  with_server(() => {
    expect send("desk", "BOOK b1 520 SAG | Cosmos") == "OK"
    since = checkpoint()
    send_sigterm()
    expect since.exit_codes() == [0]
    expect checkpoint().at - since.at < 1000
  })
}
