// What the scenes share. A scene runs the real main on a simulated network, disk and clock.
import server/scenarios { close, write_bytes }
import ../main { with_server }

// ## Talking to the server

// Sends a request on the named connection, which stays open. Returns the reply, which is empty if
// there wasn't one.
pub fn send(connection: Str, request: Str) -> Text {
  write_bytes(connection, "{request}\n", 10s).bytes().utf8_lossy().trim_end()
}

// Sends commands that have to succeed.
pub fn tell(commands: [Str]) {
  for command in commands { expect send("desk", command) == "OK" }
}

// Sends a whole sweep, whose reads are separated by spaces, and returns the reply to its end.
pub fn sweep_from(scanner: Str, shelf: Str, reads: Str) -> Text {
  expect send(scanner, "SWEEP {shelf}") == "OK"
  send(scanner, "{reads} DONE".trim().replace(" ", "\n"))
}

pub fn sweep(shelf: Str, reads: Str) -> Text { sweep_from("scanner", shelf, reads) }

pub fn check_in(name: Str) -> Text { send("desk", "CHECKIN {name}") }

pub fn numbered_books(first: Int, last: Int) -> Text {
  List.filled_by(last - first + 1, i => "u{first + i}").join(" ")
}

// Sends a query on a new connection, and returns the lines of its listing.
pub fn ask(query: Str) -> List<Text> {
  reply = send("asker", query)
  close("asker")
  lines = reply.lines()
  expect lines[0] == "OK {lines.size - 1}"
  lines[1..].map(line => "{line}")
}

pub fn missing_ids() -> Text {
  ask("MISSING").map(line => "{line.words().list()[1]}").join(" ")
}

// ## Libraries to start from

// Books a to e belong on shelf A in that order, and y and z on shelf B.
pub fn with_animal_books(scenario: fn()) {
  with_server(() => {
    tell(["SHELF A 100 | 599", "SHELF B 600 | 999"])
    tell(["BOOK a 100 | Ants", "BOOK b 200 | Bees", "BOOK c 300 | Cats", "BOOK d 400 | Dogs"])
    tell(["BOOK e 500 | Eels", "BOOK y 800 | Yaks", "BOOK z 900 | Zebras"])
    scenario()
  })
}

// That many books, from b1 on, belong on shelf A in that order, and c1 on shelf B. The places are
// show and cart.
pub fn with_books(count: Int, scenario: fn()) {
  with_server(() => {
    tell(["SHELF A 100 | 199", "SHELF B 200 | 299"])
    for n in 1..=count { tell(["BOOK b{n} {100 + n} | T{n}"]) }

    tell(["BOOK c1 201 | C1", "PLACE show", "PLACE cart"])
    scenario()
  })
}

// Sweeps shelf A from end to end, with b1 to b7 in order.
pub fn scan_a() {
  expect sweep("A", "[ b1 b2 b3 b4 b5 b6 b7 ]") == "OK scanned"
}
