// These tests run the real main on a simulated network, disk and clock.
import tasks
import server/scenarios { checkpoint, power_loss, send_sigterm, start, write_bytes }
import ./scenes/helpers {
  ask, check_in, missing_ids, scan_a, send, sweep, tell, with_animal_books, with_books,
}

with scenarios

pub fn with_server(scenario: fn()) {
  scenarios.run(main, settings: ["--listen", "127.0.0.1:8090"], scenario)
}

test "a book is found where it was last read, until that shelf is scanned without it" {
  with_animal_books(() => {
    expect sweep("A", "[ a b") == "OK partial"
    expect sweep("B", "[ y z a ]") == "OK scanned"
    expect sweep("B", "[ z y") == "OK partial"
    expect ask("FIND a") == ["found a | 100 | Ants | on B"]
    expect sweep("B", "z y ]") == "OK scanned"
    expect ask("FIND a") == ["unscanned a | 100 | Ants"]
  })
}

test "a book stays found if a sweep from before it was read is what completes the shelf" {
  with_animal_books(() => {
    expect sweep("A", "[ a b") == "OK partial"

    // A reader leaves y and z at the left end, which isn't swept again after they're read there.
    expect sweep("A", "y z") == "OK partial"
    expect sweep("A", "a b c d e ]") == "OK scanned"
    expect sweep("B", "[ ]") == "OK scanned"
    expect missing_ids() == ""
    expect ask("FIND y") == ["found y | 800 | Yaks | on A"]

    expect sweep("A", "[ a b") == "OK scanned"
    expect ask("FIND y") == ["unscanned y | 800 | Yaks"]
  })
}

test "a missing book is told from one that's on loan, elsewhere or on a shelf not yet scanned" {
  with_animal_books(() => {
    tell(["LOAN b"])
    expect sweep("B", "[ d y") == "OK partial"
    expect sweep("A", "[ a e ]") == "OK scanned"
    expect ask("MISSING") == ["missing c | 300 | Cats"]
    expect ask("REPORT A") == [
      "scanned A | 100 | 599",
      "on-loan b | 200 | Bees",
      "missing c | 300 | Cats",
      "found d | 400 | Dogs | on B",
    ]
    expect ask("FIND z") == ["unscanned z | 900 | Zebras"]
  })
}

test "a misplaced book at the end of a sweep doesn't make the books before it missing" {
  with_animal_books(() => {
    expect sweep("A", "[ a b e") == "OK partial"
    expect missing_ids() == ""
  })
}

test "a book that's returned, added or relabeled after a sweep began waits for the next scan" {
  with_animal_books(() => {
    tell(["LOAN a"])
    expect send("scanner", "SWEEP A\n[\nb") == "OK"
    tell(["RETURN a", "BOOK new 150 | Newts", "BOOK z 350 | Zebras", "BOOK c 300 | Big Cats"])
    expect send("scanner", "d\ne\n]\nDONE") == "OK scanned"
    expect missing_ids() == "c"

    expect sweep("A", "[ b d") == "OK scanned"
    expect missing_ids() == "c"
    expect sweep("A", "b d e ]") == "OK scanned"
    expect missing_ids() == "a new c z"
  })
}

test "an old scan doesn't make up for two new sweeps that overlap by only one book" {
  with_animal_books(() => {
    tell(["LOAN c"])
    expect sweep("A", "[ a b d e ]") == "OK scanned"
    tell(["RETURN c"])
    expect sweep("A", "[ a b") == "OK scanned"

    // A reader puts b back on the other side of c, which neither sweep then reaches.
    expect sweep("A", "b d e ]") == "OK scanned"
    expect missing_ids() == ""
    expect sweep("A", "[ a b d") == "OK scanned"
    expect missing_ids() == "c"
  })
}

test "a book stops being missing when the desk or a scanner reads it" {
  with_animal_books(() => {
    expect sweep("A", "[ a b ]") == "OK scanned"
    expect missing_ids() == "c d e"
    tell(["LOAN c", "RETURN d"])
    expect sweep("B", "e y") == "OK partial"
    expect missing_ids() == ""
  })
}

test "a copy that could be on either of two shelves isn't missing until both are scanned" {
  with_animal_books(() => {
    tell(["SHELF B 500 | 999"])
    expect sweep("A", "[ a b c d ]") == "OK scanned"
    expect missing_ids() == ""
    expect sweep("B", "[ y z ]") == "OK scanned"
    expect missing_ids() == "e"
  })
}

test "the books that are checked in at a place are on its shelving list, even after a restart" {
  with_books(5, () => {
    tell(["LOAN b1", "LOAN b2", "LOAN b3"])
    expect sweep("cart", "b2 xx b1 b4") == "OK scanned"
    expect check_in("cart") == "OK returned 2"
    power_loss()
    start([])
    expect ask("REPORT cart") == [
      "place cart | 3",
      "here b1 | 101 | T1 | for A",
      "here b2 | 102 | T2 | for A",
      "here b4 | 104 | T4 | for A",
      "unknown xx",
    ]
    expect ask("FIND b3") == ["on-loan b3 | 103 | T3"]
    expect send("later", "CHECKIN cart") == "OK returned 0"
  })
}

test "a book that's checked in on a shelf is found there, until the shelf is scanned without it" {
  with_books(5, () => {
    tell(["LOAN b3"])
    expect sweep("A", "[ b1 b2 b3 b4 b5 ]") == "OK scanned"
    expect check_in("A") == "OK returned 1"
    expect ask("FIND b3") == ["found b3 | 103 | T3 | on A"]
    expect ask("REPORT A") == ["scanned A | 100 | 199"]

    expect sweep("A", "[ b1 b2 b4 b5 ]") == "OK scanned"
    expect ask("MISSING") == ["missing b3 | 103 | T3"]
  })
}

test "a book that's checked in gets a move if it needs one" {
  with_books(5, () => {
    tell(["LOAN b5", "LOAN c1"])
    expect sweep("A", "[ b5 b1 c1 b2 b3 b4 ]") == "OK scanned"
    expect check_in("A") == "OK returned 2"
    expect ask("REPORT A") == [
      "scanned A | 100 | 199",
      "move b5 | 105 | T5 | to A after b4 | 104 | T4",
      "move c1 | 201 | C1 | to B",
    ]
  })
}

test "a book that's checked in on part of a shelf still joins that sweep to the next" {
  with_books(5, () => {
    tell(["LOAN b2", "LOAN b5"])
    expect sweep("A", "[ b1 b2 b3") == "OK partial"
    expect check_in("A") == "OK returned 1"
    expect sweep("A", "b2 b3 b4 ]") == "OK scanned"
    expect ask("REPORT A") == ["scanned A | 100 | 199", "on-loan b5 | 105 | T5"]
  })
}

test "a check-in leaves the loans that were read elsewhere, and a book that the desk has had" {
  with_books(5, () => {
    tell(["LOAN b1", "LOAN b2", "LOAN c1"])
    expect sweep("A", "[ b1 b3 b4 b5 ]") == "OK scanned"
    expect sweep("cart", "b2") == "OK scanned"
    expect sweep("B", "[ c1 ]") == "OK scanned"
    expect check_in("B") == "OK returned 1"
    expect ask("FIND b1") == ["on-loan b1 | 101 | T1"]
    expect ask("FIND b2") == ["on-loan b2 | 102 | T2"]

    tell(["RETURN b1"])
    expect check_in("A") == "OK returned 0"
    expect ask("FIND b1") == ["unscanned b1 | 101 | T1"]
  })
}

test "a check-in needs the name of one shelf or place" {
  with_books(5, () => {
    expect check_in("attic") == "ERR no_shelf"
    for line in ["CHECKIN", "CHECKIN A B"] { expect send("desk", line) == "ERR bad" }

    expect check_in("A") == "OK returned 0"
    expect ask("SHELVES") == ["unscanned A | 100 | 199", "unscanned B | 200 | 299"]
  })
}

test "a check-in leaves a loan that was made after the read, or whose shelf was removed" {
  with_books(5, () => {
    tell(["LOAN b1", "LOAN b2"])
    expect sweep("A", "[ b1 b3 ]") == "OK scanned"
    expect sweep("cart", "b2 b4") == "OK scanned"
    tell(["LOAN b2", "LOAN b3", "LOAN b4", each("LOAN b1", "REMOVE A")])
    tell(["SHELF A 100 | 198"])
    for name in ["A", "cart"] { expect check_in(name) == "OK returned 0" }

    for n in 1..=4 { expect ask("FIND b{n}") == ["on-loan b{n} | 10{n} | T{n}"] }
  })
}

test "a check-in doesn't spoil a sweep that's under way, or put its read out of date" {
  with_books(5, () => {
    tell(["LOAN b1"])
    name = each("A", "cart")
    expect sweep(name, if name == "A" { "[ b1 ]" } else { "b1" }) == "OK scanned"
    (reads, line) = each(
      ("A\n[\nb1\n]", "found b1 | 101 | T1 | on A"),
      ("B\n[\nb1\n]", "found b1 | 101 | T1 | on B"),
      ("cart\nb1", "aside b1 | 101 | T1 | at cart"),
      ("show\nb1", "aside b1 | 101 | T1 | at show"),
    )
    expect send("slow", "SWEEP {reads}") == "OK"
    expect check_in(name) == "OK returned 1"
    expect send("slow", "DONE") == "OK scanned"
    expect ask("FIND b1") == [line]
  })
}

test "a sweep from before a check-in shows that the book has gone, but doesn't make it missing" {
  with_books(5, () => {
    tell(["LOAN b3"])
    (name, with_it, without_it) =
      each(("A", "[ b1 b2 b3 b4 b5 ]", "\n[\nb1\nb2\nb4\nb5\n]"), ("cart", "b3", ""))
    expect sweep(name, with_it) == "OK scanned"
    expect send("slow", "SWEEP {name}{without_it}") == "OK"
    expect check_in(name) == "OK returned 1"
    expect send("slow", "DONE") == "OK scanned"
    expect ask("FIND b3") == ["unscanned b3 | 103 | T3"]

    expect sweep("A", "[ b1 b2 b4 b5 ]") == "OK scanned"
    expect missing_ids() == "b3"
  })
}

test "a book that a check-in puts on the move list isn't missing once she has moved it" {
  with_books(5, () => {
    tell(["LOAN c1"])
    expect sweep("A", "[ b1 c1 b2") == "OK partial"
    expect check_in("A") == "OK returned 1"
    expect ask("REPORT A")[2] == "move c1 | 201 | C1 | to B"
    expect sweep("B", "[ ]") == "OK scanned"

    // She now takes c1 over to B.
    expect sweep("A", "[ b1 b2 b3 b4 b5 ]") == "OK scanned"
    expect missing_ids() == ""
  })
}

test "a book that has to move past those that were checked in isn't missing once she moves it" {
  with_books(5, () => {
    tell(["LOAN b1", "LOAN b2"])
    expect sweep("A", "[ b3 b1 b2 b4 b5 ]") == "OK scanned"
    expect check_in("A") == "OK returned 2"
    expect ask("REPORT A")[1..] == ["move b3 | 103 | T3 | to A after b2 | 102 | T2"]
    expect sweep("A", "b1 b2 b4 b5 ]") == "OK scanned"

    // She now moves b3.
    expect sweep("A", "[ b1 b2") == "OK scanned"
    expect ask("FIND b3") == ["unscanned b3 | 103 | T3"]
  })
}

test "a check-in leaves no move due for a book that's in order, whatever the range once was" {
  with_books(5, () => {
    is_lent = each(false, true)
    if is_lent { tell(["LOAN b1"]) }
    expect sweep("A", "[ b1 b2 b3 b4 b5 ]") == "OK scanned"
    tell(["SHELF A 102 | 199", "SHELF A 100 | 199"])
    expect sweep("A", "[ b1 b2 b3") == "OK partial"
    expect sweep("A", "b2 b3 b4 b5 ]") == "OK scanned"
    expect check_in("A") == "OK returned {if is_lent { 1 } else { 0 }}"

    expect sweep("A", "b2 b3 b4 b5 ]") == "OK scanned"
    expect sweep("A", "[ b2 b3 b4") == "OK scanned"
    expect missing_ids() == "b1"
  })
}

test "check-ins that race with the desk and a sweep return each book once, and undo no loan" {
  with_books(5, () => {
    tell(["LOAN b1", "LOAN b2", "LOAN b3"])
    expect sweep("cart", "b1 b2 b4") == "OK scanned"
    expect send("scanner", "SWEEP cart\nb1\nb2\nb3\nb4") == "OK"
    replies = simulate(only: [], () => {
      lines = [
        ("first", "CHECKIN cart"),
        ("second", "CHECKIN cart"),
        ("desk", "LOAN b4"),
        ("scanner", "DONE"),
      ]
      tasks.map(lines, ((client, line)) => send(client, line))
    })

    expect replies[2..] == ["OK", "OK scanned"]
    counts = [replies[0], replies[1], check_in("cart")].map(
      reply => reply.trim_prefix("OK returned ").to_int() else panic("refused")
    )
    expect counts.sum() == 3
    expect ask("PLACES")[0] == "place cart | 3"
    expect ask("FIND b4") == ["on-loan b4 | 104 | T4"]
  })
}

test "pieces that are swept out of order show a missing book, and a further one doesn't hide it" {
  with_books(7, () => {
    scan_a()
    tell(["BOOK b8 108 | T8"])
    expect sweep("A", "[ b1 b2 b3 b4") == "OK scanned"
    expect sweep("A", "b4 b5 b6 b7 ]") == "OK scanned"
    expect ask("MISSING") == []
    for reads in ["b3 b4 b5", "b2 b3 b4 b5 b6"] {
      expect sweep("A", reads) == "OK scanned"
      expect ask("MISSING") == ["missing b8 | 108 | T8"]
    }
  })
}

test "a lent book can be checked in when the desk has left no other from its sweep" {
  with_books(7, () => {
    tell(["LOAN b1", "LOAN b2"])
    expect sweep("A", "b1 b2") == "OK partial"
    tell(["RETURN b1"])
    expect ask("SHELVES")[0] == "partial A | 100 | 199"
    expect ask("REPORT A")[..3]
      == ["partial A | 100 | 199", "check-in b2 | 102 | T2", "unscanned b1 | 101 | T1"]
    expect check_in("A") == "OK returned 1"
    expect ask("FIND b2") == ["found b2 | 102 | T2 | on A"]
  })
}

test "a lent book can be checked in, and then fetched, when a new range has forgotten its sweep" {
  with_books(7, () => {
    tell(["LOAN b7"])
    scan_a()
    tell(["SHELF A 100 | 106", "SHELF B 107 | 299"])
    expect ask("REPORT A") == ["unscanned A | 100 | 106", "check-in b7 | 107 | T7"]
    expect check_in("A") == "OK returned 1"
    expect sweep("B", "[ c1 ]") == "OK scanned"
    expect ask("REPORT B")[1..] == ["found b7 | 107 | T7 | on A"]

    // She takes b7 over to B.
    expect sweep("A", "[ b1 b2 b3 b4 b5 b6 ]") == "OK scanned"
    expect ask("MISSING") == []
  })
}

test "lent books whose sweep was contradicted can be checked in, and come last by call number" {
  with_books(7, () => {
    tell(["BOOK a8 108 | T8", "LOAN a8", "LOAN b2", "LOAN b5"])
    expect sweep("A", "b1 a8 b2 b3") == "OK partial"
    expect sweep("A", "b3 b1 b5 gift") == "OK partial"
    expect ask("REPORT A")[1..6] == [
      "swept b3 to gift",
      "check-in b5 | 105 | T5",
      "unknown gift",
      "check-in b2 | 102 | T2",
      "check-in a8 | 108 | T8",
    ]
    expect check_in("A") == "OK returned 3"
  })
}

test "a line that isn't a command closes the connection, and the lines after it aren't run" {
  with_server(() => {
    reply = write_bytes("stranger", "HELLO\nBOOK b1 520 SAG | Cosmos\n", 1s)
    expect reply.bytes() == "ERR unknown\n"
    expect reply.is_closed()
  })
}

test "with TOKENS set, a connection has to begin with a token" {
  token = "0123456789abcdef0123456789abcdef"
  scenarios.run(main, settings: ["--listen", "0.0.0.0:8090", "TOKENS=desk:{token}"], () => {
    reply = write_bytes("stranger", "{each("TOKEN guess\n", "")}SHELF A 100 | 599\n", 1s)
    expect reply.bytes() == "ERR token\n"
    expect reply.is_closed()
    expect send("desk", "TOKEN {token}\nSHELVES") == "OK\nOK 0"
  })
}

test "without TOKENS, it won't listen to other machines" {
  scenarios.run(main, autostart: false, settings: ["--listen", "0.0.0.0:8090"], () => {
    since = checkpoint()
    start([])
    expect since.exit_codes() == [2]
  })
}

test "a line that's too long is refused" {
  with_server(() => {
    expect send("desk", "BOOK b1 {"x".repeat(2000)}") == "ERR long"
  })
}

test "a shutdown doesn't wait for an idle client" {
  with_server(() => {
    expect send("desk", "BOOK b1 520 SAG | Cosmos") == "OK"
    since = checkpoint()
    send_sigterm()
    expect since.exit_codes() == [0]
    expect checkpoint().at - since.at < 1000
  })
}
