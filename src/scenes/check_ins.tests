// CHECKIN, which returns the lent books that a sweep has read.
import tasks
import server/scenarios { power_loss, start }
import ./helpers { ask, check_in, missing_ids, scan_a, send, sweep, tell, with_books }

with scenarios

// ## Which books it returns

test "a check-in needs the name of one shelf or place" {
  with_books(5, () => {
    expect check_in("attic") == "ERR no_shelf"
    for line in ["CHECKIN", "CHECKIN A B"] { expect send("desk", line) == "ERR bad" }

    expect check_in("A") == "OK returned 0"
    expect ask("SHELVES") == ["unscanned A | 100 | 199", "unscanned B | 200 | 299"]
  })
}

test "the books that are checked in at a place are on its shelving list, even after a restart" {
  with_books(5, () => {
    tell(["LOAN b1", "LOAN b2", "LOAN b3"])
    expect sweep("cart", "b2 xx b1 b4") == "OK scanned"
    expect check_in("cart") == "OK returned 2"
    power_loss()
    start([])
    expect ask("REPORT cart") == [
      "place cart | 3",
      "here b1 | 101 | T1 | for A",
      "here b2 | 102 | T2 | for A",
      "here b4 | 104 | T4 | for A",
      "unknown xx",
    ]
    expect ask("FIND b3") == ["on-loan b3 | 103 | T3"]
    expect send("later", "CHECKIN cart") == "OK returned 0"
  })
}

test "a book that's checked in on a shelf is found there, until the shelf is scanned without it" {
  with_books(5, () => {
    tell(["LOAN b3"])
    expect sweep("A", "[ b1 b2 b3 b4 b5 ]") == "OK scanned"
    expect check_in("A") == "OK returned 1"
    expect ask("FIND b3") == ["found b3 | 103 | T3 | on A"]
    expect ask("REPORT A") == ["scanned A | 100 | 199"]

    expect sweep("A", "[ b1 b2 b4 b5 ]") == "OK scanned"
    expect ask("MISSING") == ["missing b3 | 103 | T3"]
  })
}

test "a book that's checked in gets a move if it needs one" {
  with_books(5, () => {
    tell(["LOAN b5", "LOAN c1"])
    expect sweep("A", "[ b5 b1 c1 b2 b3 b4 ]") == "OK scanned"
    expect check_in("A") == "OK returned 2"
    expect ask("REPORT A") == [
      "scanned A | 100 | 199",
      "move b5 | 105 | T5 | to A after b4 | 104 | T4",
      "move c1 | 201 | C1 | to B",
    ]
  })
}

test "a book that's checked in on part of a shelf still joins that sweep to the next" {
  with_books(5, () => {
    tell(["LOAN b2", "LOAN b5"])
    expect sweep("A", "[ b1 b2 b3") == "OK partial"
    expect check_in("A") == "OK returned 1"
    expect sweep("A", "b2 b3 b4 ]") == "OK scanned"
    expect ask("REPORT A") == ["scanned A | 100 | 199", "on-loan b5 | 105 | T5"]
  })
}

test "a check-in leaves the loans that were read elsewhere, and a book that the desk has had" {
  with_books(5, () => {
    tell(["LOAN b1", "LOAN b2", "LOAN c1"])
    expect sweep("A", "[ b1 b3 b4 b5 ]") == "OK scanned"
    expect sweep("cart", "b2") == "OK scanned"
    expect sweep("B", "[ c1 ]") == "OK scanned"
    expect check_in("B") == "OK returned 1"
    expect ask("FIND b1") == ["on-loan b1 | 101 | T1"]
    expect ask("FIND b2") == ["on-loan b2 | 102 | T2"]

    tell(["RETURN b1"])
    expect check_in("A") == "OK returned 0"
    expect ask("FIND b1") == ["unscanned b1 | 101 | T1"]
  })
}

test "a check-in leaves a loan that was made after the read, or whose shelf was removed" {
  with_books(5, () => {
    tell(["LOAN b1", "LOAN b2"])
    expect sweep("A", "[ b1 b3 ]") == "OK scanned"
    expect sweep("cart", "b2 b4") == "OK scanned"
    tell(["LOAN b2", "LOAN b3", "LOAN b4", each("LOAN b1", "REMOVE A")])
    tell(["SHELF A 100 | 198"])
    for name in ["A", "cart"] { expect check_in(name) == "OK returned 0" }

    for n in 1..=4 { expect ask("FIND b{n}") == ["on-loan b{n} | 10{n} | T{n}"] }
  })
}

test "a check-in doesn't leave a book listed that's in order, whatever the range once was" {
  with_books(5, () => {
    is_lent = each(false, true)
    if is_lent { tell(["LOAN b1"]) }
    expect sweep("A", "[ b1 b2 b3 b4 b5 ]") == "OK scanned"
    tell(["SHELF A 102 | 199", "SHELF A 100 | 199"])
    expect sweep("A", "[ b1 b2 b3") == "OK partial"
    expect sweep("A", "b2 b3 b4 b5 ]") == "OK scanned"
    expect check_in("A") == "OK returned {if is_lent { 1 } else { 0 }}"

    expect sweep("A", "b2 b3 b4 b5 ]") == "OK scanned"
    expect sweep("A", "[ b2 b3 b4") == "OK scanned"
    expect missing_ids() == "b1"
  })
}

// ## Books whose sweeps have been forgotten

test "a lent book can be checked in when the desk has left no other from its sweep" {
  with_books(7, () => {
    tell(["LOAN b1", "LOAN b2"])
    expect sweep("A", "b1 b2") == "OK partial"
    tell(["RETURN b1"])
    expect ask("SHELVES")[0] == "partial A | 100 | 199"
    expect ask("REPORT A")[..3]
      == ["partial A | 100 | 199", "check-in b2 | 102 | T2", "unscanned b1 | 101 | T1"]
    expect check_in("A") == "OK returned 1"
    expect ask("FIND b2") == ["found b2 | 102 | T2 | on A"]
  })
}

test "a lent book can be checked in, and then fetched, when a new range has forgotten its sweep" {
  with_books(7, () => {
    tell(["LOAN b7"])
    scan_a()
    tell(["SHELF A 100 | 106", "SHELF B 107 | 299"])
    expect ask("REPORT A") == ["unscanned A | 100 | 106", "check-in b7 | 107 | T7"]
    expect check_in("A") == "OK returned 1"
    expect sweep("B", "[ c1 ]") == "OK scanned"
    expect ask("REPORT B")[1..] == ["found b7 | 107 | T7 | on A"]

    // She takes b7 over to B.
    expect sweep("A", "[ b1 b2 b3 b4 b5 b6 ]") == "OK scanned"
    expect ask("MISSING") == []
  })
}

test "lent books whose sweep was contradicted can be checked in, and come last by call number" {
  with_books(7, () => {
    tell(["BOOK a8 108 | T8", "LOAN a8", "LOAN b2", "LOAN b5"])
    expect sweep("A", "b1 a8 b2 b3") == "OK partial"
    expect sweep("A", "b3 b1 b5 gift") == "OK partial"
    expect ask("REPORT A")[1..6] == [
      "swept b3 to gift",
      "check-in b5 | 105 | T5",
      "unknown gift",
      "check-in b2 | 102 | T2",
      "check-in a8 | 108 | T8",
    ]
    expect check_in("A") == "OK returned 3"
  })
}

// ## No book seems missing because of it

test "a sweep from before a check-in shows that the book has gone, but doesn't make it missing" {
  with_books(5, () => {
    tell(["LOAN b3"])
    (name, with_it, without_it) =
      each(("A", "[ b1 b2 b3 b4 b5 ]", "\n[\nb1\nb2\nb4\nb5\n]"), ("cart", "b3", ""))
    expect sweep(name, with_it) == "OK scanned"
    expect send("slow", "SWEEP {name}{without_it}") == "OK"
    expect check_in(name) == "OK returned 1"
    expect send("slow", "DONE") == "OK scanned"
    expect ask("FIND b3") == ["unscanned b3 | 103 | T3"]

    expect sweep("A", "[ b1 b2 b4 b5 ]") == "OK scanned"
    expect missing_ids() == "b3"
  })
}

test "a book that a check-in puts on the move list isn't missing once she has moved it" {
  with_books(5, () => {
    tell(["LOAN c1"])
    expect sweep("A", "[ b1 c1 b2") == "OK partial"
    expect check_in("A") == "OK returned 1"
    expect ask("REPORT A")[2] == "move c1 | 201 | C1 | to B"
    expect sweep("B", "[ ]") == "OK scanned"

    // She now takes c1 over to B.
    expect sweep("A", "[ b1 b2 b3 b4 b5 ]") == "OK scanned"
    expect missing_ids() == ""
  })
}

test "a book that has to move past those that were checked in isn't missing once she moves it" {
  with_books(5, () => {
    tell(["LOAN b1", "LOAN b2"])
    expect sweep("A", "[ b3 b1 b2 b4 b5 ]") == "OK scanned"
    expect check_in("A") == "OK returned 2"
    expect ask("REPORT A")[1..] == ["move b3 | 103 | T3 | to A after b2 | 102 | T2"]
    expect sweep("A", "b1 b2 b4 b5 ]") == "OK scanned"

    // She now moves b3.
    expect sweep("A", "[ b1 b2") == "OK scanned"
    expect ask("FIND b3") == ["unscanned b3 | 103 | T3"]
  })
}

// ## While other things happen

test "a check-in doesn't spoil a sweep that's under way, or put its read out of date" {
  with_books(5, () => {
    tell(["LOAN b1"])
    name = each("A", "cart")
    expect sweep(name, if name == "A" { "[ b1 ]" } else { "b1" }) == "OK scanned"
    (reads, line) = each(
      ("A\n[\nb1\n]", "found b1 | 101 | T1 | on A"),
      ("B\n[\nb1\n]", "found b1 | 101 | T1 | on B"),
      ("cart\nb1", "aside b1 | 101 | T1 | at cart"),
      ("show\nb1", "aside b1 | 101 | T1 | at show"),
    )
    expect send("slow", "SWEEP {reads}") == "OK"
    expect check_in(name) == "OK returned 1"
    expect send("slow", "DONE") == "OK scanned"
    expect ask("FIND b1") == [line]
  })
}

test "check-ins that race with the desk and a sweep return each book once, and undo no loan" {
  with_books(5, () => {
    tell(["LOAN b1", "LOAN b2", "LOAN b3"])
    expect sweep("cart", "b1 b2 b4") == "OK scanned"
    expect send("scanner", "SWEEP cart\nb1\nb2\nb3\nb4") == "OK"
    replies = simulate(only: [], () => {
      lines = [
        ("first", "CHECKIN cart"),
        ("second", "CHECKIN cart"),
        ("desk", "LOAN b4"),
        ("scanner", "DONE"),
      ]
      tasks.map(lines, ((client, line)) => send(client, line))
    })

    expect replies[2..] == ["OK", "OK scanned"]
    counts = [replies[0], replies[1], check_in("cart")].map(
      reply => reply.trim_prefix("OK returned ").to_int() else panic("refused")
    )
    expect counts.sum() == 3
    expect ask("PLACES")[0] == "place cart | 3"
    expect ask("FIND b4") == ["on-loan b4 | 104 | T4"]
  })
}
