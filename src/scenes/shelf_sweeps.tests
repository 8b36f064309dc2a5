// Sweeping a shelf, in one go or in pieces.
import server/scenarios { close, power_loss, start, write_bytes }
import ./helpers {
  ask, numbered_books, scan_a, send, sweep, sweep_from, tell, with_animal_books, with_books,
}

with scenarios

test "a sweep with a bad read, or that's cut off, is dropped" {
  with_animal_books(() => {
    expect send("scanner", "SWEEP C") == "ERR no_shelf"
    expect sweep("A", "a a") == "ERR bad"

    // Forgetting DONE mustn't put the next shelf's books on this one.
    reply = write_bytes("scanner", "SWEEP A\n[\na\nSWEEP B\ny\n]\nDONE\n", 1s)
    expect reply.bytes() == "OK\nERR bad\n"
    expect reply.is_closed()

    expect send("flat", "SWEEP A\n[\na\n]") == "OK"
    close("flat")
    expect ask("SHELVES") == ["unscanned A | 100 | 599", "unscanned B | 600 | 999"]
  })
}

test "a report shows how far the sweeps have got, and which books have to go to the desk" {
  with_animal_books(() => {
    tell(["LOAN b"])
    expect sweep("A", "[ a b gift") == "OK partial"
    expect sweep("A", "gift e") == "OK partial"
    expect ask("REPORT A") == [
      "partial A | 100 | 599",
      "swept [ to gift",
      "swept gift to e",
      "check-in b | 200 | Bees",
      "unknown gift",
      "unscanned c | 300 | Cats",
      "unscanned d | 400 | Dogs",
    ]
    expect ask("FIND b") == ["on-loan b | 200 | Bees"]

    tell(["RETURN b", "BOOK gift 700 | Geese"])
    expect ask("REPORT A") == [
      "partial A | 100 | 599",
      "swept [ to a",
      "unscanned b | 200 | Bees",
      "unscanned c | 300 | Cats",
      "unscanned d | 400 | Dogs",
    ]
  })
}

test "a book is unknown while its id isn't in the catalog, until a sweep passes without it" {
  with_books(7, () => {
    expect sweep("A", "[ b1 u1 b2 b3 b4 b5 b6 b7 ]") == "OK scanned"
    expect ask("REPORT A")[1..] == ["unknown u1"]
    tell(["BOOK u1 108 | U"])
    expect ask("REPORT A")[1..] == ["unscanned u1 | 108 | U"]
    tell(["WITHDRAW u1"])
    expect ask("REPORT A")[1..] == ["unknown u1"]

    scan_a()
    expect ask("REPORT A") == ["scanned A | 100 | 199"]
  })
}

// ## Joining pieces

test "a shelf is scanned once its sweeps join up, even across a power failure" {
  with_animal_books(() => {
    expect sweep("A", "[ a a b a c") == "OK partial"
    power_loss()
    start([])
    expect ask("SHELVES") == ["partial A | 100 | 599", "unscanned B | 600 | 999"]
    expect sweep_from("later", "A", "b c d d e ]") == "OK scanned"
    expect ask("SHELVES") == ["scanned A | 100 | 599", "unscanned B | 600 | 999"]
  })
}

test "a loan between two sweeps doesn't keep them from joining" {
  with_animal_books(() => {
    expect sweep("A", "[ a b c d") == "OK partial"
    tell(["LOAN d"])
    expect sweep("A", "b c e ]") == "OK scanned"
  })
}

test "two books from another shelf are as good an overlap as any" {
  with_animal_books(() => {
    expect sweep("A", "[ a y z") == "OK partial"
    expect sweep("A", "y z b ]") == "OK scanned"
  })
}

test "a piece isn't lost because another meets it at just one book that was to be moved" {
  with_books(7, () => {
    expect sweep("A", "[ b4 b1 b2 b3 b5 b6 b7 ]") == "OK scanned"

    // She moves b4.
    expect sweep("A", "[ b1 b2 b3 b4") == "OK partial"
    expect sweep("A", "b4 b5 b6 b7 ]") == "OK partial"
    expect sweep("A", "b3 b4 b5") == "OK scanned"
  })
}

// ## Limits

test "a shelf has room for a thousand books, and one that two sweeps share counts once" {
  with_animal_books(() => {
    expect sweep("A", "[ {numbered_books(1, 500)}") == "OK partial"
    expect sweep("A", "{numbered_books(500, 1_000)}") == "OK partial"

    // A sweep that's refused leaves no trace, even of the books that it read.
    expect sweep("A", "u1000 a ]") == "ERR full"
    expect ask("FIND a") == ["unscanned a | 100 | Ants"]
    expect sweep("A", "[ a ]") == "OK scanned"
  })
}

test "at most two thousand books are found on a shelf, until a whole sweep clears them" {
  with_animal_books(() => {
    for n in 1..=2_000 { tell(["BOOK u{n} 100 | Ants"]) }

    // Each sweep contradicts the one before, whose books stay found.
    expect sweep("A", "[ {numbered_books(1, 1_000)}") == "OK partial"
    expect sweep("A", "[ {numbered_books(1_001, 2_000)}") == "OK partial"
    expect sweep("A", "[ a") == "ERR full"
    expect sweep("A", "[ a ]") == "OK scanned"
  })
}
