// Sweeping a place.
import tasks
import server/scenarios { close, write_bytes }
import ./helpers { ask, missing_ids, send, sweep, tell, with_books }

with scenarios

test "a book that's read at a place leaves its shelf or its other place" {
  with_books(5, () => {
    expect sweep("A", "[ b5 b1 b2 b3 b4 ]") == "OK scanned"
    tell(["PUT c1 show"])
    expect sweep("cart", "c1 b5 c1") == "OK scanned"
    expect ask("REPORT A") == ["scanned A | 100 | 199", "aside b5 | 105 | T5 | at cart"]
    expect ask("PLACES") == ["place cart | 2", "place show | 0"]
  })
}

test "a place's sweep that reads an end, or that's cut off, is dropped" {
  with_books(5, () => {
    reply = write_bytes("scanner", "SWEEP cart\n{each("b2\n[", "[\nb2", "b2\n]")}\nDONE\n", 1s)
    expect reply.bytes() == "OK\nERR bad\n"
    expect reply.is_closed()

    expect send("flat", "SWEEP cart\nb2") == "OK"
    close("flat")
    expect ask("PLACES") == ["place cart | 0", "place show | 0"]
  })
}

// ## Books that have gone

test "a book that's gone from a place is missing once the place and then its shelf are swept" {
  with_books(5, () => {
    tell(["PUT b2 show", "PUT b3 show"])
    expect sweep("A", "[ b1 b4 b5 ]") == "OK scanned"
    expect sweep("show", "b3") == "OK scanned"
    expect ask("FIND b2") == ["unscanned b2 | 102 | T2"]
    expect sweep("A", "[ b1 b4 b5 ]") == "OK scanned"
    expect ask("MISSING") == ["missing b2 | 102 | T2"]

    expect sweep("show", "b3") == "OK scanned"
    expect missing_ids() == "b2"
  })
}

test "a scan that began before a book was known to have left its place doesn't make it missing" {
  with_books(5, () => {
    tell(["PUT b3 cart"])
    expect send("slow", "SWEEP A\n[\nb1\nb2\nb4") == "OK"
    expect sweep("cart", "") == "OK scanned"
    expect send("slow", "b5\n]\nDONE") == "OK scanned"
    expect ask("FIND b3") == ["unscanned b3 | 103 | T3"]
    expect ask("MISSING") == []
  })
}

test "a scan that began before a place's sweep was done doesn't make a book from there missing" {
  with_books(5, () => {
    tell(["PUT b3 cart"])
    expect send("slow", "SWEEP cart") == "OK"
    expect sweep("A", "[ b1 b2 b4 b5 ]") == "OK scanned"
    expect send("slow", "DONE") == "OK scanned"
    expect ask("FIND b3") == ["unscanned b3 | 103 | T3"]
  })
}

// ## While other things happen

test "a book that's put in a place during its sweep is there, whether or not it was read" {
  with_books(5, () => {
    tell(["PUT b1 cart"])
    expect send("scanner", "SWEEP cart\nb2\nb3") == "OK"
    tell(["PUT b4 cart", "PUT b3 show"])
    expect send("scanner", "DONE") == "OK scanned"
    expect ask("REPORT cart")
      == ["place cart | 2", "here b2 | 102 | T2 | for A", "here b4 | 104 | T4 | for A"]
    expect ask("FIND b3") == ["aside b3 | 103 | T3 | at show"]
    expect ask("FIND b1") == ["unscanned b1 | 101 | T1"]
  })
}

test "what the desk does during a place's sweep stands" {
  with_books(5, () => {
    tell(["PUT b1 cart"])
    expect send("scanner", "SWEEP cart\nb2\nb3\nb5") == "OK"
    tell(["PUT b4 cart", "PUT b3 show", "RETURN b5", "PLACE cart"])
    expect send("scanner", "b3\nDONE") == "OK scanned"
    expect ask("REPORT A")[1..] == [
      "unscanned b1 | 101 | T1",
      "aside b2 | 102 | T2 | at cart",
      "aside b3 | 103 | T3 | at show",
      "aside b4 | 104 | T4 | at cart",
      "unscanned b5 | 105 | T5",
    ]
  })
}

test "a book that's relabeled during a place's sweep stays if it was there and is read" {
  with_books(5, () => {
    tell(["PUT b1 cart", "PUT b2 cart", "PUT b3 cart"])
    expect send("scanner", "SWEEP cart\nb1\nb4") == "OK"
    for n in 1..=4 { tell(["BOOK b{n} 20{n} A | T{n}"]) }

    expect send("scanner", "b2\nDONE") == "OK scanned"
    expect ask("REPORT B")[2..] == [
      "aside b1 | 201 A | T1 | at cart",
      "aside b2 | 202 A | T2 | at cart",
      "unscanned b3 | 203 A | T3",
      "unscanned b4 | 204 A | T4",
    ]
  })
}

test "a read still counts if the book's old place is then swept without it, or removed" {
  with_books(5, () => {
    tell(["PUT b3 cart"])
    (reads, line) = each(
      ("A\n[\nb3\n]", "found b3 | 103 | T3 | on A"),
      ("show\nb3", "aside b3 | 103 | T3 | at show"),
    )
    expect send("slow", "SWEEP {reads}") == "OK"
    if each(false, true) { tell(["REMOVE cart"]) } else { expect sweep("cart", "") == "OK scanned" }

    expect send("slow", "DONE") == "OK scanned"
    expect ask("FIND b3") == [line]
  })
}

test "a read at a place still counts if a shelf whose move list had the book is then swept without it" {
  with_books(5, () => {
    expect sweep("A", "[ b5 b1 b2 b3 b4 ]") == "OK scanned"
    expect send("slow", "SWEEP show\nb5") == "OK"
    tell(["LOAN c1"])

    // A read on the shelf in between does put it out of date.
    is_read_again = each(false, true)
    if is_read_again { expect sweep("A", "[ b5 b1 b2 b3 b4 ]") == "OK scanned" }
    tell(["RETURN c1"])
    expect sweep("A", "[ b1 b2 b3 b4 ]") == "OK scanned"
    expect send("slow", "DONE") == "OK scanned"
    expect ask("FIND b5")
      == [if is_read_again { "missing b5 | 105 | T5" } else { "aside b5 | 105 | T5 | at show" }]
  })
}

test "removing the shelf where a book was found puts a place's read of it out of date" {
  with_books(5, () => {
    expect sweep("B", "[ c1 b1 ]") == "OK scanned"
    expect send("scanner", "SWEEP cart\nb1\nb2") == "OK"
    tell(["REMOVE B"])
    expect send("scanner", "DONE") == "OK scanned"
    expect ask("REPORT cart") == ["place cart | 1", "here b2 | 102 | T2 | for A"]
  })
}

test "of two sweeps of one place at once, the one that ends second is refused" {
  with_books(5, () => {
    expect send("first", "SWEEP cart\nb1") == "OK"
    expect send("second", "SWEEP cart\nb2\nb3") == "OK"
    replies = simulate(only: [], () => {
      lines = [("first", "DONE"), ("second", "DONE"), ("desk", "RETURN b4 cart")]
      tasks.map(lines, ((client, line)) => send(client, line))
    })

    expect replies.sorted() == ["ERR stale", "OK", "OK scanned"]
    expect ask("PLACES")[0] == "place cart | {if replies[0] == "OK scanned" { 2 } else { 3 }}"
    expect ask("FIND b4") == ["aside b4 | 104 | T4 | at cart"]
  })
}

test "a sweep is refused if its shelf or place is removed, whatever then has the name" {
  with_books(5, () => {
    (name, commands, reply) = each(
      ("cart", "REMOVE cart", "ERR no_place"),
      ("cart", "REMOVE cart,PLACE cart", "ERR stale"),
      ("cart", "REMOVE cart,SHELF cart 300 | 399", "ERR no_place"),
      ("B", "REMOVE B,PLACE B", "ERR no_shelf"),
    )
    expect send("scanner", "SWEEP {name}\nb1\nb2") == "OK"
    tell(commands.split(',').list())
    expect send("scanner", "DONE") == reply
    expect ask("FIND b1") == ["unscanned b1 | 101 | T1"]
  })
}
