// A shelf's move list, and what happens when she follows it.
import server/scenarios
import ./helpers { ask, missing_ids, scan_a, send, sweep, tell, with_animal_books, with_books }

with scenarios

test "a report says which books to move, and where each one goes" {
  with_animal_books(() => {
    tell(["BOOK f FIC AUS | Emma", "BOOK c2 300 | Cats"])
    expect sweep("A", "[ e b z c2 c d f a y ]") == "OK scanned"
    expect ask("REPORT A") == [
      "scanned A | 100 | 599",
      "move a | 100 | Ants | to A at left end",
      "move e | 500 | Eels | to A after d | 400 | Dogs",
      "move y | 800 | Yaks | to B",
      "move z | 900 | Zebras | to B",
      "move f | FIC AUS | Emma | no shelf",
    ]

    // Once the other shelf is scanned, its books have an exact spot too.
    expect sweep("B", "[ ]") == "OK scanned"
    expect ask("REPORT A")[3..5] == [
      "move y | 800 | Yaks | to B at left end",
      "move z | 900 | Zebras | to B after y | 800 | Yaks",
    ]
  })
}

test "on part of a shelf, only the books from other shelves are moved" {
  with_animal_books(() => {
    expect sweep("A", "[ c d z a") == "OK partial"
    expect ask("REPORT A") == [
      "partial A | 100 | 599",
      "swept [ to a",
      "move z | 900 | Zebras | to B",
      "unscanned b | 200 | Bees",
      "unscanned e | 500 | Eels",
    ]
  })
}

test "a book that has been lent is neither moved nor used to say where another goes" {
  with_animal_books(() => {
    expect sweep("A", "[ e d a b c ]") == "OK scanned"
    tell(["LOAN c", "LOAN e"])
    expect ask("REPORT A") == [
      "scanned A | 100 | 599",
      "move d | 400 | Dogs | to A after b | 200 | Bees",
      "on-loan c | 300 | Cats",
      "on-loan e | 500 | Eels",
    ]
  })
}

// ## A book that she moves along its shelf isn't missing

test "a book that's moved to a part of its shelf that was swept earlier isn't missing" {
  with_animal_books(() => {
    expect sweep("A", "[ a e b c d ]") == "OK scanned"
    expect sweep("A", "b c d ]") == "OK scanned"
    expect sweep("A", "[ a b c") == "OK scanned"
    expect missing_ids() == ""
  })
}

test "a moved book isn't missing if it was only listed when other books left the shelf" {
  with_animal_books(() => {
    expect sweep("A", "[ c d e a b ]") == "OK scanned"
    expect sweep("A", "a b ]") == "OK scanned"
    match each("LOAN", "RETURN", "WITHDRAW", "BOOK", "SWEEP", "PUT", "PLACE") {
      "PUT" => tell(["PLACE cart", "PUT d cart", "PUT e cart"])
      "PLACE" => {
        tell(["PLACE cart"])
        expect sweep("cart", "d e") == "OK scanned"
      }
      "BOOK" => tell(["BOOK d 700 | Dogs", "BOOK e 710 | Eels"])
      "SWEEP" => expect sweep("B", "d e") == "OK partial"
      verb => tell(["{verb} d", "{verb} e"])
    }

    expect ask("REPORT A")[1] == "move c | 300 | Cats | to A after b | 200 | Bees"
    expect sweep("A", "[ a b") == "OK partial"
    expect missing_ids() == ""
  })
}

test "a book isn't missing if it was read again before she moved it as told" {
  with_animal_books(() => {
    expect sweep("A", "[ a e b c d ]") == "OK scanned"
    expect sweep("A", "[ e b") == "OK partial"
    expect sweep("A", "b c d ]") == "OK partial"

    // She now moves e to the right end.
    expect sweep("A", "[ b c") == "OK scanned"
    expect ask("FIND e") == ["unscanned e | 500 | Eels"]
  })
}

// ## A book that she takes to another shelf isn't missing

test "a book that's moved to a shelf that was scanned earlier isn't missing" {
  with_animal_books(() => {
    expect sweep("B", "[ y c z ]") == "OK scanned"
    expect sweep("A", "[ a b d e ]") == "OK scanned"
    expect sweep("B", "[ y z ]") == "OK scanned"
    expect missing_ids() == ""
    expect sweep("A", "[ a b d e ]") == "OK scanned"
    expect missing_ids() == "c"
  })
}

test "a book that she fetches from the shelf where it used to belong isn't missing" {
  with_animal_books(() => {
    expect sweep("A", "[ a b c d e ]") == "OK scanned"
    tell(["SHELF A 100 | 499", "SHELF B 500 | 999"])
    expect sweep("B", "[ y z ]") == "OK scanned"
    expect ask("REPORT B")[1..] == ["found e | 500 | Eels | on A"]

    // She takes e over to B.
    expect sweep("A", "[ a b c d ]") == "OK scanned"
    expect missing_ids() == ""
    expect sweep("B", "[ y z ]") == "OK scanned"
    expect missing_ids() == "e"
  })
}

test "a book that she takes to another shelf, behind a scanner there, isn't missing" {
  with_books(7, () => {
    expect sweep("A", "[ b1 c1 b2 b3 b4 b5 b6 b7 ]") == "OK scanned"
    expect send("slow", "SWEEP B\n[") == "OK"
    scan_a()
    expect send("slow", "]\nDONE") == "OK scanned"
    expect ask("MISSING") == []
    expect ask("FIND c1") == ["unscanned c1 | 201 | C1"]

    expect sweep("B", "[ ]") == "OK scanned"
    expect ask("MISSING") == ["missing c1 | 201 | C1"]
  })
}

test "a book that she takes to another shelf, in the middle of its old one's sweep, isn't missing" {
  with_books(7, () => {
    expect sweep("A", "[ b1 b3 b4 c1 b5 b2 b6 b7 ]") == "OK scanned"
    expect send("slow", "SWEEP A\n[\nb1") == "OK"
    expect sweep("B", "[ ]") == "OK scanned"
    expect send("slow", "b3\nb4\nb5\nb6\nb7\n]\nDONE") == "OK scanned"

    // The move for b2 was along the shelf, so that sweep does count against it.
    expect ask("MISSING") == ["missing b2 | 102 | T2"]
  })
}

test "a book that was sent to another shelf isn't missing if its old one's range comes to hold it" {
  with_books(7, () => {
    expect sweep("A", "[ b1 b2 b3 b4 b5 b6 b7 c1 ]") == "OK scanned"
    tell(["SHELF A 100 | 201"])
    if each(false, true) { expect sweep("A", "b7 c1") == "OK partial" }
    expect send("slow", "SWEEP B\n[") == "OK"
    scan_a()
    expect send("slow", "]\nDONE") == "OK scanned"
    expect ask("MISSING") == []

    // It's only the other shelf that has to be scanned again.
    expect sweep("B", "[ ]") == "OK scanned"
    expect missing_ids() == "c1"
  })
}

test "any shelf's scan counts against a book that was only to be moved along its own" {
  with_books(7, () => {
    tell(["SHELF B 107 | 299"])
    expect sweep("A", "[ b7 b1 b2 b3 b4 b5 b6 ]") == "OK scanned"
    expect send("slow", "SWEEP A\n[\nb1") == "OK"
    expect sweep("B", "[ c1 ]") == "OK scanned"
    expect send("slow", "b2\nb3\nb4\nb5\nb6\n]\nDONE") == "OK scanned"
    expect missing_ids() == "b7"
  })
}

// ## Listed books don't join two sweeps

test "two books that she has moved together as told don't join the sweeps at their two spots" {
  with_animal_books(() => {
    tell(["BOOK v 560 | Voles", "BOOK w 570 | Wasps"])
    expect sweep("A", "[ a v w b c d e ]") == "OK scanned"
    expect sweep("A", "[ a v w") == "OK scanned"
    expect sweep("A", "v w ]") == "OK partial"
    expect missing_ids() == ""
  })
}

test "two books that were only listed when others left the shelf don't join two sweeps" {
  with_animal_books(() => {
    tell(["BOOK a2 110 | Apes", "BOOK f 510 | Fish", "BOOK w 570 | Wasps"])
    expect sweep("A", "[ c d e f a a2 b w ]") == "OK scanned"
    match each("LOAN", "RETURN", "WITHDRAW", "BOOK", "SWEEP", "PUT") {
      "PUT" => tell(["PLACE cart", "PUT e cart", "PUT f cart"])
      "BOOK" => tell(["BOOK e 700 | Eels", "BOOK f 710 | Fish"])
      "SWEEP" => expect sweep("B", "e f") == "OK partial"
      verb => tell(["{verb} e", "{verb} f"])
    }

    expect ask("REPORT A")[1..3] == [
      "move c | 300 | Cats | to A after b | 200 | Bees",
      "move d | 400 | Dogs | to A after c | 300 | Cats",
    ]
    expect sweep("A", "c d w ]") == "OK partial"
  })
}

test "two listed books that were read again before she moved them don't join two sweeps" {
  with_animal_books(() => {
    tell(["BOOK v 560 | Voles", "BOOK w 570 | Wasps"])
    expect sweep("A", "[ b a v w c d e ]") == "OK scanned"
    expect ask("REPORT A")[1..].map(line => "{line[..6]}") == ["move b", "move v", "move w"]

    // She moves b and checks it, and then moves v and w and checks them.
    expect sweep("A", "[ a b v w") == "OK partial"
    reply = sweep("A", "v w ]")
    expect missing_ids() == ""
    expect reply == "OK partial"
  })
}
