// Places, the books that the desk sets aside in them, and their shelving lists.
import server/scenarios { power_loss, start }
import ./helpers { ask, missing_ids, numbered_books, send, sweep, sweep_from, tell, with_books }

with scenarios

// Adds the books u1 to u1000, and puts them in the cart.
fn fill_cart() {
  for n in 1..=1_000 { tell(["BOOK u{n} 300 | U", "PUT u{n} cart"]) }
}

// ## Setting up

test "places are added, removed, and listed in byte order, apart from the shelves" {
  with_books(5, () => {
    tell(["PLACE cart.2", "PLACE Mending", "PLACE cart-10", "PLACE cart", "REMOVE show"])
    expect ask("PLACES")
      == ["place Mending | 0", "place cart | 0", "place cart-10 | 0", "place cart.2 | 0"]
    expect ask("SHELVES") == ["unscanned A | 100 | 199", "unscanned B | 200 | 299"]
    expect send("desk", "REMOVE show") == "ERR no_shelf"
    for line in ["PLACE", "PLACE a/b", "PLACE two words", "PLACES cart"] {
      expect send("desk", line) == "ERR bad"
    }
  })
}

test "a shelf and a place can't have the same name" {
  with_books(5, () => {
    expect send("desk", "PLACE A") == "ERR taken"
    expect send("desk", "SHELF cart 300 | 399") == "ERR taken"
    tell(["REMOVE A", "REMOVE cart", "PLACE A", "SHELF cart 300 | 399"])
  })
}

// ## Setting a book aside

test "a book can only be put in a place that exists, and not while it's on loan" {
  with_books(5, () => {
    expect send("desk", "PUT zz attic") == "ERR no_book"
    expect send("desk", "PUT b1 A") == "ERR no_place"
    tell(["LOAN b1"])
    expect send("desk", "PUT b1 attic") == "ERR no_place"
    expect send("desk", "PUT b1 cart") == "ERR on_loan"
    for line in ["PUT", "PUT b2", "PUT b2 a/b", "PUT b2 cart show"] {
      expect send("desk", line) == "ERR bad"
    }

    expect ask("PLACES") == ["place cart | 0", "place show | 0"]
  })
}

test "a book that's set aside leaves its shelf, and stays aside until its place is removed" {
  with_books(5, () => {
    expect sweep("A", "[ b5 b1 b2 b3 b4 ]") == "OK scanned"
    tell(["PUT b5 show"])
    expect ask("REPORT A") == ["scanned A | 100 | 199", "aside b5 | 105 | T5 | at show"]

    tell(["BOOK b5 205 | T5"])
    expect sweep("B", "[ c1 ]") == "OK scanned"
    expect ask("FIND b5") == ["aside b5 | 205 | T5 | at show"]

    tell(["REMOVE show"])
    expect ask("FIND b5") == ["unscanned b5 | 205 | T5"]
    expect ask("SHELVES") == ["scanned A | 100 | 199", "scanned B | 200 | 299"]

    tell(["PLACE show"])
    expect sweep("B", "[ c1 ]") == "OK scanned"
    expect missing_ids() == "b5"
  })
}

test "a book leaves its place when it's lent, returned, withdrawn, put elsewhere or shelved" {
  with_books(5, () => {
    tell(["PUT b1 cart", "PUT b2 cart"])
    expect sweep("A", "[ b3 b4 b5 ]") == "OK scanned"
    (commands, line) = each(
      ("LOAN b1", "on-loan b1 | 101 | T1"),
      ("RETURN b1", "unscanned b1 | 101 | T1"),
      ("WITHDRAW b1,BOOK b1 101 | T1", "unscanned b1 | 101 | T1"),
      ("PUT b1 show", "aside b1 | 101 | T1 | at show"),
      ("SWEEP", "found b1 | 101 | T1 | on B"),
    )
    if commands == "SWEEP" {
      expect sweep("B", "b1 c1") == "OK partial"
    } else {
      tell(commands.split(',').list())
    }

    expect ask("FIND b1") == [line]
    expect ask("PLACES")[0] == "place cart | 1"
  })
}

test "a book that's set aside after it's read on a shelf stays aside" {
  with_books(5, () => {
    expect send("scanner", "SWEEP A\n[\nb2\nb1") == "OK"
    tell(["PUT b2 show"])
    expect send("scanner", "b3\nb4\nb5\n]\nDONE") == "OK scanned"
    expect ask("REPORT A") == ["scanned A | 100 | 199", "aside b2 | 102 | T2 | at show"]
  })
}

test "a book that's returned to the trolley isn't missing, even after a restart" {
  with_books(5, () => {
    tell(["LOAN b3", "RETURN b3 cart"])
    expect sweep("A", "[ b1 b2 b4 b5 ]") == "OK scanned"
    power_loss()
    start([])
    expect ask("MISSING") == []
    expect ask("REPORT A") == ["scanned A | 100 | 199", "aside b3 | 103 | T3 | at cart"]

    expect sweep_from("later", "A", "[ b1 b2 b3 b4 b5 ]") == "OK scanned"
    expect ask("FIND b3") == ["found b3 | 103 | T3 | on A"]
    expect ask("PLACES") == ["place cart | 0", "place show | 0"]
  })
}

test "a return to a place that doesn't exist is a plain return" {
  with_books(5, () => {
    tell([each("LOAN b1", "PUT b1 show")])
    expect send("desk", "RETURN b1 {each("attic", "A")}") == "OK unplaced"
    expect ask("FIND b1") == ["unscanned b1 | 101 | T1"]
    expect send("desk", "RETURN zz cart") == "ERR no_book"
    expect send("desk", "RETURN b1 cart show") == "ERR bad"
  })
}

// ## Shelving lists

test "a place's report is a shelving list, and then the books that have to go to the desk" {
  with_books(5, () => {
    tell(["BOOK z1 900 | Z1", "LOAN b1"])
    expect sweep("cart", "z1 c1 b4 b4 xx b1 b2") == "OK scanned"
    expect ask("REPORT cart") == [
      "place cart | 4",
      "here b2 | 102 | T2 | for A",
      "here b4 | 104 | T4 | for A",
      "here c1 | 201 | C1 | for B",
      "here z1 | 900 | Z1 | no shelf",
      "unknown xx",
      "check-in b1 | 101 | T1",
    ]
    expect ask("FIND b1") == ["on-loan b1 | 101 | T1"]

    expect sweep("cart", "") == "OK scanned"
    expect ask("REPORT cart") == ["place cart | 0"]
    expect ask("FIND z1") == ["no-shelf z1 | 900 | Z1"]
  })
}

test "equal call numbers are shelved in byte order of id, on the shelf whose range begins first" {
  with_books(5, () => {
    tell(["SHELF Z 90 | 101", "BOOK a9 150 ada | T", "BOOK a10 150 ADA | T", "BOOK Z 150.ADA | T"])
    tell(["BOOK y 92 | T"])
    expect sweep("cart", "a9 b1 a10 Z y") == "OK scanned"
    expect ask("REPORT cart")[1..] == [
      "here y | 92 | T | for Z",
      "here b1 | 101 | T1 | for Z",
      "here Z | 150.ADA | T | for A",
      "here a10 | 150 ADA | T | for A",
      "here a9 | 150 ada | T | for A",
    ]
  })
}

test "a book comes off a place's list for the desk once it has been dealt with" {
  with_books(5, () => {
    tell(["LOAN b1", "LOAN b2", "LOAN b3", "LOAN b4"])
    expect sweep("cart", "b4 yy b3 b2 b1 xx b5") == "OK scanned"
    tell(["RETURN b1 cart", "LOAN b2", "LOAN b5", "BOOK xx 300 | X", "BOOK b4 204 | T4"])
    expect sweep("show", "b3") == "OK scanned"
    expect ask("REPORT cart")
      == ["place cart | 1", "here b1 | 101 | T1 | for A", "check-in b4 | 204 | T4", "unknown yy"]
  })
}

// ## Limits

test "there's room for a hundred places" {
  with_books(5, () => {
    for n in 3..=100 { tell(["PLACE p{n}"]) }

    expect send("desk", "PLACE extra") == "ERR full"
    expect send("desk", "PLACE A") == "ERR taken"
    tell(["PLACE cart", "REMOVE show", "PLACE extra"])
  })
}

test "a place has room for a thousand books" {
  with_books(5, () => {
    fill_cart()
    expect send("desk", "PUT b2 cart") == "ERR full"
    tell(["PUT u7 cart", "RETURN u8 cart", "LOAN b1"])
    expect send("desk", "RETURN b1 cart") == "OK unplaced"
    expect ask("FIND b1") == ["unscanned b1 | 101 | T1"]

    tell(["PLACE cart"])
    expect ask("PLACES") == ["place cart | 1000", "place show | 0"]
    tell(["PUT u7 show", "PUT b2 cart"])
  })
}

test "a sweep can't take a place over a thousand books, and lent ones count" {
  with_books(5, () => {
    fill_cart()
    tell(["LOAN u1"])
    expect send("slow", "SWEEP cart\n{numbered_books(1, 1_000).replace(" ", "\n")}") == "OK"
    tell(["PUT b1 cart"])
    expect send("slow", "DONE") == "ERR full"
    expect sweep_from("slow", "cart", numbered_books(1, 1_001)) == "ERR full"
    expect ask("FIND b1") == ["aside b1 | 101 | T1 | at cart"]

    expect sweep("cart", numbered_books(1, 1_000)) == "OK scanned"
    expect ask("PLACES")[0] == "place cart | 999"
    expect send("desk", "PUT b1 cart") == "ERR full"
    tell(["RETURN u1 cart"])
  })
}
