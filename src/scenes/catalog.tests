// Setting up the catalog and the shelves.
import server/scenarios
import ../main { with_server }
import ./helpers { ask, send, sweep, tell, with_books }

with scenarios

test "a book needs an id, a call number and a title" {
  with_server(() => {
    expect send("desk", "BOOK b1 520 SAG | Cosmos") == "OK"
    expect send("desk", "BOOK b2") == "ERR bad"
    expect send("desk", "BOOK b2 520 SAG") == "ERR bad"
    expect send("desk", "BOOK b2 | Cosmos") == "ERR bad"
    expect send("desk", "BOOK b/2 520 SAG | Cosmos") == "ERR bad"
  })
}

test "a book is lent, corrected, returned and withdrawn" {
  with_server(() => {
    tell(["BOOK b1 520 SAG | Kosmos", "LOAN b1", "LOAN b1", "BOOK b1 523 SAG | Cosmos"])
    expect ask("FIND b1") == ["on-loan b1 | 523 SAG | Cosmos"]
    tell(["RETURN b1", "RETURN b1"])
    expect ask("FIND b1") == ["no-shelf b1 | 523 SAG | Cosmos"]
    tell(["WITHDRAW b1"])
    for verb in ["FIND", "LOAN", "RETURN", "WITHDRAW"] {
      expect send("desk", "{verb} b1") == "ERR no_book"
    }
  })
}

test "shelves are added, changed, removed, and listed in call number order" {
  with_server(() => {
    tell(["SHELF A FIC A | FIC K", "SHELF B 000 | 499", "SHELF C 600 | 999", "SHELF B 000 | 599"])
    tell(["REMOVE C"])
    expect ask("SHELVES") == ["unscanned B | 000 | 599", "unscanned A | FIC A | FIC K"]
    expect send("desk", "REMOVE C") == "ERR no_shelf"
    expect send("desk", "SHELF C 999 | 600") == "ERR bad"
  })
}

test "zeros at the end of a decimal make no difference, but a range's last call number keeps them" {
  with_books(7, () => {
    tell(["SHELF C 500.00 | 510.10", "BOOK s1 500 BRY | S1", "BOOK s2 500.0 SAG | S2"])
    tell(["BOOK s3 510.10 ADA | S3", "BOOK s4 510.1 ZIM | S4", "BOOK s5 510.105 | S5"])
    tell(["BOOK s6 510.11 | S6"])
    expect sweep("C", "[ s1 s3 s4 s5 ]") == "OK scanned"
    expect ask("REPORT C") == ["scanned C | 500.00 | 510.10", "missing s2 | 500.0 SAG | S2"]
    expect ask("FIND s6") == ["no-shelf s6 | 510.11 | S6"]
  })
}

test "an id can have 32 letters and a title 300 bytes, but no more, and DONE isn't an id" {
  with_books(7, () => {
    (id, title) = ("x".repeat(32), "é".repeat(150))
    tell(["BOOK {id} 108 | T8", "BOOK b8 108 | {title}"])
    for entry in ["{id}x 108 | T8", "b8 108 | {title}e", "b8 108 | a|b", "DONE 108 | T8"] {
      expect send("desk", "BOOK {entry}") == "ERR bad"
    }
  })
}

test "books marked B20 and B2 may stand in either order, after B19" {
  with_books(7, () => {
    tell(["BOOK m1 150 B19 | M1", "BOOK m2 150 B20 | M2", "BOOK m3 150 B2 | M3"])
    for marked in ["m1 m2 m3", "m1 m3 m2"] {
      expect sweep("A", "[ b1 b2 b3 b4 b5 b6 b7 {marked} ]") == "OK scanned"
      expect ask("REPORT A") == ["scanned A | 100 | 199"]
    }
  })
}
