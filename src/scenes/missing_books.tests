// When a book is found, and when it's called missing.
import server/scenarios
import ./helpers { ask, missing_ids, scan_a, send, sweep, tell, with_animal_books, with_books }

with scenarios

test "a missing book is told from one that's on loan, elsewhere or on a shelf not yet scanned" {
  with_animal_books(() => {
    tell(["LOAN b"])
    expect sweep("B", "[ d y") == "OK partial"
    expect sweep("A", "[ a e ]") == "OK scanned"
    expect ask("MISSING") == ["missing c | 300 | Cats"]
    expect ask("REPORT A") == [
      "scanned A | 100 | 599",
      "on-loan b | 200 | Bees",
      "missing c | 300 | Cats",
      "found d | 400 | Dogs | on B",
    ]
    expect ask("FIND z") == ["unscanned z | 900 | Zebras"]
  })
}

test "a book stops being missing when the desk or a scanner reads it" {
  with_animal_books(() => {
    expect sweep("A", "[ a b ]") == "OK scanned"
    expect missing_ids() == "c d e"
    tell(["LOAN c", "RETURN d"])
    expect sweep("B", "e y") == "OK partial"
    expect missing_ids() == ""
  })
}

test "a copy that could be on either of two shelves isn't missing until both are scanned" {
  with_animal_books(() => {
    tell(["SHELF B 500 | 999"])
    expect sweep("A", "[ a b c d ]") == "OK scanned"
    expect missing_ids() == ""
    expect sweep("B", "[ y z ]") == "OK scanned"
    expect missing_ids() == "e"
  })
}

// ## Where it was last read

test "a book is found where it was last read, until that shelf is scanned without it" {
  with_animal_books(() => {
    expect sweep("A", "[ a b") == "OK partial"
    expect sweep("B", "[ y z a ]") == "OK scanned"
    expect sweep("B", "[ z y") == "OK partial"
    expect ask("FIND a") == ["found a | 100 | Ants | on B"]
    expect sweep("B", "z y ]") == "OK scanned"
    expect ask("FIND a") == ["unscanned a | 100 | Ants"]
  })
}

test "a book stays found if a sweep from before it was read is what completes the shelf" {
  with_animal_books(() => {
    expect sweep("A", "[ a b") == "OK partial"

    // A reader leaves y and z at the left end, which isn't swept again after they're read there.
    expect sweep("A", "y z") == "OK partial"
    expect sweep("A", "a b c d e ]") == "OK scanned"
    expect sweep("B", "[ ]") == "OK scanned"
    expect missing_ids() == ""
    expect ask("FIND y") == ["found y | 800 | Yaks | on A"]

    expect sweep("A", "[ a b") == "OK scanned"
    expect ask("FIND y") == ["unscanned y | 800 | Yaks"]
  })
}

// ## Which scans count

test "a misplaced book at the end of a sweep doesn't make the books before it missing" {
  with_animal_books(() => {
    expect sweep("A", "[ a b e") == "OK partial"
    expect missing_ids() == ""
  })
}

test "a book that's returned, added or relabeled after a sweep began waits for the next scan" {
  with_animal_books(() => {
    tell(["LOAN a"])
    expect send("scanner", "SWEEP A\n[\nb") == "OK"
    tell(["RETURN a", "BOOK new 150 | Newts", "BOOK z 350 | Zebras", "BOOK c 300 | Big Cats"])
    expect send("scanner", "d\ne\n]\nDONE") == "OK scanned"
    expect missing_ids() == "c"

    expect sweep("A", "[ b d") == "OK scanned"
    expect missing_ids() == "c"
    expect sweep("A", "b d e ]") == "OK scanned"
    expect missing_ids() == "a new c z"
  })
}

test "an old scan doesn't make up for two new sweeps that overlap by only one book" {
  with_animal_books(() => {
    tell(["LOAN c"])
    expect sweep("A", "[ a b d e ]") == "OK scanned"
    tell(["RETURN c"])
    expect sweep("A", "[ a b") == "OK scanned"

    // A reader puts b back on the other side of c, which neither sweep then reaches.
    expect sweep("A", "b d e ]") == "OK scanned"
    expect missing_ids() == ""
    expect sweep("A", "[ a b d") == "OK scanned"
    expect missing_ids() == "c"
  })
}

test "pieces that are swept out of order show a missing book, and a further one doesn't hide it" {
  with_books(7, () => {
    scan_a()
    tell(["BOOK b8 108 | T8"])
    expect sweep("A", "[ b1 b2 b3 b4") == "OK scanned"
    expect sweep("A", "b4 b5 b6 b7 ]") == "OK scanned"
    expect ask("MISSING") == []
    for reads in ["b3 b4 b5", "b2 b3 b4 b5 b6"] {
      expect sweep("A", reads) == "OK scanned"
      expect ask("MISSING") == ["missing b8 | 108 | T8"]
    }
  })
}

test "a sweep under the wrong shelf's name is believed, until both shelves are swept again" {
  with_books(7, () => {
    scan_a()
    expect sweep("A", "[ c1 ]") == "OK scanned"
    expect missing_ids() == "b1 b2 b3 b4 b5 b6 b7"

    scan_a()
    expect sweep("B", "[ c1 ]") == "OK scanned"
    expect ask("MISSING") == []
    expect ask("REPORT A") == ["scanned A | 100 | 199"]
  })
}
