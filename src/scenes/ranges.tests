// Changing a shelf's range, or removing the shelf.
import server/scenarios { power_loss, start }
import ./helpers {
  ask, missing_ids, scan_a, send, sweep, sweep_from, tell, with_animal_books, with_books,
}

with scenarios

test "changing or removing a shelf forgets the scans of the shelves that shared its range" {
  with_animal_books(() => {
    tell(["SHELF B 500 | 899", "SHELF C 900 | 999"])
    for (name, reads) in [("A", "[ a b c d ]"), ("B", "[ y ]"), ("C", "[ ]")] {
      expect sweep(name, reads) == "OK scanned"
    }

    tell(["SHELF B 500 | 899"])
    expect missing_ids() == "e z"

    expect send("scanner", "SWEEP A\n[\n]") == "OK"
    expect send("desk", each("SHELF B 600 | 899", "REMOVE B")) == "OK"
    expect send("scanner", "DONE") == "ERR stale"
    expect missing_ids() == "z"
  })
}

test "removing a shelf counts as the desk having had its books, even during another's sweep" {
  with_animal_books(() => {
    expect sweep("B", "[ a y z ]") == "OK scanned"
    expect send("scanner", "SWEEP A\n[\na") == "OK"
    tell(["REMOVE B"])
    expect send("scanner", "b\nc\nd\ne\n]\nDONE") == "OK scanned"
    expect ask("REPORT A")[1..] == ["unscanned a | 100 | Ants"]
  })
}

test "a shelf can be scanned in pieces once its range is put right" {
  with_books(7, () => {
    tell(["BOOK b8 108 | T8"])
    scan_a()
    if each("a slip", "too narrow") == "a slip" {
      tell(["SHELF A 200 | 299"])
    } else {
      tell(["SHELF A 100 | 103"])
      scan_a()
    }

    tell(["SHELF A 100 | 199"])
    power_loss()
    start([])
    expect sweep_from("later", "A", "[ b1 b2 b3 b4 b5") == "OK partial"
    expect sweep_from("later", "A", "b4 b5 b6 b7 ]") == "OK scanned"
    expect ask("REPORT A") == ["scanned A | 100 | 199", "missing b8 | 108 | T8"]
  })
}

test "books that were to be moved along the shelf spoil an overlap, whatever becomes of its range" {
  with_books(7, () => {
    expect sweep("A", "[ b1 b2 b5 b6 b7 b3 b4 ]") == "OK scanned"
    match each("a slip", "a slip and a scan", "narrowed") {
      "narrowed" => tell(["SHELF A 105 | 199"])
      history => {
        tell(["SHELF A 200 | 299"])
        if history != "a slip" {
          expect sweep("A", "[ b1 b2 b5 b6 b7 b3 b4 ]") == "OK scanned"
        }

        tell(["SHELF A 100 | 199"])
      }
    }

    expect sweep("A", each("b7 b3 b4 ]", "b3 b4 ]")) == "OK partial"

    // She now moves b3 and b4.
    reply = sweep("A", "[ b1 b2 b3 b4")
    expect ask("MISSING") == []
    expect reply == "OK partial"
  })
}

test "a book that a range left out isn't missing if she puts it back behind the pass" {
  with_books(7, () => {
    scan_a()
    tell(["SHELF A 103 | 199", "SHELF A 100 | 199"])
    expect sweep("A", "[ b1 b3 b4") == "OK partial"
    expect sweep("A", "b3 b4 b5 b6 b7 ]") == "OK scanned"
    expect ask("FIND b2") == ["unscanned b2 | 102 | T2"]
  })
}

test "writing a label or a range with more zeros keeps the scan, unless the range reaches less far" {
  with_books(7, () => {
    scan_a()
    tell(["BOOK b3 103.00 | T3", "SHELF A 100.0 | 199"])
    expect ask("REPORT A") == ["scanned A | 100.0 | 199"]
    expect ask("FIND b3") == ["found b3 | 103.00 | T3 | on A"]

    tell(["SHELF A 100 | 199.0"])
    expect ask("REPORT A") == ["unscanned A | 100 | 199.0"]
  })
}
