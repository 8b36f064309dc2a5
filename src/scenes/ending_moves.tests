// When a listed book's move is over, so that it counts as any other book does.
import server/scenarios { power_loss, start }
import ./helpers { ask, missing_ids, sweep, sweep_from, tell, with_books }

with scenarios

// There are ten books, and she has been told to move b3 and b4.
fn with_two_to_move(scenario: fn()) {
  with_books(10, () => {
    expect sweep("A", "[ b1 b2 b5 b6 b7 b8 b9 b3 b4 b10 ]") == "OK scanned"
    scenario()
  })
}

// The shelf is scanned, and b3 and b4 aren't on its list. But she may have moved them since they
// were read, so a sweep that meets the scan only at them mustn't join it.
fn expect_two_still_listed() {
  expect not ask("REPORT A").any(line => line.starts_with("move b3") or line.starts_with("move b4"))
  tell(["RETURN b2"])
  expect sweep("A", "[ b1 b2 b3 b4") == "OK partial"
}

// ## It's over

test "a book that a pass in pieces has shown back in order is missing if it's then stolen" {
  with_two_to_move(() => {
    expect sweep("A", "[ b1 b2 b3 b4 b5 b6") == "OK partial"
    expect sweep("A", "b5 b6 b7 b8 b9 b10 ]") == "OK scanned"
    expect sweep("A", "[ b1 b2 b4") == "OK partial"
    expect sweep("A", "b2 b4 b5 b6 b7 b8 b9 b10 ]") == "OK scanned"
    expect ask("MISSING") == ["missing b3 | 103 | T3"]
  })
}

test "two books that a pass in pieces has shown back in order are as good an overlap as any" {
  with_two_to_move(() => {
    expect sweep("A", "[ b1 b2 b3 b4 b5 b6") == "OK partial"
    expect sweep("A", "b5 b6 b7 b8 b9 b10 ]") == "OK scanned"
    tell(["LOAN b2", "RETURN b2"])
    expect sweep("A", "[ b1 b2 b3 b4") == "OK scanned"
    expect sweep("A", "b3 b4 b5 b6 b7 b8 b9 b10 ]") == "OK scanned"
    expect ask("REPORT A") == ["scanned A | 100 | 199"]
  })
}

test "two moves end though different pieces read the books, and the server restarts" {
  with_two_to_move(() => {
    expect sweep("A", "[ b1 b2 b3") == "OK partial"
    power_loss()
    start([])
    expect sweep_from("second", "A", "b2 b3 b4 b5 b6") == "OK partial"
    expect sweep_from("second", "A", "b5 b6 b7 b8 b9 b10 ]") == "OK scanned"
    power_loss()
    start([])
    expect sweep_from("third", "A", "[ b1 b2 b5") == "OK partial"
    expect sweep_from("third", "A", "b2 b5 b6 b7 b8 b9 b10 ]") == "OK scanned"
    expect ask("MISSING") == ["missing b3 | 103 | T3", "missing b4 | 104 | T4"]
  })
}

test "a move ends though readers have left other books beside it, and the desk lends one" {
  with_two_to_move(() => {
    // Going by this piece alone, it would be fewer moves to leave b8 to b10 where they are.
    expect sweep("A", "[ b1 b2 b8 b9 b10 b3 b4 b5") == "OK partial"
    tell(["LOAN b1"])
    expect sweep("A", "b4 b5 b6 b7 ]") == "OK scanned"
    expect sweep("A", "[ b2 b8 b9 b10 b4 b5") == "OK scanned"
    expect missing_ids() == "b3"
  })
}

test "a spot where she backed up can be swept again, from two marks before it to two after" {
  with_two_to_move(() => {
    (first, again) = each(
      ("[ b1 b2 b4 b3 b4 b5 b6 b7 b8 b9 b10 ]", "b1 b2 b3 b4 b5 b6"),
      ("[ b1 b3 b2 b3 b4 b5 b6 b7 b8 b9 b10 ]", "[ b1 b2 b3 b4 b5"),
      ("[ b1 b2 b3 b4 b5 b6 b7 b9 b8 b9 b10 ]", "b6 b7 b8 b9 b10 ]"),
    )
    expect sweep("A", first) == "OK scanned"
    expect ask("REPORT A").count(line => line.starts_with("move ")) == 1
    expect sweep("A", again) == "OK scanned"
    expect ask("REPORT A") == ["scanned A | 100 | 199"]
  })
}

// ## It isn't over

test "a piece doesn't end a move just because the book is in order with the rest of that piece" {
  with_two_to_move(() => {
    tell(["LOAN b9", "RETURN b9"])
    expect sweep("A", "b9 b3 b4 b10 ]") == "OK partial"

    // She now moves b3 and b4.
    expect sweep("A", "[ b1 b2 b3 b4") == "OK partial"
    expect missing_ids() == ""
  })
}

test "a pass doesn't end the move of a book that it didn't read" {
  with_two_to_move(() => {
    // She moves b3 before the first piece, and b4 after it.
    expect sweep("A", "[ b1 b2 b3 b5 b6") == "OK partial"
    expect sweep("A", "b5 b6 b7 b8 b9 b10 ]") == "OK scanned"
    expect ask("FIND b4") == ["unscanned b4 | 104 | T4"]
    expect missing_ids() == ""
  })
}

test "a move doesn't end until the book is read again, though it no longer needs moving" {
  with_two_to_move(() => {
    for n in 5..=9 { tell(["LOAN b{n}"]) }

    expect sweep("A", "[ b1 b2") == "OK scanned"
    expect_two_still_listed()
  })
}

test "a read out of order doesn't end a move, though the books that it had to pass then leave" {
  with_two_to_move(() => {
    tell(["RETURN b10"])
    expect sweep("A", "b1 b2 b5 b6 b7 b8 b9 b3 b4 b10 ]") == "OK partial"
    leaving = List.filled_by(each(4, 5), i => "b{5 + i}")
    match each("LOAN", "RETURN", "WITHDRAW", "BOOK", "SWEEP", "PUT") {
      "PUT" => for id in leaving { tell(["PUT {id} cart"]) }
      "BOOK" => for id in leaving { tell(["BOOK {id} 200 | Other"]) }
      "SWEEP" => expect sweep("B", leaving.join(" ")) == "OK partial"
      verb => for id in leaving { tell(["{verb} {id}"]) }
    }

    expect sweep("A", "[ b1 b2") == "OK scanned"
    expect_two_still_listed()
  })
}

test "a read out of order doesn't end a move, though thefts make it fewer to move another book" {
  with_two_to_move(() => {
    tell(["RETURN b10"])
    expect sweep("A", "b1 b2 b9 b3 b4 b10 ]") == "OK partial"
    expect sweep("A", "[ b1 b2") == "OK scanned"
    expect_two_still_listed()
  })
}
