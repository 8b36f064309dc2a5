// What the desk and other scanners do in the middle of a shelf's sweep.
import tasks
import server/scenarios
import ./helpers {
  ask, missing_ids, scan_a, send, sweep, sweep_from, tell, with_animal_books, with_books,
}

with scenarios

// A sweep is only refused because another was saved, so among three the third try has to succeed.
fn sweep_in_turn(shelf: Str, reads: Str) -> Text {
  for _ in 0..2 {
    reply = sweep_from(reads, shelf, reads)
    if reply != "ERR stale" { return reply }
  }

  sweep_from(reads, shelf, reads)
}

// ## The desk

test "a book that's lent during a sweep isn't taken to be on the shelf" {
  with_animal_books(() => {
    expect send("scanner", "SWEEP B\n[\ny") == "OK"
    tell(["LOAN y"])
    expect send("scanner", "z\n]\nDONE") == "OK scanned"
    expect ask("REPORT B") == ["scanned B | 600 | 999", "on-loan y | 800 | Yaks"]
  })
}

test "a book that the desk handles after it's read is off the shelf, though the sweep goes on" {
  with_animal_books(() => {
    expect send("scanner", "SWEEP A\n[\na\nc") == "OK"
    tell(
      each(
        ["LOAN c", "RETURN c"],
        ["RETURN c"],
        ["BOOK c 310 | Cats"],
        ["WITHDRAW c", "BOOK c 300 | Cats"],
      )
    )
    expect send("scanner", "b\nd\ne\n]\nDONE") == "OK scanned"
    [_, line] = ask("REPORT A") else panic("there should be no moves")
    expect line.starts_with("unscanned c |")
  })
}

test "a book that the desk handles during a sweep is on the shelf if it's read afterward" {
  with_animal_books(() => {
    expect send("scanner", "SWEEP B\n[") == "OK"
    tell(["LOAN y", "RETURN z"])
    expect send("scanner", "y\nz\n]\nDONE") == "OK scanned"
    expect ask("REPORT B") == ["scanned B | 600 | 999", "check-in y | 800 | Yaks"]
  })
}

test "a loan during a sweep doesn't keep it from joining an earlier one" {
  with_animal_books(() => {
    expect sweep("A", "[ a b c d") == "OK partial"
    expect send("scanner", "SWEEP A\nb\nc") == "OK"
    tell(["LOAN c"])
    expect send("scanner", "d\ne\n]\nDONE") == "OK scanned"
  })
}

test "a book that's withdrawn after it's read isn't unknown, and doesn't spoil the join" {
  with_animal_books(() => {
    expect sweep("A", "[ a b c d") == "OK partial"
    expect send("scanner", "SWEEP A\nb\nc") == "OK"
    tell(["WITHDRAW c"])
    expect send("scanner", "d\ne\n]\nDONE") == "OK scanned"
    expect ask("REPORT A") == ["scanned A | 100 | 599"]
  })
}

test "a sweep that a loan leaves with one book doesn't undo the shelf's scan" {
  with_animal_books(() => {
    expect sweep("A", "[ a b d e ]") == "OK scanned"
    expect send("scanner", "SWEEP A\na\nb") == "OK"
    tell(["LOAN b"])
    expect send("scanner", "DONE") == "ERR stale"
    expect ask("MISSING") == ["missing c | 300 | Cats"]
  })
}

test "a loan and a return that race with the end of a sweep make no book missing" {
  with_animal_books(() => {
    tell(["LOAN y"])
    expect send("scanner", "SWEEP B\n[\n]") == "OK"
    replies = simulate(only: [], () => {
      lines = [("scanner", "DONE"), ("desk", "LOAN z"), ("book drop", "RETURN y")]
      tasks.map(lines, ((client, line)) => send(client, line))
    })

    expect replies == ["OK scanned", "OK", "OK"]
    expect missing_ids() == ""
  })
}

// ## Other scanners

test "scanners that sweep one shelf at once take turns, and have their sweeps joined" {
  with_animal_books(() => {
    replies = simulate(only: [], () => {
      tasks.map(["[ a b", "a b c d", "c d e ]"], reads => sweep_in_turn("A", reads))
    })

    expect replies.sorted() == ["OK partial", "OK partial", "OK scanned"]
  })
}

test "a slow sweep doesn't take back a book that another scanner has read since" {
  with_animal_books(() => {
    expect send("slow", "SWEEP B\n[\ny\na") == "OK"
    expect sweep("A", "[ a b") == "OK partial"
    expect send("slow", "z\n]\nDONE") == "OK scanned"
    expect ask("FIND a") == ["found a | 100 | Ants | on A"]
    expect ask("REPORT B") == ["scanned B | 600 | 999"]
  })
}

test "a slow sweep's read isn't lost when the shelf that had the book listed is swept without it" {
  with_animal_books(() => {
    expect sweep("A", "[ e a b c d ]") == "OK scanned"
    expect send("slow", "SWEEP B\n[\ny\ne") == "OK"
    tell(["LOAN a"])
    expect sweep("A", "[ b c d ]") == "OK scanned"
    expect send("slow", "z\n]\nDONE") == "OK scanned"
    expect missing_ids() == ""
    expect ask("REPORT B")[1..] == ["move e | 500 | Eels | to A after d | 400 | Dogs"]
  })
}

test "a slow sweep doesn't undo one of the same shelf that was confirmed meanwhile" {
  with_animal_books(() => {
    expect send("slow", "SWEEP A\n[\nb\na\nc\nd\ne\n]") == "OK"
    expect sweep("A", "[ a b z c d e ]") == "OK scanned"
    reply = send("slow", "DONE")
    expect sweep("B", "[ y ]") == "OK scanned"
    expect missing_ids() == ""
    expect ask("REPORT A")[1..] == ["move z | 900 | Zebras | to B after y | 800 | Yaks"]
    expect reply == "ERR stale"
  })
}

test "a slow sweep doesn't join a later one on books that have been to the desk and back" {
  with_animal_books(() => {
    expect send("slow", "SWEEP A\n[\na\nb\nc") == "OK"
    tell(["LOAN b", "LOAN c", "RETURN b", "RETURN c"])

    // They're put back at the right end, and neither sweep reaches d or e.
    expect sweep("A", "b c ]") == "OK partial"
    reply = send("slow", "DONE")
    expect missing_ids() == ""
    expect reply == "ERR stale"
  })
}

test "a book that's read on two shelves is found where the first sweep to end read it" {
  with_books(7, () => {
    expect sweep("A", "[ c1 b1 b2 b3 b4 b5 b6 b7 ]") == "OK scanned"
    expect send("first", "SWEEP A\n[\nc1") == "OK"
    expect send("second", "SWEEP B\n[\nc1") == "OK"
    expect send("first", "b1\nDONE") == "OK scanned"
    expect send("second", "]\nDONE") == "OK scanned"
    expect ask("FIND c1") == ["found c1 | 201 | C1 | on A"]
    scan_a()
    expect ask("FIND c1") == ["unscanned c1 | 201 | C1"]
  })
}
