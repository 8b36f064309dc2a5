// What survives a crash, a power failure or a full disk.
import server/scenarios { power_loss, set_disk_fault, start }
import ../main { with_server }
import ./helpers { ask, check_in, send, sweep, tell, with_animal_books, with_books }

with scenarios

test "a loan that can't be saved isn't confirmed or shown" {
  with_server(() => {
    tell(["BOOK b1 520 SAG | Cosmos"])
    set_disk_fault(:full)
    expect send("desk", "LOAN b1") == "ERR down"
    expect ask("FIND b1") == ["no-shelf b1 | 520 SAG | Cosmos"]
  })
}

test "whatever fails, a confirmed loan is kept" {
  with_server(() => {
    tell(["BOOK b1 520 SAG | Cosmos"])
    reply = simulate(() => send("desk", "LOAN b1"))
    power_loss()
    start([])
    found = ask("FIND b1")
    expect found == ["on-loan b1 | 520 SAG | Cosmos"]
      or (reply != "OK" and found == ["no-shelf b1 | 520 SAG | Cosmos"])
  })
}

test "whatever fails, a confirmed return is kept" {
  with_server(() => {
    tell(["BOOK b1 520 SAG | Cosmos", "LOAN b1"])
    reply = simulate(() => send("desk", "RETURN b1"))
    power_loss()
    start([])
    found = ask("FIND b1")
    expect found == ["no-shelf b1 | 520 SAG | Cosmos"]
      or (reply != "OK" and found == ["on-loan b1 | 520 SAG | Cosmos"])
  })
}

test "whatever fails, a return to a place is saved whole or not at all, and a confirmed one is kept" {
  with_books(5, () => {
    tell(["LOAN b1"])
    reply = simulate(() => send("desk", "RETURN b1 cart"))
    power_loss()
    start([])
    found = ask("FIND b1")
    expect found == ["aside b1 | 101 | T1 | at cart"]
      or (reply != "OK" and found == ["on-loan b1 | 101 | T1"])
  })
}

test "whatever fails, a check-in is saved whole or not at all, and a confirmed one is kept" {
  with_books(5, () => {
    tell(["LOAN b1", "LOAN b2"])
    expect sweep("A", "[ b1 b2 ]") == "OK scanned"
    reply = simulate(() => check_in("A"))
    power_loss()
    start([])
    shown = ask("FIND b1") + ask("FIND b2")
    expect shown == ["found b1 | 101 | T1 | on A", "found b2 | 102 | T2 | on A"]
      or (not reply.starts_with("OK")
        and shown == ["on-loan b1 | 101 | T1", "on-loan b2 | 102 | T2"])
  })
}

test "whatever fails, a sweep is saved whole or not at all, and a confirmed one is kept" {
  with_animal_books(() => {
    expect send("scanner", "SWEEP B\n[\na\ny\n]") == "OK"
    reply = simulate(() => send("scanner", "DONE"))
    power_loss()
    start([])
    shown = ask("FIND a") + ask("MISSING")
    expect shown == ["found a | 100 | Ants | on B", "missing z | 900 | Zebras"]
      or (reply != "OK scanned" and shown == ["unscanned a | 100 | Ants"])
  })
}

test "whatever fails, a place's sweep is saved whole or not at all, and a confirmed one is kept" {
  with_books(5, () => {
    tell(["PUT b1 cart"])
    expect send("scanner", "SWEEP cart\nb2") == "OK"
    reply = simulate(() => send("scanner", "DONE"))
    power_loss()
    start([])
    shown = ask("FIND b1") + ask("FIND b2")
    expect shown == ["unscanned b1 | 101 | T1", "aside b2 | 102 | T2 | at cart"]
      or (reply != "OK scanned"
        and shown == ["aside b1 | 101 | T1 | at cart", "unscanned b2 | 102 | T2"])
  })
}

test "after a restart, an old scan still doesn't count against a book that's returned" {
  with_animal_books(() => {
    tell(["LOAN y"])
    expect sweep("B", "[ z ]") == "OK scanned"
    power_loss()
    start([])
    expect send("later", "RETURN y") == "OK"
    expect ask("FIND y") == ["unscanned y | 800 | Yaks"]
  })
}
