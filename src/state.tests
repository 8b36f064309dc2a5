// These tests make states that no request does. Most break a rule on purpose, since nothing else
// would notice if one were weakened.
import ./samples { call_number, range }

// Shelf A has been scanned, with one book on it. Another is on loan, and the third is in the cart.
fn sample_state() -> State {
  var sample = State()
  sample.put_shelf("A", range("100", "199"))
  sample.put_shelf("B", range("200", "299"))
  for id in ["shelved", "lent", "aside"] { sample.put_book(id, call_number("100"), "Ants") }

  sample.set_on_loan("lent", true)
  sample.put_place("cart")
  sample.set_aside("aside", "cart")
  var sweep = sample.begin_sweep("A")
  for mark in [Mark.left_end, :book("shelved"), :right_end] { sweep.add_read(sample.read_of(mark)) }

  _ = sample.finish_sweep(sweep)
  sample
}

// The edit is given the present time.
fn broken_rule<E>(make_edit: fn(edit State, Tick) fails E) -> Text? {
  broken_rule_from(sample_state(), make_edit)
}

fn broken_rule_from<E>(before: State, make_edit: fn(edit State, Tick) fails E) -> Text? {
  var after = copy before, tx = saved_state.fake_tx("", Moment.epoch())
  now = after.next_tick()
  make_edit(edit after, now)
  saved_state.run_rules(before, after, edit tx)
  "{(try tx.broken_rule).text()}"
}

fn broken_by_book(id: BookId, make_edit: fn(edit Book, Tick)) -> Text? {
  broken_rule((state, now) => expect state.books.update(id, book => make_edit(edit book, now)))
}

test "time never goes back" {
  expect broken_rule((state, _) => { state.clock = 0 }) == "time never goes back"
}

test "a book's time never goes back, or into the future" {
  rule = "a book's time never goes back, or into the future"
  expect broken_by_book("shelved", (book, now) => { book.accounted_at = now }) is none
  expect broken_by_book("shelved", (book, now) => { book.accounted_at = now + 1 }) == rule
  expect broken_by_book("shelved", (book, _) => { book.accounted_at -= 1 }) == rule
  expect broken_by_book("shelved", (book, now) => { book.scan_cutoff = now + 1 }) == rule
  expect broken_by_book("shelved", (book, _) => { book.scan_cutoff -= 1 }) == rule
}

test "what the desk does is dated, and takes the book off its shelf" {
  rule =
    "a book that's lent, returned, added or relabeled is off the shelves or checked in, as of now"
  expect broken_by_book("lent", (book, _) => { book.is_on_loan = false }) == rule
  expect broken_by_book("lent", (book, _) => { book.call_number = call_number("101") }) == rule
  expect broken_by_book("shelved", (book, _) => { book.title = "Emmets" }) is none
  expect broken_by_book("shelved", (book, now) => {
    book.is_on_loan = true
    book.accounted_at = now
  }) == rule

  expect broken_rule((state, now) => {
    state.books.put("new", Book {
      call_number: call_number("100"),
      title: "Ants",
      accounted_at: now - 1,
    })
  }) == rule
}

test "only a check-in ends a loan and leaves the book where it was read, and that's dated too" {
  rule =
    "a book that's lent, returned, added or relabeled is off the shelves or checked in, as of now"
  var before = sample_state()
  _ = sweep_of_a(edit before, "[ shelved lent ]")

  fault = each("none", "undated", "moved", "relabeled")
  expect broken_rule_from(
    before,
    (state, now) => expect state.books.update("lent", book => {
      book.check_in(if fault == "undated" { now - 1 } else { now })
      if fault == "moved" { book.record_read(:shelf("B"), now, now) }
      if fault == "relabeled" { book.call_number = call_number("101") }
    }),
  ) == if fault == "none" { none } else { rule }

  // No sweep has read it in this state.
  expect broken_by_book("lent", (book, now) => book.check_in(now)) == rule
}

test "a read is dated" {
  id = each("lent", "shelved")
  expect broken_by_book(id, (book, now) => book.record_read(:shelf("B"), now, now)) is none
  expect broken_by_book(id, (book, _) => { book.sighting = books.Sighting("B") })
    == "a book that's newly found on a shelf is there as of now"
}

test "a book that leaves its place is dated" {
  rule = "a book that leaves its place does so as of now"
  expect broken_by_book("aside", (book, now) => book.leave_place(now)) is none
  expect broken_by_book("aside", (book, now) => book.leave_place(now - 1)) == rule
  expect broken_by_book("aside", (book, now) => {
    book.placement = Placement { place: "show", at: now }
  }) == rule
}

test "a scan never starts or ends a loan" {
  expect broken_rule((state, now) => {
    state.set_on_loan("lent", false)
    state.places.put("cart", Place { reset_at: now })
  }) == "a scan never starts or ends a loan"

  expect broken_rule((state, now) => {
    state.set_on_loan("lent", false)
    state.shelves.put("A", Shelf { range: range("100", "199"), reset_at: now })
  }) == "a scan never starts or ends a loan"
}

test "a shelf with a new range hasn't been scanned" {
  rule = "a shelf with a new range hasn't been scanned"
  expect broken_rule((state, now) => {
    state.shelves.put("A", Shelf { ..state.shelf("A"), range: range("100", "299"), reset_at: now })
  }) == rule

  expect broken_rule((state, now) => {
    state.shelves.put("C", Shelf { range: range("100", "299"), reset_at: now - 1 })
  }) == rule
}

fn sweep_of_a(edit state: State, reads: Str) -> Progress {
  var sweep = state.begin_sweep("A")
  for word in reads.words() {
    sweep.add_read(state.read_of(match word {
      "[" => :left_end
      "]" => :right_end
      else => :book("{word}")
    }))
  }

  state.finish_sweep(sweep)
}

// The first release didn't save whether a listed book had been read since, so it opens like this.
fn list_in_older_data(edit state: State, id: BookId) {
  expect state.books.update(id, book => book.set_move_status(:awaiting_scan))
}

test "in older data, a move is over just if the scan has the book in order" {
  var state = State()
  state.put_shelf("A", range("100", "199"))
  for n in 1..=9 { state.put_book("b{n}", call_number("10{n}"), "Ants") }

  // It was saved after the pass, or before its last piece. Of the listed books, she had moved b2.
  _ = sweep_of_a(edit state, each("[ b1 b2 b3 b6 b4 b5 b7 b8", "[ b1 b2 b3 b6 b4 b5 b7 b8 b9 ]"))
  for id in ["b2", "b4", "b5"] { list_in_older_data(edit state, id) }

  expect sweep_of_a(edit state, "b7 b8 b9 ]") is :scanned
  expect state.ids_listed_on("A") == Set.of(["b4", "b5", "b6"])
}

test "in older data, a move that's over doesn't count against the very next sweep" {
  var state = State()
  state.put_shelf("A", range("100", "199"))
  for n in 1..=4 { state.put_book("b{n}", call_number("10{n}"), "Ants") }

  _ = sweep_of_a(edit state, "[ b1 b2 b3 b4 ]")
  for id in ["b2", "b3"] { list_in_older_data(edit state, id) }

  expect sweep_of_a(edit state, "b2 b3") is :scanned
}

test "in older data, two books from another shelf are still as good an overlap as any" {
  var state = State()
  state.put_shelf("A", range("100", "199"))
  for n in 1..=4 { state.put_book("b{n}", call_number("{n}00"), "Ants") }

  _ = sweep_of_a(edit state, "[ b1 b2 b3")
  for id in ["b2", "b3"] { list_in_older_data(edit state, id) }

  expect sweep_of_a(edit state, "b2 b3 b4 ]") is :scanned
}
