// These tests break each rule on purpose. The requests never do, so nothing else would notice if
// one were weakened.

fn number(label: Str) -> CallNumber { CallNumber.parse(label) else panic("not a call number") }

fn range(first: Str, last: Str) -> Range {
  Range.of(number(first), number(last)) else panic("a backward range")
}

// Shelf A has been scanned, with one book on it, and the other is on loan.
fn sample_state() -> State {
  var sample = State()
  sample.put_shelf("A", range("100", "199"))
  sample.put_shelf("B", range("200", "299"))
  for id in ["shelved", "lent"] { sample.put_book(id, number("100"), "Ants") }

  sample.set_on_loan("lent", true)
  var sweep = sample.begin_sweep("A")
  for mark in [Mark.left_end, :book("shelved"), :right_end] { sweep.add_read(sample.read_of(mark)) }

  _ = sample.finish_sweep(sweep)
  sample
}

// The edit is given the present time.
fn broken_rule<E>(make_edit: fn(edit State, Tick) fails E) -> Text? {
  before = sample_state()
  var after = copy before, tx = saved_state.fake_tx("", Moment.epoch())
  now = after.next_tick()
  make_edit(edit after, now)
  saved_state.run_rules(before, after, edit tx)
  "{(try tx.broken_rule).text()}"
}

fn broken_by_book(id: BookId, make_edit: fn(edit Book, Tick)) -> Text? {
  broken_rule((state, now) => expect state.books.update(id, book => make_edit(edit book, now)))
}

test "time never goes back" {
  expect broken_rule((state, _) => { state.clock = 0 }) == "time never goes back"
}

test "a book's time never goes back, or into the future" {
  rule = "a book's time never goes back, or into the future"
  expect broken_by_book("shelved", (book, now) => { book.accounted_at = now }) is none
  expect broken_by_book("shelved", (book, now) => { book.accounted_at = now + 1 }) == rule
  expect broken_by_book("shelved", (book, _) => { book.accounted_at -= 1 }) == rule
}

test "what the desk does is dated, and takes the book off its shelf" {
  rule = "a book that's lent, returned, added or relabeled is off the shelves as of now"
  expect broken_by_book("lent", (book, _) => { book.is_on_loan = false }) == rule
  expect broken_by_book("lent", (book, _) => { book.call_number = number("101") }) == rule
  expect broken_by_book("shelved", (book, _) => { book.title = "Emmets" }) is none
  expect broken_by_book("shelved", (book, now) => {
    book.is_on_loan = true
    book.accounted_at = now
  }) == rule

  expect broken_rule((state, now) => {
    state.books.put("new", Book {
      call_number: number("100"),
      title: "Ants",
      accounted_at: now - 1,
    })
  }) == rule
}

test "a read is dated" {
  id = each("lent", "shelved")
  expect broken_by_book(id, (book, now) => book.record_read("B", now, now)) is none
  expect broken_by_book(id, (book, _) => { book.sighting = books.Sighting { shelf: "B" } })
    == "a book that's newly found on a shelf is there as of now"
}

test "a scan never starts or ends a loan" {
  expect broken_rule((state, now) => {
    state.set_on_loan("lent", false)
    state.shelves.put("A", Shelf { range: range("100", "199"), reset_at: now })
  }) == "a scan never starts or ends a loan"
}

test "a shelf with a new range hasn't been scanned" {
  rule = "a shelf with a new range hasn't been scanned"
  expect broken_rule((state, now) => {
    state.shelves.put("A", Shelf { ..state.shelf("A"), range: range("100", "299"), reset_at: now })
  }) == rule

  expect broken_rule((state, now) => {
    state.shelves.put("C", Shelf { range: range("100", "299"), reset_at: now - 1 })
  }) == rule
}
