// These tests keep a library of their own, with real shelves, and compare the reports with it.
import random
import ./call_numbers { CallNumber, Range }

// Books 2n and 2n + 1 are copies with the call number n. Shelf 0 holds the numbers 0 to 2, and
// shelf 1 holds 2 to 4, so books 4 and 5 may stand on either.
type BookNumber = Int where 0 <= it < 10
type ShelfNumber = Int where 0 <= it < 2
type Spot = Int where 0 <= it < 12

fn belongs(book: Int, shelf: Int) -> Bool { 2 * shelf <= book / 2 <= 2 * shelf + 2 }

// Readers only ever misplace this book. Two that are moved together can fool a join, as README.md
// says. The others get out of order when they're returned.
const wanderer = 3

type Event =
  | lend(BookNumber)
  | bring_back(BookNumber, ShelfNumber, Spot)
  | steal(BookNumber)
  | misplace(ShelfNumber, Spot)
  | sweep(ShelfNumber, Spot, Spot)

type Library {
  state: State = State(),
  rows: List<List<Int>> = [[0, 1, 2, 3, 4], [5, 6, 7, 8, 9]],
  lent: Set<Int> = Set(),
  stolen: Set<Int> = Set(),
}

fn label(n: Int) -> CallNumber { CallNumber.parse("{n}") else panic("not a call number") }

fn Library.new() -> Library {
  var library = Library {}
  for book in 0..10 { library.state.put_book("{book}", label(book / 2), "Title") }

  for shelf in 0..2 {
    range = Range.of(label(2 * shelf), label(2 * shelf + 2)) else panic("a backward range")
    library.state.put_shelf("{shelf}", range)
  }

  library
}

// Returns false if the book isn't on a shelf.
fn Library.pick_up(edit self, book: Int) -> Bool {
  was_there = @rows.any(row => row.has(book))
  for edit row in @rows { row.retain(other => other != book) }

  was_there
}

fn Library.put_down(edit self, book: Int, shelf: Int, spot: Int) {
  @rows[shelf].insert(min(spot, @rows[shelf].size), book)
}

fn Library.sweep(edit self, shelf: Int, first: Int, last: Int) {
  marks = [Mark.left_end] + @rows[shelf].map(book => Mark.book("{book}")) + [Mark.right_end]
  var sweep = @state.begin_sweep("{shelf}")
  for at, mark in marks {
    if first <= at <= last { sweep.add_read(mark, @state.clock) }
  }

  if sweep.reads.size >= 2 { _ = @state.finish_sweep(sweep) }
}

fn Library.live_through(edit self, event: Event) {
  match event {
    :lend(book) => if @pick_up(book) {
      @lent.add(book)
      @state.set_on_loan("{book}", true)
    }
    :bring_back(book, shelf, spot) => if @lent.has(book) {
      @lent.swap_remove(book)
      @state.set_on_loan("{book}", false)
      @put_down(book, shelf, spot)
    }
    :steal(book) => if @pick_up(book) { @stolen.add(book) }
    :misplace(shelf, spot) => if @pick_up(wanderer) { @put_down(wanderer, shelf, spot) }
    :sweep(shelf, a, b) => @sweep(shelf, min(a, b), max(a, b))
  }
}

fn Library.scan_everything(edit self) {
  for shelf in 0..2 { @sweep(shelf, 0, 11) }
}

fn number_in(line: Str, word: Int) -> Int {
  line.words().list()[word].to_int() else panic("no number")
}

fn Library.called_missing(self) -> List<Int> {
  run(@state, :missing).map(line => number_in(line, 1))
}

fn Library.moves(self, shelf: Int) -> List<Text> {
  run(@state, :report("{shelf}")).filter(line => line.starts_with("move "))
}

// Does just what a line of the move list says.
fn Library.follow(edit self, line: Str) {
  book = number_in(line, 1)
  place = line.split('|').list()[3]
  shelf = number_in(place, 1)
  expect @pick_up(book)
  spot = if place.ends_with("at left end") {
    0
  } else {
    1 + (@rows[shelf].find(number_in(place, 3)) else panic("its neighbor isn't there"))
  }

  @put_down(book, shelf, spot)
}

fn Library.expect_no_false_alarm(self) {
  for book in @called_missing() {
    expect not @lent.has(book)
    is_home = any shelf in 0..2 { belongs(book, shelf) and @rows[shelf].has(book) }
    expect not is_home or book == wanderer
  }
}

test "a book that's on loan, or that has stayed on its own shelf, is never called missing" (
  events: List<Event>,
) {
  var library = Library()
  for event in events {
    library.live_through(event)
    library.expect_no_false_alarm()
  }
}

// Generated lists are too short to join many sweeps.
test "nor is it in a long history that's mostly sweeps" {
  for seed in 0..100 {
    var library = Library(), rng = random.new(u64(seed))
    for _ in 0..200 {
      (book, shelf, spot) = (rng.below(10), rng.below(2), rng.below(6))
      library.live_through(match rng.below(10) {
        0 => :lend(book)
        1..=3 => :bring_back(book, shelf, spot)
        4 => :misplace(shelf, spot)
        else => :sweep(shelf, spot, spot + 1 + rng.below(5))
      })

      library.expect_no_false_alarm()
    }
  }
}

test "after two rounds of scans, the missing books are just those that were stolen" (
  events: List<Event>,
) {
  var library = Library()
  for event in events { library.live_through(event) }

  library.scan_everything()
  expect library.called_missing().all(book => library.stolen.has(book))
  library.scan_everything()
  expect library.called_missing() == library.stolen.keys().sorted()
}

test "following a shelf's move list puts it in order" (events: List<Event>, shelf: ShelfNumber) {
  var library = Library()
  for event in events { library.live_through(event) }

  library.scan_everything()
  for line in library.moves(shelf) { library.follow(line) }

  row = library.rows[shelf]
  expect row.all(book => belongs(book, shelf)) and row.map(book => book / 2).is_sorted()
  library.scan_everything()
  expect library.moves(shelf).is_empty()
}
