// The stored data, and the changes that can be made to it. Each change edits a draft, which is
// discarded if the change is rejected.
import server/saved_state
import server/store
import ./books { Book }
import ./call_numbers { CallNumber, Range }
import ./names { BookId, ShelfName, Tick, Title }
import ./rejection { Rejection }
import ./shelves { Progress, Shelf }
import ./stretches { Stretch }
import ./sweeps { max_books_per_shelf, Sweep }

const max_books = 200_000
const max_shelves = 5_000

pub type State {
  clock: Tick = 0,
  pub readonly books: store.Table<BookId, Book> = store.Table(max_rows: max_books),
  pub readonly shelves: store.Table<ShelfName, Shelf> = store.Table(max_rows: max_shelves),
}

pub State is store.Tables

pub State is saved_state.Stored {
  fn rules(_before: State, _after: State, edit _tx: saved_state.Tx) {}
}

pub const database = saved_state.Database<State>.new()

fn State.next_tick(edit self) -> Tick {
  @clock += 1
  @clock
}

// ## The catalog

pub fn State.book(self, id: BookId) -> Book { @books.get(id) else fail Rejection.no_book }

// Adds a book, or corrects its entry.
pub fn State.put_book(edit self, id: BookId, call_number: CallNumber, title: Title) {
  if @books.get(id) is some(book) {
    @books.put(id, Book { ..book, call_number, title })
  } else {
    if @books.size() >= max_books { fail Rejection.full }
    @books.insert(id, Book { call_number, title })
  }
}

pub fn State.withdraw(edit self, id: BookId) {
  if not @books.has(id) { fail Rejection.no_book }
  @books.remove(id)
}

// Records a loan or a return. The desk has the book in its hands, so it's believed whatever was
// recorded before.
pub fn State.set_on_loan(edit self, id: BookId, is_on_loan: Bool) {
  @books.put(id, Book { ..@book(id), is_on_loan })
}

// ## Shelves

pub fn State.shelf(self, name: ShelfName) -> Shelf {
  @shelves.get(name) else fail Rejection.no_shelf
}

// Adds a shelf, or changes its range.
pub fn State.put_shelf(edit self, name: ShelfName, range: Range) {
  if not @shelves.has(name) and @shelves.size() >= max_shelves { fail Rejection.full }
  @shelves.put(name, Shelf { range })
}

pub fn State.remove_shelf(edit self, name: ShelfName) {
  if not @shelves.has(name) { fail Rejection.no_shelf }
  @shelves.remove(name)
}

// ## Sweeps

pub fn State.begin_sweep(self, name: ShelfName) -> Sweep {
  if not @shelves.has(name) { fail Rejection.no_shelf }
  Sweep(name, @clock)
}

pub fn State.finish_sweep(edit self, sweep: Sweep) -> Progress {
  var shelf = @shelf(sweep.shelf)
  marks = sweep.marks.map(mark => if mark is :book(id) and not @books.has(id) {
    :stray(id)
  } else {
    mark
  })

  swept = Stretch.of(marks, sweep.begun_at) else fail Rejection.bad
  shelf.stretches = stretches.add_sweep(shelf.stretches, swept)
  if shelf.stretches.sum(part => part.book_count()) > max_books_per_shelf { fail Rejection.full }

  _ = @next_tick()
  @shelves.put(sweep.shelf, shelf)
  shelf.progress()
}
