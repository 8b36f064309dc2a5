// The stored data, and the changes that can be made to it. Each change edits a draft, which is
// discarded if the change is rejected.
import server/saved_state
import server/store
import ./books { Book }
import ./call_numbers { CallNumber }
import ./names { BookId, Title }
import ./rejection { Rejection }

const max_books = 200_000

pub type State { pub readonly books: store.Table<BookId, Book> = store.Table(max_rows: max_books) }

pub State is store.Tables

pub State is saved_state.Stored {
  fn rules(_before: State, _after: State, edit _tx: saved_state.Tx) {}
}

pub const database = saved_state.Database<State>.new()

// ## The catalog

pub fn State.put_book(edit self, id: BookId, call_number: CallNumber, title: Title) {
  if not @books.has(id) and @books.size() >= max_books { fail Rejection.full }
  @books.put(id, Book { call_number, title })
}
