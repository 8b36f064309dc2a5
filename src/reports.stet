// The queries. Each returns the lines of a listing, whose form README.md describes.
import ./books { Book }
import ./names { BookId }
import ./protocol { Query }
import ./state { State }

pub fn run(state: State, query: Query) -> List<Text> {
  match query {
    :find(id) => [find(state, id)]
  }
}

fn find(state: State, id: BookId) -> Text {
  book = state.book(id)
  "{if book.is_on_loan { "on-loan" } else { "unscanned" }} {describe(id, book)}"
}

fn describe(id: BookId, book: Book) -> Text { "{id} | {book.call_number.label} | {book.title}" }
