// The queries. Each returns the lines of a listing, whose form README.md describes.
import ./books { Book }
import ./names { BookId, ShelfName }
import ./protocol { Query }
import ./shelves { Shelf }
import ./state { State }

pub fn run(state: State, query: Query) -> List<Text> {
  match query {
    :find(id) => [find(state, id)]
    :shelves => list_shelves(state)
  }
}

fn find(state: State, id: BookId) -> Text {
  book = state.book(id)
  "{if book.is_on_loan { "on-loan" } else { "unscanned" }} {describe(id, book)}"
}

// The shelves are listed in the order of their call numbers.
fn list_shelves(state: State) -> List<Text> {
  var all = state.shelves.all().to_list()
  all.sort_by(((_, shelf)) => shelf.range.first.key[..])
  all.map(((name, shelf)) => describe_shelf(name, shelf))
}

fn describe_shelf(name: ShelfName, shelf: Shelf) -> Text {
  "{shelf.progress().name} {name} | {shelf.range.first.label} | {shelf.range.last.label}"
}

fn describe(id: BookId, book: Book) -> Text { "{id} | {book.call_number.label} | {book.title}" }
