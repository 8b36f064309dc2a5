// The queries. Each returns the lines of a listing, whose form README.md describes.
import ./books { Book }
import ./names { BookId, ShelfName }
import ./protocol { Query }
import ./shelves { Shelf }
import ./state { State }
import ./stretches { Mark }

pub fn run(state: State, query: Query) -> List<Text> {
  match query {
    :find(id) => [find(state, id)]
    :shelves => list_shelves(state)
    :report(name) => report(state, name)
  }
}

fn find(state: State, id: BookId) -> Text {
  book = state.book(id)
  if book.is_on_loan { return "on-loan {describe(id, book)}" }
  if book.sighting is some(seen) { return "found {describe(id, book)} | on {seen.shelf}" }
  "unscanned {describe(id, book)}"
}

// The shelves are listed in the order of their call numbers.
fn list_shelves(state: State) -> List<Text> {
  var all = state.shelves.all().to_list()
  all.sort_by(((_, shelf)) => shelf.range.first.key[..])
  all.map(((name, shelf)) => describe_shelf(name, shelf))
}

fn report(state: State, name: ShelfName) -> List<Text> {
  shelf = state.shelf(name)
  var lines: List<Text> = [describe_shelf(name, shelf)]
  if shelf.progress() is :partial {
    for part in shelf.stretches {
      lines.push("swept {spell(part.first_gap().left)} to {spell(part.last_gap().right)}")
    }
  }

  for mark in shelf.marks() {
    match mark {
      :left_end | :right_end => {}
      :stray(id) => lines.push("unknown {id}")
      :book(id) => {
        book = state.book(id)
        if book.is_on_loan { lines.push("check-in {describe(id, book)}") }
      }
    }
  }

  lines
}

fn spell(mark: Mark) -> Str {
  match mark {
    :left_end => "["
    :right_end => "]"
    :book(id) | :stray(id) => id
  }
}

fn describe_shelf(name: ShelfName, shelf: Shelf) -> Text {
  "{shelf.progress().name} {name} | {shelf.range.first.label} | {shelf.range.last.label}"
}

fn describe(id: BookId, book: Book) -> Text { "{id} | {book.call_number.label} | {book.title}" }
