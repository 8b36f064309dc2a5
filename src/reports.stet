// The queries. Each returns the lines of a listing, whose form README.md describes.
import ./books { Book }
import ./call_numbers { CallNumber }
import ./missing { Standing }
import ./moves { Entry, Move, Destination }
import ./names { BookId, PlaceName, ShelfName }
import ./protocol { Query }
import ./shelves { Shelf, Summary }
import ./state { State }
import ./stretches { Mark }

// The book isn't lent, set aside or on any shelf, and wherever it belongs has all been swept since
// it was last accounted for, and since it left for nowhere known or could have been brought there.
spec fn may_be_called_missing(state: State, book: Book) -> Bool {
  not book.is_on_loan
    and book.sighting is none
    and book.placement is none
    and (any name: ShelfName {
      state.shelves.row(name) is some(shelf) and shelf.range.holds(book.call_number)
    })
    and every name: ShelfName {
      if state.shelves.row(name) is some(shelf) and shelf.range.holds(book.call_number) {
        shelf.is_all_covered(max(book.accounted_at, book.scan_cutoff))
          and if book.departure is some(from) and from.shelf != name {
            shelf.is_all_covered(from.at)
          }
      }
    }
}

spec fn has_check_in_line(lines: [Text], state: State, id: BookId) -> Bool {
  state.books.row(id) is some(book) and lines.has(describe_check_in(id, book))
}

pub fn run(state: State, query: Query) -> List<Text> {
  // That's the only function that writes the word "missing".
  claim before describe_standing(id, _, standing) {
    if standing is :missing {
      state.books.row(id) is some(book) and may_be_called_missing(state, book)
    }
  }

  // A report has a "check-in" line for just the books that CHECKIN would return.
  claim before describe_check_in(id, _) {
    query is :report(name) and state.awaits_check_in(name, id)
  }

  claim if succeeds and query is :report(name) {
    every id: BookId {
      if state.awaits_check_in(name, id) { has_check_in_line(result, state, id) }
    }
  }

  // A shelf's report begins with that shelf's line in SHELVES.
  claim if succeeds and query is :report(name) and state.places.row(name) is none {
    any shelf in state.summaries() { shelf.name == name and result[0] == describe_shelf(shelf) }
  }

  claim if succeeds and query is :shelves {
    result == state.summaries().map(shelf => describe_shelf(shelf))
  }

  match query {
    :find(id) => [find(state, id)]
    :shelves => state.summaries().map(shelf => describe_shelf(shelf))
    :places =>
      state.places.all().keys().map(name => describe_place(name, books_aside(state, name).size))
    :missing => list_missing(state)
    :report(name) => if state.places.has(name) {
      shelving_list(state, name)
    } else {
      report(state, name)
    }
  }
}

fn standing_of(state: State, book: Book, all_shelves: [Summary]) -> Standing {
  proved require state.is_summed_up_by(all_shelves)
  claim if result is :missing { may_be_called_missing(state, book) }

  missing.standing(book, all_shelves)
}

fn find(state: State, id: BookId) -> Text {
  book = state.book(id)
  describe_standing(id, book, standing_of(state, book, state.summaries()))
}

fn list_missing(state: State) -> List<Text> {
  all_shelves = state.summaries()
  var lines = List<Text>()
  state.each_book(none, (id, book) => {
    if standing_of(state, book, all_shelves) is :missing {
      lines.push(describe_standing(id, book, :missing))
    }
  })

  lines
}

fn report(state: State, name: ShelfName) -> List<Text> {
  shelf = state.shelf(name)
  all_shelves = state.summaries()
  summary = all_shelves.first_where(each => each.name == name) else panic("it was just found")
  var lines: List<Text> = [describe_shelf(summary)]
  if shelf.progress() is :partial {
    for part in shelf.stretches {
      lines.push("swept {spell(part.first_gap().left)} to {spell(part.last_gap().right)}")
    }
  }

  lines.append(list_moves(state, name, all_shelves))
  lines.append(list_for_desk(state, state.marks_on(name)))
  lines.append(list_absent(state, name, shelf, all_shelves))
  lines
}

// Lists the books that belong on a shelf and weren't read there.
fn list_absent(state: State, name: ShelfName, shelf: Shelf, all_shelves: [Summary]) -> List<Text> {
  proved require state.is_summed_up_by(all_shelves)

  var lines = List<Text>()
  state.each_book(shelf.range, (id, book) => {
    if not book.is_on(name) {
      lines.push(describe_standing(id, book, standing_of(state, book, all_shelves)))
    }
  })

  lines
}

// Lists the books that were read, but aren't in the catalog or are still on loan.
fn list_for_desk(state: State, marks: [Mark]) -> List<Text> {
  claim if succeeds {
    every id: BookId {
      if marks.has(:book(id)) and state.is_lent(id) { has_check_in_line(result, state, id) }
    }
  }

  var lines = List<Text>()
  for mark in marks {
    match mark {
      :left_end | :right_end => {}
      :stray(id) => lines.push("unknown {id}")
      :book(id) => {
        book = state.book(id)
        if book.is_on_loan { lines.push(describe_check_in(id, book)) }
      }
    }
  }

  lines
}

// Lists a place's books in the order that she'd shelve them.
fn shelving_list(state: State, name: PlaceName) -> List<Text> {
  var here = books_aside(state, name)
  here.sort_by(((id, book)) => (book.call_number.key[..], id[..]))

  all_shelves = state.summaries()
  var lines: List<Text> = [describe_place(name, here.size)]
  for (id, book) in here {
    destination = match home_of(book.call_number, all_shelves) {
      some(home) => "for {home.name}"
      none => "no shelf"
    }

    lines.push("here {describe(id, book)} | {destination}")
  }

  lines.append(list_for_desk(state, state.marks_at(name)))
  lines
}

// A book that's still on loan isn't aside, though it may have been read there.
fn books_aside(state: State, name: PlaceName) -> List<(BookId, Book)> {
  state.ids_at(name).map(id => (id, state.book(id))).filter(((_, book)) => not book.is_on_loan)
}

spec fn is_line_for(line: Text, state: State, name: ShelfName, move: Move) -> Bool {
  any destination: Text {
    describe_move(state, move.entry, destination) returns text
      and line == text
      and (move.destination is :another_shelf
        or (describe_destination(state, name, move.destination) returns along
          and destination == along))
  }
}

fn list_moves(state: State, name: ShelfName, all_shelves: [Summary]) -> List<Text> {
  proved require state.is_summed_up_by(all_shelves)

  // There's a line for each move, in order, and one for a move along this shelf says where to.
  claim if succeeds {
    state.move_list(name) returns planned
      and result.size == planned.size
      and every at, move in planned { is_line_for(result[at], state, name, move) }
  }

  listed = state.move_list(name)
  var other_rows = Map<ShelfName, List<Entry>>(), lines = List<Text>()
  for done, move in listed {
    invariant lines.size == done
      and every at, line in lines { is_line_for(line, state, name, listed[at]) }

    destination = if move.destination is :another_shelf {
      describe_destination_elsewhere(state, edit other_rows, move.entry, all_shelves)
    } else {
      describe_destination(state, name, move.destination)
    }

    lines.push(describe_move(state, move.entry, destination))
  }

  lines
}

// `rows` has the shelves that this list has sent books to so far, as they'll then stand.
fn describe_destination_elsewhere(
  state: State,
  edit rows: Map<ShelfName, List<Entry>>,
  entry: Entry,
  all_shelves: [Summary],
) -> Text {
  // A book is only sent to a shelf whose range holds it.
  proved require state.is_summed_up_by(all_shelves)
  claim before describe_destination(_, name, _) {
    state.shelves.row(name) is some(shelf) and shelf.range.holds(entry.call_number)
  }

  home = home_of(entry.call_number, all_shelves) else return "no shelf"
  if home.progress is not :scanned {
    return describe_destination(state, home.name, :another_shelf)
  }

  if not rows.has(home.name) { rows[home.name] = state.plan(state.shelf(home.name)).staying }
  describe_destination(state, home.name, moves.insert(edit rows[home.name], entry))
}

// Returns the shelf that a book is sent to.
fn home_of(call_number: CallNumber, all_shelves: [Summary]) -> read Summary? {
  all_shelves.first_where(shelf => shelf.range.holds(call_number))
}

fn describe_check_in(id: BookId, book: Book) -> Text { "check-in {describe(id, book)}" }

fn describe_move(state: State, entry: Entry, destination: Str) -> Text {
  "move {describe(entry.id, state.book(entry.id))} | {destination}"
}

fn describe_destination(state: State, shelf: ShelfName, destination: Destination) -> Text {
  match destination {
    :another_shelf => "to {shelf}"
    :left_end => "to {shelf} at left end"
    :after(left) => "to {shelf} after {describe(left.id, state.book(left.id))}"
  }
}

fn describe_standing(id: BookId, book: Book, standing: Standing) -> Text {
  entry = describe(id, book)
  match standing {
    :on_loan => "on-loan {entry}"
    :found(shelf) => "found {entry} | on {shelf}"
    :aside(place) => "aside {entry} | at {place}"
    :missing => "missing {entry}"
    :unscanned => "unscanned {entry}"
    :no_shelf => "no-shelf {entry}"
  }
}

fn spell(mark: Mark) -> Str {
  match mark {
    :left_end => "["
    :right_end => "]"
    :book(id) | :stray(id) => id
  }
}

fn describe_shelf(shelf: Summary) -> Text {
  "{shelf.progress.name} {shelf.name} | {shelf.range.first.label} | {shelf.range.last.label}"
}

fn describe_place(name: PlaceName, count: Size) -> Text { "place {name} | {count}" }

fn describe(id: BookId, book: Book) -> Text { "{id} | {book.call_number.label} | {book.title}" }
