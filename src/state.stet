// The stored data, and the changes that can be made to it. Each change edits a draft, which is
// discarded if the change is rejected.
part state_check_ins, state_moves, state_places, state_rules, state_sweeps

import server/saved_state
import server/store
import ./books { Book, Departure, MoveStatus, Placement }
import ./call_numbers { CallNumber, Range }
import ./moves { Entry, Move, Plan }
import ./names { BookId, Location, LocationName, PlaceName, ShelfName, Tick, Title }
import ./places { max_books_per_place, Place }
import ./rejection { Rejection }
import ./shelves { max_books_per_shelf, Progress, Shelf, Summary }
import ./stretches { Mark, Stretch }
import ./sweeps { Read, Sweep }

const max_books = 200_000
const max_shelves = 5_000
const max_places = 100

// This leaves room for the books that have left a shelf, until it's scanned to the end.
const max_sightings_per_shelf = 2 * max_books_per_shelf

data BookIndexes {
  call_number: store.Index<Text>,
  shelf: store.Index<ShelfName>,
  place: store.Index<PlaceName>,
}

BookIndexes is store.Indexes<BookId, Book> {
  fn add_keys(edit self, _id: BookId, book: Book) {
    @call_number.add(book.call_number.key)
    if book.sighting is some(seen) { @shelf.add(seen.shelf) }
    if book.placement is some(aside) { @place.add(aside.place) }
  }
}

pub type State {
  pub readonly clock: Tick = 0,
  pub readonly books: store.Table<BookId, Book, store.InMemory, BookIndexes> =
    store.Table(max_rows: max_books),
  pub readonly shelves: store.Table<ShelfName, Shelf> = store.Table(max_rows: max_shelves),
  pub readonly places: store.Table<PlaceName, Place> = store.Table(max_rows: max_places),
}

pub State is store.Tables

pub const database = saved_state.Database<State>.new()

pub fn State.new() -> State { State {} }

fn State.next_tick(edit self) -> Tick {
  @clock += 1
  @clock
}

pub spec fn State.has_book_as_in(self, earlier: State, id: BookId) -> Bool {
  match (earlier.books.row(id), @books.row(id)) {
    (some(was), some(book)) => book.is_as_before(was)
    (was, book) => was is none and book is none
  }
}

pub spec fn State.has_other_books_as_in(self, earlier: State, id: BookId) -> Bool {
  every other: BookId { other == id or @has_book_as_in(earlier, other) }
}

// Somebody has just had the book in their hands.
pub spec fn State.has_just_handled(self, id: BookId) -> Bool {
  @books.row(id) is some(book) and book.sighting is none and book.accounted_at == @clock
}

pub spec fn State.is_lent(self, id: BookId) -> Bool {
  @books.row(id) is some(book) and book.is_on_loan
}

pub spec fn State.place_of(self, id: BookId) -> PlaceName? { @books.row(id)?.placement?.place }

// ## The catalog

pub fn State.book(self, id: BookId) -> Book { @books.get(id) else fail Rejection.no_book }

fn State.belongs_in(self, id: BookId, range: Range) -> Bool {
  @books.get(id) is some(book) and range.holds(book.call_number)
}

// Walks the catalog in call number order.
pub fn State.each_book(self, within: Range?, visit: fn(BookId, Book)) {
  var rows = @books.all_by(it => it.call_number)
  if within is some(range) { rows = rows.from(range.first.key).before(range.end_key) }
  for row in take rows { visit(row.key(), row.value()) }
}

// Adds a book, or corrects its entry. A new call number takes it off its shelf, but leaves it in
// its place.
pub fn State.put_book(edit self, id: BookId, call_number: CallNumber, title: Title) {
  claim @clock == old @clock + 1 and identical(@shelves, old @shelves)
  claim @has_other_books_as_in(old self, id)
  claim if succeeds {
    @books.row(id) is some(book)
      and book.call_number == call_number
      and book.title == title
      and book.is_on_loan == (old self).is_lent(id)
      and (if (old @books).row(id) is some(was) {
        book.placement == was.placement and book.has_same_cutoffs(was)
      } else {
        book.placement is none
      })
      and if (old @books).row(id) is some(was) and was.call_number.key == call_number.key {
        book.sighting == was.sighting and book.accounted_at == was.accounted_at
      } else {
        @has_just_handled(id)
      }
  }

  now = @next_tick()
  if @books.get(id) is some(known) {
    if known.call_number.key != call_number.key { @take_off_shelf(id, now) }
    _ = @books.update(id, book => {
      book.call_number = call_number
      book.title = title
    })
  } else {
    if @books.size() >= max_books { fail Rejection.full }
    @books.insert(id, Book { call_number, title, accounted_at: now })
  }
}

pub fn State.withdraw(edit self, id: BookId) {
  claim @clock == old @clock + 1 and identical(@shelves, old @shelves)
  claim @has_other_books_as_in(old self, id)
  claim if succeeds { @books.row(id) is none }

  now = @next_tick()
  @take_off_shelf(id, now)
  @books.remove(id)
}

// Records a loan or a return. The desk has the book in its hands, so it's believed whatever was
// recorded before.
pub fn State.set_on_loan(edit self, id: BookId, is_on_loan: Bool) {
  claim @clock == old @clock + 1 and identical(@shelves, old @shelves)
  claim @has_other_books_as_in(old self, id)
  claim if succeeds { @is_lent(id) == is_on_loan and @has_just_handled(id) }
  claim if succeeds {
    @place_of(id) is none and @books.row(id)?.scan_cutoff == (old @books).row(id)?.scan_cutoff
  }

  claim if (old self).is_valid() { succeeds == ((old @books).row(id) is not none) }

  now = @next_tick()
  @take_off_shelf(id, now)
  _ = @books.update(id, book => {
    book.is_on_loan = is_on_loan
    book.placement = none
  })
}

fn State.take_off_shelf(edit self, id: BookId, now: Tick) {
  claim @clock == old @clock and identical(@shelves, old @shelves)
  claim @has_other_books_as_in(old self, id)
  claim if succeeds {
    (old @books).row(id) is some(was)
      and @books.row(id) is some(book)
      and book.has_same_entry(was)
      and book.sighting is none
      and book.accounted_at == now
      and book.placement == was.placement
      and book.has_same_cutoffs(was)
  }

  claim if (old self).is_valid() { succeeds == ((old @books).row(id) is not none) }

  sighting = @book(id).sighting
  _ = @books.update(id, book => book.take_off_shelf(now))
  if sighting is some(seen) { @update_moves_without(seen.shelf, Set.of([id])) }
}

// ## Shelves

// Returns a shelf as it stands now, without the books that the desk has handled or that have been
// read elsewhere since its sweeps.
pub fn State.shelf(self, name: ShelfName) -> Shelf {
  claim succeeds == (@shelves.row(name) is not none)
  claim if succeeds {
    @shelves.row(name) is some(stored)
      and result.range == stored.range
      and result.reset_at == stored.reset_at
      and every point: List<Mark> {
        every since: Tick {
          if result.covers(point, since) { stored.covers(point, since) }
        }
      }
  }

  claim if succeeds {
    every part in result.stretches {
      every mark in part.row() { @is_still_on(name, mark) }
    }
  }

  claim if succeeds and @shelves.row(name) is some(stored) and stored.is_tidy() {
    every part in result.stretches { part.has_no_repeats() }
  }

  claim if succeeds
      and @shelves.row(name) is some(stored)
      and stored.stretches is [scan]
      and scan.is_whole_shelf() {
    result.stretches is [rest]
      and rest.is_whole_shelf()
      and rest.row() == scan.row().filter(mark => @is_still_on(name, mark))
  }

  saved = @shelves.get(name) else fail Rejection.no_shelf
  Shelf {
    ..saved,
    stretches: saved.stretches.filter_map(part => part.keeping(mark => @is_still_on(name, mark))),
  }
}

fn State.is_still_on(self, shelf: ShelfName, mark: Mark) -> Bool {
  claim if mark is :book(id) { result == (@books.row(id)?.sighting?.shelf == shelf) }

  match mark {
    :left_end | :right_end => true
    :book(id) => @books.get(id) is some(book) and book.is_on(shelf)
    :stray(id) => not @books.has(id)
  }
}

pub spec fn State.is_summed_up_by(self, all_shelves: [Summary]) -> Bool {
  (every each in all_shelves {
    @shelves.row(each.name) is some(shelf) and each.sums_up(shelf)
  })
    and every name: ShelfName {
      if @shelves.row(name) is not none {
        any each in all_shelves { each.name == name }
      }
    }
}

// The shelves are in the order of their call numbers.
pub fn State.summaries(self) -> List<Summary> {
  claim @is_summed_up_by(result)

  var all = @shelves.all().map(row => row.value().summary(row.key()))
  spec unsorted = all
  prove every name: ShelfName {
    if @shelves.row(name) is not none {
      any each in unsorted { each.name == name }
    }
  }

  all.sort_by(shelf => shelf.range.first.key[..])
  all
}

fn State.ids_sighted_on(self, shelf: ShelfName) -> List<BookId> {
  claim every id: BookId {
    result.has(id) == (@books.row(id) is some(book) and book.is_on(shelf))
  }

  @books.all_with_key(it => it.shelf, shelf).keys()
}

// Returns what a shelf's sweeps read, without the books that have left since. The books that are
// still there, but whose sweeps have been forgotten, come last and in call number order.
pub fn State.marks_on(self, name: ShelfName) -> List<Mark> {
  claim succeeds == (@shelves.row(name) is not none)
  claim if succeeds {
    every id: BookId {
      result.has(:book(id)) == (@books.row(id)?.sighting?.shelf == name)
    }
  }

  swept = @shelf(name).marks()
  present = Set.of(swept)
  sighted = @ids_sighted_on(name)
  others = sighted
    .filter(id => not present.has(:book(id)))
    .sorted_by(id => @books.get(id)?.call_number.key else panic("it was just found"))
  prove every id in sighted { swept.has(:book(id)) or others.has(id) }
  swept + others.map(id => Mark.book(id))
}

// Adds a shelf, or changes its range.
pub fn State.put_shelf(edit self, name: ShelfName, range: Range) {
  claim @clock == old @clock + 1
  claim every id: BookId { @has_book_as_in(old self, id) }
  claim if succeeds { @shelves.row(name)?.range == range }
  claim if succeeds {
    if (old @shelves).row(name) is some(was) and not was.range.is_same_as(range) {
      @has_forgotten(old self, was.range, name)
    }
  }

  claim if succeeds and (old self).is_valid() { @is_valid() }

  now = @next_tick()
  if @shelves.get(name) is some(shelf) {
    if shelf.range.is_same_as(range) { return @shelves.put(name, Shelf { ..shelf, range }) }
    @forget_scans(shelf.range, now)
    @note_crossings(name, shelf.range, range)
  } else if @places.has(name) {
    fail Rejection.taken
  } else if @shelves.size() >= max_shelves {
    fail Rejection.full
  }

  @shelves.put(name, Shelf { range, reset_at: now })
}

pub fn State.remove_shelf(edit self, name: ShelfName) {
  claim if succeeds {
    @clock == old @clock + 1
      and @shelves.row(name) is none
      and (old @shelves).row(name) is some(was)
      and @has_forgotten(old self, was.range, name)
  }

  claim if succeeds {
    every id: BookId {
      if (old @books).row(id) is some(was) and was.is_on(name) {
        @has_just_handled(id)
          and @books.row(id) is some(book)
          and book.has_same_entry(was)
          and book.placement == was.placement
          and book.has_same_cutoffs(was)
      } else {
        @has_book_as_in(old self, id)
      }
    }
  }

  claim if succeeds and (old self).is_valid() { @is_valid() }

  shelf = @shelves.get(name) else fail Rejection.no_shelf
  now = @next_tick()
  @shelves.remove(name)
  @forget_scans(shelf.range, now)
  ids = @ids_sighted_on(name)
  for done, id in ids {
    invariant every each: BookId {
      if ids[..done].has(each) {
        @has_just_handled(each)
          and (old @books).row(each) is some(was)
          and @books.row(each) is some(book)
          and book.has_same_entry(was)
          and book.placement == was.placement
          and book.has_same_cutoffs(was)
      } else {
        @books.row(each) == (old @books).row(each)
      }
    }

    _ = @books.update(id, book => book.take_off_shelf(now))
  }
}

// When a shelf gives up its range, its books may have been shifted to any that shares the range.
fn State.forget_scans(edit self, range: Range, now: Tick) {
  claim @clock == old @clock and identical(@books, old @books)
  claim every name: ShelfName {
    @shelves.row(name) == after_forgetting((old @shelves).row(name), range, now)
  }

  all_shelves = @summaries()
  for done, shelf in all_shelves {
    invariant every name: ShelfName {
      @shelves.row(name) == after_forgetting((old @shelves).row(name), range, now)
        or (@shelves.row(name) == (old @shelves).row(name)
          and any each in all_shelves[done..] { each.name == name })
    }

    if shelf.range.overlaps(range) {
      @shelves.put(shelf.name, Shelf { range: shelf.range, reset_at: now })
    }
  }
}

// Apart from the one that's named, just the shelves that share the range have lost their scans.
spec fn State.has_forgotten(self, earlier: State, range: Range, name: ShelfName) -> Bool {
  every other: ShelfName {
    other == name
      or @shelves.row(other) == after_forgetting(earlier.shelves.row(other), range, @clock)
  }
}

spec fn after_forgetting(saved: Shelf?, range: Range, now: Tick) -> Shelf? {
  if saved is some(shelf) and shelf.range.overlaps(range) {
    Shelf { range: shelf.range, reset_at: now }
  } else {
    saved
  }
}
