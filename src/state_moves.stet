// A shelf's move list as it is now, and which of its books are listed (see books.MoveStatus).
part of state

// A book isn't in the row while it's on loan or unknown.
spec fn State.entry_for(self, mark: Mark) -> Entry? {
  if mark is :book(id) and @books.row(id) is some(book) and not book.is_on_loan {
    Entry { id, call_number: book.call_number }
  } else {
    none
  }
}

// The books of a whole scan from left to right, without those that have left the shelf since.
pub spec fn State.row_of(self, name: ShelfName, scan: Stretch) -> [Entry] {
  scan.row().filter(mark => @is_still_on(name, mark)).filter_map(mark => @entry_for(mark))
}

pub fn State.move_list(self, name: ShelfName) -> List<Move> {
  claim succeeds == (@shelves.row(name) is not none)
  claim if succeeds and @is_valid() and @shelves.row(name) is some(stored) {
    every scan in stored.stretches {
      if scan.is_whole_shelf() {
        moves.is_best_list(result, @row_of(name, scan), stored.range)
      }
    }
  }

  shelf = @shelf(name)
  moves.list(@plan(shelf), shelf.range)
}

fn State.row_on(self, shelf: Shelf) -> List<Entry> {
  claim moves.is_distinct(result)
  claim result == shelf.marks().filter_map(mark => @entry_for(mark))

  @entries_for(shelf.marks())
}

fn State.entries_for(self, marks: [Mark]) -> List<Entry> {
  marks.filter_map(mark => {
    if mark is :book(id) and @books.get(id) is some(book) and not book.is_on_loan {
      Entry { id, call_number: book.call_number }
    } else {
      none
    }
  })
}

// The fewest moves for part of a shelf may be too many for the whole. So until it's scanned to both
// ends, only the books from other shelves are moved, and none is known to stay.
pub fn State.plan(self, shelf: Shelf) -> Plan {
  claim if shelf.stretches is [scan] and scan.is_whole_shelf() and scan.has_no_repeats() {
    moves.is_best_plan(result, scan.row().filter_map(mark => @entry_for(mark)), shelf.range)
  }

  row = @row_on(shelf)
  if shelf.progress() is :scanned { return moves.plan(row, shelf.range) }
  Plan { staying: [], moving: moves.from_other_shelves(row, shelf.range) }
}

// The book is as it was, except that its move may have ended if it wasn't awaiting a read.
spec fn State.has_only_settled(self, earlier: State, id: BookId) -> Bool {
  match (earlier.books.row(id), @books.row(id)) {
    (some(was), some(book)) => book.has_same_entry(was)
      and book.accounted_at == was.accounted_at
      and book.sighting?.shelf == was.sighting?.shelf
      and book.placement == was.placement
      and book.has_same_cutoffs(was)
      and (if was.has_crossed_range() { book.has_crossed_range() })
      and if was.move_status() is :awaiting_read { book.move_status() is :awaiting_read }
    (was, book) => was is none and book is none
  }
}

// An earlier release may have sorted a scan in another order, or saved it without ending the moves
// that it showed were made.
fn State.catch_up_older_data(edit self, name: ShelfName, shelf: Shelf) {
  claim @clock == old @clock and identical(@shelves, old @shelves)
  claim every id: BookId { @has_only_settled(old self, id) }
  claim if (old self).is_valid() { @is_valid() }

  @mark_moves(shelf)
  @end_moves(shelf, @ids_listed_on(name))
}

// Decides which books are listed after a sweep. `listed` has those that were before it.
fn State.settle_moves(edit self, shelf: Shelf, listed: Set<BookId>) {
  claim @clock == old @clock and identical(@shelves, old @shelves)
  claim every id: BookId { @has_only_settled(old self, id) }
  claim if (old self).is_valid() { @is_valid() }

  // The books that await a new read come first, so that the last step leaves them alone. No read
  // shows a book back in order while the range leaves it out.
  @mark_moves(shelf)
  @await_reads(listed.keys().filter(id => not @belongs_in(id, shelf.range)))

  // Until the shelf is scanned there's no new list, so she may still be working through the last.
  if shelf.progress() is :scanned {
    @end_moves(shelf, listed)
  } else {
    @defer_to_whole_scan(listed)
  }
}

// Lists the books that a shelf's plan moves along it. The fewest moves may be different ones after
// a book has left, so this has to follow that too, and not only a sweep.
fn State.mark_moves(edit self, shelf: Shelf) {
  claim @clock == old @clock and identical(@shelves, old @shelves)
  claim every id: BookId { @has_book_as_in(old self, id) }

  along = @plan(shelf).moving.filter(entry => shelf.range.holds(entry.call_number))
  @await_reads(along.map(entry => entry.id))
}

// Lists these books, so that only a new read can end their moves.
fn State.await_reads(edit self, ids: [BookId]) {
  claim @clock == old @clock and identical(@shelves, old @shelves)
  claim every id: BookId { @has_book_as_in(old self, id) }

  for each in ids {
    if @books.get(each) is some(known) and known.move_status() is not :awaiting_read {
      _ = @books.update(each, book => book.set_move_status(:awaiting_read))
    }
  }
}

// A read unlists a book. This puts back those of `listed` that were just read, for a whole scan to
// judge.
fn State.defer_to_whole_scan(edit self, listed: Set<BookId>) {
  claim @clock == old @clock and identical(@shelves, old @shelves)
  claim every id: BookId { @has_book_as_in(old self, id) }

  for each in listed {
    if @books.get(each) is some(known) and not known.is_listed() {
      _ = @books.update(each, book => book.set_move_status(:awaiting_scan))
    }
  }
}

fn State.ids_listed_on(self, name: ShelfName) -> Set<BookId> {
  Set.of(@ids_sighted_on(name).filter(id => @books.get(id) is some(book) and book.is_listed()))
}

fn State.awaits_scan(self, id: BookId) -> Bool {
  @books.get(id) is some(book) and book.move_status() is :awaiting_scan
}

spec fn State.has_ended_move(self, earlier: State, id: BookId) -> Bool {
  earlier.awaits_scan(id)
    and earlier.books.row(id) is some(was)
    and @books.row(id) is some(book)
    and book.has_same_entry(was)
    and book.placement == was.placement
    and book.has_same_cutoffs(was)
    and book.accounted_at == was.accounted_at
    and book.has_crossed_range() == was.has_crossed_range()
    and book.sighting?.shelf == was.sighting?.shelf
}

// Once a shelf is scanned, a listed book's move is over if it was read in order. That waits for the
// whole scan, since a piece may have too little of the shelf to show which books are out of order.
fn State.end_moves(edit self, shelf: Shelf, listed: Set<BookId>) {
  claim @clock == old @clock and identical(@shelves, old @shelves)
  claim every id: BookId {
    @has_book_as_in(old self, id) or @has_ended_move(old self, id)
  }

  waiting = listed.filter(id => @awaits_scan(id))
  if shelf.progress() is not :scanned or waiting.is_empty() { return }

  back = moves.back_in_order(@row_on(shelf), shelf.range, listed)
  for id in waiting {
    status: MoveStatus = if back.has(id) { :unlisted } else { :awaiting_read }
    _ = @books.update(id, book => book.set_move_status(status))
  }
}

// Brings a shelf's listed books up to date, now that some others have left it.
fn State.update_moves_without(edit self, name: ShelfName, gone: Set<BookId>) {
  claim @clock == old @clock and identical(@shelves, old @shelves)
  claim every id: BookId { @has_book_as_in(old self, id) }

  @mark_moves(@shelf(name))
  listed = @ids_listed_on(name)
  if not listed.any(id => @awaits_scan(id)) { return }

  // A book that's only in order without them was out of order when it was read.
  saved = @shelves.get(name) else fail Rejection.no_shelf
  unsettled = listed.union(gone)
  for part in saved.stretches {
    before = @entries_for(part.marks())
      .filter(entry => gone.has(entry.id) or @is_still_on(name, :book(entry.id)))
    after = before.filter(entry => not gone.has(entry.id))
    were_back = moves.back_in_order(before, saved.range, unsettled)
    @await_reads(moves.back_in_order(after, saved.range, listed).difference(were_back).keys())
  }
}

// Remembers which of a shelf's books a change of its range leaves out or takes in.
fn State.note_crossings(edit self, name: ShelfName, was: Range, range: Range) {
  claim @clock == old @clock and identical(@shelves, old @shelves)
  claim every id: BookId { @has_book_as_in(old self, id) }

  for id in @ids_sighted_on(name) {
    if @belongs_in(id, was) != @belongs_in(id, range) {
      _ = @books.update(id, book => book.set_crossed_range(true))
    }
  }
}

spec fn State.has_ended_crossing(self, earlier: State, id: BookId) -> Bool {
  earlier.books.row(id) is some(was)
    and @books.row(id) is some(book)
    and book.has_ended_crossing(was)
}

// A change of range forgets the scan, so all the books in this one have been read since, and the
// shelf has a new list.
fn State.end_crossings(edit self, whole: Stretch) {
  claim @clock == old @clock and identical(@shelves, old @shelves)
  claim every id: BookId {
    @books.row(id) == (old @books).row(id) or @has_ended_crossing(old self, id)
  }

  claim if (old self).is_valid() { @is_valid() }

  for mark in whole.marks() {
    if mark is :book(id) and @books.get(id) is some(known) and known.has_crossed_range() {
      _ = @books.update(id, book => book.set_crossed_range(false))
    }
  }
}
