// A shelf's move list, as it is now.
part of state

// A book that's still on loan goes to the desk, as an unknown one does, so neither is in the row.
spec fn State.entry_for(self, mark: Mark) -> Entry? {
  if mark is :book(id) and @books.row(id) is some(book) and not book.is_on_loan {
    Entry { id, call_number: book.call_number }
  } else {
    none
  }
}

// The books of a whole scan from left to right, without those that have left the shelf since.
pub spec fn State.row_of(self, name: ShelfName, scan: Stretch) -> [Entry] {
  scan.row().filter(mark => @is_still_on(name, mark)).filter_map(mark => @entry_for(mark))
}

pub fn State.move_list(self, name: ShelfName) -> List<Move> {
  claim succeeds == (@shelves.row(name) is not none)
  claim if succeeds and @is_valid() and @shelves.row(name) is some(stored) {
    every scan in stored.stretches {
      if scan.is_whole_shelf() {
        moves.is_best_list(result, @row_of(name, scan), stored.range)
      }
    }
  }

  shelf = @shelf(name)
  moves.list(@plan(shelf), shelf.range)
}

fn State.row_on(self, shelf: Shelf) -> List<Entry> {
  claim moves.is_distinct(result)
  claim result == shelf.marks().filter_map(mark => @entry_for(mark))

  shelf.marks().filter_map(mark => {
    if mark is :book(id) and @books.get(id) is some(book) and not book.is_on_loan {
      Entry { id, call_number: book.call_number }
    } else {
      none
    }
  })
}

// The fewest moves for part of a shelf may be too many for the whole. So until it's scanned to both
// ends, only the books from other shelves are moved, and none is known to stay.
pub fn State.plan(self, shelf: Shelf) -> Plan {
  claim if shelf.stretches is [scan] and scan.is_whole_shelf() and scan.has_no_repeats() {
    moves.is_best_plan(result, scan.row().filter_map(mark => @entry_for(mark)), shelf.range)
  }

  row = @row_on(shelf)
  if shelf.progress() is :scanned { return moves.plan(row, shelf.range) }
  Plan { staying: [], moving: moves.from_other_shelves(row, shelf.range) }
}

// Remembers which books are on a shelf's move list. The fewest moves may be different ones after a
// book has left, so this has to follow that too, and not only a sweep.
fn State.mark_moves(edit self, shelf: Shelf) {
  claim @clock == old @clock and identical(@shelves, old @shelves)
  claim every id: BookId { @has_book_as_in(old self, id) }

  @mark_misplaced(@plan(shelf).moving.map(entry => entry.id))
}

fn State.mark_misplaced(edit self, ids: [BookId]) {
  claim @clock == old @clock and identical(@shelves, old @shelves)
  claim every id: BookId { @has_book_as_in(old self, id) }

  for listed in ids {
    if @books.get(listed) is some(known) and not known.is_misplaced() {
      _ = @books.update(listed, book => book.mark_misplaced())
    }
  }
}
