// A shelf's move list, as it is now.
part of state

// The fewest moves for part of a shelf may be too many for the whole. So until it's scanned to both
// ends, only the books from other shelves are moved, and none is known to stay.
pub fn State.plan(self, shelf: Shelf) -> Plan {
  var row = List<Entry>()
  for mark in shelf.marks() {
    if mark is :book(id) and @books.get(id) is some(book) and not book.is_on_loan {
      row.push(Entry { id, call_number: book.call_number })
    }
  }

  if shelf.progress() is :scanned { return moves.plan(row, shelf.range) }
  Plan { staying: [], moving: moves.from_other_shelves(row, shelf.range) }
}

// Remembers which books are on a shelf's move list. The fewest moves may be different ones after a
// book has left, so this has to follow that too, and not only a sweep.
fn State.mark_moves(edit self, shelf: Shelf) {
  claim @clock == old @clock and identical(@shelves, old @shelves)
  claim every id: BookId { @has_book_as_in(old self, id) }

  for entry in @plan(shelf).moving {
    invariant every id: BookId { @has_book_as_in(old self, id) }

    if @books.get(entry.id) is some(listed) and not listed.is_misplaced() {
      _ = @books.update(entry.id, book => book.mark_misplaced())
    }
  }
}
