// Returns the lent books that a sweep has read, and leaves them where they are.
part of state

// The book is on loan, and would otherwise be found on that shelf or aside in that place.
pub spec fn State.awaits_check_in(self, name: LocationName, id: BookId) -> Bool {
  @is_lent(id)
    and if @places.row(name) is some(place) {
      place.marks.has(:book(id)) and @place_of(id) == name
    } else {
      @books.row(id)?.sighting?.shelf == name
    }
}

// The book's loan has just ended, and it's where it was.
spec fn State.has_just_checked_in(self, earlier: State, id: BookId) -> Bool {
  earlier.books.row(id) is some(was)
    and @books.row(id) is some(book)
    and book.is_checked_in_from(was)
    and book.title == was.title
    and book.accounted_at == was.accounted_at
    and book.scan_cutoff == @clock
}

// Returns how many loans it ended.
pub fn State.check_in(edit self, name: LocationName) -> Size {
  claim succeeds == ((old @places).row(name) is not none or (old @shelves).row(name) is not none)
  claim identical(@shelves, old @shelves) and identical(@places, old @places)

  // It ends just the loans that await it, and every book stays where it was.
  claim if succeeds {
    @clock == old @clock + 1 and every id: BookId {
      if (old self).awaits_check_in(name, id) {
        @has_just_checked_in(old self, id)
      } else {
        @has_book_as_in(old self, id)
      }
    }
  }

  if @places.has(name) { return @end_loans(@marks_at(name)) }

  shelf = @shelf(name)
  count = @end_loans(@marks_on(name))

  // They now count in the shelf's order, which may put them or their neighbors on the move list.
  if count > 0 { @mark_moves(shelf) }
  count
}

fn State.end_loans(edit self, marks: [Mark]) -> Size {
  proved require every id: BookId {
    if marks.has(:book(id)) and @books.row(id) is some(book) {
      book.sighting is not none or book.placement is not none
    }
  }

  claim @clock == old @clock + 1
  claim identical(@shelves, old @shelves) and identical(@places, old @places)
  claim every id: BookId {
    if marks.has(:book(id)) and (old self).is_lent(id) {
      @has_just_checked_in(old self, id)
    } else {
      @books.row(id) == (old @books).row(id)
    }
  }

  now = @next_tick()
  lent = marks.filter_map(mark => {
    if mark is :book(id) and @books.get(id) is some(book) and book.is_on_loan { id } else { none }
  })

  prove every id: BookId { lent.has(id) == (marks.has(:book(id)) and @is_lent(id)) }
  for done, id in lent {
    invariant every each: BookId {
      if lent[..done].has(each) {
        @has_just_checked_in(old self, each)
      } else {
        @books.row(each) == (old @books).row(each)
      }
    }

    _ = @books.update(id, book => book.check_in(now))
  }

  lent.size
}
