// Returns the lent books that a sweep has read, and leaves them where they are.
part of state

// Returns how many loans it ended.
pub fn State.check_in(edit self, name: ShelfName) -> Size {
  if @places.has(name) { return @end_loans(@marks_at(name)) }

  shelf = @shelf(name)
  count = @end_loans(shelf.marks())

  // They now count in the shelf's order, which may put them or their neighbors on the move list.
  if count > 0 { @mark_moves(shelf) }
  count
}

fn State.end_loans(edit self, marks: [Mark]) -> Size {
  now = @next_tick()
  lent = marks.filter_map(mark => {
    if mark is :book(id) and @books.get(id) is some(book) and book.is_on_loan { id } else { none }
  })

  for id in lent { _ = @books.update(id, book => book.check_in(now)) }

  lent.size
}
