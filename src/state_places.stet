// The places, and the books that are set aside in them.
part of state

// Adds a place, unless it's there already.
pub fn State.put_place(edit self, name: PlaceName) {
  if @places.has(name) { return }
  if @shelves.has(name) { fail Rejection.taken }
  if @places.size() >= max_places { fail Rejection.full }

  now = @next_tick()
  @places.insert(name, Place { reset_at: now })
}

pub fn State.remove_place(edit self, name: PlaceName) {
  if not @places.has(name) { fail Rejection.no_place }

  now = @next_tick()
  @places.remove(name)
  for id in @ids_at(name) { _ = @books.update(id, book => book.leave_place(now)) }
}

// This includes the books that are still on loan.
pub fn State.ids_at(self, name: PlaceName) -> List<BookId> {
  @books.all_with_key(it => it.place, name).keys()
}

fn State.has_room_for(self, id: BookId, name: PlaceName) -> Bool {
  @book(id).is_at(name) or @books.count_by(it => it.place, name) < max_books_per_place
}

pub fn State.set_aside(edit self, id: BookId, name: PlaceName) {
  is_on_loan = @book(id).is_on_loan
  if not @places.has(name) { fail Rejection.no_place }
  if is_on_loan { fail Rejection.on_loan }
  if not @has_room_for(id, name) { fail Rejection.full }

  now = @next_tick()
  @take_off_shelf(id, now)
  _ = @books.update(id, book => { book.placement = Placement { place: name, at: now } })
}

// Records a return, and sets the book aside if it can. The return stands either way, since the desk
// has the book. Returns false if it isn't set aside.
pub fn State.take_back_to(edit self, id: BookId, name: PlaceName) -> Bool {
  @set_on_loan(id, false)
  if not @places.has(name) or not @has_room_for(id, name) { return false }
  @set_aside(id, name)
  true
}
