// The places, and the books that are set aside in them.
part of state

// Adds a place, unless it's there already.
pub fn State.put_place(edit self, name: PlaceName) {
  if @places.has(name) { return }
  if @shelves.has(name) { fail Rejection.taken }
  if @places.size() >= max_places { fail Rejection.full }

  now = @next_tick()
  @places.insert(name, Place { reset_at: now })
}

pub fn State.remove_place(edit self, name: PlaceName) {
  if not @places.has(name) { fail Rejection.no_place }

  now = @next_tick()
  @places.remove(name)
  for id in @ids_at(name) { _ = @books.update(id, book => book.leave_place(now)) }
}

// This includes the books that are still on loan.
pub fn State.ids_at(self, name: PlaceName) -> List<BookId> {
  @books.all_with_key(it => it.place, name).keys()
}

// Returns what a place's last sweep read, without the books that have left since.
pub fn State.marks_at(self, name: PlaceName) -> List<Mark> {
  place = @places.get(name) else fail Rejection.no_place
  place.marks.filter(mark => @is_still_at(name, mark))
}

fn State.is_still_at(self, name: PlaceName, mark: Mark) -> Bool {
  match mark {
    :left_end | :right_end => false
    :book(id) => @books.get(id) is some(book) and book.is_at(name)
    :stray(id) => not @books.has(id)
  }
}

fn State.has_room_for(self, id: BookId, name: PlaceName) -> Bool {
  @book(id).is_at(name) or @books.count_by(it => it.place, name) < max_books_per_place
}

pub fn State.set_aside(edit self, id: BookId, name: PlaceName) {
  is_on_loan = @book(id).is_on_loan
  if not @places.has(name) { fail Rejection.no_place }
  if is_on_loan { fail Rejection.on_loan }
  if not @has_room_for(id, name) { fail Rejection.full }

  now = @next_tick()
  @take_off_shelf(id, now)
  _ = @books.update(id, book => { book.placement = Placement { place: name, at: now } })
}

// Records a return, and sets the book aside if it can. The return stands either way, since the desk
// has the book. Returns false if it isn't set aside.
pub fn State.take_back_to(edit self, id: BookId, name: PlaceName) -> Bool {
  @set_on_loan(id, false)
  if not @places.has(name) or not @has_room_for(id, name) { return false }
  @set_aside(id, name)
  true
}

// A sweep of a place covers all of it.
pub fn State.finish_place_sweep(edit self, sweep: Sweep) {
  require sweep.is_of_place, sweep.begun_at <= @clock

  place = @places.get(sweep.name) else fail Rejection.no_place
  if sweep.begun_at < place.reset_at { fail Rejection.stale }

  @record_reads(sweep)
  @end_placements_outside(sweep)
  if @books.count_by(it => it.place, sweep.name) > max_books_per_place { fail Rejection.full }

  marks = sweep.marks().filter(mark => @is_still_at(sweep.name, mark))
  @places.put(sweep.name, Place { marks, reset_at: @clock })
}

// A book that's still there after an out-of-date read has only been relabeled, or put there again,
// so any read keeps it. One that was put there during the sweep may be behind the scanner.
fn State.end_placements_outside(edit self, sweep: Sweep) {
  now = @clock
  present = Set.of(sweep.reads.map(each => each.mark))
  for id in @ids_at(sweep.name) {
    if present.has(:book(id)) { continue }
    _ = @books.update(id, book => {
      if book.placement is some(aside) and aside.at <= sweep.begun_at { book.leave_place(now) }
    })
  }
}
