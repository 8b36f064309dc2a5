// The places, and the books that are set aside in them.
part of state

// Adds a place, unless it's there already.
pub fn State.put_place(edit self, name: PlaceName) {
  if @places.has(name) { return }
  if @shelves.has(name) { fail Rejection.taken }
  if @places.size() >= max_places { fail Rejection.full }

  now = @next_tick()
  @places.insert(name, Place { reset_at: now })
}

// The book has just left its place for nowhere known, and nothing else has happened to it.
spec fn State.has_just_left(self, earlier: State, id: BookId) -> Bool {
  earlier.books.row(id) is some(was)
    and @books.row(id) is some(book)
    and book.has_same_entry(was)
    and book.sighting?.shelf == was.sighting?.shelf
    and book.accounted_at == was.accounted_at
    and book.placement is none
    and book.scan_cutoff == @clock
}

pub fn State.remove_place(edit self, name: PlaceName) {
  claim identical(@shelves, old @shelves)
  claim if succeeds { @clock == old @clock + 1 and @places.row(name) is none }
  claim if succeeds {
    every id: BookId {
      if (old self).place_of(id) == name {
        @has_just_left(old self, id)
      } else {
        @books.row(id) == (old @books).row(id)
      }
    }
  }

  claim if succeeds and (old self).is_valid() { @is_valid() }

  if not @places.has(name) { fail Rejection.no_place }

  now = @next_tick()
  @places.remove(name)
  ids = @ids_at(name)
  for done, id in ids {
    // Without this, the proof takes a long search.
    invariant every each: BookId {
      if ids[..done].has(each) {
        @has_just_left(old self, each)
      } else {
        @books.row(each) == (old @books).row(each)
      }
    }

    _ = @books.update(id, book => book.leave_place(now))
  }
}

// This includes the books that are still on loan.
pub fn State.ids_at(self, name: PlaceName) -> List<BookId> {
  claim every id: BookId { result.has(id) == (@place_of(id) == name) }

  @books.all_with_key(it => it.place, name).keys()
}

// Returns what a place's last sweep read, without the books that have left since.
pub fn State.marks_at(self, name: PlaceName) -> List<Mark> {
  place = @places.get(name) else fail Rejection.no_place
  place.marks.filter(mark => @is_still_at(name, mark))
}

fn State.is_still_at(self, name: PlaceName, mark: Mark) -> Bool {
  match mark {
    :left_end | :right_end => false
    :book(id) => @books.get(id) is some(book) and book.is_at(name)
    :stray(id) => not @books.has(id)
  }
}

fn State.has_room_for(self, id: BookId, name: PlaceName) -> Bool {
  @book(id).is_at(name) or @books.count_by(it => it.place, name) < max_books_per_place
}

pub fn State.set_aside(edit self, id: BookId, name: PlaceName) {
  claim identical(@shelves, old @shelves) and identical(@places, old @places)
  claim @has_other_books_as_in(old self, id)
  claim if succeeds {
    @clock == old @clock + 1
      and @has_just_handled(id)
      and @places.row(name) is not none
      and (old @books).row(id) is some(was)
      and @books.row(id) is some(book)
      and book.has_same_entry(was)
      and not book.is_on_loan
      and book.scan_cutoff == was.scan_cutoff
      and book.placement == Placement { place: name, at: @clock }
  }

  is_on_loan = @book(id).is_on_loan
  if not @places.has(name) { fail Rejection.no_place }
  if is_on_loan { fail Rejection.on_loan }
  if not @has_room_for(id, name) { fail Rejection.full }

  now = @next_tick()
  @take_off_shelf(id, now)
  _ = @books.update(id, book => { book.placement = Placement { place: name, at: now } })
}

// Records a return, and sets the book aside if it can. The return stands either way, since the desk
// has the book. Returns false if it isn't set aside.
pub fn State.take_back_to(edit self, id: BookId, name: PlaceName) -> Bool {
  claim identical(@shelves, old @shelves) and identical(@places, old @places)
  claim @has_other_books_as_in(old self, id)
  claim if succeeds {
    @clock > old @clock
      and @has_just_handled(id)
      and not @is_lent(id)
      and @place_of(id) == (if result { name } else { none })
      and @books.row(id)?.scan_cutoff == (old @books).row(id)?.scan_cutoff
      and if result { @places.row(name) is not none }
  }

  claim if (old self).is_valid() { succeeds == ((old @books).row(id) is not none) }

  @set_on_loan(id, false)
  if not @places.has(name) or not @has_room_for(id, name) { return false }
  @set_aside(id, name)
  true
}

// The book was in the place before the sweep began, and the sweep didn't read it.
spec fn State.is_gone_in(self, name: PlaceName, sweep: Sweep, id: BookId) -> Bool {
  @books.row(id)?.placement is some(aside)
    and aside.place == name
    and aside.at <= sweep.begun_at
    and not sweep.reads.any(each => each.mark == :book(id))
}

// A sweep of a place covers all of it.
fn State.finish_place_sweep(edit self, name: PlaceName, sweep: Sweep) {
  require sweep.begun_at <= @clock

  claim identical(@shelves, old @shelves)

  // It only counts if it began after the last one ended, and no other that's under way will.
  claim if succeeds {
    @clock == old @clock + 1
      and (old @places).row(name) is some(was)
      and sweep.begun_at >= was.reset_at
      and @places.row(name)?.reset_at == @clock
  }

  // Each book with a read that's still current is now there. One that was there all along and
  // wasn't read has left. No other book's loan, place or shelf changes.
  claim if succeeds {
    every id: BookId {
      if (old self).is_gone_in(name, sweep, id) {
        @has_just_left(old self, id)
      } else {
        @has_recorded(old self, :place(name), sweep.reads, id)
      }
    }
  }

  claim if succeeds and (old self).is_valid() { @is_valid() }

  place = @places.get(name) else fail Rejection.no_place
  if sweep.begun_at < place.reset_at { fail Rejection.stale }

  @record_reads(:place(name), sweep.reads)
  @end_placements_outside(name, sweep)
  if @books.count_by(it => it.place, name) > max_books_per_place { fail Rejection.full }

  marks = sweep.marks().filter(mark => @is_still_at(name, mark))
  @places.put(name, Place { marks, reset_at: @clock })
}

// A book that's still there after an out-of-date read has only been relabeled, or put there again,
// so any read keeps it. One that was put there during the sweep may be behind the scanner.
fn State.end_placements_outside(edit self, name: PlaceName, sweep: Sweep) {
  claim @clock == old @clock and identical(@shelves, old @shelves)
  claim every id: BookId {
    if (old self).is_gone_in(name, sweep, id) {
      @has_just_left(old self, id)
    } else {
      @books.row(id) == (old @books).row(id)
    }
  }

  now = @clock
  present = Set.of(sweep.reads.map(each => each.mark))
  ids = @ids_at(name)
  for done, id in ids {
    invariant every each: BookId {
      if ids[..done].has(each) and (old self).is_gone_in(name, sweep, each) {
        @has_just_left(old self, each)
      } else {
        @books.row(each) == (old @books).row(each)
      }
    }

    if present.has(:book(id)) { continue }
    _ = @books.update(id, book => {
      if book.placement is some(aside) and aside.at <= sweep.begun_at { book.leave_place(now) }
    })
  }
}
