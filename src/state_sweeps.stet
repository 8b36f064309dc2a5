// Saves a sweep, and brings the records of the books up to date with it.
part of state

pub fn State.begin_sweep(self, name: LocationName) -> Sweep {
  if @places.has(name) { return Sweep(:place(name), @clock) }
  if not @shelves.has(name) { fail Rejection.no_shelf }
  Sweep(:shelf(name), @clock)
}

// Returns a read that's made now.
pub fn State.read_of(self, mark: Mark) -> Read {
  Read { mark, at: @clock, is_stray: mark is :book(id) and not @books.has(id) }
}

pub inline fn State.finish_sweep(edit self, sweep: Sweep) -> Progress {
  claim if succeeds {
    match sweep.location {
      :shelf(name) => State.finish_shelf_sweep(_, name, sweep) returned _
      :place(name) => State.finish_place_sweep(_, name, sweep) returned _
    }
  }

  match sweep.location {
    :shelf(name) => @finish_shelf_sweep(name, sweep)
    :place(name) => {
      @finish_place_sweep(name, sweep)
      :scanned
    }
  }
}

fn State.finish_shelf_sweep(edit self, name: ShelfName, sweep: Sweep) -> Progress {
  require sweep.begun_at <= @clock

  // A point only counts as swept since some time if it already did, or if this sweep passed it and
  // began no earlier. A sweep doesn't count at all if the shelves were rearranged meanwhile.
  claim if succeeds {
    (old @shelves).row(name) is some(was)
      and @shelves.row(name) is some(now)
      and now.range == was.range
      and sweep.begun_at >= was.reset_at
      and every point: List<Mark> {
        every since: Tick {
          if now.covers(point, since) {
            was.covers(point, since) or (sweep.passes(point) and sweep.begun_at >= since)
          }
        }
      }
  }

  // No other sweep that's under way on this shelf will count. So each one that's saved began after
  // the one before it ended, and really is the newer.
  claim if succeeds {
    @shelves.row(name) is some(now) and now.reset_at > old @clock
  }

  claim every other: ShelfName {
    other == name or @shelves.row(other) == (old @shelves).row(other)
  }

  claim if succeeds {
    every id: BookId { @is_lent(id) == (old self).is_lent(id) }
  }

  claim if succeeds {
    @clock == old @clock + 1 and every id: BookId { @has_only_tracked(old self, id) }
  }

  claim if succeeds and (old self).is_valid() { @is_valid() }

  // Each book that was read is dated later than the read, so no scan from before that counts.
  claim if succeeds {
    every each in sweep.reads {
      if each.mark is :book(id) and @books.row(id) is some(book) {
        book.accounted_at > min(each.at, old @clock)
      }
    }
  }

  // A book that's set aside stays so unless it's read here.
  claim if succeeds {
    every id: BookId {
      @place_of(id) == (old self).place_of(id) or sweep.reads.any(each => each.mark == :book(id))
    }
  }

  // A book that was out of order at its last read stays listed until it's read again, or
  // is shown to have gone.
  claim if succeeds {
    every id: BookId {
      if (old @books).row(id) is some(was)
          and was.move_status() is :awaiting_read
          and @books.row(id) is some(book) {
        book.is_listed() or book.sighting is none or sweep.reads.any(each => each.mark == :book(id))
      }
    }
  }

  // If she may have taken a book to another shelf, and this sweep shows it gone, no scan of any
  // other shelf counts against it unless it begins after this one has ended.
  claim if succeeds and (old @shelves).row(name) is some(saved) {
    every id: BookId {
      if (old @books).row(id) is some(was)
          and was.is_on(name)
          and (was.has_crossed_range() or not saved.range.holds(was.call_number))
          and @books.row(id) is some(book) {
        book.is_on(name) or book.departure == Departure { shelf: name, at: @clock }
      }
    }
  }

  var shelf = @shelf(name)
  if sweep.begun_at < shelf.reset_at { fail Rejection.stale }

  marks = sweep.marks()
  swept = Stretch.of(marks, sweep.begun_at) else fail Rejection.bad
  prove every point: List<Mark> {
    every at, gap in swept.gaps {
      if stretches.passes(gap.left, gap.right, point) { sweep.passes(point) }
    }
  } by {
    prove gap.left == marks[at] and gap.right == marks[at + 1]
  }

  // An earlier release may have sorted the scan in another order, or saved it without ending the
  // moves that it showed were made.
  @mark_moves(shelf)
  @end_moves(shelf, @ids_listed_on(name))
  listed = @ids_listed_on(name)

  // She was told to move these along this shelf, so they don't show where a sweep is.
  movable = Set.of(
    listed
      .filter(id => @books.get(id) is some(book) and book.may_be_moved_along(shelf.range))
      .map(id => Mark.book(id))
  )
  placed = Set.of(shelf.whole()?.marks() else [])
  @record_reads(:shelf(name), sweep.reads)
  shelf.reset_at = @clock
  prove every id: BookId { @has_only_tracked(old self, id) }

  // A book that has left since it was read is gone from the earlier sweeps, so it would keep this
  // one from joining them.
  remaining = swept.keeping(mark => @is_still_on(name, mark)) else fail Rejection.stale
  shelf.stretches = stretches.add_sweep(shelf.stretches, remaining, movable)

  @mark_moves(shelf)

  // No read shows a book back in order while the range leaves it out.
  @await_reads(listed.keys().filter(id => not @belongs_in(id, shelf.range)))
  prove every id: BookId { @has_only_tracked(old self, id) }
  if shelf.whole() is some(whole) {
    @end_sightings_outside(name, whole, shelf.range, placed, sweep)
    prove every id: BookId { @has_only_tracked(old self, id) }
    @end_moves(shelf, listed)
    @end_crossings(whole)
  } else {
    // There's no new list yet, so she may still be working through the last one.
    @defer_to_whole_scan(listed)
  }

  is_overfull = shelf.book_count() > max_books_per_shelf
    or @books.count_by(it => it.shelf, name) > max_sightings_per_shelf
  if is_overfull { fail Rejection.full }

  @shelves.put(name, shelf)
  shelf.progress()
}

// The book's entry is as it was and its time is no earlier. If it's on a new shelf, or has left its
// place, that's as of now.
spec fn State.has_only_tracked(self, earlier: State, id: BookId) -> Bool {
  match (earlier.books.row(id), @books.row(id)) {
    (some(was), some(book)) => book.has_same_entry(was)
      and min(was.accounted_at, @clock) <= book.accounted_at <= max(was.accounted_at, @clock)
      and was.scan_cutoff <= book.scan_cutoff <= max(was.scan_cutoff, @clock)
      and (book.departure == was.departure or book.departure?.at == @clock)
      and (book.placement == was.placement
        or (book.placement is none and book.accounted_at == @clock))
      and (book.sighting is none
        or book.sighting?.shelf == was.sighting?.shelf
        or book.accounted_at == @clock)
    (was, book) => was is none and book is none
  }
}

// The book was in the catalog when it was read, and hasn't been accounted for since.
spec fn State.is_read_in(self, reads: [Read], id: BookId) -> Bool {
  @books.row(id) is some(book)
    and any each in reads { each.mark == :book(id) and each.at >= book.accounted_at }
}

spec fn State.has_recorded(
  self,
  earlier: State,
  location: Location,
  reads: [Read],
  id: BookId,
) -> Bool {
  if not earlier.is_read_in(reads, id) { return @has_book_as_in(earlier, id) }
  earlier.books.row(id) is some(was)
    and @books.row(id) is some(book)
    and book.has_same_entry(was)
    and book.accounted_at == @clock
    and book.has_same_cutoffs(was)
    and match location {
      :shelf(name) => book.is_on(name)
        and book.placement is none
        and if was.is_on(name) and was.has_crossed_range() { book.has_crossed_range() }
      :place(name) =>
        book.placement == Placement { place: name, at: @clock } and book.sighting is none
    }
}

fn State.record_reads(edit self, location: Location, reads: [Read]) {
  claim @clock == old @clock + 1 and identical(@shelves, old @shelves)
  claim every id: BookId { @has_recorded(old self, location, reads, id) }

  now = @next_tick()
  var taken_from = Map<ShelfName, Set<BookId>>()
  for done, each in reads {
    invariant every id: BookId { @has_recorded(old self, location, reads[..done], id) }

    :book(id) = each.mark else continue
    _ = @books.update(id, book => {
      if book.sighting is some(seen) and location != :shelf(seen.shelf) {
        taken_from.get_or_insert(seen.shelf, Set()).add(id)
      }

      book.record_read(location, each.at, now)
    })
  }

  for name, gone in taken_from { @update_moves_without(name, gone) }
}

spec fn State.has_lost(
  self,
  earlier: State,
  name: ShelfName,
  range: Range,
  sweep: Sweep,
  id: BookId,
) -> Bool {
  earlier.books.row(id) is some(was)
    and @books.row(id) is some(book)
    and book.has_same_entry(was)
    and was.is_on(name)
    and book.sighting is none
    and book.placement == was.placement
    and book.accounted_at == was.accounted_at
    and was.scan_cutoff <= book.scan_cutoff <= max(was.scan_cutoff, sweep.begun_at)
    and (if was.is_listed() or was.may_be_sent_away(range) { book.scan_cutoff >= sweep.begun_at })
    and book.departure
      == if was.may_be_sent_away(range) {
        Departure { shelf: name, at: @clock }
      } else {
        was.departure
      }
}

// Only a scan of the whole shelf shows that a book has left it. If the book is one of `placed`,
// which were in the whole scan before, this sweep has just passed its spot. Any other may stand in
// a part that was swept before it came, until all of the shelf has been swept since it was read.
fn State.end_sightings_outside(
  edit self,
  name: ShelfName,
  whole: Stretch,
  range: Range,
  placed: Set<Mark>,
  sweep: Sweep,
) {
  claim @clock == old @clock and identical(@shelves, old @shelves)
  claim every id: BookId {
    @has_book_as_in(old self, id)
      or (not whole.row().has(:book(id)) and @has_lost(old self, name, range, sweep, id))
  }

  now = @clock
  present = Set.of(whole.marks())
  swept_since = whole.swept_since()
  for id in @ids_sighted_on(name) {
    invariant every each: BookId {
      @books.row(each) == (old @books).row(each)
        or (not whole.row().has(:book(each)) and @has_lost(old self, name, range, sweep, each))
    }

    if present.has(:book(id)) { continue }
    _ = @books.update(id, book => {
      if placed.has(:book(id)) or swept_since >= book.accounted_at {
        book.record_gone(range, sweep.begun_at, now)
      }
    })
  }
}
