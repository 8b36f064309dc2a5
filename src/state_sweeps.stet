// Saves a sweep, and brings the records of the books up to date with it.
part of state

pub fn State.begin_sweep(self, name: LocationName) -> Sweep {
  if @places.has(name) { return Sweep(:place(name), @clock) }
  if not @shelves.has(name) { fail Rejection.no_shelf }
  Sweep(:shelf(name), @clock)
}

// Returns a read that's made now.
pub fn State.read_of(self, mark: Mark) -> Read {
  Read { mark, at: @clock, is_stray: mark is :book(id) and not @books.has(id) }
}

pub inline fn State.finish_sweep(edit self, sweep: Sweep) -> Progress {
  claim if succeeds {
    match sweep.location {
      :shelf(name) => State.finish_shelf_sweep(_, name, sweep) returned _
      :place(name) => State.finish_place_sweep(_, name, sweep) returned _
    }
  }

  match sweep.location {
    :shelf(name) => @finish_shelf_sweep(name, sweep)
    :place(name) => {
      @finish_place_sweep(name, sweep)
      :scanned
    }
  }
}

fn State.finish_shelf_sweep(edit self, name: ShelfName, sweep: Sweep) -> Progress {
  require sweep.begun_at <= @clock

  // A point only counts as swept since some time if it already did, or if this sweep passed it and
  // began no earlier. A sweep doesn't count at all if the shelves were rearranged meanwhile.
  claim if succeeds {
    (old @shelves).row(name) is some(was)
      and @shelves.row(name) is some(now)
      and now.range == was.range
      and sweep.begun_at >= was.reset_at
      and every point: List<Mark> {
        every since: Tick {
          if now.covers(point, since) {
            was.covers(point, since) or (sweep.passes(point) and sweep.begun_at >= since)
          }
        }
      }
  }

  // No other sweep that's under way on this shelf will count. So each one that's saved began after
  // the one before it ended, and really is the newer.
  claim if succeeds {
    @shelves.row(name) is some(now) and now.reset_at > old @clock
  }

  claim every other: ShelfName {
    other == name or @shelves.row(other) == (old @shelves).row(other)
  }

  claim if succeeds {
    every id: BookId { @is_lent(id) == (old self).is_lent(id) }
  }

  claim if succeeds {
    @clock == old @clock + 1 and every id: BookId { @has_only_tracked(old self, id) }
  }

  claim if succeeds and (old self).is_valid() { @is_valid() }

  // Each book that was read is dated later than the read, so no scan from before that counts.
  claim if succeeds {
    every each in sweep.reads {
      if each.mark is :book(id) and @books.row(id) is some(book) {
        book.accounted_at > min(each.at, old @clock)
      }
    }
  }

  // A book that's set aside stays so unless it's read here.
  claim if succeeds {
    every id: BookId {
      @place_of(id) == (old self).place_of(id) or sweep.reads.any(each => each.mark == :book(id))
    }
  }

  // A book that was out of order at its last read stays listed until it's read again, or
  // is shown to have gone.
  claim if succeeds {
    every id: BookId {
      if (old @books).row(id) is some(was)
          and was.move_status() is :awaiting_read
          and @books.row(id) is some(book) {
        book.is_listed() or book.sighting is none or sweep.reads.any(each => each.mark == :book(id))
      }
    }
  }

  // If she may have taken a book to another shelf, and this sweep shows it gone, no scan of any
  // other shelf counts against it unless it begins after this one has ended.
  claim if succeeds and (old @shelves).row(name) is some(saved) {
    every id: BookId {
      if (old @books).row(id) is some(was)
          and was.is_on(name)
          and (was.has_crossed_range() or not saved.range.holds(was.call_number))
          and @books.row(id) is some(book) {
        book.is_on(name) or book.departure == Departure { shelf: name, at: @clock }
      }
    }
  }

  earlier = @shelf(name)
  if sweep.begun_at < earlier.reset_at { fail Rejection.stale }
  swept = sweep.stretch() else fail Rejection.bad

  // Recording a read unlists its book, so the listed ones have to be found first.
  @catch_up_older_data(name, earlier)
  listed = @ids_listed_on(name)
  @record_reads(:shelf(name), sweep.reads)
  prove every id: BookId { @has_only_tracked(old self, id) }

  // The join comes after the reads, since only those that were recorded take part in it.
  shelf = @joined(name, earlier, swept, listed)

  // These all go by the joined scan, and don't depend on each other.
  if shelf.whole() is some(whole) {
    @end_sightings_outside(name, whole, earlier, sweep)
    prove every id: BookId { @has_only_tracked(old self, id) }
    @end_crossings(whole)
  }

  @settle_moves(shelf, listed)

  // Without this, the proof takes a long search.
  prove every id: BookId { @has_only_tracked(old self, id) }

  // This comes last, since the books that have gone make room.
  if @is_overfull(name, shelf) { fail Rejection.full }

  @shelves.put(name, shelf)
  shelf.progress()
}

// Returns the shelf with a sweep added to its scan, once that sweep's reads have been recorded.
fn State.joined(self, name: ShelfName, shelf: Shelf, swept: Stretch, listed: Set<BookId>) -> Shelf {
  claim if succeeds { result.range == shelf.range and result.reset_at == @clock }
  claim if succeeds and swept.has_no_repeats() {
    if every part in shelf.stretches { part.has_no_repeats() } { result.is_tidy() }
  }

  claim if succeeds {
    every point: List<Mark> {
      every since: Tick {
        if result.covers(point, since) { shelf.covers(point, since) or swept.covers(point, since) }
      }
    }
  }

  // A book that has left since it was read is gone from the earlier sweeps, so it would keep this
  // one from joining them.
  remaining = swept.keeping(mark => @is_still_on(name, mark)) else fail Rejection.stale

  // She may have moved these along the shelf, so they don't show where a sweep is. Earlier releases
  // also listed a book just for being outside the range, and that doesn't count.
  movable = Set.of(
    listed
      .filter(id => @books.get(id) is some(book) and book.may_have_belonged_in(shelf.range))
      .map(id => Mark.book(id))
  )
  Shelf {
    range: shelf.range,
    stretches: stretches.add_sweep(shelf.stretches, remaining, movable),
    reset_at: @clock,
  }
}

fn State.is_overfull(self, name: ShelfName, shelf: Shelf) -> Bool {
  shelf.book_count() > max_books_per_shelf
    or @books.count_by(it => it.shelf, name) > max_sightings_per_shelf
}

// The book's entry is as it was and its time is no earlier. If it's on a new shelf, or has left its
// place, that's as of now.
spec fn State.has_only_tracked(self, earlier: State, id: BookId) -> Bool {
  match (earlier.books.row(id), @books.row(id)) {
    (some(was), some(book)) => book.has_same_entry(was)
      and min(was.accounted_at, @clock) <= book.accounted_at <= max(was.accounted_at, @clock)
      and was.scan_cutoff <= book.scan_cutoff <= max(was.scan_cutoff, @clock)
      and (book.departure == was.departure or book.departure?.at == @clock)
      and (book.placement == was.placement
        or (book.placement is none and book.accounted_at == @clock))
      and (book.sighting is none
        or book.sighting?.shelf == was.sighting?.shelf
        or book.accounted_at == @clock)
    (was, book) => was is none and book is none
  }
}

// The book was in the catalog when it was read, and hasn't been accounted for since.
spec fn State.is_read_in(self, reads: [Read], id: BookId) -> Bool {
  @books.row(id) is some(book)
    and any each in reads { each.mark == :book(id) and each.at >= book.accounted_at }
}

spec fn State.has_recorded(
  self,
  earlier: State,
  location: Location,
  reads: [Read],
  id: BookId,
) -> Bool {
  if not earlier.is_read_in(reads, id) { return @has_book_as_in(earlier, id) }
  earlier.books.row(id) is some(was)
    and @books.row(id) is some(book)
    and book.has_same_entry(was)
    and book.accounted_at == @clock
    and book.has_same_cutoffs(was)
    and match location {
      :shelf(name) => book.is_on(name)
        and book.placement is none
        and if was.is_on(name) and was.has_crossed_range() { book.has_crossed_range() }
      :place(name) =>
        book.placement == Placement { place: name, at: @clock } and book.sighting is none
    }
}

fn State.record_reads(edit self, location: Location, reads: [Read]) {
  claim @clock == old @clock + 1 and identical(@shelves, old @shelves)
  claim every id: BookId { @has_recorded(old self, location, reads, id) }
  claim if (old self).is_valid() and location is :shelf(name) and @shelves.row(name) is not none {
    @is_valid()
  }

  now = @next_tick()
  var taken_from = Map<ShelfName, Set<BookId>>()
  for done, each in reads {
    invariant every id: BookId { @has_recorded(old self, location, reads[..done], id) }

    :book(id) = each.mark else continue
    _ = @books.update(id, book => {
      if book.sighting is some(seen) and location != :shelf(seen.shelf) {
        taken_from.get_or_insert(seen.shelf, Set()).add(id)
      }

      book.record_read(location, each.at, now)
    })
  }

  for name, gone in taken_from { @update_moves_without(name, gone) }
}

spec fn State.has_lost(
  self,
  earlier: State,
  name: ShelfName,
  range: Range,
  sweep: Sweep,
  id: BookId,
) -> Bool {
  earlier.books.row(id) is some(was)
    and @books.row(id) is some(book)
    and book.has_same_entry(was)
    and was.is_on(name)
    and book.sighting is none
    and book.placement == was.placement
    and book.accounted_at == was.accounted_at
    and was.scan_cutoff <= book.scan_cutoff <= max(was.scan_cutoff, sweep.begun_at)
    and (if was.is_listed() or was.may_be_sent_away(range) { book.scan_cutoff >= sweep.begun_at })
    and book.departure
      == if was.may_be_sent_away(range) {
        Departure { shelf: name, at: @clock }
      } else {
        was.departure
      }
}

// Only a scan of the whole shelf shows that a book has left it. If the shelf had a whole scan with
// the book in it before, this sweep has just passed its spot. Any other may stand in a part that
// was swept before it came, until all of the shelf has been swept since it was read.
fn State.end_sightings_outside(
  edit self,
  name: ShelfName,
  whole: Stretch,
  earlier: Shelf,
  sweep: Sweep,
) {
  claim @clock == old @clock and identical(@shelves, old @shelves)
  claim every id: BookId {
    @has_book_as_in(old self, id)
      or (not whole.row().has(:book(id)) and @has_lost(old self, name, earlier.range, sweep, id))
  }

  claim if (old self).is_valid() { @is_valid() }

  now = @clock
  present = Set.of(whole.marks())
  present_before = Set.of(earlier.whole()?.marks() else [])
  swept_since = whole.swept_since()
  for id in @ids_sighted_on(name) {
    invariant every each: BookId {
      @books.row(each) == (old @books).row(each)
        or (not whole.row().has(:book(each))
          and @has_lost(old self, name, earlier.range, sweep, each))
    }

    if present.has(:book(id)) { continue }
    _ = @books.update(id, book => {
      if present_before.has(:book(id)) or swept_since >= book.accounted_at {
        book.record_gone(earlier.range, sweep.begun_at, now)
      }
    })
  }
}
