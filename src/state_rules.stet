// The rules that every change has to follow. They're checked before each one is saved, and proved
// for every request, including any that's added later.
part of state

// What the changes rely on. This isn't checked as the server runs.
pub spec fn State.is_valid(self) -> Bool {
  @has_sound_sightings() and @has_sound_shelves() and @has_sound_places()
}

spec fn State.has_sound_sightings(self) -> Bool {
  every id: BookId {
    if @books.row(id) is some(book) and book.sighting is some(seen) {
      @shelves.row(seen.shelf) is not none
    }
  }
}

spec fn State.has_sound_shelves(self) -> Bool {
  every name: ShelfName {
    if @shelves.row(name) is some(shelf) { shelf.is_tidy() and not shelf.has_sweep_after(@clock) }
  }
}

// A book is in one place or on one shelf at most, and a name means one or the other.
spec fn State.has_sound_places(self) -> Bool {
  (every id: BookId {
    if @books.row(id) is some(book) and book.placement is some(aside) {
      @places.row(aside.place) is not none and book.sighting is none
    }
  }) and every name: LocationName { @places.row(name) is none or @shelves.row(name) is none }
}

pub proof fn new_state_is_valid() { claim State {}.is_valid() }

pub State is saved_state.Stored {
  fn rules(before: State, after: State, edit tx: saved_state.Tx) {
    kept_clock = tx.keeps_rule("time never goes back", after.clock >= before.clock)
    proved require kept_clock

    // No scan from before a book's time counts toward calling it missing.
    never_older = after.books.all_changes(before.books, (_, was, now) => match (was, now) {
      (some(earlier), some(book)) => min(earlier.accounted_at, before.clock)
          <= book.accounted_at
          <= max(earlier.accounted_at, after.clock)
        and min(earlier.scan_cutoff, before.clock)
          <= book.scan_cutoff
          <= max(earlier.scan_cutoff, after.clock)
      else => true
    })

    kept_never_older =
      tx.keeps_rule("a book's time never goes back, or into the future", never_older)
    proved require kept_never_older

    desk_is_dated = after.books.all_changes(before.books, (_, was, now) => {
      book = now else return true
      is_same = was is some(earlier)
        and earlier.is_on_loan == book.is_on_loan
        and earlier.call_number.key == book.call_number.key
      is_same
        or (book.sighting is none and book.accounted_at > before.clock)
        or (was is some(lent) and book.is_checked_in_from(lent) and book.scan_cutoff > before.clock)
    })

    kept_desk_is_dated = tx.keeps_rule(
      "a book that's lent, returned, added or relabeled is off the shelves or checked in, as of now",
      desk_is_dated,
    )
    proved require kept_desk_is_dated

    reads_are_dated = after.books.all_changes(before.books, (_, was, now) => {
      book = now else return true
      seen = book.sighting else return true
      was?.sighting?.shelf == seen.shelf or book.accounted_at > before.clock
    })

    kept_reads_are_dated =
      tx.keeps_rule("a book that's newly found on a shelf is there as of now", reads_are_dated)
    proved require kept_reads_are_dated

    leaving_is_dated = after.books.all_changes(before.books, (_, was, now) => {
      book = now else return true
      aside = was?.placement else return true
      book.is_at(aside.place) or max(book.accounted_at, book.scan_cutoff) > before.clock
    })

    kept_leaving_is_dated =
      tx.keeps_rule("a book that leaves its place does so as of now", leaving_is_dated)
    proved require kept_leaving_is_dated

    loans_stand = after.books.all_changes(before.books, (_, was, now) => {
      (was?.is_on_loan else false) == (now?.is_on_loan else false)
    })

    shelves_stand = after.shelves.all_changes(before.shelves, (_, _, _) => false)
    places_stand = after.places.all_changes(before.places, (_, _, _) => false)
    kept_loans = tx.keeps_rule(
      "a scan never starts or ends a loan",
      loans_stand or (shelves_stand and places_stand),
    )
    proved require kept_loans

    starts_unscanned = after.shelves.all_changes(before.shelves, (_, was, now) => {
      shelf = now else return true
      is_same = was is some(earlier) and earlier.range.is_same_as(shelf.range)
      is_same or (shelf.stretches.is_empty() and shelf.reset_at > before.clock)
    })

    kept_starts_unscanned =
      tx.keeps_rule("a shelf with a new range hasn't been scanned", starts_unscanned)
    proved require kept_starts_unscanned

    if not tx.skips_proof {
      proved require if before.is_valid() { after.is_valid() }
    }
  }
}
