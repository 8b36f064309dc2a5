// These tests compare the reports with what's really so in a simulated library.
import ./library { book_count, shelf_count, Event, Library, ShelfNumber }

fn expect_no_false_alarm(town: Library) {
  for book in town.called_missing() {
    real = town.copies[book]
    expect not real.is_lent
    expect any shelf in 0..shelf_count { town.belongs(book, shelf) }
    for shelf in 0..shelf_count {
      if not town.belongs(book, shelf) or town.is_join_fooled(shelf) { continue }
      expect town.swept_since(shelf) >= real.accounted_at
      expect not town.row(shelf).has(book) or real.misplaced_at >= real.accounted_at
    }
  }
}

fn expect_each_book_once(town: Library) {
  for shelf in 0..shelf_count {
    if not town.is_in_use(shelf) { continue }
    lines = town.report(shelf)[1..].filter(line => not line.starts_with("swept "))
    expect Set.of(lines.map(line => library.number_in(line, 1))).size == lines.size
  }
}

// Returns the library after the events, having checked the reports after each one.
fn checked(events: [Event]) -> Library {
  var town = Library()
  for event in events {
    town.live_through(event)
    expect_no_false_alarm(town)
    expect_each_book_once(town)
  }

  town
}

fn is_really_missing(town: Library, book: Int) -> Bool {
  not town.copies[book].is_lent
    and (any shelf in 0..shelf_count { town.belongs(book, shelf) })
    and not any shelf in 0..shelf_count { town.is_in_use(shelf) and town.row(shelf).has(book) }
}

// One round may not be enough, since a book that left a shelf may be on one that was scanned first.
fn expect_two_scans_find_the_missing(take town: Library) {
  town.scan_everything()
  expect town.called_missing().all(book => is_really_missing(town, book))
  town.scan_everything()
  expect town.called_missing().sorted()
    == List.filled_by(book_count, book => book).filter(book => is_really_missing(town, book))
}

test "no report gives a false alarm or counts a book twice, and two scans find all that's missing" (
  events: List<Event>,
) {
  expect_two_scans_find_the_missing(checked(events))
}

test "so it is in a long history that's mostly sweeps" (seed: u64) {
  expect_two_scans_find_the_missing(checked(library.long_history(seed)))
}

test "following a shelf's move list puts it in order" (events: List<Event>, shelf: ShelfNumber) {
  var town = checked(events)
  if not town.is_in_use(shelf) { return }
  town.scan_everything()
  town.live_through(:follow_moves(shelf))

  row = town.row(shelf)
    .filter(book => town.copies[book].label is not none and not town.copies[book].is_lent)
  expect row.all(book => town.belongs(book, shelf))
    and row.map(book => town.copies[book].label else 0).is_sorted()
  town.scan_everything()
  expect town.moves(shelf).is_empty()
}
