// These tests compare the reports with what's really so in a simulated library.
import random
import ./histories
import ./library {
  book_count, place_count, shelf_count, At, BookNumber, Event, Label, Library, ShelfNumber, Spot,
}

fn expect_no_false_alarm(town: Library) {
  for book in town.called_missing() {
    real = town.copies[book]
    expect not real.is_lent and real.aside_in is none
    expect any shelf in 0..shelf_count { town.belongs(book, shelf) }
    for shelf in 0..shelf_count {
      if not town.belongs(book, shelf) or town.is_join_fooled(shelf) { continue }
      expect town.swept_since(shelf) >= max(real.accounted_at, real.left_at)
      expect town.swept_since(shelf) >= real.checked_in_at
      expect not town.row(shelf).has(book) or real.misplaced_at >= real.accounted_at
    }
  }
}

fn expect_found_where_read(town: Library) {
  for book, real in town.copies {
    if real.label is none { continue }
    line = run(town.state, :find("{book}"))[0]
    expect line.starts_with("on-loan") == real.is_lent
    if line.starts_with("found") {
      expect real.read_on is some(shelf) and line.ends_with("on {shelf}")
    }

    if real.aside_in is some(place) and not real.is_lent {
      expect line.starts_with("aside") and line.ends_with("at p{place}")
    } else {
      expect not line.starts_with("aside") and not real.is_as_put
    }

    // The server doesn't lose track of a book that's still where it was read.
    if real.is_as_read and real.read_on is some(shelf) and not town.is_join_fooled(shelf) {
      if real.is_lent {
        expect town.report(shelf).any(each => each.starts_with("check-in {book} |"))
      } else {
        expect line.starts_with("found")
      }
    }
  }
}

fn expect_reports_agree_with_shelves(town: Library) {
  for line in run(town.state, :shelves) {
    expect town.report(library.number_in(line, 1))[0] == line
  }
}

fn expect_each_book_once(town: Library) {
  for shelf in 0..shelf_count {
    if not town.is_in_use(shelf) { continue }
    lines = town.report(shelf)[1..].filter(line => not line.starts_with("swept "))
    expect Set.of(lines.map(line => library.number_in(line, 1))).size == lines.size
  }
}

fn expect_right_shelving_lists(town: Library) {
  var heads = List<Text>()
  for place in 0..place_count {
    if not town.places[place].is_in_use { continue }
    inside =
      List.filled_by(book_count, book => book).filter(book => town.copies[book].aside_in == place)
    aside = inside
      .filter(book => not town.copies[book].is_lent)
      .sorted_by(book => (town.copies[book].label else panic("not cataloged"), "{book}"))
    heads.push("place p{place} | {aside.size}")

    lines = town.shelving_list(place)
    expect lines[0] == heads.last()
    for at, book in aside {
      line = lines[1 + at]
      homes = List.filled_by(shelf_count, shelf => shelf).filter(shelf => town.belongs(book, shelf))
      expect line.starts_with("here {book} |")
      expect homes.any(shelf => line.ends_with("| for {shelf}"))
        or (homes.is_empty() and line.ends_with("| no shelf"))
    }

    lent = lines[1 + aside.size..].filter(line => not line.starts_with("unknown "))
    expect lent.map(line => library.number_in(line, 1)).sorted()
      == inside.filter(book => town.copies[book].is_lent)
  }

  expect run(town.state, :places) == heads
}

// The books that are lent or unknown go to the desk, and aren't on the move list.
fn to_arrange(town: Library, shelf: Int) -> List<Int> {
  town.row(shelf)
    .filter(book => town.copies[book].label is not none and not town.copies[book].is_lent)
}

// For each book, finds the most that could stay if it were the last of them.
fn fewest_moves(town: Library, shelf: Int) -> Int {
  row = to_arrange(town, shelf)
  labels = row.filter(book => town.belongs(book, shelf)).filter_map(book => town.copies[book].label)
  var most = List.filled(labels.size, 1)
  for last in 0..labels.size {
    for earlier in 0..last {
      if labels[earlier] <= labels[last] { most[last] = max(most[last], most[earlier] + 1) }
    }
  }

  row.size - (most.max() else 0)
}

// The server has been told all that it needs to know the shelf's order.
fn is_known(town: Library, shelf: Int) -> Bool {
  town.is_in_use(shelf)
    and town.is_as_swept(shelf)
    and not town.is_join_fooled(shelf)
    and town.report(shelf)[0].starts_with("scanned")
}

fn expect_right_moves(town: Library) {
  for shelf in 0..shelf_count {
    if not is_known(town, shelf) { continue }
    expect town.moves(shelf).size == fewest_moves(town, shelf)

    other = 1 - shelf
    var after = copy town
    for line in town.moves(shelf) {
      was_done = after.follow(line)
      expect was_done or (line.contains("| to {other} after") and not is_known(town, other))
    }

    expect fewest_moves(after, shelf) == 0

    // The books that are sent to another shelf make no more work there.
    if is_known(town, other) {
      expect fewest_moves(after, other) == fewest_moves(town, other)
    }
  }
}

// Returns the library after the events, having checked the reports after each one.
fn checked(events: [Event]) -> Library {
  var town = Library()
  for event in events {
    town.live_through(event)
    expect_no_false_alarm(town)
    expect_found_where_read(town)
    expect_reports_agree_with_shelves(town)
    expect_each_book_once(town)
    expect_right_shelving_lists(town)
    expect_right_moves(town)
  }

  town
}

fn is_really_missing(town: Library, book: Int) -> Bool {
  not town.copies[book].is_lent
    and not town.places.any(place => place.is_in_use and place.books.has(book))
    and (any shelf in 0..shelf_count { town.belongs(book, shelf) })
    and not any shelf in 0..shelf_count { town.is_in_use(shelf) and town.row(shelf).has(book) }
}

// One round may not be enough, since a book that left a shelf may be on one that was scanned first.
fn expect_two_scans_find_the_missing(take town: Library) {
  town.end_all_sweeps()
  before = copy town.copies
  town.scan_everything()
  expect town.called_missing().all(book => is_really_missing(town, book))

  // It's enough for one that's gone from a place.
  for book, real in before {
    if real.aside_in is not none and is_really_missing(town, book) {
      expect town.called_missing().has(book)
    }
  }

  town.scan_everything()
  expect town.called_missing().sorted()
    == List.filled_by(book_count, book => book).filter(book => is_really_missing(town, book))
}

test "every report is right, and two scans find all that's missing" (events: List<Event>) {
  expect_two_scans_find_the_missing(checked(events))
}

test "every report is right in a long history that's mostly sweeps" (seed: u64) {
  expect_two_scans_find_the_missing(checked(histories.long_history(seed)))
}

test "every report is right while books are set aside and shelved, and places are swept" (
  seed: u64,
) {
  expect_two_scans_find_the_missing(checked(histories.long_history_with_places(seed)))
}

test "every report is right while readers leave lent books about, and she checks them in" (
  seed: u64,
) {
  expect_two_scans_find_the_missing(checked(histories.long_history_with_check_ins(seed)))
}

test "every report is right in the histories that once lost a slow sweep's read" {
  expect_two_scans_find_the_missing(
    checked(
      each(
        histories.long_history(13_287),
        histories.long_history_with_places(3_632),
        histories.long_history_with_places(16_117),
      )
    )
  )
}

test "a book that's set aside in mid-sweep stays aside, though she shelves it ahead of the scanner" {
  town = checked([
    :begin_sweep(At { shelf: 0, spot: 1 }),
    :set_aside(0, 0),
    :shelve(0, 2),
    :read_on(3),
    :end_sweep,
  ])
  expect town.copies[0].aside_in == 0
}

test "a sweep that ends late changes nothing that a later scan of its shelf showed" (
  start: At,
  reads: Spot,
  meanwhile: List<Event>,
) {
  begun: List<Event> = [:begin_sweep(start), :read_on(reads), :swap_scanners]
  var town = checked(begun + meanwhile.filter(event => event is not :swap_scanners))
  if not town.is_in_use(start.shelf) { return }
  town.live_through(:sweep(At { ..start, spot: 0 }, book_count))
  shown = town.report(start.shelf)

  town.live_through(:swap_scanners)
  town.live_through(:end_sweep)
  expect town.report(start.shelf) == shown
}

test "every report is right while she works through a list, sweeping between her moves" (
  seed: u64,
) {
  expect_two_scans_find_the_missing(checked(histories.tidying(seed)))
}

test "every report is right while she carries books from shelf to shelf, with both being swept" (
  seed: u64,
) {
  expect_two_scans_find_the_missing(checked(histories.carrying(seed)))
}

test "every report is right while she shifts books to suit new ranges" (
  events: List<Event>,
  boundary: Label,
  shelf: ShelfNumber,
) {
  var history = events
  for each in 0..shelf_count {
    history.push(:sweep(At { shelf: each, spot: 0 }, book_count))
  }

  history.extend([:set_range(0, 0, boundary), :set_range(1, boundary, 5)])
  history.extend([:sweep(At { shelf, spot: 0 }, book_count), :fetch(shelf)])
  history.push(:sweep(At { shelf: 1 - shelf, spot: 0 }, book_count))
  expect_two_scans_find_the_missing(checked(history))
}

test "after a scan, the move list is as short as can be, whatever the desk takes before the report" (
  events: List<Event>,
  lent: List<BookNumber>,
) {
  var town = checked(events)
  town.scan_everything()
  for book in lent {
    town.live_through(if book % 2 == 0 { :lend(book) } else { :bring_back(book, none) })
    for shelf in 0..shelf_count {
      if town.is_in_use(shelf) { expect is_known(town, shelf) }
    }

    expect_right_moves(town)
  }

  for shelf in 0..shelf_count {
    if not town.is_in_use(shelf) { continue }
    town.live_through(:follow_moves(shelf))
    town.scan_everything()
    expect town.moves(shelf).is_empty()
  }
}

type Errand = lend | bring_back | relabel | withdraw

test "a shelf stays scanned and in order, whatever the desk takes from it during a sweep" (
  start: At,
  first_reads: Spot,
  errands: List<(Errand, BookNumber)>,
  last_reads: Spot,
) {
  var town = Library()
  town.scan_everything()
  town.live_through(:begin_sweep(start))
  town.live_through(:read_on(first_reads))
  for (errand, book) in errands {
    town.live_through(match errand {
      :lend => :lend(book)
      :bring_back => :bring_back(book, none)
      :relabel => :catalog(book, 5 - book / 2, none)
      :withdraw => :withdraw(book, none)
    })
  }

  town.live_through(:read_on(last_reads))
  town.live_through(:end_sweep)
  lines = town.report(start.shelf)
  expect lines[0].starts_with("scanned")
  expect lines[1..].all(line => line.cut(' ').0 is "on-loan" | "unscanned" | "missing" | "found")
}

test "once a pass has shown books back in order, it's as if they had never been listed" (
  seed: u64,
) {
  var rng = random.new(seed), town = histories.with_a_list(edit rng)
  listed = town.listed_books()
  moved = listed.first_items(1 + rng.below(listed.size + 1))
  for _ in moved { town.live_through(:make_next_move) }

  // In the twin, the desk has had those books and put them back, which wipes out their past.
  var twin = copy town
  for spot, book in town.row(0) {
    if moved.has(book) { twin.live_through(:bring_back(book, At { shelf: 0, spot })) }
  }

  for sweep in histories.pieces(town, listed, edit rng) {
    town.live_through(sweep)
    twin.live_through(sweep)
  }

  expect is_known(town, 0) and is_known(twin, 0)
  for _ in 0..4 {
    book = rng.below(book_count)
    change: Event = match town.row(0).find(book) {
      some(spot) if rng.below(2) == 0 => :bring_back(book, At { shelf: 0, spot })
      else => :steal(book)
    }

    town.live_through(change)
    twin.live_through(change)
    for sweep in histories.pieces(town, [], edit rng) {
      town.live_through(sweep)
      twin.live_through(sweep)
      expect town.report(0) == twin.report(0)
    }
  }
}

test "a range that's changed and put back makes no overlap better or worse" (
  seed: u64,
  first: Label,
  last: Label,
) {
  var rng = random.new(seed), town = histories.with_a_list(edit rng)
  var lines = town.moves(0)

  // Another shelf's coming and going costs this one its scan, as a change of range would.
  for event in [Event.set_range(1, 0, 0), :remove_shelf(1)] { town.live_through(event) }

  var twin = copy town
  for event in [Event.set_range(0, first, last), :set_range(0, 0, 5)] { town.live_through(event) }

  for sweep in histories.pieces(town, [], edit rng) + histories.pieces(town, [], edit rng) {
    if rng.below(3) == 0 and not lines.is_empty() {
      line = lines.remove(0)
      expect town.follow(line) and twin.follow(line)
    }

    town.live_through(sweep)
    twin.live_through(sweep)
    expect town.report(0) == twin.report(0)
  }
}

test "a shelf that's in order can be scanned in pieces, whatever ranges it has had" (
  past: List<(Label, Label, Spot, Spot)>,
  seed: u64,
) {
  var rng = random.new(seed), town = histories.in_one_row()
  for (first, last, spot, count) in past {
    town.live_through(:set_range(0, first, last))
    town.live_through(:sweep(At { shelf: 0, spot }, count))
  }

  town.live_through(:set_range(0, 0, 5))
  for sweep in histories.pieces(town, [], edit rng) { town.live_through(sweep) }

  expect town.report(0) == ["scanned 0 | 0 | 5"]
}

test "pieces in any order show what one sweep would, and further sweeps change nothing" (
  taken: List<(BookNumber, Bool)>,
  further: List<(Spot, Spot)>,
  seed: u64,
) {
  var rng = random.new(seed), town = histories.in_one_row()
  town.scan_everything()
  for (book, is_stolen) in taken {
    town.live_through(if is_stolen { :steal(book) } else { :bring_back(book, none) })
  }

  var twin = copy town
  twin.scan_everything()
  for sweep in histories.pieces(town, [], edit rng) { town.live_through(sweep) }

  expect town.report(0) == twin.report(0)
  for (spot, count) in further {
    town.live_through(:sweep(At { shelf: 0, spot }, count))
    expect town.report(0) == twin.report(0)
  }
}

// The book has yet to pass one that wasn't on the list.
fn has_book_to_pass(town: Library, book: Int, listed: [Int]) -> Bool {
  row = town.row(0)
  at = row.find(book) else return false
  row[..at].any(other => not listed.has(other) and other / 2 > book / 2)
    or row[at + 1..].any(other => not listed.has(other) and other / 2 < book / 2)
}

test "a book that she may yet move stays listed, whichever others leave" (seed: u64) {
  var rng = random.new(seed), town = histories.with_a_list(edit rng)
  listed = town.listed_books()
  when_listed = copy town.copies
  var still_listed = Set.of(listed), is_list_replaced = false
  for _ in 0..3 {
    for sweep in histories.pieces(town, listed, edit rng) {
      for _ in 0..rng.below(3) {
        book = rng.below(book_count)
        town.live_through(match rng.below(5) {
          0 => :lend(book)
          1 => :bring_back(book, none)
          2 => :withdraw(book, none)
          3 => :steal(book)
          else => :make_next_move
        })
      }

      earlier = copy town.copies
      town.live_through(sweep)
      expect_no_false_alarm(town)

      // Only a new read can end a move, and not while the move is still for her to make.
      if town.report(0)[0].starts_with("scanned") { is_list_replaced = true }
      for book in listed {
        real = town.copies[book]
        if real.accounted_at == earlier[book].accounted_at { continue }
        is_moved = real.moved_at > when_listed[book].moved_at
        if is_list_replaced or is_moved or not has_book_to_pass(town, book, listed) {
          still_listed.swap_remove(book)
        }
      }

      for book in still_listed {
        known = town.state.books.get("{book}") else continue
        expect known.is_listed() or known.sighting is none
      }
    }
  }
}

test "once books are checked in, it's as if they had never been on loan" (
  borrowed: List<(BookNumber, Spot)>,
  shelf: ShelfNumber,
  seed: u64,
) {
  // In the twin, the desk has had each of them before it's left there.
  var town = Library(), twin = Library()
  for (book, spot) in borrowed {
    town.live_through(:lend(book))
    twin.live_through(:bring_back(book, none))
    dropped: Event = if spot < 10 {
      :misplace(book, At { shelf, spot })
    } else {
      :leave_in(book, 0)
    }

    town.live_through(dropped)
    twin.live_through(dropped)
  }

  scanning: List<Event> = [
    :begin_place_sweep(0),
    :end_place_sweep(0, true),
    :check_in_place(0),
    :sweep(At { shelf, spot: 0 }, book_count),
    :check_in(shelf),
  ]
  for done, event in scanning + histories.long_history_with_places(seed)[..100] {
    town.live_through(event)
    twin.live_through(event)
    if done < scanning.size - 1 { continue }
    for book, real in town.copies {
      if real.label is none { continue }
      expect run(town.state, :find("{book}")) == run(twin.state, :find("{book}"))
    }

    for each in 0..shelf_count {
      if town.is_in_use(each) { expect town.report(each) == twin.report(each) }
    }
  }
}
