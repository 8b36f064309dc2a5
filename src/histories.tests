// Draws the histories that reports.tests puts the simulated library through.
import random
import ./library { book_count, place_count, shelf_count, At, Event, Library }

// ## Long histories

// Generated lists are too short to join many sweeps, so this makes one that's mostly sweeps.
pub fn long_history(seed: u64) -> List<Event> {
  var rng = random.new(seed)
  List.filled_by(200, _ => {
    (book, shelf) = (rng.below(book_count), rng.below(shelf_count))
    (label, at) = (rng.below(6), At { shelf, spot: rng.below(6) })
    match rng.below(100) {
      0..=5 => :lend(book)
      6..=13 => :bring_back(book, at)
      14 => :bring_back(book, none)
      15..=17 => :catalog(book, label, at)
      18 => :withdraw(book, if label < 3 { at } else { none })
      19 => :steal(book)
      20..=23 => :misplace(book, at)
      24..=25 => :misplace_two(book, at)
      26..=27 => :follow_moves(shelf)
      28..=29 => :take_list(shelf)
      30 => :set_range(shelf, 2 * shelf, 2 + 2 * shelf + label % 2)
      31 => if label == 0 { :remove_shelf(shelf) } else { :set_range(shelf, label, rng.below(6)) }
      32..=41 => :begin_sweep(at)
      42..=44 => :swap_scanners
      45..=56 => :read_on(1 + rng.below(3))
      57..=59 => :end_sweep
      60..=69 => :sweep(At { shelf, spot: 0 }, rng.below(9))
      70..=74 => :make_next_move
      75..=76 => :fetch(shelf)
      else => :sweep(at, rng.below(6))
    }
  })
}

// The same, with the places in use all along.
pub fn long_history_with_places(seed: u64) -> List<Event> {
  var rng = random.new(seed +% 1), events = List<Event>()
  for event in long_history(seed)[..120] {
    (book, place) = (rng.below(book_count), rng.below(place_count))
    events.push(event)
    events.push(match rng.below(50) {
      0..=3 => :set_aside(book, place)
      4..=7 => :bring_back_to(book, place)
      8..=11 => :leave_in(book, place)
      12..=24 => :shelve(place, rng.below(6))
      25..=28 => :add_place(place)
      29 => :remove_place(place)
      30..=36 => :begin_place_sweep(place)
      37..=39 => :read_places_again
      else => :end_place_sweep(place, rng.below(2) == 0)
    })
  }

  events
}

// The same, with readers leaving lent books about, and the librarian checking them in.
pub fn long_history_with_check_ins(seed: u64) -> List<Event> {
  var rng = random.new(seed +% 2), events = List<Event>()
  for event in long_history_with_places(seed)[..160] {
    (book, shelf, place) = (rng.below(book_count), rng.below(shelf_count), rng.below(place_count))
    events.push(event)
    match rng.below(20) {
      0..=1 => events.extend([:lend(book), :misplace(book, At { shelf, spot: rng.below(6) })])
      2 => events.extend([:lend(book), :leave_in(book, place)])
      3..=6 => events.push(:check_in(shelf))
      7..=8 => events.push(:check_in_place(place))
      else => {}
    }
  }

  events
}

// Readers muddle the first shelf, and she scans it. Then she makes the listed moves one at a time,
// with short sweeps in between.
pub fn tidying(seed: u64) -> List<Event> {
  var rng = random.new(seed), events = List<Event>()
  for _ in 0..4 {
    events.push(:misplace(rng.below(6), At { shelf: 0, spot: rng.below(6) }))
  }

  for _ in 0..4 {
    events.extend([:sweep(At { shelf: 0, spot: 0 }, book_count), :take_list(0)])
    for _ in 0..2 {
      events.push(:misplace(rng.below(6), At { shelf: 0, spot: rng.below(6) }))
    }

    for _ in 0..10 {
      at = At { shelf: 0, spot: max(0, rng.below(7) - 1) }
      events.push(if rng.below(4) == 0 { :make_next_move } else { :sweep(at, 1 + rng.below(3)) })
    }
  }

  events
}

// Readers leave books on the wrong shelf, some of them lent, and the boundary between the shelves
// shifts. She carries books across while a scanner is part of the way along each shelf.
pub fn carrying(seed: u64) -> List<Event> {
  var rng = random.new(seed), events = List<Event>()
  for _ in 0..6 {
    (book, shelf) = (rng.below(book_count), rng.below(shelf_count))
    if rng.below(3) == 0 { events.push(:lend(book)) }
    events.push(:misplace(book, At { shelf, spot: rng.below(6) }))
    events.push(:sweep(At { shelf, spot: 0 }, book_count))
    if rng.below(3) == 0 {
      boundary = 1 + rng.below(4)
      events.extend([:set_range(0, 0, boundary), :set_range(1, boundary, 5)])
    }

    events.push(:check_in(shelf))
    for each in [shelf, 1 - shelf] {
      events.extend([:begin_sweep(At { shelf: each, spot: 0 }), :swap_scanners])
    }

    for _ in 0..6 {
      events.push(match rng.below(4) {
        0 => :carry_across(rng.below(shelf_count))
        1 => :swap_scanners
        else => :read_on(rng.below(8))
      })
    }

    for _ in 0..2 {
      events.extend([:read_on(book_count + 1), :end_sweep, :swap_scanners])
    }
  }

  events
}

// ## Passes in pieces

// Every book is in order on the first shelf, whose range holds them all.
pub fn in_one_row() -> Library {
  var town = Library()
  town.live_through(:remove_shelf(1))
  town.live_through(:set_range(0, 0, 5))
  for book in 0..book_count {
    town.live_through(:misplace(book, At { shelf: 0, spot: book }))
  }

  town
}

// Readers have muddled that shelf. She has scanned it, and has its move list in her hand.
pub fn with_a_list(edit rng: random.Rng) -> Library {
  var town = in_one_row()
  for _ in 0..=rng.below(3) {
    (book, at) = (rng.below(book_count), At { shelf: 0, spot: rng.below(book_count + 1) })
    town.live_through(if rng.below(2) == 0 { :misplace(book, at) } else { :misplace_two(book, at) })
  }

  town.scan_everything()
  town.live_through(:take_list(0))
  town
}

// Cuts the first shelf into sweeps that overlap by two books, which are never both in `avoided`.
// They come in any order.
pub fn pieces(town: Library, avoided: [Int], edit rng: random.Rng) -> List<Event> {
  row = town.row(0)
  var sweeps = List<Event>(), start = 0
  for end in 2..=row.size {
    if rng.below(2) > 0 or row[end - 2..end].all(book => avoided.has(book)) { continue }
    sweeps.push(:sweep(At { shelf: 0, spot: start }, end - start - 1))
    start = end - 1
  }

  sweeps.push(:sweep(At { shelf: 0, spot: start }, book_count))
  rng.shuffle(edit sweeps)
  sweeps
}
