// A library for tests, with real shelves. It tells the server what the desk and the scanner would,
// and keeps its own account of what happened, which shares no code with the server's.
import ./reports
import ./samples
import ./state { State }
import ./stretches { Mark }
import ./sweeps { Sweep }

pub const book_count = 12
pub const shelf_count = 2
pub const place_count = 2

pub type BookNumber = Int where 0 <= it < book_count
pub type ShelfNumber = Int where 0 <= it < shelf_count
pub type PlaceNumber = Int where 0 <= it < place_count
pub type Label = Int where 0 <= it < 6  // With so few call numbers, many are equal.
pub type Spot = Int where 0 <= it < 14

// A spot on a shelf, which is after that many books.
pub data At { shelf: ShelfNumber, spot: Spot }

// The desk keeps a book that's given no spot, as on the returns trolley.
pub type Event =
  | lend(BookNumber)
  | bring_back(BookNumber, At?)
  | catalog(BookNumber, Label, At?)  // This adds a book, or relabels it.
  | withdraw(BookNumber, At?)
  | steal(BookNumber)
  | misplace(BookNumber, At)      // A reader does this unseen, even with a lent or an unknown book.
  | misplace_two(BookNumber, At)  // The next book on the shelf goes along with it.
  | check_in(ShelfNumber)
  | follow_moves(ShelfNumber)
  | take_list(ShelfNumber)  // She takes a shelf's move list, to work through in spare moments.
  | make_next_move
  | fetch(ShelfNumber)  // She brings over the books that its report has found on the wrong shelf.
  // While sweeps go on, she carries just the books that its report takes from one shelf to another.
  | carry_across(ShelfNumber)
  | set_range(ShelfNumber, Label, Label)
  | remove_shelf(ShelfNumber)
  | begin_sweep(At)
  | read_on(Spot)
  | end_sweep
  | swap_scanners  // She puts down one scanner, with its sweep unfinished, and picks up the other.
  | sweep(At, Spot)
  | set_aside(BookNumber, PlaceNumber)
  | bring_back_to(BookNumber, PlaceNumber)
  | leave_in(BookNumber, PlaceNumber)  // A reader does this unseen.
  | shelve(PlaceNumber, Spot)          // She shelves the first book of its list that she can find.
  | check_in_place(PlaceNumber)
  | add_place(PlaceNumber)
  | remove_place(PlaceNumber)
  // Each of these has a scanner of its own, and reads all that's there.
  | begin_place_sweep(PlaceNumber)
  | read_places_again
  | end_place_sweep(PlaceNumber, Bool)  // This ends the place's newest sweep, or else its oldest.

pub data Copy {
  label: Int?,  // This is none if it isn't in the catalog.
  is_lent: Bool = false,
  read_on: Int? = none,      // where it was last read, unless the desk has had it since
  accounted_at: Int = 0,     // when the desk last had it, or a finished sweep read it
  recorded_at: Int = 0,      // when the desk last had it, or that sweep ended
  seen_at: Int = 0,          // the same, but only if the sweep's first read of it was still current
  misplaced_at: Int = -1,    // when a reader last moved it
  moved_at: Int = -1,        // when a reader or the librarian did
  cleared_at: Int = -1,      // when the shelf that it was last read on was removed
  is_as_read: Bool = false,  // It hasn't moved since a read that counts, on a shelf that's in use.
  aside_in: Int? = none,     // the place that the server should have it in
  aside_since: Int = 0,
  left_at: Int = 0,  // when a place that it was aside in was swept without it, or removed
  checked_in_at: Int = 0,
  is_as_put: Bool = false,  // It hasn't moved since the desk put it in a place that's in use.
}

// A slot stays when its book leaves, so that each part of a shelf keeps the time it was swept.
data Slot { mark: Mark?, swept_at: Int = -1 }  // The time is for the part to its left.

data RealShelf {
  slots: List<Slot>,
  range: (Int, Int)? = none,
  disturbed_at: Int = 0,  // when a book was last put on it or taken unseen, or a sweep was refused
  whole_sweep_at: Int = 0,  // when it last began to be swept in one go
  is_join_fooled: Bool = false,
}

data Scanner {
  shelf: Int,
  at: Int,
  sweep: Sweep,
  reads: List<(Mark, Int)> = [],
  may_be_stale: Bool = false,
}

pub data RealPlace { books: List<Int> = [], is_in_use: Bool = false, reset_at: Int = 0 }

data PlaceScanner { place: Int, begun_at: Int, sweep: Sweep, first_reads: Map<Int, Int> = Map() }

pub type Library {
  pub readonly state: State = State(),
  pub readonly copies: List<Copy> = [],
  shelves: List<RealShelf> = [],
  pub readonly places: List<RealPlace> = [],
  place_scanners: List<PlaceScanner> = [],
  scanner: Scanner? = none,
  other_scanner: Scanner? = none,
  list: List<(Int, Text)> = [],  // the moves that she has yet to make, each with its shelf
  now: Int = 0,
}

fn mark_of(book: Int) -> Mark { :book("{book}") }

fn book_of(mark: Mark?) -> Int? {
  if mark is some(:book(id)) { id.to_int() } else { none }
}

// Books 2n and 2n + 1 begin with the call number n. Shelf 0 holds the numbers 0 to 2, and shelf 1
// holds 2 to 5, so books 4 and 5 may stand on either.
pub fn Library.new() -> Library {
  var library = Library {}
  for _ in 0..shelf_count {
    library.shelves.push(RealShelf {
      slots: [Slot { mark: Mark.left_end }, Slot { mark: Mark.right_end }],
    })
  }

  for place in 0..place_count {
    library.places.push(RealPlace {})
    library.live_through(:add_place(place))
  }

  for book in 0..book_count {
    library.copies.push(Copy { label: none })
    library.live_through(:catalog(book, book / 2, At {
      shelf: if book < 5 { 0 } else { 1 },
      spot: book,
    }))
  }

  library.live_through(:set_range(0, 0, 2))
  library.live_through(:set_range(1, 2, 5))
  library
}

// ## What's really so

pub fn Library.row(self, shelf: Int) -> List<Int> {
  @shelves[shelf].slots.filter_map(slot => book_of(slot.mark))
}

pub fn Library.is_in_use(self, shelf: Int) -> Bool { @shelves[shelf].range is not none }

pub fn Library.belongs(self, book: Int, shelf: Int) -> Bool {
  @copies[book].label is some(label)
    and @shelves[shelf].range is some((first, last))
    and first <= label <= last
}

// A scanner has passed every part of the shelf at this time or later.
pub fn Library.swept_since(self, shelf: Int) -> Int {
  @shelves[shelf].slots[1..].map(slot => slot.swept_at).min() else panic("it has a right end")
}

// All that has happened to the shelf since its parts were swept is that the desk has taken books.
pub fn Library.is_as_swept(self, shelf: Int) -> Bool {
  @scanner?.shelf != shelf
    and @other_scanner?.shelf != shelf
    and @swept_since(shelf) > @shelves[shelf].disturbed_at
}

// This is the one history that no server could tell from an innocent one. A sweep began or ended
// with two books that had both been moved, and not just by the librarian, so it may have been
// joined to their old spot. It lasts until the shelf is swept in one go.
pub fn Library.is_join_fooled(self, shelf: Int) -> Bool { @shelves[shelf].is_join_fooled }

// ## What the server says

pub fn number_in(line: Str, word: Int) -> Int {
  line.words().list()[word].to_int() else panic("no number")
}

pub fn Library.called_missing(self) -> List<Int> {
  reports.run(@state, :missing).map(line => number_in(line, 1))
}

pub fn Library.report(self, shelf: Int) -> List<Text> { reports.run(@state, :report("{shelf}")) }

pub fn Library.shelving_list(self, place: Int) -> List<Text> {
  reports.run(@state, :report("p{place}"))
}

pub fn Library.moves(self, shelf: Int) -> List<Text> {
  @report(shelf).filter(line => line.starts_with("move "))
}

pub fn Library.listed_books(self) -> List<Int> { @moves(0).map(line => number_in(line, 1)) }

// ## What happens

pub fn Library.live_through(edit self, event: Event) {
  @now += 1
  match event {
    :lend(book) => if @copies[book].label is not none {
      @at_desk(book, none)
      @copies[book].is_lent = true
      @state.set_on_loan("{book}", true)
    }
    :bring_back(book, at) => if @copies[book].label is not none {
      @at_desk(book, at)
      @copies[book].is_lent = false
      @state.set_on_loan("{book}", false)
    }
    :catalog(book, label, at) => {
      if @copies[book].label != label { @relabel(book, at) }
      @copies[book].label = label
      @state.put_book("{book}", samples.call_number("{label}"), "Title")
    }
    :withdraw(book, at) => if @copies[book].label is not none {
      @at_desk(book, at)
      @copies[book].label = none
      @copies[book].is_lent = false
      @state.withdraw("{book}")
    }
    :steal(book) => @take_unseen(book)
    :misplace(book, at) => @misplace(book, at)
    :misplace_two(book, at) => {
      row = @row(0) + @row(1)
      next = if row.find(book) is some(i) { row.get(i + 1) } else { none }
      @misplace(book, at)
      if next is some(other) {
        @misplace(other, @just_after(book, at.shelf) else panic("not there"))
      }
    }
    :check_in(shelf) => if @is_in_use(shelf) {
      for book in @check_in("{shelf}") { expect @copies[book].read_on == shelf }
    }
    :follow_moves(shelf) => {
      @end_sweeps()  // There's only one librarian.
      if @is_in_use(shelf) {
        for line in @moves(shelf) { _ = @follow(line) }
      }
    }
    :take_list(shelf) => if @is_in_use(shelf) {
      @end_sweeps()
      @list = @moves(shelf).map(line => (shelf, line))
    }
    :make_next_move => {
      @end_sweeps()
      if not @list.is_empty() { _ = @follow(@list.remove(0).1) }
    }
    :fetch(shelf) => if @is_in_use(shelf) {
      @end_sweeps()
      @fetch(shelf)
    }
    :carry_across(shelf) => if @is_in_use(shelf) {
      for line in @moves(shelf).filter(line => line.contains("| to {1 - shelf}")) {
        if @row(shelf).has(number_in(line, 1)) { _ = @follow(line) }
      }

      @fetch(shelf)
    }
    :set_range(shelf, a, b) => {
      @rearrange()
      (first, last) = (min(a, b), max(a, b))
      @shelves[shelf].range = (first, last)
      @state.put_shelf("{shelf}", samples.range("{first}", "{last}"))
    }
    :remove_shelf(shelf) => if @is_in_use(shelf) {
      @end_place_sweeps()  // This would put some of their reads out of date, which isn't modeled.
      @rearrange()
      @shelves[shelf].range = none
      @state.remove_shelf("{shelf}")
      for edit each in @copies {
        if each.read_on != shelf { continue }
        each.cleared_at = @now
        each.is_as_read = false
      }
    }
    :begin_sweep(at) => @begin_sweep(at)
    :read_on(count) => for _ in 0..count { @read_next() }
    :end_sweep => @end_sweep()
    :swap_scanners => swap(edit @scanner, edit @other_scanner)
    :sweep(at, count) => {
      @begin_sweep(at)
      for _ in 0..=count { @read_next() }

      @end_sweep()
    }
    :set_aside(book, place) => if @copies[book].label is not none
        and not @copies[book].is_lent
        and @places[place].is_in_use {
      @put(book, place)
      @state.set_aside("{book}", "p{place}")
    }
    :bring_back_to(book, place) => if @copies[book].label is not none {
      if @places[place].is_in_use { @put(book, place) } else { @at_desk(book, none) }
      @copies[book].is_lent = false
      expect @state.take_back_to("{book}", "p{place}") == @places[place].is_in_use
    }
    :leave_in(book, place) => {
      @take_unseen(book)
      @places[place].books.push(book)
      @copies[book].misplaced_at = @now
    }
    :shelve(place, spot) => if @places[place].is_in_use { @shelve(place, spot) }
    :check_in_place(place) => if @places[place].is_in_use {
      for book in @check_in("p{place}") { expect @copies[book].aside_in == place }
    }
    :add_place(place) => {
      @places[place].is_in_use = true
      @state.put_place("p{place}")
    }
    :remove_place(place) => if @places[place].is_in_use {
      @places[place].is_in_use = false
      @places[place].reset_at = @now
      @state.remove_place("p{place}")
      for book in 0..book_count {
        if @copies[book].aside_in != place { continue }
        @leave_place(book)
        @copies[book].is_as_put = false
      }
    }
    :begin_place_sweep(place) => if @places[place].is_in_use {
      sweep = @state.begin_sweep("p{place}")
      @place_scanners.push(PlaceScanner { place, begun_at: @now, sweep })
      @read_places()
    }
    :read_places_again => @read_places()
    :end_place_sweep(place, is_newest) => {
      at = if is_newest {
        @place_scanners.find_last_where(scanner => scanner.place == place)
      } else {
        @place_scanners.find_where(scanner => scanner.place == place)
      }

      if at is some(index) { @end_place_sweep(@place_scanners.remove(index)) }
    }
  }
}

pub fn Library.end_all_sweeps(edit self) {
  @end_sweeps()
  @end_place_sweeps()
}

pub fn Library.scan_everything(edit self) {
  @end_all_sweeps()
  for place in 0..place_count {
    @live_through(:begin_place_sweep(place))
    @end_place_sweeps()
  }

  for shelf in 0..shelf_count { @live_through(:sweep(At { shelf, spot: 0 }, book_count)) }
}

// Returns the books that the report lists for it. Their loans end, and nobody touches them.
fn Library.check_in(edit self, name: Str) -> List<Int> {
  listed = reports.run(@state, :report("{name}"))
    .filter(line => line.starts_with("check-in "))
    .map(line => number_in(line, 1))
  scans = reports.run(@state, :shelves)
  expect @state.check_in("{name}") == listed.size
  expect reports.run(@state, :shelves) == scans

  for book in listed {
    expect @copies[book].is_lent
    @copies[book].is_lent = false
    @copies[book].checked_in_at = @now
  }

  listed
}

fn Library.rearrange(edit self) {
  @list.clear()
  if edit @scanner is some(scanner) { scanner.may_be_stale = true }
  if edit @other_scanner is some(other) { other.may_be_stale = true }
}

fn Library.at_desk(edit self, book: Int, then: At?) {
  @carry(book, then)
  @copies[book].aside_in = none
  @account_for(book)
}

// A book that's in a place gets its new label there.
fn Library.relabel(edit self, book: Int, then: At?) {
  if not @places.any(place => place.books.has(book)) { @carry(book, then) }
  @account_for(book)
}

fn Library.account_for(edit self, book: Int) {
  @copies[book].accounted_at = @now
  @copies[book].recorded_at = @now
  @copies[book].seen_at = @now
  @copies[book].read_on = none
  @cross_off_books_that_left()
}

fn Library.cross_off_books_that_left(edit self) {
  @list = @list.filter(((shelf, line)) => @copies[number_in(line, 1)].read_on == shelf)
}

fn Library.misplace(edit self, book: Int, at: At) {
  @take_unseen(book)
  @carry(book, at)
  @copies[book].misplaced_at = @now
}

fn Library.take_unseen(edit self, book: Int) {
  for shelf in 0..shelf_count {
    if @row(shelf).has(book) { @shelves[shelf].disturbed_at = @now }
  }

  @copies[book].moved_at = @now
  @carry(book, none)
}

// Does just what a line of the move list says. Returns false if she can't find the book, or the one
// that it goes after, in which case she puts it at the left end.
pub fn Library.follow(edit self, line: Str) -> Bool {
  book = number_in(line, 1)
  if not @row(0).has(book) and not @row(1).has(book) { return false }
  @take_unseen(book)
  destination = line.split('|').list()[3]
  if destination == " no shelf" { return true }

  left_end = At { shelf: number_in(destination, 1), spot: 0 }
  at = if destination.contains(" after ") {
    @just_after(number_in(destination, 3), left_end.shelf)
  } else {
    left_end
  }

  @carry(book, at else left_end)
  at is not none
}

fn Library.fetch(edit self, shelf: Int) {
  for line in @report(shelf).filter(line => line.starts_with("found ")) {
    book = number_in(line, 1)
    if @row(1 - shelf).has(book) and not @belongs(book, 1 - shelf) {
      @take_unseen(book)
      @carry(book, At { shelf, spot: 0 })
    }
  }
}

fn Library.just_after(self, book: Int, shelf: Int) -> At? {
  At { shelf, spot: 1 + try @row(shelf).find(book) }
}

fn Library.carry(edit self, book: Int, to: At?) {
  @copies[book].is_as_read = false
  @copies[book].is_as_put = false
  for edit place in @places { place.books.retain(each => each != book) }

  for edit shelf in @shelves {
    for edit slot in shelf.slots {
      if slot.mark == mark_of(book) { slot.mark = none }
    }
  }

  at = to else return
  index = @slot_of(at) + 1
  @shelves[at.shelf].disturbed_at = @now
  edit slots = @shelves[at.shelf].slots
  slots.insert(index, Slot { mark: mark_of(book), swept_at: slots[index].swept_at })
  make_room(edit @scanner, at.shelf, index)
  make_room(edit @other_scanner, at.shelf, index)
}

fn make_room(edit held: Scanner?, shelf: Int, index: Int) {
  if edit held is some(scanner) and scanner.shelf == shelf and index <= scanner.at {
    scanner.at += 1
  }
}

// Returns the slot of the book that's just left of the spot, or of the shelf's left end.
fn Library.slot_of(self, at: At) -> Int {
  book = @row(at.shelf).first_items(at.spot).last() else return 0
  @shelves[at.shelf].slots.find_where(slot => slot.mark == mark_of(book)) else panic("not there")
}

fn Library.begin_sweep(edit self, at: At) {
  @end_sweep()
  if not @is_in_use(at.shelf) { return }
  @scanner = Scanner { shelf: at.shelf, at: @slot_of(at), sweep: @state.begin_sweep("{at.shelf}") }
  @read_here()
}

fn Library.read_next(edit self) {
  loop {
    edit scanner = @scanner else return
    edit slot = @shelves[scanner.shelf].slots.get(scanner.at + 1) else return
    scanner.at += 1
    slot.swept_at = @now
    if slot.mark is not none { return @read_here() }
  }
}

fn Library.read_here(edit self) {
  edit scanner = @scanner else return
  mark = @shelves[scanner.shelf].slots[scanner.at].mark else panic("an empty slot")
  scanner.sweep.add_read(@state.read_of(mark))
  scanner.reads.push((mark, @now))
}

fn Library.end_sweeps(edit self) {
  @end_sweep()
  @scanner = @other_scanner.take()
  @end_sweep()
}

fn Library.end_sweep(edit self) {
  scanner = @scanner.take() else return
  var draft = copy @state  // The store discards a change that's rejected.
  progress = draft.finish_sweep(scanner.sweep) catch e {
    expect match e {
      :stale => scanner.may_be_stale or @count_current(scanner) < 2
      :no_shelf => not @is_in_use(scanner.shelf)
      :bad => scanner.sweep.reads.size < 2
      else => false
    }

    edit shelf = @shelves[scanner.shelf]
    if e is :stale and scanner.reads.last() is some((_, at)) {
      shelf.disturbed_at = max(shelf.disturbed_at, at)
    }

    return
  }

  @state = draft
  if edit @other_scanner is some(other) and other.shelf == scanner.shelf {
    other.may_be_stale = true
  }

  // The shelf has a new list, which replaces hers.
  if progress is :scanned { @list.retain(((shelf, _)) => shelf != scanner.shelf) }
  reads = scanner.reads.filter(((mark, at)) => @is_current(mark, at))
  marks = reads.map(((mark, _)) => mark)
  if marks.first() == Mark.left_end and marks.last() == Mark.right_end {
    @shelves[scanner.shelf].whole_sweep_at = reads[0].1
    @shelves[scanner.shelf].is_join_fooled = false
  } else if [marks.first_items(2), marks.last_items(2)].any(
    pair => @is_moved_pair(pair, scanner.shelf)
  ) {
    @shelves[scanner.shelf].is_join_fooled = true
  }

  for (mark, at) in reads {
    book = book_of(mark) else continue
    @copies[book].accounted_at = at
    @copies[book].recorded_at = @now
    @copies[book].read_on = scanner.shelf

    // If it has since been carried to the other scanner's shelf and read there, this sweep wins.
    if @other_scanner is some(other) and other.reads.any(each => each.0 == mark and each.1 > at) {
      @shelves[other.shelf].disturbed_at = @now
    }

    // Only the first read of a book in a sweep counts.
    if scanner.reads.all(each => each.0 != mark or each.1 >= @copies[book].seen_at) {
      @copies[book].aside_in = none
      @copies[book].seen_at = @now
    }

    @copies[book].is_as_read = max(@copies[book].moved_at, @copies[book].cleared_at) < at
      and scanner.reads.count(each => each.0 == mark) == 1
  }

  @cross_off_books_that_left()
}

// Neither the desk nor another sweep has had the book since it was read.
fn Library.is_current(self, mark: Mark, read_at: Int) -> Bool {
  not (book_of(mark) is some(book) and @copies[book].recorded_at > read_at)
}

fn Library.count_current(self, scanner: Scanner) -> Int {
  outdated = scanner.reads.filter(((mark, at)) => not @is_current(mark, at)).map(each => each.0)
  Set.of(scanner.reads.map(each => each.0)).difference(Set.of(outdated)).size
}

fn Library.is_moved_pair(self, marks: [Mark], shelf: Int) -> Bool {
  since = @shelves[shelf].whole_sweep_at
  pair = marks.filter_map(mark => book_of(mark)).map(book => @copies[book])
  pair.count(each => each.moved_at >= since) == 2 and pair.any(each => each.misplaced_at >= since)
}

// ## Places

fn Library.put(edit self, book: Int, place: Int) {
  @at_desk(book, none)
  @places[place].books.push(book)
  @copies[book].aside_in = place
  @copies[book].aside_since = @now
  @copies[book].is_as_put = true
}

fn Library.leave_place(edit self, book: Int) {
  @copies[book].aside_in = none
  @copies[book].left_at = @now
}

fn Library.shelve(edit self, place: Int, spot: Spot) {
  for line in @shelving_list(place) {
    (_, some(shelf)) = line.cut_text(" | for ") else continue
    book = number_in(line, 1)
    if not @places[place].books.has(book) { continue }
    @take_unseen(book)
    return @carry(book, At { shelf: number_in(shelf, 0), spot })
  }
}

fn Library.read_places(edit self) {
  for edit scanner in @place_scanners {
    for book in @places[scanner.place].books {
      scanner.sweep.add_read(@state.read_of(mark_of(book)))
      if not scanner.first_reads.has(book) { scanner.first_reads[book] = @now }
    }
  }
}

fn Library.end_place_sweeps(edit self) {
  while @place_scanners.pop() is some(scanner) {
    @now += 1
    @end_place_sweep(scanner)
  }
}

fn Library.end_place_sweep(edit self, scanner: PlaceScanner) {
  if @places[scanner.place].reset_at > scanner.begun_at {
    var draft = copy @state
    if @places[scanner.place].is_in_use {
      expect draft.finish_sweep(scanner.sweep) fails :stale
    } else {
      expect draft.finish_sweep(scanner.sweep) fails :no_place
    }

    return
  }

  expect @state.finish_sweep(scanner.sweep) is :scanned
  @places[scanner.place].reset_at = @now
  for book in 0..book_count {
    real = @copies[book]
    if scanner.first_reads.get(book) is some(at) {
      if real.label is none or real.seen_at > at { continue }
      @account_for(book)
      @copies[book] = Copy {
        ..@copies[book],
        accounted_at: at,
        is_as_read: false,
        aside_in: scanner.place,
        aside_since: @now,
      }

      // It may have been shelved since, and a scanner that has read it there won't be believed.
      for shelf in 0..shelf_count {
        if @row(shelf).has(book) { @shelves[shelf].disturbed_at = @now }
      }
    } else if real.aside_in == scanner.place and real.aside_since < scanner.begun_at {
      @leave_place(book)
    }
  }
}
