// What's known about one copy of a book.
import ./call_numbers { CallNumber }
import ./names { PlaceName, ShelfName, Tick, Title }

// The book was read on this shelf, and nothing since has shown that it left.
pub data Sighting {
  shelf: ShelfName,
  is_misplaced: Bool = false,    // A report may have had her move it since it was read.
  needs_new_read: Bool = false,  // It's known to have been out of place at that read.
}

// The book was put or read at this place, and nothing since has shown that it left.
pub data Placement { place: PlaceName, at: Tick }

pub data Book {
  call_number: CallNumber,
  title: Title,
  is_on_loan: Bool = false,
  sighting: Sighting? = none,
  accounted_at: Tick,  // The latest time when it's known to have been in the library or on loan.
  placement: Placement? = none,

  // When it last left a place for nowhere known. Nobody saw it then, so this doesn't put a read out
  // of date, as a later `accounted_at` does.
  left_place_at: Tick = 0,

  // What `accounted_at` was, if that has only moved up since because a shelf was swept without it.
  last_read_at: Tick? = none,
}

pub spec fn Book.has_same_entry(self, other: Book) -> Bool {
  @call_number == other.call_number and @title == other.title and @is_on_loan == other.is_on_loan
}

pub spec fn Book.has_same_placement(self, other: Book) -> Bool {
  @placement == other.placement and @left_place_at == other.left_place_at
}

// Nothing has happened to the book, except that it may have come onto the move list.
pub spec fn Book.is_as_before(self, earlier: Book) -> Bool {
  @has_same_entry(earlier)
    and @accounted_at == earlier.accounted_at
    and @last_read_at == earlier.last_read_at
    and @sighting?.shelf == earlier.sighting?.shelf
    and @has_same_placement(earlier)
    and (if earlier.is_misplaced() { @is_misplaced() })
    and if earlier.needs_new_read() { @needs_new_read() }
}

pub fn Book.is_on(self, shelf: ShelfName) -> Bool {
  @sighting is some(seen) and seen.shelf == shelf
}

pub fn Book.is_at(self, place: PlaceName) -> Bool {
  @placement is some(aside) and aside.place == place
}

pub fn Book.is_misplaced(self) -> Bool { @sighting is some(seen) and seen.is_misplaced }

pub fn Book.needs_new_read(self) -> Bool { @sighting is some(seen) and seen.needs_new_read }

// Records that somebody has the book in their hands, so that it's on no shelf.
pub fn Book.take_off_shelf(edit self, now: Tick) {
  @sighting = none
  @accounted_at = now
  @last_read_at = none
}

// When the desk or a scanner last had it.
pub fn Book.last_seen_at(self) -> Tick { @last_read_at else @accounted_at }

// Records a read that was made at `read_at`, in a sweep that's now done.
pub fn Book.record_read(edit self, shelf: ShelfName, read_at: Tick, now: Tick) {
  // The desk or another scanner has had the book since, so the read is out of date.
  if @accounted_at > read_at { return }
  @sighting = Sighting { shelf }
  @placement = none
  @accounted_at = now
  @last_read_at = none
}

// The same, for a sweep of a place. That the book has been shown gone from its shelf meanwhile
// mustn't cancel the read, or it would be missing while it stands there.
pub fn Book.record_read_at_place(edit self, place: PlaceName, read_at: Tick, now: Tick) {
  if @last_seen_at() > read_at { return }
  @take_off_shelf(now)
  @placement = Placement { place, at: now }
}

// Records that it's out of place where it was last read.
pub fn Book.mark_misplaced(edit self) {
  if edit @sighting is some(seen) {
    seen.is_misplaced = true
    seen.needs_new_read = true
  }
}

// Keeps it due to be moved, until a scan of the whole shelf shows whether it was read in order.
pub fn Book.keep_misplaced(edit self) {
  if edit @sighting is some(seen) { seen.is_misplaced = true }
}

pub fn Book.end_move(edit self) {
  if edit @sighting is some(seen) { seen.is_misplaced = false }
}

// Records that a sweep that began at `begun_at` has shown it to be gone from its shelf.
pub fn Book.record_gone(edit self, begun_at: Tick) {
  // The librarian was told to move it, and may have done so after she last swept its proper place.
  if @is_misplaced() and begun_at > @accounted_at {
    @last_read_at = @accounted_at
    @accounted_at = begun_at
  }

  @sighting = none
}

// Records that it's no longer in its place, and that nobody knows where it went.
pub fn Book.leave_place(edit self, now: Tick) {
  @placement = none
  @left_place_at = now
}
