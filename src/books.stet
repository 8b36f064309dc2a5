// What's known about one copy of a book.
import server/store
import ./call_numbers { CallNumber, Range }
import ./names { Location, PlaceName, ShelfName, Tick, Title }

// A book is listed from when its shelf's list has a move for it along that shelf, until that move
// is over. She may move it at any time in between, even if its `move` line has gone.
pub type MoveStatus =
  | unlisted
  | awaiting_read  // It's listed, and its last read can't show it back in order.
  | awaiting_scan  // It's listed but has been read since. A whole scan will judge that read.

// The book was read on this shelf, and nothing since has shown that it left.
pub type Sighting {
  pub readonly shelf: ShelfName,

  // This is how a MoveStatus is saved, and only `move_status` and `set_move_status` use it. Any
  // other layout would make the server slower to start on older data.
  is_listed: Bool = false,
  awaits_read: Bool = false,

  // A change of the shelf's range has left it out or taken it in, and the shelf hasn't been scanned
  // with it since. So she may still have a report from when it was on the other side.
  pub readonly has_crossed_range: Bool = false,
}

pub Sighting is store.Row { is_listed as "is_misplaced", awaits_read as "needs_new_read" }

// The book is unlisted.
pub fn Sighting.new(shelf: ShelfName, has_crossed_range: Bool = false) -> Sighting {
  Sighting { shelf, has_crossed_range }
}

fn Sighting.move_status(self) -> MoveStatus {
  if not @is_listed { return :unlisted }
  if @awaits_read { :awaiting_read } else { :awaiting_scan }
}

fn Sighting.set_move_status(edit self, status: MoveStatus) {
  claim @move_status() == status

  @is_listed = status is not :unlisted
  @awaits_read = status is :awaiting_read
}

// A sweep of this shelf, which ended at this time, showed the book gone. She may have taken it to
// another at any moment until then.
pub data Departure { shelf: ShelfName, at: Tick }

// The book was put or read at this place, and nothing since has shown that it left.
pub data Placement { place: PlaceName, at: Tick }

pub data Book {
  call_number: CallNumber,
  title: Title,
  is_on_loan: Bool = false,
  sighting: Sighting? = none,
  accounted_at: Tick,  // The latest time when it's known to have been in the library or on loan.
  placement: Placement? = none,

  // A scan that began before this doesn't count against the book. It's brought forward when the
  // book is checked in, and when it's shown gone from a place or from a spot that she may have
  // moved it from. Nobody saw it then, so unlike `accounted_at`, this doesn't put a read out of
  // date.
  scan_cutoff: Tick = 0,
  departure: Departure? = none,  // a further cutoff, for every shelf but the one that it left
}

pub Book is store.Row { scan_cutoff as "left_at" }

pub spec fn Book.has_same_entry(self, other: Book) -> Bool {
  @call_number == other.call_number and @title == other.title and @is_on_loan == other.is_on_loan
}

pub spec fn Book.has_same_cutoffs(self, other: Book) -> Bool {
  @scan_cutoff == other.scan_cutoff and @departure == other.departure
}

// Nothing has happened to the book, except that it may have been listed, or come to await a read.
pub spec fn Book.is_as_before(self, earlier: Book) -> Bool {
  @has_same_entry(earlier)
    and @accounted_at == earlier.accounted_at
    and @sighting?.shelf == earlier.sighting?.shelf
    and @placement == earlier.placement
    and @has_same_cutoffs(earlier)
    and (if earlier.has_crossed_range() { @has_crossed_range() })
    and (if earlier.is_listed() { @is_listed() })
    and if earlier.move_status() is :awaiting_read { @move_status() is :awaiting_read }
}

// Nothing has happened to the book, except that it no longer counts as having crossed a range.
pub spec fn Book.has_ended_crossing(self, earlier: Book) -> Bool {
  earlier.sighting is some(seen)
    and self == Book { ..earlier, sighting: Sighting { ..seen, has_crossed_range: false } }
}

// Its loan has ended, and it's still where a sweep read it.
pub fn Book.is_checked_in_from(self, earlier: Book) -> Bool {
  earlier.is_on_loan
    and not @is_on_loan
    and @call_number == earlier.call_number
    and (@sighting is not none or @placement is not none)
    and @sighting?.shelf == earlier.sighting?.shelf
    and @placement == earlier.placement
}

pub fn Book.is_on(self, shelf: ShelfName) -> Bool {
  @sighting is some(seen) and seen.shelf == shelf
}

pub fn Book.is_at(self, place: PlaceName) -> Bool {
  @placement is some(aside) and aside.place == place
}

pub fn Book.move_status(self) -> MoveStatus { @sighting?.move_status() else :unlisted }

pub fn Book.is_listed(self) -> Bool { @move_status() is not :unlisted }

pub fn Book.has_crossed_range(self) -> Bool { @sighting is some(seen) and seen.has_crossed_range }

// A report may have had her take it off its shelf, which has this range, to put it on another.
pub fn Book.may_be_sent_away(self, range: Range) -> Bool {
  not range.holds(@call_number) or @has_crossed_range()
}

// Its shelf's range, which is this one, holds it or did before a recent change.
pub fn Book.may_have_belonged_in(self, range: Range) -> Bool {
  range.holds(@call_number) or @has_crossed_range()
}

// A scan of that shelf only counts against the book if it began at this time or later.
pub fn Book.sought_since(self, shelf: ShelfName) -> Tick {
  since = max(@accounted_at, @scan_cutoff)
  if @departure is some(from) and from.shelf != shelf { max(since, from.at) } else { since }
}

// Records that somebody has the book in their hands, so that it's on no shelf.
pub fn Book.take_off_shelf(edit self, now: Tick) {
  @sighting = none
  @accounted_at = now
}

// Ends its loan where it was last read. As after any return, no earlier scan counts against it.
pub fn Book.check_in(edit self, now: Tick) {
  @is_on_loan = false
  @scan_cutoff = now

  // No report has had her move a lent book, though a change of range may have listed it in older
  // data.
  if @sighting is some(seen) { @sighting = Sighting(seen.shelf) }
}

// A read is out of date if the desk or another scanner has had the book since.
fn Book.has_news_since(self, read_at: Tick) -> Bool { @accounted_at > read_at }

// Records a read that was made at `read_at`, in a sweep that's now done. That unlists the book, so
// the sweep has to settle its move afterward.
pub fn Book.record_read(edit self, location: Location, read_at: Tick, now: Tick) {
  if @has_news_since(read_at) { return }

  @accounted_at = now
  match location {
    :shelf(shelf) => {
      @sighting = Sighting(shelf, has_crossed_range: @is_on(shelf) and @has_crossed_range())
      @placement = none
    }
    :place(place) => {
      @sighting = none
      @placement = Placement { place, at: now }
    }
  }
}

pub fn Book.set_move_status(edit self, status: MoveStatus) {
  if edit @sighting is some(seen) { seen.set_move_status(status) }
}

pub fn Book.set_crossed_range(edit self, has_crossed: Bool) {
  if edit @sighting is some(seen) { seen.has_crossed_range = has_crossed }
}

// Records that a sweep that began at `begun_at` has shown it to be gone from its shelf, which has
// this range.
pub fn Book.record_gone(edit self, range: Range, begun_at: Tick, now: Tick) {
  seen = @sighting else return

  // The librarian was told to move it, and may have done so after she last swept its proper place.
  is_sent_away = @may_be_sent_away(range)
  if @is_listed() or is_sent_away { @scan_cutoff = max(@scan_cutoff, begun_at) }
  if is_sent_away { @departure = Departure { shelf: seen.shelf, at: now } }
  @sighting = none
}

// Records that it's no longer in its place, and that nobody knows where it went.
pub fn Book.leave_place(edit self, now: Tick) {
  @placement = none
  @scan_cutoff = now
}
