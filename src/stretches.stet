// Turns a scanner's reads into stretches of shelf, and joins the stretches that overlap.
//
// A shelf that's swept again in pieces has parts of different ages, and a book only seems missing
// if the oldest part is new enough. So a stretch has a time for each gap, and for each book between
// two gaps. Each of those times is when some sweep began.
//
// - A gap's `swept_at` is when a sweep last crossed it.
// - A book's `passed_at` is when one sweep last read it along with both of its neighbors. That's
//   usually the older of its two gaps' times, so it's worked out and isn't saved.
// - A seam is a book where a newer sweep began or ended. It may have been moved between the sweeps
//   on its two sides, so it keeps the `passed_at` that it had, even if both of its gaps are newer.
//   That's saved as `seam_at`, in the gap to its right.
// - A stretch's `swept_since` is the oldest of all these, and is the time that a scan counts from.
//
// When a book leaves, its two gaps close into one, whose `swept_at` is that book's `passed_at`.
//
// After the sweeps `[ a b c ]` at time 0, `[ a b` at time 1 and `b c ]` at time 2, b is a seam:
//
//     marks        [   a   b   c   ]
//     swept_at       1   1   2   2
//     seam_at              0
//     passed_at        1   0   2
//
// So `swept_since` is still 0, until a sweep such as `a b c` passes b.
import server/store
import ./names { BookId, Tick }

// What a scanner can read. A stray is a book that wasn't in the catalog when it was read.
pub type Mark = left_end | book(BookId) | stray(BookId) | right_end

// The scanner read `left` and then `right`, so nothing stood between them.
pub data Gap {
  left: Mark,
  right: Mark,
  swept_at: Tick,
  seam_at: Tick? = none,  // If `left` is a seam, this is the time that it has kept.
}

// The older of the gap's own time and that of any seam at its left.
pub fn Gap.oldest_time(self) -> Tick { min(@swept_at, @seam_at else @swept_at) }

// A part of a shelf that has been swept with no break.
pub type Stretch { pub readonly gaps: List<Gap> } where gaps.size > 0
  claim is_unbroken(@gaps)

pub Stretch is store.Row

spec fn is_unbroken(gaps: [Gap]) -> Bool {
  every i in 1..gaps.size { gaps[i - 1].right == gaps[i].left }
}

spec fn is_made_of(stretch: Stretch, gaps: [Gap]) -> Bool {
  every gap in stretch.gaps {
    any source in gaps {
      source.left == gap.left and source.right == gap.right and source.swept_at >= gap.swept_at
    }
  }
}

// A claim picks a point on a shelf by listing the marks that are to its left, as they were read.
pub spec fn is_left_of(mark: Mark, point: [Mark]) -> Bool {
  point.has(if mark is :stray(id) { Mark.book(id) } else { mark })
}

pub spec fn passes(left: Mark, right: Mark, point: [Mark]) -> Bool {
  is_left_of(left, point) and not is_left_of(right, point)
}

// The stretch counts the point as swept at that time or later.
pub spec fn Stretch.covers(self, point: [Mark], since: Tick) -> Bool {
  any gap in @gaps { passes(gap.left, gap.right, point) and gap.swept_at >= since }
}

// A stretch has no break, so it can't get from one side of a point to the other without passing it.
pub proof fn covers_what_is_between(stretch: Stretch, point: [Mark], at: Int) {
  require 0 <= at < stretch.gaps.size
  claim if passes(stretch.gaps[0].left, stretch.gaps[at].right, point) {
    any gap in stretch.gaps { passes(gap.left, gap.right, point) }
  }

  if at > 0 { covers_what_is_between(stretch, point, at - 1) }
}

// The stretch has these three marks side by side, and counts them as read together at that time or
// later.
spec fn Stretch.has_trio(self, left: Mark, middle: Mark, right: Mark, since: Tick) -> Bool {
  any i in 1..@gaps.size {
    @gaps[i - 1].left == left
      and @gaps[i].left == middle
      and @gaps[i].right == right
      and @passed_at(i) >= since
  }
}

// Each book in the stretch was read with both of its neighbors in one of the sources, no earlier
// than the stretch says. A seam is no exception, since it keeps the time of such a read.
spec fn has_only_trios_of(stretch: Stretch, sources: [Stretch]) -> Bool {
  every i in 1..stretch.gaps.size {
    any source in sources {
      source.has_trio(
        stretch.gaps[i - 1].left,
        stretch.gaps[i].left,
        stretch.gaps[i].right,
        stretch.passed_at(i),
      )
    }
  }
}

proof fn trios_of_a_piece(piece: Stretch, whole: Stretch, sources: [Stretch]) {
  require has_only_trios_of(piece, [whole]), has_only_trios_of(whole, sources)
  claim has_only_trios_of(piece, sources)
}

// Returns none if there are too few marks to have a gap between them.
pub fn Stretch.of(marks: [Mark], swept_at: Tick) -> Stretch? {
  claim (result is none) == (marks.size < 2)
  claim if result is some(stretch) {
    stretch.row() == marks and every gap in stretch.gaps { gap.swept_at == swept_at }
  }

  if marks.size < 2 { return none }
  Stretch {
    gaps: List.filled_by(marks.size - 1, i => Gap {
      left: marks[i],
      right: marks[i + 1],
      swept_at,
    }),
  }
}

pub fn Stretch.first_gap(self) -> read Gap { @gaps[0] }

pub fn Stretch.last_gap(self) -> read Gap { @gaps[@gaps.size - 1] }

pub spec fn Stretch.row(self) -> [Mark] {
  claim result.size == @gaps.size + 1
  claim every at, gap in @gaps { result[at] == gap.left and result[at + 1] == gap.right }

  [@gaps[0].left] + @gaps.map(gap => gap.right)
}

pub spec fn Stretch.has_no_repeats(self) -> Bool { @row().all_distinct(mark => mark) }

pub fn Stretch.marks(self) -> List<Mark> {
  claim result == @row()

  [@first_gap().left] + @gaps.map(gap => gap.right)
}

pub fn Stretch.is_whole_shelf(self) -> Bool {
  @first_gap().left is :left_end and @last_gap().right is :right_end
}

// When one sweep last read the mark at that position along with both of its neighbors.
pub fn Stretch.passed_at(self, at: Int) -> Tick {
  min(@gaps[at - 1].swept_at, @gaps[at].oldest_time())
}

// Every part of the stretch has been swept at this time or later.
pub fn Stretch.swept_since(self) -> Tick {
  claim every gap in @gaps { result <= gap.oldest_time() }
  claim any gap in @gaps { result == gap.oldest_time() }

  var oldest = @first_gap().oldest_time()
  for gap in @gaps { oldest = min(oldest, gap.oldest_time()) }

  oldest
}

// Returns the stretch as it is without the marks that have gone, whose neighbors now stand side by
// side. Returns none if too few are left.
pub fn Stretch.keeping(self, is_there: fn(Mark) -> Bool) -> Stretch? {
  spec marks = @row()
  spec kept = marks.filter(mark => is_there(mark))

  claim if result is some(rest) { rest.row() == kept } else { kept.size < 2 }

  claim if result is some(rest) and @has_no_repeats() { rest.has_no_repeats() }

  // Closing a gap never makes a point seem swept that wasn't, or swept more recently.
  claim if result is some(rest) {
    every point: List<Mark> {
      every since: Tick {
        if rest.covers(point, since) { @covers(point, since) }
      }
    }
  }

  // Nor does it make the stretch seem older than it is.
  claim if result is some(rest) { rest.swept_since() >= @swept_since() }

  var gaps = List<Gap>(), latest: Mark? = none, swept_at = Tick.max_value()
  var seam_at: Tick? = none
  if is_there(@first_gap().left) { latest = @first_gap().left }
  for at, gap in @gaps {
    invariant is_unbroken(gaps) and if gaps.last() is some(last) { latest == last.right }
    invariant marks[..at + 1].filter(mark => is_there(mark))
      == gaps.map(each => each.left) + if latest is some(left) { [left] } else { [] }
    invariant min(swept_at, seam_at else swept_at) >= @swept_since()
    invariant every each in gaps { each.oldest_time() >= @swept_since() }
    invariant every point: List<Mark> {
      if latest is some(left) and passes(left, marks[at], point) { @covers(point, swept_at) }
    }

    // Each closed gap only passes points that were swept at least as recently.
    invariant every point: List<Mark> {
      every each in gaps {
        if passes(each.left, each.right, point) { @covers(point, each.swept_at) }
      }
    }

    // A seam at a book that has gone is now inside the gap.
    if latest == gap.left { seam_at = gap.seam_at }
    swept_at = min(swept_at, if latest == gap.left { gap.swept_at } else { gap.oldest_time() })
    if not is_there(gap.right) { continue }
    if latest is some(left) { gaps.push(Gap { left, right: gap.right, swept_at, seam_at }) }
    latest = gap.right
    swept_at = Tick.max_value()
  }

  if gaps.is_empty() { none } else { Stretch { gaps } }
}

// Adds a new sweep to a shelf's stretches, and joins it to each one that it overlaps. If it
// contradicts one, the shelf has changed there, so older sweeps are forgotten until the rest agree.
// `movable` has the books that the librarian has been told to move along this shelf.
pub fn add_sweep(
  take stretches: List<Stretch>,
  take sweep: Stretch,
  movable: Set<Mark>,
) -> List<Stretch> {
  spec sources = old stretches + [old sweep]
  spec swept = (old stretches).flat_map(part => part.gaps) + (old sweep).gaps

  // Joining never makes up a gap that no sweep crossed, or makes one seem more recent.
  claim every part in result { is_made_of(part, swept) }

  claim every point: List<Mark> {
    every since: Tick {
      if any part in result { part.covers(point, since) } {
        (old sweep).covers(point, since) or any part in old stretches { part.covers(point, since) }
      }
    }
  }

  // One shared book never joins two sweeps, even with the help of an older one.
  claim every part in result { has_only_trios_of(part, sources) }

  // A scan of the whole shelf stands alone, and joining puts no book in a stretch twice.
  claim if any part in result { part.is_whole_shelf() } { result.size == 1 }
  claim if (old sweep).has_no_repeats() and every part in old stretches { part.has_no_repeats() } {
    every part in result { part.has_no_repeats() }
  }

  // A sweep from end to end is always believed.
  claim if (old sweep).is_whole_shelf() { result == [old sweep] }

  var joined = sweep, pending = stretches, apart = List<Stretch>()
  while pending.pop() is some(older) {
    invariant if (old sweep).is_whole_shelf() { joined == old sweep }
    invariant if (old sweep).has_no_repeats()
        and every part in old stretches { part.has_no_repeats() } {
      joined.has_no_repeats()
        and (every part in pending { part.has_no_repeats() })
        and every part in apart { part.has_no_repeats() }
    }

    invariant has_only_trios_of(joined, sources)
    invariant every part in pending { has_only_trios_of(part, sources) }
    invariant every part in apart { has_only_trios_of(part, sources) }

    // Wherever a gap is now, some sweep crossed it.
    invariant is_made_of(joined, swept)
    invariant every part in pending { is_made_of(part, swept) }
    invariant every part in apart { is_made_of(part, swept) }

    if joined.is_whole_shelf() { break }
    if join(older, joined, movable) is some(longer) {
      joined = longer
    } else if contradicts(older, joined) {
      pieces = older.without_sweep(oldest_in_dispute(older, joined))

      // This step makes the search much shorter.
      prove every piece in pieces { has_only_trios_of(piece, sources) } by {
        trios_of_a_piece(piece, older, sources)
      }

      pending.append(pieces)
    } else {
      apart.push(older)
    }
  }

  if joined.is_whole_shelf() { return [joined] }

  // It may have grown since they were compared.
  apart.retain(older => not contradicts(older, joined))
  apart.reversed() + [joined]
}

// Two stretches join if they agree on the first gap of their overlap and on the last. In between,
// the newer one is believed.
//
// Sharing one book isn't enough. It may have been moved between the two sweeps, and joining them
// there would pass over all the shelf between its two spots. The same goes for any number of
// books that are on the move list.
fn join(older: Stretch, newer: Stretch, movable: Set<Mark>) -> Stretch? {
  claim if result is some(both) { is_made_of(both, older.gaps + newer.gaps) }
  claim if result is some(both) {
    both.has_no_repeats() and has_only_trios_of(both, [older, newer])
  }

  start = older.find(newer.first_gap())
  end = older.find(newer.last_gap())
  if start is none and newer.find(older.first_gap()) is none { return none }
  if end is none and newer.find(older.last_gap()) is none { return none }

  if start is some(at) and not is_anchored(older.gaps[at..], newer.gaps, movable) { return none }
  if end is some(at)
      and not is_anchored(older.gaps[..at + 1].reversed(), newer.gaps.reversed(), movable) {
    return none
  }

  before = start else 0
  after = if end is some(at) { at + 1 } else { older.gaps.size }
  joined = Stretch {
    gaps: older.gaps[..before]
      + with_seam(newer.gaps, older.seam_if_cut_at(before))
      + with_seam(older.gaps[after..], older.seam_if_cut_at(after)),
  }

  // Each trio is the older stretch's, unless both of its gaps are the newer one's.
  prove every i in 1..joined.gaps.size {
    (if before < i < before + newer.gaps.size { newer } else { older }).has_trio(
      joined.gaps[i - 1].left,
      joined.gaps[i].left,
      joined.gaps[i].right,
      joined.passed_at(i),
    )
  } by {
    cases i <= before
    cases i < before + newer.gaps.size
  }

  // A book that's in both, but outside the overlap, has been moved.
  marks = joined.marks()
  if Set.of(marks).size == marks.size { joined } else { none }
}

// Returns the `seam_at` for the mark at that position, if a newer sweep begins or ends there. A
// mark at either end of the stretch has only one neighbor, so it isn't a seam.
fn Stretch.seam_if_cut_at(self, at: Int) -> Tick? {
  if 0 < at < @gaps.size { @passed_at(at) } else { none }
}

// Returns the gaps with that seam at their left end.
fn with_seam(gaps: [Gap], seam_at: Tick?) -> List<Gap> {
  var changed = copy gaps
  if changed.size > 0 { changed[0].seam_at = seam_at }
  changed
}

// True if the two lists agree from their start as far as a mark that isn't movable.
fn is_anchored(older: [Gap], newer: [Gap], movable: Set<Mark>) -> Bool {
  for at, gap in newer {
    if not (older.get(at) is some(other) and other.has_same_marks(gap)) { return false }
    if not movable.has(gap.left) or not movable.has(gap.right) { return true }
  }

  false
}

fn Gap.has_same_marks(self, other: Gap) -> Bool { @left == other.left and @right == other.right }

// Returns the position of the gap between the same two marks.
fn Stretch.find(self, wanted: Gap) -> Int? { @gaps.find_where(gap => gap.has_same_marks(wanted)) }

// Two stretches that didn't join can only share a book if one ends with it and the other begins
// with it. A whole shelf leaves no room for another stretch.
fn contradicts(older: Stretch, newer: Stretch) -> Bool {
  if older.is_whole_shelf() { return true }

  newer_marks = Set.of(newer.marks())
  shared = older.marks().count(mark => newer_marks.has(mark))
  is_touching = older.last_gap().right == newer.first_gap().left
    or newer.last_gap().right == older.first_gap().left
  shared > (if is_touching { 1 } else { 0 })
}

// Returns the time of the oldest sweep in `older` that read a mark of `newer`, or of its oldest
// sweep if none did.
fn oldest_in_dispute(older: Stretch, newer: Stretch) -> Tick {
  newer_marks = Set.of(newer.marks())
  disputed = older.gaps.filter(gap => newer_marks.has(gap.left) or newer_marks.has(gap.right))

  // A seam's time belongs to the book at the gap's left. If `newer` only has the mark at its right,
  // the sweep that the seam dates from isn't in dispute here.
  times =
    disputed.map(gap => if newer_marks.has(gap.left) { gap.oldest_time() } else { gap.swept_at })
  times.min() else older.swept_since()
}

// Returns the pieces that are left without the gaps of one sweep, or the seams that it held
// together.
fn Stretch.without_sweep(self, swept_at: Tick) -> List<Stretch> {
  claim every piece in result { is_made_of(piece, @gaps) }
  claim every piece in result { has_only_trios_of(piece, [self]) }
  claim if @has_no_repeats() {
    every piece in result { piece.has_no_repeats() }
  }

  var pieces = List<Stretch>(), start = 0
  for end in 0..=@gaps.size {
    invariant if @has_no_repeats() {
      every piece in pieces { piece.has_no_repeats() }
    }

    is_gap_gone = end == @gaps.size or @gaps[end].swept_at == swept_at
    if is_gap_gone or @gaps[end].seam_at == swept_at {
      if start < end {
        piece = Stretch { gaps: with_seam(@gaps[start..end], none) }
        prove piece.row() == @row()[start..end + 1]
        pieces.push(piece)
      }

      start = if is_gap_gone { end + 1 } else { end }
    }
  }

  pieces
}
