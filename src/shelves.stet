// One shelf, and how much of it has been scanned.
import ./call_numbers { Range }
import ./names { ShelfName, Tick }
import ./stretches { Mark, Stretch }

pub const max_books_per_shelf = 1_000

pub data Shelf {
  range: Range,
  stretches: List<Stretch> = [],
  reset_at: Tick,  // when its scan last changed. A sweep that began before then doesn't count.
}

pub spec fn Shelf.covers(self, point: [Mark], since: Tick) -> Bool {
  any part in @stretches { part.covers(point, since) }
}

pub spec fn Shelf.has_sweep_after(self, time: Tick) -> Bool {
  any point: List<Mark> {
    any since: Tick { since > time and @covers(point, since) }
  }
}

// No point between the shelf's two ends has gone unswept since that time.
pub spec fn Shelf.is_all_covered(self, since: Tick) -> Bool {
  claim if result { @covers([Mark.left_end], since) } by {
    prove stretches.passes(:left_end, :right_end, [Mark.left_end])
  }

  every point: List<Mark> {
    if stretches.passes(:left_end, :right_end, point) { @covers(point, since) }
  }
}

// No stretch has a book twice, and one that runs from end to end is the only one.
pub spec fn Shelf.is_tidy(self) -> Bool {
  every part in @stretches {
    part.has_no_repeats() and if part.is_whole_shelf() { @stretches.size == 1 }
  }
}

// Returns the stretch that runs from one end of the shelf to the other, if the sweeps join up.
pub fn Shelf.whole(self) -> read Stretch? { @stretches.first_where(part => part.is_whole_shelf()) }

// Two stretches may share the book where they meet, which is listed once.
pub fn Shelf.marks(self) -> List<Mark> {
  claim result.all_distinct(mark => mark)
  claim every mark in result {
    any part in @stretches { part.row().has(mark) }
  }

  claim if @stretches is [only] and only.has_no_repeats() { result == only.row() }

  Set.of(@stretches.flat_map(part => part.marks())).keys()
}

pub fn Shelf.book_count(self) -> Size { @marks().count(mark => mark is :book(_) | :stray(_)) }

pub type Progress = unscanned | partial | scanned

pub fn Shelf.progress(self) -> Progress {
  if @whole() is not none {
    :scanned
  } else if @stretches.is_empty() {
    :unscanned
  } else {
    :partial
  }
}

// A shelf without its books, for work that looks at all the shelves.
pub data Summary { name: ShelfName, range: Range, progress: Progress, scanned_since: Tick? }

pub spec fn Summary.sums_up(self, shelf: Shelf) -> Bool {
  opaque

  @range == shelf.range
    and (@progress is :scanned) == (@scanned_since is not none)
    and if @scanned_since is some(since) { shelf.is_all_covered(since) }
}

pub fn Shelf.summary(self, name: ShelfName) -> Summary {
  // A shelf only counts as scanned since some time if it has been swept from end to end since then.
  claim if result.scanned_since is some(since) {
    any part in @stretches {
      part.gaps[0].left is :left_end
        and part.gaps[part.gaps.size - 1].right is :right_end
        and every gap in part.gaps { gap.oldest_time() >= since }
    }
  }

  claim result.name == name and result.sums_up(self) by {
    if @whole() is some(whole) {
      prove every point: List<Mark> {
        if stretches.passes(:left_end, :right_end, point) {
          whole.covers(point, whole.swept_since())
        }
      } by {
        stretches.covers_what_is_between(whole, point, whole.gaps.size - 1)
      }
    }
  }

  Summary { name, range: @range, progress: @progress(), scanned_since: @whole()?.swept_since() }
}
