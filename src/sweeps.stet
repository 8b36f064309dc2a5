// A sweep that a scanner is sending. It's kept with its connection until it's done.
import ./names { Location, Tick }
import ./places { max_books_per_place }
import ./rejection { Rejection }
import ./shelves { max_books_per_shelf }
import ./stretches { Mark, Stretch }

pub data Read {
  mark: Mark,
  at: Tick,  // This tells whether the desk handled a book before the scanner reached it, or after.
  is_stray: Bool = false,  // It's a book that wasn't in the catalog at that time.
}

pub type Sweep {
  pub readonly location: Location,
  pub readonly begun_at: Tick,
  pub readonly reads: List<Read> = [],
}
  claim @reads.all_distinct(each => each.mark)
  claim every each in @reads { each.mark is not :stray(_) }

pub fn Sweep.new(location: Location, begun_at: Tick) -> Sweep { Sweep { location, begun_at } }

pub fn Sweep.marks(self) -> List<Mark> {
  @reads.map(each => if each.mark is :book(id) and each.is_stray { :stray(id) } else { each.mark })
}

// The scanner read one mark to the left of the point, and the next to its right.
pub spec fn Sweep.passes(self, point: [Mark]) -> Bool {
  any i in 1..@reads.size { stretches.passes(@reads[i - 1].mark, @reads[i].mark, point) }
}

// Returns none if the sweep has too few reads to have a gap between them.
pub fn Sweep.stretch(self) -> Stretch? {
  claim (result is none) == (@reads.size < 2)
  claim if result is some(swept) { swept.has_no_repeats() }
  claim if result is some(swept) {
    every point: List<Mark> {
      every since: Tick {
        if swept.covers(point, since) { @passes(point) and @begun_at >= since }
      }
    }
  }

  Stretch.of(@marks(), @begun_at)
}

// A scanner that lingers or wobbles reads a mark again, so only the first read of each counts.
pub fn Sweep.add_read(edit self, latest: Read) {
  require latest.mark is not :stray(_)  // A book keeps one mark, even if the catalog changes.

  spec is_repeat = (old @reads).any(each => each.mark == latest.mark)

  claim if succeeds {
    @reads == if is_repeat { old @reads } else { old @reads + [latest] }
  }

  mark = latest.mark
  if @reads.any(each => each.mark == mark) { return }

  max_books = match @location {
    :shelf(_) => max_books_per_shelf
    :place(_) if mark is :book(_) => max_books_per_place
    :place(_) => fail Rejection.bad  // A place has no ends.
  }

  is_past_an_end =
    @reads.last()?.mark is some(:right_end) or (mark is :left_end and @reads.size > 0)
  if is_past_an_end { fail Rejection.bad }

  book_count = @reads.count(each => each.mark is :book(_))
  if mark is :book(_) and book_count >= max_books { fail Rejection.full }
  @reads.push(latest)
}
