// A sweep that a scanner is sending. It's kept with its connection until it's done.
import ./names { ShelfName, Tick }
import ./rejection { Rejection }
import ./stretches { Mark }

pub const max_books_per_shelf = 1_000

pub type Sweep {
  pub readonly shelf: ShelfName,
  pub readonly begun_at: Tick,
  pub readonly marks: List<Mark> = [],
}
  claim @marks.all_distinct(mark => mark)

pub fn Sweep.new(shelf: ShelfName, begun_at: Tick) -> Sweep { Sweep { shelf, begun_at } }

// A scanner that lingers or wobbles reads a mark again, so only the first read of each counts.
pub fn Sweep.add_read(edit self, mark: Mark) {
  claim if succeeds {
    @marks == if (old @marks).has(mark) { old @marks } else { old @marks + [mark] }
  }

  if @marks.has(mark) { return }

  is_past_an_end = @marks.last() is some(:right_end) or (mark is :left_end and @marks.size > 0)
  if is_past_an_end { fail Rejection.bad }

  book_count = @marks.count(each => each is :book(_))
  if mark is :book(_) and book_count >= max_books_per_shelf { fail Rejection.full }
  @marks.push(mark)
}
