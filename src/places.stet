// A place holds books in no order and has no range, as the returns trolley or a display does. Each
// book's own record says which place it's in.
import ./names { Tick }
import ./stretches { Mark }

pub const max_books_per_place = 1_000

pub data Place {
  marks: List<Mark> = [],  // what its last sweep read, in the order read
  reset_at: Tick,  // when it was added or last swept. A sweep that began before then doesn't count.
}
