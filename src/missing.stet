// Tells a missing book from one whose shelf hasn't been scanned yet.
import ./books { Book }
import ./names { PlaceName, ShelfName }
import ./shelves { Summary }

pub type Standing =
  | on_loan
  | found(ShelfName)
  | aside(PlaceName)
  | missing
  | unscanned  // A shelf that it belongs on hasn't been scanned since it could have come back.
  | no_shelf   // No shelf's range holds its call number.

pub fn standing(book: Book, all_shelves: [Summary]) -> Standing {
  spec homes = all_shelves.filter(shelf => shelf.range.holds(book.call_number))
  spec is_unaccounted_for = not book.is_on_loan and book.sighting is none and book.placement is none
  spec was_searched_for = homes.size > 0 and every home in homes {
    home.scanned_since is some(since)
      and since >= book.accounted_at
      and since >= book.scan_cutoff
      and if book.departure is some(from) and from.shelf != home.name { since >= from.at }
  }

  claim (result is :missing) == (is_unaccounted_for and was_searched_for)

  // Nobody is sent to look for a book that's lent out, or that may be on a shelf of its own that
  // they haven't finished.
  claim if book.is_on_loan { result is :on_loan }
  claim every home in homes {
    if home.scanned_since is none { result is not :missing }
  }

  if book.is_on_loan { return :on_loan }
  if book.sighting is some(seen) { return :found(seen.shelf) }
  if book.placement is some(aside) { return :aside(aside.place) }

  var has_home = false
  for shelf in all_shelves {
    if not shelf.range.holds(book.call_number) { continue }
    since = shelf.scanned_since else return :unscanned
    if since < book.sought_since(shelf.name) { return :unscanned }
    has_home = true
  }

  if has_home { :missing } else { :no_shelf }
}
