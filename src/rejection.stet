// Why a request was rejected. The client gets "ERR" and the case's name.
pub type Rejection =
  | unknown  // There's no such command.
  | bad  // An argument is malformed, or a sweep is too short or runs past an end.
  | no_book  // The catalog has no such book.
  | no_shelf  // There's no such shelf, or a request that takes a shelf or a place names neither.
  | no_place  // There's no such place, for a PUT or at the end of a place's sweep.
  | on_loan  // The book can't be set aside until it's returned.
  | taken  // A shelf and a place would have the same name.
  | stale  // What happened during the sweep has made it out of date.
  | full  // There would be too many books, shelves or places, or too many books in one of those.
