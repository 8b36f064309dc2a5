// Why a request was rejected. The client gets "ERR" and the case's name.
pub type Rejection =
  | unknown   // There's no such command.
  | bad       // An argument is malformed, or a sweep is too short or runs past an end.
  | no_book   // The catalog has no such book.
  | no_shelf  // There's no such shelf.
  | stale     // The shelves were rearranged during the sweep.
  | full      // There would be too many books or shelves, or too many books on a shelf.
