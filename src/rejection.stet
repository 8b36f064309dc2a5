// Why a request was rejected. The client gets "ERR" and the case's name.
pub type Rejection =
  | unknown  // There's no such command.
  | bad      // An argument is missing or malformed.
  | no_book  // The catalog has no such book.
  | full     // The catalog is at its limit.
