// Parses a line into a request. README.md describes the protocol.
import ./names { BookId, Title }
import ./rejection { Rejection }

pub type Command = put_book(BookId, Title)

pub fn parse(line: [u8]) -> Command {
  (verb, rest) = line.trim().cut(' ')
  arguments = (rest else []).trim()
  match verb {
    "BOOK" => {
      (id, title) = arguments.cut(' ')
      :put_book(book_id(id), Title.of(text(title else [])) else fail Rejection.bad)
    }
    else => fail Rejection.unknown
  }
}

fn text(field: [u8]) -> Str { field.trim().utf8() else fail Rejection.bad }

fn book_id(field: [u8]) -> BookId { BookId.of(text(field)) else fail Rejection.bad }
