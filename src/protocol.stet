// Parses a line into a request. README.md describes the protocol.
import ./call_numbers { CallNumber }
import ./names { BookId, Title }
import ./rejection { Rejection }

pub type Request = command(Command) | query(Query)

pub type Command =
  | put_book(BookId, CallNumber, Title)
  | withdraw(BookId)
  | lend(BookId)
  | take_back(BookId)

pub type Query = find(BookId)

pub fn parse(line: [u8]) -> Request {
  (verb, rest) = line.trim().cut(' ')
  arguments = (rest else []).trim()
  match verb {
    "BOOK" => {
      (id, label, title) = three_fields(arguments)
      :command(:put_book(book_id(id), call_number(label), book_title(title)))
    }
    "WITHDRAW" => :command(:withdraw(book_id(arguments)))
    "LOAN" => :command(:lend(book_id(arguments)))
    "RETURN" => :command(:take_back(book_id(arguments)))
    "FIND" => :query(:find(book_id(arguments)))
    else => fail Rejection.unknown
  }
}

// Splits arguments of the form `first second | third`.
fn three_fields(arguments: [u8]) -> ([u8], [u8], [u8]) {
  (first, some(rest)) = arguments.cut(' ') else fail Rejection.bad
  (second, some(third)) = rest.cut('|') else fail Rejection.bad
  (first, second, third)
}

fn text(field: [u8]) -> Str { field.trim().utf8() else fail Rejection.bad }

fn book_id(field: [u8]) -> BookId { BookId.of(text(field)) else fail Rejection.bad }

fn book_title(field: [u8]) -> Title { Title.of(text(field)) else fail Rejection.bad }

fn call_number(field: [u8]) -> CallNumber { CallNumber.parse(text(field)) else fail Rejection.bad }
