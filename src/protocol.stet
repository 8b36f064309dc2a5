// Parses a line into a request. README.md describes the protocol.
import ./call_numbers { CallNumber, Range }
import ./names { BookId, LocationName, PlaceName, ShelfName, Title }
import ./rejection { Rejection }
import ./stretches { Mark }

pub type Request = command(Command) | query(Query) | sweep(LocationName)

pub type Command =
  | put_book(BookId, CallNumber, Title)
  | withdraw(BookId)
  | lend(BookId)
  | take_back(BookId)
  | take_back_to(BookId, PlaceName)
  | check_in(LocationName)
  | set_aside(BookId, PlaceName)
  | put_shelf(ShelfName, Range)
  | put_place(PlaceName)
  | remove(LocationName)

pub type Query = find(BookId) | shelves | places | missing | report(LocationName)

pub fn parse(line: [u8]) -> Request {
  (verb, rest) = line.trim().cut(' ')
  arguments = (rest else []).trim()
  match verb {
    "BOOK" => {
      (id, label, title) = three_fields(arguments)
      :command(:put_book(book_id(id), call_number(label), book_title(title)))
    }
    "WITHDRAW" => :command(:withdraw(book_id(arguments)))
    "LOAN" => :command(:lend(book_id(arguments)))
    "RETURN" => match arguments.cut(' ') {
      (id, some(place)) => :command(:take_back_to(book_id(id), location_name(place)))
      (id, none) => :command(:take_back(book_id(id)))
    }
    "CHECKIN" => :command(:check_in(location_name(arguments)))
    "PUT" => {
      (id, some(place)) = arguments.cut(' ') else fail Rejection.bad
      :command(:set_aside(book_id(id), location_name(place)))
    }
    "SHELF" => {
      (name, first, last) = three_fields(arguments)
      range = Range.of(call_number(first), call_number(last)) else fail Rejection.bad
      :command(:put_shelf(location_name(name), range))
    }
    "PLACE" => :command(:put_place(location_name(arguments)))
    "REMOVE" => :command(:remove(location_name(arguments)))
    "SWEEP" => :sweep(location_name(arguments))
    "FIND" => :query(:find(book_id(arguments)))
    "REPORT" => :query(:report(location_name(arguments)))
    "MISSING" => if arguments.is_empty() { :query(:missing) } else { fail Rejection.bad }
    "SHELVES" => if arguments.is_empty() { :query(:shelves) } else { fail Rejection.bad }
    "PLACES" => if arguments.is_empty() { :query(:places) } else { fail Rejection.bad }
    else => fail Rejection.unknown
  }
}

pub fn parse_token(line: [u8]) -> Str? { (try line.strip_prefix("TOKEN ")).trim().utf8() }

// Parses a line in a sweep. Returns none for the line that ends it.
pub fn parse_read(line: [u8]) -> Mark? {
  match line.trim() {
    "DONE" => none
    "[" => Mark.left_end
    "]" => Mark.right_end
    else => Mark.book(book_id(line))
  }
}

// Splits arguments of the form `first second | third`.
fn three_fields(arguments: [u8]) -> ([u8], [u8], [u8]) {
  (first, some(rest)) = arguments.cut(' ') else fail Rejection.bad
  (second, some(third)) = rest.cut('|') else fail Rejection.bad
  (first, second, third)
}

fn text(field: [u8]) -> Str { field.trim().utf8() else fail Rejection.bad }

fn book_id(field: [u8]) -> BookId { BookId.of(text(field)) else fail Rejection.bad }

fn location_name(field: [u8]) -> LocationName {
  LocationName.of(text(field)) else fail Rejection.bad
}

fn book_title(field: [u8]) -> Title { Title.of(text(field)) else fail Rejection.bad }

fn call_number(field: [u8]) -> CallNumber { CallNumber.parse(text(field)) else fail Rejection.bad }
