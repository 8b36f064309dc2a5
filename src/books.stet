// What's known about one copy of a book.
import ./call_numbers { CallNumber }
import ./names { Title }

pub data Book { call_number: CallNumber, title: Title, is_on_loan: Bool = false }
