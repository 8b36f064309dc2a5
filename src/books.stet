// What's known about one copy of a book.
import ./names { Title }

pub data Book { title: Title }
