// Call numbers, and the order that they set on a shelf. README.md describes that order.
import server/store

const max_label_size = 64

// Two call numbers compare as their keys do. Keys are saved, so a change to `sort_key` or
// `end_key_of` needs a new version.
pub type CallNumber { pub readonly label: Text, pub readonly key: Text }

pub CallNumber is store.Row {
  version = 2
  fn upgrade(take old: CallNumberV1) -> CallNumber {
    _ = old.key
    CallNumber { label: old.label, key: sort_key(old.label) }
  }
}

// The keys of version 1 kept the zeros at the end of a decimal.
type CallNumberV1 { label: Text, key: Text }

pub CallNumberV1 is store.Row

pub fn CallNumber.parse(label: Str) -> CallNumber? {
  if label.size > max_label_size or not label.bytes.all(c => c is ' '..='~' and c != '|') {
    return none
  }

  key = sort_key(label)
  if key.is_empty() { none } else { CallNumber { label, key } }
}

// The call numbers from `first` to `last`, and those that begin with `last`. So the range from 500
// to 599 holds 599.9 ABC.
pub type Range {
  pub readonly first: CallNumber,
  pub readonly last: CallNumber,
  pub readonly end_key: Text,
}

// A saved range may now run backward, as from 1.1 Z to 1.10 A, and then it holds nothing.
pub Range is store.Row {
  version = 2
  fn upgrade(take old: RangeV1) -> Range {
    _ = old.end_key
    Range { first: old.first, last: old.last, end_key: end_key_of(old.last.label) }
  }
}

type RangeV1 { first: CallNumber, last: CallNumber, end_key: Text }

pub RangeV1 is store.Row

// Returns none if the range would run backward.
pub fn Range.of(first: CallNumber, last: CallNumber) -> Range? {
  end_key = end_key_of(last.label)
  if first.key < end_key { Range { first, last, end_key } } else { none }
}

pub fn Range.holds(self, number: CallNumber) -> Bool { @first.key <= number.key < @end_key }

pub fn Range.overlaps(self, other: Range) -> Bool {
  claim every number: CallNumber {
    if @holds(number) and other.holds(number) { result }
  }

  @first.key < other.end_key and other.first.key < @end_key
}

pub fn Range.is_same_as(self, other: Range) -> Bool {
  claim every number: CallNumber {
    if result { @holds(number) == other.holds(number) }
  }

  @first.key == other.first.key and @end_key == other.end_key
}

// ## Sort keys

const letters = ascii_set_where(c => c is 'A'..='Z')
const digits = ascii_set_where(c => c is '0'..='9')

// A key is the label's words and numbers with a space before each, which sorts before anything
// that could make the previous one longer.
fn sort_key(label: Str) -> Text { key_of(parts_of(label)) }

// Returns a key that's just past every call number that begins with this one. Its last part keeps
// its zeros, since 510.10 reaches less far than 510.1 does.
fn end_key_of(label: Str) -> Text {
  var parts = parts_of(label)
  last = parts.pop() else return "~"
  "{key_of(parts)} {last}~"  // A tilde sorts after every character of a key.
}

fn key_of(parts: [Text]) -> Text {
  var key = ""
  for part in parts { key.add(" {without_end_zeros(part)}") }

  key
}

// Only a whole number needs the zeros that it ends with.
fn without_end_zeros(part: Str) -> Str {
  if part.bytes.all(c => c.is_digit()) { return part }

  var rest = part
  while rest.strip_suffix("0") is some(shorter) { rest = shorter }

  rest.trim_suffix(".")
}

// Returns the label's words and numbers.
fn parts_of(label: Str) -> List<Text> {
  text = label.replace("'", "").upper_ascii()
  var parts = List<Text>(), at = 0
  while at < text.size {
    if letters.has(text[at]) {
      // Digits that follow letters are a decimal, as in the author mark B123, which comes before
      // B23. The exception is a label's first letters, as in the class QA76.
      word_end = text.skip(at, letters)
      end = if parts.is_empty() { word_end } else { text.skip(word_end, digits) }
      parts.push(text[at..end])
      at = end
    } else if digits.has(text[at]) {
      whole_end = text.skip(at, digits)
      end = fraction_end(text, whole_end)
      parts.push("{whole_number_key(text[at..whole_end])}{text[whole_end..end]}")
      at = end
    } else {
      at += 1
    }
  }

  parts
}

// Returns the end of the point and digits that start at `at`, or `at` if there are none.
fn fraction_end(text: Str, at: Size) -> Size {
  has_fraction = text.get(at) == '.' and text.get(at + 1) is some(c) and c.is_digit()
  if has_fraction { text.skip(at + 1, digits) } else { at }
}

// The count of digits comes first, so that 9 sorts before 10.
fn whole_number_key(number: Str) -> Text {
  significant = number[number.skip(0, "0")..]
  "{significant.size.zero_pad(2)}{significant}"
}
