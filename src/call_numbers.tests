import ./samples { call_number, range }

fn key(label: Str) -> Text { call_number(label).key }

fn is_rising(labels: [Str]) -> Bool {
  every i in 1..labels.size { key(labels[i - 1]) < key(labels[i]) }
}

test "Dewey numbers sort as decimals, and then by author" {
  expect is_rising([
    "000", "004.6 TAN", "92 CUR", "510", "510 EUC", "510.1 ADA", "510.12", "510.2", "599.9",
  ])
}

test "Library of Congress classes are whole numbers, and author marks are decimals" {
  expect is_rising([
    "Q335 .R8", "QA9 .K5", "QA76 .B123", "QA76 .B23", "QA76 .B23 1999", "QA76 .B23 2004",
    "QA76.6 .K64", "QA76.73.P98", "QA760 .A1", "QB1 .A1",
  ])
}

test "numbers come before words, and a word before a longer one" {
  expect is_rising(["999.9 ZZZ", "B CUR", "FIC", "FIC LE", "FIC LE GUIN", "FIC LEE", "J 100"])
}

test "volumes sort by number" {
  expect is_rising(["030 WOR v.2", "030 WOR v.10", "030 WOR v. 11"])
}

test "case, spacing, punctuation and leading zeros don't matter" {
  expect key("fic  o'brien") == key("FIC OBRIEN")
  expect key("QA 76.73 .P98") == key("QA76.73.P98")
  expect key("004.6") == key("4.6")
}

test "the zeros at the end of a whole number count" {
  expect is_rising(["0", "5", "5.05", "50", "50.0 v.1", "50 v.10", "500.00", "QA76", "QA760"])
}

test "a label is short, printable ASCII with a letter or a digit" {
  expect CallNumber.parse(each("", " . ", "510|A", "510\tA", "FIC MÜL")) is none
  expect CallNumber.parse("9".repeat(64)) is not none
  expect CallNumber.parse("9".repeat(65)) is none
}

test "two decimals sort by value" (a: u16, b: u16) {
  (first, second) = ("{a / 100}.{(a % 100).zero_pad(2)}", "{b / 100}.{(b % 100).zero_pad(2)}")
  expect (key("{first} ABC") < key("{second} ABC")) == (a < b)
}

type Thousandths = Int where 0 <= it < 3_000
type Places = Int where 0 <= it <= 5

// Writes the digits of the fraction, with as many zeros at the end as it takes to fill the places.
fn fraction(value: Thousandths, places: Places) -> Text {
  var text = (value % 1_000).zero_pad(3) + "00"
  while text.size > places and text.ends_with("0") { _ = text.pop() }

  text
}

fn decimal(value: Thousandths, places: Places) -> Text {
  rest = fraction(value, places)
  if rest.is_empty() { "{value / 1_000}" } else { "{value / 1_000}.{rest}" }
}

// The second number is often the same as the first, or close to it.
fn near(value: Thousandths, step: u8) -> Thousandths { (value + Int(step) % 4 * 5) % 3_000 }

test "however two decimals are written, they sort by value, and then by what follows" (
  tenths: u8,
  step: u8,
  places: (Places, Places),
) {
  a = Int(tenths) * 10
  b = near(a, step)
  prefix = each("", "QA", "REF ")
  for (after_a, after_b) in [("", ""), ("", " ADA"), (" ADA", " ZIM"), (" ZIM", " ADA")] {
    first = key("{prefix}{decimal(a, places.0)}{after_a}")
    second = key("{prefix}{decimal(b, places.1)}{after_b}")
    expect (first < second) == ((a, after_a) < (b, after_b))
    expect (first == second) == ((a, after_a) == (b, after_b))
  }
}

test "the zeros at the end of an author mark don't count" (
  value: Thousandths,
  places: (Places, Places),
) {
  expect key("QA76 .B{fraction(value, places.0)} 1999")
    == key("QA76 .B{fraction(value, places.1)} 1999")
}

test "an accepted label is kept as it was written" (label: Text) {
  if CallNumber.parse(label) is some(parsed) { expect parsed.label == label }
}

fn holds(first: Str, last: Str, label: Str) -> Bool { range(first, last).holds(call_number(label)) }

test "a range holds its ends, and whatever begins with its last call number" {
  expect holds("500", "599", each("500", "510 EUC", "599", "599 ZIM", "599.99 ZIM"))
  expect not holds("500", "599", each("499.9", "600", "5990", "59", "FIC"))
  expect holds("FIC DAV", "FIC D", each("FIC DAV", "FIC DYE"))
  expect not holds("FIC A", "FIC D", "FIC E")
}

test "however they're written, a range runs from its first decimal through its last one's places" (
  tenths: u8,
  step: u8,
  places: (Places, Places),
) {
  end = Int(tenths) * 10
  value = near(end, step)
  (written, label) = (decimal(end, places.0), "{decimal(value, places.1)}{each("", " ZIM")}")
  expect holds(written, "9", label) == (value >= end)

  // So 1.10 reaches up to 1.11, and 1.1 up to 1.2.
  reach = 10.pow(max(3 - fraction(end, places.0).size, 0))
  expect holds("0", written, label) == (value < end + reach)
}

expect Range.of(call_number("600"), call_number("599")) is none
