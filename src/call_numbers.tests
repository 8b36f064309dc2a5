fn number(label: Str) -> CallNumber { CallNumber.parse(label) else panic("not a call number") }

fn key(label: Str) -> Text { number(label).key }

fn is_rising(labels: [Str]) -> Bool {
  every i in 1..labels.size { key(labels[i - 1]) < key(labels[i]) }
}

test "Dewey numbers sort as decimals, and then by author" {
  expect is_rising([
    "000", "004.6 TAN", "92 CUR", "510", "510 EUC", "510.1 ADA", "510.12", "510.2", "599.9",
  ])
}

test "Library of Congress classes are whole numbers, and author marks are decimals" {
  expect is_rising([
    "Q335 .R8", "QA9 .K5", "QA76 .B123", "QA76 .B23", "QA76 .B23 1999", "QA76 .B23 2004",
    "QA76.6 .K64", "QA76.73.P98", "QA760 .A1", "QB1 .A1",
  ])
}

test "numbers come before words, and a word before a longer one" {
  expect is_rising(["999.9 ZZZ", "B CUR", "FIC", "FIC LE", "FIC LE GUIN", "FIC LEE", "J 100"])
}

test "volumes sort by number" {
  expect is_rising(["030 WOR v.2", "030 WOR v.10", "030 WOR v. 11"])
}

test "case, spacing, punctuation and leading zeros don't matter" {
  expect key("fic  o'brien") == key("FIC OBRIEN")
  expect key("QA 76.73 .P98") == key("QA76.73.P98")
  expect key("004.6") == key("4.6")
}

test "a label is short, printable ASCII with a letter or a digit" {
  expect CallNumber.parse(each("", " . ", "510|A", "510\tA", "FIC MÜL")) is none
  expect CallNumber.parse("9".repeat(64)) is not none
  expect CallNumber.parse("9".repeat(65)) is none
}

test "two decimals sort by value" (a: u16, b: u16) {
  (first, second) = ("{a / 100}.{(a % 100).zero_pad(2)}", "{b / 100}.{(b % 100).zero_pad(2)}")
  expect (key("{first} ABC") < key("{second} ABC")) == (a < b)
}

test "an accepted label is kept as it was written" (label: Text) {
  if CallNumber.parse(label) is some(parsed) { expect parsed.label == label }
}

fn holds(first: Str, last: Str, label: Str) -> Bool {
  range = Range.of(number(first), number(last)) else panic("a backward range")
  range.holds(number(label))
}

test "a range holds its ends, and whatever begins with its last call number" {
  expect holds("500", "599", each("500", "510 EUC", "599", "599 ZIM", "599.99 ZIM"))
  expect not holds("500", "599", each("499.9", "600", "5990", "59", "FIC"))
  expect holds("FIC DAV", "FIC D", each("FIC DAV", "FIC DYE"))
  expect not holds("FIC A", "FIC D", "FIC E")
}

expect Range.of(number("600"), number("599")) is none
