// In these tests a sweep is written with one character for each mark, as in "[abc".

fn stretch(text: Str, swept_at: Tick) -> Stretch {
  marks = text.char_list().map(c => match c {
    '[' => Mark.left_end
    ']' => Mark.right_end
    else => Mark.book("{c}")
  })

  Stretch.of(marks, swept_at) else panic("too short")
}

fn spell(part: Stretch) -> Text {
  letters: List<Text> = part.marks().map(mark => match mark {
    :left_end => "["
    :right_end => "]"
    :book(id) | :stray(id) => "{id}"
  })

  letters.join("")
}

// Each sweep is made one tick after the one before. The capitals are on the move list.
fn swept(sweeps: [Str]) -> List<Stretch> {
  movable = Set.of(stretch("XYZ", 0).marks())
  var stretches = List<Stretch>()
  for tick, sweep in sweeps {
    stretches = add_sweep(stretches, stretch(sweep, tick), movable)
  }

  stretches
}

fn joined(sweeps: [Str]) -> Text { swept(sweeps).map(part => spell(part)).join(" ") }

test "sweeps that overlap by two books are joined, in any order" {
  expect joined(["[abc", "bcde]"]) == "[abcde]"
  expect joined(["bcde]", "[abc"]) == "[abcde]"
  expect joined(["[ab", "de]", "abcde"]) == "[abcde]"
  expect joined(["[abcd", "bc"]) == "[abcd"
  expect joined(["bc", "abcd", "abcd"]) == "abcd"
}

test "sweeps that share one book or none stay apart until another bridges them" {
  expect joined(["[ab", "cd]"]) == "[ab cd]"
  expect joined(["[abc", "cde]"]) == "[abc cde]"
  expect joined(["[abc", "cde]", "bcd"]) == "[abcde]"
}

test "inside an overlap, the newer sweep is believed" {
  expect joined(["[abdcefg]", "abcdef"]) == "[abcdefg]"
  expect joined(["[abxcd", "abcde]"]) == "[abcde]"
}

test "books that were moved don't join two parts of a shelf" {
  expect joined(["[abx", "xyz]"]) == "[abx xyz]"
  expect joined(["[axybc", "xyz]"]) == "xyz]"
  expect joined(["abcd", "cdab"]) == "cdab"
  expect joined(["[xabcd]", "bcxd]"]) == "bcxd]"
}

test "books on the move list only make an overlap along with one that isn't on it" {
  expect joined(["[aXYbcd]", "XY]"]) == "XY]"
  expect joined(["[abcXYd]", "[XY"]) == "[XY"
  expect joined(["[aXYZbcde]", "XYZde]"]) == "XYZde]"
  expect joined(["[aXY", "XYb]"]) == "XYb]"
  expect joined(["[aXY", "Y]"]) == "[aXY Y]"
  expect joined(["[aXYb", "XYbc]"]) == "[aXYbc]"
  expect joined(["aXYb]", "[caXY"]) == "[caXYb]"
  expect joined(["[aX", "aXb]"]) == "[aXb]"
}

test "a contradiction forgets the oldest sweep in dispute, and keeps the others" {
  expect joined(["[abcdef]", "[abcd", "cdfe]"]) == "[abcdfe]"
  expect joined(["[abcd", "cdef", "exfg"]) == "[abc exfg"
  expect joined(["[abc]", "pq"]) == "pq"
}

test "a sweep of the whole shelf replaces all the others" {
  expect joined(["[ab", "pq", "[ba]"]) == "[ba]"
}

test "only the gaps that a sweep crosses get its time" {
  [whole] = swept(["[abcd]", "[ab", "cd]"]) else panic("not joined")
  expect whole.gaps.map(gap => gap.swept_at) == [1, 1, 0, 2, 2]
}

test "where two new sweeps share only one book, the old time is kept" {
  [whole] = swept(["[abcd]", "[ab", "bcd]"]) else panic("not joined")
  expect whole.gaps.map(gap => gap.swept_at) == [1, 1, 2, 2, 2]
  expect List.filled_by(4, i => whole.passed_at(i + 1)) == [1, 0, 2, 2]
  expect whole.swept_since() == 0
  expect swept(["[abcd]", "bcd]", "[ab"])[0].swept_since() == 0
  expect swept(["[abcd]", "[abc", "bcd]"])[0].swept_since() == 1
}

test "the times are as in the guide at the top of stretches.stet" {
  sweeps: List<Str> = ["[abc]", "[ab", "bc]"]
  [whole] = swept(sweeps) else panic("not joined")
  expect whole.gaps.map(gap => (gap.swept_at, gap.seam_at))
    == [(1, none), (1, none), (2, 0), (2, none)]
  expect List.filled_by(3, i => whole.passed_at(i + 1)) == [1, 0, 2]
  expect whole.swept_since() == 0
  expect swept(sweeps + ["abc"])[0].swept_since() == 1
}

test "two sweeps that share one book come apart if the one that joined them is forgotten" {
  expect joined(["[abcd]", "[ab", "bcd]", "pq"]) == "[ab bcd] pq"
  expect joined(["[abcd]", "[ab", "bcd]", "bxc"]) == "[ab bxc"
}

test "a seam keeps its old time, whichever book then goes" {
  [whole] = swept(["[abcde]", "[abc", "cde]"]) else panic("not joined")
  gone = Mark.book(each("a", "b", "c", "d", "e"))
  expect whole.keeping(mark => mark != gone)?.swept_since() == 0
}

test "a book that has gone leaves one gap, as old as the older of its two" {
  [whole] = swept(["[abcd]", "[ab"]) else panic("not joined")
  rest = whole.keeping(mark => mark != :book("b")) else panic("nothing left")
  expect spell(rest) == "[acd]"
  expect rest.gaps.map(gap => gap.swept_at) == [1, 0, 0, 0]

  [other] = swept(["[abcd]", "cd]"]) else panic("not joined")
  expect other.keeping(mark => mark != :book("c"))?.gaps.map(gap => gap.swept_at) == [0, 0, 0, 1]
}

test "a stretch ends at the last book that's still there" {
  expect stretch("abcd", 0).keeping(mark => mark is :book("b" | "c")) == stretch("bc", 0)
  expect stretch("abcd", 0).keeping(mark => mark is :book("b")) is none
}

const still_shelf = "[abcdef]"

type Position = Int where 0 <= it < 8

test "on a shelf that doesn't change, sweeps join up exactly when they cover it with overlaps" (
  ends: List<(Position, Position)>,
) {
  spans = ends.filter(((a, b)) => a != b).map(((a, b)) => (min(a, b), max(a, b)))
  stretches = swept(spans.map(((first, last)) => still_shelf[first..last + 1]))
  expect stretches.all(part => still_shelf.contains(spell(part)))

  // Every book has to have been swept along with both of its neighbors.
  is_covered = every book in 1..=6 { spans.any(((first, last)) => first < book < last) }
  expect stretches.any(part => part.is_whole_shelf()) == is_covered
}

test "in any order, a scan is as new as the last sweep past the book that has waited longest" (
  ends: List<(Position, Position)>,
) {
  shelf = each(still_shelf, "[aXbcYd]")
  drawn = ends.filter(((a, b)) => a != b).map(((a, b)) => (min(a, b), max(a, b)))
  spans = if each(false, true) { [(0, 7)] + drawn } else { drawn }
  stretches = swept(spans.map(((first, last)) => shelf[first..last + 1]))

  passed_at = List.filled_by(6, i => spans.find_last_where(((first, last)) => first < i + 1 < last))
  since = if passed_at.has(none) { none } else { passed_at.filter_map(tick => tick).min() }
  expect stretches.first_where(part => part.is_whole_shelf())?.swept_since() == since
}
