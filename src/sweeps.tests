fn read_all(reads: [Mark]) -> List<Mark> {
  var sweep = Sweep(:shelf("A"), 0)
  for mark in reads { sweep.add_read(Read { mark, at: 0 }) }

  sweep.reads.map(each => each.mark)
}

test "repeated reads are dropped, even when others come between" {
  (a, b) = (Mark.book("a"), Mark.book("b"))
  expect read_all([:left_end, a, :left_end, a, b, a, b, :right_end, b, :right_end])
    == [:left_end, a, b, :right_end]
}

test "a sweep can't run past an end of the shelf" {
  expect read_all([:book("a"), :left_end]) fails :bad
  expect read_all([:right_end, :book("a")]) fails :bad
}

test "a sweep has room for a thousand books and both ends" {
  books = List.filled_by(1_000, i => Mark.book("b{i}"))
  expect read_all([Mark.left_end] + books + [Mark.right_end]).size == 1_002
  expect read_all(books + [Mark.book("extra")]) fails :full
}
