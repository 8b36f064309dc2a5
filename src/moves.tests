import ./samples { call_number, range }

type Shelfmark = Int where 0 <= it <= 5  // With so few, many are equal.

fn row_of(numbers: [Int]) -> List<Entry> {
  List.filled_by(numbers.size, i => Entry { id: "b{i}", call_number: call_number("{numbers[i]}") })
}

fn moved(numbers: [Int]) -> List<Text> {
  plan(row_of(numbers), range("1", "4")).moving.map(entry => entry.call_number.label)
}

test "one book out of order is moved, and not the ones that it has passed" {
  expect moved([4, 1, 2, 3]) == ["4"]
  expect moved([2, 3, 4, 1]) == ["1"]
}

test "a book from another shelf is moved, even if it's in order here" {
  expect moved([0, 1, 2, 5]) == ["0", "5"]
  expect moved([5, 5, 5, 1]) == ["5", "5", "5"]
}

// Tries every set of books to leave standing.
fn fewest_moves(numbers: [Int]) -> Int {
  var fewest = numbers.size
  for choice in 0..1 << numbers.size {
    var left = List<Int>()
    for i, n in numbers {
      if ((choice >> i) & 1) == 1 { left.push(n) }
    }

    if left.is_sorted() and left.all(n => 1 <= n <= 4) {
      fewest = min(fewest, numbers.size - left.size)
    }
  }

  fewest
}

test "no fewer moves would do" (drawn: List<Shelfmark>) {
  numbers = drawn.first_items(9).map(n => Int(n))
  expect moved(numbers).size == fewest_moves(numbers)
}

test "a book goes after its equals, or at the left end" {
  var row = row_of([2, 2, 3])
  expect insert(edit row, Entry { id: "x", call_number: call_number("2") })
    is :after(Entry { id: "b1", .. })
  expect insert(edit row, Entry { id: "y", call_number: call_number("1") }) is :left_end
  expect row.map(entry => entry.id) == ["y", "b0", "b1", "x", "b2"]
}
