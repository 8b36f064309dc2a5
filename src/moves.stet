// Decides which of a shelf's books to move, and where each one goes.
import ./call_numbers { CallNumber, Range }
import ./names { BookId }
import ./subsequence { is_in_order, longest_in_order }

pub data Entry { id: BookId, call_number: CallNumber }

pub data Plan { staying: List<Entry>, moving: List<Entry> }

pub spec fn is_shelf_order(row: [Entry]) -> Bool {
  every i in 1..row.size { row[i - 1].call_number.key <= row[i].call_number.key }
}

spec fn keys_of(row: [Entry]) -> [Text] { row.map(entry => entry.call_number.key) }

// `row` has all of a shelf's books, from left to right.
pub fn plan(row: [Entry], range: Range) -> Plan {
  spec belonging = row.filter(entry => range.holds(entry.call_number))

  // Each book either stays or moves, and those that stay belong here and are in order as they
  // stand.
  claim is_permutation(result.staying + result.moving, row)
  claim is_shelf_order(result.staying)
  claim is_subsequence(result.staying, belonging)

  // No choice of books that could stay leaves fewer to move.
  claim every others: List<Int> {
    if is_in_order(keys_of(belonging), others) { result.moving.size <= row.size - others.size }
  }

  // A shelf that's in order is left alone, however its equal call numbers stand.
  claim if belonging == row and is_shelf_order(row) { result.moving.is_empty() }

  own = row.filter(entry => range.holds(entry.call_number))
  foreign = from_other_shelves(row, range)
  keys = own.map(entry => entry.call_number.key)
  kept = longest_in_order(keys)
  (staying, out_of_order) = split(own, kept)

  prove if is_shelf_order(own) { kept.size >= own.size } by {
    prove is_in_order(keys, range_list(0, own.size))
  }

  Plan { staying, moving: out_of_order + foreign }
}

// Returns the entries at `positions`, and the rest.
fn split(row: [Entry], positions: [Int]) -> (List<Entry>, List<Entry>) {
  proved require every at in positions { 0 <= at < row.size }
  proved require every i in 1..positions.size { positions[i - 1] < positions[i] }
  claim result.0.size == positions.size and every i, at in positions { result.0[i] == row[at] }
  claim is_permutation(result.0 + result.1, row)

  var chosen = List<Entry>(), rest = List<Entry>()
  for at, entry in row {
    invariant every i, each in chosen { each == row[positions[i]] }
    invariant chosen.size == positions.size or positions[chosen.size] >= at
    invariant is_permutation(chosen + rest, row[..at])

    if positions.get(chosen.size) == at { chosen.push(entry) } else { rest.push(entry) }
  }

  (chosen, rest)
}

spec fn is_subsequence(part: [Entry], row: [Entry]) -> Bool {
  any positions: List<Int> {
    positions.size == part.size
      and is_in_order(keys_of(row), positions)
      and every i, at in positions { part[i] == row[at] }
  }
}

pub fn from_other_shelves(row: [Entry], range: Range) -> List<Entry> {
  row.filter(entry => not range.holds(entry.call_number))
}

// Puts a book into a row, and returns the one to its left, or none if it goes at the left end.
pub fn insert(edit row: List<Entry>, entry: Entry) -> Entry? {
  claim if is_shelf_order(old row) { is_shelf_order(row) }
  claim any at in 0..row.size {
    row[at] == entry and row.without(at) == old row and result == row.get(at - 1)
  }

  at = row.partition_point(other => other.call_number.key <= entry.call_number.key)
  row.insert(at, entry)
  row.get(at - 1)
}
