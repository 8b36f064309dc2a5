// Decides which of a shelf's books to move, and where each one goes.
part moves_proofs

import ./call_numbers { CallNumber, Range }
import ./names { BookId }
import ./subsequence { is_in_order, longest_in_order }

pub data Entry { id: BookId, call_number: CallNumber }

pub data Plan { staying: List<Entry>, moving: List<Entry> }

// Where a book goes. It may just be sent to another shelf, with no exact spot there.
pub type Destination = left_end | after(Entry) | another_shelf

pub data Move { entry: Entry, destination: Destination }

pub spec fn is_shelf_order(row: [Entry]) -> Bool {
  every i in 1..row.size { row[i - 1].call_number.key <= row[i].call_number.key }
}

pub spec fn is_distinct(row: [Entry]) -> Bool { row.all_distinct(entry => entry) }

pub spec fn other_than(row: [Entry], entries: [Entry]) -> [Entry] {
  row.filter(entry => not entries.has(entry))
}

// The librarian takes the book off the shelf and puts it where she's told. If that's after a book
// that isn't there, it's left off.
pub spec fn after_move(row: [Entry], move: Move) -> [Entry] {
  rest = other_than(row, [move.entry])
  match move.destination {
    :another_shelf => rest
    :left_end => [move.entry] + rest
    :after(left) => if rest.find(left) is some(at) {
      rest[..at + 1] + [move.entry] + rest[at + 1..]
    } else {
      rest
    }
  }
}

pub spec fn after_moves(row: [Entry], list: [Move]) -> [Entry] {
  last = list.last() else return row
  after_move(after_moves(row, list[..list.size - 1]), last)
}

// No choice of books that could stay leaves fewer than `count` to move.
spec fn is_fewest(count: Int, row: [Entry], range: Range) -> Bool {
  opaque

  every others: List<Int> {
    if is_in_order(keys_of(row.filter(entry => range.holds(entry.call_number))), others) {
      count <= row.size - others.size
    }
  }
}

pub spec fn is_best_plan(decided: Plan, row: [Entry], range: Range) -> Bool {
  opaque

  fits(decided, row)
    and is_permutation(decided.staying + decided.moving, row)
    and (every entry in decided.staying { range.holds(entry.call_number) })
    and is_fewest(decided.moving.size, row, range)
}

// Following the list leaves just the books that belong here, in order, and no shorter list could.
pub spec fn is_best_list(listed: [Move], row: [Entry], range: Range) -> Bool {
  opaque

  is_shelf_order(after_moves(row, listed))
    and is_permutation(
      after_moves(row, listed),
      row.filter(entry => range.holds(entry.call_number)),
    )
    and (every move in listed { row.has(move.entry) })
    and is_fewest(listed.size, row, range)
}

spec fn keys_of(row: [Entry]) -> [Text] { row.map(entry => entry.call_number.key) }

// `row` has all of a shelf's books, from left to right.
pub fn plan(row: [Entry], range: Range) -> Plan {
  spec belonging = row.filter(entry => range.holds(entry.call_number))

  // Each book either stays or moves, and those that stay belong here and are in order as they
  // stand.
  claim is_permutation(result.staying + result.moving, row)
  claim is_shelf_order(result.staying)
  claim is_subsequence(result.staying, belonging)

  claim if is_distinct(row) { result.staying == other_than(row, result.moving) }
  claim if is_distinct(row) { is_distinct(result.staying + result.moving) } by {
    still_distinct(row, result.staying + result.moving)
  }

  claim if is_distinct(row) { is_best_plan(result, row, range) }

  // No choice of books that could stay leaves fewer to move.
  claim every others: List<Int> {
    if is_in_order(keys_of(belonging), others) { result.moving.size <= row.size - others.size }
  }

  // A shelf that's in order is left alone, however its equal call numbers stand.
  claim if belonging == row and is_shelf_order(row) { result.moving.is_empty() }

  own = row.filter(entry => range.holds(entry.call_number))
  foreign = from_other_shelves(row, range)
  keys = own.map(entry => entry.call_number.key)
  kept = longest_in_order(keys)
  (staying, out_of_order) = split(own, kept)

  prove if is_shelf_order(own) { kept.size >= own.size } by {
    prove is_in_order(keys, range_list(0, own.size))
  }

  prove other_than(row, out_of_order + foreign) == other_than(own, out_of_order) by {
    foreign_books_leave(row, range, out_of_order, foreign)
  }

  Plan { staying, moving: out_of_order + foreign }
}

// Returns the entries at `positions`, and the rest.
fn split(row: [Entry], positions: [Int]) -> (List<Entry>, List<Entry>) {
  proved require every at in positions { 0 <= at < row.size }
  proved require every i in 1..positions.size { positions[i - 1] < positions[i] }
  claim result.0.size == positions.size and every i, at in positions { result.0[i] == row[at] }
  claim is_permutation(result.0 + result.1, row)
  claim if is_distinct(row) { result.0 == other_than(row, result.1) }

  var chosen = List<Entry>(), rest = List<Entry>()
  for at, entry in row {
    invariant every i, each in chosen { each == row[positions[i]] }
    invariant chosen.size == positions.size or positions[chosen.size] >= at
    invariant is_permutation(chosen + rest, row[..at])

    proof one_more_left_out(row[..at], rest, entry)
    prove if is_distinct(row) { not row[..at].has(entry) and not rest.has(entry) }
    if positions.get(chosen.size) == at { chosen.push(entry) } else { rest.push(entry) }
  }

  (chosen, rest)
}

spec fn is_subsequence(part: [Entry], row: [Entry]) -> Bool {
  any positions: List<Int> {
    positions.size == part.size
      and is_in_order(keys_of(row), positions)
      and every i, at in positions { part[i] == row[at] }
  }
}

pub fn from_other_shelves(row: [Entry], range: Range) -> List<Entry> {
  row.filter(entry => not range.holds(entry.call_number))
}

spec fn is_out_of_order(row: [Entry], a: Int, b: Int) -> Bool {
  row[min(a, b)].call_number.key > row[max(a, b)].call_number.key
}

// Returns those of the books on an earlier list that a row shows back in order.
//
// It isn't enough that they'd stay. If some of the books that they had to pass have left, the
// fewest moves may now be to take the rest past them instead. So a book that's out of order with
// one of them counts against it, unless it's also out of order with one that stays and wasn't
// listed.
pub fn back_in_order(row: [Entry], range: Range, listed: Set<BookId>) -> Set<BookId> {
  // If the whole shelf is in order, that's all of them.
  claim if is_shelf_order(row) and every entry in row { range.holds(entry.call_number) } {
    every entry in row { result.has(entry.id) == listed.has(entry.id) }
  }

  // It's never one that has yet to pass a book that's in order with all the unlisted ones.
  claim if row.all_distinct(entry => entry.id) {
    every at, entry in row {
      every other in 0..row.size {
        if result.has(entry.id)
            and range.holds(row[other].call_number)
            and is_out_of_order(row, at, other) {
          any third in 0..row.size {
            not listed.has(row[third].id) and is_out_of_order(row, other, third)
          }
        }
      }
    }
  }

  decided = plan(row, range)
  staying = Set.of(decided.staying.map(entry => entry.id))
  is_fixed = row.map(entry => staying.has(entry.id) and not listed.has(entry.id))
  is_astray = out_of_order_with(row, is_fixed)
  counts = List.filled_by(row.size, at => range.holds(row[at].call_number) and not is_astray[at])
  is_in_doubt = out_of_order_with(row, counts)

  prove every at in 0..row.size {
    every other in 0..row.size {
      if is_shelf_order(row) { not is_out_of_order(row, at, other) }
    }
  } by {
    in_order_all_along(row, min(at, other), max(at, other))
  }

  prove if is_shelf_order(row) {
    every at in 0..row.size { not is_in_doubt[at] }
  }

  prove every entry in row {
    if is_shelf_order(row) and every each in row { range.holds(each.call_number) } {
      staying.has(entry.id)
    }
  } by {
    filter_all(row, each => range.holds(each.call_number))
    prove decided.staying.has(entry)
  }

  prove every other in 0..row.size {
    if is_astray[other] {
      any third in 0..row.size {
        not listed.has(row[third].id) and is_out_of_order(row, other, third)
      }
    }
  }

  prove every at in 0..row.size {
    every other in 0..row.size {
      if not is_in_doubt[at]
          and range.holds(row[other].call_number)
          and is_out_of_order(row, at, other) {
        is_astray[other]
      }
    }
  }

  var back = Set<BookId>()
  for at, entry in row {
    invariant every id: BookId {
      back.has(id)
        == (listed.has(id)
          and staying.has(id)
          and any i in 0..at { row[i].id == id and not is_in_doubt[i] })
    }

    if listed.has(entry.id) and staying.has(entry.id) and not is_in_doubt[at] { back.add(entry.id) }
  }

  prove if row.all_distinct(entry => entry.id) {
    every at, entry in row {
      if back.has(entry.id) { not is_in_doubt[at] }
    }
  }

  back
}

// Returns for each book whether it's out of order with any of those that are chosen.
fn out_of_order_with(row: [Entry], is_chosen: [Bool]) -> List<Bool> {
  require is_chosen.size == row.size
  claim result.size == row.size and every at in 0..row.size {
    result[at] == any other in 0..row.size { is_chosen[other] and is_out_of_order(row, at, other) }
  }

  var found = List.filled(row.size, false), highest: Int? = none, lowest: Int? = none
  for at, entry in row {
    invariant if highest is some(left) { 0 <= left < at and is_chosen[left] }
    invariant every i in 0..at {
      if is_chosen[i] {
        highest is some(left) and row[i].call_number.key <= row[left].call_number.key
      }
    }

    invariant found.size == row.size and every i in 0..row.size {
      found[i]
        == (i < at and any other in 0..i { is_chosen[other] and is_out_of_order(row, i, other) })
    }

    if highest is some(left) and row[left].call_number.key > entry.call_number.key {
      found[at] = true
    } else if is_chosen[at] {
      highest = at
    }
  }

  for at, entry in reverse row {
    invariant if lowest is some(right) { at <= right < row.size and is_chosen[right] }
    invariant every i in at..row.size {
      if is_chosen[i] {
        lowest is some(right) and row[i].call_number.key >= row[right].call_number.key
      }
    }

    if lowest is some(right) and entry.call_number.key > row[right].call_number.key {
      found[at] = true
    } else if is_chosen[at] {
      lowest = at
    }
  }

  found
}

// The moves are listed in call number order, and are meant to be made in that order, since a book
// may go after one that was moved before it.
pub fn list(decided: Plan, range: Range) -> List<Move> {
  claim is_permutation(result.map(move => move.entry), decided.moving)
  claim every move in result {
    (move.destination is :another_shelf) == not range.holds(move.entry.call_number)
  }

  // Wherever on the shelf the moving books stand, following the list leaves it in order.
  claim every row: List<Entry> {
    if is_best_plan(decided, row, range) { is_best_list(result, row, range) }
  } by {
    best_plan_gives_best_list(decided, result, row, range)
  }

  moving = decided.moving.sorted_by(entry => entry.call_number.key[..])
  prove every row: List<Entry> { other_than(row, moving) == other_than(row, decided.moving) } by {
    filter_same(row, each => not moving.has(each), each => not decided.moving.has(each))
  }

  var placed = decided.staying, listed = List<Move>()
  for done, entry in moving {
    invariant listed.map(move => move.entry) == moving[..done]
    invariant every move in listed {
      (move.destination is :another_shelf) == not range.holds(move.entry.call_number)
    }

    invariant is_permutation(
      placed,
      decided.staying + moving[..done].filter(each => range.holds(each.call_number)),
    )
    invariant if is_shelf_order(decided.staying) { is_shelf_order(placed) }
    invariant every row: List<Entry> {
      if fits(decided, row) {
        is_distinct(placed + moving[done..])
          and other_than(after_moves(row, listed), moving[done..]) == placed
      }
    }

    spec before = placed
    destination = if range.holds(entry.call_number) {
      insert(edit placed, entry)
    } else {
      :another_shelf
    }

    move = Move { entry, destination }
    prove every row: List<Entry> {
      if fits(decided, row) {
        is_distinct(placed + moving[done + 1..])
          and other_than(after_moves(row, listed + [move]), moving[done + 1..]) == placed
      }
    } by {
      prove moving[done..] == [entry] + moving[done + 1..]
      prove placed == after_move(before, move)
      waiting_books_do_not_matter(after_moves(row, listed), before, move, moving[done + 1..])
    }

    listed.push(move)
  }

  prove every row: List<Entry> {
    if fits(decided, row) { after_moves(row, listed) == placed }
  } by {
    filter_all(after_moves(row, listed), each => not moving[moving.size..].has(each))
  }

  proof permutation_filter(moving, decided.moving, each => range.holds(each.call_number))
  listed
}

pub spec fn fits(decided: Plan, row: [Entry]) -> Bool {
  is_distinct(decided.staying + decided.moving)
    and is_shelf_order(decided.staying)
    and decided.staying == other_than(row, decided.moving)
}

// Puts a book into a row, and returns where it went.
pub fn insert(edit row: List<Entry>, entry: Entry) -> Destination {
  claim if is_shelf_order(old row) { is_shelf_order(row) }
  claim any at in 0..row.size {
    row[at] == entry
      and row.without(at) == old row
      and result == if at == 0 { Destination.left_end } else { Destination.after(row[at - 1]) }
  }

  claim if is_distinct(old row + [entry]) {
    row == after_move(old row, Move { entry, destination: result })
  }

  at = row.partition_point(other => other.call_number.key <= entry.call_number.key)
  row.insert(at, entry)
  if at == 0 { :left_end } else { :after(row[at - 1]) }
}
