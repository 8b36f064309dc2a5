// The lemmas that moves.stet's proofs use.
part of moves

proof fn one_more_left_out(row: [Entry], entries: [Entry], entry: Entry) {
  claim if not row.has(entry) {
    other_than(row, entries + [entry]) == other_than(row, entries)
  }
}

proof fn foreign_books_leave(row: [Entry], range: Range, moving: [Entry], foreign: [Entry]) {
  require every entry in row { foreign.has(entry) == not range.holds(entry.call_number) }
  claim other_than(row, moving + foreign)
    == other_than(row.filter(entry => range.holds(entry.call_number)), moving)
}

proof fn left_out_in_turn(row: [Entry], first: [Entry], second: [Entry]) {
  claim other_than(other_than(row, first), second) == other_than(row, first + second)
}

// A move does the same to the books that are in order, wherever the ones that are waiting stand.
proof fn waiting_books_do_not_matter(row: [Entry], placed: [Entry], move: Move, waiting: [Entry]) {
  require other_than(row, [move.entry] + waiting) == placed,
    is_distinct(placed + [move.entry] + waiting)
  require if move.destination is :after(left) { placed.has(left) }
  claim other_than(after_move(row, move), waiting) == after_move(placed, move)
  claim is_distinct(after_move(placed, move) + waiting)

  rest = other_than(row, [move.entry])
  left_out_in_turn(row, [move.entry], waiting)
  prove other_than(placed, [move.entry]) == placed
  prove not waiting.has(move.entry)
  if move.destination is :after(left) {
    prove rest.has(left) and not waiting.has(left)
    if rest.find(left) is some(at) {
      front = other_than(rest[..at], waiting)
      back = other_than(rest[at + 1..], waiting)
      prove rest == rest[..at] + [left] + rest[at + 1..]
      prove placed == front + [left] + back
      prove placed.find(left) == front.size
      prove after_move(placed, move) == front + [left, move.entry] + back
      prove after_move(row, move) == rest[..at] + [left, move.entry] + rest[at + 1..]
    }
  }
}

proof fn best_plan_gives_best_list(decided: Plan, listed: [Move], row: [Entry], range: Range) {
  require is_best_plan(decided, row, range),
    is_permutation(listed.map(move => move.entry), decided.moving)
  require is_shelf_order(after_moves(row, listed))
  require is_permutation(
    after_moves(row, listed),
    decided.staying + decided.moving.filter(entry => range.holds(entry.call_number)),
  )
  claim is_best_list(listed, row, range)

  permutation_filter(decided.staying + decided.moving, row, entry => range.holds(entry.call_number))
  filter_all(decided.staying, entry => range.holds(entry.call_number))
  prove every move in listed { decided.moving.has(move.entry) }
}

proof fn still_distinct(row: [Entry], shuffled: [Entry]) {
  require is_distinct(row), is_permutation(shuffled, row)
  claim is_distinct(shuffled)
}

proof fn in_order_all_along(row: [Entry], left: Int, right: Int) {
  require is_shelf_order(row), 0 <= left <= right < row.size
  claim row[left].call_number.key <= row[right].call_number.key

  if left < right { in_order_all_along(row, left, right - 1) }
}
