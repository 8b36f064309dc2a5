// The longest increasing subsequence, in which equal keys count as increasing.

// The positions go from left to right, and the keys at them never go down.
pub spec fn is_in_order(keys: [Text], positions: [Int]) -> Bool {
  (every at in positions { 0 <= at < keys.size }) and every i in 1..positions.size {
    positions[i - 1] < positions[i] and keys[positions[i - 1]] <= keys[positions[i]]
  }
}

// Returns the positions of as many keys as possible that are already in order.
pub fn longest_in_order(keys: [Text]) -> List<Int> {
  claim is_in_order(keys, result)
  claim every other: List<Int> {
    if is_in_order(keys, other) { other.size <= result.size }
  }

  // A key's rank is how many can come before it in a subsequence, and `previous` has the last of
  // those. `tails` has the position of the lowest key of each rank so far.
  var ranks = List<Int>(), previous = List<Int>(), tails = List<Int>()
  for at, key in keys {
    invariant ranks.size == at and previous.size == at
    invariant every rank, tail in tails { 0 <= tail < at and ranks[tail] == rank }
    invariant every j in 0..tails.size {
      every i in 0..j { keys[tails[i]] <= keys[tails[j]] }
    }

    invariant every i in 0..at {
      0 <= ranks[i] < tails.size and keys[tails[ranks[i]]] <= keys[i]
    }

    // This is why no subsequence can be longer than `tails`.
    invariant ranks_rise(keys, ranks)
    invariant links_step_down(keys, ranks, previous)

    rank = tails.partition_point(tail => keys[tail] <= key)
    ranks.push(rank)
    previous.push(if rank > 0 { tails[rank - 1] } else { at })
    if rank < tails.size { tails[rank] = at } else { tails.push(at) }
  }

  prove every other: List<Int> {
    if is_in_order(keys, other) { other.size <= tails.size }
  } by {
    if other.size > 0 { rank_counts_earlier(keys, ranks, other, other.size - 1) }
  }

  // The last tail ends a longest subsequence, so follow the links back from it.
  var positions = tails
  for rank in reverse 1..positions.size {
    invariant every i, at in positions { 0 <= at < keys.size and ranks[at] == i }
    invariant every i in rank..positions.size { positions[i - 1] == previous[positions[i]] }

    positions[rank - 1] = previous[positions[rank]]
  }

  positions
}

spec fn ranks_rise(keys: [Text], ranks: [Int]) -> Bool {
  ranks.size <= keys.size and every j in 0..ranks.size {
    every i in 0..j {
      if keys[i] <= keys[j] { ranks[i] < ranks[j] }
    }
  }
}

spec fn links_step_down(keys: [Text], ranks: [Int], previous: [Int]) -> Bool {
  previous.size == ranks.size and ranks.size <= keys.size and every at, link in previous {
    if ranks[at] > 0 {
      0 <= link < at and ranks[link] == ranks[at] - 1 and keys[link] <= keys[at]
    }
  }
}

// Ranks rise along any subsequence, so none is longer than there are ranks.
proof fn rank_counts_earlier(keys: [Text], ranks: [Int], positions: [Int], count: Int) {
  require ranks.size == keys.size, ranks_rise(keys, ranks), every rank in ranks { rank >= 0 }
  require is_in_order(keys, positions), 0 <= count < positions.size
  claim ranks[positions[count]] >= count

  if count > 0 { rank_counts_earlier(keys, ranks, positions, count - 1) }
}
