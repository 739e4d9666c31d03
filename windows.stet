// Measures every window of a ring of numbers, in a time that doesn't depend on the windows' width.
// The window at `start` has `width` items, and goes round the end of the ring if it has to.

part proofs/windows

internal spec fn covers(start: Int, width: Int, size: Int, at: Int) -> Bool {
  start <= at < start + width or at + size < start + width
}

internal spec fn is_high(ring: [Int], start: Int, width: Int, high: Int) -> Bool {
  (every at, item in ring {
    if covers(start, width, ring.size, at) { item <= high }
  }) and any at, item in ring { covers(start, width, ring.size, at) and item == high }
}

// Returns the highest item of the window at each start.
internal fn highs(take ring: List<Int>, width: Int) -> List<Int> {
  require 1 <= width <= ring.size
  claim result.size == (old ring).size
  claim every start, high in result { is_high(old ring, start, width, high) }

  count = ring.size
  var line = take ring
  line.append(copy line[..width - 1])
  spec items = line

  // The line is cut into blocks of `width`, so each window is the tail of one block and the head of
  // the next. Each answer overwrites an item that no later window needs.
  var block_end = 0, head_high = 0
  for start in 0..count {
    invariant line.size == items.size and start <= block_end < start + width

    // The line has the answers so far, then the tail highs of this block, and then the items.
    invariant every at in 0..start { line[at] == highest(items, at, at + width - 1) }
    invariant every at in start..block_end { line[at] == highest(items, at, block_end - 1) }
    invariant every at in block_end..line.size { line[at] == items[at] }
    invariant if start < block_end {
      head_high == highest(items, block_end - 1, start + width - 2)
    }

    last = start + width - 1
    if start == block_end {
      block_end = start + width
      keep_tail_highs(edit line, start, last)
      head_high = line[last]
    }

    head_high = max(head_high, line[last])
    line[start] = max(line[start], head_high)
  }

  line.truncate(count)
  line
}

// Replaces each item from `first` to `last` with the highest of those from there to `last`.
fn keep_tail_highs(edit line: [Int], first: Int, last: Int) {
  require 0 <= first <= last < line.size
  claim every at in first..=last { line[at] == highest(old line, at, last) }
  claim every at in 0..line.size { first <= at <= last or line[at] == (old line)[at] }

  for at in reverse first..last { line[at] = max(line[at], line[at + 1]) }
}

spec fn highest(items: [Int], first: Int, last: Int) -> Int {
  require 0 <= first <= last < items.size
  claim every at in first..=last { items[at] <= result }
  claim any at in first..=last { items[at] == result }
  decreases last - first

  if first == last { items[first] } else { max(items[first], highest(items, first + 1, last)) }
}

internal spec fn total_of(ring: [i128], start: Int, width: Int) -> Int {
  range_list(0, ring.size).sum(at => if covers(start, width, ring.size, at) { ring[at] } else { 0 })
}

// Returns the total of the window at each start.
internal fn totals(ring: [i128], width: Int) -> List<i128> {
  require 1 <= width <= ring.size
  proved require (every item in ring { item >= 0 }) and ring.sum() <= i128.max_value()
  claim result.size == ring.size
  claim every start, total in result { total == total_of(ring, start, width) }

  var total = ring[..width].sum(), found = List.filled(ring.size, i128(0))
  proof first_window_is_prefix(ring, width, ring.size)
  for start in 0..ring.size {
    invariant total == total_of(ring, start, width) and found.size == ring.size
    invariant every done in 0..start { found[done] == total_of(ring, done, width) }

    found[start] = total
    proof window_slides(ring, start, width, ring.size)
    proof window_is_within_ring(ring, start + 1, width, ring.size)
    total += ring[(start + width) % ring.size] - ring[start]
  }

  found
}
