// Measures every window of a ring of numbers, in a time that doesn't depend on the windows' width.
// The window at `start` has `width` items, and goes round the end of the ring if it has to.

// Returns the highest item of the window at each start.
internal fn highs(take ring: List<Int>, width: Int) -> List<Int> {
  require 1 <= width <= ring.size

  count = ring.size
  var line = take ring
  line.append(copy line[..width - 1])

  // The line is cut into blocks of `width`, so each window is the tail of one block and the head of
  // the next. Each answer overwrites an item that no later window needs.
  var block_end = 0, head_high = 0
  for start in 0..count {
    last = start + width - 1
    if start == block_end {
      block_end = start + width
      keep_tail_highs(edit line[start..block_end])
      head_high = line[last]
    }

    head_high = max(head_high, line[last])
    line[start] = max(line[start], head_high)
  }

  line.truncate(count)
  line
}

// Replaces each item with the highest of those from there on.
fn keep_tail_highs(edit block: [Int]) {
  for at in reverse 1..block.size { block[at - 1] = max(block[at - 1], block[at]) }
}

// Returns the total of the window at each start.
internal fn totals(ring: [i128], width: Int) -> List<i128> {
  require 1 <= width <= ring.size

  var total = ring[..width].sum()
  List.filled_by(ring.size, start => {
    here = total
    total += ring[(start + width) % ring.size] - ring[start]
    here
  })
}
