// Why a running total follows the window as it slides round the ring.

part of windows

// The part of a window's total that comes from the ring's first `count` items.
internal spec fn total_before(ring: [i128], start: Int, width: Int, count: Int) -> Int {
  require 0 <= count <= ring.size

  range_list(0, count).sum(at => if covers(start, width, ring.size, at) { ring[at] } else { 0 })
}

internal proof fn first_window_is_prefix(ring: [i128], width: Int, count: Int) {
  require 0 <= width <= ring.size, 0 <= count <= ring.size
  claim total_before(ring, 0, width, count) == ring[..min(width, count)].sum()
  decreases count

  if count > 0 { first_window_is_prefix(ring, width, count - 1) }
}

internal proof fn window_slides(ring: [i128], start: Int, width: Int, count: Int) {
  require 0 <= width <= ring.size, 0 <= start < ring.size, 0 <= count <= ring.size

  spec next = if start + width < ring.size { start + width } else { start + width - ring.size }
  claim total_before(ring, start + 1, width, count)
    == total_before(ring, start, width, count)
      + (if next < count { ring[next] } else { 0 })
      - (if start < count { ring[start] } else { 0 })

  decreases count

  if count > 0 { window_slides(ring, start, width, count - 1) }
}

proof fn window_is_within_ring(ring: [i128], start: Int, width: Int, count: Int) {
  require 0 <= count <= ring.size, every item in ring { item >= 0 }
  claim 0 <= total_before(ring, start, width, count) <= ring[..count].sum()
  decreases count

  if count > 0 { window_is_within_ring(ring, start, width, count - 1) }
}
