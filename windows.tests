expect highs([3, 1, 4, 1, 5], 1) == [3, 1, 4, 1, 5]
expect highs([9, 1, 4, 1, 2], 2) == [9, 4, 4, 2, 9]
expect totals([9, 1, 4, 1, 2], 3) == [14, 6, 7, 12, 12]

// Looking at every window of every width takes cubic time.
type ShortRing = List<u8> where it.size <= 30

test "each window is what a look at its items gives" (items: ShortRing) {
  ring = items.map(item => Int(item))
  for width in 1..=ring.size {
    windows = List.filled_by(ring.size, start => copy (ring + ring)[start..start + width])
    expect highs(ring, width) == windows.map(window => window.max() else panic("it's empty"))
    expect totals(ring.map(item => i128(item)), width) == windows.map(window => i128(window.sum()))
  }
}
