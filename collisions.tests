fn every_n(period: Int, duration: Int, offsets: Offsets = :anywhere) -> Job {
  Job("job", period, duration, offsets: offsets)
}

test "periods with no shared factor always collide" {
  expect not can_stay_apart(every_n(7, 1), every_n(60, 1))
}

test "two runs have to fit in the shared factor" {
  expect can_stay_apart(every_n(30, 4), every_n(20, 6))
  expect not can_stay_apart(every_n(30, 5), every_n(20, 6))
}

test "the permitted offsets can force a collision" {
  fixed = every_n(30, 4, :fixed(0))
  expect not can_stay_apart(fixed, every_n(20, 5, :between(6, 13)))
  expect can_stay_apart(fixed, every_n(20, 5, each(:between(5, 13), :between(6, 14))))
  expect not can_stay_apart(fixed, every_n(20, 5, :between(16, 3)))
  expect not can_stay_apart(fixed, every_n(20, 5, :one_of([19, 3, 10])))
  expect can_stay_apart(fixed, every_n(20, 5, :one_of([19, 15, 3])))
}

test "the longest periods don't overflow" {
  most = Int.max_value()
  late = every_n(most, most - 1, :fixed(most - 1))
  expect can_stay_apart(late, every_n(most, 1, each(:anywhere, :fixed(most - 2))))
  expect not can_stay_apart(late, every_n(most, 1, :between(most - 1, most - 3)))
  expect not can_stay_apart(late, every_n(most, most))
}
