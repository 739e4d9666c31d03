import ./job { Offsets }

fn profile_of(loads: List<Int>) -> Profile { Profile { loads, total_height: loads.sum() } }

test "stretching a profile repeats it" {
  var profile = profile_of([1, 5])
  profile.stretch_to(6)
  expect profile.loads == [1, 5, 1, 5, 1, 5]
  expect profile.load_at(each(-1, 7)) == 5
  expect profile.peak_tick() == 1
}

test "a job adds its load in every period" {
  var profile = profile_of([1, 0, 0, 0, 0, 0])
  profile.add(Job("sync", period: 3, duration: 2, load: 4), 2)
  expect profile.loads == [5, 0, 4, 4, 0, 4]
  profile.add(Job("crawl", period: 2, duration: 3, load: 10), 1)
  expect profile.loads == [15, 20, 14, 24, 10, 24]
}

fn best_in(loads: List<Int>, period: Int, duration: Int, offsets: Offsets = :anywhere) -> Int {
  profile_of(loads).best_offset(Job("sync", period, duration, offsets: offsets))
}

test "a job steers clear of the high loads in all of its periods" {
  expect best_in([0, 2, 1, 9, 0, 1], period: 3, duration: 1) == 2
}

test "the best run may cross the end of the cycle" {
  expect best_in([1, 5, 5, 1], period: 4, duration: 2) == 3
}

test "a lower high beats a lower total" {
  expect best_in([0, 4, 9, 3, 3, 9], period: 6, duration: 2) == 3
}

test "a tie goes to the lower total, and then to the earlier offset" {
  expect best_in([3, 3, 3, 0, 3, 0], period: 6, duration: 2) == 2
}

test "only permitted offsets are tried" {
  loads: List<Int> = [5, 0, 4, 3]
  expect best_in(loads, 4, 1, :one_of([2, 0])) == 2
  expect best_in(loads, 4, 1, :between(2, 0)) == 3
  expect best_in(loads, 4, 1, :fixed(0)) == 0
}

test "a job that's always running takes its earliest offset" {
  expect best_in([5, 0, 4, 3], 4, each(4, 8), :one_of([3, 2])) == 2
}
