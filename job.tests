fn flaw_of(period: Int, duration: Int, load: Int, offsets: Offsets) -> Flaw? {
  _ = Job("sync", period, duration, load, offsets) catch e { return e.flaw }
  none
}

test "a job that makes no sense is refused" {
  expect flaw_of(each(0, -1), 1, 1, :anywhere) == :period_not_positive
  expect flaw_of(5, each(0, -1), 1, :anywhere) == :duration_not_positive
  expect flaw_of(5, 1, -1, :anywhere) == :negative_load
  expect flaw_of(5, 6, Int.max_value(), :anywhere) == :load_too_large
  expect flaw_of(5, 1, 1, :one_of([])) == :no_offsets
}

test "an offset outside the period is refused" {
  bad = each(-1, 5)
  offsets: Offsets = each(:fixed(bad), :one_of([0, bad]), :between(bad, 4), :between(0, bad))
  expect flaw_of(5, 1, 1, offsets) == :offset_outside_period(bad)
}

test "the smallest and the largest jobs are accepted" {
  most = Int.max_value()
  expect flaw_of(1, 1, 0, :fixed(0)) is none
  expect flaw_of(most, most, most, :between(0, most - 1)) is none
}

test "a flaw's message names the job and the flaw" {
  (flaw, words) = each(
    (Flaw.period_not_positive, "its period must be at least one tick"),
    (Flaw.duration_not_positive, "its duration must be at least one tick"),
    (Flaw.negative_load, "its load can't be negative"),
    (Flaw.load_too_large, "the load of its overlapping runs doesn't fit in an Int"),
    (Flaw.no_offsets, "it has no permitted offset"),
    (Flaw.offset_outside_period(60), "offset 60 is outside its period"),
  )

  invalid = InvalidJob { name: "sync", flaw }
  expect "{invalid}" == `job "sync" is invalid: ` + words
}

fn permitted_of_six(offsets: Offsets) -> List<Int> {
  job = Job("sync", period: 6, duration: 1, offsets: offsets)
  List.filled_by(10, i => i - 2).filter(offset => job.permits(offset))
}

expect permitted_of_six(:anywhere) == [0, 1, 2, 3, 4, 5]
expect permitted_of_six(:between(1, 3)) == [1, 2, 3]
expect permitted_of_six(:between(2, 2)) == [2]
expect permitted_of_six(:between(4, 1)) == [0, 1, 4, 5]
expect permitted_of_six(:one_of([5, 0, 5])) == [0, 5]
expect permitted_of_six(:fixed(3)) == [3]

fn loads_from(job: Job, offset: Int, first_tick: Int) -> List<Int> {
  List.filled_by(6, i => Int(job.load_at(offset, first_tick + i)))
}

test "a run that crosses the end of the period goes on at its start" {
  job = Job("sync", period: 6, duration: 3, load: 4)
  expect loads_from(job, 4, each(0, -6, 600)) == [4, 0, 0, 0, 4, 4]
  expect job.height() == 4
}

test "the loads of overlapping runs add up" {
  job = Job("sync", period: 3, duration: 7, load: 10)
  expect loads_from(job, 1, 0) == [20, 30, 20, 20, 30, 20]
  expect job.height() == 30
}
