// Runs the package at full size: the longest cycle that it allows by default, many jobs, and long
// lists of offsets. A search that took quadratic time in any of them wouldn't finish.
import stagger { Job, Schedule, default_max_cycle }

fn check(holds: Bool, what: Str) {
  if not holds { panic("expected that {what}") }
}

fn longest_cycle() {
  quarter = default_max_cycle / 4
  var schedule = Schedule.new()
  offsets = schedule.add_all(["a", "b", "c", "d"].map(name => Job(name, 4 * quarter, quarter)))
  check(offsets == [0, quarter, 2 * quarter, 3 * quarter], "four long jobs take turns")
  check(schedule.peak().load == 1, "they never meet")
}

fn many_jobs() {
  var schedule = Schedule.new()
  _ = schedule.add_all(List.filled_by(60_000, index => Job("job {index}", 60, 5)))
  peak = schedule.peak()
  check(peak.load == 5_000 and peak.jobs.size == 5_000, "60,000 hourly jobs make a flat load")
}

fn long_lists() {
  evens = List.filled_by(500_000, index => 2 * index)
  jobs = ["a", "b"].map(name => Job(name, 1_000_000, 499_999, offsets: :one_of(evens)))
  var schedule = Schedule.new()
  check(schedule.add_all(jobs) == [0, 500_000], "the second job takes the other half")

  every_even = Job("c", 1_000_000, 1, offsets: :one_of(evens))
  clashing = [every_even, Job("d", 1_000_000, 999_999, offsets: :one_of(evens))]
  check(stagger.unavoidable_collisions(clashing).size == 1, "no even offset fits the odd gap")
}

fn main() {
  longest_cycle()
  many_jobs()
  long_lists()
}
