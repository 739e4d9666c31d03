// Runs the package at full size: the longest cycle that it allows by default, many jobs, and long
// lists of offsets. A search that took quadratic time in any of them wouldn't finish.
import stagger { Job, Move, Schedule, default_max_cycle }
import ./support/checks { check, least_time }

fn calls_cope_with_the_longest_cycle() {
  quarter = default_max_cycle / 4
  var schedule = Schedule.new()
  offsets = schedule.add_all(["a", "b", "c", "d"].map(name => Job(name, 4 * quarter, quarter)))
  check(offsets == [0, quarter, 2 * quarter, 3 * quarter], "four long jobs take turns")
  check(schedule.peak().load == 1, "they never meet")

  schedule.move("d", 0)
  plan = schedule.plan_moves(Int.max_value())
  check(plan == [Move { name: "a", from: 0, to: 3 * quarter, peak: 1 }], "one move parts them")
  schedule.update(Job("d", quarter, 1, load: 7))
  check(schedule.load_at(3 * quarter) == 7, "an updated job runs four times as often")
  for name in ["a", "b", "c", "d"] { schedule.remove(name) }
  check(schedule.cycle() == 1, "the cycle goes with the last job")
}

// A cycle that suited both descriptions would have about 10^14 ticks.
fn update_never_holds_both_long_cycles() {
  var schedule = Schedule.new()
  _ = schedule.add(Job("a", default_max_cycle - 1, 1, offsets: :fixed(5)))
  schedule.update(Job("a", default_max_cycle, 1))
  check(schedule.cycle() == default_max_cycle, "the cycle follows an update")
  check(schedule.peak().tick == 5, "the job stays where it is")
}

fn calls_cope_with_many_jobs() {
  var schedule = Schedule.new()
  _ = schedule.add_all(List.filled_by(60_000, index => Job("job {index}", 60, 5)))
  peak = schedule.peak()
  check(peak.load == 5_000 and peak.jobs.size == 5_000, "60,000 hourly jobs make a flat load")

  for index in 0..60_000 { schedule.move("job {index}", 0) }
  check(schedule.plan_moves(10).last()?.peak == 59_990, "ten moves take ten jobs off the pile")
  for index in 0..100 { schedule.remove("job {index}") }
  check(schedule.peak().load == 59_900, "a hundred more retire")
  for index in 100..200 { schedule.update(Job("job {index}", 120, 5, load: 2)) }
  check(schedule.peak().load == 60_000 and schedule.cycle() == 120, "a hundred are updated")
}

fn calls_cope_with_long_lists() {
  evens = List.filled_by(500_000, index => 2 * index)
  jobs = ["a", "b"].map(name => Job(name, 1_000_000, 499_999, offsets: :one_of(evens)))
  var schedule = Schedule.new()
  check(schedule.add_all(jobs) == [0, 500_000], "the second job takes the other half")
  schedule.move("b", 999_998)
  check(schedule.plan_moves(10).last()?.peak == 1, "a plan parts them again")

  every_even = Job("c", 1_000_000, 1, offsets: :one_of(evens))
  clashing = [every_even, Job("d", 1_000_000, 999_999, offsets: :one_of(evens))]
  check(stagger.unavoidable_collisions(clashing).size == 1, "no even offset fits the odd gap")
}

// Only the end of such a list shows that it has just one offset. Going through it at each of the
// sort's comparisons would take about 20 passes.
fn ordering_reads_each_list_about_once() {
  zeros = List.filled(5_000, 0)
  pinned = List.filled_by(4_000, index => Job("{index}", 60, 5, index * 37 % 101, :one_of(zeros)))
  one_pass = least_time(() => {
    check(pinned.all(job => not job.permits(1)), "no list has another offset")
  })

  // A refused batch is put in order, but isn't placed.
  ordering = least_time(() => {
    var tiny = Schedule.new(max_cycle: 1)
    _ = tiny.add_all(pinned) catch _ {}
  })

  check(ordering < one_pass * 6, "ordering takes about one pass, {one_pass}, and not {ordering}")

  var schedule = Schedule.new()
  offsets = schedule.add_all([Job("heavy", 60, 5, load: 1_000)] + pinned)
  check(offsets[0] == 5, "the heaviest job steers round 4,000 pinned ones")
}

fn main() {
  calls_cope_with_the_longest_cycle()
  update_never_holds_both_long_cycles()
  calls_cope_with_many_jobs()
  calls_cope_with_long_lists()
  ordering_reads_each_list_about_once()
}
