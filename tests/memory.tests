// What the calls ask of the heap. Unlike their time, it's the same on every run.
import sim
import stagger { Job, Offsets, Refusal, Schedule, UpdateRefusal }
import ./drawn { DrawnJobs, named, rewritten }
import ./plain { horizon, is_pinned }

test "a small batch doesn't pay for the jobs that are already placed" {
  var schedule = Schedule.new()
  for index in 0..3_000 { _ = schedule.add(Job("job {index}", 60, 5)) }
  bytes = sim.bytes_allocated(() => { _ = schedule.add_all([Job("new", 60, 5)]) })
  expect bytes < 10_000
}

test "a move pays for neither the cycle, the other jobs nor its own list of offsets" {
  var schedule = Schedule.new()
  for index in 0..300 { _ = schedule.add(Job("job {index}", 60, 5)) }
  _ = schedule.add(Job("listed", 6_000, 5, offsets: :one_of(List.filled_by(6_000, at => at))))
  expect sim.bytes_allocated(() => schedule.move("listed", 5_999)) < 1_000
}

test "an update pays for neither the other jobs nor the old list of offsets" {
  var schedule = Schedule.new()
  _ = schedule.add(Job("listed", 6_000, 5, offsets: :one_of(List.filled_by(6_000, at => at))))
  for index in 0..300 {
    _ = schedule.add(Job("job {index}", 6_000, 5, offsets: :fixed(index)))
  }

  expect sim.bytes_allocated(() => schedule.update(Job("listed", 60, 5))) < 1_000
}

test "an update is refused before its cycle is examined" {
  var schedule = Schedule.new()
  _ = schedule.add_all([Job("a", 11, 1), Job("b", 11, 1)])
  refused = each(
    Job("ghost", 500_000, 1),
    Job("a", 500_000, 1, offsets: :fixed(7)),
    Job("a", 1_000_000, 1),
    Job("a", 500_000, 1, load: Int.max_value()),
  )

  bytes = sim.bytes_allocated(() => { expect schedule.update(refused) fails UpdateRefusal { .. } })
  expect bytes < 1_000
}

test "a batch whose cycle is too long is refused before any of it is examined" {
  var schedule = Schedule.new()
  batch = [Job("long", 1_000_000, 5, load: 2), Job("odd", 11, 1)]
  bytes = sim.bytes_allocated(() => {
    expect schedule.add_all(batch) fails Refusal { name: "odd", reason: :cycle_too_long(_) }
  })

  expect bytes < 10_000
}

// This covers a job's own records, and the growth of the lists and maps that hold them.
const bytes_per_job = 2_000

// A search asks for a little more than it holds at any one time.
const bytes_per_tick_searched = 65

type Adding = one_by_one | in_batches_of_one | in_batches

test "each job pays for its own period and the cycle, however the jobs arrive" (
  drawn: DrawnJobs,
  adding: Adding,
) {
  jobs = named(drawn, "job")
  batches = List.filled_by(12, round => {
    jobs.map(job => Job("{job.name}, {round}", job.period, job.duration, job.load, job.offsets))
  })

  var schedule = Schedule.new()
  bytes = sim.bytes_allocated(() => {
    for batch in batches {
      match adding {
        :one_by_one => for job in batch { _ = schedule.add(job) }
        :in_batches_of_one => for job in batch { _ = schedule.add_all([job]) }
        :in_batches => _ = schedule.add_all(batch)
      }
    }
  })

  // The cycle at least doubles when it grows, so the earlier profiles add up to less than the last.
  for_cycle = 2 * 8 * schedule.cycle()
  for_batch = jobs.sum(job => bytes_per_job + bytes_per_tick_searched * job.period)
  expect bytes <= for_cycle + batches.size * for_batch
}

test "a refusal only pays for the jobs that were offered" (earlier: DrawnJobs, later: DrawnJobs) {
  var schedule = Schedule.new(max_cycle: 10 * horizon)
  _ = schedule.add_all(named(earlier, "earlier") + [Job("taken", horizon, 1)])

  // There's one for each reason, and each would make the cycle longer.
  refused = each(
    Job("taken", 10 * horizon, 1, load: 0),
    Job("odd", 11 * horizon, 1, load: 0),
    Job("heavy", 10 * horizon, 1, load: Int.max_value()),
  )

  alone = sim.bytes_allocated(() => { expect schedule.add(refused) fails Refusal { .. } })
  expect alone <= bytes_per_job

  batch = named(later, "later") + [refused]
  together = sim.bytes_allocated(() => { expect schedule.add_all(batch) fails Refusal { .. } })
  expect together <= bytes_per_job * batch.size
}

test "a pinned job needs just its cycle, however that's written" {
  offsets: Offsets = each(:fixed(5), :between(5, 5), :one_of([5]), :one_of([5, 5]))
  job = Job("a", 10_000_000, 600, 1, offsets)
  var schedule = Schedule.new()
  bytes = sim.bytes_allocated(() => { expect schedule.add(job) == 5 })
  expect bytes <= 8 * job.period + bytes_per_job
}

fn list_bytes(job: Job) -> Int {
  if job.offsets is :one_of(listed) { 8 * listed.size } else { 0 }
}

test "only a job that isn't pinned pays for a search, however its offsets are written" (
  drawn: DrawnJobs,
  as_list: Bool,
  in_batch: Bool,
) {
  var schedule = Schedule.new()
  _ = schedule.add(Job("first", horizon, 1))
  for written in named(drawn, "job") {
    for job in [written, rewritten(written, as_list)] {
      var grown = copy schedule
      bytes = sim.bytes_allocated(() => {
        if in_batch { _ = grown.add_all([job]) } else { _ = grown.add(job) }
      })

      for_search = if is_pinned(job) { 0 } else { bytes_per_tick_searched * job.period }

      // The job is copied into the batch, and from there into the schedule.
      expect bytes <= bytes_per_job + 2 * list_bytes(job) + for_search
    }
  }
}

test "checking two jobs for a collision pays for just the shorter list, whichever comes first" (
  drawn: DrawnJobs,
) {
  jobs = named(drawn, "job").flat_map(job => [job, rewritten(job, as_list: true)])
  for first in jobs {
    for second in jobs {
      pair = [first, second]
      bytes = sim.bytes_allocated(() => { _ = stagger.unavoidable_collisions(pair) })

      // The list is mapped and then sorted.
      expect bytes <= 500 + 3 * min(list_bytes(first), list_bytes(second))
    }
  }
}
