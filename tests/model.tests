import stagger { Job, Offsets, Refusal, Schedule, Share }
import ./plain { DrawnJobs, highest, horizon, idle, named, permitted, with_runs }

test "each job gets a permitted offset with the lowest peak, and no other moves" (
  drawn: DrawnJobs,
) {
  var schedule = Schedule.new(), loads = idle(), offsets = List<Int>()
  jobs = named(drawn, "job")
  for job in jobs {
    offset = schedule.add(job)
    expect permitted(job).has(offset)

    peaks = permitted(job).map(other => highest(with_runs(loads, job, other)))
    loads = with_runs(loads, job, offset)
    expect highest(loads) == peaks.min()

    offsets.push(offset)
    expect schedule.placements.map(placed => placed.offset) == offsets
    for earlier, kept in offsets { expect schedule.offset_of(jobs[earlier].name) == kept }
  }
}

// The highest and the total of the loads that a job's runs meet. If its runs overlap, just the
// ticks with the most of them count.
fn loads_met(loads: [Int], job: Job, offset: Int) -> (Int, Int) {
  runs = with_runs(idle(), Job(job.name, job.period, job.duration), offset)
  most = highest(runs)
  var met = List<Int>()
  for tick, load in loads {
    if runs[tick] == most { met.push(load) }
  }

  (highest(met), met.sum())
}

test "each job meets the lowest load, then the least in total, and then starts earliest" (
  drawn: DrawnJobs,
) {
  var schedule = Schedule.new(), loads = idle()
  for job in named(drawn, "job") {
    offset = schedule.add(job)
    expect offset == permitted(job).min_by(other => (loads_met(loads, job, other), other))
    loads = with_runs(loads, job, offset)
  }
}

test "the loads and the peak are those of the runs played out" (drawn: DrawnJobs) {
  var schedule = Schedule.new(), loads = idle()
  for job in named(drawn, "job") { loads = with_runs(loads, job, schedule.add(job)) }

  for tick in -horizon..2 * horizon {
    expect schedule.load_at(tick) == loads[tick.floor_mod(horizon)]
  }

  peak = schedule.peak()
  expect peak.load == highest(loads) and peak.tick == loads.find(peak.load)
  shares = schedule.placements.map(placed => Share {
    name: placed.job.name,
    load: with_runs(idle(), placed.job, placed.offset)[peak.tick],
  })

  expect peak.jobs == shares.filter(share => share.load > 0)
}

type SmallLimit = Int where 1 <= it <= horizon

test "a job is refused just when no cycle within the limit suits every period" (
  drawn: DrawnJobs,
  limit: SmallLimit,
) {
  var schedule = Schedule.new(limit), cycles = List.filled_by(limit, index => index + 1)
  for job in named(drawn, "job") {
    suitable = cycles.filter(cycle => cycle % job.period == 0)
    if suitable.is_empty() {
      expect schedule.add(job) fails Refusal { reason: :cycle_too_long(_), .. }
    } else {
      _ = schedule.add(job)
      cycles = suitable
    }

    expect schedule.cycle() == cycles[0]
  }
}

test "a batch is placed in order of demand, however it's listed, and moves no earlier job" (
  earlier: DrawnJobs,
  later: DrawnJobs,
) {
  var schedule = Schedule.new()
  _ = schedule.add_all(named(earlier, "earlier"))
  var one_by_one = copy schedule, reversed = copy schedule

  batch = named(later, "later")
  in_order = batch.sorted_by(
    job => (
      Set.of(permitted(job)).size > 1,
      -highest(with_runs(idle(), job, 0)),
      -job.duration * (horizon / job.period),
      job.name[..],
    )
  )

  for job in in_order { _ = one_by_one.add(job) }
  offsets = schedule.add_all(batch)
  expect schedule.placements == one_by_one.placements
  for index, job in batch { expect one_by_one.offset_of(job.name) == offsets[index] }
  expect reversed.add_all(batch.reversed()) == offsets.reversed()
}

// The job with the same permitted offsets, as a list with repeats or else in a form that suits
// them.
fn rewritten(job: Job, as_list: Bool) -> Job {
  listed = permitted(job)
  count = Set.of(listed).size
  offsets: Offsets = if as_list {
    :one_of(listed.reversed() + listed)
  } else if count == 1 {
    :fixed(listed[0])
  } else if count == job.period {
    :between(1, 0)
  } else {
    :one_of(listed.sorted())
  }

  Job(job.name, job.period, job.duration, job.load, offsets)
}

test "writing the permitted offsets in another way changes no offset" (
  drawn: DrawnJobs,
  as_list: Bool,
) {
  var schedule = Schedule.new(), other = Schedule.new()
  batch = named(drawn, "job")
  expect other.add_all(batch.map(job => rewritten(job, as_list))) == schedule.add_all(batch)
  expect other.peak() == schedule.peak()
}

test "a schedule comes back from its saved offsets" (drawn: DrawnJobs) {
  var schedule = Schedule.new(), restored = Schedule.new()
  _ = schedule.add_all(named(drawn, "job"))
  _ = restored.add_all(schedule.placements.map(placed => {
    job = placed.job
    Job(job.name, job.period, job.duration, job.load, :fixed(placed.offset))
  }))

  for tick in 0..horizon { expect restored.load_at(tick) == schedule.load_at(tick) }
}
