// Compares the package with the plain model, on drawn jobs.
import sim
import stagger { ChangeRefusal, Job, Placement, Refusal, Schedule, Share, UpdateRefusal }
import ./drawn { DrawnJobs, Pick, lumpy, named, renamed, rewritten }
import ./plain {
  cycle_of, highest, horizon, idle, in_placing_order, is_pinned, loads_met, loads_of,
  offset_if_added, permitted, plain_plan, with_runs,
}

test "each job gets a permitted offset with the lowest peak, and no other moves" (
  drawn: DrawnJobs,
) {
  var schedule = Schedule.new(), loads = idle(), offsets = List<Int>()
  jobs = named(drawn, "job")
  for job in jobs {
    offset = schedule.add(job)
    expect permitted(job).has(offset)

    peaks = permitted(job).map(other => highest(with_runs(loads, job, other)))
    loads = with_runs(loads, job, offset)
    expect highest(loads) == peaks.min()

    offsets.push(offset)
    expect schedule.placements.map(placed => placed.offset) == offsets
    for earlier, kept in offsets { expect schedule.offset_of(jobs[earlier].name) == kept }
  }
}

test "each job meets the lowest load, then the least in total, and then starts earliest" (
  drawn: DrawnJobs,
) {
  var schedule = Schedule.new(), loads = idle()
  for job in named(drawn, "job") {
    offset = schedule.add(job)
    expect offset == permitted(job).min_by(other => (loads_met(loads, job, other), other))
    loads = with_runs(loads, job, offset)
  }
}

test "the loads and the peak are those of the runs played out" (drawn: DrawnJobs) {
  var schedule = Schedule.new(), loads = idle()
  for job in named(drawn, "job") { loads = with_runs(loads, job, schedule.add(job)) }

  for tick in -horizon..2 * horizon {
    expect schedule.load_at(tick) == loads[tick.floor_mod(horizon)]
  }

  peak = schedule.peak()
  expect peak.load == highest(loads) and peak.tick == loads.find(peak.load)
  shares = schedule.placements.map(placed => Share {
    name: placed.job.name,
    load: with_runs(idle(), placed.job, placed.offset)[peak.tick],
  })

  expect peak.jobs == shares.filter(share => share.load > 0)
}

type SmallLimit = Int where 1 <= it <= horizon

test "a job is refused just when no cycle within the limit suits every period" (
  drawn: DrawnJobs,
  limit: SmallLimit,
) {
  var schedule = Schedule.new(limit), cycles = List.filled_by(limit, index => index + 1)
  for job in named(drawn, "job") {
    suitable = cycles.filter(cycle => cycle % job.period == 0)
    if suitable.is_empty() {
      expect schedule.add(job) fails Refusal { reason: :cycle_too_long(_), .. }
    } else {
      _ = schedule.add(job)
      cycles = suitable
    }

    expect schedule.cycle() == cycles[0]
  }
}

test "a batch is placed in order of demand, however it's listed, and moves no earlier job" (
  earlier: DrawnJobs,
  later: DrawnJobs,
) {
  var schedule = Schedule.new()
  _ = schedule.add_all(named(earlier, "earlier"))
  var one_by_one = copy schedule, reversed = copy schedule

  batch = named(later, "later")
  for job in in_placing_order(batch) { _ = one_by_one.add(job) }
  offsets = schedule.add_all(batch)
  expect schedule.placements == one_by_one.placements
  for index, job in batch { expect one_by_one.offset_of(job.name) == offsets[index] }
  expect reversed.add_all(batch.reversed()) == offsets.reversed()
}

// Periods that divide 12 or 30 can share a fold of the horizon, and the drawn jobs come between.
test "frequent jobs in a batch get the offsets that they would alone, round any rare ones" (
  earlier: DrawnJobs,
  later: DrawnJobs,
) {
  var schedule = Schedule.new()
  _ = schedule.add_all(named(earlier, "earlier") + [Job("rare", horizon, 7, 3, :fixed(100))])
  var model = copy schedule.placements
  frequent = List.filled_by(12, index => {
    Job("frequent {index}", [12, 6, 4, 30, 15][index % 5], 1 + index % 7, 1 + index % 4)
  })

  _ = schedule.add_all(frequent + named(later, "later"))
  for placed in schedule.placements[model.size..] {
    expect placed.offset == offset_if_added(model, placed.job)
    model.push(placed)
  }

  expect List.filled_by(horizon, tick => schedule.load_at(tick)) == loads_of(model)
}

test "writing the permitted offsets in another way changes no offset" (
  drawn: DrawnJobs,
  as_list: Bool,
) {
  var schedule = Schedule.new(), other = Schedule.new()
  batch = named(drawn, "job")
  expect other.add_all(batch.map(job => rewritten(job, as_list))) == schedule.add_all(batch)
  expect other.peak() == schedule.peak()
  expect other.plan_moves(3) == schedule.plan_moves(3)
}

test "a schedule comes back from its saved offsets" (drawn: DrawnJobs) {
  var schedule = Schedule.new(), restored = Schedule.new()
  _ = schedule.add_all(named(drawn, "job"))
  _ = restored.add_all(schedule.placements.map(placed => {
    job = placed.job
    Job(job.name, job.period, job.duration, job.load, :fixed(placed.offset))
  }))

  for tick in 0..horizon { expect restored.load_at(tick) == schedule.load_at(tick) }
}

// The first pick chooses a job. A move's second chooses an offset, and an update's chooses the job
// whose description it takes.
type Change = add(Pick) | move(Pick, Pick) | remove(Pick) | update(Pick, Pick)
type Changes = List<Change> where it.size <= 12

test "after any additions, moves, removals and updates, the schedule is that of its present jobs" (
  drawn: DrawnJobs,
  changes: Changes,
) {
  jobs = named(drawn, "job") + [Job("spare", 8, 3)]
  var schedule = Schedule.new()
  _ = schedule.add_all(jobs)
  var model = copy schedule.placements
  for change in changes {
    job = match change {
      :add(pick) | :move(pick, _) | :remove(pick) | :update(pick, _) => jobs[pick % jobs.size]
    }

    name = job.name
    match (change, model.find_where(placed => placed.job.name == name)) {
      (:add(_), none) => {
        offset = offset_if_added(model, job)
        expect schedule.add(job) == offset
        model.push(Placement { job, offset })
      }
      (:add(_), some(_)) => expect schedule.add(job) fails Refusal { name, reason: :duplicate_name }
      (:move(_, pick), some(at)) => {
        // This includes one offset on each side of the period.
        offset = (pick + 1) % (model[at].job.period + 2) - 1
        if permitted(model[at].job).has(offset) {
          schedule.move(name, offset)
          model[at].offset = offset
        } else {
          refusal = ChangeRefusal { name, reason: :offset_not_permitted(offset) }
          expect schedule.move(name, offset) fails refusal
        }
      }
      (:move(_, offset), none) => {
        expect schedule.move(name, offset) fails ChangeRefusal { name, reason: :unknown_name }
      }
      (:remove(_), some(at)) => {
        schedule.remove(name)
        model.remove(at)
      }
      (:remove(_), none) => {
        expect schedule.remove(name) fails ChangeRefusal { name, reason: :unknown_name }
      }
      (:update(_, pick), some(at)) => {
        updated = renamed(jobs[pick % jobs.size], name)
        if permitted(updated).has(model[at].offset) {
          schedule.update(updated)
          model[at].job = updated
        } else {
          refusal = UpdateRefusal { name, reason: :offset_not_permitted(model[at].offset) }
          expect schedule.update(updated) fails refusal
        }
      }
      (:update(_, _), none) => {
        expect schedule.update(job) fails UpdateRefusal { name, reason: :unknown_name }
      }
    }

    expect schedule.placements == model
    for one in jobs {
      expect schedule.offset_of(one.name)
        == model.first_where(placed => placed.job.name == one.name)?.offset
    }

    loads = loads_of(model)
    expect List.filled_by(horizon, tick => schedule.load_at(tick)) == loads
    peak = schedule.peak()
    expect peak.load == highest(loads) and peak.tick == loads.find(peak.load)
    expect schedule.cycle() == cycle_of(model)
  }
}

test "an update is refused just when the cycle of the jobs as they would be is over the limit" (
  drawn: DrawnJobs,
  limit: SmallLimit,
) {
  var schedule = Schedule.new(limit)
  _ = schedule.add_all(["a", "b", "c"].map(name => Job(name, 1, 1)))
  for index, job in named(drawn, "job") {
    before = schedule
    var model = copy schedule.placements
    at = index % model.size
    model[at].job = Job(model[at].job.name, job.period, job.duration, job.load)
    if cycle_of(model) <= limit {
      schedule.update(model[at].job)
      expect schedule.placements == model and schedule.cycle() == cycle_of(model)
    } else {
      refusal = UpdateRefusal { name: model[at].job.name, reason: :cycle_too_long(limit) }
      expect schedule.update(model[at].job) fails refusal
      expect schedule == before
    }
  }
}

type MoveLimit = Int where -1 <= it <= 6

test "a plan is what trying every job at every step gives" (
  drawn: DrawnJobs,
  spread: SmallLimit,
  limit: MoveLimit,
) {
  schedule = lumpy(named(drawn, "job"), spread)
  expect schedule.plan_moves(limit) == plain_plan(schedule.placements, limit)
}

test "a plan goes by the jobs' new descriptions" (drawn: DrawnJobs, limit: MoveLimit) {
  var schedule = Schedule.new()
  model = named(drawn, "job").map(job => Placement { job, offset: permitted(job)[0] })
  for placed in model {
    _ = schedule.add(Job(placed.job.name, horizon, 7, 9, :fixed(placed.offset)))
  }

  for placed in model { schedule.update(placed.job) }
  expect schedule.plan_moves(limit) == plain_plan(model, limit)
}

test "a plan's moves are accepted, give their peaks, never raise it and end by lowering it" (
  drawn: DrawnJobs,
  spread: SmallLimit,
) {
  var schedule = lumpy(named(drawn, "job"), spread)
  plan = schedule.plan_moves(Int.max_value())
  for done, move in plan {
    before = schedule.peak().load
    expect schedule.offset_of(move.name) == move.from and move.from != move.to
    schedule.move(move.name, move.to)
    expect schedule.peak().load == move.peak <= before
    expect move.peak < before or done + 1 < plan.size
  }

  expect schedule.plan_moves(Int.max_value()).is_empty()
}

// Every step allocates, so a plan that took even one step too many would cost more with no limit.
test "a plan takes no more steps once the pinned jobs reach the peak by themselves" (
  drawn: DrawnJobs,
  spread: SmallLimit,
  pick: Pick,
  as_list: Bool,
) {
  var schedule = lumpy(named(drawn, "job"), spread)
  peaks = schedule.plan_moves(6).map(move => move.peak) + [schedule.peak().load]

  // Two more jobs share a quiet tick, and together make one of the peaks that a plan goes through.
  loads = loads_of(schedule.placements)
  quiet = loads.find_min_by(load => load) else panic("there are no ticks")
  held = peaks[pick % peaks.size]
  _ = schedule.add(Job("p", horizon, 1, held / 2, :fixed(quiet)))
  _ = schedule.add(rewritten(Job("q", horizon, 1, held - held / 2, :fixed(quiet)), as_list))

  plan = schedule.plan_moves(Int.max_value())
  expect plan == plain_plan(schedule.placements, Int.max_value())
  pinned = schedule.placements.filter(placed => is_pinned(placed.job))
  if highest(loads_of(pinned)) == (plan.last()?.peak else schedule.peak().load) {
    unlimited = sim.bytes_allocated(() => { _ = schedule.plan_moves(Int.max_value()) })
    expect unlimited == sim.bytes_allocated(() => { _ = schedule.plan_moves(plan.size + 1) })
  }
}
