// Rules that compare separate calls. Each function makes the real calls, and nothing calls it.

import ./stagger {
  ChangeRefusal, InvalidJob, Job, Placement, Refusal, Schedule, are_best_after, combined_load,
  ends_with_best, is_cycle_of, is_queue_of, loads_of, repeat_after,
}

// However a batch is listed, either it's always refused or its jobs get the same offsets.
pub fn listing_order_is_ignored(schedule: Schedule, batch: [Job], shuffled: [Job]) -> Bool {
  claim if is_permutation(batch, shuffled) { result }

  var one = copy schedule, other = copy schedule
  _ = one.add_all(batch) catch _ {}
  _ = other.add_all(shuffled) catch _ {}
  prove if is_permutation(batch, shuffled) { one.placements == other.placements } by {
    stagger.order_does_not_decide(schedule, shuffled, batch)
    if schedule.accepts_all(batch) {
      spec earlier = schedule.placements.size
      spec queue = one.placements[earlier..].map(placed => placed.job)
      spec other_queue = other.placements[earlier..].map(placed => placed.job)
      queues_agree(batch, shuffled, queue, other_queue)
      jobs_decide_offsets(one.placements, other.placements, earlier, one.placements.size)
    }
  }

  one.placements == other.placements
}

// Jobs with different names never tie, so there's just one order of placing.
proof fn queues_agree(batch: [Job], shuffled: [Job], queue: [Job], other: [Job]) {
  require is_permutation(batch, shuffled), shuffled.all_distinct(job => job.name)
  require is_queue_of(batch, queue), is_queue_of(shuffled, other)
  claim queue == other
}

proof fn jobs_decide_offsets(one: [Placement], other: [Placement], earlier: Int, count: Int) {
  require 0 <= earlier <= count <= one.size, one.size == other.size
  require one[..earlier] == other[..earlier]
  require are_best_after(earlier, one), are_best_after(earlier, other)
  require every at, placed in one { placed.job == other[at].job }
  claim one[..count] == other[..count]
  decreases count

  if count > earlier {
    jobs_decide_offsets(one, other, earlier, count - 1)
    one_offset_is_best(one[..count], other[..count])
  }
}

proof fn one_offset_is_best(one: [Placement], other: [Placement]) {
  require one.size == other.size >= 1, ends_with_best(one), ends_with_best(other)
  require are_placed_alike(one[..one.size - 1], other[..other.size - 1])
  require are_alike(one[one.size - 1].job, other[other.size - 1].job)
  claim one[one.size - 1].offset == other[other.size - 1].offset

  spec last = one.size - 1
  prove every tick: Int {
    combined_load(one[..last], tick) == combined_load(other[..last], tick)
  } by {
    prove one[..last].map(placed => placed.job.exact_load(placed.offset, tick))
      == other[..last].map(placed => placed.job.exact_load(placed.offset, tick))
  }

  prove every cycle: Int {
    loads_of(one[..last], cycle) == loads_of(other[..last], cycle)
  }

  prove every ticks: Int { repeat_after(one, ticks) == repeat_after(other, ticks) }
  prove every cycle: Int {
    every other_cycle: Int {
      if is_cycle_of(one, cycle) and is_cycle_of(other, other_cycle) { cycle == other_cycle }
    }
  } by {
    // The periods are the same, so each cycle divides the other.
    prove cycle % other_cycle == 0 and other_cycle % cycle == 0
  }
}

// Whether the jobs differ at most in how their permitted offsets are written.
pub spec fn are_alike(job: Job, other: Job) -> Bool {
  job.name == other.name
    and job.period == other.period
    and job.duration == other.duration
    and job.load == other.load
    and every offset in 0..job.period { job.permits(offset) == other.permits(offset) }
}

pub spec fn are_all_alike(batch: [Job], other: [Job]) -> Bool {
  batch.size == other.size and every at, job in batch { are_alike(job, other[at]) }
}

pub spec fn are_placed_alike(one: [Placement], other: [Placement]) -> Bool {
  one.size == other.size and every at, placed in one {
    are_alike(placed.job, other[at].job) and placed.offset == other[at].offset
  }
}

// However the permitted offsets are written, in a batch or in the jobs before it, either the batch
// is always refused or its jobs get the same offsets. That leaves the schedules alike for the next.
pub fn add_all_ignores_way_of_writing(
  edit one: Schedule,
  edit other: Schedule,
  batch: [Job],
  rewritten: [Job],
) -> Bool {
  proved require one.max_cycle == other.max_cycle
  proved require are_placed_alike(one.placements, other.placements), are_all_alike(batch, rewritten)
  claim result and are_placed_alike(one.placements, other.placements)

  spec earlier = one.placements.size
  proof alike_batches_are_accepted(one, other, batch, rewritten)
  offsets: List<Int>? = one.add_all(batch) catch _ { none }
  other_offsets: List<Int>? = other.add_all(rewritten) catch _ { none }
  prove if offsets is not none { are_placed_alike(one.placements, other.placements) } by {
    spec queue = one.placements[earlier..].map(placed => placed.job)
    spec other_queue = other.placements[earlier..].map(placed => placed.job)
    queues_are_alike(batch, rewritten, queue, other_queue, queue.size)
    alike_jobs_get_same_offsets(one.placements, other.placements, earlier, one.placements.size)
  }

  offsets == other_offsets
}

// The same holds for a job that's added alone.
pub fn add_ignores_way_of_writing(
  edit one: Schedule,
  edit other: Schedule,
  job: Job,
  rewritten: Job,
) -> Bool {
  proved require one.max_cycle == other.max_cycle
  proved require are_placed_alike(one.placements, other.placements), are_alike(job, rewritten)
  claim result and are_placed_alike(one.placements, other.placements)

  proof alike_batches_are_accepted(one, other, [job], [rewritten])
  offset: Int? = one.add(job) catch _ { none }
  other_offset: Int? = other.add(rewritten) catch _ { none }
  prove if offset is not none { are_placed_alike(one.placements, other.placements) } by {
    one_offset_is_best(one.placements, other.placements)
  }

  offset == other_offset
}

// And it holds for an update.
pub fn update_ignores_way_of_writing(
  edit one: Schedule,
  edit other: Schedule,
  job: Job,
  rewritten: Job,
) -> Bool {
  proved require one.max_cycle == other.max_cycle
  proved require are_placed_alike(one.placements, other.placements), are_alike(job, rewritten)
  claim result and are_placed_alike(one.placements, other.placements)

  proof alike_updates_are_accepted(one, other, job, rewritten)
  var is_accepted = true, is_other_accepted = true
  one.update(job) catch _ { is_accepted = false }
  other.update(rewritten) catch _ { is_other_accepted = false }
  is_accepted == is_other_accepted
}

proof fn alike_updates_are_accepted(one: Schedule, other: Schedule, job: Job, rewritten: Job) {
  require one.max_cycle == other.max_cycle
  require are_placed_alike(one.placements, other.placements), are_alike(job, rewritten)

  spec updated = stagger.with_update(one.placements, job)
  spec other_updated = stagger.with_update(other.placements, rewritten)
  claim one.accepts_update(job) == other.accepts_update(rewritten)
  claim are_placed_alike(updated, other_updated)

  prove updated.map(placed => placed.job.exact_height())
    == other_updated.map(placed => placed.job.exact_height())
  prove every ticks: Int {
    repeat_after(updated, ticks) == repeat_after(other_updated, ticks)
  }
}

proof fn alike_batches_are_accepted(
  one: Schedule,
  other: Schedule,
  batch: [Job],
  rewritten: [Job],
) {
  require one.max_cycle == other.max_cycle
  require are_placed_alike(one.placements, other.placements), are_all_alike(batch, rewritten)
  claim one.accepts_all(batch) == other.accepts_all(rewritten)

  prove one.placements.map(placed => placed.job.exact_height())
    == other.placements.map(placed => placed.job.exact_height())
  prove one.has_names_for(batch) == other.has_names_for(rewritten)
  prove every ticks: Int {
    repeat_after(one.placements, ticks) == repeat_after(other.placements, ticks)
  }
}

proof fn alike_jobs_rank_alike(a: Job, b: Job, other_a: Job, other_b: Job) {
  require are_alike(a, other_a), are_alike(b, other_b)
  claim a.has_priority_over(b) == other_a.has_priority_over(other_b)

  // All that the order asks of a job's offsets is whether there's just one.
  prove a.has_one_place() == other_a.has_one_place()
    and b.has_one_place() == other_b.has_one_place()
}

proof fn queues_are_alike(batch: [Job], rewritten: [Job], queue: [Job], other: [Job], count: Int) {
  require are_all_alike(batch, rewritten), 0 <= count <= queue.size == other.size
  require is_queue_of(batch, queue), is_queue_of(rewritten, other)
  require queue.all_distinct(job => job.name), other.all_distinct(job => job.name)
  claim every at in 0..count { are_alike(queue[at], other[at]) }
  decreases count

  if count > 0 {
    queues_are_alike(batch, rewritten, queue, other, count - 1)
    spec at = count - 1
    spec there = position_of_twin(batch, rewritten, queue, other, at)
    spec here = position_of_twin(rewritten, batch, other, queue, at)
    prove there >= at and here >= at

    // If each came later in the other's queue, then each would have priority over the other.
    alike_jobs_rank_alike(queue[at], queue[here], other[there], other[at])
  }
}

// Where the other queue has the job that's alike to this one's.
spec fn position_of_twin(
  batch: [Job],
  rewritten: [Job],
  queue: [Job],
  other: [Job],
  at: Int,
) -> Int {
  require are_all_alike(batch, rewritten), 0 <= at < queue.size
  require is_permutation(queue, batch), is_permutation(other, rewritten)
  claim 0 <= result < other.size and are_alike(queue[at], other[result])

  listed = batch.find(queue[at]) else 0
  other.find(rewritten[listed]) else 0
}

proof fn alike_jobs_get_same_offsets(
  one: [Placement],
  other: [Placement],
  earlier: Int,
  count: Int,
) {
  require 0 <= earlier <= count <= one.size, one.size == other.size
  require are_placed_alike(one[..earlier], other[..earlier])
  require are_best_after(earlier, one), are_best_after(earlier, other)
  require every at, placed in one { are_alike(placed.job, other[at].job) }
  claim are_placed_alike(one[..count], other[..count])
  decreases count

  if count > earlier {
    alike_jobs_get_same_offsets(one, other, earlier, count - 1)
    one_offset_is_best(one[..count], other[..count])
  }
}

// If a plan's moves are made in order, each finds its job where it says, is accepted and gives the
// peak that it states. The peak never rises, and a plan that isn't empty ends lower than it began.
pub fn plan_keeps_its_word(edit schedule: Schedule, max_moves: Int) -> Bool fails ChangeRefusal {
  claim succeeds and result

  spec start = schedule.placements
  spec cycle = schedule.cycle()
  plan = schedule.plan_moves(max_moves)
  first_peak = peak_load(schedule)
  var peak = first_peak
  for done, move in plan {
    invariant schedule.placements == stagger.after_moves(start, plan[..done])
    invariant schedule.cycle() == cycle and peak == stagger.peak_of(schedule.placements, cycle)

    proof stagger.next_move_is_sound(schedule.placements, cycle, move)
    if schedule.offset_of(move.name) != move.from { return false }
    schedule.move(move.name, move.to)
    if peak_load(schedule) != move.peak or move.peak > peak { return false }
    peak = move.peak
  }

  plan.is_empty() or peak_load(schedule) < first_peak
}

// The peak that a plan's claims speak of is the one that the schedule reports.
fn peak_load(schedule: Schedule) -> Int {
  claim result == stagger.peak_of(schedule.placements, schedule.cycle())

  peak = schedule.peak()
  spec loads = loads_of(schedule.placements, schedule.cycle())
  spec tick = peak.tick % schedule.cycle()
  prove loads[tick] == peak.load and every load in loads { load <= peak.load }
  peak.load
}

// After a restart, the jobs go back in at their saved offsets, and make the same load as before.
pub fn restore(saved: Schedule) -> Schedule fails InvalidJob | Refusal {
  claim succeeds
  claim if succeeds {
    every placed in saved.placements { result.offset_of(placed.job.name) == placed.offset }
  }

  claim if succeeds {
    every tick: Int { result.load_at(tick) == saved.load_at(tick) }
  }

  var batch = List<Job>()
  for done, placed in saved.placements {
    invariant are_fixed_copies(batch, saved.placements[..done])

    job = placed.job
    batch.push(Job(job.name, job.period, job.duration, job.load, :fixed(placed.offset)))
  }

  var restored = Schedule.new(saved.max_cycle)
  proof fixed_jobs_are_accepted(saved, batch, restored)
  offsets = restored.add_all(batch)
  prove every at, placed in saved.placements {
    offsets[at] == placed.offset and restored.offset_of(batch[at].name) == placed.offset
  }

  prove every tick: Int {
    combined_load(restored.placements, tick) == combined_load(saved.placements, tick)
  } by {
    fixed_jobs_keep_load(saved, batch, restored, tick)
  }

  restored
}

// Whether these are the placed jobs, each fixed at its offset.
spec fn are_fixed_copies(batch: [Job], placements: [Placement]) -> Bool {
  batch.size == placements.size and every at, job in batch {
    job.name == placements[at].job.name
      and job.period == placements[at].job.period
      and job.duration == placements[at].job.duration
      and job.load == placements[at].job.load
      and job.offsets == :fixed(placements[at].offset)
  }
}

proof fn fixed_jobs_are_accepted(saved: Schedule, batch: [Job], empty: Schedule) {
  require are_fixed_copies(batch, saved.placements)
  require empty.placements.is_empty(), empty.max_cycle == saved.max_cycle
  claim empty.accepts_all(batch)

  spec cycle = saved.cycle()
  prove repeat_after(saved.placements, cycle)
  prove repeat_after(empty.placements, cycle) and every job in batch { cycle % job.period == 0 }
}

spec fn fixed_load(job: Job, tick: Int) -> Int {
  if job.offsets is :fixed(offset) { job.exact_load(offset, tick) } else { 0 }
}

proof fn fixed_jobs_keep_load(saved: Schedule, batch: [Job], restored: Schedule, tick: Int) {
  require are_fixed_copies(batch, saved.placements)
  require is_permutation(restored.placements.map(placed => placed.job), batch)
  claim combined_load(restored.placements, tick) == combined_load(saved.placements, tick)

  spec queue = restored.placements.map(placed => placed.job)
  permutation_sum(queue, batch, job => fixed_load(job, tick))
  prove queue.map(job => fixed_load(job, tick))
    == restored.placements.map(placed => placed.job.exact_load(placed.offset, tick))
  prove batch.map(job => fixed_load(job, tick))
    == saved.placements.map(placed => placed.job.exact_load(placed.offset, tick))
}
