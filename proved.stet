// Rules that compare separate calls. Each function makes the real calls, and nothing calls it.

import ./stagger {
  InvalidJob, Job, Placement, Refusal, Schedule, combined_load, ends_with_best, is_cycle_of,
  is_queue_of, repeat_after,
}

// However a batch is listed, either it's always refused or its jobs get the same places.
pub fn listing_order_is_ignored(schedule: Schedule, batch: [Job], shuffled: [Job]) -> Bool {
  claim if is_permutation(batch, shuffled) { result }

  var one = copy schedule, other = copy schedule
  _ = one.add_all(batch) catch _ {}
  _ = other.add_all(shuffled) catch _ {}
  prove if is_permutation(batch, shuffled) { one.placements == other.placements } by {
    stagger.order_does_not_decide(schedule, shuffled, batch)
    if schedule.accepts_all(batch) {
      spec earlier = schedule.placements.size
      spec queue = one.placements[earlier..].map(placed => placed.job)
      spec other_queue = other.placements[earlier..].map(placed => placed.job)
      queues_agree(batch, shuffled, queue, other_queue)
      jobs_decide_offsets(one, other, one.placements.size)
    }
  }

  one.placements == other.placements
}

// Jobs with different names never tie, so there's just one order of placing.
proof fn queues_agree(batch: [Job], shuffled: [Job], queue: [Job], other: [Job]) {
  require is_permutation(batch, shuffled), shuffled.all_distinct(job => job.name)
  require is_queue_of(batch, queue), is_queue_of(shuffled, other)
  claim queue == other
}

proof fn jobs_decide_offsets(one: Schedule, other: Schedule, count: Int) {
  require 0 <= count <= one.placements.size, one.placements.size == other.placements.size
  require every at, placed in one.placements { placed.job == other.placements[at].job }
  claim one.placements[..count] == other.placements[..count]
  decreases count

  if count > 0 {
    jobs_decide_offsets(one, other, count - 1)
    one_offset_is_best(one.placements[..count], other.placements[..count])
  }
}

proof fn one_offset_is_best(one: [Placement], other: [Placement]) {
  require one.size == other.size >= 1, ends_with_best(one), ends_with_best(other)
  require one[..one.size - 1] == other[..other.size - 1]
  require one[one.size - 1].job == other[other.size - 1].job
  claim one[one.size - 1].offset == other[other.size - 1].offset

  prove every cycle: Int {
    every other_cycle: Int {
      if is_cycle_of(one, cycle) and is_cycle_of(other, other_cycle) { cycle == other_cycle }
    }
  } by {
    prove cycle % cycle == 0 and other_cycle % other_cycle == 0

    // The periods are the same, so each cycle divides the other.
    prove cycle % other_cycle == 0 and other_cycle % cycle == 0
  }
}

// After a restart, the jobs go back in at their saved offsets, and make the same load as before.
pub fn restore(saved: Schedule) -> Schedule fails InvalidJob | Refusal {
  claim succeeds
  claim if succeeds {
    every placed in saved.placements { result.offset_of(placed.job.name) == placed.offset }
  }

  claim if succeeds {
    every tick: Int { result.load_at(tick) == saved.load_at(tick) }
  }

  var batch = List<Job>()
  for done, placed in saved.placements {
    invariant are_pinned(batch, saved.placements[..done])

    job = placed.job
    batch.push(Job(job.name, job.period, job.duration, job.load, :fixed(placed.offset)))
  }

  var restored = Schedule.new(saved.max_cycle)
  proof pinned_jobs_are_accepted(saved, batch, restored)
  offsets = restored.add_all(batch)
  prove every at, placed in saved.placements {
    offsets[at] == placed.offset and restored.offset_of(batch[at].name) == placed.offset
  }

  prove every tick: Int {
    combined_load(restored.placements, tick) == combined_load(saved.placements, tick)
  } by {
    pinned_jobs_keep_load(saved, batch, restored, tick)
  }

  restored
}

// Whether these are the placed jobs, each fixed at its offset.
spec fn are_pinned(batch: [Job], placements: [Placement]) -> Bool {
  batch.size == placements.size and every at, job in batch {
    job.name == placements[at].job.name
      and job.period == placements[at].job.period
      and job.duration == placements[at].job.duration
      and job.load == placements[at].job.load
      and job.offsets == :fixed(placements[at].offset)
  }
}

proof fn pinned_jobs_are_accepted(saved: Schedule, batch: [Job], empty: Schedule) {
  require are_pinned(batch, saved.placements)
  require empty.placements.is_empty(), empty.max_cycle == saved.max_cycle
  claim empty.accepts_all(batch)

  spec cycle = saved.cycle()
  prove repeat_after(saved.placements, cycle)
  prove repeat_after(empty.placements, cycle) and every job in batch { cycle % job.period == 0 }
  prove batch.map(job => job.exact_height())
    == saved.placements.map(placed => placed.job.exact_height())
}

spec fn pinned_load(job: Job, tick: Int) -> Int {
  if job.offsets is :fixed(offset) { job.exact_load(offset, tick) } else { 0 }
}

proof fn pinned_jobs_keep_load(saved: Schedule, batch: [Job], restored: Schedule, tick: Int) {
  require are_pinned(batch, saved.placements)
  require is_permutation(restored.placements.map(placed => placed.job), batch)
  claim combined_load(restored.placements, tick) == combined_load(saved.placements, tick)

  spec queue = restored.placements.map(placed => placed.job)
  permutation_all(queue, batch, job => job.offsets is :fixed(_))
  permutation_sum(queue, batch, job => pinned_load(job, tick))
  prove queue.map(job => pinned_load(job, tick))
    == restored.placements.map(placed => placed.job.exact_load(placed.offset, tick))
  prove batch.map(job => pinned_load(job, tick))
    == saved.placements.map(placed => placed.job.exact_load(placed.offset, tick))
}
