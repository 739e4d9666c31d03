// The way that a job's permitted offsets are written changes nothing.

part of proved

// However the permitted offsets are written, in a batch or in the jobs before it, either the batch
// is always refused or its jobs get the same offsets. That leaves the schedules alike for the next.
pub fn add_all_ignores_way_of_writing(
  edit one: Schedule,
  edit other: Schedule,
  batch: [Job],
  rewritten: [Job],
) -> Bool {
  proved require one.max_cycle == other.max_cycle
  proved require are_placed_alike(one.placements, other.placements), are_all_alike(batch, rewritten)
  claim result and are_placed_alike(one.placements, other.placements)

  spec earlier = one.placements.size
  proof alike_batches_are_accepted(one, other, batch, rewritten)
  offsets: List<Int>? = one.add_all(batch) catch _ { none }
  other_offsets: List<Int>? = other.add_all(rewritten) catch _ { none }
  prove if offsets is not none { are_placed_alike(one.placements, other.placements) } by {
    spec queue = one.placements[earlier..].map(placed => placed.job)
    spec other_queue = other.placements[earlier..].map(placed => placed.job)
    queues_are_alike(batch, rewritten, queue, other_queue, queue.size)
    alike_jobs_get_same_offsets(one.placements, other.placements, earlier, one.placements.size)
  }

  offsets == other_offsets
}

// The same holds for a job that's added alone.
pub fn add_ignores_way_of_writing(
  edit one: Schedule,
  edit other: Schedule,
  job: Job,
  rewritten: Job,
) -> Bool {
  proved require one.max_cycle == other.max_cycle
  proved require are_placed_alike(one.placements, other.placements), are_alike(job, rewritten)
  claim result and are_placed_alike(one.placements, other.placements)

  proof alike_batches_are_accepted(one, other, [job], [rewritten])
  offset: Int? = one.add(job) catch _ { none }
  other_offset: Int? = other.add(rewritten) catch _ { none }
  prove if offset is not none { are_placed_alike(one.placements, other.placements) } by {
    one_offset_is_best(one.placements, other.placements)
  }

  offset == other_offset
}

// And it holds for an update.
pub fn update_ignores_way_of_writing(
  edit one: Schedule,
  edit other: Schedule,
  job: Job,
  rewritten: Job,
) -> Bool {
  proved require one.max_cycle == other.max_cycle
  proved require are_placed_alike(one.placements, other.placements), are_alike(job, rewritten)
  claim result and are_placed_alike(one.placements, other.placements)

  proof alike_updates_are_accepted(one, other, job, rewritten)
  var is_accepted = true, is_other_accepted = true
  one.update(job) catch _ { is_accepted = false }
  other.update(rewritten) catch _ { is_other_accepted = false }
  is_accepted == is_other_accepted
}

// Whether the jobs differ at most in how their permitted offsets are written.
pub spec fn are_alike(job: Job, other: Job) -> Bool {
  job.name == other.name
    and job.period == other.period
    and job.duration == other.duration
    and job.load == other.load
    and every offset in 0..job.period { job.permits(offset) == other.permits(offset) }
}

pub spec fn are_all_alike(batch: [Job], other: [Job]) -> Bool {
  batch.size == other.size and every at, job in batch { are_alike(job, other[at]) }
}

pub spec fn are_placed_alike(one: [Placement], other: [Placement]) -> Bool {
  one.size == other.size and every at, placed in one {
    are_alike(placed.job, other[at].job) and placed.offset == other[at].offset
  }
}

proof fn alike_updates_are_accepted(one: Schedule, other: Schedule, job: Job, rewritten: Job) {
  require one.max_cycle == other.max_cycle
  require are_placed_alike(one.placements, other.placements), are_alike(job, rewritten)

  spec updated = stagger.with_update(one.placements, job)
  spec other_updated = stagger.with_update(other.placements, rewritten)
  claim one.accepts_update(job) == other.accepts_update(rewritten)
  claim are_placed_alike(updated, other_updated)

  prove updated.map(placed => placed.job.exact_height())
    == other_updated.map(placed => placed.job.exact_height())
  prove every ticks: Int {
    repeat_after(updated, ticks) == repeat_after(other_updated, ticks)
  }
}

proof fn alike_batches_are_accepted(
  one: Schedule,
  other: Schedule,
  batch: [Job],
  rewritten: [Job],
) {
  require one.max_cycle == other.max_cycle
  require are_placed_alike(one.placements, other.placements), are_all_alike(batch, rewritten)
  claim one.accepts_all(batch) == other.accepts_all(rewritten)

  prove one.placements.map(placed => placed.job.exact_height())
    == other.placements.map(placed => placed.job.exact_height())
  prove one.has_names_for(batch) == other.has_names_for(rewritten)
  prove every ticks: Int {
    repeat_after(one.placements, ticks) == repeat_after(other.placements, ticks)
  }
}

proof fn alike_jobs_rank_alike(a: Job, b: Job, other_a: Job, other_b: Job) {
  require are_alike(a, other_a), are_alike(b, other_b)
  claim a.has_priority_over(b) == other_a.has_priority_over(other_b)

  // All that the order asks of a job's offsets is whether there's just one.
  prove a.has_one_place() == other_a.has_one_place()
    and b.has_one_place() == other_b.has_one_place()
}

proof fn queues_are_alike(batch: [Job], rewritten: [Job], queue: [Job], other: [Job], count: Int) {
  require are_all_alike(batch, rewritten), 0 <= count <= queue.size == other.size
  require is_queue_of(batch, queue), is_queue_of(rewritten, other)
  require queue.all_distinct(job => job.name), other.all_distinct(job => job.name)
  claim every at in 0..count { are_alike(queue[at], other[at]) }
  decreases count

  if count > 0 {
    queues_are_alike(batch, rewritten, queue, other, count - 1)
    spec at = count - 1
    spec there = position_of_twin(batch, rewritten, queue, other, at)
    spec here = position_of_twin(rewritten, batch, other, queue, at)
    prove there >= at and here >= at

    // If each came later in the other's queue, then each would have priority over the other.
    alike_jobs_rank_alike(queue[at], queue[here], other[there], other[at])
  }
}

// Where the other queue has the job that's alike to this one's.
spec fn position_of_twin(
  batch: [Job],
  rewritten: [Job],
  queue: [Job],
  other: [Job],
  at: Int,
) -> Int {
  require are_all_alike(batch, rewritten), 0 <= at < queue.size
  require is_permutation(queue, batch), is_permutation(other, rewritten)
  claim 0 <= result < other.size and are_alike(queue[at], other[result])

  listed = batch.find(queue[at]) else 0
  other.find(rewritten[listed]) else 0
}

proof fn alike_jobs_get_same_offsets(
  one: [Placement],
  other: [Placement],
  earlier: Int,
  count: Int,
) {
  require 0 <= earlier <= count <= one.size, one.size == other.size
  require are_placed_alike(one[..earlier], other[..earlier])
  require are_best_after(earlier, one), are_best_after(earlier, other)
  require every at, placed in one { are_alike(placed.job, other[at].job) }
  claim are_placed_alike(one[..count], other[..count])
  decreases count

  if count > earlier {
    alike_jobs_get_same_offsets(one, other, earlier, count - 1)
    one_offset_is_best(one[..count], other[..count])
  }
}

proof fn one_offset_is_best(one: [Placement], other: [Placement]) {
  require one.size == other.size >= 1, ends_with_best(one), ends_with_best(other)
  require are_placed_alike(one[..one.size - 1], other[..other.size - 1])
  require are_alike(one[one.size - 1].job, other[other.size - 1].job)
  claim one[one.size - 1].offset == other[other.size - 1].offset

  spec last = one.size - 1
  prove every tick: Int {
    combined_load(one[..last], tick) == combined_load(other[..last], tick)
  } by {
    prove one[..last].map(placed => placed.job.exact_load(placed.offset, tick))
      == other[..last].map(placed => placed.job.exact_load(placed.offset, tick))
  }

  prove every cycle: Int {
    loads_of(one[..last], cycle) == loads_of(other[..last], cycle)
  }

  prove every ticks: Int { repeat_after(one, ticks) == repeat_after(other, ticks) }
  prove every cycle: Int {
    every other_cycle: Int {
      if is_cycle_of(one, cycle) and is_cycle_of(other, other_cycle) { cycle == other_cycle }
    }
  } by {
    // The periods are the same, so each cycle divides the other.
    prove cycle % other_cycle == 0 and other_cycle % cycle == 0
  }
}
