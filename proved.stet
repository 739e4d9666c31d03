// Rules that compare separate calls. Each function makes the real calls, and nothing calls it.

import ./stagger { Job, Placement, Schedule, ends_with_best, is_cycle_of, is_queue_of }

// However a batch is listed, either it's always refused or its jobs get the same places.
pub fn listing_order_is_ignored(schedule: Schedule, batch: [Job], shuffled: [Job]) -> Bool {
  claim if is_permutation(batch, shuffled) { result }

  var one = copy schedule, other = copy schedule
  _ = one.add_all(batch) catch _ {}
  _ = other.add_all(shuffled) catch _ {}
  prove if is_permutation(batch, shuffled) { one.placements == other.placements } by {
    stagger.order_does_not_decide(schedule, shuffled, batch)
    if schedule.accepts_all(batch) {
      spec earlier = schedule.placements.size
      spec queue = one.placements[earlier..].map(placed => placed.job)
      spec other_queue = other.placements[earlier..].map(placed => placed.job)
      queues_agree(batch, shuffled, queue, other_queue)
      jobs_decide_offsets(one, other, one.placements.size)
    }
  }

  one.placements == other.placements
}

proof fn queues_agree(batch: [Job], shuffled: [Job], queue: [Job], other: [Job]) {
  require is_permutation(batch, shuffled), shuffled.all_distinct(job => job.name)
  require is_queue_of(batch, queue), is_queue_of(shuffled, other)
  claim queue == other

  permutation_distinct(other, shuffled, job => job.name)
  permutation_sorted(queue, other, (a, b) => a.has_priority_over(b))
}

proof fn jobs_decide_offsets(one: Schedule, other: Schedule, count: Int) {
  require 0 <= count <= one.placements.size, one.placements.size == other.placements.size
  require every at, placed in one.placements { placed.job == other.placements[at].job }
  claim one.placements[..count] == other.placements[..count]
  decreases count

  if count > 0 {
    jobs_decide_offsets(one, other, count - 1)
    one_offset_is_best(one.placements[..count], other.placements[..count])
  }
}

proof fn one_offset_is_best(one: [Placement], other: [Placement]) {
  require one.size == other.size >= 1, ends_with_best(one), ends_with_best(other)
  require one[..one.size - 1] == other[..other.size - 1]
  require one[one.size - 1].job == other[other.size - 1].job
  claim one[one.size - 1].offset == other[other.size - 1].offset

  prove every cycle: Int {
    every other_cycle: Int {
      if is_cycle_of(one, cycle) and is_cycle_of(other, other_cycle) { cycle == other_cycle }
    }
  } by {
    prove cycle % cycle == 0 and other_cycle % other_cycle == 0
    prove cycle % other_cycle == 0 and other_cycle % cycle == 0
  }
}
