// The order in which a batch is listed changes nothing.

part of proved

// However a batch is listed, either it's always refused or its jobs get the same offsets.
pub fn listing_order_is_ignored(schedule: Schedule, batch: [Job], shuffled: [Job]) -> Bool {
  claim if is_permutation(batch, shuffled) { result }

  var one = copy schedule, other = copy schedule
  _ = one.add_all(batch) catch _ {}
  _ = other.add_all(shuffled) catch _ {}
  prove if is_permutation(batch, shuffled) { one.placements == other.placements } by {
    stagger.order_does_not_decide(schedule, shuffled, batch)
    if schedule.accepts_all(batch) {
      spec earlier = schedule.placements.size
      spec queue = one.placements[earlier..].map(placed => placed.job)
      spec other_queue = other.placements[earlier..].map(placed => placed.job)
      queues_agree(batch, shuffled, queue, other_queue)
      alike_jobs_get_same_offsets(one.placements, other.placements, earlier, one.placements.size)
    }
  }

  one.placements == other.placements
}

// Jobs with different names never tie, so there's just one order of placing.
proof fn queues_agree(batch: [Job], shuffled: [Job], queue: [Job], other: [Job]) {
  require is_permutation(batch, shuffled), shuffled.all_distinct(job => job.name)
  require is_queue_of(batch, queue), is_queue_of(shuffled, other)
  claim queue == other
}
