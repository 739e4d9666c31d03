// Why placing a batch one job at a time does what `add_all` claims of the whole.

part of stagger

proof fn indexes_permute_batch(batch: [Job], order: [Int]) {
  require order.all_distinct(index => index), every index in order { 0 <= index < batch.size }
  require every index in 0..batch.size { order.has(index) }
  claim is_permutation(order.map(index => batch[index]), batch)

  if batch.size > 0 {
    spec indexes = range_list(0, batch.size)
    prove every index in order + indexes { order.count_of(index) == indexes.count_of(index) } by {
      distinct_items_count_once(order, index)
      distinct_items_count_once(indexes, index)
    }

    prove is_permutation(order, indexes)
  }
}

proof fn distinct_items_count_once(items: [Int], item: Int) {
  require items.all_distinct(one => one)
  claim items.count_of(item) == if items.has(item) { 1 } else { 0 }
  decreases items.size

  if items.size > 0 { distinct_items_count_once(items[..items.size - 1], item) }
}

// Whether `grown` is the schedule with these jobs added.
spec fn has_added(schedule: Schedule, grown: Schedule, added: [Job]) -> Bool {
  grown.max_cycle == schedule.max_cycle and has_placed(schedule.placements, grown.placements, added)
}

spec fn has_placed(earlier: [Placement], grown: [Placement], added: [Job]) -> Bool {
  earlier.is_prefix_of(grown)
    and grown.size == earlier.size + added.size
    and every at, job in added { grown[earlier.size + at].job == job }
}

proof fn grown_stands_for_queue(schedule: Schedule, grown: Schedule, ahead: [Job], next: [Job]) {
  require has_added(schedule, grown, ahead), schedule.has_names_for(ahead)
  claim grown.has_names_for(next) == schedule.has_names_for(ahead + next)
  claim grown.has_cycle_for(next) == schedule.has_cycle_for(ahead + next)
  claim grown.has_room_for(next) == schedule.has_room_for(ahead + next)

  spec added = grown.placements[schedule.placements.size..]
  prove grown.placements == schedule.placements + added
  prove added.map(placed => placed.job) == ahead
}

internal proof fn order_does_not_decide(schedule: Schedule, batch: [Job], queue: [Job]) {
  require is_permutation(queue, batch)
  claim schedule.accepts_all(queue) == schedule.accepts_all(batch)

  permutation_distinct(queue, batch, job => job.name)
}

proof fn fewer_jobs_are_accepted(schedule: Schedule, queue: [Job], count: Int) {
  require 0 <= count <= queue.size
  claim if schedule.accepts_all(queue) { schedule.accepts_all(queue[..count]) }

  prove every job in queue { job.exact_height() >= 0 }
}

// Stet's own limit on the size of a List. A lemma's lists have none, so one that has to stand for
// the List in `explains_batch` needs to be shown to fit.
const longest_list = 1 << 48

proof fn refusal_holds_for_batch(
  schedule: Schedule,
  batch: [Job],
  queue: List<Job>,
  at: Int,
  refusal: Refusal,
) {
  require is_queue_of(batch, queue), 0 <= at < queue.size <= longest_list
  require schedule.explains(refusal, queue[..at], queue[at])
  claim schedule.explains_batch(refusal, batch) and not schedule.accepts_all(batch)

  fewer_jobs_are_accepted(schedule, queue, at + 1)
  order_does_not_decide(schedule, batch, queue)
}

proof fn next_jobs_are_accepted(
  schedule: Schedule,
  grown: Schedule,
  batch: [Job],
  queue: [Job],
  at: Int,
  count: Int,
) {
  require is_permutation(queue, batch), schedule.accepts_all(batch)
  require 0 <= at <= at + count <= queue.size, has_added(schedule, grown, queue[..at])
  claim grown.accepts_all(queue[at..at + count])

  order_does_not_decide(schedule, batch, queue)
  fewer_jobs_are_accepted(schedule, queue, at + count)
  grown_stands_for_queue(schedule, grown, queue[..at], queue[at..at + count])
}

// Whether these are the names of the jobs `ahead`, and the cycle and the total height that the
// schedule would have with them.
spec fn sums_up(
  schedule: Schedule,
  ahead: [Job],
  names: Set<Text>,
  cycle: Int,
  total_height: Int,
) -> Bool {
  (every job in ahead { names.has(job.name) })
    and (every name in names {
      any job in ahead { job.name == name }
    })
    and total_height == schedule.profile.total_height + batch_height_of(ahead)
    and cycle >= 1
    and every ticks: Int {
      (ticks % cycle == 0)
        == (repeat_after(schedule.placements, ticks)
          and every job in ahead { ticks % job.period == 0 })
    }
}

proof fn summary_decides(
  schedule: Schedule,
  ahead: [Job],
  names: Set<Text>,
  cycle: Int,
  total_height: Int,
  job: Job,
) {
  require sums_up(schedule, ahead, names, cycle, total_height), schedule.has_names_for(ahead)
  claim schedule.has_names_for(ahead + [job])
    == not (schedule.positions.has(job.name) or names.has(job.name))
  claim schedule.has_cycle_for(ahead + [job])
    == any ticks in 1..=schedule.max_cycle { ticks % cycle == 0 and ticks % job.period == 0 }
  claim schedule.has_room_for(ahead + [job])
    == (total_height + job.exact_height() <= Int.max_value())
}
