// The definitions that the claims use for when jobs can be added, in what order, and at which
// offsets.

part of stagger

pub spec fn Schedule.accepts(self, job: Job) -> Bool { @accepts_all([job]) }

// Jobs need names of their own, a common cycle within the limit, and loads that can be added up.
pub spec fn Schedule.accepts_all(self, batch: [Job]) -> Bool {
  @has_names_for(batch) and @has_cycle_for(batch) and @has_room_for(batch)
}

pub spec fn Schedule.has_names_for(self, batch: [Job]) -> Bool {
  batch.all_distinct(job => job.name) and every job in batch {
    every placed in @placements { placed.job.name != job.name }
  }
}

pub spec fn Schedule.has_cycle_for(self, batch: [Job]) -> Bool {
  any ticks in 1..=@max_cycle {
    repeat_after(@placements, ticks) and every job in batch { ticks % job.period == 0 }
  }
}

pub spec fn Schedule.has_room_for(self, batch: [Job]) -> Bool {
  total_height_of(@placements) + batch_height_of(batch) <= Int.max_value()
}

// Whether the refusal names this job, and gives a true reason why it can't join the jobs `ahead` of
// it, which would all have gone in.
pub spec fn Schedule.explains(self, refusal: Refusal, ahead: [Job], job: Job) -> Bool {
  refusal.name == job.name and @accepts_all(ahead) and match refusal.reason {
    :duplicate_name => not @has_names_for(ahead + [job])
    :cycle_too_long(limit) => limit == @max_cycle and not @has_cycle_for(ahead + [job])
    :total_load_too_large => not @has_room_for(ahead + [job])
  }
}

pub spec fn Schedule.explains_batch(self, refusal: Refusal, batch: [Job]) -> Bool {
  any queue: List<Job> {
    is_queue_of(batch, queue) and any at, job in queue { @explains(refusal, queue[..at], job) }
  }
}

pub spec fn is_queue_of(batch: [Job], queue: [Job]) -> Bool {
  is_permutation(queue, batch) and queue.sorted((a, b) => a.has_priority_over(b))
}

// Whether no permitted offset would give a lower peak with the earlier jobs. That is, the job's own
// offset keeps the load within any limit that another would.
pub spec fn gives_lowest_peak(earlier: [Placement], job: Job, offset: Int) -> Bool {
  every other: Int {
    every limit: Int {
      if job.permits(other) and fits(earlier, job, other, limit) {
        fits(earlier, job, offset, limit)
      }
    }
  }
}

pub spec fn fits(earlier: [Placement], job: Job, offset: Int, limit: Int) -> Bool {
  every tick: Int {
    combined_load(earlier, tick) + job.exact_load(offset, tick) <= limit
  }
}

// Whether the last job has the offset that ranks best against the others, over their common cycle.
pub spec fn ends_with_best(placements: [Placement]) -> Bool {
  last = placements.last() else return false
  any cycle: Int {
    is_cycle_of(placements, cycle)
      and ranking.is_best(loads_of(placements[..placements.size - 1], cycle), last.job, last.offset)
  }
}

// Whether each job after the first `earlier` gave the lowest peak with the jobs before it, and also
// met the lowest load, then the least in total, and then was the earliest.
pub spec fn are_best_after(earlier: Int, placements: [Placement]) -> Bool {
  every at, placed in placements {
    if at >= earlier {
      gives_lowest_peak(placements[..at], placed.job, placed.offset)
        and ends_with_best(placements[..at + 1])
    }
  }
}
