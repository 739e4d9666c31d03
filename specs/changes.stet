// The definitions that the claims use for moves, removals and updates.

part of stagger

pub spec fn Schedule.has_job(self, name: Str) -> Bool {
  any placed in @placements { placed.job.name == name }
}

// The same jobs in the same order, and only the one with this name has another offset.
pub spec fn with_move(placements: [Placement], name: Str, offset: Int) -> [Placement] {
  placements.map(placed => if placed.job.name == name {
    Placement { ..placed, offset }
  } else {
    placed
  })
}

// The same offsets in the same order, and only the job with this one's name is replaced.
pub spec fn with_update(placements: [Placement], job: Job) -> [Placement] {
  placements.map(placed => if placed.job.name == job.name {
    Placement { ..placed, job }
  } else {
    placed
  })
}

// The job has to permit its present offset, and the jobs as they would be have to be within both
// limits.
pub spec fn Schedule.accepts_update(self, job: Job) -> Bool {
  (any placed in @placements { placed.job.name == job.name and job.permits(placed.offset) })
    and @has_cycle_for_update(job)
    and @has_room_for_update(job)
}

pub spec fn Schedule.has_cycle_for_update(self, job: Job) -> Bool {
  any ticks in 1..=@max_cycle { repeat_after(with_update(@placements, job), ticks) }
}

pub spec fn Schedule.has_room_for_update(self, job: Job) -> Bool {
  total_height_of(with_update(@placements, job)) <= Int.max_value()
}

pub spec fn Schedule.explains_update(self, refusal: UpdateRefusal, job: Job) -> Bool {
  refusal.name == job.name and match refusal.reason {
    :unknown_name => not @has_job(job.name)
    :offset_not_permitted(offset) => not job.permits(offset)
      and any placed in @placements { placed.job.name == job.name and placed.offset == offset }
    :cycle_too_long(limit) => limit == @max_cycle and not @has_cycle_for_update(job)
    :total_load_too_large => not @has_room_for_update(job)
  }
}
