// A schedule can be made again from its saved offsets.

part of proved

// After a restart, the jobs go back in at their saved offsets, and make the same load as before.
pub fn restore(saved: Schedule) -> Schedule fails InvalidJob | Refusal {
  claim succeeds
  claim if succeeds {
    every placed in saved.placements { result.offset_of(placed.job.name) == placed.offset }
  }

  claim if succeeds {
    every tick: Int { result.load_at(tick) == saved.load_at(tick) }
  }

  var batch = List<Job>()
  for done, placed in saved.placements {
    invariant are_fixed_copies(batch, saved.placements[..done])

    job = placed.job
    batch.push(Job(job.name, job.period, job.duration, job.load, :fixed(placed.offset)))
  }

  var restored = Schedule.new(saved.max_cycle)
  proof fixed_jobs_are_accepted(saved, batch, restored)
  offsets = restored.add_all(batch)
  prove every at, placed in saved.placements {
    offsets[at] == placed.offset and restored.offset_of(batch[at].name) == placed.offset
  }

  prove every tick: Int {
    combined_load(restored.placements, tick) == combined_load(saved.placements, tick)
  } by {
    fixed_jobs_keep_load(saved, batch, restored, tick)
  }

  restored
}

// Whether these are the placed jobs, each fixed at its offset.
spec fn are_fixed_copies(batch: [Job], placements: [Placement]) -> Bool {
  batch.size == placements.size and every at, job in batch {
    job.name == placements[at].job.name
      and job.period == placements[at].job.period
      and job.duration == placements[at].job.duration
      and job.load == placements[at].job.load
      and job.offsets == :fixed(placements[at].offset)
  }
}

proof fn fixed_jobs_are_accepted(saved: Schedule, batch: [Job], empty: Schedule) {
  require are_fixed_copies(batch, saved.placements)
  require empty.placements.is_empty(), empty.max_cycle == saved.max_cycle
  claim empty.accepts_all(batch)

  spec cycle = saved.cycle()
  prove repeat_after(saved.placements, cycle)
  prove repeat_after(empty.placements, cycle) and every job in batch { cycle % job.period == 0 }
}

spec fn fixed_load(job: Job, tick: Int) -> Int {
  if job.offsets is :fixed(offset) { job.exact_load(offset, tick) } else { 0 }
}

proof fn fixed_jobs_keep_load(saved: Schedule, batch: [Job], restored: Schedule, tick: Int) {
  require are_fixed_copies(batch, saved.placements)
  require is_permutation(restored.placements.map(placed => placed.job), batch)
  claim combined_load(restored.placements, tick) == combined_load(saved.placements, tick)

  spec queue = restored.placements.map(placed => placed.job)
  permutation_sum(queue, batch, job => fixed_load(job, tick))
  prove queue.map(job => fixed_load(job, tick))
    == restored.placements.map(placed => placed.job.exact_load(placed.offset, tick))
  prove batch.map(job => fixed_load(job, tick))
    == saved.placements.map(placed => placed.job.exact_load(placed.offset, tick))
}
