// The definitions that the claims use for the load and the cycle of some placed jobs.

part of stagger

pub spec fn combined_load(placements: [Placement], tick: Int) -> Int {
  placements.sum(placed => placed.job.exact_load(placed.offset, tick))
}

// The load if all of these jobs were at their highest at once.
spec fn total_height_of(placements: [Placement]) -> Int {
  claim result >= 0

  placements.sum(placed => placed.job.exact_height())
}

// The same, for jobs that aren't placed yet.
spec fn batch_height_of(batch: [Job]) -> Int { batch.sum(job => job.exact_height()) }

pub spec fn loads_of(placements: [Placement], cycle: Int) -> [Int] {
  range_list(0, cycle).map(tick => combined_load(placements, tick))
}

pub spec fn names_with_load(placements: [Placement], tick: Int) -> [Text] {
  loaded = placements.filter(placed => placed.job.exact_load(placed.offset, tick) > 0)
  loaded.map(placed => placed.job.name)
}

// Whether all of these jobs repeat after this many ticks.
pub spec fn repeat_after(placements: [Placement], ticks: Int) -> Bool {
  every placed in placements { ticks % placed.job.period == 0 }
}

// Whether this is the least common multiple of the jobs' periods.
pub spec fn is_cycle_of(placements: [Placement], cycle: Int) -> Bool {
  cycle >= 1 and every ticks: Int { repeat_after(placements, ticks) == (ticks % cycle == 0) }
}
