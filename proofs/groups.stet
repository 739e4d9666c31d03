// Why jobs that are placed on a fold leave the schedule that adding them one at a time would.

part of stagger

proof fn group_has_cycle(schedule: Schedule, group: [Job], cycle: Int) {
  require cycle >= 1, schedule.cycle() % cycle == 0, every job in group { cycle % job.period == 0 }
  claim schedule.has_cycle_for(group)
}

proof fn group_keeps_cycle(schedule: Schedule, grown: [Placement], added: [Job], cycle: Int) {
  require has_placed(schedule.placements, grown, added)
  require cycle >= 1, schedule.cycle() % cycle == 0, every job in added { cycle % job.period == 0 }
  claim is_cycle_of(grown, schedule.cycle())
}

proof fn heights_add_up(schedule: Schedule, grown: [Placement], added: [Job]) {
  require has_placed(schedule.placements, grown, added)

  spec placed_since = grown[schedule.placements.size..]
  claim grown == schedule.placements + placed_since
    and placed_since.map(placed => placed.job) == added
  claim total_height_of(placed_since) == batch_height_of(added)
  claim total_height_of(grown) == schedule.profile.total_height + batch_height_of(added)
}

proof fn next_of_group_fits(
  schedule: Schedule,
  grown: [Placement],
  group: [Job],
  at: Int,
  cycle: Int,
  offset: Int,
) {
  require schedule.accepts_all(group), 0 <= at < group.size
  require has_placed(schedule.placements, grown, group[..at])
  require cycle >= 1, schedule.cycle() % cycle == 0, every job in group { cycle % job.period == 0 }

  spec job = group[at]
  claim every placed in grown { placed.job.name != job.name }
  claim is_cycle_of(grown, schedule.cycle()) and schedule.cycle() % job.period == 0
  claim every tick: Int {
    combined_load(grown, tick) + job.exact_load(offset, tick) <= Int.max_value()
  } by {
    load_is_within_heights(grown, tick)
    jobs.height_is_highest_load(job, offset, tick)
  }

  heights_add_up(schedule, grown, group[..at])
  fewer_jobs_are_accepted(schedule, group, at + 1)
}

proof fn group_fits(schedule: Schedule, grown: [Placement], group: [Job], cycle: Int) {
  require schedule.accepts_all(group), has_placed(schedule.placements, grown, group)
  require cycle >= 1, schedule.cycle() % cycle == 0, every job in group { cycle % job.period == 0 }

  spec added = grown[schedule.placements.size..]
  claim is_cycle_of(grown, schedule.cycle()) and repeat_after(added, cycle)
  claim grown.all_distinct(placed => placed.job.name)
  claim total_height_of(grown) == schedule.profile.total_height + total_height_of(added)
  claim total_height_of(grown) <= Int.max_value()
  claim every tick: Int {
    combined_load(grown, tick)
      == combined_load(schedule.placements, tick) + combined_load(added, tick)
  }

  group_keeps_cycle(schedule, grown, group, cycle)
}
