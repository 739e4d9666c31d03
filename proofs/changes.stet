// Why taking a job's load out of the profile leaves the profile of the other jobs, and what an
// update then adds to those.

part of stagger

proof fn load_is_within_heights(placements: [Placement], tick: Int) {
  claim 0 <= combined_load(placements, tick) <= total_height_of(placements)
  decreases placements.size

  if placements.last() is some(last) {
    load_is_within_heights(placements[..placements.size - 1], tick)
    jobs.height_is_highest_load(last.job, last.offset, tick)
  }
}

proof fn profile_includes_job(schedule: Schedule, at: Int) {
  require 0 <= at < schedule.placements.size

  spec placed = schedule.placements[at]
  claim schedule.profile.includes(placed.job, placed.offset)
  claim schedule.profile.cycle() % placed.job.period == 0

  prove repeat_after(schedule.placements, schedule.profile.cycle())
  prove every tick: Int {
    0
      <= schedule.profile.load_at(tick) - placed.job.exact_load(placed.offset, tick)
      <= schedule.profile.total_height - placed.job.exact_height()
  } by {
    load_is_within_heights(schedule.placements.without(at), tick)
  }
}

proof fn load_repeats(placements: [Placement], cycle: Int, tick: Int) {
  require cycle >= 1, repeat_after(placements, cycle)
  claim combined_load(placements, modular.phase_of(tick, cycle)) == combined_load(placements, tick)
  decreases placements.size

  if placements.last() is some(last) {
    load_repeats(placements[..placements.size - 1], cycle, tick)
    modular.whole_cycles_keep_phase(tick, last.offset, cycle, last.job.period)
    jobs.load_is_steady_plus_burst(last.job, last.offset, tick)
    jobs.load_is_steady_plus_burst(last.job, last.offset, modular.phase_of(tick, cycle))
  }
}

proof fn update_changes_one_job(schedule: Schedule, at: Int, job: Job) {
  require 0 <= at < schedule.placements.size, schedule.placements[at].job.name == job.name

  spec placements = schedule.placements
  spec offset = placements[at].offset
  spec updated = with_update(placements, job)
  claim updated == placements.with_item_at(at, Placement { job, offset })
  claim total_height_of(updated)
    == schedule.profile.total_height - placements[at].job.exact_height() + job.exact_height()

  claim every ticks: Int {
    repeat_after(updated, ticks)
      == (repeat_after(placements.without(at), ticks) and ticks % job.period == 0)
  }
}

proof fn placements_decide_profile(one: Schedule, other: Schedule) {
  claim if one.placements == other.placements { identical(one.profile, other.profile) }

  if one.placements == other.placements {
    prove repeat_after(one.placements, one.cycle())
      and repeat_after(other.placements, other.cycle())

    // The periods are the same, so each cycle divides the other.
    prove one.cycle() % other.cycle() == 0 and other.cycle() % one.cycle() == 0
    prove one.cycle() == other.cycle()
  }
}
