// General facts about the load of some placed jobs, and about a schedule's profile of it.

part of stagger

proof fn load_is_within_heights(placements: [Placement], tick: Int) {
  claim 0 <= combined_load(placements, tick) <= total_height_of(placements)
  decreases placements.size

  if placements.last() is some(last) {
    load_is_within_heights(placements[..placements.size - 1], tick)
    jobs.height_is_highest_load(last.job, last.offset, tick)
  }
}

proof fn load_repeats(placements: [Placement], cycle: Int, tick: Int) {
  require cycle >= 1, repeat_after(placements, cycle)
  claim combined_load(placements, modular.phase_of(tick, cycle)) == combined_load(placements, tick)
  decreases placements.size

  if placements.last() is some(last) {
    load_repeats(placements[..placements.size - 1], cycle, tick)
    modular.whole_cycles_keep_phase(tick, last.offset, cycle, last.job.period)
    jobs.load_is_steady_plus_burst(last.job, last.offset, tick)
    jobs.load_is_steady_plus_burst(last.job, last.offset, modular.phase_of(tick, cycle))
  }
}

proof fn profile_has_loads(schedule: Schedule) {
  claim schedule.profile.loads == loads_of(schedule.placements, schedule.cycle())
}

proof fn profile_includes_job(schedule: Schedule, at: Int) {
  require 0 <= at < schedule.placements.size

  spec placed = schedule.placements[at]
  claim schedule.profile.includes(placed.job, placed.offset)
  claim schedule.profile.cycle() % placed.job.period == 0

  prove repeat_after(schedule.placements, schedule.profile.cycle())
  prove every tick: Int {
    0
      <= schedule.profile.load_at(tick) - placed.job.exact_load(placed.offset, tick)
      <= schedule.profile.total_height - placed.job.exact_height()
  } by {
    load_is_within_heights(schedule.placements.without(at), tick)
  }
}

proof fn placements_decide_profile(one: Schedule, other: Schedule) {
  claim if one.placements == other.placements { identical(one.profile, other.profile) }

  if one.placements == other.placements {
    prove repeat_after(one.placements, one.cycle())
      and repeat_after(other.placements, other.cycle())

    // The periods are the same, so each cycle divides the other.
    prove one.cycle() % other.cycle() == 0 and other.cycle() % one.cycle() == 0
  }
}

proof fn has_loads_with(placements: [Placement], placed: Placement, cycle: Int, loads: [Int]) {
  require loads.size == cycle
  require every tick, load in loads {
    load == loads_of(placements, cycle)[tick] + placed.job.exact_load(placed.offset, tick)
  }

  claim loads == loads_of(placements + [placed], cycle)
}

proof fn has_loads_without(schedule: Schedule, at: Int, loads: [Int]) {
  require 0 <= at < schedule.placements.size, loads.size == schedule.cycle()
  require every tick, load in loads {
    load
      == schedule.profile.loads[tick]
        - schedule.placements[at].job.exact_load(schedule.placements[at].offset, tick)
  }

  claim loads == loads_of(schedule.placements.without(at), schedule.cycle())
}
