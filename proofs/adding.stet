// Why the offset that meets the lowest load also gives the lowest peak.

part of stagger

proof fn best_gives_lowest_peak(placements: [Placement], cycle: Int, job: Job, offset: Int) {
  require 1 <= cycle <= Int.max_value(), repeat_after(placements, cycle), cycle % job.period == 0
  require ranking.is_best(loads_of(placements, cycle), job, offset)
  claim gives_lowest_peak(placements, job, offset)

  prove every other: Int {
    every limit: Int {
      if job.permits(other) and fits(placements, job, other, limit) {
        fits(placements, job, offset, limit)
      }
    }
  } by {
    high_is_reached(placements, cycle, job, other, limit)
    prove every tick: Int {
      combined_load(placements, tick) + job.exact_load(offset, tick) <= limit
    } by {
      tick_is_within_high(placements, cycle, job, offset, other, tick)
    }
  }
}

// At some tick, all of the job's height comes on top of the highest load that it meets.
proof fn high_is_reached(placements: [Placement], cycle: Int, job: Job, offset: Int, limit: Int) {
  require 1 <= cycle <= Int.max_value(), job.permits(offset), fits(placements, job, offset, limit)
  claim ranking.highest_met(loads_of(placements, cycle), job, offset) + job.exact_height() <= limit

  jobs.height_is_highest_load(job, offset, offset)
  load_is_within_heights(placements, offset)
}

// Outside its bursts, the job makes no more load than it would at any other offset.
proof fn tick_is_within_high(
  placements: [Placement],
  cycle: Int,
  job: Job,
  offset: Int,
  other: Int,
  tick: Int,
) {
  require cycle >= 1, repeat_after(placements, cycle), cycle % job.period == 0
  claim job.exact_load(offset, tick) <= job.exact_load(other, tick)
    or combined_load(placements, tick) + job.exact_load(offset, tick)
      <= ranking.highest_met(loads_of(placements, cycle), job, offset) + job.exact_height()

  spec phase = modular.phase_of(tick, cycle)
  load_repeats(placements, cycle, tick)
  modular.whole_cycles_keep_phase(tick, offset, cycle, job.period)
  search.meets_in_burst(job, offset, phase)
  jobs.load_is_steady_plus_burst(job, offset, tick)
  jobs.height_is_highest_load(job, offset, tick)
  prove loads_of(placements, cycle)[phase] == combined_load(placements, tick)
}

proof fn best_extends(earlier: Int, placements: [Placement], cycle: Int, job: Job, offset: Int) {
  require are_best_after(earlier, placements)
  require cycle <= Int.max_value(), is_cycle_of(placements, cycle), cycle % job.period == 0
  require 0 <= offset < job.period, ranking.is_best(loads_of(placements, cycle), job, offset)

  spec grown = placements + [Placement { job, offset }]
  claim are_best_after(earlier, grown)

  best_gives_lowest_peak(placements, cycle, job, offset)
  prove is_cycle_of(grown, cycle)
}
