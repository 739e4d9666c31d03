// Why the offset whose window has the lowest high also gives the lowest peak.

part of profile

spec fn occurs_in_phase(loads: [Int], period: Int, phase: Int, load: Int) -> Bool {
  period >= 1
    and any tick in 0..loads.size { phase_of(tick, period) == phase and loads[tick] == load }
}

spec fn are_highs_by_phase(loads: [Int], period: Int, highs: [Int]) -> Bool {
  highs.size == period >= 1
    and (every tick in 0..loads.size { loads[tick] <= highs[phase_of(tick, period)] })
    and every phase in 0..period { occurs_in_phase(loads, period, phase, highs[phase]) }
}

spec fn Profile.bursts_stay_under(self, job: Job, offset: Int, high: Int) -> Bool {
  every tick: Int {
    if job.is_bursting(offset, tick) { @load_at(tick) <= high }
  }
}

spec fn Profile.bursts_reach(self, job: Job, offset: Int, high: Int) -> Bool {
  any tick in 0..@loads.size { job.is_bursting(offset, tick) and @loads[tick] == high }
}

proof fn burst_is_window(job: Job, offset: Int, tick: Int) {
  require 0 <= offset < job.period
  claim job.is_bursting(offset, tick)
    == windows.covers(offset, job.duration % job.period, job.period, phase_of(tick, job.period))
}

// A window over the phases' highs holds the highest load that the job's bursts meet.
proof fn window_has_burst_high(profile: Profile, job: Job, highs: [Int], offset: Int, high: Int) {
  require profile.loads.size % job.period == 0, 0 <= offset < job.period
  require are_highs_by_phase(profile.loads, job.period, highs)
  require windows.is_high(highs, offset, job.duration % job.period, high)
  claim profile.bursts_stay_under(job, offset, high) and profile.bursts_reach(job, offset, high)

  prove every tick: Int {
    if job.is_bursting(offset, tick) { profile.load_at(tick) <= high }
  } by {
    modular.whole_cycles_keep_phase(tick, 0, profile.loads.size, job.period)
  }

  prove every tick in 0..profile.loads.size {
    job.is_bursting(offset, tick)
      == windows.covers(offset, job.duration % job.period, job.period, phase_of(tick, job.period))
  } by {
    burst_is_window(job, offset, tick)
  }
}

proof fn lower_burst_is_no_worse(profile: Profile, job: Job, offset: Int, other: Int, high: Int) {
  require job.duration % job.period == 0
    or (profile.bursts_stay_under(job, offset, high) and profile.bursts_reach(job, other, high))
  claim profile.is_no_worse(job, offset, other)

  spec steady = job.load * (job.duration / job.period)
  prove every limit: Int {
    if profile.has_room(job, other, limit) { profile.has_room(job, offset, limit) }
  } by {
    prove every tick in 0..profile.loads.size {
      if job.is_bursting(other, tick) { profile.loads[tick] + steady + job.load <= limit }
    } by {
      load_is_steady_plus_burst(job, other, tick)
    }
  }
}
