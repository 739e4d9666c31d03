// Why the windows over the phases measure the load that a job meets.

part of search

internal spec fn occurs_in_phase(loads: [Int], period: Int, phase: Int, load: Int) -> Bool {
  period >= 1
    and any tick in 0..loads.size { phase_of(tick, period) == phase and loads[tick] == load }
}

internal spec fn are_highs_by_phase(loads: [Int], period: Int, highs: [Int]) -> Bool {
  highs.size == period >= 1
    and (every tick in 0..loads.size { loads[tick] <= highs[phase_of(tick, period)] })
    and every phase in 0..period { occurs_in_phase(loads, period, phase, highs[phase]) }
}

internal spec fn are_totals_by_phase(loads: [Int], period: Int, totals: [i128]) -> Bool {
  totals.size == period >= 1
    and every phase, total in totals { total == phase_total(loads, period, phase, loads.size) }
}

internal proof fn burst_is_window(job: Job, offset: Int, tick: Int) {
  require 0 <= offset < job.period
  claim job.is_bursting(offset, tick)
    == windows.covers(offset, job.duration % job.period, job.period, phase_of(tick, job.period))
}

internal proof fn meets_in_burst(job: Job, offset: Int, tick: Int) {
  claim ranking.meets(job, offset, tick)
    == (job.duration % job.period == 0 or job.is_bursting(offset, tick))
}

// A window over the phases' highs holds the highest load that the job's bursts meet.
proof fn window_has_highest_met(loads: [Int], job: Job, highs: [Int], offset: Int, high: Int) {
  require 0 <= offset < job.period, job.duration % job.period != 0
  require are_highs_by_phase(loads, job.period, highs), every load in loads { load >= 0 }
  require windows.is_high(highs, offset, job.duration % job.period, high)
  claim high == ranking.highest_met(loads, job, offset)

  prove every tick in 0..loads.size {
    ranking.meets(job, offset, tick)
      == windows.covers(offset, job.duration % job.period, job.period, phase_of(tick, job.period))
  } by {
    meets_in_burst(job, offset, tick)
  }
}

// The total load at those of the first `count` ticks that have this phase.
internal spec fn phase_total(loads: [Int], period: Int, phase: Int, count: Int) -> Int {
  require period >= 1, 0 <= count <= loads.size

  range_list(0, count).sum(tick => if phase_of(tick, period) == phase { loads[tick] } else { 0 })
}

// Adding up phase by phase gives the same total as adding up tick by tick.
proof fn window_has_total_met(loads: [Int], job: Job, totals: [i128], offset: Int) {
  require 0 <= offset < job.period, job.duration % job.period != 0
  require are_totals_by_phase(loads, job.period, totals)
  claim windows.total_of(totals, offset, job.duration % job.period)
    == ranking.total_met(loads, job, offset)

  spec width = job.duration % job.period
  spec phases = range_list(0, job.period)
  prove every tick in 0..loads.size {
    (if ranking.meets(job, offset, tick) { loads[tick] } else { 0 })
      == phases.sum(phase => part_met(loads, job, offset, phase, tick))
  } by {
    meets_in_burst(job, offset, tick)
    burst_is_window(job, offset, tick)
    sum_differs_at(
      phases,
      phase_of(tick, job.period),
      phase => part_met(loads, job, offset, phase, tick),
      _ => 0,
    )
  }

  sum_by_rows_or_columns(
    phases,
    range_list(0, loads.size),
    (phase, tick) => part_met(loads, job, offset, phase, tick),
    phase => if windows.covers(offset, width, totals.size, phase) {
      totals.get(phase) else 0
    } else {
      0
    },
    tick => if ranking.meets(job, offset, tick) { loads.get(tick) else 0 } else { 0 },
  )
}

// What a tick adds to the job's window by way of this phase.
spec fn part_met(loads: [Int], job: Job, offset: Int, phase: Int, tick: Int) -> Int {
  is_covered = windows.covers(offset, job.duration % job.period, job.period, phase)
  if is_covered and phase_of(tick, job.period) == phase { loads.get(tick) else 0 } else { 0 }
}

// A job with no burst meets every tick, whatever its offset.
proof fn steady_job_ties(loads: [Int], job: Job, offset: Int) {
  require job.duration % job.period == 0
  claim every other in offset..job.period { ranking.ranks_no_lower(loads, job, offset, other) }

  prove every other in offset..job.period { ranking.ranks_no_lower(loads, job, offset, other) } by {
    prove every tick in 0..loads.size {
      ranking.meets(job, offset, tick) and ranking.meets(job, other, tick)
    } by {
      meets_in_burst(job, offset, tick)
    }
  }
}

internal proof fn earliest_is_best(loads: [Int], job: Job) {
  require not job.needs_search()
  claim ranking.is_best(loads, job, job.earliest_offset())

  if job.duration % job.period == 0 { steady_job_ties(loads, job, job.earliest_offset()) }
}
