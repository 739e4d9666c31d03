// Steps through the ticks in order, without dividing by a period at each one.

import ./job { Job, Load, load_is_steady_plus_burst }
import ./modular { phase_of }

internal fn next_phase(phase: Int, period: Int) -> Int {
  require phase < period

  if phase + 1 == period { 0 } else { phase + 1 }
}

// Unlike an Int, this has no limit, so a walk needn't have one.
spec data Count { value: Int }

// Gives a job's load at tick 0, then at tick 1, and so on.
internal type LoadWalk {
  period: Int,
  burst_length: Int,
  between_bursts: Load,
  during_bursts: Load,
  // How long before the next tick the job's latest run started.
  since_start: Int,
  // What's being walked through, and which tick is next, for the claims.
  job: ProofOnly<Job>,
  offset: ProofOnly<Int>,
  tick: ProofOnly<Count>,
} where 0 <= since_start < period
  claim @period == @job.period and @burst_length == @job.duration % @job.period
  claim @between_bursts == @job.load * (@job.duration / @job.period)
  claim @during_bursts == @job.exact_height()
  claim @since_start == phase_of(@tick.value - @offset, @period)

internal fn LoadWalk.new(job: Job, offset: Int) -> LoadWalk {
  require 0 <= offset < job.period
  claim result.is_at(job, offset, 0)

  LoadWalk {
    period: job.period,
    burst_length: job.burst_length(),
    between_bursts: job.steady_load(),
    during_bursts: job.height(),
    since_start: (-offset).floor_mod(job.period),
    job: proof_only(job),
    offset: proof_only(offset),
    tick: proof_only(Count { value: 0 }),
  }
}

internal fn LoadWalk.next(edit self) -> Load {
  claim result == @job.exact_load(@offset, old @tick.value)
  claim @is_at(old @job, old @offset, old @tick.value + 1)

  proof load_is_steady_plus_burst(@job, @offset, @tick.value)
  load = if @since_start < @burst_length { @during_bursts } else { @between_bursts }
  @since_start = next_phase(@since_start, @period)
  @tick = proof_only(Count { value: @tick.value + 1 })
  load
}

// Whether this is the walk of the job at this offset, and this tick is its next.
internal spec fn LoadWalk.is_at(self, job: Job, offset: Int, tick: Int) -> Bool {
  @job == job and @offset == offset and @tick.value == tick
}
