// A profile that's folded onto a shorter period, which divides its cycle. A job with that period
// treats all the ticks of one phase alike, so it can be placed, moved and scored here, in a time
// that doesn't depend on the cycle.

part proofs/fold

import ./job { Job, Load, load_is_steady_plus_burst }
import ./modular { phase_of }
import ./profile {
  Profile, Score, are_highs_by_phase, are_totals_by_phase, next_phase, occurs_in_phase, phase_total,
}
import ./ranking

// This covers every `max_cycle`, and lets a count of ticks be a u32.
internal const longest_cycle = 1 << 30

// For each phase, its highest load, how many of its ticks have that load, and its total load.
internal type Fold {
  internal readonly highs: List<Load>,
  internal readonly ticks: List<u32>,
  totals: List<i128>,
  // The number of ticks in each phase.
  laps: u32,
  // The load at each tick of the whole cycle, for the claims.
  internal readonly loads: ProofOnly<List<Int>>,
} where 1 <= highs.size <= longest_cycle and ticks.size == highs.size and totals.size == highs.size
  claim @period() <= @loads.size <= longest_cycle and @loads.size == @laps * @period()
  claim every load in @loads { load >= 0 }
  claim are_highs_by_phase(@loads, @period(), @highs.map(high => Int(high)))
  claim are_totals_by_phase(@loads, @period(), @totals)
  claim every phase, ticks in @ticks {
    ticks == ticks_with(@loads, @period(), phase, @highs[phase], @loads.size)
  }

internal fn Fold.new(profile: Profile, period: Int) -> Fold {
  require 1 <= period <= profile.cycle() <= longest_cycle, profile.cycle() % period == 0
  claim result.period() == period and result.loads == profile.loads

  highs = profile.highs_by_phase(period).map(high => Load(high))
  var ticks = List.filled(period, u32(0)), phase = 0
  for tick, load in profile.loads {
    invariant ticks.size == period and phase == phase_of(tick, period)

    // Each phase has counted those of its ticks so far that have its highest load.
    invariant every at in 0..period {
      ticks[at] == ticks_with(profile.loads, period, at, highs[at], tick) <= tick
    }

    ticks[phase] += u32(load == highs[phase])
    phase = next_phase(phase, period)
  }

  totals = profile.totals_by_phase(period)
  laps = u32(profile.cycle() / period)
  Fold { highs, ticks, totals, laps, loads: proof_only(profile.loads) }
}

internal fn Fold.period(self) -> Int { @highs.size }

// Folds it again, onto a factor of its period.
internal fn Fold.narrowed(self, period: Int) -> Fold {
  require 1 <= period <= @period(), @period() % period == 0
  claim result.period() == period and result.loads == @loads

  var highs = List.filled(period, Load(0)), ticks = List.filled(period, u32(0))
  var totals = List.filled(period, i128(0)), phase = 0
  for at, high in @highs {
    if high > highs[phase] {
      highs[phase] = high
      ticks[phase] = 0
    }

    if high == highs[phase] { ticks[phase] += @ticks[at] }
    totals[phase] += @totals[at]
    phase = next_phase(phase, period)
  }

  Fold { highs, ticks, totals, laps: @laps * u32(@period() / period), loads: @loads }
}

internal fn Fold.score(self) -> Score {
  claim (result.peak, result.ticks) == ranking.score_of(@loads)
  claim result.peak >= 0 and 1 <= result.ticks <= @loads.size

  var peak = 0, ticks = 0
  for phase, high in @highs {
    if high > peak {
      peak = high
      ticks = 0
    }

    if high == peak { ticks += @ticks[phase] }
  }

  Score { peak, ticks }
}

internal fn Fold.best_offset(self, job: Job) -> Int {
  require job.period == @period()
  claim ranking.is_best(@loads, job, result)

  if not job.needs_search() { return job.earliest_offset() }
  profile.search(job, @highs.map(high => Int(high)), @totals, @loads)
}

internal fn Fold.add(edit self, job: Job, offset: Int) {
  require @period() % job.period == 0, 0 <= offset < job.period

  @raise(job, offset, job.steady_load(), job.height())
}

internal fn Fold.remove(edit self, job: Job, offset: Int) {
  require @period() % job.period == 0, 0 <= offset < job.period

  @raise(job, offset, -job.steady_load(), -job.height())
}

// Raises the load by one amount during the job's bursts, and by another between them.
fn Fold.raise(edit self, job: Job, offset: Int, between: Int, during: Int) {
  require @period() % job.period == 0, 0 <= offset < job.period

  burst_length = job.burst_length()
  var since_start = (-offset).floor_mod(job.period)
  for phase in 0..@highs.size {
    rise = if since_start < burst_length { during } else { between }
    @highs[phase] += rise
    @totals[phase] += i128(rise) * @laps
    since_start = next_phase(since_start, job.period)
  }
}
