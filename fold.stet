// A profile that's folded onto a shorter period, which divides its cycle. A job with that period
// treats all the ticks of one phase alike, so it can be placed, moved and scored here, in a time
// that doesn't depend on the cycle.

part proofs/fold

import ./job { Job, Load, largest_load, load_is_steady_plus_burst }
import ./modular { phase_of }
import ./profile { Profile, Score }
import ./search { are_highs_by_phase, are_totals_by_phase, occurs_in_phase, phase_total }
import ./specs/ranking
import ./walks { LoadWalk, next_phase }

// This covers every `max_cycle`, and lets a count of ticks be a u32.
internal const longest_cycle = 1 << 30

// A phase has at most that many ticks, and each load fits in an Int. So this bounds a phase's
// total, and it's small enough that the totals of all the phases fit in an i128 together.
const largest_total: i128 = i128(longest_cycle) * largest_load

// For each phase, its highest load, how many of its ticks have that load, and its total load.
internal type Fold {
  internal readonly highs: List<Load>,
  internal readonly ticks: List<u32>,
  totals: List<i128>,
  // The number of ticks in each phase.
  laps: u32,
  // The load at each tick of the whole cycle, for the claims.
  internal readonly loads: ProofOnly<List<Int>>,
} where 1 <= highs.size <= longest_cycle and ticks.size == highs.size and totals.size == highs.size
  claim @period() <= @loads.size <= longest_cycle and @loads.size == @laps * @period()
  claim every load in @loads { load >= 0 }
  claim are_highs_by_phase(@loads, @period(), @highs.map(high => Int(high)))
  claim are_totals_by_phase(@loads, @period(), @totals)
  claim every phase, ticks in @ticks {
    ticks == ticks_with(@loads, @period(), phase, @highs[phase], @loads.size)
  }

internal fn Fold.new(profile: Profile, period: Int) -> Fold {
  require 1 <= period <= profile.cycle() <= longest_cycle, profile.cycle() % period == 0
  claim result.period() == period and result.loads == profile.loads

  highs = profile.highs_by_phase(period).map(high => Load(high))
  var ticks = List.filled(period, u32(0)), phase = 0
  for tick, load in profile.loads {
    invariant ticks.size == period and phase == phase_of(tick, period)

    // Each phase has counted those of its ticks so far that have its highest load.
    invariant every at in 0..period {
      ticks[at] == ticks_with(profile.loads, period, at, highs[at], tick) <= tick
    }

    ticks[phase] += u32(load == highs[phase])
    phase = next_phase(phase, period)
  }

  totals = profile.totals_by_phase(period)
  laps = u32(profile.cycle() / period)
  Fold { highs, ticks, totals, laps, loads: proof_only(profile.loads) }
}

internal fn Fold.period(self) -> Int { @highs.size }

// Folds it again, onto a factor of its period.
internal fn Fold.narrowed(self, period: Int) -> Fold {
  require 1 <= period <= @period(), @period() % period == 0
  claim result.period() == period and result.loads == @loads

  var highs = List.filled(period, Load(0)), ticks = List.filled(period, u32(0))
  var totals = List.filled(period, i128(0)), phase = 0
  proof is_bounded(self)
  for at, high in @highs {
    invariant highs.size == period and ticks.size == period and totals.size == period
    invariant phase == phase_of(at, period)
    invariant every done in 0..at { @highs[done] <= highs[phase_of(done, period)] }
    invariant every one in 0..period {
      highs[one] == 0
        or any done in 0..at { phase_of(done, period) == one and @highs[done] == highs[one] }
    }

    invariant every one in 0..period {
      ticks[one] == ticks_gathered(self, period, one, highs[one], at) <= at * @laps
    }

    invariant every one in 0..period {
      totals[one] == total_gathered(self, period, one, at)
        and 0 <= totals[one] <= at * largest_total
    }

    proof none_gathered_above(self, period, phase, high, at)
    prove (at + 1) * @laps <= longest_cycle
    if high > highs[phase] {
      highs[phase] = high
      ticks[phase] = 0
    }

    if high == highs[phase] { ticks[phase] += @ticks[at] }
    totals[phase] += @totals[at]
    phase = next_phase(phase, period)
  }

  proof gathered_highs(self, period, highs.map(high => Int(high)))
  prove every one in 0..period {
    ticks[one] == ticks_with(@loads, period, one, highs[one], @loads.size)
      and totals[one] == phase_total(@loads, period, one, @loads.size)
  } by {
    gathered_ticks(self, period, one, highs[one])
    gathered_total(self, period, one)
  }

  prove @laps * (@period() / period) * period == @loads.size
  Fold { highs, ticks, totals, laps: @laps * u32(@period() / period), loads: @loads }
}

internal fn Fold.score(self) -> Score {
  claim (result.peak, result.ticks) == ranking.score_of(@loads)
  claim result.peak >= 0 and 1 <= result.ticks <= @loads.size

  var peak = 0, ticks = 0
  for phase, high in @highs {
    invariant peak >= 0 and every done in 0..phase { @highs[done] <= peak }
    invariant ticks == ticks_gathered(self, 1, 0, peak, phase)
      and 0 <= ticks <= phase * u32.max_value()

    if high > peak {
      peak = high
      ticks = 0
    }

    if high == peak { ticks += @ticks[phase] }
  }

  proof highest_phases_give_score(self, peak)
  Score { peak, ticks }
}

internal fn Fold.best_offset(self, job: Job) -> Int {
  require job.period <= @period(), @period() % job.period == 0
  claim ranking.is_best(@loads, job, result)

  if not job.needs_search() {
    proof search.earliest_is_best(@loads, job)
    return job.earliest_offset()
  }

  if job.period == @period() { @search(job) } else { @narrowed(job.period).search(job) }
}

fn Fold.search(self, job: Job) -> Int {
  require job.period == @period(), job.burst_length() > 0
  claim ranking.is_best(@loads, job, result)

  proof is_bounded(self)
  search.best_offset(job, @highs.map(high => Int(high)), @totals, @loads)
}

internal fn Fold.add(edit self, job: Job, offset: Int) {
  require @period() % job.period == 0, 0 <= offset < job.period
  proved require every tick, load in @loads { load + job.exact_load(offset, tick) <= largest_load }

  claim @period() == (old self).period() and @loads.size == old @loads.size
  claim every tick, load in @loads { load == (old @loads)[tick] + job.exact_load(offset, tick) }

  @change(job, offset, is_adding: true)
}

internal fn Fold.remove(edit self, job: Job, offset: Int) {
  require @period() % job.period == 0, 0 <= offset < job.period
  proved require every tick, load in @loads { load >= job.exact_load(offset, tick) }
  claim @period() == (old self).period() and @loads.size == old @loads.size
  claim every tick, load in @loads { load == (old @loads)[tick] - job.exact_load(offset, tick) }

  @change(job, offset, is_adding: false)
}

// Adds the job's load, or takes it away. All the ticks of a phase change alike.
fn Fold.change(edit self, job: Job, offset: Int, is_adding: Bool) {
  require @period() % job.period == 0, 0 <= offset < job.period
  proved require every tick, load in @loads {
    0 <= load + rise_at(job, offset, is_adding, tick) <= largest_load
  }

  claim @period() == (old self).period() and @loads.size == old @loads.size
  claim every tick, load in @loads {
    load == (old @loads)[tick] + rise_at(job, offset, is_adding, tick)
  }

  spec before = self
  spec raised =
    range_list(0, @loads.size).map(tick => @loads[tick] + rise_at(job, offset, is_adding, tick))
  proof is_bounded(self)
  proof raised_fold(self, job, offset, is_adding, raised)
  var walk = LoadWalk(job, offset)
  for phase in 0..@highs.size {
    invariant walk.is_at(job, offset, phase)
    invariant every done in 0..phase {
      @highs[done] == before.highs[done] + rise_at(job, offset, is_adding, done)
        and @totals[done] == phase_total(raised, before.period(), done, raised.size)
    }

    invariant every at in phase..@highs.size {
      @highs[at] == before.highs[at] and @totals[at] == before.totals[at]
    }

    load = walk.next()
    rise = if is_adding { load } else { -load }
    prove rise == rise_at(job, offset, is_adding, phase)
    @highs[phase] += rise
    @totals[phase] += i128(rise) * @laps
  }

  @loads = proof_only(raised)
}
