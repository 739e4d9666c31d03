// The combined load at each tick of a cycle.

import ./job { Job, Load, load_is_steady_plus_burst }
import ./modular { phase_of }
import ./search { are_highs_by_phase, are_totals_by_phase, phase_total }
import ./specs/ranking
import ./walks { LoadWalk, next_phase }

internal type Profile {
  internal readonly loads: List<Int>,
  // The load if every job ran at once. While it fits in an Int, so does the load at every tick.
  internal readonly total_height: Load,
} where loads.size >= 1
  claim every load in @loads { 0 <= load <= @total_height }

// Makes a profile with no load, and a cycle of one tick.
internal fn Profile.new() -> Profile { Profile { loads: [0], total_height: 0 } }

internal fn Profile.cycle(self) -> Int { @loads.size }

internal fn Profile.load_at(self, tick: Int) -> Int { @loads[tick.floor_mod(@cycle())] }

// Returns the first tick with the highest load.
internal fn Profile.peak_tick(self) -> Int {
  claim 0 <= result < @cycle()
  claim every tick: Int { @load_at(tick) <= @load_at(result) }
  claim every tick in 0..result { @load_at(tick) < @load_at(result) }

  var peak = 0
  for tick, load in @loads {
    if load > @loads[peak] { peak = tick }
  }

  peak
}

// The highest load, and how many ticks of the cycle have it. The lower score is the better.
internal data Score { peak: Int, ticks: Int }

pub Score is Ordered

internal fn Profile.score(self) -> Score {
  claim (result.peak, result.ticks) == ranking.score_of(@loads)
  claim result.peak >= 0 and 1 <= result.ticks <= @cycle()

  var peak = 0, ticks = 0
  for done, load in @loads {
    invariant peak == ranking.peak_of(@loads[..done]) and ticks == @loads[..done].count_of(peak)

    if load > peak {
      peak = load
      ticks = 0
    }

    ticks += Int(load == peak)
  }

  Score { peak, ticks }
}

// Describes the same loads over a longer cycle.
internal fn Profile.stretch_to(edit self, cycle: Int) {
  require cycle >= 1, cycle % @cycle() == 0
  claim @cycle() == cycle and @total_height == old @total_height
  claim every tick: Int { @load_at(tick) == (old self).load_at(tick) }

  if cycle > @cycle() {
    @loads = List.filled_by(cycle, tick => @loads[tick % @cycle()])
  }
}

// Describes the same loads over a shorter cycle, after which they repeat.
internal fn Profile.shrink_to(edit self, cycle: Int) {
  require 1 <= cycle <= @cycle(), @cycle() % cycle == 0
  proved require every tick, load in @loads { load == @loads[tick % cycle] }
  claim @cycle() == cycle and @total_height == old @total_height
  claim every tick: Int { @load_at(tick) == (old self).load_at(tick) }

  // Unlike truncating, this gives the memory back.
  if cycle < @cycle() { @loads = copy @loads[..cycle] }
}

internal fn Profile.add(edit self, job: Job, offset: Int) {
  require @cycle() % job.period == 0, 0 <= offset < job.period
  require job.height() <= Int.max_value() - @total_height
  claim @cycle() == (old self).cycle() and @total_height == old @total_height + job.exact_height()
  claim every tick: Int {
    @load_at(tick) == (old self).load_at(tick) + job.exact_load(offset, tick)
  } by {
    modular.whole_cycles_keep_phase(tick, offset, @cycle(), job.period)
    load_is_steady_plus_burst(job, offset, tick)
  }

  @total_height += job.height()
  var walk = LoadWalk(job, offset)
  for tick in 0..@loads.size {
    invariant walk.is_at(job, offset, tick)
    invariant every done in 0..tick {
      @loads[done] == (old @loads)[done] + job.exact_load(offset, done)
    }

    @loads[tick] += walk.next()
  }
}

// Adds all the load of a profile whose cycle divides this one's.
internal fn Profile.merge(edit self, other: Profile) {
  require @cycle() % other.cycle() == 0, other.total_height <= Int.max_value() - @total_height
  claim @cycle() == (old self).cycle() and @total_height == old @total_height + other.total_height
  claim every tick: Int {
    @load_at(tick) == (old self).load_at(tick) + other.load_at(tick)
  }

  @total_height += other.total_height
  var phase = 0
  for tick in 0..@loads.size {
    invariant phase == phase_of(tick, other.cycle())
    invariant every done in 0..tick {
      @loads[done] == (old @loads)[done] + other.loads[phase_of(done, other.cycle())]
    }

    @loads[tick] += other.loads[phase]
    phase = next_phase(phase, other.cycle())
  }
}

// Takes away the load of a job that has this offset. The cycle stays as it is.
internal fn Profile.remove(edit self, job: Job, offset: Int) {
  require @cycle() % job.period == 0, 0 <= offset < job.period
  proved require @includes(job, offset)
  claim @cycle() == (old self).cycle() and @total_height == old @total_height - job.exact_height()
  claim every tick: Int {
    @load_at(tick) == (old self).load_at(tick) - job.exact_load(offset, tick)
  } by {
    modular.whole_cycles_keep_phase(tick, offset, @cycle(), job.period)
    load_is_steady_plus_burst(job, offset, tick)
  }

  var walk = LoadWalk(job, offset)
  for tick in 0..@loads.size {
    invariant walk.is_at(job, offset, tick)
    invariant every done in 0..tick {
      @loads[done] == (old @loads)[done] - job.exact_load(offset, done)
    }

    @loads[tick] -= walk.next()
  }

  @total_height -= job.height()
}

// Whether taking the job away would leave a profile.
internal spec fn Profile.includes(self, job: Job, offset: Int) -> Bool {
  every tick, load in @loads {
    0 <= load - job.exact_load(offset, tick) <= @total_height - job.exact_height()
  }
}

// Returns the offset that the job would get if it were added.
internal fn Profile.best_offset(self, job: Job) -> Int {
  require @cycle() % job.period == 0
  claim ranking.is_best(@loads, job, result)

  if not job.needs_search() {
    proof search.earliest_is_best(@loads, job)
    return job.earliest_offset()
  }

  highs = @highs_by_phase(job.period)
  search.best_offset(job, highs, @totals_by_phase(job.period), proof_only(@loads))
}

// These two give what a search needs to know of each phase of a period.
internal fn Profile.highs_by_phase(self, period: Int) -> List<Int> {
  require 1 <= period <= @cycle()
  claim are_highs_by_phase(@loads, period, result)

  var highs = copy @loads[..period], phase = 0
  for tick, load in @loads {
    invariant highs.size == period and phase == phase_of(tick, period)

    highs[phase] = max(highs[phase], load)
    phase = next_phase(phase, period)
  }

  highs
}

internal fn Profile.totals_by_phase(self, period: Int) -> List<i128> {
  require 1 <= period <= @cycle()
  claim are_totals_by_phase(@loads, period, result)
  claim (every total in result { total >= 0 }) and result.sum() <= i128.max_value()

  var totals = List.filled(period, i128(0)), phase = 0
  for tick, load in @loads {
    invariant totals.size == period and phase == phase_of(tick, period)
    invariant (every total in totals { total >= 0 }) and totals.sum() <= tick * Int.max_value()
    invariant every at in 0..period { totals[at] == phase_total(@loads, period, at, tick) }

    totals[phase] += load
    phase = next_phase(phase, period)
  }

  totals
}
