// A quick test that rules a job out of a plan's next move. It costs a fraction of a search for the
// job's best offset, and few jobs pass it.

part proofs/screen

import ./job { Job, Load, load_is_steady_plus_burst }
import ./modular { phase_of }
import ./profile {
  Profile, Score, are_highs_by_phase, burst_is_window, next_phase, occurs_in_phase,
}
import ./ranking
import ./windows

// This covers every `max_cycle`, and lets a count of ticks be a u32.
const longest_cycle = 1 << 30

// For each phase of a period, its highest load and how many of its ticks have that load. The jobs
// with that period share it, so each pays for its period and not for the whole cycle.
internal type Screen { highs: List<Load>, ticks: List<u32> }
  where ticks.size == highs.size <= longest_cycle

internal fn Screen.new(profile: Profile, period: Int) -> Screen {
  require 1 <= period <= profile.cycle() <= longest_cycle
  claim result.period() == period and result.describes(profile.loads)

  highs = profile.highs_by_phase(period).map(high => Load(high))
  var ticks = List.filled(period, u32(0)), phase = 0
  for tick, load in profile.loads {
    invariant ticks.size == period and phase == phase_of(tick, period)

    // Each phase has counted those of its ticks so far that have its highest load.
    invariant every at in 0..period {
      ticks[at] == ticks_with(profile.loads, period, at, highs[at], tick) <= tick
    }

    ticks[phase] += u32(load == highs[phase])
    phase = next_phase(phase, period)
  }

  Screen { highs, ticks }
}

internal fn Screen.period(self) -> Int { @highs.size }

// Whether moving the job from this offset to some permitted one would leave a score as good as the
// goal. The goal's ticks are a budget, which each phase spends if it ends up at the goal's peak.
internal simd fn Screen.could_reach(self, job: Job, from: Int, goal: Score) -> Bool {
  require job.period == @period(), 0 <= from < job.period
  require goal.peak >= 0, 0 <= goal.ticks <= longest_cycle
  claim result or every offset in 0..job.period {
    if job.permits(offset) { @spending(job, from, offset, goal) > goal.ticks }
  }

  // This finds what the other jobs spend, and what a burst would spend at each phase. It has no
  // branches, so that it's vectorized.
  period = job.period
  width = job.burst_length()
  too_many = u32(goal.ticks + 1)
  var spent = 0, costs = List<u32>()
  costs.reserve(period)
  for phase, high in @highs {
    invariant spent == range_list(0, phase).sum(at => @others_cost(job, from, at, goal))
    invariant costs.size == phase

    is_own = ((from <= phase) & (phase < from + width)) | (phase < from + width - period)
    freed = if is_own { job.load } else { 0 }
    spent += cost(high - goal.peak, freed, @ticks[phase], too_many)
    costs.push(cost(high - goal.peak, freed - job.load, @ticks[phase], too_many))
  }

  spec by_others = spent
  spec ring = costs.map(one => i128(one))
  prove every offset in 0..period {
    @spending(job, from, offset, goal) == by_others + windows.total_of(ring, offset, width)
      and windows.total_of(ring, offset, width) >= 0
  } by {
    spending_is_window(self, job, from, offset, goal, ring)
  }

  if spent > goal.ticks { return false }

  // The burst then slides round the period.
  is_permitted = job.permitted_table()
  spent += costs[..width].sum(one => Int(one))
  var entering = width
  proof windows.first_window_is_prefix(ring, width, period)
  for offset in 0..period {
    invariant spent == by_others + windows.total_of(ring, offset, width)
    invariant entering
      == if offset + width < period { offset + width } else { offset + width - period }
    invariant every done in 0..offset {
      if is_permitted[done] { by_others + windows.total_of(ring, done, width) > goal.ticks }
    }

    if spent <= goal.ticks and is_permitted[offset] { return true }
    proof windows.window_slides(ring, offset, width, period)
    spent += Int(costs[entering]) - costs[offset]
    entering = next_phase(entering, period)
  }

  false
}

// What a phase spends if its high is `excess` over the goal's peak, and then falls by `fall`.
fn cost(excess: Int, fall: Int, ticks: u32, too_many: u32) -> u32 {
  if excess > fall { too_many } else if excess == fall { ticks } else { 0 }
}
