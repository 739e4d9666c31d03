// A quick test that rules a job out of a plan's next move. It costs a fraction of a search for the
// job's best offset, and few jobs pass it.

import ./job { Job, Load }
import ./profile { Profile, Score, next_phase }

// This covers every `max_cycle`, and lets a count of ticks be a u32.
const longest_cycle = 1 << 30

// For each phase of a period, its highest load and how many of its ticks have that load. The jobs
// with that period share it, so each pays for its period and not for the whole cycle.
internal type Screen { highs: List<Load>, ticks: List<u32> }
  where ticks.size == highs.size <= longest_cycle

internal fn Screen.new(profile: Profile, period: Int) -> Screen {
  require 1 <= period <= profile.cycle() <= longest_cycle

  highs = profile.highs_by_phase(period).map(high => Load(high))
  var ticks = List.filled(period, u32(0)), phase = 0
  for load in profile.loads {
    ticks[phase] += u32(load == highs[phase])
    phase = next_phase(phase, period)
  }

  Screen { highs, ticks }
}

internal fn Screen.period(self) -> Int { @highs.size }

// Whether moving the job from this offset to some permitted one would leave a score as good as the
// goal. The goal's ticks are a budget, which each phase spends if it ends up at the goal's peak.
internal simd fn Screen.could_reach(self, job: Job, from: Int, goal: Score) -> Bool {
  require job.period == @period(), 0 <= from < job.period
  require goal.peak >= 0, 0 <= goal.ticks <= longest_cycle

  // This finds what the other jobs spend, and what a burst would spend at each phase. It has no
  // branches, so that it's vectorized.
  period = job.period
  width = job.burst_length()
  too_many = u32(goal.ticks + 1)
  var spent = 0, costs = List<u32>()
  costs.reserve(period)
  for phase, high in @highs {
    is_own = ((from <= phase) & (phase < from + width)) | (phase < from + width - period)
    freed = if is_own { job.load } else { 0 }
    spent += cost(high - goal.peak, freed, @ticks[phase], too_many)
    costs.push(cost(high - goal.peak, freed - job.load, @ticks[phase], too_many))
  }

  if spent > goal.ticks { return false }

  // The burst then slides round the period.
  is_permitted = job.permitted_table()
  spent += costs[..width].sum(one => Int(one))
  var entering = width
  for offset in 0..period {
    if spent <= goal.ticks and is_permitted[offset] { return true }
    spent += Int(costs[entering]) - costs[offset]
    entering = next_phase(entering, period)
  }

  false
}

// What a phase spends if its high is `excess` over the goal's peak, and then falls by `fall`.
fn cost(excess: Int, fall: Int, ticks: u32, too_many: u32) -> u32 {
  if excess > fall { too_many } else if excess == fall { ticks } else { 0 }
}
