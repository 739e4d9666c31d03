// A quick test that rules a job out of a plan's next move. It costs a fraction of a search for the
// job's best offset, and few jobs pass it.

part proofs/screen

import ./fold as folds { Fold, longest_cycle, phases_add_up, ticks_with }
import ./job { Job, load_is_steady_plus_burst }
import ./modular { phase_of }
import ./profile { Score }
import ./search { burst_is_window }
import ./specs/ranking
import ./walks { next_phase }
import ./windows

// Whether moving the job from this offset to some permitted one would leave a score as good as the
// goal. The goal's ticks are a budget, which each phase spends if it ends up at the goal's peak.
internal simd fn could_reach(fold: Fold, job: Job, from: Int, goal: Score) -> Bool {
  require job.period == fold.period(), 0 <= from < job.period
  require goal.peak >= 0, 0 <= goal.ticks <= longest_cycle
  claim result or every offset in 0..job.period {
    if job.permits(offset) { spending(fold, job, from, offset, goal) > goal.ticks }
  }

  // This finds what the other jobs spend, and what a burst would spend at each phase. It has no
  // branches, so that it's vectorized.
  period = job.period
  width = job.burst_length()
  too_many = u32(goal.ticks + 1)
  var spent = 0, costs = List<u32>()
  costs.reserve(period)
  for phase, high in fold.highs {
    invariant spent == range_list(0, phase).sum(at => others_cost(fold, job, from, at, goal))
    invariant costs.size == phase

    is_own = ((from <= phase) & (phase < from + width)) | (phase < from + width - period)
    freed = if is_own { job.load } else { 0 }
    spent += cost(high - goal.peak, freed, fold.ticks[phase], too_many)
    costs.push(cost(high - goal.peak, freed - job.load, fold.ticks[phase], too_many))
  }

  spec by_others = spent
  spec ring = costs.map(one => i128(one))
  prove every offset in 0..period {
    spending(fold, job, from, offset, goal) == by_others + windows.total_of(ring, offset, width)
      and windows.total_of(ring, offset, width) >= 0
  } by {
    spending_is_window(fold, job, from, offset, goal, ring)
  }

  if spent > goal.ticks { return false }

  // The burst then slides round the period.
  is_permitted = job.permitted_table()
  spent += costs[..width].sum(one => Int(one))
  var entering = width
  proof windows.first_window_is_prefix(ring, width, period)
  for offset in 0..period {
    invariant spent == by_others + windows.total_of(ring, offset, width)
    invariant entering
      == if offset + width < period { offset + width } else { offset + width - period }
    invariant every done in 0..offset {
      if is_permitted[done] { by_others + windows.total_of(ring, done, width) > goal.ticks }
    }

    if spent <= goal.ticks and is_permitted[offset] { return true }
    proof windows.window_slides(ring, offset, width, period)
    spent += Int(costs[entering]) - costs[offset]
    entering = next_phase(entering, period)
  }

  false
}

// What a phase spends if its high is `excess` over the goal's peak, and then falls by `fall`.
fn cost(excess: Int, fall: Int, ticks: u32, too_many: u32) -> u32 {
  if excess > fall { too_many } else if excess == fall { ticks } else { 0 }
}
