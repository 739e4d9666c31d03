// Why a move that reaches a goal keeps to the screen's budget, so that the screen never rules it
// out.

part of screen

internal spec fn load_in_phase(job: Job, offset: Int, phase: Int) -> Int {
  if windows.covers(offset, job.duration % job.period, job.period, phase) { job.load } else { 0 }
}

// What a phase spends if its load rises by this much.
internal spec fn cost_of_rise(fold: Fold, phase: Int, rise: Int, goal: Score) -> Int {
  if not (0 <= phase < fold.highs.size) { return 0 }
  high = fold.highs[phase] + rise
  if high > goal.peak { goal.ticks + 1 } else if high == goal.peak { fold.ticks[phase] } else { 0 }
}

internal spec fn others_cost(fold: Fold, job: Job, from: Int, phase: Int, goal: Score) -> Int {
  cost_of_rise(fold, phase, -load_in_phase(job, from, phase), goal)
}

internal spec fn burst_cost(fold: Fold, job: Job, from: Int, phase: Int, goal: Score) -> Int {
  cost_of_rise(fold, phase, job.load - load_in_phase(job, from, phase), goal)
}

internal spec fn move_cost(
  fold: Fold,
  job: Job,
  from: Int,
  to: Int,
  phase: Int,
  goal: Score,
) -> Int {
  is_covered = windows.covers(to, job.duration % job.period, job.period, phase)
  others_cost(fold, job, from, phase, goal)
    + if is_covered { burst_cost(fold, job, from, phase, goal) } else { 0 }
}

internal spec fn spending(fold: Fold, job: Job, from: Int, to: Int, goal: Score) -> Int {
  range_list(0, job.period).sum(phase => move_cost(fold, job, from, to, phase, goal))
}

proof fn spending_is_window(fold: Fold, job: Job, from: Int, to: Int, goal: Score, ring: [i128]) {
  require ring.size == job.period
  require every at, one in ring { one == burst_cost(fold, job, from, at, goal) }
  claim spending(fold, job, from, to, goal)
    == range_list(0, job.period).sum(at => others_cost(fold, job, from, at, goal))
      + windows.total_of(ring, to, job.duration % job.period)
}

// Whether `after` is these loads, with the job moved from one offset to another.
internal spec fn is_moved(loads: [Int], job: Job, from: Int, to: Int, after: [Int]) -> Bool {
  after.size == loads.size and every tick, load in loads {
    after[tick] == load - job.exact_load(from, tick) + job.exact_load(to, tick)
  }
}

proof fn phase_spends_its_ticks(
  fold: Fold,
  loads: [Int],
  job: Job,
  from: Int,
  to: Int,
  after: [Int],
  goal: Score,
  phase: Int,
) {
  require fold.loads == loads, fold.period() == job.period, job.load > 0
  require 0 <= from < job.period, 0 <= to < job.period, 0 <= phase < job.period
  require is_moved(loads, job, from, to, after), every load in after { load <= goal.peak }
  claim move_cost(fold, job, from, to, phase, goal)
    <= ticks_with(after, job.period, phase, goal.peak, after.size)

  spec rise = load_in_phase(job, to, phase) - load_in_phase(job, from, phase)
  prove every tick, load in loads {
    if phase_of(tick, job.period) == phase { after[tick] == load + rise }
  } by {
    load_is_steady_plus_burst(job, to, tick)
    burst_is_window(job, from, tick)
  }
}

internal proof fn good_move_keeps_to_budget(
  fold: Fold,
  loads: [Int],
  job: Job,
  from: Int,
  to: Int,
  after: [Int],
  goal: Score,
) {
  require fold.loads == loads, fold.period() == job.period, job.load > 0, goal.ticks >= 0
  require 0 <= from < job.period, 0 <= to < job.period, is_moved(loads, job, from, to, after)
  claim if ranking.score_of(after) <= (goal.peak, goal.ticks) {
    spending(fold, job, from, to, goal) <= goal.ticks
  }

  if ranking.score_of(after) <= (goal.peak, goal.ticks) {
    prove every phase in 0..job.period {
      move_cost(fold, job, from, to, phase, goal)
        <= ticks_with(after, job.period, phase, goal.peak, after.size)
    } by {
      phase_spends_its_ticks(fold, loads, job, from, to, after, goal, phase)
    }

    phases_add_up(after, job.period, goal.peak, after.size)
  }
}
