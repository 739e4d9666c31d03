// Why a move that reaches a goal keeps to the screen's budget, so that the screen never rules it
// out.

part of screen

// How many of the first `count` ticks have this phase and this load.
internal spec fn ticks_with(loads: [Int], period: Int, phase: Int, load: Int, count: Int) -> Int {
  require period >= 1, 0 <= count <= loads.size
  claim 0 <= result <= count
  decreases count

  if count == 0 { return 0 }
  is_match = phase_of(count - 1, period) == phase and loads[count - 1] == load
  ticks_with(loads, period, phase, load, count - 1) + if is_match { 1 } else { 0 }
}

internal spec fn Screen.describes(self, loads: [Int]) -> Bool {
  are_highs_by_phase(loads, @highs.size, @highs.map(high => Int(high)))
    and every phase, ticks in @ticks {
      ticks == ticks_with(loads, @highs.size, phase, @highs[phase], loads.size)
    }
}

internal spec fn load_in_phase(job: Job, offset: Int, phase: Int) -> Int {
  if windows.covers(offset, job.duration % job.period, job.period, phase) { job.load } else { 0 }
}

// What a phase spends if its load rises by this much.
internal spec fn Screen.cost_of_rise(self, phase: Int, rise: Int, goal: Score) -> Int {
  if not (0 <= phase < @highs.size) { return 0 }
  high = @highs[phase] + rise
  if high > goal.peak { goal.ticks + 1 } else if high == goal.peak { @ticks[phase] } else { 0 }
}

internal spec fn Screen.others_cost(self, job: Job, from: Int, phase: Int, goal: Score) -> Int {
  @cost_of_rise(phase, -load_in_phase(job, from, phase), goal)
}

internal spec fn Screen.burst_cost(self, job: Job, from: Int, phase: Int, goal: Score) -> Int {
  @cost_of_rise(phase, job.load - load_in_phase(job, from, phase), goal)
}

internal spec fn Screen.move_cost(
  self,
  job: Job,
  from: Int,
  to: Int,
  phase: Int,
  goal: Score,
) -> Int {
  is_covered = windows.covers(to, job.duration % job.period, job.period, phase)
  @others_cost(job, from, phase, goal)
    + if is_covered { @burst_cost(job, from, phase, goal) } else { 0 }
}

internal spec fn Screen.spending(self, job: Job, from: Int, to: Int, goal: Score) -> Int {
  range_list(0, job.period).sum(phase => @move_cost(job, from, to, phase, goal))
}

proof fn spending_is_window(
  screen: Screen,
  job: Job,
  from: Int,
  to: Int,
  goal: Score,
  ring: [i128],
) {
  require ring.size == job.period
  require every at, one in ring { one == screen.burst_cost(job, from, at, goal) }
  claim screen.spending(job, from, to, goal)
    == range_list(0, job.period).sum(at => screen.others_cost(job, from, at, goal))
      + windows.total_of(ring, to, job.duration % job.period)
}

// Whether `after` is these loads, with the job moved from one offset to another.
internal spec fn is_moved(loads: [Int], job: Job, from: Int, to: Int, after: [Int]) -> Bool {
  after.size == loads.size and every tick, load in loads {
    after[tick] == load - job.exact_load(from, tick) + job.exact_load(to, tick)
  }
}

proof fn phases_add_up(loads: [Int], period: Int, load: Int, count: Int) {
  require period >= 1, 0 <= count <= loads.size
  claim range_list(0, period).sum(phase => ticks_with(loads, period, phase, load, count))
    == loads[..count].count_of(load)
  decreases count

  if count > 0 {
    phases_add_up(loads, period, load, count - 1)
    sum_differs_at(
      range_list(0, period),
      phase_of(count - 1, period),
      phase => ticks_with(loads, period, phase, load, count),
      phase => ticks_with(loads, period, phase, load, count - 1),
    )
  }
}

proof fn phase_spends_its_ticks(
  screen: Screen,
  loads: [Int],
  job: Job,
  from: Int,
  to: Int,
  after: [Int],
  goal: Score,
  phase: Int,
) {
  require screen.describes(loads), screen.highs.size == job.period, job.load > 0
  require 0 <= from < job.period, 0 <= to < job.period, 0 <= phase < job.period
  require is_moved(loads, job, from, to, after), every load in after { load <= goal.peak }
  claim screen.move_cost(job, from, to, phase, goal)
    <= ticks_with(after, job.period, phase, goal.peak, after.size)

  spec rise = load_in_phase(job, to, phase) - load_in_phase(job, from, phase)
  prove every tick, load in loads {
    if phase_of(tick, job.period) == phase { after[tick] == load + rise }
  } by {
    load_is_steady_plus_burst(job, to, tick)
    burst_is_window(job, from, tick)
  }
}

internal proof fn good_move_keeps_to_budget(
  screen: Screen,
  loads: [Int],
  job: Job,
  from: Int,
  to: Int,
  after: [Int],
  goal: Score,
) {
  require screen.describes(loads), screen.period() == job.period, job.load > 0, goal.ticks >= 0
  require 0 <= from < job.period, 0 <= to < job.period, is_moved(loads, job, from, to, after)
  claim if ranking.score_of(after) <= (goal.peak, goal.ticks) {
    screen.spending(job, from, to, goal) <= goal.ticks
  }

  if ranking.score_of(after) <= (goal.peak, goal.ticks) {
    prove every phase in 0..job.period {
      screen.move_cost(job, from, to, phase, goal)
        <= ticks_with(after, job.period, phase, goal.peak, after.size)
    } by {
      phase_spends_its_ticks(screen, loads, job, from, to, after, goal, phase)
    }

    phases_add_up(after, job.period, goal.peak, after.size)
  }
}
