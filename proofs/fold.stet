// Why a fold goes on describing the loads of the whole cycle.

part of fold

// How many of the first `count` ticks have this phase and this load.
internal spec fn ticks_with(loads: [Int], period: Int, phase: Int, load: Int, count: Int) -> Int {
  require period >= 1, 0 <= count <= loads.size
  claim 0 <= result <= count
  decreases count

  if count == 0 { return 0 }
  is_match = phase_of(count - 1, period) == phase and loads[count - 1] == load
  ticks_with(loads, period, phase, load, count - 1) + if is_match { 1 } else { 0 }
}

internal proof fn phases_add_up(loads: [Int], period: Int, load: Int, count: Int) {
  require period >= 1, 0 <= count <= loads.size
  claim range_list(0, period).sum(phase => ticks_with(loads, period, phase, load, count))
    == loads[..count].count_of(load)
  decreases count

  if count > 0 {
    phases_add_up(loads, period, load, count - 1)
    sum_differs_at(
      range_list(0, period),
      phase_of(count - 1, period),
      phase => ticks_with(loads, period, phase, load, count),
      phase => ticks_with(loads, period, phase, load, count - 1),
    )
  }
}

// How many of the first `count` ticks have this phase.
spec fn ticks_in(period: Int, phase: Int, count: Int) -> Int {
  require 0 <= phase < period

  modular.lap_of(count - 1 - phase, period) + 1
}

proof fn ticks_in_steps(period: Int, phase: Int, count: Int) {
  require 0 <= phase < period
  claim ticks_in(period, phase, count + 1)
    == ticks_in(period, phase, count) + if phase_of(count, period) == phase { 1 } else { 0 }
}

proof fn phase_has_laps(period: Int, phase: Int, laps: Int) {
  require 0 <= phase < period
  claim ticks_in(period, phase, laps * period) == laps
}

proof fn phase_is_bounded(loads: [Int], period: Int, phase: Int, high: Int, count: Int) {
  require 0 <= phase < period, 0 <= count <= loads.size
  require every load in loads { 0 <= load <= Int.max_value() }
  claim 0 <= phase_total(loads, period, phase, count) <= count * largest_load
  claim ticks_with(loads, period, phase, high, count) <= ticks_in(period, phase, count)
  decreases count

  if count > 0 { phase_is_bounded(loads, period, phase, high, count - 1) }
}

proof fn total_is_bounded(totals: [i128]) {
  require every total in totals { total <= largest_total }
  claim totals.sum() <= totals.size * largest_total
  decreases totals.size

  if totals.size > 0 { total_is_bounded(totals[..totals.size - 1]) }
}

proof fn is_bounded(fold: Fold) {
  claim every total in fold.totals { 0 <= total <= largest_total }
  claim fold.totals.sum() <= longest_cycle * largest_total
  claim every ticks in fold.ticks { ticks <= fold.laps }

  prove every phase in 0..fold.period() {
    0 <= fold.totals[phase] <= largest_total and fold.ticks[phase] <= fold.laps
  } by {
    phase_is_bounded(fold.loads, fold.period(), phase, fold.highs[phase], fold.loads.size)
  }

  total_is_bounded(fold.totals)
}

spec fn rise_at(job: Job, offset: Int, is_adding: Bool, tick: Int) -> Int {
  if is_adding { job.exact_load(offset, tick) } else { -job.exact_load(offset, tick) }
}

proof fn raised_phase(
  loads: [Int],
  raised: [Int],
  period: Int,
  phase: Int,
  high: Int,
  rise: Int,
  count: Int,
) {
  require 0 <= phase < period, 0 <= count <= loads.size, raised.size == loads.size
  require every tick, load in loads {
    if phase_of(tick, period) == phase { raised[tick] == load + rise }
  }

  claim phase_total(raised, period, phase, count)
    == phase_total(loads, period, phase, count) + rise * ticks_in(period, phase, count)
  claim ticks_with(raised, period, phase, high + rise, count)
    == ticks_with(loads, period, phase, high, count)
  decreases count

  if count > 0 {
    raised_phase(loads, raised, period, phase, high, rise, count - 1)
    ticks_in_steps(period, phase, count - 1)
  }
}

// All the ticks of a phase rise alike, so the same ones stay the highest.
proof fn raised_fold(fold: Fold, job: Job, offset: Int, is_adding: Bool, raised: [Int]) {
  require fold.period() % job.period == 0, raised.size == fold.loads.size
  require every tick, load in fold.loads {
    raised[tick] == load + rise_at(job, offset, is_adding, tick)
  }

  spec period = fold.period()
  claim every tick, load in raised {
    load
      <= fold.highs[phase_of(tick, period)]
        + rise_at(job, offset, is_adding, phase_of(tick, period))
  }

  claim every phase, high in fold.highs {
    rise = rise_at(job, offset, is_adding, phase)
    occurs_in_phase(raised, period, phase, high + rise)
      and ticks_with(raised, period, phase, high + rise, raised.size) == fold.ticks[phase]
      and phase_total(raised, period, phase, raised.size) == fold.totals[phase] + rise * fold.laps
  } by {
    spec rise = rise_at(job, offset, is_adding, phase)
    prove occurs_in_phase(fold.loads, period, phase, high)
    raised_phase(fold.loads, raised, period, phase, high, rise, raised.size)
    phase_has_laps(period, phase, fold.laps)
  }

  prove every tick, load in fold.loads {
    raised[tick] == load + rise_at(job, offset, is_adding, phase_of(tick, period))
  } by {
    modular.whole_cycles_keep_phase(tick, offset, period, job.period)
    load_is_steady_plus_burst(job, offset, tick)
  }
}

// What the first `count` of a fold's phases give to one phase of a shorter period.
spec fn ticks_gathered(fold: Fold, period: Int, phase: Int, high: Int, count: Int) -> Int {
  require period >= 1, 0 <= count <= fold.period()

  range_list(0, count).sum(at => {
    if phase_of(at, period) == phase and fold.highs[at] == high { fold.ticks[at] } else { 0 }
  })
}

spec fn total_gathered(fold: Fold, period: Int, phase: Int, count: Int) -> Int {
  require period >= 1, 0 <= count <= fold.period()

  range_list(0, count).sum(at => if phase_of(at, period) == phase { fold.totals[at] } else { 0 })
}

proof fn none_gathered_above(fold: Fold, period: Int, phase: Int, high: Int, count: Int) {
  require period >= 1, 0 <= count <= fold.period()
  claim if every at in 0..count { phase_of(at, period) != phase or fold.highs[at] < high } {
    ticks_gathered(fold, period, phase, high, count) == 0
  }
}

proof fn ticks_regroup(loads: [Int], wide: Int, period: Int, phase: Int, load: Int, count: Int) {
  require wide >= 1, period >= 1, wide % period == 0, 0 <= count <= loads.size
  claim ticks_with(loads, period, phase, load, count) == range_list(0, wide).sum(at => {
    if phase_of(at, period) == phase { ticks_with(loads, wide, at, load, count) } else { 0 }
  })

  decreases count

  if count > 0 {
    ticks_regroup(loads, wide, period, phase, load, count - 1)
    modular.whole_cycles_keep_phase(count - 1, 0, wide, period)
    sum_differs_at(
      range_list(0, wide),
      phase_of(count - 1, wide),
      at => if phase_of(at, period) == phase {
        ticks_with(loads, wide, at, load, count)
      } else {
        0
      },
      at => if phase_of(at, period) == phase {
        ticks_with(loads, wide, at, load, count - 1)
      } else {
        0
      },
    )
  }
}

proof fn totals_regroup(loads: [Int], wide: Int, period: Int, phase: Int, count: Int) {
  require wide >= 1, period >= 1, wide % period == 0, 0 <= count <= loads.size
  claim phase_total(loads, period, phase, count) == range_list(0, wide).sum(at => {
    if phase_of(at, period) == phase { phase_total(loads, wide, at, count) } else { 0 }
  })

  decreases count

  if count > 0 {
    totals_regroup(loads, wide, period, phase, count - 1)
    modular.whole_cycles_keep_phase(count - 1, 0, wide, period)
    sum_differs_at(
      range_list(0, wide),
      phase_of(count - 1, wide),
      at => if phase_of(at, period) == phase { phase_total(loads, wide, at, count) } else { 0 },
      at => if phase_of(at, period) == phase { phase_total(loads, wide, at, count - 1) } else { 0 },
    )
  }
}

proof fn no_ticks_above(loads: [Int], period: Int, phase: Int, high: Int, count: Int) {
  require period >= 1, 0 <= count <= loads.size
  claim if every tick, load in loads { phase_of(tick, period) != phase or load < high } {
    ticks_with(loads, period, phase, high, count) == 0
  }

  decreases count

  if count > 0 { no_ticks_above(loads, period, phase, high, count - 1) }
}

proof fn gathered_ticks(fold: Fold, period: Int, phase: Int, high: Int) {
  require period >= 1, fold.period() % period == 0
  require every at, one in fold.highs { phase_of(at, period) != phase or one <= high }
  claim ticks_gathered(fold, period, phase, high, fold.period())
    == ticks_with(fold.loads, period, phase, high, fold.loads.size)

  ticks_regroup(fold.loads, fold.period(), period, phase, high, fold.loads.size)
  prove every at, one in fold.highs {
    if one < high {
      ticks_with(fold.loads, fold.period(), at, high, fold.loads.size) == 0
    }
  } by {
    no_ticks_above(fold.loads, fold.period(), at, high, fold.loads.size)
  }
}

proof fn gathered_total(fold: Fold, period: Int, phase: Int) {
  require period >= 1, fold.period() % period == 0
  claim total_gathered(fold, period, phase, fold.period())
    == phase_total(fold.loads, period, phase, fold.loads.size)

  totals_regroup(fold.loads, fold.period(), period, phase, fold.loads.size)
}

proof fn gathered_highs(fold: Fold, period: Int, highs: [Int]) {
  require 1 <= period <= fold.period(), fold.period() % period == 0, highs.size == period
  require every at, high in fold.highs { high <= highs[phase_of(at, period)] }
  require every phase, high in highs {
    high == 0 or any at, one in fold.highs { phase_of(at, period) == phase and one == high }
  }

  claim are_highs_by_phase(fold.loads, period, highs)

  prove every tick, load in fold.loads {
    phase_of(phase_of(tick, fold.period()), period) == phase_of(tick, period)
      and load <= highs[phase_of(tick, period)]
  } by {
    modular.whole_cycles_keep_phase(tick, 0, fold.period(), period)
  }

  prove every at, high in fold.highs {
    occurs_in_phase(fold.loads, period, phase_of(at, period), high)
  }
}

proof fn highest_phases_give_score(fold: Fold, peak: Int) {
  require every high in fold.highs { high <= peak }
  require peak == 0 or any high in fold.highs { high == peak }
  claim ranking.score_of(fold.loads) == (peak, ticks_gathered(fold, 1, 0, peak, fold.period()))
  claim 1 <= ticks_gathered(fold, 1, 0, peak, fold.period()) <= fold.loads.size

  gathered_highs(fold, 1, [peak])
  gathered_ticks(fold, 1, 0, peak)
  phases_add_up(fold.loads, 1, peak, fold.loads.size)
}
