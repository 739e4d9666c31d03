// Facts about remainders, for the proofs. Nothing here is built.

// The number of whole periods before a tick, and the tick's place in its own period. Unlike `/` and
// `%`, they treat the ticks before 0 like all the others.
internal spec fn lap_of(tick: Int, period: Int) -> Int {
  require period >= 1

  if tick % period < 0 { tick / period - 1 } else { tick / period }
}

internal spec fn phase_of(tick: Int, period: Int) -> Int {
  require period >= 1
  claim 0 <= result < period and tick == lap_of(tick, period) * period + result

  if tick % period < 0 { tick % period + period } else { tick % period }
}

internal proof fn splits_one_way(tick: Int, period: Int, lap: Int, phase: Int) {
  require 0 <= phase < period, tick == lap * period + phase
  claim lap_of(tick, period) == lap and phase_of(tick, period) == phase
}

internal proof fn whole_laps_keep_phase(tick: Int, laps: Int, period: Int) {
  require period >= 1
  claim phase_of(tick + laps * period, period) == phase_of(tick, period)

  splits_one_way(tick + laps * period, period, lap_of(tick, period) + laps, phase_of(tick, period))
}

// A shift can come before or after whole cycles are taken off.
internal proof fn whole_cycles_keep_phase(tick: Int, shift: Int, cycle: Int, period: Int) {
  require period >= 1, cycle >= 1, cycle % period == 0
  claim phase_of(phase_of(tick, cycle) - shift, period) == phase_of(tick - shift, period)

  spec laps = lap_of(tick, cycle) * (cycle / period)
  prove laps * period == lap_of(tick, cycle) * cycle
  whole_laps_keep_phase(phase_of(tick, cycle) - shift, laps, period)
}

internal proof fn phase_steps(tick: Int, period: Int) {
  require period >= 1
  claim phase_of(tick + 1, period)
    == if phase_of(tick, period) + 1 == period { 0 } else { phase_of(tick, period) + 1 }

  if phase_of(tick, period) + 1 == period {
    splits_one_way(tick + 1, period, lap_of(tick, period) + 1, 0)
  } else {
    splits_one_way(tick + 1, period, lap_of(tick, period), phase_of(tick, period) + 1)
  }
}
