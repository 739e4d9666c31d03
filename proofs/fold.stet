// Why a fold goes on describing the loads of the whole cycle.

part of fold

// How many of the first `count` ticks have this phase and this load.
internal spec fn ticks_with(loads: [Int], period: Int, phase: Int, load: Int, count: Int) -> Int {
  require period >= 1, 0 <= count <= loads.size
  claim 0 <= result <= count
  decreases count

  if count == 0 { return 0 }
  is_match = phase_of(count - 1, period) == phase and loads[count - 1] == load
  ticks_with(loads, period, phase, load, count - 1) + if is_match { 1 } else { 0 }
}

internal proof fn phases_add_up(loads: [Int], period: Int, load: Int, count: Int) {
  require period >= 1, 0 <= count <= loads.size
  claim range_list(0, period).sum(phase => ticks_with(loads, period, phase, load, count))
    == loads[..count].count_of(load)
  decreases count

  if count > 0 {
    phases_add_up(loads, period, load, count - 1)
    sum_differs_at(
      range_list(0, period),
      phase_of(count - 1, period),
      phase => ticks_with(loads, period, phase, load, count),
      phase => ticks_with(loads, period, phase, load, count - 1),
    )
  }
}
