// The arithmetic of cycles. The cycle of some jobs is the least common multiple of their periods.

part of stagger

// Returns the least common multiple, or none if it's over the limit.
fn common_cycle(cycle: Ticks, period: Ticks, limit: CycleLimit) -> Int? {
  claim if result is some(common) {
    1 <= common <= limit and common % cycle == 0 and common % period == 0 and every ticks: Int {
      (ticks % common == 0) == (ticks % cycle == 0 and ticks % period == 0)
    }
  } else {
    every ticks in 1..=limit { ticks % cycle != 0 or ticks % period != 0 }
  }

  spec least = cycle * (period / period.gcd(cycle))
  proof modular.common_multiples(cycle, period, least)
  prove every ticks: Int {
    (ticks % least == 0) == (ticks % cycle == 0 and ticks % period == 0)
  } by {
    modular.common_multiples(cycle, period, ticks)
  }

  common = try cycle.checked_mul(period / period.gcd(cycle))
  if common <= limit { common } else { none }
}

// Returns the least common multiple of the periods, given a common multiple.
fn cycle_of(placements: [Placement], multiple: CycleLimit) -> Int {
  proved require repeat_after(placements, multiple)
  claim is_cycle_of(placements, result) and result <= multiple

  var cycle: Ticks = 1
  for done, placed in placements {
    invariant is_cycle_of(placements[..done], cycle) and cycle <= multiple

    prove repeat_after(placements[..done], multiple)
    prove multiple % cycle == 0 and multiple % placed.job.period == 0
    cycle = common_cycle(cycle, placed.job.period, multiple)
      else panic("every period divides the multiple")
  }

  cycle
}

// Returns the cycle of all the jobs but the one at this position, given a common multiple.
fn cycle_without(placements: [Placement], at: Int, multiple: CycleLimit) -> Int {
  require 0 <= at < placements.size
  proved require repeat_after(placements, multiple)
  claim is_cycle_of(placements.without(at), result) and result <= multiple

  earlier = cycle_of(placements[..at], multiple)
  later = cycle_of(placements[at + 1..], multiple)
  common_cycle(earlier, later, multiple) else panic("both cycles divide the multiple")
}

// Working on a shorter cycle takes more memory for each tick, so it has to be this much shorter.
const fewest_laps = 8

// Extends a short cycle to cover one more period, or returns none if it would no longer be worth
// folding the whole cycle onto. This many passes over it mustn't cost more than one over the whole.
fn short_cycle_with(cycle: Ticks, period: Ticks, passes: Int, whole: CycleLimit) -> Int? {
  claim if result is some(short) {
    1 <= short <= whole and whole % short == 0 and short % cycle == 0 and short % period == 0
  }

  short = try common_cycle(cycle, period, whole)
  if whole % short == 0 and whole / short >= max(passes, fewest_laps) { short } else { none }
}
