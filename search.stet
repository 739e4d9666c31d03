// The search for where a job fits best, which a profile and a fold both use.
//
// A tick's phase is its place in a period. A job treats all the ticks of one phase alike, so the
// search only needs the highest load and the total load of each phase of the job's period.

part proofs/search

import ./job { Job, load_is_steady_plus_burst }
import ./modular { phase_of }
import ./specs/ranking
import ./windows

// Returns the permitted offset at which the job's bursts meet the lowest load. That gives the
// lowest peak, and still spreads the jobs out when the peak is somewhere else. A tie goes to the
// offset whose bursts meet the least load in total, and then to the earliest.
internal fn best_offset(
  job: Job,
  take phase_highs: List<Int>,
  phase_totals: [i128],
  loads: ProofOnly<List<Int>>,
) -> Int {
  require job.burst_length() > 0
  proved require every load in loads { load >= 0 }
  proved require are_highs_by_phase(loads, job.period, phase_highs)
  proved require are_totals_by_phase(loads, job.period, phase_totals)
  proved require (every total in phase_totals { total >= 0 })
    and phase_totals.sum() <= i128.max_value()
  claim ranking.is_best(loads, job, result)

  spec by_phase = phase_highs
  highs = windows.highs(phase_highs, job.burst_length())
  totals = windows.totals(phase_totals, job.burst_length())
  prove every offset in 0..job.period {
    highs[offset] == ranking.highest_met(loads, job, offset)
      and totals[offset] == ranking.total_met(loads, job, offset)
  } by {
    window_has_highest_met(loads, job, by_phase, offset, highs[offset])
    window_has_total_met(loads, job, phase_totals, offset)
  }

  is_permitted = job.permitted_table()
  first = job.earliest_offset()
  var best = first
  for offset in first + 1..job.period {
    invariant 0 <= best < offset and is_permitted[best]

    // No permitted offset so far ranks above the best.
    invariant every other in 0..offset {
      if is_permitted[other] {
        (highs[best], totals[best], best) <= (highs[other], totals[other], other)
      }
    }

    if is_permitted[offset] and (highs[offset], totals[offset]) < (highs[best], totals[best]) {
      best = offset
    }
  }

  best
}
