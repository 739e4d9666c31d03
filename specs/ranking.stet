// The definitions that the claims use for how one offset ranks against another. `loads` is the load
// that the other jobs make at each tick of the common cycle. Nothing here is built.

import ../job { Job, most_runs }

// The permitted offset that meets the lowest load, then the least in total, and then is earliest.
pub spec fn is_best(loads: [Int], job: Job, offset: Int) -> Bool {
  job.permits(offset) and every other in 0..job.period {
    if job.permits(other) { ranks_no_lower(loads, job, offset, other) }
  }
}

pub spec fn ranks_no_lower(loads: [Int], job: Job, offset: Int, other: Int) -> Bool {
  if highest_met(loads, job, offset) != highest_met(loads, job, other) {
    highest_met(loads, job, offset) < highest_met(loads, job, other)
  } else if total_met(loads, job, offset) != total_met(loads, job, other) {
    total_met(loads, job, offset) < total_met(loads, job, other)
  } else {
    offset <= other
  }
}

// A job meets the load at the ticks when it's running. If its runs overlap then it always is, so
// just the ticks with the most runs count.
pub spec fn meets(job: Job, offset: Int, tick: Int) -> Bool {
  job.runs_at(offset, tick) == most_runs(job.period, job.duration)
}

pub spec fn highest_met(loads: [Int], job: Job, offset: Int) -> Int {
  claim result >= 0
  claim every tick, load in loads {
    if meets(job, offset, tick) { load <= result }
  }

  claim result == 0 or any tick, load in loads { meets(job, offset, tick) and load == result }

  last = loads.last() else return 0
  earlier = highest_met(loads[..loads.size - 1], job, offset)
  if meets(job, offset, loads.size - 1) { max(earlier, last) } else { earlier }
}

pub spec fn total_met(loads: [Int], job: Job, offset: Int) -> Int {
  range_list(0, loads.size).sum(tick => if meets(job, offset, tick) { loads[tick] } else { 0 })
}

// A plan ranks its moves by the loads that they leave: by the peak, and then by how many ticks have
// it.
pub spec fn score_of(loads: [Int]) -> (Int, Int) {
  (peak_of(loads), loads.count_of(peak_of(loads)))
}

pub spec fn peak_of(loads: [Int]) -> Int {
  claim result >= 0 and every load in loads { load <= result }
  claim result == 0 or loads.has(result)

  last = loads.last() else return 0
  max(peak_of(loads[..loads.size - 1]), last)
}
