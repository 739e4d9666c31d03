// Decides whether two jobs can be kept apart, without looking at their common cycle.
//
// Over time, the gaps between two jobs' starts take every value that equals the gap between their
// offsets, modulo the greatest common factor of their periods. So the jobs stay apart just when
// their runs don't overlap on a ring of that many ticks.

part proofs/collisions

import ./job { Job }
import ./modular { lap_of, phase_of }

// Whether some permitted offsets keep the two jobs from ever running at the same tick.
pub spec fn are_separable(a: Job, b: Job) -> Bool {
  any a_offset in 0..a.period {
    any b_offset in 0..b.period {
      a.permits(a_offset) and b.permits(b_offset) and never_meet(a, a_offset, b, b_offset)
    }
  }
}

// Unlike an Int, this has no limit. Two jobs may not meet until after 2^63 ticks.
spec data Tick { at: Int }

spec fn never_meet(a: Job, a_offset: Int, b: Job, b_offset: Int) -> Bool {
  every tick: Tick { not meet_at(a, a_offset, b, b_offset, tick) }
}

spec fn meet_at(a: Job, a_offset: Int, b: Job, b_offset: Int, tick: Tick) -> Bool {
  a.runs_at(a_offset, tick.at) > 0 and b.runs_at(b_offset, tick.at) > 0
}

// A job's permitted offsets are those from each of `firsts` to `spread` ticks after it, modulo its
// period.
data Choices { firsts: [Int], spread: Int }

// The result borrows the job's list. A job that has none borrows `lone`, its `first_written`.
fn choices_of(job: Job, lone: [Int]) -> Choices {
  require lone.size == 1, lone[0] == first_written(job)
  claim describes(result, job)

  match job.offsets {
    :anywhere => Choices { firsts: lone, spread: job.period - 1 }
    :between(first, last) => Choices { firsts: lone, spread: (last - first).floor_mod(job.period) }
    :one_of(listed) => Choices { firsts: listed, spread: 0 }
    :fixed(_) => Choices { firsts: lone, spread: 0 }
  }
}

fn first_written(job: Job) -> Int {
  match job.offsets {
    :anywhere => 0
    :between(first, _) | :fixed(first) => first
    :one_of(listed) => listed[0]
  }
}

internal fn shared_factor(a: Job, b: Job) -> Int { a.period.gcd(b.period) }

internal fn can_stay_apart(a: Job, b: Job) -> Bool {
  claim result == are_separable(a, b)

  if i128(a.duration) + b.duration > shared_factor(a, b) {
    proof long_runs_meet(a, b)
    return false
  }

  a_lone = [first_written(a)]
  b_lone = [first_written(b)]
  of_a = choices_of(a, a_lone)
  of_b = choices_of(b, b_lone)

  // The test gives the same answer with the jobs either way round.
  proof separable_jobs_fit(a, of_a, b, of_b)
  proof separable_jobs_fit(b, of_b, a, of_a)
  if of_a.firsts.size >= of_b.firsts.size {
    fits_with_shorter(a, of_a, b, of_b)
  } else {
    fits_with_shorter(b, of_b, a, of_a)
  }
}

// Only b's list is sorted, so it should be the shorter. Most pairs are settled by b's first offset,
// and need no sort at all.
fn fits_with_shorter(a: Job, of_a: Choices, b: Job, of_b: Choices) -> Bool {
  proved require is_in_period(of_a, a), is_in_period(of_b, b)
  claim result == choices_fit(a, of_a, b, of_b)

  b_first = Choices { firsts: of_b.firsts[..1], spread: of_b.spread }
  has_fit(a, of_a, b, b_first) or (of_b.firsts.size > 1 and has_fit(a, of_a, b, of_b))
}

fn has_fit(a: Job, of_a: Choices, b: Job, of_b: Choices) -> Bool {
  proved require is_in_period(of_a, a), is_in_period(of_b, b)
  claim result == choices_fit(a, of_a, b, of_b)

  // b has to start at most `slack` ticks after a ends. Measuring from a's earliest end to b's
  // latest start, each job's spread allows that much more. These sums may not fit in an Int.
  ring = shared_factor(a, b)
  slack = i128(ring) - a.duration - b.duration
  widest_gap = slack + of_a.spread + of_b.spread
  starts = of_b.firsts.map(first => on_ring(first, of_b.spread, ring)).sorted()

  for done, first in of_a.firsts {
    invariant every tried in of_a.firsts[..done] {
      every b_first in of_b.firsts {
        not ranges_fit(a, tried, of_a.spread, b, b_first, of_b.spread)
      }
    }

    end = on_ring(first, a.duration, ring)
    prove every b_first in of_b.firsts {
      ranges_fit(a, first, of_a.spread, b, b_first, of_b.spread)
        == (phase_of(on_ring(b_first, of_b.spread, ring) - end, ring) <= widest_gap)
    } by {
      gap_of_phases(first + a.duration, b_first + of_b.spread, ring)
    }

    if gap_to_next(starts, end, ring) <= widest_gap { return true }
  }

  false
}

// The sum fits in a u64, which is much quicker to divide than an i128.
fn on_ring(tick: Int, later: Int, ring: Int) -> Int {
  require tick >= 0, later >= 0, ring >= 1
  claim result == (tick + later) % ring and 0 <= result < ring

  Int((u64(tick) + u64(later)) % u64(ring))
}

// The distance round the ring from a tick to the next of these starts, which are in order.
fn gap_to_next(starts: [Int], tick: Int, ring: Int) -> i128 {
  require starts.size > 0, 0 <= tick < ring
  proved require starts.sorted((a, b) => a < b), every start in starts { 0 <= start < ring }
  claim every start in starts { result <= phase_of(start - tick, ring) }
  claim any start in starts { result == phase_of(start - tick, ring) }

  next = starts.partition_point(start => start < tick)
  if next < starts.size { i128(starts[next]) - tick } else { i128(starts[0]) + ring - tick }
}
