// Decides whether two jobs can be kept apart, without looking at their common cycle.
//
// Over time, the gaps between two jobs' starts take every value that equals the gap between their
// offsets, modulo the greatest common factor of their periods. So the jobs stay apart just when
// their runs don't overlap on a ring of that many ticks.

part proofs/collisions

import ./job { Job }
import ./modular { lap_of, phase_of }

// Whether some permitted offsets keep the two jobs from ever running at the same tick.
pub spec fn are_separable(a: Job, b: Job) -> Bool {
  any a_offset in 0..a.period {
    any b_offset in 0..b.period {
      a.permits(a_offset) and b.permits(b_offset) and never_meet(a, a_offset, b, b_offset)
    }
  }
}

// Unlike an Int, this has no limit. Two jobs may not meet until after 2^63 ticks.
spec data Tick { at: Int }

spec fn never_meet(a: Job, a_offset: Int, b: Job, b_offset: Int) -> Bool {
  every tick: Tick { not meet_at(a, a_offset, b, b_offset, tick) }
}

spec fn meet_at(a: Job, a_offset: Int, b: Job, b_offset: Int, tick: Tick) -> Bool {
  a.runs_at(a_offset, tick.at) > 0 and b.runs_at(b_offset, tick.at) > 0
}

// A job's permitted offsets are those from each of `firsts` to `spread` ticks after it, modulo its
// period.
data Choices { firsts: List<Int>, spread: Int }

fn choices_of(job: Job) -> Choices {
  claim describes(result, job)

  match job.offsets {
    :anywhere => Choices { firsts: [0], spread: job.period - 1 }
    :between(first, last) => Choices {
      firsts: [first],
      spread: (last - first).floor_mod(job.period),
    }
    :one_of(listed) => Choices { firsts: listed, spread: 0 }
    :fixed(offset) => Choices { firsts: [offset], spread: 0 }
  }
}

internal fn shared_factor(a: Job, b: Job) -> Int { a.period.gcd(b.period) }

internal fn can_stay_apart(a: Job, b: Job) -> Bool {
  claim result == are_separable(a, b)

  // The sums here are i128s, since they may not fit in an Int.
  ring = shared_factor(a, b)
  slack = i128(ring) - a.duration - b.duration
  if slack < 0 {
    proof long_runs_meet(a, b)
    return false
  }

  // b has to start at most `slack` ticks after a ends. Measuring from a's earliest end to b's
  // latest start, each job's spread allows that much more.
  of_a = choices_of(a)
  of_b = choices_of(b)
  widest_gap = slack + of_a.spread + of_b.spread
  starts = of_b.firsts.map(first => Int((i128(first) + of_b.spread) % ring)).sorted()
  proof separable_jobs_fit(a, of_a, b, of_b)

  for done, first in of_a.firsts {
    invariant every tried in of_a.firsts[..done] {
      every b_first in of_b.firsts {
        not ranges_fit(a, tried, of_a.spread, b, b_first, of_b.spread)
      }
    }

    end = Int((i128(first) + a.duration) % ring)
    prove every b_first in of_b.firsts {
      ranges_fit(a, first, of_a.spread, b, b_first, of_b.spread)
        == (phase_of((b_first + of_b.spread) % ring - end, ring) <= widest_gap)
    } by {
      gap_of_phases(first + a.duration, b_first + of_b.spread, ring)
    }

    if gap_to_next(starts, end, ring) <= widest_gap { return true }
  }

  false
}

// The distance round the ring from a tick to the next of these starts, which are in order.
fn gap_to_next(starts: [Int], tick: Int, ring: Int) -> i128 {
  require starts.size > 0, 0 <= tick < ring
  proved require starts.sorted((a, b) => a < b), every start in starts { 0 <= start < ring }
  claim every start in starts { result <= phase_of(start - tick, ring) }
  claim any start in starts { result == phase_of(start - tick, ring) }

  next = starts.partition_point(start => start < tick)
  if next < starts.size { i128(starts[next]) - tick } else { i128(starts[0]) + ring - tick }
}
