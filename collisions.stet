// Decides whether two jobs can be kept apart, without looking at their common cycle.
//
// Over time, the gaps between two jobs' starts take every value that equals the gap between their
// offsets, modulo the greatest common factor of their periods. So the jobs stay apart just when
// their runs don't overlap on a ring of that many ticks.

import ./job { Job }

// A job's permitted offsets are those from each of `firsts` to `spread` ticks after it, modulo its
// period. These are i128s, since a sum of two may not fit in an Int.
data Choices { firsts: List<i128>, spread: i128 }

fn choices_of(job: Job) -> Choices {
  match job.offsets {
    :anywhere => Choices { firsts: [0], spread: job.period - 1 }
    :between(first, last) => Choices {
      firsts: [first],
      spread: (last - first).floor_mod(job.period),
    }
    :one_of(listed) => Choices { firsts: listed.map(offset => i128(offset)), spread: 0 }
    :fixed(offset) => Choices { firsts: [offset], spread: 0 }
  }
}

internal fn shared_factor(a: Job, b: Job) -> Int { a.period.gcd(b.period) }

// Whether some permitted offsets keep the two jobs from ever running at the same tick.
internal fn can_stay_apart(a: Job, b: Job) -> Bool {
  ring = i128(shared_factor(a, b))
  slack = ring - a.duration - b.duration
  if slack < 0 { return false }

  // b has to start at most `slack` ticks after a ends. Measuring from a's earliest end to b's
  // latest start, each job's spread allows that much more.
  of_a = choices_of(a)
  of_b = choices_of(b)
  widest_gap = slack + of_a.spread + of_b.spread
  starts = of_b.firsts.map(first => (first + of_b.spread) % ring).sorted()
  of_a.firsts.any(first => gap_to_next(starts, (first + a.duration) % ring, ring) <= widest_gap)
}

// The distance round the ring from a tick to the next of these starts, which are in order.
fn gap_to_next(starts: [i128], tick: i128, ring: i128) -> i128 {
  next = starts.partition_point(start => start < tick)
  if next < starts.size { starts[next] - tick } else { starts[0] + ring - tick }
}
